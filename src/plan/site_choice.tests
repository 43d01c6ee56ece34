// The sample criteria have two references. A site needs two harvests, a region two sites, wide
// advancement three sites in two regions, and smut one site.
import ../advancement
import ../fields { Field, Fields, Room }
import ../plots { Plot }
import ../samples { grown, sample_criteria, south }
import ./standing

fn in_south() -> Goal { :region(sample_criteria().regions[0]) }

// Where the variety A is planted. `rooms` is for Araras, Jaú and Valparaíso in the South, and then
// Carpina and Rio Largo on the Coast. T1 stands at the sites in `standing_at`.
fn planted(
  plots: [Plot],
  goal: Goal,
  rooms: [Room],
  standing_at: [Name] = [],
  criteria: Criteria = sample_criteria(),
) -> List<Name>? {
  var fields = Fields { sites: [] }
  for at, name in criteria.sites() {
    names: List<Name> = if standing_at.has(name) { ["T1"] } else { [] }
    fields.sites.push(Field { name, room: rooms[at], standing: names })
  }

  one = advancement.evaluate(criteria, plots)[0]
  own = plots.filter(plot => plot.variety == "A")
  head_start = HeadStart(criteria, standing.find(criteria, plots, fields), one, own)
  is_met = goal.is_met(criteria, one.sites)
  choose(criteria, NewTrials(criteria, fields), head_start, goal, is_met)?.keys()
}

test "sites are added within the goal, by the most free places and then by the criteria" {
  plots = grown("Araras", [100])
  expect planted(plots, in_south(), [3, 4, 5, 9, 9]) == ["Valparaíso", "Jaú"]
  expect planted(plots, in_south(), [3, 3, 3, 9, 9]) == ["Araras", "Jaú"]
  expect planted(plots, in_south(), [3, 2, 2, 9, 9]) is none
}

test "a site that's complete or to be cut isn't added again" {
  expect planted(grown("Araras", [100, 100]), in_south(), [9, 3, 3, 0, 0]) == ["Jaú"]
  expect planted(grown("Araras", [100]), in_south(), [9, 3, 3, 0, 0], ["Araras"]) == ["Jaú"]
}

test "wide first adds a site in a new region" {
  plots = grown("Araras", [110, 110])
  expect planted(plots, :wide, [9, 8, 7, 3, 4]) == ["Rio Largo", "Jaú"]
  expect planted(plots, :wide, [9, 8, 7, 0, 0]) is none
}

test "a borderline result gets one more site, unless one is already to be cut" {
  expect planted(south(100), in_south(), [9, 9, 3, 9, 9]) == ["Valparaíso"]
  expect planted(south(100), in_south(), [3, 4, 0, 9, 9]) == ["Jaú"]
  expect planted(south(100), in_south(), [0, 0, 0, 9, 9]) is none

  inside = south(100) + grown("Valparaíso", [100])
  expect planted(inside, in_south(), [9, 9, 9, 9, 9], ["Valparaíso"]) == []

  outside = south(100) + grown("Carpina", [100])
  expect planted(outside, in_south(), [9, 9, 9, 9, 9], ["Carpina"]) == ["Valparaíso"]
}

test "results that fit the goal need only sites for disease, in any region" {
  plots = south(110).map(plot => Plot { ..plot, scores: [] })
  expect planted(plots, in_south(), [9, 9, 0, 3, 0]) == ["Carpina"]
  expect planted(plots, in_south(), [0, 0, 0, 0, 0]) is none
  expect planted(plots, in_south(), [9, 9, 9, 9, 9], ["Jaú"]) == []
}

test "a site that has a disease's score is no more help with it" {
  var criteria = sample_criteria()
  criteria.evidence.disease_sites = 2
  plots = grown("Araras", [110, 110]) + grown("Jaú", [110, 110], smut: none)
  expect planted(plots, in_south(), [9, 3, 0, 0, 0], criteria: criteria) == ["Jaú"]
  expect planted(plots, in_south(), [9, 0, 0, 0, 0], ["Araras"], criteria) is none
}
