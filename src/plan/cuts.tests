// The sample criteria need two harvests at a site, and one reference.
import ../criteria { Bar }
import ../fields { Field, Fields }
import ../plots { Plot }
import ../samples { grown, ratooning_bar, sample_criteria }

// The variety A's cuts, if these trials stand at Araras.
fn cuts_for(plots: [Plot], names: [Name], criteria: Criteria = sample_criteria()) -> List<Text> {
  fields = Fields { sites: [Field { name: "Araras", room: 0, standing: names }] }
  one = advancement.evaluate(criteria, plots)[0]
  choose(criteria, standing.find(criteria, plots, fields), one)
    .map(cut => "{cut.trial.name} through {cut.through()}")
}

fn needing(harvests: Count) -> Criteria {
  var criteria = sample_criteria()
  criteria.evidence.harvests = harvests
  criteria
}

fn losing(plots: [Plot], variety: Name, harvest: Harvest) -> List<Plot> {
  plots.map(plot => {
    if plot.variety == variety and plot.harvest == harvest {
      Plot { ..plot, crop: :lost }
    } else {
      plot
    }
  })
}

test "a trial is cut until its site is complete, and no further" {
  expect cuts_for(grown("Araras", [100]), ["T1"]) == ["T1 through 2"]
  expect cuts_for(grown("Araras", [100]), ["T1"], needing(4)) == ["T1 through 4"]
  expect cuts_for(losing(grown("Araras", [100, 100]), "A", 1), ["T1"]) == ["T1 through 3"]
  expect cuts_for(grown("Araras", [100, 100]), ["T1"]) == []
}

test "a cut needs the candidate and enough references to stand" {
  var criteria = needing(3)
  plots = grown("Araras", [100, 100])
  expect cuts_for(plots, [], criteria) == []
  expect cuts_for(losing(plots, "A", 2), ["T1"], criteria) == []
  expect cuts_for(losing(plots, "R1", 2), ["T1"], criteria) == ["T1 through 3"]

  criteria.evidence.references = 2
  expect cuts_for(losing(plots, "R1", 2), ["T1"], criteria) == []
}

test "a harvest that another trial has given doesn't count again" {
  plots = grown("Araras", [100]) + losing(grown("Araras", [100, 100, 100], name: "Old"), "A", 2)
  expect cuts_for(plots, ["T1"], needing(3)) == ["T1 through 2"]
  expect cuts_for(plots, ["T1"], needing(4)) == ["T1 through 4"]
}

test "the trial that needs the fewest cuts is taken, and then the first listed" {
  plots = grown("Araras", [100])
    + grown("Araras", [100, 100], name: "T2")
    + grown("Araras", [100, 100], name: "T3")
  expect cuts_for(plots, ["T1", "T2", "T3"], needing(3)) == ["T2 through 3"]
  expect cuts_for(plots, ["T3", "T1", "T2"], needing(3)) == ["T3 through 3"]
}

test "the bar that lacks the most harvests decides" {
  var criteria = needing(1)
  criteria.bars.push(ratooning_bar)
  plots = grown("Araras", [100])
  expect cuts_for(plots, ["T1"], criteria) == ["T1 through 2"]

  criteria.evidence.harvests = 2
  criteria.bars.push(Bar { trait: :sugar_content, advance_at: 97, drop_below: 90 })
  expect cuts_for(plots.map(plot => Plot { ..plot, sugar: none }), ["T1"], criteria)
    == ["T1 through 3"]
}

test "the largest numbers neither overflow nor take long" {
  plots = grown("Araras", [100]).map(plot => Plot { ..plot, harvest: Int.max_value() })
  expect cuts_for(plots, ["T1"], needing(Int.max_value())) == ["T1 through 18446744073709551613"]
}
