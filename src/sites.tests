import ./plots { Amount, Harvest }
import ./samples { sample_criteria, trial_at }

fn compared(
  site: Name,
  harvest: Harvest,
  candidate: Amount?,
  baseline: Amount?,
  trial: Name = "T1",
) -> Comparison {
  Comparison { trial: trial_at(site, trial), harvest, trait: :cane_yield, candidate, baseline }
}

fn overall(comparisons: [Comparison]) -> Summary {
  Sites(sample_criteria(), comparisons).overall(:cane_yield)
}

test "many trials at one site have one vote" {
  comparisons = [
    compared("Araras", 1, 120, 100, "T1"),
    compared("Araras", 1, 120, 100, "T2"),
    compared("Araras", 2, 120, 100, "T2"),
    compared("Carpina", 1, 45, 50),
  ]
  expect overall(comparisons) == Summary { percent: 105, sites: 2, complete_sites: 1 }
}

test "the same harvest in two trials doesn't complete a site" {
  expect overall([compared("Araras", 1, 120, 100, "T1"), compared("Araras", 1, 120, 100, "T2")])
    == Summary { percent: 120, sites: 1, complete_sites: 0 }
}

test "a harvest that lacks either side is left out of both" {
  comparisons = [
    compared("Araras", 1, 110, 100),
    compared("Araras", 2, none, 80),
    compared("Araras", 3, 60, none),
  ]
  expect overall(comparisons) == Summary { percent: 110, sites: 1, complete_sites: 0 }
}

test "a region has only its own sites" {
  criteria = sample_criteria()
  sites = Sites(criteria, [compared("Carpina", 1, 90, 100), compared("Jaú", 1, 110, 100)])
  expect sites.results.map(found => found.site) == ["Jaú", "Carpina"]
  expect criteria.regions.map(region => sites.in_region(region, :cane_yield).percent) == [110, 90]
}

test "ratooning needs one harvest fewer, but at least one" {
  var criteria = sample_criteria()
  for (harvests, ratoons) in [(1, 1), (2, 1), (4, 3)] {
    criteria.evidence.harvests = harvests
    expect harvests_needed(criteria, :ratooning) == ratoons
  }
}

test "the most extreme measures can be compared" {
  expect overall([compared("Araras", 1, 1_000_000_000, 0.0001)]).percent == 1_000_000_000_000_000
}
