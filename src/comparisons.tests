import ./criteria { Evidence }
import ./samples { plot, sample_criteria, trial_at }

// The baseline for the variety A, in the trial T1 at Araras.
fn baseline(plots: [Plot], harvest: Harvest = 1, trait: Trait = :cane_yield) -> Amount? {
  compare(Records(plots), sample_criteria(), "A", trial_at("Araras"), harvest, trait).baseline
}

test "each reference counts once, and other candidates don't count" {
  plots = [
    plot("R1", :weighed(80)),
    plot("R1", :weighed(100)),
    plot("R2", :weighed(120)),
    plot("B", :weighed(10)),
  ]
  expect baseline(plots) == 105
}

test "a reference from another trial, site or harvest is never borrowed" {
  plots = [
    plot("A", :weighed(100)),
    plot("R1", :weighed(50), trial: trial_at("Araras", "T2")),
    plot("R1", :weighed(50), trial: trial_at("Carpina")),
    plot("R1", :weighed(50), harvest: 2),
  ]
  expect baseline(plots) is none
  expect baseline(plots + [plot("R2", :weighed(90))]) == 90
}

test "a lost reference doesn't lower the baseline, but may leave too few" {
  plots = [plot("R1", :lost), plot("R2", :weighed(90))]
  expect baseline(plots) == 90

  var strict = sample_criteria()
  strict.evidence = Evidence { ..strict.evidence, references: 2 }
  expect compare(Records(plots), strict, "A", trial_at("Araras"), 1, :cane_yield).baseline is none
}

test "ratooning uses only the references that have both harvests" {
  plots = [
    plot("R1", :weighed(150)),
    plot("R2", :weighed(100)),
    plot("R1", :lost, harvest: 2),
    plot("R2", :weighed(90), harvest: 2),
  ]
  expect baseline(plots, 2, :ratooning) == 90
}

test "a reference that regrew after its plant cane was lost doesn't keep zero" {
  plots = [
    plot("R1", :weighed(100)),
    plot("R2", :lost),
    plot("R1", :dead, harvest: 2),
    plot("R2", :weighed(90), harvest: 2),
  ]
  expect baseline(plots, 2, :ratooning) is none
}

test "references that all died are no baseline" {
  plots = [plot("R1", :weighed(100)), plot("R1", :dead, harvest: 2), plot("R2", :dead, harvest: 2)]
  expect baseline(plots, 2, each(:cane_yield, :sugar_yield, :ratooning)) is none
}

test "a dead reference beside a living one counts as zero" {
  plots = [
    plot("R1", :weighed(100)),
    plot("R2", :weighed(100)),
    plot("R1", :dead, 2),
    plot("R2", :weighed(80), 2, 150),
  ]
  expect baseline(plots, 2, each(:cane_yield, :ratooning)) == 40
  expect baseline(plots, 2, :sugar_yield) == 6
}

test "each harvest is compared once, and only a ratoon for ratooning" {
  own = [plot("A", :weighed(90)), plot("A", :weighed(110)), plot("A", :lost, harvest: 2)]
  all = compare_all(Records(own + [plot("R1", :weighed(80))]), sample_criteria(), "A", own)
  expect all.map(one => one.harvest) == [1, 1, 1, 2, 2, 2, 2]
  expect all.filter(one => one.is_made()) == [
    Comparison {
      trial: trial_at("Araras"),
      harvest: 1,
      trait: :cane_yield,
      candidate: 100,
      baseline: 80,
    },
  ]
}
