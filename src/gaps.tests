import ./advancement
import ./plots { Plot }
import ./samples { coast, grown, plot, sample_criteria, south, trial_at }

fn needs(plots: [Plot]) -> List<Need> {
  advancement.evaluate(sample_criteria(), plots)[0].lacking.map(gap => gap.need)
}

fn tally(have: Size, need: Count) -> Tally { Tally { have, need } }

test "a clear result from every region lacks nothing" {
  expect needs(south(110) + coast(110)) == []
  expect needs(south(80) + coast(80)) == []
}

test "a regional variety lacks what it would take to advance widely" {
  expect needs(south(110)) == [
    :complete_sites(none, tally(2, 3)),
    :regions(tally(1, 2)),
    :complete_sites("Coast", tally(0, 2)),
  ]
}

test "a borderline result lacks a clearer one" {
  expect needs(south(96) + coast(110))
    == [:clearer_result(none, 103, 105), :clearer_result("South", 96, 105)]
}

test "a clearer mean wouldn't help a candidate that's poor in a region" {
  expect needs(south(100) + coast(90)) == [:clearer_result("South", 100, 105)]
}

test "a disease that wasn't scored is lacking" {
  plots = (south(110) + coast(110)).map(one => Plot { ..one, scores: [] })
  expect needs(plots) == [:disease_sites("smut", tally(0, 1))]
}

test "an incomplete site says which harvests couldn't be compared, and why" {
  trial = trial_at("Valparaíso")
  plots = south(110) + coast(110) + grown("Valparaíso", [110]) + [
    plot("A", :lost, 2, trial: trial),
    plot("R1", :weighed(90), 2, trial: trial),
    plot("A", :weighed(90), 3, trial: trial),
    plot("R1", :lost, 3, trial: trial),
  ]
  expect needs(plots) == [
    :harvests("Valparaíso", tally(1, 2)),
    :candidate_result(trial, 2),
    :reference_results(trial, 3),
  ]
}

test "a site where only the candidate lived lacks references" {
  trial = trial_at("Valparaíso")
  plots = south(110)
    + coast(110)
    + [plot("A", :weighed(90), trial: trial), plot("R1", :dead, trial: trial)]
  expect needs(plots) == [:harvests("Valparaíso", tally(0, 2)), :reference_results(trial, 1)]
}
