// The proofs end at an Assessment. These check that the breeder reads what it holds.
import ./criteria { Bar }
import ./plots { Plot, Yield }
import ./samples { coast, grown, plot, sample_criteria, south, sugar_criteria, trial_at, unsampled }

fn printed(plots: [Plot], criteria: Criteria = sample_criteria()) -> Text {
  summary(criteria, advancement.evaluate(criteria, plots))
}

// The lines that say what the only candidate lacks.
fn lacks(plots: [Plot], criteria: Criteria = sample_criteria()) -> List<Text> {
  printed(plots, criteria).lines().filter_map(line => Text(try line.strip_prefix("  - ")))
}

// The same trials under another name, for another candidate.
fn renamed(name: Name, plots: [Plot]) -> List<Plot> {
  plots.map(one => Plot {
    ..one,
    trial: trial_at(one.trial.site, name),
    variety: if one.variety == "A" { name } else { one.variety },
  })
}

test "a borderline result is shown beside its bar" {
  expect lacks(south(96) + coast(110)) == [
    "a clearer result overall: 103.0% against a bar of 105.0%",
    "a clearer result in South: 96.0% against a bar of 105.0%",
  ]
}

test "a count says how many more are needed" {
  var criteria = sample_criteria()
  criteria.evidence.disease_sites = 5
  criteria.evidence.harvests = 4
  expect lacks(grown("Araras", [110, 110, 110, 110]) + grown("Jaú", [110]), criteria) == [
    "smut scores from 3 more sites",
    "2 more complete sites overall",
    "a complete site in 1 more region to advance widely",
    "1 more complete site in South",
    "2 more complete sites in Coast",
    "3 more harvests at Jaú",
  ]
}

test "a harvest that couldn't be compared says whose result is missing" {
  trial = trial_at("Valparaíso")
  plots = south(110) + coast(110) + [
    plot("A", :lost, 1, trial: trial),
    plot("R1", :weighed(90), 1, trial: trial),
    plot("A", :weighed(90), 2, trial: trial),
  ]
  expect lacks(plots) == [
    "2 more harvests at Valparaíso",
    "its own result at Valparaíso, trial T1, harvest 1",
    "references to compare with at Valparaíso, trial T1, harvest 2",
  ]
}

test "a gap names its traits, unless it's about all of them" {
  var criteria = sample_criteria()
  criteria.bars.push(Bar { trait: :sugar_content, advance_at: 100, drop_below: 90 })
  one_harvest = unsampled(grown("Valparaíso", [110]))
  expect lacks(south(110) + grown("Carpina", [110, 110]) + one_harvest, criteria) == [
    "1 more complete site in Coast",
    "1 more harvest at Valparaíso (cane yield)",
    "2 more harvests at Valparaíso (sugar content)",
    "its own result at Valparaíso, trial T1, harvest 1 (sugar content)",
    "references to compare with at Valparaíso, trial T1, harvest 1 (sugar content)",
  ]
}

test "a region that a stand-in holds back is shown neither as passing nor as poor" {
  plots = south(110) + unsampled(grown("Valparaíso", [20]))
  expect printed(plots, sugar_criteria()).lines()[1].words().list().join(" ")
    == "A retest 2 80.0% 100.0% 110.0% 100.0%"
  expect lacks(plots, sugar_criteria()).has("2 more harvests at Valparaíso")
}

test "verdicts are sorted by kind, then by the leading trait, and then by name" {
  plots = renamed("A", south(80))
    + renamed("B", [plot("A", :lost)])
    + renamed("D", south(100))
    + renamed("C", south(100))
    + renamed("E", grown("Araras", [150]))
    + renamed("F", coast(130))
    + renamed("G", south(110) + coast(110))
    + renamed("H", grown("Araras", [200], smut: 4))
  rows = printed(plots).lines()[1..9].map(line => line.words().list().join(" "))
  expect rows == [
    "G advance widely 4 110.0% 100.0% 110.0% 100.0%",
    "F advance for Coast 2 130.0% 100.0% 130.0% 100.0% passes in Coast",
    "E retest 1 150.0% 100.0% 150.0% -",
    "C retest 2 100.0% 100.0% 100.0% 100.0%",
    "D retest 2 100.0% 100.0% 100.0% 100.0%",
    "B retest 0 - - - -",
    "H drop 1 200.0% 100.0% 200.0% - smut 4 at Araras",
    "A drop 2 80.0% 100.0% 80.0% 100.0% poor cane yield in South",
  ]
}

test "what a dropped candidate lacks is shown only in its working" {
  criteria = sample_criteria()
  expect lacks(south(80)) == []
  working = detail(criteria, advancement.evaluate(criteria, south(80))[0])
  expect working.ends_with("  - 2 more complete sites in Coast\n")
}
