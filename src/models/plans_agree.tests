// Checks the printed plan against the slow model, on random breeding programs.
import ../planning
import ../report
import ./random_programs { plan_candidates, random_program }

// Returns the plan's text, having checked it.
fn check_plan(seed: u64, is_spoiled: Bool = false) -> Text {
  program = random_program(seed, is_spoiled)
  text =
    report.field_work(planning.plan(program.model.criteria, program.model.sheet, program.fields))
  expect text == program.plan_text(plan_candidates)
  text
}

test "the plan agrees with the model" (seed: u64) { _ = check_plan(seed) }

test "it also agrees with trials set aside" (seed: u64) { _ = check_plan(seed, is_spoiled: true) }

test "the random programs reach every kind of work and every aim" {
  text = List.filled_by(100, seed => check_plan(u64(seed))).join("")
  for words in [
    "cut T2 through harvest 5",
    "plant:",
    "score rust",
    "retest, aims widely",
    "advance for South, aims widely",
    "advance for South, waits for a site",
    "advance for South, has no goal",
    "aims for West",
    "retest, waits for a site",
    "retest, has no goal",
  ] {
    expect text.contains(words)
  }
}
