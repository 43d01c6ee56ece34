// Runs the real main on a simulated machine, for the tests in this folder.
import server/scenarios { CommandResult, run_command }
import ../main
import ./rules { Rules }

pub fn expect_verdicts(rules: Rules, sheet: Str, expected: CommandResult) {
  expect_command("criteria plots", rules, sheet, expected)
}

pub fn expect_working(rules: Rules, sheet: Str, variety: Str, expected: CommandResult) {
  expect_command("criteria plots --variety {variety}", rules, sheet, expected)
}

pub fn expect_plan(rules: Rules, sheet: Str, available: Str, expected: CommandResult) {
  expect_command("criteria plots --plan fields", rules, sheet, expected, available)
}

pub fn refused(exit_code: u8, message: Str) -> CommandResult {
  CommandResult { exit_code, stderr: "cane: {message}\n" }
}

fn expect_command(
  arguments: Str,
  rules: Rules,
  sheet: Str,
  expected: CommandResult,
  available: Str = "",
) {
  main.with_files(rules.to_json(), sheet, available, () => {
    expect run_command(arguments) == expected
  })
}
