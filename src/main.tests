// These tests run the real main on a simulated machine, with the example's files. Those in
// end_to_end/ each have a small breeding program of their own.
import server/scenarios { CommandResult, run_command, write_file }
import ./end_to_end/command { refused }

const criteria_file: Str = embed "../example/criteria.json"
const plots_file: Str = embed "../example/plots.csv"
const verdicts_file: Str = embed "../example/verdicts.txt"
const working_file: Str = embed "../example/C21-230.txt"
const fields_file: Str = embed "../example/fields.json"
const plan_file: Str = embed "../example/plan.txt"
const readme: Str = embed "../README.md"

// Runs `scene` on a machine that has the command, and the files criteria, plots and fields.
pub fn with_files(rules: Str, sheet: Str, available: Str, scene: fn()) {
  files = [("criteria", rules.bytes), ("plots", sheet.bytes), ("fields", available.bytes)]
  scenarios.run(main, autostart: false, files: files, scene)
}

fn with_example(scene: fn()) { with_files(criteria_file, plots_file, fields_file, scene) }

test "the example's verdicts" with scenarios {
  with_example(() => {
    expect run_command("criteria plots") == CommandResult { stdout: verdicts_file }
  })
}

test "one candidate's working" with scenarios {
  with_example(() => {
    expect run_command("criteria plots --variety c21-230") == CommandResult { stdout: working_file }
    expect run_command("criteria plots --variety RB867515")
      == refused(1, `no candidate is named "RB867515"`)
  })
}

test "the example's plan" with scenarios {
  with_example(() => {
    expect run_command("criteria plots --plan fields") == CommandResult { stdout: plan_file }
  })
}

test "README.md shows the example's verdicts and plan as they're printed" {
  expect readme.contains("```text\n{each(verdicts_file, plan_file)}```")
}

test "a plan can't go with one candidate's working" with scenarios {
  with_example(() => {
    result = run_command("criteria plots --plan fields --variety C21-230")
    expect result.exit_code == 2 and result.stdout == ""
    expect result.stderr.contains("--plan can't be used with --variety")
  })
}

test "a mistake in any of the three files gives no plan" with scenarios {
  with_example(() => {
    write_file("bad", fields_file.replace("Jaú", "Jau"))
    expect run_command("criteria plots --plan bad")
      == refused(1, `fields: the site "Jau" isn't in any region of the criteria`)

    write_file("bad", fields_file.replace(`"room": 0`, `"room": -1`))
    expect run_command("criteria plots --plan bad")
      == refused(1, `fields: "sites[2].room": must be at least 0`)

    write_file("bad", "{plots_file}Araras,FE-2023,1,C21-014,1,99,,,\n")
    expect run_command("criteria bad --plan fields")
      == refused(1, "plots: line 134: this plot is already listed for this harvest")

    write_file("bad", criteria_file.replace(`"RB966928"`, `"RB966928", "RB966982"`))
    expect run_command("bad plots --plan fields")
      == refused(1, `criteria: the reference "RB966982" has no plots`)

    expect run_command("criteria plots --plan missing")
      == refused(2, `"missing": no such file or folder`)
  })
}

test "a mistake in the plots gives its line, and no verdicts" with scenarios {
  with_example(() => {
    write_file("bad", "{plots_file}\nAraras,FE-2023,1,C21-014,1,99,,,\n")
    expect run_command("criteria bad")
      == refused(1, "plots: line 135: this plot is already listed for this harvest")

    write_file("bad", "{plots_file}Araras,FE-2023,4,c21-014,1,99,,9,\n")
    expect run_command("criteria bad")
      == refused(1, `plots: line 134: "c21-014" is also spelled "C21-014"`)

    write_file("bad", "{plots_file}Araras,FE-2023,4,C21-014,1,0,,,\n")
    expect run_command("criteria bad") == refused(
      1,
      `plots: line 134: yield is "0", but should be lost if the plot gave no result, or dead if its cane died`,
    )
  })
}

test "a mistake in the criteria is refused" with scenarios {
  with_example(() => {
    write_file("bad", criteria_file.replace(`"RB966928"`, `"RB966928", "RB966982"`))
    expect run_command("bad plots") == refused(1, `criteria: the reference "RB966982" has no plots`)

    write_file("bad", criteria_file.replace("Jaú", "Carpina"))
    expect run_command("bad plots") == refused(1, `criteria: the site "Carpina" is listed twice`)
  })
}

test "a disease can't take its scores from the plot numbers" with scenarios {
  with_example(() => {
    write_file("bad", criteria_file.replace("smut", "Plot"))
    expect run_command("bad plots")
      == refused(1, `plots: the disease "Plot" needs a column of its own, so it needs another name`)
  })
}

test "a file that can't be read" with scenarios {
  with_example(() => {
    expect run_command("criteria missing") == refused(2, `"missing": no such file or folder`)
  })
}

test "a name can't control the terminal" with scenarios {
  with_example(() => {
    write_file("odd", plots_file.replace("C21-230", "C21\u{1b}[2J"))
    refusal = run_command("criteria odd").stderr
    expect refusal.contains("[2J") and not refusal.contains("\u{1b}")

    write_file("listed", criteria_file.replace("C21-230", `C21\u001b[2J`))
    output = run_command("listed odd").stdout
    expect output.contains("C21\u{fffd}[2J still lacks") and not output.contains("\u{1b}")

    plan = run_command("listed odd --plan fields").stdout
    expect plan.contains("C21\u{fffd}[2J: retest") and not plan.contains("\u{1b}")
  })
}

// Changes one byte of the example's plots, or cuts them off there.
test "a damaged sheet is assessed or refused, without a panic" (
  position: u16,
  new_byte: u8?,
  lists_candidates: Bool,
) {
  var damaged = copy plots_file.bytes
  index = Int(position) % damaged.size
  if new_byte is some(byte) { damaged[index] = byte } else { damaged.truncate(index) }

  var rules = criteria.parse(criteria_file)
  if not lists_candidates { rules.candidates = none }
  text = damaged.utf8_lossy()
  verdicts = respond(rules, text, :verdicts) catch stop {
    expect stop.failure is :bad_input
    return
  }

  assessments = advancement.evaluate(rules, plot_sheet.parse(text, rules.diseases).plots)
  for one in assessments { expect report.detail(rules, one).contains(": ") }
  expect verdicts.lines().size > assessments.size
}
