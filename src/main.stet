// cane CRITERIA PLOTS [--variety NAME]
//
// The command that drives the library in advancement.stet. Only this module reads or prints.
import cli
import io
import system
import ./advancement { Assessment }
import ./criteria { Criteria }
import ./plot_sheet
import ./report
import ./spelling
import ./validation { BadPlot }

// Decides which trial sugarcane varieties advance, from criteria in JSON and plots in CSV.
data Options {
  criteria: cli.File,
  plots: cli.File,
  variety: Text?,  // show the working for one candidate
}

Options is cli.Cli {
  criteria as "CRITERIA", plots as "PLOTS", variety as "--variety NAME"
}

table Failure | exit_code: u8 {
  bad_input   | 1
  unreadable  | 2
  lost_output | 3
}

data Stop { failure: Failure, message: Text }

fn read_file(file: cli.File) -> Text {
  io.read_text(file.path()) catch e { fail Stop { failure: :unreadable, message: "{e}" } }
}

fn bad_input(message: Str) -> Stop { Stop { failure: :bad_input, message } }

fn assess_sheet(rules: Criteria, text: Str) -> List<Assessment> {
  sheet = plot_sheet.parse(text, rules.diseases) catch e { fail bad_input("plots: {e}") }
  advancement.evaluate(rules, sheet.plots) catch e {
    fail match e {
      BadPlot(bad) => bad_input("plots: line {sheet.lines[bad.position]}: {bad.fault}")
      else => bad_input("criteria: {e}")
    }
  }
}

fn render(rules: Criteria, assessments: [Assessment], variety: Text?) -> Text {
  name = variety else return report.summary(rules, assessments)
  chosen = assessments.first_where(one => spelling.key(one.variety) == spelling.key(name))
    else fail bad_input("no candidate is named \"{name}\"")
  report.detail(rules, chosen)
}

fn run(options: Options) {
  criteria_text = read_file(options.criteria)
  rules = criteria.parse(criteria_text) catch e { fail bad_input("criteria: {e}") }
  assessments = assess_sheet(rules, read_file(options.plots))
  output = render(rules, assessments, options.variety)
  io.write_stdout(output) catch e {
    fail Stop { failure: :lost_output, message: "the output is incomplete: {e}" }
  }
}

fn main() -> u8 {
  options = cli.read<Options>("cane") catch e { return cli.report(e) }
  run(options) catch stop {
    return io.report(stop.failure.exit_code, "cane: {system.unquoted_line(stop.message)}")
  }

  0
}
