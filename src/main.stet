// cane CRITERIA PLOTS [--variety NAME | --plan FIELDS]
//
// The command that drives the library in advancement.stet and planning.stet. Only this module
// reads or prints.
import cli
import io
import system
import ./advancement { Assessment }
import ./criteria { Criteria }
import ./fields { BadField }
import ./planning { Plan }
import ./plot_sheet { Sheet }
import ./report
import ./spelling
import ./validation { BadPlot }

// Decides which trial sugarcane varieties advance, from criteria in JSON and plots in CSV.
data Options {
  criteria: cli.File,
  plots: cli.File,
  variety: Text?,  // show the working for one candidate
  // plan next season's field work, from the sites' room and standing trials in JSON
  plan: cli.File?,
} where variety is none or plan is none, "--plan can't be used with --variety"

Options is cli.Cli {
  criteria as "CRITERIA", plots as "PLOTS", variety as "--variety NAME", plan as "--plan FIELDS"
}

table Failure | exit_code: u8 {
  bad_input   | 1
  unreadable  | 2
  lost_output | 3
}

data Stop { failure: Failure, message: Text }

fn read_file(file: cli.File) -> Text {
  io.read_text(file.path()) catch e { fail Stop { failure: :unreadable, message: "{e}" } }
}

fn bad_input(message: Str) -> Stop { Stop { failure: :bad_input, message } }

fn bad_plot(sheet: Sheet, bad: BadPlot) -> Stop {
  bad_input("plots: line {sheet.lines[bad.position]}: {bad.fault}")
}

fn parse_sheet(rules: Criteria, text: Str) -> Sheet {
  plot_sheet.parse(text, rules.diseases) catch e { fail bad_input("plots: {e}") }
}

fn assess_sheet(rules: Criteria, text: Str) -> List<Assessment> {
  sheet = parse_sheet(rules, text)
  advancement.evaluate(rules, sheet.plots) catch e {
    fail match e {
      BadPlot(bad) => bad_plot(sheet, bad)
      else => bad_input("criteria: {e}")
    }
  }
}

fn plan_sheet(rules: Criteria, text: Str, fields_text: Str) -> Plan {
  sheet = parse_sheet(rules, text)
  available = fields.parse(fields_text) catch e { fail bad_input("fields: {e}") }
  planning.plan(rules, sheet.plots, available) catch e {
    fail match e {
      BadPlot(bad) => bad_plot(sheet, bad)
      BadField(bad) => bad_input("fields: {bad}")
      else => bad_input("criteria: {e}")
    }
  }
}

fn render(rules: Criteria, assessments: [Assessment], variety: Text?) -> Text {
  name = variety else return report.summary(rules, assessments)
  chosen = assessments.first_where(one => spelling.key(one.variety) == spelling.key(name))
    else fail bad_input("no candidate is named \"{name}\"")
  report.detail(rules, chosen)
}

fn run(options: Options) {
  criteria_text = read_file(options.criteria)
  rules = criteria.parse(criteria_text) catch e { fail bad_input("criteria: {e}") }
  output = if options.plan is some(file) {
    report.field_work(plan_sheet(rules, read_file(options.plots), read_file(file)))
  } else {
    render(rules, assess_sheet(rules, read_file(options.plots)), options.variety)
  }

  io.write_stdout(output) catch e {
    fail Stop { failure: :lost_output, message: "the output is incomplete: {e}" }
  }
}

fn main() -> u8 {
  options = cli.read<Options>("cane") catch e { return cli.report(e) }
  run(options) catch stop {
    return io.report(stop.failure.exit_code, "cane: {system.unquoted_line(stop.message)}")
  }

  0
}
