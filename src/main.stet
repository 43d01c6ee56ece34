// cane CRITERIA PLOTS [--variety NAME | --plan FIELDS]
//
// The command that drives the library in advancement.stet and planning.stet. Only this module
// reads or prints.
import cli
import io
import json
import system
import ./advancement
import ./criteria { Criteria }
import ./fields { BadField }
import ./planning
import ./plot_sheet
import ./plots { Plot }
import ./report
import ./spelling
import ./validation { BadPlot }

// Decides which trial sugarcane varieties advance, from criteria in JSON and plots in CSV.
data Options {
  criteria: cli.File,
  plots: cli.File,
  variety: Text?,  // show the working for one candidate
  // plan next season's field work, from the sites' room and standing trials in JSON
  plan: cli.File?,
} where variety is none or plan is none, "--plan can't be used with --variety"

Options is cli.Cli {
  criteria as "CRITERIA", plots as "PLOTS", variety as "--variety NAME", plan as "--plan FIELDS"
}

table Failure | exit_code: u8 {
  bad_input   | 1
  unreadable  | 2
  lost_output | 3
}

data Stop { failure: Failure, message: Text }

fn read_file(file: cli.File) -> Text {
  io.read_text(file.path()) catch e { fail Stop { failure: :unreadable, message: "{e}" } }
}

fn bad_input(message: Str) -> Stop { Stop { failure: :bad_input, message } }

// What to print. A plan comes with the text of its fields.
type Request = verdicts | working(variety: Text) | plan(fields: Text)

data UnknownCandidate { name: Text }

fn read_request(options: Options) -> Request {
  if options.plan is some(file) { return :plan(read_file(file)) }
  if options.variety is some(name) { :working(name) } else { :verdicts }
}

fn answer(rules: Criteria, plots: [Plot], request: Request) -> Text {
  match request {
    :verdicts => report.summary(rules, advancement.evaluate(rules, plots))
    :working(name) => {
      assessments = advancement.evaluate(rules, plots)
      chosen = assessments.first_where(one => spelling.key(one.variety) == spelling.key(name))
        else fail UnknownCandidate { name }
      report.detail(rules, chosen)
    }
    :plan(text) => report.field_work(planning.plan(rules, plots, fields.parse(text)))
  }
}

// Reads the sheet and answers the request, or else says which file has the mistake.
fn respond(rules: Criteria, plots_text: Str, request: Request) -> Text {
  sheet = plot_sheet.parse(plots_text, rules.diseases) catch e { fail bad_input("plots: {e}") }
  answer(rules, sheet.plots, request) catch e {
    fail match e {
      BadPlot(bad) => bad_input("plots: line {sheet.lines[bad.position]}: {bad.fault}")
      json.Error(bad) => bad_input("fields: {bad}")
      BadField(bad) => bad_input("fields: {bad}")
      UnknownCandidate(unknown) => bad_input("no candidate is named \"{unknown.name}\"")
      else => bad_input("criteria: {e}")
    }
  }
}

fn run(options: Options) {
  criteria_text = read_file(options.criteria)
  rules = criteria.parse(criteria_text) catch e { fail bad_input("criteria: {e}") }
  output = respond(rules, read_file(options.plots), read_request(options))
  io.write_stdout(output) catch e {
    fail Stop { failure: :lost_output, message: "the output is incomplete: {e}" }
  }
}

fn main() -> u8 {
  options = cli.read<Options>("cane") catch e { return cli.report(e) }
  run(options) catch stop {
    return io.report(stop.failure.exit_code, "cane: {system.unquoted_line(stop.message)}")
  }

  0
}
