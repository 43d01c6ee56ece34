// What the command refuses in a sheet or a list of candidates, and what it accepts.
import server/scenarios { CommandResult }
import ./command { expect_plan, expect_verdicts, refused }
import ./rules { Rules, ratooning_bar, sugar_yield_bar, two_regions }

fn with_dead_plot(ratoon: Str) -> Text {
  """
    site,trial,harvest,variety,plot,yield,sugar
    A,T,1,R1,1,100,
    A,T,2,R1,1,90,
    A,T,1,C1,1,100,
    A,T,2,C1,1,75,
    A,T,1,C1,2,100,
    A,T,2,C1,2,75,
    A,T,1,C1,3,100,
    A,T,2,C1,3,75,
    A,T,1,C1,4,dead,
    A,T,2,C1,4,{ratoon},
    """
}

test "a mistyped name can't hide a disease" with scenarios {
  rules = Rules { candidates: ["C21-014"], diseases: ["smut"] }
  sheet = """
    site,trial,harvest,variety,plot,yield,sugar,smut
    A,T,1,R1,1,100,,1
    A,T,2,R1,1,100,,1
    A,T,1,C21-014,1,115,,1
    A,T,2,C21-014,1,115,,1
    A,T,2,C21-O14,2,115,,6
    """
  expect_verdicts(
    rules,
    sheet,
    refused(
      1,
      `plots: line 6: the variety "C21-O14" isn't a candidate or a reference in the criteria`,
    ),
  )
}

test "a listed candidate has plots, comes once and isn't a reference" with scenarios {
  sheet = """
    site,trial,harvest,variety,plot,yield,sugar
    A,T,1,R1,1,100,
    A,T,2,R1,1,100,
    A,T,1,C1,1,110,
    A,T,2,C1,1,110,
    """
  (second, message) = each(
    ("C21-087", `the candidate "C21-087" has no plots`),
    ("c 1", `the candidate "c 1" is listed twice`),
    ("r1", `the candidate "r1" is also a reference`),
  )
  expect_verdicts(Rules { candidates: ["C1", second] }, sheet, refused(1, "criteria: {message}"))
}

test "a blank doesn't revive a dead plot" with scenarios {
  rules = Rules { bars: [ratooning_bar] }
  expect_verdicts(
    rules,
    with_dead_plot(""),
    refused(
      1,
      `plots: line 11: yield is "", but should be dead or lost, since this plot was dead at an earlier harvest`,
    ),
  )
}

test "a dead plot may be written as lost" with scenarios {
  rules = Rules { candidates: ["C1"], bars: [ratooning_bar] }
  stdout = """
    variety  verdict  sites  cane yield  sugar content  sugar yield  ratooning  why
    C1       drop         1       78.9%              -            -      83.3%  poor ratooning in South

    """
  expect_verdicts(rules, with_dead_plot("lost"), CommandResult { stdout })
}

test "ditto marks can't swallow a row with a disease" with scenarios {
  sheet = """
    site,trial,harvest,variety,plot,yield,sugar,smut,notes
    A,T,1,R1,1,100,,,
    A,T,2,R1,1,100,,,
    B,T,1,R1,1,100,,,
    B,T,2,R1,1,100,,,
    C,T,1,R1,1,100,,,
    C,T,2,R1,1,100,,,
    A,T,1,C1,1,110,,1,
    A,T,2,C1,1,110,,,
    B,T,1,C1,1,110,,1,
    B,T,2,C1,1,110,,,lodged
    C,T,1,C1,1,110,,1,"
    C,T,2,C1,1,110,,9,"
    """
  message = "plots: line 12: a cell runs on into the next rows, so there may be a stray quote (\")"
  expect_verdicts(two_regions, sheet, refused(1, message))
}

test "a note of two lines, and sugar of 30 kg/t, are accepted" with scenarios {
  sheet = """
    site,trial,harvest,variety,plot,yield,sugar,smut,notes
    A,T,1,R1,1,100,140,,
    A,T,2,R1,1,100,140,,
    B,T,1,R1,1,100,140,,
    B,T,2,R1,1,100,140,,
    A,T,1,C1,1,110,140,1,
    A,T,2,C1,1,110,140,,
    B,T,1,C1,1,110,140,1,
    B,T,2,C1,1,110,30,,"cut green, in the rain
    sampled twice"
    """
  stdout = """
    variety  verdict            sites  cane yield  sugar content  sugar yield  ratooning  why
    C1       advance for South      2      110.0%          80.4%        88.4%     100.0%  passes in South

    C1 still lacks:
      - 1 more complete site overall
      - a complete site in 1 more region to advance widely
      - 2 more complete sites in North

    """
  expect_verdicts(two_regions, sheet, CommandResult { stdout })
}

test "sugar that's given as a percentage is refused" with scenarios {
  rules = Rules { ..two_regions, bars: [sugar_yield_bar] }
  sheet = """
    site,trial,harvest,variety,plot,yield,sugar,smut
    B,T,1,R1,1,100,140,
    B,T,2,R1,1,100,140,
    A,T,1,R1,1,100,14,
    A,T,2,R1,1,100,14,
    A,T,1,C1,1,100,140,1
    A,T,2,C1,1,100,140,
    B,T,1,C1,1,100,140,1
    B,T,2,C1,1,100,140,
    """
  expect_verdicts(
    rules,
    sheet,
    refused(
      1,
      `plots: line 4: sugar is "14", but should be kg/t from 30 to 1000, not a percentage, or a blank if it wasn't sampled`,
    ),
  )
}

test "a name with two kinds of dash gives no plan" with scenarios {
  rules = Rules { ..two_regions, diseases: [], disease_sites: 1 }
  sheet = """
    site,trial,harvest,variety,plot,yield,sugar
    A,T,1,R1,1,100,
    A,T,1,C21-014,1,110,
    B,T,1,C21\u{2013}014,1,110,
    """
  available = `
    {"sites": [
      {"name": "A", "room": 2, "standing": ["T"]},
      {"name": "B", "room": 3, "standing": []}
    ]}
    `
  message = "plots: line 4: \"C21\u{2013}014\" is also spelled \"C21-014\""
  expect_plan(rules, sheet, available, refused(1, message))
}
