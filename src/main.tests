// These tests run the real main on a simulated machine.
import server/scenarios { CommandResult, run_command, write_file }
import ./end_to_end/command { expect_plan, expect_verdicts, expect_working, refused }
import ./end_to_end/rules { Rules, cane_yield_bar, ratooning_bar, sugar_yield_bar, two_regions }

const criteria_file: Str = embed "../example/criteria.json"
const plots_file: Str = embed "../example/plots.csv"
const verdicts_file: Str = embed "../example/verdicts.txt"
const working_file: Str = embed "../example/C21-230.txt"
const fields_file: Str = embed "../example/fields.json"
const plan_file: Str = embed "../example/plan.txt"

// Runs `scene` on a machine that has the command, and the files criteria, plots and fields.
pub fn with_files(rules: Str, sheet: Str, available: Str, scene: fn()) {
  files = [("criteria", rules.bytes), ("plots", sheet.bytes), ("fields", available.bytes)]
  scenarios.run(main, autostart: false, files: files, scene)
}

fn with_example(scene: fn()) { with_files(criteria_file, plots_file, fields_file, scene) }

test "the example's verdicts" with scenarios {
  with_example(() => {
    expect run_command("criteria plots") == CommandResult { stdout: verdicts_file }
  })
}

test "one candidate's working" with scenarios {
  with_example(() => {
    expect run_command("criteria plots --variety c21-230") == CommandResult { stdout: working_file }
    expect run_command("criteria plots --variety RB867515")
      == refused(1, `no candidate is named "RB867515"`)
  })
}

test "the example's plan" with scenarios {
  with_example(() => {
    expect run_command("criteria plots --plan fields") == CommandResult { stdout: plan_file }
  })
}

test "a plan can't go with one candidate's working" with scenarios {
  with_example(() => {
    result = run_command("criteria plots --plan fields --variety C21-230")
    expect result.exit_code == 2 and result.stdout == ""
    expect result.stderr.contains("--plan can't be used with --variety")
  })
}

test "a mistake in any of the three files gives no plan" with scenarios {
  with_example(() => {
    write_file("bad", fields_file.replace("Jaú", "Jau"))
    expect run_command("criteria plots --plan bad")
      == refused(1, `fields: the site "Jau" isn't in any region of the criteria`)

    write_file("bad", fields_file.replace(`"room": 0`, `"room": -1`))
    expect run_command("criteria plots --plan bad")
      == refused(1, `fields: "sites[2].room": must be at least 0`)

    write_file("bad", "{plots_file}Araras,FE-2023,1,C21-014,1,99,,,\n")
    expect run_command("criteria bad --plan fields")
      == refused(1, "plots: line 134: this plot is already listed for this harvest")

    write_file("bad", criteria_file.replace(`"RB966928"`, `"RB966928", "RB966982"`))
    expect run_command("bad plots --plan fields")
      == refused(1, `criteria: the reference "RB966982" has no plots`)

    expect run_command("criteria plots --plan missing")
      == refused(2, `"missing": no such file or folder`)
  })
}

test "a mistake in the plots gives its line, and no verdicts" with scenarios {
  with_example(() => {
    write_file("bad", "{plots_file}\nAraras,FE-2023,1,C21-014,1,99,,,\n")
    expect run_command("criteria bad")
      == refused(1, "plots: line 135: this plot is already listed for this harvest")

    write_file("bad", "{plots_file}Araras,FE-2023,4,c21-014,1,99,,9,\n")
    expect run_command("criteria bad")
      == refused(1, `plots: line 134: "c21-014" is also spelled "C21-014"`)

    write_file("bad", "{plots_file}Araras,FE-2023,4,C21-014,1,0,,,\n")
    expect run_command("criteria bad") == refused(
      1,
      `plots: line 134: yield is "0", but should be lost if the plot gave no result, or dead if its cane died`,
    )
  })
}

test "a mistake in the criteria is refused" with scenarios {
  with_example(() => {
    write_file("bad", criteria_file.replace(`"RB966928"`, `"RB966928", "RB966982"`))
    expect run_command("bad plots") == refused(1, `criteria: the reference "RB966982" has no plots`)

    write_file("bad", criteria_file.replace("Jaú", "Carpina"))
    expect run_command("bad plots") == refused(1, `criteria: the site "Carpina" is listed twice`)
  })
}

test "a disease can't take its scores from the plot numbers" with scenarios {
  with_example(() => {
    write_file("bad", criteria_file.replace("smut", "Plot"))
    expect run_command("bad plots")
      == refused(1, `plots: the disease "Plot" needs a column of its own, so it needs another name`)
  })
}

test "a file that can't be read" with scenarios {
  with_example(() => {
    expect run_command("criteria missing") == refused(2, `"missing": no such file or folder`)
  })
}

test "a name can't control the terminal" with scenarios {
  with_example(() => {
    write_file("odd", plots_file.replace("C21-230", "C21\u{1b}[2J"))
    refusal = run_command("criteria odd").stderr
    expect refusal.contains("[2J") and not refusal.contains("\u{1b}")

    write_file("listed", criteria_file.replace("C21-230", `C21\u001b[2J`))
    output = run_command("listed odd").stdout
    expect output.contains("C21\u{fffd}[2J still lacks") and not output.contains("\u{1b}")

    plan = run_command("listed odd --plan fields").stdout
    expect plan.contains("C21\u{fffd}[2J: retest") and not plan.contains("\u{1b}")
  })
}

// Changes one byte of the example's plots, or cuts them off there.
test "a damaged sheet is assessed or refused, without a panic" (
  position: u16,
  new_byte: u8?,
  lists_candidates: Bool,
) {
  var damaged = copy plots_file.bytes
  index = Int(position) % damaged.size
  if new_byte is some(byte) { damaged[index] = byte } else { damaged.truncate(index) }

  var rules = criteria.parse(criteria_file)
  if not lists_candidates { rules.candidates = none }
  assessments = assess_sheet(rules, damaged.utf8_lossy()) catch stop {
    expect stop.failure is :bad_input
    return
  }

  verdicts = report.summary(rules, assessments)
  for one in assessments { expect report.detail(rules, one).contains(": ") }
  expect verdicts.lines().size > assessments.size
}

test "a mistyped name can't hide a disease" with scenarios {
  rules = Rules { candidates: ["C21-014"], diseases: ["smut"] }
  sheet = """
    site,trial,harvest,variety,plot,yield,sugar,smut
    A,T,1,R1,1,100,,1
    A,T,2,R1,1,100,,1
    A,T,1,C21-014,1,115,,1
    A,T,2,C21-014,1,115,,1
    A,T,2,C21-O14,2,115,,6
    """
  expect_verdicts(
    rules,
    sheet,
    refused(
      1,
      `plots: line 6: the variety "C21-O14" isn't a candidate or a reference in the criteria`,
    ),
  )
}

test "a listed candidate has plots, comes once and isn't a reference" with scenarios {
  sheet = """
    site,trial,harvest,variety,plot,yield,sugar
    A,T,1,R1,1,100,
    A,T,2,R1,1,100,
    A,T,1,C1,1,110,
    A,T,2,C1,1,110,
    """
  (second, message) = each(
    ("C21-087", `the candidate "C21-087" has no plots`),
    ("c 1", `the candidate "c 1" is listed twice`),
    ("r1", `the candidate "r1" is also a reference`),
  )
  expect_verdicts(Rules { candidates: ["C1", second] }, sheet, refused(1, "criteria: {message}"))
}

// Both of C1's plots keep 80%, as the reference does. C2's plot was renumbered.
test "a lost plot doesn't change ratooning" with scenarios {
  rules = Rules { bars: [ratooning_bar] }
  sheet = """
    site,trial,harvest,variety,plot,yield,sugar
    A,T,1,R1,1,100,
    A,T,2,R1,1,80,
    A,T,1,C1,B1,140,
    A,T,2,C1,B1,lost,
    A,T,1,C1,B2,110,
    A,T,2,C1,b 2,88,
    A,T,1,C2,1,100,
    A,T,2,C2,2,90,
    """
  stdout = """
    variety  verdict         sites  cane yield  sugar content  sugar yield  ratooning  why
    C1       advance widely      1      118.3%              -            -     100.0%
    C2       retest              0      105.6%              -            -          -

    C2 still lacks:
      - 1 more complete site overall
      - a complete site in 1 more region to advance widely
      - 1 more complete site in South
      - 1 more harvest at A
      - its own result at A, trial T, harvest 2

    """
  expect_verdicts(rules, sheet, CommandResult { stdout })
}

test "a dead reference beside a lost one isn't a baseline" with scenarios {
  rules = Rules { references: ["R1", "R2"], harvests: 3 }
  sheet = """
    site,trial,harvest,variety,plot,yield,sugar
    A,T,1,R1,1,100,
    A,T,2,R1,1,100,
    A,T,3,R1,1,dead,
    A,T,1,R2,1,100,
    A,T,2,R2,1,100,
    A,T,3,R2,1,lost,
    A,T,1,C1,1,96,
    A,T,2,C1,1,96,
    A,T,3,C1,1,48,
    """
  stdout = """
    variety  verdict  sites  cane yield  sugar content  sugar yield  ratooning  why
    C1       retest       1       96.0%              -            -     100.0%  poor cane yield in South

    C1 still lacks:
      - 1 more complete site overall
      - a complete site in 1 more region to advance widely
      - 1 more complete site in South
      - 1 more harvest at A
      - references to compare with at A, trial T, harvest 3

    """
  expect_verdicts(rules, sheet, CommandResult { stdout })
}

fn with_dead_plot(ratoon: Str) -> Text {
  """
    site,trial,harvest,variety,plot,yield,sugar
    A,T,1,R1,1,100,
    A,T,2,R1,1,90,
    A,T,1,C1,1,100,
    A,T,2,C1,1,75,
    A,T,1,C1,2,100,
    A,T,2,C1,2,75,
    A,T,1,C1,3,100,
    A,T,2,C1,3,75,
    A,T,1,C1,4,dead,
    A,T,2,C1,4,{ratoon},
    """
}

test "a blank doesn't revive a dead plot" with scenarios {
  rules = Rules { bars: [ratooning_bar] }
  expect_verdicts(
    rules,
    with_dead_plot(""),
    refused(
      1,
      `plots: line 11: yield is "", but should be dead or lost, since this plot was dead at an earlier harvest`,
    ),
  )
}

test "a dead plot may be written as lost" with scenarios {
  rules = Rules { candidates: ["C1"], bars: [ratooning_bar] }
  stdout = """
    variety  verdict  sites  cane yield  sugar content  sugar yield  ratooning  why
    C1       drop         1       78.9%              -            -      83.3%  poor ratooning in South

    """
  expect_verdicts(rules, with_dead_plot("lost"), CommandResult { stdout })
}

// C has one harvest. C1 and C2 would be overturned by it, and the others wouldn't.
test "one harvest doesn't overturn complete sites" with scenarios {
  rules = Rules { south: ["A", "B", "C"], sites_for_region: 2, sites_for_wide: 2 }
  sheet = """
    site,trial,harvest,variety,plot,yield,sugar
    A,T,1,R1,1,100,
    A,T,2,R1,1,100,
    B,T,1,R1,1,100,
    B,T,2,R1,1,100,
    C,T,1,R1,1,100,
    A,T,1,C1,1,96,
    A,T,2,C1,1,96,
    B,T,1,C1,1,96,
    B,T,2,C1,1,96,
    C,T,1,C1,1,130,
    A,T,1,C2,1,110,
    A,T,2,C2,1,110,
    B,T,1,C2,1,110,
    B,T,2,C2,1,110,
    C,T,1,C2,1,60,
    A,T,1,C3,1,105,
    A,T,2,C3,1,105,
    B,T,1,C3,1,105,
    B,T,2,C3,1,105,
    C,T,1,C3,1,111,
    A,T,1,C4,1,90,
    A,T,2,C4,1,90,
    B,T,1,C4,1,90,
    B,T,2,C4,1,90,
    C,T,1,C4,1,100,
    A,T,1,C5,1,106,
    A,T,2,C5,1,106,
    B,T,1,C5,1,106,
    B,T,2,C5,1,106,
    C,T,1,C5,1,90,
    """
  stdout = """
    variety  verdict         sites  cane yield  sugar content  sugar yield  ratooning  why
    C3       advance widely      3      107.0%              -            -     100.0%
    C1       retest              3      107.3%              -            -     100.0%
    C5       retest              3      100.7%              -            -     100.0%
    C2       retest              3       93.3%              -            -     100.0%  poor cane yield in South
    C4       drop                3       93.3%              -            -     100.0%  poor cane yield in South

    C3 still lacks:
      - 1 more harvest at C

    C1 still lacks:
      - 1 more harvest at C

    C5 still lacks:
      - a clearer result overall: 100.7% against a bar of 105.0%
      - a clearer result in South: 100.7% against a bar of 105.0%
      - 1 more harvest at C

    C2 still lacks:
      - 1 more harvest at C

    """
  expect_verdicts(rules, sheet, CommandResult { stdout })
}

// B and D have one harvest each.
test "a region passes only if it does so without its incomplete sites too" with scenarios {
  rules = Rules { south: ["A", "B"], north: ["C", "D"], sites_for_wide: 2, regions_for_wide: 2 }
  sheet = """
    site,trial,harvest,variety,plot,yield,sugar
    A,T,1,R1,1,100,
    A,T,2,R1,1,100,
    B,T,1,R1,1,100,
    C,T,1,R1,1,100,
    C,T,2,R1,1,100,
    D,T,1,R1,1,100,
    A,T,1,C1,1,120,
    A,T,2,C1,1,120,
    B,T,1,C1,1,110,
    C,T,1,C1,1,96,
    C,T,2,C1,1,96,
    D,T,1,C1,1,140,
    A,T,1,C2,1,112,
    A,T,2,C2,1,112,
    B,T,1,C2,1,100,
    C,T,1,C2,1,100,
    C,T,2,C2,1,100,
    D,T,1,C2,1,120,
    """
  stdout = """
    variety  verdict            sites  cane yield  sugar content  sugar yield  ratooning  why
    C2       advance widely         4      108.0%              -            -     100.0%
    C1       advance for South      4      116.5%              -            -     100.0%  passes in South

    C2 still lacks:
      - 1 more harvest at B
      - 1 more harvest at D

    C1 still lacks:
      - 1 more harvest at B
      - 1 more harvest at D

    """
  expect_verdicts(rules, sheet, CommandResult { stdout })
}

test "a plan cuts, plants and scores, and says who aims, waits or has no goal" with scenarios {
  rules = Rules { ..two_regions, references: ["R1", "R2"] }
  sheet = """
    site,trial,harvest,variety,plot,yield,sugar,smut
    A,T,1,R1,1,100,,
    A,T,2,R1,1,100,,
    A,T,1,R2,1,100,,
    A,T,2,R2,1,100,,
    B,T,1,R1,1,100,,
    B,T,2,R1,1,100,,
    B,T,1,R2,1,100,,
    B,T,2,R2,1,100,,
    C,T,1,R1,1,100,,
    C,T,2,R1,1,100,,
    C,T,1,R2,1,100,,
    C,T,2,R2,1,100,,
    D,T,1,R1,1,100,,
    D,T,1,R2,1,100,,
    A,T,1,W1,1,112,,1
    A,T,2,W1,1,112,,
    B,T,1,W1,1,112,,1
    B,T,2,W1,1,112,,
    C,T,1,W1,1,112,,1
    C,T,2,W1,1,112,,
    A,T,1,C1,1,110,,1
    A,T,2,C1,1,110,,
    B,T,1,C1,1,110,,1
    B,T,2,C1,1,110,,
    D,T,1,C1,1,110,,
    D,T,1,C2,1,120,,
    A,T,1,C3,1,102,,1
    A,T,2,C3,1,102,,
    D,T,1,C4,1,90,,
    D,T,1,X1,1,150,,6
    """
  available = `
    {"sites": [
      {"name": "A", "room": 3, "standing": []},
      {"name": "B", "room": 0, "standing": []},
      {"name": "C", "room": 4, "standing": []},
      {"name": "D", "room": 0, "standing": ["T"]}
    ]}
    `
  stdout = """
    A: 3 of 3 places
      plant: R1, R2, C2
      score smut: C2

    C: 3 of 4 places
      plant: R1, R2, C2
      score smut: C2

    D: 0 of 0 places
      cut T through harvest 2: R1, R2, C1, C2, C4
      score smut: C2, C4

    C1: advance for South, aims widely
    C2: retest, aims widely
    C3: retest, waits for a site
    C4: retest, has no goal

    """
  expect_plan(rules, sheet, available, CommandResult { stdout })
}

test "with a bar for ratooning, a plot stands only if it was weighed at both ends" with scenarios {
  rules = Rules {
    references: ["R1", "R2"],
    south: ["A", "B"],
    bars: [cane_yield_bar, ratooning_bar],
    harvests: 3,
    sites_for_wide: 2,
  }

  sheet = """
    site,trial,harvest,variety,plot,yield,sugar
    A,T,1,R1,1,100,
    A,T,2,R1,1,80,
    A,T,1,R2,1,100,
    A,T,2,R2,1,lost,
    B,T,1,R1,1,100,
    B,T,2,R1,1,lost,
    B,T,1,R2,1,100,
    B,T,2,R2,1,dead,
    A,T,1,C1,1,104,
    A,T,2,C1,1,83.2,
    A,T,1,C2,1,103,
    A,T,2,C2,1,lost,
    A,T,1,C3,1,102,
    A,T,2,C3,1,lost,
    A,T,1,C3,2,lost,
    A,T,2,C3,2,81.6,
    B,T,1,C4,1,101,
    B,T,2,C4,1,80,
    """
  available = `
    {"sites": [
      {"name": "A", "room": 5, "standing": ["T"]},
      {"name": "B", "room": 0, "standing": ["T"]}
    ]}
    `
  stdout = """
    A: 5 of 5 places
      cut T through harvest 3: R1, C1
      plant: R1, R2, C2, C3, C4

    C1: retest, aims for South
    C2: retest, aims for South
    C3: retest, aims for South
    C4: retest, aims for South

    """
  expect_plan(rules, sheet, available, CommandResult { stdout })
}

test "each candidate takes the trial that needs the fewest cuts" with scenarios {
  rules = Rules { harvests: 3, sites_for_wide: 2 }
  sheet = """
    site,trial,harvest,variety,plot,yield,sugar
    A,Old,1,R1,1,100,
    A,Old,2,R1,1,100,
    A,U,1,R1,1,100,
    A,V,1,R1,1,100,
    A,V,2,R1,1,100,
    A,Old,1,C1,1,104,
    A,Old,2,C1,1,104,
    A,U,1,C1,1,104,
    A,U,1,C2,1,103,
    A,V,1,C2,1,103,
    A,V,2,C2,1,103,
    A,V,1,C3,1,lost,
    A,V,2,C3,1,102,
    A,U,1,C4,1,101,
    A,V,1,C4,1,lost,
    A,V,2,C4,1,101,
    A,U,1,C5,1,100,
    A,V,1,C5,1,100,
    A,V,2,C5,1,lost,
    """
  available = `
    {"sites": [
      {"name": "A", "room": 0, "standing": ["V", "U"]}
    ]}
    `
  stdout = """
    A: 0 of 0 places
      cut V through harvest 4: R1, C2, C3, C4
      cut U through harvest 3: R1, C1, C5

    C1: retest, aims for South
    C2: retest, aims for South
    C3: retest, aims for South
    C4: retest, aims for South
    C5: retest, aims for South

    """
  expect_plan(rules, sheet, available, CommandResult { stdout })
}

test "a candidate falls back to a region, or waits and takes no room" with scenarios {
  rules = Rules {
    ..two_regions,
    references: ["R1", "R2"],
    diseases: [],
    harvests: 1,
    sites_for_wide: 4,
    disease_sites: 1,
  }

  sheet = """
    site,trial,harvest,variety,plot,yield,sugar
    A,T,1,R1,1,100,
    A,T,1,R2,1,100,
    B,T,1,R1,1,100,
    B,T,1,R2,1,100,
    C,T,1,R1,1,100,
    C,T,1,R2,1,100,
    D,T,1,R1,1,100,
    D,T,1,R2,1,100,
    A,T,1,C1,1,120,
    A,T,1,C2,1,115,
    D,T,1,C3,1,104,
    A,T,1,C4,1,103,
    """
  available = `
    {"sites": [
      {"name": "B", "room": 3, "standing": []},
      {"name": "C", "room": 4, "standing": []},
      {"name": "D", "room": 2, "standing": []}
    ]}
    `
  stdout = """
    B: 3 of 3 places
      plant: R1, R2, C1

    C: 3 of 4 places
      plant: R1, R2, C3

    C1: retest, aims for South
    C2: retest, waits for a site
    C3: retest, aims for North
    C4: retest, waits for a site

    """
  expect_plan(rules, sheet, available, CommandResult { stdout })
}

test "sites are chosen by region, by being unsecured and by free places" with scenarios {
  rules = Rules {
    ..two_regions,
    south: ["A", "B", "C"],
    north: ["D", "E"],
    diseases: [],
    harvests: 1,
    disease_sites: 1,
  }

  sheet = """
    site,trial,harvest,variety,plot,yield,sugar
    A,T,1,R1,1,100,
    B,T,1,R1,1,100,
    C,T,1,R1,1,100,
    D,T,1,R1,1,100,
    E,T,1,R1,1,100,
    A,T,1,C1,1,110,
    B,T,1,C1,1,110,
    A,T,1,C2,1,108,
    D,T,1,C3,1,104,
    E,T,1,C3,1,104,
    A,T,1,C4,1,103,
    C,T,1,C4,1,103,
    A,T,1,C5,1,110,
    D,T,1,C5,1,90,
    """
  available = `
    {"sites": [
      {"name": "A", "room": 9, "standing": []},
      {"name": "B", "room": 4, "standing": []},
      {"name": "C", "room": 5, "standing": []},
      {"name": "D", "room": 3, "standing": []},
      {"name": "E", "room": 4, "standing": []}
    ]}
    `
  stdout = """
    B: 2 of 4 places
      plant: R1, C4

    C: 3 of 5 places
      plant: R1, C2, C5

    D: 2 of 3 places
      plant: R1, C2

    E: 3 of 4 places
      plant: R1, C1, C3

    C1: advance for South, aims widely
    C2: retest, aims widely
    C3: retest, aims for North
    C4: retest, aims for South
    C5: retest, aims for South

    """
  expect_plan(rules, sheet, available, CommandResult { stdout })
}

test "results that fit their goal are planted only for disease" with scenarios {
  rules = Rules {
    south: ["A", "B", "C"],
    diseases: ["smut", "rust"],
    harvests: 1,
    sites_for_region: 2,
    sites_for_wide: 2,
    disease_sites: 2,
  }

  sheet = """
    site,trial,harvest,variety,plot,yield,sugar,smut,rust
    A,T,1,R1,1,100,,,
    B,T,1,R1,1,100,,,
    B,U,1,R1,1,100,,,
    A,T,1,C1,1,112,,1,1
    B,T,1,C1,1,112,,1,
    A,T,1,C2,1,110,,1,
    B,U,1,C2,1,110,,,
    """
  available = `
    {"sites": [
      {"name": "A", "room": 5, "standing": []},
      {"name": "B", "room": 0, "standing": ["T"]},
      {"name": "C", "room": 2, "standing": []}
    ]}
    `
  stdout = """
    A: 2 of 5 places
      plant: R1, C2
      score rust: C2

    B: 0 of 0 places
      score rust: C1

    C: 2 of 2 places
      plant: R1, C2
      score smut: C2
      score rust: C2

    C1: retest, aims widely
    C2: retest, aims widely

    """
  expect_plan(rules, sheet, available, CommandResult { stdout })
}

test "wide advances and drops leave nothing to plan" with scenarios {
  rules = Rules { south: ["A", "B"], diseases: ["smut"], harvests: 1 }
  sheet = """
    site,trial,harvest,variety,plot,yield,sugar,smut
    A,FE-2025,1,R1,1,100,,
    A,FE-2025,1,C1,1,110,,1
    A,FE-2025,1,C2,1,140,,4
    A,FE-2025,1,C3,1,80,,
    """
  available = `
    {"sites": [
      {"name": "A", "room": 9, "standing": ["FE-2025"]},
      {"name": "B", "room": 9, "standing": []}
    ]}
    `
  stdout = """
    nothing to plan

    """
  expect_plan(rules, sheet, available, CommandResult { stdout })
}

test "a trial has to be at the site that lists it" with scenarios {
  rules = Rules { south: ["A", "B"], diseases: ["smut"], harvests: 1 }
  sheet = """
    site,trial,harvest,variety,plot,yield,sugar,smut
    A,FE-2025,1,R1,1,100,,
    A,FE-2025,1,C1,1,110,,1
    A,FE-2025,1,C2,1,140,,4
    A,FE-2025,1,C3,1,80,,
    """
  available = `
    {"sites": [
      {"name": "A", "room": 9, "standing": []},
      {"name": "B", "room": 9, "standing": ["FE-2025"]}
    ]}
    `
  expect_plan(
    rules,
    sheet,
    available,
    refused(1, `fields: the trial "FE-2025" has no plots at "B"`),
  )
}

test "a spoiled trial neither holds a candidate back nor carries one" with scenarios {
  rules = Rules { ..two_regions, set_aside: [("D", "T")] }
  sheet = """
    site,trial,harvest,variety,plot,yield,sugar,smut
    A,T,1,R1,1,100,,
    A,T,2,R1,1,100,,
    A,T,1,C1,1,110,,1
    A,T,2,C1,1,110,,
    A,T,1,C2,1,94,,2
    A,T,2,C2,1,94,,
    B,T,1,R1,1,100,,
    B,T,2,R1,1,100,,
    B,T,1,C1,1,110,,1
    B,T,2,C1,1,110,,
    B,T,1,C2,1,94,,2
    B,T,2,C2,1,94,,
    C,T,1,R1,1,100,,
    C,T,2,R1,1,100,,
    C,T,1,C1,1,110,,1
    C,T,2,C1,1,110,,
    C,T,1,C2,1,94,,2
    C,T,2,C2,1,94,,
    D,T,1,R1,1,100,,
    D,T,2,R1,1,100,,
    D,T,1,C1,1,60,,
    D,T,2,C1,1,50,,
    D,T,1,C2,1,150,,
    D,T,2,C2,1,150,,
    """
  stdout = """
    variety  verdict         sites  cane yield  sugar content  sugar yield  ratooning  why
    C1       advance widely      3      110.0%              -            -     100.0%
    C2       drop                3       94.0%              -            -     100.0%  poor cane yield in South; poor cane yield in North

    C1 still lacks:
      - 1 more complete site in North

    """
  expect_verdicts(rules, sheet, CommandResult { stdout })
}

test "the other trials at a spoiled trial's site still count" with scenarios {
  rules = Rules { ..two_regions, set_aside: [("B", "T")] }
  sheet = """
    site,trial,harvest,variety,plot,yield,sugar,smut
    A,T,1,R1,1,100,,
    A,T,2,R1,1,100,,
    A,T,1,C1,1,110,,1
    A,T,2,C1,1,110,,
    B,T,1,R1,1,100,,
    B,T,2,R1,1,100,,
    B,T,1,C1,1,130,,1
    B,T,2,C1,1,130,,
    B,U,1,R1,1,100,,
    B,U,1,C1,1,106,,1
    """
  verdicts = """
    variety  verdict  sites  cane yield  sugar content  sugar yield  ratooning  why
    C1       retest       2      108.0%              -            -     100.0%

    C1 still lacks:
      - 2 more complete sites overall
      - a complete site in 1 more region to advance widely
      - 1 more complete site in South
      - 2 more complete sites in North
      - 1 more harvest at B

    """
  working = """
    C1: retest

    % of references           cane yield  sugar content  sugar yield            ratooning
    overall          108.0% (1 complete)              -            -  100.0% (1 complete)
    South            108.0% (1 complete)              -            -  100.0% (1 complete)
      A              110.0% (2 harvests)              -            -   100.0% (1 harvest)
      B               106.0% (1 harvest)              -            -                    -
    North                              -              -            -                    -

    candidate / references  cane yield, t/ha  sugar content, kg/t  sugar yield, t/ha  ratooning, % kept
    A, trial T, harvest 1      110.0 / 100.0                - / -              - / -
    A, trial T, harvest 2      110.0 / 100.0                - / -              - / -      100.0 / 100.0
    B, trial U, harvest 1      106.0 / 100.0                - / -              - / -

    disease  disqualifies at  sites  worst score
    smut                   4      2  1 at A, trial T, harvest 1

    still lacks:
      - 2 more complete sites overall
      - a complete site in 1 more region to advance widely
      - 1 more complete site in South
      - 2 more complete sites in North
      - 1 more harvest at B

    """
  expect_verdicts(rules, sheet, CommandResult { stdout: verdicts })
  expect_working(rules, sheet, "C1", CommandResult { stdout: working })
}

test "a variety whose plots are all set aside isn't refused" with scenarios {
  rules = Rules {
    ..two_regions,
    references: ["R1", "R2"],
    candidates: ["C1", "C2"],
    set_aside: [("C", "T")],
  }

  sheet = """
    site,trial,harvest,variety,plot,yield,sugar,smut
    A,T,1,R1,1,100,,
    A,T,2,R1,1,100,,
    A,T,1,C1,1,110,,1
    A,T,2,C1,1,110,,
    B,T,1,R1,1,100,,
    B,T,2,R1,1,100,,
    B,T,1,C1,1,108,,
    B,T,2,C1,1,108,,
    C,T,1,R1,1,100,,
    C,T,2,R1,1,100,,
    C,T,1,C1,1,112,,1
    C,T,2,C1,1,112,,
    C,T,1,C2,1,120,,1
    C,T,2,C2,1,120,,
    C,T,1,R2,1,100,,
    C,T,2,R2,1,100,,
    """
  stdout = """
    variety  verdict  sites  cane yield  sugar content  sugar yield  ratooning  why
    C1       retest       2      109.0%              -            -     100.0%  passes in South
    C2       retest       0           -              -            -          -

    C1 still lacks:
      - smut scores from 1 more site
      - 1 more complete site overall
      - a complete site in 1 more region to advance widely
      - 2 more complete sites in North

    C2 still lacks:
      - smut scores from 2 more sites
      - 3 more complete sites overall
      - a complete site in 2 more regions to advance widely
      - 2 more complete sites in South
      - 2 more complete sites in North

    """
  expect_verdicts(rules, sheet, CommandResult { stdout })
}

test "a plan gives a spoiled trial no work" with scenarios {
  rules = Rules { ..two_regions, set_aside: [("C", "T")] }
  sheet = """
    site,trial,harvest,variety,plot,yield,sugar,smut
    A,T,1,R1,1,100,,
    A,T,2,R1,1,100,,
    A,T,1,C1,1,110,,1
    A,T,2,C1,1,110,,
    B,T,1,R1,1,100,,
    B,T,1,C1,1,110,,
    C,T,1,R1,1,100,,
    C,T,1,C1,1,110,,
    """
  available = `
    {"sites": [
      {"name": "B", "room": 0, "standing": ["T"]},
      {"name": "C", "room": 0, "standing": ["T"]},
      {"name": "D", "room": 2, "standing": []}
    ]}
    `
  stdout = """
    B: 0 of 0 places
      cut T through harvest 2: R1, C1
      score smut: C1

    D: 2 of 2 places
      plant: R1, C1
      score smut: C1

    C1: retest, aims widely

    """
  expect_plan(rules, sheet, available, CommandResult { stdout })
}

test "a mistake in the list, or in a row that's set aside, is refused" with scenarios {
  sheet = """
    site,trial,harvest,variety,plot,yield,sugar,smut
    A,FE-2024,1,R1,1,100,,
    A,FE-2024,2,R1,1,100,,
    A,FE-2024,1,C1,1,110,,1
    A,FE-2024,2,C1,1,110,,
    B,FE-2025,1,R1,1,100,,
    B,FE-2025,2,R1,1,100,,
    B,FE-2025,1,C1,1,110,,1
    B,FE-2025,2,C1,1,110,,
    """
  expect_verdicts(
    Rules { ..two_regions, set_aside: [("A", "FE-2025")] },
    sheet,
    refused(1, `criteria: the trial "FE-2025" is set aside, but has no plots at "A"`),
  )
  expect_verdicts(
    Rules { ..two_regions, set_aside: [("A", "FE-2024"), ("A", "FE-2024")] },
    sheet,
    refused(1, `criteria: the trial "FE-2024" is set aside twice at "A"`),
  )
  expect_verdicts(
    Rules { ..two_regions, candidates: ["C1"], set_aside: [("B", "FE-2025")] },
    "{sheet}\nB,FE-2025,1,C7,1,90,,",
    refused(1, `plots: line 10: the variety "C7" isn't a candidate or a reference in the criteria`),
  )
}

test "a disease that was seen in a spoiled trial still drops its candidate" with scenarios {
  rules = Rules { ..two_regions, set_aside: [("D", "T")] }
  sheet = """
    site,trial,harvest,variety,plot,yield,sugar,smut
    A,T,1,R1,1,100,,
    A,T,2,R1,1,100,,
    A,T,1,C1,1,130,,1
    A,T,2,C1,1,130,,
    B,T,1,R1,1,100,,
    B,T,2,R1,1,100,,
    B,T,1,C1,1,130,,1
    B,T,2,C1,1,130,,
    D,T,1,R1,1,100,,
    D,T,1,C1,1,60,,7
    """
  stdout = """
    variety  verdict  sites  cane yield  sugar content  sugar yield  ratooning  why
    C1       drop         2      130.0%              -            -     100.0%  smut 7 at D

    """
  expect_verdicts(rules, sheet, CommandResult { stdout })
}

// C2 has only a blank yield in South, so it wasn't grown there.
test "losing a region's references doesn't drop a candidate that was grown there" with scenarios {
  sheet = """
    site,trial,harvest,variety,plot,yield,sugar,smut
    A,T,1,R1,1,lost,,
    A,T,2,R1,1,lost,,
    B,T,1,R1,1,lost,,
    B,T,2,R1,1,lost,,
    C,T,1,R1,1,100,,
    C,T,2,R1,1,100,,
    D,T,1,R1,1,100,,
    D,T,2,R1,1,100,,
    A,T,1,C1,1,130,,1
    A,T,2,C1,1,130,,
    B,T,1,C1,1,130,,1
    B,T,2,C1,1,130,,
    C,T,1,C1,1,90,,1
    C,T,2,C1,1,90,,
    D,T,1,C1,1,90,,1
    D,T,2,C1,1,90,,
    C,T,1,C2,1,92,,1
    C,T,2,C2,1,92,,
    D,T,1,C2,1,92,,1
    D,T,2,C2,1,92,,
    A,N,1,C2,1,,,2
    """
  stdout = """
    variety  verdict  sites  cane yield  sugar content  sugar yield  ratooning  why
    C1       retest       2       90.0%              -            -     100.0%  poor cane yield in North
    C2       drop         2       92.0%              -            -     100.0%  poor cane yield in North

    C1 still lacks:
      - 1 more complete site overall
      - a complete site in 1 more region to advance widely
      - 2 more complete sites in South
      - 2 more harvests at A
      - references to compare with at A, trial T, harvest 1
      - references to compare with at A, trial T, harvest 2
      - 2 more harvests at B
      - references to compare with at B, trial T, harvest 1
      - references to compare with at B, trial T, harvest 2

    """
  expect_verdicts(two_regions, sheet, CommandResult { stdout })
}

// Each site has room for four, and the trial T stands at those that are named.
fn four_fields(standing: [Str]) -> Text {
  sites = ["A", "B", "C", "D"].map(site => {
    trials = if standing.has(site) { `["T"]` } else { "[]" }
    `{"name": "` + site + `", "room": 4, "standing": ` + trials + "}"
  })

  `{"sites": [` + sites.join(", ") + "]}"
}

test "a candidate is planted again in the region where its plots were lost" with scenarios {
  sheet = """
    site,trial,harvest,variety,plot,yield,sugar,smut
    A,T,1,R1,1,100,,
    A,T,2,R1,1,100,,
    B,T,1,R1,1,100,,
    B,T,2,R1,1,100,,
    C,T,1,R1,1,100,,
    C,T,2,R1,1,100,,
    D,T,1,R1,1,100,,
    D,T,2,R1,1,100,,
    A,T,1,C1,1,lost,,1
    A,T,2,C1,1,lost,,
    B,T,1,C1,1,lost,,1
    B,T,2,C1,1,lost,,
    C,T,1,C1,1,90,,1
    C,T,2,C1,1,90,,
    D,T,1,C1,1,90,,1
    D,T,2,C1,1,90,,
    C,T,1,C2,1,92,,1
    C,T,2,C2,1,92,,
    D,T,1,C2,1,92,,1
    D,T,2,C2,1,92,,
    """
  stdout = """
    A: 2 of 4 places
      plant: R1, C1

    B: 2 of 4 places
      plant: R1, C1

    C1: retest, aims for South

    """
  expect_plan(two_regions, sheet, four_fields([]), CommandResult { stdout })
}

// Nobody was sampled at D. With its cane yield standing in there, C2 is just on the bar overall.
test "a failed crop that wasn't sampled doesn't advance widely" with scenarios {
  rules = Rules { ..two_regions, bars: [sugar_yield_bar] }
  sheet = """
    site,trial,harvest,variety,plot,yield,sugar,smut
    A,T,1,R1,1,100,140,
    A,T,2,R1,1,100,140,
    B,T,1,R1,1,100,140,
    B,T,2,R1,1,100,140,
    C,T,1,R1,1,100,140,
    C,T,2,R1,1,100,140,
    D,T,1,R1,1,100,140,
    D,T,2,R1,1,100,140,
    A,T,1,C1,1,110,140,1
    A,T,2,C1,1,110,140,
    B,T,1,C1,1,110,140,1
    B,T,2,C1,1,110,140,
    C,T,1,C1,1,110,140,1
    C,T,2,C1,1,110,140,
    D,T,1,C1,1,20,,1
    D,T,2,C1,1,20,,
    A,T,1,C2,1,110,140,1
    A,T,2,C2,1,110,140,
    B,T,1,C2,1,110,140,1
    B,T,2,C2,1,110,140,
    C,T,1,C2,1,110,140,1
    C,T,2,C2,1,110,140,
    D,T,1,C2,1,90,,1
    D,T,2,C2,1,90,,
    A,T,1,C3,1,110,140,1
    A,T,2,C3,1,110,140,
    B,T,1,C3,1,110,140,1
    B,T,2,C3,1,110,140,
    C,T,1,C3,1,110,140,1
    C,T,2,C3,1,110,140,
    D,T,1,C3,1,89.6,,1
    D,T,2,C3,1,89.6,,
    """
  stdout = """
    variety  verdict            sites  cane yield  sugar content  sugar yield  ratooning  why
    C2       advance widely         3      105.0%         100.0%       110.0%     100.0%
    C1       advance for South      3       87.5%         100.0%       110.0%     100.0%  passes in South
    C3       advance for South      3      104.9%         100.0%       110.0%     100.0%  passes in South

    C2 still lacks:
      - 1 more complete site in North
      - 2 more harvests at D
      - its own result at D, trial T, harvest 1
      - its own result at D, trial T, harvest 2

    C1 still lacks:
      - 1 more complete site in North
      - 2 more harvests at D
      - its own result at D, trial T, harvest 1
      - its own result at D, trial T, harvest 2

    C3 still lacks:
      - 1 more complete site in North
      - 2 more harvests at D
      - its own result at D, trial T, harvest 1
      - its own result at D, trial T, harvest 2

    """
  expect_verdicts(rules, sheet, CommandResult { stdout })
}

test "a score that's entered before the cut leaves its trial standing" with scenarios {
  sheet = """
    site,trial,harvest,variety,plot,yield,sugar,smut
    A,T,1,R1,1,100,,
    A,T,1,C1,1,110,,1
    A,T,1,C2,1,108,,1
    A,T,2,C2,1,,,1
    """
  stdout = """
    A: 0 of 4 places
      cut T through harvest 2: R1, C1, C2

    B: 3 of 4 places
      plant: R1, C1, C2
      score smut: C1, C2

    C: 2 of 4 places
      plant: R1, C1
      score smut: C1

    D: 2 of 4 places
      plant: R1, C2
      score smut: C2

    C1: retest, aims widely
    C2: retest, aims widely

    """
  expect_plan(two_regions, sheet, four_fields(["A"]), CommandResult { stdout })
}

test "a plot that died before the cut doesn't stand, and nor does a trial that was lost"
    with scenarios {
  sheet = """
    site,trial,harvest,variety,plot,yield,sugar,smut
    A,T,1,R1,1,100,,
    B,T,1,R1,1,100,,
    A,T,1,C1,1,110,,1
    B,T,1,C1,1,110,,1
    A,T,1,C2,1,108,,1
    B,T,1,C2,1,108,,1
    A,T,2,R1,1,,,
    A,T,2,C1,1,NA,,2
    A,T,2,C2,1,dead,,
    B,T,2,R1,1,lost,,
    B,T,2,C1,1,lost,,
    B,T,2,C2,1,lost,,
    """
  stdout = """
    A: 2 of 4 places
      cut T through harvest 2: R1, C1
      plant: R1, C2

    B: 3 of 4 places
      plant: R1, C1, C2

    C: 2 of 4 places
      plant: R1, C1

    D: 2 of 4 places
      plant: R1, C2

    C1: retest, aims widely
    C2: retest, aims widely

    """
  expect_plan(two_regions, sheet, four_fields(["A", "B"]), CommandResult { stdout })
}

test "ditto marks can't swallow a row with a disease" with scenarios {
  sheet = """
    site,trial,harvest,variety,plot,yield,sugar,smut,notes
    A,T,1,R1,1,100,,,
    A,T,2,R1,1,100,,,
    B,T,1,R1,1,100,,,
    B,T,2,R1,1,100,,,
    C,T,1,R1,1,100,,,
    C,T,2,R1,1,100,,,
    A,T,1,C1,1,110,,1,
    A,T,2,C1,1,110,,,
    B,T,1,C1,1,110,,1,
    B,T,2,C1,1,110,,,lodged
    C,T,1,C1,1,110,,1,"
    C,T,2,C1,1,110,,9,"
    """
  message = "plots: line 12: a cell runs on into the next rows, so there may be a stray quote (\")"
  expect_verdicts(two_regions, sheet, refused(1, message))
}

test "a note of two lines, and sugar of 30 kg/t, are accepted" with scenarios {
  sheet = """
    site,trial,harvest,variety,plot,yield,sugar,smut,notes
    A,T,1,R1,1,100,140,,
    A,T,2,R1,1,100,140,,
    B,T,1,R1,1,100,140,,
    B,T,2,R1,1,100,140,,
    A,T,1,C1,1,110,140,1,
    A,T,2,C1,1,110,140,,
    B,T,1,C1,1,110,140,1,
    B,T,2,C1,1,110,30,,"cut green, in the rain
    sampled twice"
    """
  stdout = """
    variety  verdict            sites  cane yield  sugar content  sugar yield  ratooning  why
    C1       advance for South      2      110.0%          80.4%        88.4%     100.0%  passes in South

    C1 still lacks:
      - 1 more complete site overall
      - a complete site in 1 more region to advance widely
      - 2 more complete sites in North

    """
  expect_verdicts(two_regions, sheet, CommandResult { stdout })
}

test "sugar that's given as a percentage is refused" with scenarios {
  rules = Rules { ..two_regions, bars: [sugar_yield_bar] }
  sheet = """
    site,trial,harvest,variety,plot,yield,sugar,smut
    B,T,1,R1,1,100,140,
    B,T,2,R1,1,100,140,
    A,T,1,R1,1,100,14,
    A,T,2,R1,1,100,14,
    A,T,1,C1,1,100,140,1
    A,T,2,C1,1,100,140,
    B,T,1,C1,1,100,140,1
    B,T,2,C1,1,100,140,
    """
  expect_verdicts(
    rules,
    sheet,
    refused(
      1,
      `plots: line 4: sugar is "14", but should be kg/t from 30 to 1000, not a percentage, or a blank if it wasn't sampled`,
    ),
  )
}
