// What the command prints when trials are set aside.
import server/scenarios { CommandResult }
import ./command { expect_plan, expect_verdicts, expect_working, refused }
import ./rules { Rules, two_regions }

test "a spoiled trial neither holds a candidate back nor carries one" with scenarios {
  rules = Rules { ..two_regions, set_aside: [("D", "T")] }
  sheet = """
    site,trial,harvest,variety,plot,yield,sugar,smut
    A,T,1,R1,1,100,,
    A,T,2,R1,1,100,,
    A,T,1,C1,1,110,,1
    A,T,2,C1,1,110,,
    A,T,1,C2,1,94,,2
    A,T,2,C2,1,94,,
    B,T,1,R1,1,100,,
    B,T,2,R1,1,100,,
    B,T,1,C1,1,110,,1
    B,T,2,C1,1,110,,
    B,T,1,C2,1,94,,2
    B,T,2,C2,1,94,,
    C,T,1,R1,1,100,,
    C,T,2,R1,1,100,,
    C,T,1,C1,1,110,,1
    C,T,2,C1,1,110,,
    C,T,1,C2,1,94,,2
    C,T,2,C2,1,94,,
    D,T,1,R1,1,100,,
    D,T,2,R1,1,100,,
    D,T,1,C1,1,60,,
    D,T,2,C1,1,50,,
    D,T,1,C2,1,150,,
    D,T,2,C2,1,150,,
    """
  stdout = """
    variety  verdict         sites  cane yield  sugar content  sugar yield  ratooning  why
    C1       advance widely      3      110.0%              -            -     100.0%
    C2       drop                3       94.0%              -            -     100.0%  poor cane yield in South; poor cane yield in North

    C1 still lacks:
      - 1 more complete site in North

    """
  expect_verdicts(rules, sheet, CommandResult { stdout })
}

test "the other trials at a spoiled trial's site still count" with scenarios {
  rules = Rules { ..two_regions, set_aside: [("B", "T")] }
  sheet = """
    site,trial,harvest,variety,plot,yield,sugar,smut
    A,T,1,R1,1,100,,
    A,T,2,R1,1,100,,
    A,T,1,C1,1,110,,1
    A,T,2,C1,1,110,,
    B,T,1,R1,1,100,,
    B,T,2,R1,1,100,,
    B,T,1,C1,1,130,,1
    B,T,2,C1,1,130,,
    B,U,1,R1,1,100,,
    B,U,1,C1,1,106,,1
    """
  verdicts = """
    variety  verdict  sites  cane yield  sugar content  sugar yield  ratooning  why
    C1       retest       2      108.0%              -            -     100.0%

    C1 still lacks:
      - 2 more complete sites overall
      - a complete site in 1 more region to advance widely
      - 1 more complete site in South
      - 2 more complete sites in North
      - 1 more harvest at B

    """
  working = """
    C1: retest

    % of references           cane yield  sugar content  sugar yield            ratooning
    overall          108.0% (1 complete)              -            -  100.0% (1 complete)
    South            108.0% (1 complete)              -            -  100.0% (1 complete)
      A              110.0% (2 harvests)              -            -   100.0% (1 harvest)
      B               106.0% (1 harvest)              -            -                    -
    North                              -              -            -                    -

    candidate / references  cane yield, t/ha  sugar content, kg/t  sugar yield, t/ha  ratooning, % kept
    A, trial T, harvest 1      110.0 / 100.0                - / -              - / -
    A, trial T, harvest 2      110.0 / 100.0                - / -              - / -      100.0 / 100.0
    B, trial U, harvest 1      106.0 / 100.0                - / -              - / -

    disease  disqualifies at  sites  worst score
    smut                   4      2  1 at A, trial T, harvest 1

    still lacks:
      - 2 more complete sites overall
      - a complete site in 1 more region to advance widely
      - 1 more complete site in South
      - 2 more complete sites in North
      - 1 more harvest at B

    """
  expect_verdicts(rules, sheet, CommandResult { stdout: verdicts })
  expect_working(rules, sheet, "C1", CommandResult { stdout: working })
}

test "a variety whose plots are all set aside isn't refused" with scenarios {
  rules = Rules {
    ..two_regions,
    references: ["R1", "R2"],
    candidates: ["C1", "C2"],
    set_aside: [("C", "T")],
  }

  sheet = """
    site,trial,harvest,variety,plot,yield,sugar,smut
    A,T,1,R1,1,100,,
    A,T,2,R1,1,100,,
    A,T,1,C1,1,110,,1
    A,T,2,C1,1,110,,
    B,T,1,R1,1,100,,
    B,T,2,R1,1,100,,
    B,T,1,C1,1,108,,
    B,T,2,C1,1,108,,
    C,T,1,R1,1,100,,
    C,T,2,R1,1,100,,
    C,T,1,C1,1,112,,1
    C,T,2,C1,1,112,,
    C,T,1,C2,1,120,,1
    C,T,2,C2,1,120,,
    C,T,1,R2,1,100,,
    C,T,2,R2,1,100,,
    """
  stdout = """
    variety  verdict  sites  cane yield  sugar content  sugar yield  ratooning  why
    C1       retest       2      109.0%              -            -     100.0%  passes in South
    C2       retest       0           -              -            -          -

    C1 still lacks:
      - smut scores from 1 more site
      - 1 more complete site overall
      - a complete site in 1 more region to advance widely
      - 2 more complete sites in North

    C2 still lacks:
      - smut scores from 2 more sites
      - 3 more complete sites overall
      - a complete site in 2 more regions to advance widely
      - 2 more complete sites in South
      - 2 more complete sites in North

    """
  expect_verdicts(rules, sheet, CommandResult { stdout })
}

test "a disease that was seen in a spoiled trial still drops its candidate" with scenarios {
  rules = Rules { ..two_regions, set_aside: [("D", "T")] }
  sheet = """
    site,trial,harvest,variety,plot,yield,sugar,smut
    A,T,1,R1,1,100,,
    A,T,2,R1,1,100,,
    A,T,1,C1,1,130,,1
    A,T,2,C1,1,130,,
    B,T,1,R1,1,100,,
    B,T,2,R1,1,100,,
    B,T,1,C1,1,130,,1
    B,T,2,C1,1,130,,
    D,T,1,R1,1,100,,
    D,T,1,C1,1,60,,7
    """
  stdout = """
    variety  verdict  sites  cane yield  sugar content  sugar yield  ratooning  why
    C1       drop         2      130.0%              -            -     100.0%  smut 7 at D

    """
  expect_verdicts(rules, sheet, CommandResult { stdout })
}

test "a plan gives a spoiled trial no work" with scenarios {
  rules = Rules { ..two_regions, set_aside: [("C", "T")] }
  sheet = """
    site,trial,harvest,variety,plot,yield,sugar,smut
    A,T,1,R1,1,100,,
    A,T,2,R1,1,100,,
    A,T,1,C1,1,110,,1
    A,T,2,C1,1,110,,
    B,T,1,R1,1,100,,
    B,T,1,C1,1,110,,
    C,T,1,R1,1,100,,
    C,T,1,C1,1,110,,
    """
  available = `
    {"sites": [
      {"name": "B", "room": 0, "standing": ["T"]},
      {"name": "C", "room": 0, "standing": ["T"]},
      {"name": "D", "room": 2, "standing": []}
    ]}
    `
  stdout = """
    B: 0 of 0 places
      cut T through harvest 2: R1, C1
      score smut: C1

    D: 2 of 2 places
      plant: R1, C1
      score smut: C1

    C1: retest, aims widely

    """
  expect_plan(rules, sheet, available, CommandResult { stdout })
}

test "a mistake in the list, or in a row that's set aside, is refused" with scenarios {
  sheet = """
    site,trial,harvest,variety,plot,yield,sugar,smut
    A,FE-2024,1,R1,1,100,,
    A,FE-2024,2,R1,1,100,,
    A,FE-2024,1,C1,1,110,,1
    A,FE-2024,2,C1,1,110,,
    B,FE-2025,1,R1,1,100,,
    B,FE-2025,2,R1,1,100,,
    B,FE-2025,1,C1,1,110,,1
    B,FE-2025,2,C1,1,110,,
    """
  expect_verdicts(
    Rules { ..two_regions, set_aside: [("A", "FE-2025")] },
    sheet,
    refused(1, `criteria: the trial "FE-2025" is set aside, but has no plots at "A"`),
  )
  expect_verdicts(
    Rules { ..two_regions, set_aside: [("A", "FE-2024"), ("A", "FE-2024")] },
    sheet,
    refused(1, `criteria: the trial "FE-2024" is set aside twice at "A"`),
  )
  expect_verdicts(
    Rules { ..two_regions, candidates: ["C1"], set_aside: [("B", "FE-2025")] },
    "{sheet}\nB,FE-2025,1,C7,1,90,,",
    refused(1, `plots: line 10: the variety "C7" isn't a candidate or a reference in the criteria`),
  )
}

test "a score that's set aside counts only if it alone disqualifies" with scenarios {
  rules = Rules { ..two_regions, disease_sites: 1, set_aside: [("D", "T")] }
  sheet = """
    site,trial,harvest,variety,plot,yield,sugar,smut
    A,T,1,R1,1,100,,
    A,T,2,R1,1,100,,
    B,T,1,R1,1,100,,
    B,T,2,R1,1,100,,
    D,T,1,R1,1,100,,
    A,T,1,C1,1,130,,1
    A,T,2,C1,1,130,,
    B,T,1,C1,1,130,,
    B,T,2,C1,1,130,,
    D,T,1,C1,1,60,,4
    A,T,1,C2,1,120,,5
    A,T,2,C2,1,120,,
    B,T,1,C2,1,120,,
    B,T,2,C2,1,120,,
    D,T,1,C2,1,60,,9
    A,T,1,C3,1,110,,
    A,T,2,C3,1,110,,
    B,T,1,C3,1,110,,
    B,T,2,C3,1,110,,
    D,T,1,C3,1,60,,3
    """
  stdout = """
    variety  verdict  sites  cane yield  sugar content  sugar yield  ratooning  why
    C3       retest       2      110.0%              -            -     100.0%  passes in South
    C1       drop         2      130.0%              -            -     100.0%  smut 4 at D
    C2       drop         2      120.0%              -            -     100.0%  smut 5 at A

    C3 still lacks:
      - smut scores from 1 more site
      - 1 more complete site overall
      - a complete site in 1 more region to advance widely
      - 2 more complete sites in North

    """
  expect_verdicts(rules, sheet, CommandResult { stdout })
}

test "a blank after a death is refused even in a trial that's set aside" with scenarios {
  rules = Rules { ..two_regions, diseases: [], disease_sites: 1, set_aside: [("B", "T")] }
  sheet = """
    site,trial,harvest,variety,plot,yield,sugar
    A,T,1,R1,1,100,
    A,T,2,R1,1,100,
    A,T,1,C1,1,110,
    A,T,2,C1,1,110,
    B,T,3,C1,b 1,NA,
    B,T,1,C1,B1,dead,
    """
  message = `plots: line 6: yield is "NA", but should be dead or lost, since this plot was dead at an earlier harvest`
  expect_verdicts(rules, sheet, refused(1, message))
}
