// The verdicts that the command prints, mostly where evidence was lost or is incomplete.
import server/scenarios { CommandResult }
import ./command { expect_verdicts, expect_working }
import ./rules { Rules, ratooning_bar, sugar_yield_bar, two_regions }

// Both of C1's plots keep 80%, as the reference does. C2's plot was renumbered.
test "a lost plot doesn't change ratooning" with scenarios {
  rules = Rules { bars: [ratooning_bar] }
  sheet = """
    site,trial,harvest,variety,plot,yield,sugar
    A,T,1,R1,1,100,
    A,T,2,R1,1,80,
    A,T,1,C1,B1,140,
    A,T,2,C1,B1,lost,
    A,T,1,C1,B2,110,
    A,T,2,C1,b 2,88,
    A,T,1,C2,1,100,
    A,T,2,C2,2,90,
    """
  stdout = """
    variety  verdict         sites  cane yield  sugar content  sugar yield  ratooning  why
    C1       advance widely      1      118.3%              -            -     100.0%
    C2       retest              0      105.6%              -            -          -

    C2 still lacks:
      - 1 more complete site overall
      - a complete site in 1 more region to advance widely
      - 1 more complete site in South
      - 1 more harvest at A
      - its own result at A, trial T, harvest 2

    """
  expect_verdicts(rules, sheet, CommandResult { stdout })
}

test "a dead reference beside a lost one isn't a baseline" with scenarios {
  rules = Rules { references: ["R1", "R2"], harvests: 3 }
  sheet = """
    site,trial,harvest,variety,plot,yield,sugar
    A,T,1,R1,1,100,
    A,T,2,R1,1,100,
    A,T,3,R1,1,dead,
    A,T,1,R2,1,100,
    A,T,2,R2,1,100,
    A,T,3,R2,1,lost,
    A,T,1,C1,1,96,
    A,T,2,C1,1,96,
    A,T,3,C1,1,48,
    """
  stdout = """
    variety  verdict  sites  cane yield  sugar content  sugar yield  ratooning  why
    C1       retest       1       96.0%              -            -     100.0%  poor cane yield in South

    C1 still lacks:
      - 1 more complete site overall
      - a complete site in 1 more region to advance widely
      - 1 more complete site in South
      - 1 more harvest at A
      - references to compare with at A, trial T, harvest 3

    """
  expect_verdicts(rules, sheet, CommandResult { stdout })
}

// C2 has only a blank yield in South, so it wasn't grown there.
test "losing a region's references doesn't drop a candidate that was grown there" with scenarios {
  sheet = """
    site,trial,harvest,variety,plot,yield,sugar,smut
    A,T,1,R1,1,lost,,
    A,T,2,R1,1,lost,,
    B,T,1,R1,1,lost,,
    B,T,2,R1,1,lost,,
    C,T,1,R1,1,100,,
    C,T,2,R1,1,100,,
    D,T,1,R1,1,100,,
    D,T,2,R1,1,100,,
    A,T,1,C1,1,130,,1
    A,T,2,C1,1,130,,
    B,T,1,C1,1,130,,1
    B,T,2,C1,1,130,,
    C,T,1,C1,1,90,,1
    C,T,2,C1,1,90,,
    D,T,1,C1,1,90,,1
    D,T,2,C1,1,90,,
    C,T,1,C2,1,92,,1
    C,T,2,C2,1,92,,
    D,T,1,C2,1,92,,1
    D,T,2,C2,1,92,,
    A,N,1,C2,1,,,2
    """
  stdout = """
    variety  verdict  sites  cane yield  sugar content  sugar yield  ratooning  why
    C1       retest       2       90.0%              -            -     100.0%  poor cane yield in North
    C2       drop         2       92.0%              -            -     100.0%  poor cane yield in North

    C1 still lacks:
      - 1 more complete site overall
      - a complete site in 1 more region to advance widely
      - 2 more complete sites in South
      - 2 more harvests at A
      - references to compare with at A, trial T, harvest 1
      - references to compare with at A, trial T, harvest 2
      - 2 more harvests at B
      - references to compare with at B, trial T, harvest 1
      - references to compare with at B, trial T, harvest 2

    """
  expect_verdicts(two_regions, sheet, CommandResult { stdout })
}

// C has one harvest. C1 and C2 would be overturned by it, and the others wouldn't.
test "one harvest doesn't overturn complete sites" with scenarios {
  rules = Rules { south: ["A", "B", "C"], sites_for_region: 2, sites_for_wide: 2 }
  sheet = """
    site,trial,harvest,variety,plot,yield,sugar
    A,T,1,R1,1,100,
    A,T,2,R1,1,100,
    B,T,1,R1,1,100,
    B,T,2,R1,1,100,
    C,T,1,R1,1,100,
    A,T,1,C1,1,96,
    A,T,2,C1,1,96,
    B,T,1,C1,1,96,
    B,T,2,C1,1,96,
    C,T,1,C1,1,130,
    A,T,1,C2,1,110,
    A,T,2,C2,1,110,
    B,T,1,C2,1,110,
    B,T,2,C2,1,110,
    C,T,1,C2,1,60,
    A,T,1,C3,1,105,
    A,T,2,C3,1,105,
    B,T,1,C3,1,105,
    B,T,2,C3,1,105,
    C,T,1,C3,1,111,
    A,T,1,C4,1,90,
    A,T,2,C4,1,90,
    B,T,1,C4,1,90,
    B,T,2,C4,1,90,
    C,T,1,C4,1,100,
    A,T,1,C5,1,106,
    A,T,2,C5,1,106,
    B,T,1,C5,1,106,
    B,T,2,C5,1,106,
    C,T,1,C5,1,90,
    """
  stdout = """
    variety  verdict         sites  cane yield  sugar content  sugar yield  ratooning  why
    C3       advance widely      3      107.0%              -            -     100.0%
    C1       retest              3      107.3%              -            -     100.0%
    C5       retest              3      100.7%              -            -     100.0%
    C2       retest              3       93.3%              -            -     100.0%  poor cane yield in South
    C4       drop                3       93.3%              -            -     100.0%  poor cane yield in South

    C3 still lacks:
      - 1 more harvest at C

    C1 still lacks:
      - 1 more harvest at C

    C5 still lacks:
      - a clearer result overall: 100.7% against a bar of 105.0%
      - a clearer result in South: 100.7% against a bar of 105.0%
      - 1 more harvest at C

    C2 still lacks:
      - 1 more harvest at C

    """
  expect_verdicts(rules, sheet, CommandResult { stdout })
}

// B and D have one harvest each.
test "a region passes only if it does so without its incomplete sites too" with scenarios {
  rules = Rules { south: ["A", "B"], north: ["C", "D"], sites_for_wide: 2, regions_for_wide: 2 }
  sheet = """
    site,trial,harvest,variety,plot,yield,sugar
    A,T,1,R1,1,100,
    A,T,2,R1,1,100,
    B,T,1,R1,1,100,
    C,T,1,R1,1,100,
    C,T,2,R1,1,100,
    D,T,1,R1,1,100,
    A,T,1,C1,1,120,
    A,T,2,C1,1,120,
    B,T,1,C1,1,110,
    C,T,1,C1,1,96,
    C,T,2,C1,1,96,
    D,T,1,C1,1,140,
    A,T,1,C2,1,112,
    A,T,2,C2,1,112,
    B,T,1,C2,1,100,
    C,T,1,C2,1,100,
    C,T,2,C2,1,100,
    D,T,1,C2,1,120,
    """
  stdout = """
    variety  verdict            sites  cane yield  sugar content  sugar yield  ratooning  why
    C2       advance widely         4      108.0%              -            -     100.0%
    C1       advance for South      4      116.5%              -            -     100.0%  passes in South

    C2 still lacks:
      - 1 more harvest at B
      - 1 more harvest at D

    C1 still lacks:
      - 1 more harvest at B
      - 1 more harvest at D

    """
  expect_verdicts(rules, sheet, CommandResult { stdout })
}

// Nobody was sampled at D. With its cane yield standing in there, C2 is just on the bar overall.
test "a failed crop that wasn't sampled doesn't advance widely" with scenarios {
  rules = Rules { ..two_regions, bars: [sugar_yield_bar] }
  sheet = """
    site,trial,harvest,variety,plot,yield,sugar,smut
    A,T,1,R1,1,100,140,
    A,T,2,R1,1,100,140,
    B,T,1,R1,1,100,140,
    B,T,2,R1,1,100,140,
    C,T,1,R1,1,100,140,
    C,T,2,R1,1,100,140,
    D,T,1,R1,1,100,140,
    D,T,2,R1,1,100,140,
    A,T,1,C1,1,110,140,1
    A,T,2,C1,1,110,140,
    B,T,1,C1,1,110,140,1
    B,T,2,C1,1,110,140,
    C,T,1,C1,1,110,140,1
    C,T,2,C1,1,110,140,
    D,T,1,C1,1,20,,1
    D,T,2,C1,1,20,,
    A,T,1,C2,1,110,140,1
    A,T,2,C2,1,110,140,
    B,T,1,C2,1,110,140,1
    B,T,2,C2,1,110,140,
    C,T,1,C2,1,110,140,1
    C,T,2,C2,1,110,140,
    D,T,1,C2,1,90,,1
    D,T,2,C2,1,90,,
    A,T,1,C3,1,110,140,1
    A,T,2,C3,1,110,140,
    B,T,1,C3,1,110,140,1
    B,T,2,C3,1,110,140,
    C,T,1,C3,1,110,140,1
    C,T,2,C3,1,110,140,
    D,T,1,C3,1,89.6,,1
    D,T,2,C3,1,89.6,,
    """
  stdout = """
    variety  verdict            sites  cane yield  sugar content  sugar yield  ratooning  why
    C2       advance widely         3      105.0%         100.0%       110.0%     100.0%
    C1       advance for South      3       87.5%         100.0%       110.0%     100.0%  passes in South
    C3       advance for South      3      104.9%         100.0%       110.0%     100.0%  passes in South

    C2 still lacks:
      - 1 more complete site in North
      - 2 more harvests at D
      - its own result at D, trial T, harvest 1
      - its own result at D, trial T, harvest 2

    C1 still lacks:
      - 1 more complete site in North
      - 2 more harvests at D
      - its own result at D, trial T, harvest 1
      - its own result at D, trial T, harvest 2

    C3 still lacks:
      - 1 more complete site in North
      - 2 more harvests at D
      - its own result at D, trial T, harvest 1
      - its own result at D, trial T, harvest 2

    """
  expect_verdicts(rules, sheet, CommandResult { stdout })
}

// C1 does better in North, and C2's tie goes to the region that's listed first.
test "a Brazilian sheet's candidates each advance for their best region" with scenarios {
  rules = Rules { ..two_regions, harvests: 1, sites_for_region: 1, disease_sites: 1 }
  rows = """
    site;trial;harvest;variety;plot;yield;sugar;smut
    C;T;1;R1;1;80;;
    A;T;1;R1;1;90;;
    C;T;1;C2;1;88;;1
    A;T;1;C2;1;99;;
    C;T;1;C1;1;89,6;;1,5
    A;T;1;C1;1;97,2;;
    """
  sheet = "\u{feff}{rows}\n".replace("\n", "\r\n")
  stdout = """
    variety  verdict            sites  cane yield  sugar content  sugar yield  ratooning  why
    C1       advance for North      2      110.0%              -            -          -  passes in South; passes in North
    C2       advance for South      2      110.0%              -            -          -  passes in South; passes in North

    C1 still lacks:
      - 1 more complete site overall

    C2 still lacks:
      - 1 more complete site overall

    """
  expect_verdicts(rules, sheet, CommandResult { stdout })
}

// C1 was never sampled at E, and C2 was at its plant cane.
test "cane yield stands in only at a site that was never sampled" with scenarios {
  rules = Rules {
    ..two_regions,
    south: ["A", "B", "E"],
    north: ["C"],
    bars: [sugar_yield_bar],
    diseases: [],
    disease_sites: 1,
  }

  sheet = """
    site,trial,harvest,variety,plot,yield,sugar
    A,T,1,R1,1,100,140
    A,T,2,R1,1,100,140
    B,T,1,R1,1,100,140
    B,T,2,R1,1,100,140
    E,T,1,R1,1,100,140
    E,T,2,R1,1,100,140
    A,T,1,C1,1,110,140
    A,T,2,C1,1,110,140
    B,T,1,C1,1,110,140
    B,T,2,C1,1,110,140
    E,T,1,C1,1,110,
    E,T,2,C1,1,20,
    A,T,1,C2,1,110,140
    A,T,2,C2,1,110,140
    B,T,1,C2,1,110,140
    B,T,2,C2,1,110,140
    E,T,1,C2,1,110,140
    E,T,2,C2,1,20,
    """
  stdout = """
    variety  verdict            sites  cane yield  sugar content  sugar yield  ratooning  why
    C2       advance for South      3       95.0%         100.0%       110.0%      72.7%  passes in South
    C1       retest                 2       95.0%         100.0%       110.0%      72.7%

    C2 still lacks:
      - 1 more complete site overall
      - a complete site in 1 more region to advance widely
      - 2 more complete sites in North
      - 1 more harvest at E
      - its own result at E, trial T, harvest 2

    C1 still lacks:
      - 1 more complete site overall
      - a complete site in 1 more region to advance widely
      - 2 more complete sites in North
      - 2 more harvests at E
      - its own result at E, trial T, harvest 1
      - its own result at E, trial T, harvest 2

    """
  expect_verdicts(rules, sheet, CommandResult { stdout })
}

test "a dropped candidate's working says what it lacks" with scenarios {
  rules = Rules { ..two_regions, disease_sites: 1 }
  sheet = """
    site,trial,harvest,variety,plot,yield,sugar,smut
    A,T,1,R1,1,100,150,
    A,T,2,R1,1,80,150,
    B,T,1,R1,1,100,150,
    B,T,2,R1,1,80,150,
    A,T,1,C21-014,1,90,150,2
    A,T,2,C21-014,1,72,150,
    B,T,1,C21-014,1,96,150,3
    B,T,2,C21-014,1,48,150,
    """
  stdout = """
    C21-014: drop

    % of references          cane yield        sugar content         sugar yield           ratooning
    overall          85.0% (2 complete)  100.0% (2 complete)  85.0% (2 complete)  81.3% (2 complete)
    South            85.0% (2 complete)  100.0% (2 complete)  85.0% (2 complete)  81.3% (2 complete)
      A              90.0% (2 harvests)  100.0% (2 harvests)  90.0% (2 harvests)  100.0% (1 harvest)
      B              80.0% (2 harvests)  100.0% (2 harvests)  80.0% (2 harvests)   62.5% (1 harvest)
    North                             -                    -                   -                   -

    candidate / references  cane yield, t/ha  sugar content, kg/t  sugar yield, t/ha  ratooning, % kept
    A, trial T, harvest 1       90.0 / 100.0        150.0 / 150.0        13.5 / 15.0
    A, trial T, harvest 2        72.0 / 80.0        150.0 / 150.0        10.8 / 12.0        80.0 / 80.0
    B, trial T, harvest 1       96.0 / 100.0        150.0 / 150.0        14.4 / 15.0
    B, trial T, harvest 2        48.0 / 80.0        150.0 / 150.0         7.2 / 12.0        50.0 / 80.0

    disease  disqualifies at  sites  worst score
    smut                   4      2  3 at B, trial T, harvest 1

    still lacks:
      - 1 more complete site overall
      - a complete site in 1 more region to advance widely
      - 2 more complete sites in North

    """
  expect_working(rules, sheet, "c21-014", CommandResult { stdout })
}
