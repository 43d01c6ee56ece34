// The plans that the command prints: a whole one, then cuts, then plantings, and then none.
import server/scenarios { CommandResult }
import ./command { expect_plan, refused }
import ./rules { Rules, cane_yield_bar, ratooning_bar, two_regions }

// Each site has room for four, and the trial T stands at those that are named.
fn four_fields(standing: [Str]) -> Text {
  sites = ["A", "B", "C", "D"].map(site => {
    trials = if standing.has(site) { `["T"]` } else { "[]" }
    `{"name": "` + site + `", "room": 4, "standing": ` + trials + "}"
  })

  `{"sites": [` + sites.join(", ") + "]}"
}

test "a plan cuts, plants and scores, and says who aims, waits or has no goal" with scenarios {
  rules = Rules { ..two_regions, references: ["R1", "R2"] }
  sheet = """
    site,trial,harvest,variety,plot,yield,sugar,smut
    A,T,1,R1,1,100,,
    A,T,2,R1,1,100,,
    A,T,1,R2,1,100,,
    A,T,2,R2,1,100,,
    B,T,1,R1,1,100,,
    B,T,2,R1,1,100,,
    B,T,1,R2,1,100,,
    B,T,2,R2,1,100,,
    C,T,1,R1,1,100,,
    C,T,2,R1,1,100,,
    C,T,1,R2,1,100,,
    C,T,2,R2,1,100,,
    D,T,1,R1,1,100,,
    D,T,1,R2,1,100,,
    A,T,1,W1,1,112,,1
    A,T,2,W1,1,112,,
    B,T,1,W1,1,112,,1
    B,T,2,W1,1,112,,
    C,T,1,W1,1,112,,1
    C,T,2,W1,1,112,,
    A,T,1,C1,1,110,,1
    A,T,2,C1,1,110,,
    B,T,1,C1,1,110,,1
    B,T,2,C1,1,110,,
    D,T,1,C1,1,110,,
    D,T,1,C2,1,120,,
    A,T,1,C3,1,102,,1
    A,T,2,C3,1,102,,
    D,T,1,C4,1,90,,
    D,T,1,X1,1,150,,6
    """
  available = `
    {"sites": [
      {"name": "A", "room": 3, "standing": []},
      {"name": "B", "room": 0, "standing": []},
      {"name": "C", "room": 4, "standing": []},
      {"name": "D", "room": 0, "standing": ["T"]}
    ]}
    `
  stdout = """
    A: 3 of 3 places
      plant: R1, R2, C2
      score smut: C2

    C: 3 of 4 places
      plant: R1, R2, C2
      score smut: C2

    D: 0 of 0 places
      cut T through harvest 2: R1, R2, C1, C2, C4
      score smut: C2, C4

    C1: advance for South, aims widely
    C2: retest, aims widely
    C3: retest, waits for a site
    C4: retest, has no goal

    """
  expect_plan(rules, sheet, available, CommandResult { stdout })
}

test "with a bar for ratooning, a plot stands only if it was weighed at both ends" with scenarios {
  rules = Rules {
    references: ["R1", "R2"],
    south: ["A", "B"],
    bars: [cane_yield_bar, ratooning_bar],
    harvests: 3,
    sites_for_wide: 2,
  }

  sheet = """
    site,trial,harvest,variety,plot,yield,sugar
    A,T,1,R1,1,100,
    A,T,2,R1,1,80,
    A,T,1,R2,1,100,
    A,T,2,R2,1,lost,
    B,T,1,R1,1,100,
    B,T,2,R1,1,lost,
    B,T,1,R2,1,100,
    B,T,2,R2,1,dead,
    A,T,1,C1,1,104,
    A,T,2,C1,1,83.2,
    A,T,1,C2,1,103,
    A,T,2,C2,1,lost,
    A,T,1,C3,1,102,
    A,T,2,C3,1,lost,
    A,T,1,C3,2,lost,
    A,T,2,C3,2,81.6,
    B,T,1,C4,1,101,
    B,T,2,C4,1,80,
    """
  available = `
    {"sites": [
      {"name": "A", "room": 5, "standing": ["T"]},
      {"name": "B", "room": 0, "standing": ["T"]}
    ]}
    `
  stdout = """
    A: 5 of 5 places
      cut T through harvest 3: R1, C1
      plant: R1, R2, C2, C3, C4

    C1: retest, aims for South
    C2: retest, aims for South
    C3: retest, aims for South
    C4: retest, aims for South

    """
  expect_plan(rules, sheet, available, CommandResult { stdout })
}

test "each candidate takes the trial that needs the fewest cuts" with scenarios {
  rules = Rules { harvests: 3, sites_for_wide: 2 }
  sheet = """
    site,trial,harvest,variety,plot,yield,sugar
    A,Old,1,R1,1,100,
    A,Old,2,R1,1,100,
    A,U,1,R1,1,100,
    A,V,1,R1,1,100,
    A,V,2,R1,1,100,
    A,Old,1,C1,1,104,
    A,Old,2,C1,1,104,
    A,U,1,C1,1,104,
    A,U,1,C2,1,103,
    A,V,1,C2,1,103,
    A,V,2,C2,1,103,
    A,V,1,C3,1,lost,
    A,V,2,C3,1,102,
    A,U,1,C4,1,101,
    A,V,1,C4,1,lost,
    A,V,2,C4,1,101,
    A,U,1,C5,1,100,
    A,V,1,C5,1,100,
    A,V,2,C5,1,lost,
    """
  available = `
    {"sites": [
      {"name": "A", "room": 0, "standing": ["V", "U"]}
    ]}
    `
  stdout = """
    A: 0 of 0 places
      cut V through harvest 4: R1, C2, C3, C4
      cut U through harvest 3: R1, C1, C5

    C1: retest, aims for South
    C2: retest, aims for South
    C3: retest, aims for South
    C4: retest, aims for South
    C5: retest, aims for South

    """
  expect_plan(rules, sheet, available, CommandResult { stdout })
}

test "a score that's entered before the cut leaves its trial standing" with scenarios {
  sheet = """
    site,trial,harvest,variety,plot,yield,sugar,smut
    A,T,1,R1,1,100,,
    A,T,1,C1,1,110,,1
    A,T,1,C2,1,108,,1
    A,T,2,C2,1,,,1
    """
  stdout = """
    A: 0 of 4 places
      cut T through harvest 2: R1, C1, C2

    B: 3 of 4 places
      plant: R1, C1, C2
      score smut: C1, C2

    C: 2 of 4 places
      plant: R1, C1
      score smut: C1

    D: 2 of 4 places
      plant: R1, C2
      score smut: C2

    C1: retest, aims widely
    C2: retest, aims widely

    """
  expect_plan(two_regions, sheet, four_fields(["A"]), CommandResult { stdout })
}

test "a plot that died before the cut doesn't stand, and nor does a trial that was lost"
    with scenarios {
  sheet = """
    site,trial,harvest,variety,plot,yield,sugar,smut
    A,T,1,R1,1,100,,
    B,T,1,R1,1,100,,
    A,T,1,C1,1,110,,1
    B,T,1,C1,1,110,,1
    A,T,1,C2,1,108,,1
    B,T,1,C2,1,108,,1
    A,T,2,R1,1,,,
    A,T,2,C1,1,NA,,2
    A,T,2,C2,1,dead,,
    B,T,2,R1,1,lost,,
    B,T,2,C1,1,lost,,
    B,T,2,C2,1,lost,,
    """
  stdout = """
    A: 2 of 4 places
      cut T through harvest 2: R1, C1
      plant: R1, C2

    B: 3 of 4 places
      plant: R1, C1, C2

    C: 2 of 4 places
      plant: R1, C1

    D: 2 of 4 places
      plant: R1, C2

    C1: retest, aims widely
    C2: retest, aims widely

    """
  expect_plan(two_regions, sheet, four_fields(["A", "B"]), CommandResult { stdout })
}

test "a death ends just its own plot, however the label is spelled" with scenarios {
  rules = Rules { ..two_regions, diseases: [], disease_sites: 1 }
  sheet = """
    site,trial,harvest,variety,plot,yield,sugar
    A,T,1,R1,B1,100,
    A,T,1,C1,B1,104,
    A,T,1,C2,B1,103,
    A,T,1,C2,B2,103,
    A,T,2,C1,b 1,dead,
    A,T,2,C2,b 1,dead,
    """
  available = `
    {"sites": [
      {"name": "A", "room": 2, "standing": ["T"]},
      {"name": "B", "room": 3, "standing": []}
    ]}
    `
  stdout = """
    A: 2 of 2 places
      cut T through harvest 2: R1, C2
      plant: R1, C1

    B: 3 of 3 places
      plant: R1, C1, C2

    C1: retest, aims for South
    C2: retest, aims for South

    """
  expect_plan(rules, sheet, available, CommandResult { stdout })
}

test "a candidate falls back to a region, or waits and takes no room" with scenarios {
  rules = Rules {
    ..two_regions,
    references: ["R1", "R2"],
    diseases: [],
    harvests: 1,
    sites_for_wide: 4,
    disease_sites: 1,
  }

  sheet = """
    site,trial,harvest,variety,plot,yield,sugar
    A,T,1,R1,1,100,
    A,T,1,R2,1,100,
    B,T,1,R1,1,100,
    B,T,1,R2,1,100,
    C,T,1,R1,1,100,
    C,T,1,R2,1,100,
    D,T,1,R1,1,100,
    D,T,1,R2,1,100,
    A,T,1,C1,1,120,
    A,T,1,C2,1,115,
    D,T,1,C3,1,104,
    A,T,1,C4,1,103,
    """
  available = `
    {"sites": [
      {"name": "B", "room": 3, "standing": []},
      {"name": "C", "room": 4, "standing": []},
      {"name": "D", "room": 2, "standing": []}
    ]}
    `
  stdout = """
    B: 3 of 3 places
      plant: R1, R2, C1

    C: 3 of 4 places
      plant: R1, R2, C3

    C1: retest, aims for South
    C2: retest, waits for a site
    C3: retest, aims for North
    C4: retest, waits for a site

    """
  expect_plan(rules, sheet, available, CommandResult { stdout })
}

test "sites are chosen by region, by being unsecured and by free places" with scenarios {
  rules = Rules {
    ..two_regions,
    south: ["A", "B", "C"],
    north: ["D", "E"],
    diseases: [],
    harvests: 1,
    disease_sites: 1,
  }

  sheet = """
    site,trial,harvest,variety,plot,yield,sugar
    A,T,1,R1,1,100,
    B,T,1,R1,1,100,
    C,T,1,R1,1,100,
    D,T,1,R1,1,100,
    E,T,1,R1,1,100,
    A,T,1,C1,1,110,
    B,T,1,C1,1,110,
    A,T,1,C2,1,108,
    D,T,1,C3,1,104,
    E,T,1,C3,1,104,
    A,T,1,C4,1,103,
    C,T,1,C4,1,103,
    A,T,1,C5,1,110,
    D,T,1,C5,1,90,
    """
  available = `
    {"sites": [
      {"name": "A", "room": 9, "standing": []},
      {"name": "B", "room": 4, "standing": []},
      {"name": "C", "room": 5, "standing": []},
      {"name": "D", "room": 3, "standing": []},
      {"name": "E", "room": 4, "standing": []}
    ]}
    `
  stdout = """
    B: 2 of 4 places
      plant: R1, C4

    C: 3 of 5 places
      plant: R1, C2, C5

    D: 2 of 3 places
      plant: R1, C2

    E: 3 of 4 places
      plant: R1, C1, C3

    C1: advance for South, aims widely
    C2: retest, aims widely
    C3: retest, aims for North
    C4: retest, aims for South
    C5: retest, aims for South

    """
  expect_plan(rules, sheet, available, CommandResult { stdout })
}

test "results that fit their goal are planted only for disease" with scenarios {
  rules = Rules {
    south: ["A", "B", "C"],
    diseases: ["smut", "rust"],
    harvests: 1,
    sites_for_region: 2,
    sites_for_wide: 2,
    disease_sites: 2,
  }

  sheet = """
    site,trial,harvest,variety,plot,yield,sugar,smut,rust
    A,T,1,R1,1,100,,,
    B,T,1,R1,1,100,,,
    B,U,1,R1,1,100,,,
    A,T,1,C1,1,112,,1,1
    B,T,1,C1,1,112,,1,
    A,T,1,C2,1,110,,1,
    B,U,1,C2,1,110,,,
    """
  available = `
    {"sites": [
      {"name": "A", "room": 5, "standing": []},
      {"name": "B", "room": 0, "standing": ["T"]},
      {"name": "C", "room": 2, "standing": []}
    ]}
    `
  stdout = """
    A: 2 of 5 places
      plant: R1, C2
      score rust: C2

    B: 0 of 0 places
      score rust: C1

    C: 2 of 2 places
      plant: R1, C2
      score smut: C2
      score rust: C2

    C1: retest, aims widely
    C2: retest, aims widely

    """
  expect_plan(rules, sheet, available, CommandResult { stdout })
}

test "a candidate is planted again in the region where its plots were lost" with scenarios {
  sheet = """
    site,trial,harvest,variety,plot,yield,sugar,smut
    A,T,1,R1,1,100,,
    A,T,2,R1,1,100,,
    B,T,1,R1,1,100,,
    B,T,2,R1,1,100,,
    C,T,1,R1,1,100,,
    C,T,2,R1,1,100,,
    D,T,1,R1,1,100,,
    D,T,2,R1,1,100,,
    A,T,1,C1,1,lost,,1
    A,T,2,C1,1,lost,,
    B,T,1,C1,1,lost,,1
    B,T,2,C1,1,lost,,
    C,T,1,C1,1,90,,1
    C,T,2,C1,1,90,,
    D,T,1,C1,1,90,,1
    D,T,2,C1,1,90,,
    C,T,1,C2,1,92,,1
    C,T,2,C2,1,92,,
    D,T,1,C2,1,92,,1
    D,T,2,C2,1,92,,
    """
  stdout = """
    A: 2 of 4 places
      plant: R1, C1

    B: 2 of 4 places
      plant: R1, C1

    C1: retest, aims for South

    """
  expect_plan(two_regions, sheet, four_fields([]), CommandResult { stdout })
}

test "wide advances and drops leave nothing to plan" with scenarios {
  rules = Rules { south: ["A", "B"], diseases: ["smut"], harvests: 1 }
  sheet = """
    site,trial,harvest,variety,plot,yield,sugar,smut
    A,FE-2025,1,R1,1,100,,
    A,FE-2025,1,C1,1,110,,1
    A,FE-2025,1,C2,1,140,,4
    A,FE-2025,1,C3,1,80,,
    """
  available = `
    {"sites": [
      {"name": "A", "room": 9, "standing": ["FE-2025"]},
      {"name": "B", "room": 9, "standing": []}
    ]}
    `
  stdout = """
    nothing to plan

    """
  expect_plan(rules, sheet, available, CommandResult { stdout })
}

test "a trial has to be at the site that lists it" with scenarios {
  rules = Rules { south: ["A", "B"], diseases: ["smut"], harvests: 1 }
  sheet = """
    site,trial,harvest,variety,plot,yield,sugar,smut
    A,FE-2025,1,R1,1,100,,
    A,FE-2025,1,C1,1,110,,1
    A,FE-2025,1,C2,1,140,,4
    A,FE-2025,1,C3,1,80,,
    """
  available = `
    {"sites": [
      {"name": "A", "room": 9, "standing": []},
      {"name": "B", "room": 9, "standing": ["FE-2025"]}
    ]}
    `
  expect_plan(
    rules,
    sheet,
    available,
    refused(1, `fields: the trial "FE-2025" has no plots at "B"`),
  )
}
