// The sample criteria have two references. A site needs two harvests, a region two sites, wide
// advancement three sites in two regions, and smut one site.
import ./fields { BadField, Field, Room }
import ./plan/head_start { DiseaseSite }
import ./plan/site_work { DiseaseScoring, TrialCut }
import ./samples { coast, grown, sample_criteria, south, trial_at }

// A's plots under another name, to go beside references that are already there.
fn as_variety(variety: Name, plots: [Plot]) -> List<Plot> {
  plots.filter(plot => plot.variety == "A").map(plot => Plot { ..plot, variety })
}

fn field(name: Name, room: Room, standing: [Name] = []) -> Field { Field { name, room, standing } }

fn plan_for(plots: [Plot], sites: [Field]) -> Plan {
  plan(sample_criteria(), plots, Fields { sites })
}

test "just the regional advances and retests are served, in the order of the verdicts" {
  plots = south(110)
    + coast(110)
    + as_variety("Poor", south(80))
    + as_variety("Sick", grown("Araras", [150], smut: 9))
    + as_variety("Fair", south(100))
    + as_variety("Good", grown("Araras", [130]))
    + as_variety("Local", south(106))
  expect plan_for(plots, []).candidates.map(work => work.variety) == ["Local", "Good", "Fair"]
}

test "a goal that doesn't fit takes no room, and the better candidate is served first" {
  plots = grown("Araras", [110, 110]) + as_variety("B", grown("Araras", [120, 120]))
  [first, second] = plan_for(plots, [field("Jaú", 3)]).candidates else panic("both are retests")
  expect first.variety == "B" and first.aim == :aims(:region(sample_criteria().regions[0]))
  expect first.planted.keys() == ["Jaú"]
  expect second.aim == :waits and second.planted.is_empty()
}

test "cuts and scores need neither room nor a goal" {
  work = plan_for(grown("Araras", [80], smut: none), [field("Araras", 0, ["T1"])]).candidates[0]
  expect work.aim == :no_goal
  expect work.cuts.keys() == ["Araras"]
  expect work.scorings.keys() == [DiseaseSite { site: "Araras", disease: "smut" }]
}

test "a disease is scored wherever it can be, but only if it's short of sites" {
  sites = [field("Araras", 0, ["T1"]), field("Jaú", 3)]
  unscored = plan_for(grown("Araras", [100], smut: none), sites).candidates[0]
  expect unscored.scorings.map(scoring => Name(scoring.site)) == ["Araras", "Jaú"]
  expect plan_for(grown("Araras", [100]), sites).candidates[0].scorings.is_empty()
}

test "fields that a caller builds are checked too" {
  expect plan_for(south(100), [field("Jaú", 3), field("Jaú", 9)]) fails BadField.repeated_site(
    "Jaú"
  )
}

test "the sites that have work come in the order of the criteria" {
  plots = grown("Araras", [100], smut: none) + as_variety("B", grown("Araras", [101]))
  fields = [field("Carpina", 9), field("Jaú", 5), field("Araras", 2, ["T1"])]
  scores: List<DiseaseScoring> = [DiseaseScoring { disease: "smut", candidates: ["A"] }]
  cut = TrialCut { trial: "T1", through: 2, references: ["R1", "R2"], candidates: ["B", "A"] }
  expect plan_for(plots, fields).sites == [
    SiteWork { site: "Araras", room: 2, cuts: [cut], planted: [], scores },
    SiteWork { site: "Jaú", room: 5, cuts: [], planted: ["R1", "R2", "B", "A"], scores },
  ]
}

test "a trial is cut as late as any candidate needs, and not for one that's complete" {
  var criteria = sample_criteria()
  criteria.evidence.harvests = 3
  araras = grown("Araras", [100, 100, 100])
  plots = araras
    + as_variety("B", araras.filter(plot => plot.harvest >= 2))
    + as_variety("C", araras.filter(plot => plot.harvest == 3))
  expect plan(criteria, plots, Fields { sites: [field("Araras", 0, ["T1"])] }).sites[0].cuts
    == [TrialCut { trial: "T1", through: 5, references: ["R1", "R2"], candidates: ["B", "C"] }]
}

fn plan_without(trial: Trial, plots: [Plot], sites: [Field]) -> Plan {
  plan(Criteria { ..sample_criteria(), set_aside: [trial] }, plots, Fields { sites })
}

test "a trial that's set aside may be listed as standing, but isn't cut or scored" {
  kept = grown("Araras", [100], smut: none, name: "T2")
  plots = grown("Araras", [100], smut: each(none, 1)) + kept
  expect plan_without(trial_at("Araras"), plots, [field("Araras", 0, ["T1"])]).sites.is_empty()
  expect plan_without(trial_at("Araras"), plots, [field("Araras", 0, ["T1", "T2"])])
    == plan_for(kept, [field("Araras", 0, ["T2"])])
  expect plan_without(trial_at("Araras"), plots, [
    field("Araras", 0, ["T1", "T1"]),
  ]) fails BadField.repeated_trial(_)
}

test "a candidate whose plots are all set aside starts again, unless it's diseased" {
  sites = [field("Araras", 3, ["T1"]), field("Jaú", 3)]
  work = plan_without(trial_at("Araras"), grown("Araras", [120]), sites).candidates[0]
  expect work.cuts.is_empty() and work.planted.keys() == ["Araras", "Jaú"]
  expect plan_without(trial_at("Araras"), grown("Araras", [120], smut: 4), sites)
    == Plan { sites: [], candidates: [] }
}
