import ./plots { DiseaseScore, Name }
import ./samples { plot, trial_at }

fn smut() -> Disease { Disease { name: "smut", disqualifying_score: 4 } }

fn scored(site: Name, score: Score, disease: Name = "smut") -> Plot {
  Plot { ..plot("A", :lost, trial: trial_at(site)), scores: [DiseaseScore { disease, score }] }
}

test "one score at the limit disqualifies, even on a lost plot among healthy ones" {
  result = survey(smut(), [scored("Araras", 1), scored("Jaú", 4), scored("Araras", 1)])
  expect result.disqualifies()
  expect result.worst == Sighting { score: 4, trial: trial_at("Jaú"), harvest: 1 }
  expect not survey(smut(), [scored("Araras", 3.9999)]).disqualifies()
}

test "many scores at one site count as one site" {
  expect survey(smut(), [scored("Araras", 1), scored("Araras", 2), scored("Jaú", 0)]).sites == 2
}

test "another disease's score says nothing about this one" {
  expect survey(smut(), [scored("Araras", 9, "rust")])
    == DiseaseResult { disease: smut(), worst: none, sites: 0 }
}
