// Gathers the candidates' work into what each site has to do.
import ./criteria { Criteria }
import ./fields { Room }
import ./footing { Scoring }
import ./new_trials { NewTrials }
import ./plots { Name }
import ./serving { CandidateWork }
import ./standing { StandingTrial }

pub data SiteWork {
  site: Name,
  room: Room,
  cuts: List<TrialCut>,
  planted: List<Name>,  // Its new trial, if it has one: every reference, and then the candidates.
  scores: List<DiseaseScoring>,
}

pub data TrialCut { trial: Name, through: i128, references: List<Name>, candidates: List<Name> }

pub data DiseaseScoring { disease: Name, candidates: List<Name> }

// The sites that have work, in the order of the criteria.
pub fn gather(
  criteria: Criteria,
  standing_trials: [StandingTrial],
  new_trials: NewTrials,
  served: [CandidateWork],
) -> List<SiteWork> {
  claim if criteria.lists_each_once() { result.all_distinct(work => work.site) }
  claim every work in result { is_gathered(standing_trials, new_trials, served, work) }

  criteria.sites()
    .map(site => SiteWork {
      site,
      room: new_trials.room(site),
      cuts: standing_trials.filter_map(found => trial_cut(site, found, served)),
      planted: new_trials.varieties(site),
      scores: criteria.diseases.filter_map(disease => scoring_at(site, disease.name, served)),
    })
    .filter(
      work => not (work.cuts.is_empty() and work.planted.is_empty() and work.scores.is_empty())
    )
}

// The trial is cut through the latest harvest that any candidate needs.
fn trial_cut(site: Name, found: StandingTrial, served: [CandidateWork]) -> TrialCut? {
  claim if result is some(cut) { is_asked_for(site, found, served, cut) }

  if found.trial.site != site { return none }

  needs = served.filter_map(work => {
    cut = try work.cuts.get(site)
    if cut.trial == found.trial {
      Need { variety: work.variety, through: cut.through() }
    } else {
      none
    }
  })

  TrialCut {
    trial: found.trial.name,
    through: try needs.map(need => need.through).max(),
    references: found.references,
    candidates: needs.map(need => need.variety),
  }
}

data Need { variety: Name, through: i128 }

fn scoring_at(site: Name, disease: Name, served: [CandidateWork]) -> DiseaseScoring? {
  claim if result is some(found) {
    every name in found.candidates { served.any(one => one.variety == name) }
  }

  scoring = Scoring { site, disease }
  candidates: List<Name> =
    served.filter_map(work => if work.scorings.has(scoring) { work.variety } else { none })
  if candidates.is_empty() { none } else { DiseaseScoring { disease, candidates } }
}

// The site has no work that nobody asked for.
pub spec fn is_gathered(
  standing_trials: [StandingTrial],
  new_trials: NewTrials,
  served: [CandidateWork],
  work: SiteWork,
) -> Bool {
  work.room == new_trials.room(work.site)
    and new_trials.is_trial_at(work.site, work.planted)
    and every cut in work.cuts {
      standing_trials.any(found => is_asked_for(work.site, found, served, cut))
    }
    and every scoring in work.scores {
      every name in scoring.candidates { served.any(one => one.variety == name) }
    }
}

// The cut has the trial's standing references, and only candidates that asked for it.
pub spec fn is_asked_for(
  site: Name,
  found: StandingTrial,
  served: [CandidateWork],
  cut: TrialCut,
) -> Bool {
  found.trial.site == site
    and found.trial.name == cut.trial
    and cut.references == found.references
    and cut.candidates.size > 0
    and every name in cut.candidates {
      any one in served {
        one.variety == name and one.cuts.get(site)?.trial == found.trial
      }
    }
}
