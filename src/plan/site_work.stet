// Gathers the candidates' work into what each site has to do.
import ../criteria { Criteria }
import ../fields { Room }
import ../plots { Name }
import ./candidate_work { CandidateWork }
import ./cuts { CutRequest }
import ./head_start { DiseaseSite }
import ./new_trials { NewTrials }
import ./standing { StandingTrial }

pub data SiteWork {
  site: Name,
  room: Room,
  cuts: List<TrialCut>,
  planted: List<Name>,  // Its new trial, if it has one: every reference, and then the candidates.
  scores: List<DiseaseScoring>,
}

pub data TrialCut { trial: Name, through: i128, references: List<Name>, candidates: List<Name> }

pub data DiseaseScoring { disease: Name, candidates: List<Name> }

// The sites that have work, in the order of the criteria.
pub fn gather(
  criteria: Criteria,
  standing_trials: [StandingTrial],
  new_trials: NewTrials,
  served: [CandidateWork],
) -> List<SiteWork> {
  claim if criteria.lists_each_once() { result.all_distinct(work => work.site) }
  claim every work in result { is_gathered(standing_trials, new_trials, served, work) }

  claim every site in criteria.all_sites() {
    every one in served {
      includes(criteria, standing_trials, new_trials, result, one, site)
    }
  }

  criteria.sites()
    .map(site => work_at(criteria, standing_trials, new_trials, served, site))
    .filter(work => not work.is_empty())
}

fn SiteWork.is_empty(self) -> Bool {
  @cuts.is_empty() and @planted.is_empty() and @scores.is_empty()
}

fn work_at(
  criteria: Criteria,
  standing_trials: [StandingTrial],
  new_trials: NewTrials,
  served: [CandidateWork],
  site: Name,
) -> SiteWork {
  claim result.site == site and is_gathered(standing_trials, new_trials, served, result)
  claim every one in served {
    includes(criteria, standing_trials, new_trials, [result], one, site)
  }

  SiteWork {
    site,
    room: new_trials.room(site),
    cuts: standing_trials.filter_map(found => trial_cut(site, found, served)),
    planted: new_trials.varieties(site),
    scores: criteria.diseases.filter_map(disease => scoring_at(site, disease.name, served)),
  }
}

// The trial is cut through the latest harvest that any candidate needs.
fn trial_cut(site: Name, found: StandingTrial, served: [CandidateWork]) -> TrialCut? {
  claim if result is some(cut) { is_asked_for(site, found, served, cut) }
  claim every one in served {
    if found.trial.site == site and one.cuts.get(site) is some(own) and own.trial == found.trial {
      result is some(cut) and cut.serves(one, own)
    }
  }

  if found.trial.site != site { return none }

  requesters = served.filter_map(work => {
    cut = try work.cuts.get(site)
    if cut.trial == found.trial {
      Requester { variety: work.variety, through: cut.through() }
    } else {
      none
    }
  })

  TrialCut {
    trial: found.trial.name,
    through: try requesters.map(one => one.through).max(),
    references: found.references,
    candidates: requesters.map(one => one.variety),
  }
}

data Requester { variety: Name, through: i128 }

fn scoring_at(site: Name, disease: Name, served: [CandidateWork]) -> DiseaseScoring? {
  claim if result is some(found) { found.disease == disease and is_needed(site, served, found) }
  claim every one in served {
    if one.scorings.has(DiseaseSite { site, disease }) {
      result is some(found) and found.candidates.has(one.variety)
    }
  }

  scoring = DiseaseSite { site, disease }
  candidates: List<Name> =
    served.filter_map(work => if work.scorings.has(scoring) { work.variety } else { none })
  if candidates.is_empty() { none } else { DiseaseScoring { disease, candidates } }
}

// The site has no work that nobody asked for.
pub spec fn is_gathered(
  standing_trials: [StandingTrial],
  new_trials: NewTrials,
  served: [CandidateWork],
  work: SiteWork,
) -> Bool {
  work.room == new_trials.room(work.site)
    and new_trials.is_trial_at(work.site, work.planted)
    and every cut in work.cuts {
      standing_trials.any(found => is_asked_for(work.site, found, served, cut))
    }
    and every scoring in work.scores { is_needed(work.site, served, scoring) }
}

// The cut has the trial's standing references, and only candidates that asked for it.
pub spec fn is_asked_for(
  site: Name,
  found: StandingTrial,
  served: [CandidateWork],
  cut: TrialCut,
) -> Bool {
  found.trial.site == site
    and found.trial.name == cut.trial
    and cut.references == found.references
    and cut.candidates.size > 0
    and every name in cut.candidates {
      any one in served {
        one.variety == name and one.cuts.get(site)?.trial == found.trial
      }
    }
}

spec fn is_needed(site: Name, served: [CandidateWork], scoring: DiseaseScoring) -> Bool {
  every name in scoring.candidates {
    any one in served {
      one.variety == name and one.scorings.has(DiseaseSite { site, disease: scoring.disease })
    }
  }
}

// None of the candidate's work at the site is left out.
pub spec fn includes(
  criteria: Criteria,
  standing_trials: [StandingTrial],
  new_trials: NewTrials,
  all: [SiteWork],
  one: CandidateWork,
  site: Name,
) -> Bool {
  has_planting = if new_trials.holds(site, one.variety) { plants(all, site, one.variety) }
  has_cut = every found in standing_trials {
    if found.trial.site == site and one.cuts.get(site) is some(own) and own.trial == found.trial {
      any work in all {
        work.site == site and work.cuts.any(cut => cut.serves(one, own))
      }
    }
  }

  has_planting and has_cut and every disease in criteria.diseases {
    if one.scorings.has(DiseaseSite { site, disease: disease.name }) {
      scores(all, site, disease.name, one.variety)
    }
  }
}

pub spec fn TrialCut.serves(self, one: CandidateWork, own: CutRequest) -> Bool {
  @trial == own.trial.name
    and @candidates.has(one.variety)
    and @through >= own.last_harvest + own.times
}

pub spec fn plants(all: [SiteWork], site: Name, variety: Name) -> Bool {
  any work in all { work.site == site and work.planted.has(variety) }
}

pub spec fn scores(all: [SiteWork], site: Name, disease: Name, variety: Name) -> Bool {
  any work in all {
    work.site == site
      and work.scores.any(scoring => scoring.disease == disease and scoring.candidates.has(variety))
  }
}
