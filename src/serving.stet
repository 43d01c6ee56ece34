// Plans the work for one candidate, in the room that those before it have left.
import ./advancement { Assessment }
import ./counting
import ./criteria { Criteria }
import ./cuts { Cut }
import ./decision { Verdict }
import ./evidence { all_sites }
import ./footing { Footing, Scoring, stands_at, was_scored }
import ./goals { Goal, is_complete_at }
import ./measures { Trait }
import ./new_trials { NewTrials }
import ./planting
import ./plots { Name, Plot }
import ./standing { StandingTrial }

part proofs/serving

pub type Aim = aims(Goal) | waits | no_goal

pub data CandidateWork {
  variety: Name,
  verdict: Verdict,
  aim: Aim,
  cuts: Map<Name, Cut>,  // By site.
  planted: Set<Name>,    // The sites.
  scorings: Set<Scoring>,
}

// `own` is all of the candidate's plots.
pub fn serve(
  criteria: Criteria,
  standing_trials: [StandingTrial],
  new_trials: NewTrials,
  one: Assessment,
  own: [Plot],
) -> CandidateWork {
  proved require every found in one.sites.results { criteria.has_site(found.site) }
  claim result.variety == one.variety and result.verdict == one.verdict
  claim every site in result.planted { new_trials.has_room(site) }
  claim result.is_possible(criteria, standing_trials, one)
  claim if result.aim is :aims(goal) { result.reaches(criteria, one, goal) }
  claim if result.aim is :aims(_) { result.screens(criteria, own) }

  footing = Footing(criteria, standing_trials, one, own)
  (aim, planted) = first_that_fits(criteria, new_trials, one, footing)
  spec before = footing
  work = CandidateWork {
    variety: one.variety,
    verdict: one.verdict,
    aim,
    cuts: footing.cuts,
    planted,
    scorings: scorings_for(criteria, footing, planted),
  }

  proof if work.aim is :aims(goal) { aim_is_reached(criteria, one, before, work, goal) }
  proof if work.aim is :aims(_) { diseases_are_screened(criteria, own, before, work) }
  work
}

// Returns the aim, and the sites to plant for it.
fn first_that_fits(
  criteria: Criteria,
  trials: NewTrials,
  one: Assessment,
  footing: Footing,
) -> (Aim, Set<Name>) {
  proved require every found in one.sites.results { criteria.has_site(found.site) }
  claim every site in result.1 { trials.has_room(site) }
  claim if result.0 is :aims(goal) { fits(criteria, one, footing, result.1, goal) }

  options = goals.list(criteria, one)
  for goal in options {
    is_met = goal.is_met(criteria, one.sites)
    if planting.choose(criteria, trials, footing, goal, is_met) is some(planted) {
      return (:aims(goal), planted)
    }
  }

  (if options.is_empty() { :no_goal } else { :waits }, Set())
}

fn scorings_for(criteria: Criteria, footing: Footing, planted: Set<Name>) -> Set<Scoring> {
  claim every scoring in result {
    footing.standing.has(scoring.site) or planted.has(scoring.site)
  }

  claim scores_what_is_short(criteria, footing, planted, result)

  growing = criteria.sites().filter(site => footing.standing.has(site) or planted.has(site))
  var scorings = Set<Scoring>()
  for at, disease in criteria.diseases {
    invariant every i in 0..at {
      scores_all(criteria, footing, growing, criteria.diseases[i].name, scorings)
    }

    if not is_short(criteria, footing, disease.name) { continue }
    spec earlier = scorings
    for done, site in growing {
      invariant every scoring in earlier { scorings.has(scoring) }
      invariant scores_all(criteria, footing, growing[..done], disease.name, scorings)

      if not footing.has_score(site, disease.name) {
        scorings.add(Scoring { site, disease: disease.name })
      }
    }
  }

  scorings
}

fn is_short(criteria: Criteria, footing: Footing, disease: Name) -> Bool {
  claim result == lacks_scores(criteria, footing, disease)

  criteria.sites().count(site => footing.has_score(site, disease)) < criteria.evidence.disease_sites
}

// Each cut is of a trial where it stands beside enough references, and completes that site. It's
// scored only where it grows.
pub spec fn CandidateWork.is_possible(
  self,
  criteria: Criteria,
  trials: [StandingTrial],
  one: Assessment,
) -> Bool {
  can_be_cut = every site, cut in @cuts {
    cut.trial.site == site
      and cuts.suffices(criteria, one, cut)
      and trials.any(found => cuts.allows(criteria, found, one, cut))
  }

  can_be_cut and every scoring in @scorings {
    @planted.has(scoring.site) or stands_at(trials, @variety, scoring.site)
  }
}

pub spec fn CandidateWork.reaches(self, criteria: Criteria, one: Assessment, goal: Goal) -> Bool {
  goal.is_in(criteria) and every bar in criteria.bars {
    goal.has_sites(criteria, site => @secures(one, site, bar.trait))
  }
}

pub spec fn CandidateWork.secures(self, one: Assessment, site: Name, trait: Trait) -> Bool {
  is_complete_at(one.sites, site, trait) or @cuts.has(site) or @planted.has(site)
}

pub spec fn CandidateWork.screens(self, criteria: Criteria, own: [Plot]) -> Bool {
  every disease in criteria.diseases {
    all_sites(criteria).count(site => @scores(own, site, disease.name))
      >= criteria.evidence.disease_sites
  }
}

pub spec fn CandidateWork.scores(self, own: [Plot], site: Name, disease: Name) -> Bool {
  was_scored(own, site, disease) or @scorings.has(Scoring { site, disease })
}
