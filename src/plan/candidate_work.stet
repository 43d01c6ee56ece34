// Plans the work for one candidate, in the room that those before it have left.
import ../advancement { Assessment }
import ../counting
import ../criteria { Criteria }
import ../decision { Verdict }
import ../measures { Trait }
import ../plots { Name, Plot }
import ./cuts { CutRequest }
import ./goals { Goal, is_complete_at }
import ./head_start { HeadStart, DiseaseSite, stands_at, was_scored }
import ./new_trials { NewTrials }
import ./site_choice
import ./standing { StandingTrial }

part proofs/candidate_work

pub type Aim = aims(Goal) | waits | no_goal

pub data CandidateWork {
  variety: Name,
  verdict: Verdict,
  aim: Aim,
  cuts: Map<Name, CutRequest>,  // By site.
  planted: Set<Name>,           // The sites.
  scorings: Set<DiseaseSite>,
}

// `own` is all of the candidate's plots.
pub fn serve(
  criteria: Criteria,
  standing_trials: [StandingTrial],
  new_trials: NewTrials,
  one: Assessment,
  own: [Plot],
) -> CandidateWork {
  proved require every found in one.sites.results { criteria.has_site(found.site) }
  claim result.variety == one.variety and result.verdict == one.verdict
  claim every site in result.planted { new_trials.has_room(site) }
  claim result.is_possible(criteria, standing_trials, one)
  claim if result.aim is :aims(goal) { result.reaches(criteria, one, goal) }
  claim if result.aim is :aims(_) { result.screens(criteria, own) }

  head_start = HeadStart(criteria, standing_trials, one, own)
  (aim, planted) = first_that_fits(criteria, new_trials, one, head_start)
  spec before = head_start
  work = CandidateWork {
    variety: one.variety,
    verdict: one.verdict,
    aim,
    cuts: head_start.cuts,
    planted,
    scorings: scorings_for(criteria, head_start, planted),
  }

  proof if work.aim is :aims(goal) { aim_is_reached(criteria, one, before, work, goal) }
  proof if work.aim is :aims(_) { diseases_are_screened(criteria, own, before, work) }
  work
}

// Returns the aim, and the sites to plant for it.
fn first_that_fits(
  criteria: Criteria,
  trials: NewTrials,
  one: Assessment,
  head_start: HeadStart,
) -> (Aim, Set<Name>) {
  proved require every found in one.sites.results { criteria.has_site(found.site) }
  claim every site in result.1 { trials.has_room(site) }
  claim if result.0 is :aims(goal) { fits(criteria, one, head_start, result.1, goal) }

  options = goals.list(criteria, one)
  for goal in options {
    is_met = goal.is_met(criteria, one.sites)
    if site_choice.choose(criteria, trials, head_start, goal, is_met) is some(planted) {
      return (:aims(goal), planted)
    }
  }

  (if options.is_empty() { :no_goal } else { :waits }, Set())
}

fn scorings_for(criteria: Criteria, head_start: HeadStart, planted: Set<Name>) -> Set<DiseaseSite> {
  claim every scoring in result {
    head_start.standing.has(scoring.site) or planted.has(scoring.site)
  }

  claim scores_what_is_short(criteria, head_start, planted, result)

  growing = criteria.sites().filter(site => head_start.standing.has(site) or planted.has(site))
  var scorings = Set<DiseaseSite>()
  for at, disease in criteria.diseases {
    invariant every i in 0..at {
      scores_all(criteria, head_start, growing, criteria.diseases[i].name, scorings)
    }

    if not is_short(criteria, head_start, disease.name) { continue }
    spec earlier = scorings
    for done, site in growing {
      invariant every scoring in earlier { scorings.has(scoring) }
      invariant scores_all(criteria, head_start, growing[..done], disease.name, scorings)

      if not head_start.has_score(site, disease.name) {
        scorings.add(DiseaseSite { site, disease: disease.name })
      }
    }
  }

  scorings
}

fn is_short(criteria: Criteria, head_start: HeadStart, disease: Name) -> Bool {
  claim result == lacks_scores(criteria, head_start, disease)

  criteria.sites().count(site => head_start.has_score(site, disease))
    < criteria.evidence.disease_sites
}

// Each cut is of a trial where it stands beside enough references, and completes that site. It's
// scored only where it grows.
pub spec fn CandidateWork.is_possible(
  self,
  criteria: Criteria,
  trials: [StandingTrial],
  one: Assessment,
) -> Bool {
  can_be_cut = every site, cut in @cuts {
    cut.trial.site == site
      and cuts.suffices(criteria, one, cut)
      and trials.any(found => cuts.allows(criteria, found, one, cut))
  }

  can_be_cut and every scoring in @scorings {
    @planted.has(scoring.site) or stands_at(trials, @variety, scoring.site)
  }
}

pub spec fn CandidateWork.reaches(self, criteria: Criteria, one: Assessment, goal: Goal) -> Bool {
  goal.is_in(criteria) and every bar in criteria.bars {
    goal.has_sites(criteria, site => @secures(one, site, bar.trait))
  }
}

pub spec fn CandidateWork.secures(self, one: Assessment, site: Name, trait: Trait) -> Bool {
  is_complete_at(one.sites, site, trait) or @cuts.has(site) or @planted.has(site)
}

pub spec fn CandidateWork.screens(self, criteria: Criteria, own: [Plot]) -> Bool {
  every disease in criteria.diseases {
    criteria.all_sites().count(site => @scores(own, site, disease.name))
      >= criteria.evidence.disease_sites
  }
}

pub spec fn CandidateWork.scores(self, own: [Plot], site: Name, disease: Name) -> Bool {
  was_scored(own, site, disease) or @scorings.has(DiseaseSite { site, disease })
}
