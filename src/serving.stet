// Plans the work for one candidate, in the room that those before it have left.
import ./advancement { Assessment }
import ./criteria { Criteria }
import ./cuts { Cut }
import ./decision { Verdict }
import ./footing { Footing, Scoring }
import ./goals { Goal }
import ./new_trials { NewTrials }
import ./planting
import ./plots { Name }

pub type Aim = aims(Goal) | waits | no_goal

pub data CandidateWork {
  variety: Name,
  verdict: Verdict,
  aim: Aim,
  cuts: Map<Name, Cut>,  // By site.
  planted: Set<Name>,    // The sites.
  scorings: Set<Scoring>,
}

pub fn serve(
  criteria: Criteria,
  trials: NewTrials,
  one: Assessment,
  footing: Footing,
) -> CandidateWork {
  claim result.variety == one.variety and result.verdict == one.verdict
  claim identical(result.cuts, footing.cuts)
  claim every site in result.planted { trials.has_room(site) }

  (aim, planted) = first_that_fits(criteria, trials, one, footing)
  scorings =
    criteria.diseases.flat_map(disease => scorings_for(criteria, footing, planted, disease.name))

  CandidateWork {
    variety: one.variety,
    verdict: one.verdict,
    aim,
    cuts: footing.cuts,
    planted,
    scorings: Set.of(scorings),
  }
}

// Returns the aim, and the sites to plant for it.
fn first_that_fits(
  criteria: Criteria,
  trials: NewTrials,
  one: Assessment,
  footing: Footing,
) -> (Aim, Set<Name>) {
  claim every site in result.1 { trials.has_room(site) }

  options = goals.list(criteria, one)
  for goal in options {
    is_met = goal.is_met(criteria, one.sites)
    if planting.choose(criteria, trials, footing, goal, is_met) is some(planted) {
      return (:aims(goal), planted)
    }
  }

  (if options.is_empty() { :no_goal } else { :waits }, Set())
}

fn scorings_for(
  criteria: Criteria,
  footing: Footing,
  planted: Set<Name>,
  disease: Name,
) -> List<Scoring> {
  sites = criteria.sites()
  if sites.count(site => footing.has_score(site, disease)) >= criteria.evidence.disease_sites {
    return []
  }

  sites
    .filter(site => footing.standing.has(site) or planted.has(site))
    .filter(site => not footing.has_score(site, disease))
    .map(site => Scoring { site, disease })
}
