// The library's entry point for next season's field work. The steps are in plan/.
//
// Once for the whole plan:
//   standing        finds the varieties that are still alive in the trials that can be cut again
//   new_trials      keeps track of each site's room, as candidates are planted
// Then for each candidate, best first, candidate_work puts these together:
//   cuts            chooses the standing trials to cut again for it
//   head_start      is what it has without any planting: complete sites, those cuts, and scores
//   goals           lists what it may aim for
//   site_choice     chooses where to plant it for one goal
// At the end:
//   site_work       gathers the candidates' work into each site's
//
// promises has the terms of this module's claims.
import ./advancement { Assessment }
import ./counting
import ./criteria { Bar, Criteria }
import ./fields { Fields }
import ./plan/candidate_work { CandidateWork }
import ./plan/cuts
import ./plan/goals
import ./plan/new_trials { NewTrials }
import ./plan/promises {
  avoids_set_aside, fits_room, has_references, involves, scores_only_what_grows, will_have_evidence,
}
import ./plan/site_work { SiteWork }
import ./plan/standing { StandingTrial, standing_references, stands }
import ./plots { Name, Plot, Trial }

part proofs/planning

pub data Plan {
  sites: List<SiteWork>,            // Those that have work, in the order of the criteria.
  candidates: List<CandidateWork>,  // In the order of the verdicts.
}

// Serves the retests and regional advances, best first. It fails as `evaluate` does, or with a
// `BadField`.
pub fn plan(criteria: Criteria, plots: [Plot], fields: Fields) -> Plan {
  spec counted = criteria.counted(plots)

  // No site gets more than its room, even by being listed twice.
  claim if succeeds {
    fields.sites.all_distinct(field => field.name)
      and result.sites.all_distinct(work => work.site)
      and every work in result.sites { fits_room(fields, work) }
  }

  // Nothing is cut or planted without enough references beside it.
  claim if succeeds {
    every work in result.sites { has_references(criteria, counted, fields, work) }
  }

  claim if succeeds {
    every work in result.sites { scores_only_what_grows(criteria, counted, fields, work) }
  }

  // Nothing is cut or scored in a trial that's set aside.
  claim if succeeds {
    every work in result.sites { avoids_set_aside(criteria, fields, work) }
  } by {
    // This step makes the proof quicker and steadier.
    nothing_set_aside_stands(criteria, counted, fields, work)
  }

  // Once the plan is carried out, every candidate that aims has the evidence that its goal needs.
  claim if succeeds and advancement.evaluate(criteria, plots) returns assessments {
    every work in result.candidates {
      any one in assessments { is_planned(criteria, counted, result.sites, one, work) }
    }
  }

  // Just the retests and regional advances are served.
  claim if succeeds and advancement.evaluate(criteria, plots) returns assessments {
    every one in assessments {
      result.candidates.any(work => work.variety == one.variety)
        == (one.verdict is :retest | :advance_for(_))
    }
  }

  // A dropped candidate gets no work, and nor does one that has advanced widely.
  claim if succeeds and advancement.evaluate(criteria, plots) returns assessments {
    every one in assessments {
      if one.verdict is :drop(_) | :advance_widely {
        every work in result.sites { not involves(work, one.variety) }
      }
    }
  }

  assessments = advancement.evaluate(criteria, plots)
  fields.check_names(criteria, plots)

  plan_in_order(criteria, criteria.split(plots).counted, fields, to_serve(criteria, assessments))
}

spec fn is_planned(
  criteria: Criteria,
  plots: [Plot],
  all: [SiteWork],
  one: Assessment,
  work: CandidateWork,
) -> Bool {
  work.variety == one.variety
    and work.verdict == one.verdict
    and if work.aim is :aims(goal) { will_have_evidence(criteria, plots, all, one, goal) }
}

fn to_serve(criteria: Criteria, assessments: [Assessment]) -> List<Assessment> {
  claim every one in result { assessments.has(one) and is_served(one) }
  claim every one in assessments { not is_served(one) or result.has(one) }

  advancement.ranked(criteria, assessments).filter(is_served)
}

fn is_served(one: Assessment) -> Bool { one.verdict is :retest | :advance_for(_) }

// `plots` is those that count, so a candidate may have none.
fn plan_in_order(criteria: Criteria, plots: [Plot], fields: Fields, served: [Assessment]) -> Plan {
  proved require every one in served {
    every found in one.sites.results { criteria.has_site(found.site) }
  }

  claim if criteria.lists_each_once() { result.sites.all_distinct(work => work.site) }
  claim every work in result.sites { fits_room(fields, work) }
  claim every work in result.sites { has_references(criteria, plots, fields, work) }
  claim every work in result.sites { scores_only_what_grows(criteria, plots, fields, work) }
  claim every work in result.candidates {
    any one in served { is_planned(criteria, plots, result.sites, one, work) }
  }

  claim every name: Name {
    result.candidates.any(work => work.variety == name) == served.any(one => one.variety == name)
  }

  claim every work in result.sites { involves_only(criteria, result.candidates, work) }

  standing_trials = standing.find(criteria, plots, fields)
  by_variety = plots.group_by(plot => plot.variety)
  var new_trials = NewTrials(criteria, fields), candidates = List<CandidateWork>()
  for at, one in served {
    invariant new_trials.is_for(criteria, fields) and candidates.size == at
    invariant every i in 0..at {
      is_work_for(criteria, plots, standing_trials, served[i], candidates[i])
    }

    invariant holds_just(new_trials, candidates)

    own = by_variety.get(one.variety) else []
    work = candidate_work.serve(criteria, standing_trials, new_trials, one, own)
    new_trials.plant(one.variety, work.planted)
    candidates.push(work)
  }

  sites = site_work.gather(criteria, standing_trials, new_trials, candidates)
  proof sites_keep_promises(
    criteria, plots, fields, served, standing_trials, new_trials, candidates, sites,
  )
  Plan { sites, candidates }
}
