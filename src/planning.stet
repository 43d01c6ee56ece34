// The library's entry point for next season's field work.
import ./advancement
import ./criteria { Criteria }
import ./fields { Fields }
import ./footing { Footing }
import ./new_trials { NewTrials }
import ./plots { Plot }
import ./serving { CandidateWork }
import ./site_work { SiteWork }
import ./standing

pub data Plan {
  sites: List<SiteWork>,            // Those that have work, in the order of the criteria.
  candidates: List<CandidateWork>,  // In the order of the verdicts.
}

// Serves the retests and regional advances, best first. It fails as `evaluate` does, or with a
// `BadField`.
pub fn plan(criteria: Criteria, plots: [Plot], fields: Fields) -> Plan {
  assessments = advancement.evaluate(criteria, plots)
  fields.check_names(criteria, plots)

  standing_trials = standing.find(criteria, plots, fields)
  by_variety = plots.group_by(plot => plot.variety)
  var new_trials = NewTrials(criteria, fields), candidates = List<CandidateWork>()
  for one in advancement.ranked(criteria, assessments) {
    if one.verdict is not :retest | :advance_for(_) { continue }
    own = by_variety.get(one.variety) else panic("every candidate has a plot")
    work = serving.serve(criteria, new_trials, one, Footing(criteria, standing_trials, one, own))
    for site in work.planted { new_trials.plant(one.variety, site) }
    candidates.push(work)
  }

  Plan { sites: site_work.gather(criteria, standing_trials, new_trials, candidates), candidates }
}
