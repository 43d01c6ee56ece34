// Carries what's known of each candidate's work over to the sites' work.
part of planning

spec fn has_real_cuts(criteria: Criteria, plots: [Plot], work: CandidateWork) -> Bool {
  every _, cut in work.cuts {
    stands(criteria, plots, cut.trial, work.variety)
      and standing_references(criteria, plots, cut.trial).size >= criteria.evidence.references
  }
}

spec fn holds_just(new_trials: NewTrials, candidates: [CandidateWork]) -> Bool {
  every site: Name {
    every name: Name {
      new_trials.holds(site, name)
        == candidates.any(work => work.variety == name and work.planted.has(site))
    }
  }
}

spec fn involves_only(criteria: Criteria, candidates: [CandidateWork], work: SiteWork) -> Bool {
  every name: Name {
    if involves(work, name) {
      criteria.references.has(name) or candidates.any(one => one.variety == name)
    }
  }
}

proof fn site_keeps_promises(
  criteria: Criteria,
  plots: [Plot],
  fields: Fields,
  standing_trials: [StandingTrial],
  new_trials: NewTrials,
  candidates: [CandidateWork],
  work: SiteWork,
) {
  require every found in standing_trials { standing.is_accurate(criteria, plots, fields, found) }
  require new_trials.is_for(criteria, fields), holds_just(new_trials, candidates)
  require every one in candidates { has_real_cuts(criteria, plots, one) }
  require site_work.is_gathered(standing_trials, new_trials, candidates, work)
  claim has_references(criteria, plots, fields, work)
  claim involves_only(criteria, candidates, work)

  prove every cut in work.cuts {
    every found in standing_trials {
      if site_work.is_asked_for(work.site, found, candidates, cut) {
        promises.can_be_cut(
          criteria,
          plots,
          fields,
          Trial { site: work.site, name: cut.trial },
          cut,
        )
      }
    }
  } by {
    prove if site_work.is_asked_for(work.site, found, candidates, cut) {
      cut.candidates.has(cut.candidates[0])
    }
  }

  prove every cut in work.cuts {
    every name in cut.references { criteria.references.has(name) }
  }

  prove every name in work.planted {
    criteria.references.has(name) or new_trials.holds(work.site, name)
  }
}
