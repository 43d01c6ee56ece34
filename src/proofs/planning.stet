// Carries what's known of each candidate's work over to the sites' work.
part of planning

spec fn is_work_for(
  criteria: Criteria,
  plots: [Plot],
  standing_trials: [StandingTrial],
  one: Assessment,
  work: CandidateWork,
) -> Bool {
  work.variety == one.variety
    and work.verdict == one.verdict
    and work.is_possible(criteria, standing_trials, one)
    and if work.aim is :aims(goal) {
      work.reaches(criteria, one, goal)
        and work.screens(criteria, plots.filter(plot => plot.variety == one.variety))
    }
}

spec fn can_be_done(
  criteria: Criteria,
  plots: [Plot],
  fields: Fields,
  work: CandidateWork,
) -> Bool {
  can_be_cut = every _, cut in work.cuts {
    stands(criteria, plots, cut.trial, work.variety)
      and standing_references(criteria, plots, cut.trial).size >= criteria.evidence.references
  }

  can_be_cut and every scoring in work.scorings {
    work.planted.has(scoring.site) or any trial: Trial {
      trial.site == scoring.site
        and fields.lists(trial)
        and stands(criteria, plots, trial, work.variety)
    }
  }
}

spec fn holds_just(new_trials: NewTrials, candidates: [CandidateWork]) -> Bool {
  every site: Name {
    every name: Name {
      new_trials.holds(site, name)
        == candidates.any(work => work.variety == name and work.planted.has(site))
    }
  }
}

spec fn involves_only(criteria: Criteria, candidates: [CandidateWork], work: SiteWork) -> Bool {
  every name: Name {
    if involves(work, name) {
      criteria.references.has(name) or candidates.any(one => one.variety == name)
    }
  }
}

proof fn sites_keep_promises(
  criteria: Criteria,
  plots: [Plot],
  fields: Fields,
  served: [Assessment],
  standing_trials: [StandingTrial],
  new_trials: NewTrials,
  candidates: [CandidateWork],
  sites: [SiteWork],
) {
  require every found in standing_trials { standing.is_accurate(criteria, plots, fields, found) }
  require new_trials.is_for(criteria, fields), holds_just(new_trials, candidates)
  require candidates.size == served.size
  require every i in 0..served.size {
    is_work_for(criteria, plots, standing_trials, served[i], candidates[i])
  }

  require every work in sites {
    site_work.is_gathered(standing_trials, new_trials, candidates, work)
  }

  require every site in criteria.all_sites() {
    every work in candidates {
      site_work.includes(criteria, standing_trials, new_trials, sites, work, site)
    }
  }

  claim every i in 0..served.size {
    is_planned(criteria, plots, sites, served[i], candidates[i])
  } by {
    sites_give_evidence(
      criteria,
      plots,
      fields,
      standing_trials,
      new_trials,
      candidates,
      sites,
      served[i],
      candidates[i],
    )
  }

  claim every work in sites {
    has_references(criteria, plots, fields, work)
      and scores_only_what_grows(criteria, plots, fields, work)
      and involves_only(criteria, candidates, work)
  } by {
    site_keeps_promises(criteria, plots, fields, standing_trials, new_trials, candidates, work)
  }
}

proof fn site_keeps_promises(
  criteria: Criteria,
  plots: [Plot],
  fields: Fields,
  standing_trials: [StandingTrial],
  new_trials: NewTrials,
  candidates: [CandidateWork],
  work: SiteWork,
) {
  require every found in standing_trials { standing.is_accurate(criteria, plots, fields, found) }
  require new_trials.is_for(criteria, fields), holds_just(new_trials, candidates)
  require every one in candidates { can_be_done(criteria, plots, fields, one) }
  require site_work.is_gathered(standing_trials, new_trials, candidates, work)
  claim has_references(criteria, plots, fields, work)
  claim scores_only_what_grows(criteria, plots, fields, work)
  claim involves_only(criteria, candidates, work)

  prove every cut in work.cuts {
    every found in standing_trials {
      if site_work.is_asked_for(work.site, found, candidates, cut) {
        promises.can_be_cut(
          criteria,
          plots,
          fields,
          Trial { site: work.site, name: cut.trial },
          cut,
        )
      }
    }
  } by {
    prove if site_work.is_asked_for(work.site, found, candidates, cut) {
      cut.candidates.has(cut.candidates[0])
    }
  }
}

proof fn sites_give_evidence(
  criteria: Criteria,
  plots: [Plot],
  fields: Fields,
  standing_trials: [StandingTrial],
  new_trials: NewTrials,
  candidates: [CandidateWork],
  all: [SiteWork],
  one: Assessment,
  work: CandidateWork,
) {
  require every found in standing_trials { standing.is_accurate(criteria, plots, fields, found) }
  require holds_just(new_trials, candidates), candidates.has(work)
  require is_work_for(criteria, plots, standing_trials, one, work)
  require every site in criteria.all_sites() {
    site_work.includes(criteria, standing_trials, new_trials, all, work, site)
  }

  claim is_planned(criteria, plots, all, one, work)

  prove every site in work.planted { new_trials.holds(site, work.variety) }

  if work.aim is :aims(goal) {
    prove every bar in criteria.bars {
      goal.has_sites(
        criteria,
        site => promises.will_be_complete(criteria, plots, all, one, site, bar.trait),
      )
    } by {
      prove every site in criteria.all_sites() {
        if work.secures(one, site, bar.trait) {
          promises.will_be_complete(criteria, plots, all, one, site, bar.trait)
        }
      } by {
        secured_site_is_completed(
          criteria, plots, fields, standing_trials, new_trials, all, one, work, site, bar,
        )
      }

      goals.more_sites_do_too(
        criteria,
        goal,
        site => work.secures(one, site, bar.trait),
        site => promises.will_be_complete(criteria, plots, all, one, site, bar.trait),
      )
    }

    own = plots.filter(plot => plot.variety == one.variety)
    prove every disease in criteria.diseases {
      criteria.all_sites()
          .count(site => promises.will_be_scored(plots, all, one.variety, site, disease.name))
        >= criteria.evidence.disease_sites
    } by {
      counting.count_grows(
        criteria.all_sites(),
        site => work.scores(own, site, disease.name),
        site => promises.will_be_scored(plots, all, one.variety, site, disease.name),
      )
    }
  }
}

proof fn secured_site_is_completed(
  criteria: Criteria,
  plots: [Plot],
  fields: Fields,
  standing_trials: [StandingTrial],
  new_trials: NewTrials,
  all: [SiteWork],
  one: Assessment,
  work: CandidateWork,
  site: Name,
  bar: Bar,
) {
  require every found in standing_trials { standing.is_accurate(criteria, plots, fields, found) }
  require work.variety == one.variety, work.is_possible(criteria, standing_trials, one)
  require if work.planted.has(site) { new_trials.holds(site, work.variety) }
  require site_work.includes(criteria, standing_trials, new_trials, all, work, site)
  require criteria.bars.has(bar)
  claim if work.secures(one, site, bar.trait) {
    promises.will_be_complete(criteria, plots, all, one, site, bar.trait)
  }
}

proof fn nothing_set_aside_stands(
  criteria: Criteria,
  counted: [Plot],
  fields: Fields,
  work: SiteWork,
) {
  require every plot in counted { not criteria.sets_aside(plot.trial) }
  require has_references(criteria, counted, fields, work),
    scores_only_what_grows(criteria, counted, fields, work)
  claim avoids_set_aside(criteria, fields, work)

  // A trial that's set aside has no plots that count, so nothing stands in it.
  prove every trial: Trial {
    every name: Name {
      if stands(criteria, counted, trial, name) { not criteria.sets_aside(trial) }
    }
  }
}
