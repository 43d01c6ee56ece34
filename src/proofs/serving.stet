// Carries what's known of a candidate's footing and plantings over to its work.
part of serving

spec fn fits(
  criteria: Criteria,
  one: Assessment,
  footing: Footing,
  planted: Set<Name>,
  goal: Goal,
) -> Bool {
  is_met = every bar in criteria.bars {
    goal.has_sites(criteria, site => is_complete_at(one.sites, site, bar.trait))
  }

  goal.is_in(criteria)
    and (is_met or planting.reaches(criteria, footing, planted, goal))
    and every disease in criteria.diseases {
      planting.covers(criteria, footing, planted, disease.name)
    }
}

spec fn lacks_scores(criteria: Criteria, footing: Footing, disease: Name) -> Bool {
  all_sites(criteria).count(site => footing.has_score(site, disease))
    < criteria.evidence.disease_sites
}

spec fn scores_what_is_short(
  criteria: Criteria,
  footing: Footing,
  planted: Set<Name>,
  scorings: Set<Scoring>,
) -> Bool {
  every disease in criteria.diseases {
    every site in all_sites(criteria) {
      if lacks_scores(criteria, footing, disease.name)
          and planting.is_covered(footing, planted, site, disease.name) {
        footing.has_score(site, disease.name)
          or scorings.has(Scoring { site, disease: disease.name })
      }
    }
  }
}

spec fn scores_all(
  criteria: Criteria,
  footing: Footing,
  sites: [Name],
  disease: Name,
  scorings: Set<Scoring>,
) -> Bool {
  not lacks_scores(criteria, footing, disease) or every site in sites {
    footing.has_score(site, disease) or scorings.has(Scoring { site, disease })
  }
}

proof fn aim_is_reached(
  criteria: Criteria,
  one: Assessment,
  footing: Footing,
  work: CandidateWork,
  goal: Goal,
) {
  require fits(criteria, one, footing, work.planted, goal), identical(work.cuts, footing.cuts)
  require every site in footing.complete {
    every bar in criteria.bars { is_complete_at(one.sites, site, bar.trait) }
  }

  claim work.reaches(criteria, one, goal)

  prove every bar in criteria.bars {
    goal.has_sites(criteria, site => work.secures(one, site, bar.trait))
  } by {
    if planting.reaches(criteria, footing, work.planted, goal) {
      // Its secured sites are enough.
      goals.more_sites_do_too(
        criteria,
        goal,
        site => planting.is_secured(footing, work.planted, site),
        site => work.secures(one, site, bar.trait),
      )
    } else {
      // Its complete sites were already enough.
      goals.more_sites_do_too(
        criteria,
        goal,
        site => is_complete_at(one.sites, site, bar.trait),
        site => work.secures(one, site, bar.trait),
      )
    }
  }
}

proof fn diseases_are_screened(
  criteria: Criteria,
  own: [Plot],
  footing: Footing,
  work: CandidateWork,
) {
  require every disease in criteria.diseases {
    planting.covers(criteria, footing, work.planted, disease.name)
  }

  require scores_what_is_short(criteria, footing, work.planted, work.scorings)
  require every scoring in footing.scored { was_scored(own, scoring.site, scoring.disease) }
  claim work.screens(criteria, own)

  prove every disease in criteria.diseases {
    all_sites(criteria).count(site => work.scores(own, site, disease.name))
      >= criteria.evidence.disease_sites
  } by {
    if lacks_scores(criteria, footing, disease.name) {
      counting.count_grows(
        all_sites(criteria),
        site => planting.is_covered(footing, work.planted, site, disease.name),
        site => work.scores(own, site, disease.name),
      )
    } else {
      counting.count_grows(
        all_sites(criteria),
        site => footing.has_score(site, disease.name),
        site => work.scores(own, site, disease.name),
      )
    }
  }
}
