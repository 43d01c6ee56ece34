// Carries what's known of a candidate's head start and plantings over to its work.
part of candidate_work

spec fn fits(
  criteria: Criteria,
  one: Assessment,
  head_start: HeadStart,
  planted: Set<Name>,
  goal: Goal,
) -> Bool {
  is_met = every bar in criteria.bars {
    goal.has_sites(criteria, site => is_complete_at(one.sites, site, bar.trait))
  }

  goal.is_in(criteria)
    and (is_met or site_choice.reaches(criteria, head_start, planted, goal))
    and every disease in criteria.diseases {
      site_choice.covers(criteria, head_start, planted, disease.name)
    }
}

spec fn lacks_scores(criteria: Criteria, head_start: HeadStart, disease: Name) -> Bool {
  criteria.all_sites().count(site => head_start.has_score(site, disease))
    < criteria.evidence.disease_sites
}

spec fn scores_what_is_short(
  criteria: Criteria,
  head_start: HeadStart,
  planted: Set<Name>,
  scorings: Set<DiseaseSite>,
) -> Bool {
  every disease in criteria.diseases {
    every site in criteria.all_sites() {
      if lacks_scores(criteria, head_start, disease.name)
          and site_choice.is_covered(head_start, planted, site, disease.name) {
        head_start.has_score(site, disease.name)
          or scorings.has(DiseaseSite { site, disease: disease.name })
      }
    }
  }
}

spec fn scores_all(
  criteria: Criteria,
  head_start: HeadStart,
  sites: [Name],
  disease: Name,
  scorings: Set<DiseaseSite>,
) -> Bool {
  not lacks_scores(criteria, head_start, disease) or every site in sites {
    head_start.has_score(site, disease) or scorings.has(DiseaseSite { site, disease })
  }
}

proof fn aim_is_reached(
  criteria: Criteria,
  one: Assessment,
  head_start: HeadStart,
  work: CandidateWork,
  goal: Goal,
) {
  require fits(criteria, one, head_start, work.planted, goal), identical(work.cuts, head_start.cuts)
  require every site in head_start.complete {
    every bar in criteria.bars { is_complete_at(one.sites, site, bar.trait) }
  }

  claim work.reaches(criteria, one, goal)

  prove every bar in criteria.bars {
    goal.has_sites(criteria, site => work.secures(one, site, bar.trait))
  } by {
    if site_choice.reaches(criteria, head_start, work.planted, goal) {
      // Its secured sites are enough.
      goals.more_sites_do_too(
        criteria,
        goal,
        site => site_choice.is_secured(head_start, work.planted, site),
        site => work.secures(one, site, bar.trait),
      )
    } else {
      // Its complete sites were already enough.
      goals.more_sites_do_too(
        criteria,
        goal,
        site => is_complete_at(one.sites, site, bar.trait),
        site => work.secures(one, site, bar.trait),
      )
    }
  }
}

proof fn diseases_are_screened(
  criteria: Criteria,
  own: [Plot],
  head_start: HeadStart,
  work: CandidateWork,
) {
  require every disease in criteria.diseases {
    site_choice.covers(criteria, head_start, work.planted, disease.name)
  }

  require scores_what_is_short(criteria, head_start, work.planted, work.scorings)
  require every scoring in head_start.scored { was_scored(own, scoring.site, scoring.disease) }
  claim work.screens(criteria, own)

  prove every disease in criteria.diseases {
    criteria.all_sites().count(site => work.scores(own, site, disease.name))
      >= criteria.evidence.disease_sites
  } by {
    if lacks_scores(criteria, head_start, disease.name) {
      counting.count_grows(
        criteria.all_sites(),
        site => site_choice.is_covered(head_start, work.planted, site, disease.name),
        site => work.scores(own, site, disease.name),
      )
    } else {
      counting.count_grows(
        criteria.all_sites(),
        site => head_start.has_score(site, disease.name),
        site => work.scores(own, site, disease.name),
      )
    }
  }
}
