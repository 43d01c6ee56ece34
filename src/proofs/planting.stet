// Shows that planting at more sites undoes nothing.
part of planting

proof fn more_sites_lose_nothing(
  criteria: Criteria,
  footing: Footing,
  goal: Goal,
  before: Set<Name>,
  after: Set<Name>,
) {
  require every site in before { after.has(site) }
  claim if spans(criteria, footing, before) { spans(criteria, footing, after) } by {
    counting.count_grows(
      criteria.regions,
      region => region.sites.any(site => is_secured(footing, before, site)),
      region => region.sites.any(site => is_secured(footing, after, site)),
    )
  }

  claim if goal.is_in(criteria) and reaches(criteria, footing, before, goal) {
    reaches(criteria, footing, after, goal)
  } by {
    goals.more_sites_do_too(
      criteria,
      goal,
      site => is_secured(footing, before, site),
      site => is_secured(footing, after, site),
    )
  }

  claim every disease: Name {
    if covers(criteria, footing, before, disease) { covers(criteria, footing, after, disease) }
  } by {
    counting.count_grows(
      all_sites(criteria),
      site => is_covered(footing, before, site, disease),
      site => is_covered(footing, after, site, disease),
    )
  }
}
