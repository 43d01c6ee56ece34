// Shows that planting at more sites undoes nothing.
part of site_choice

proof fn more_sites_lose_nothing(
  criteria: Criteria,
  head_start: HeadStart,
  goal: Goal,
  before: Set<Name>,
  after: Set<Name>,
) {
  require every site in before { after.has(site) }
  claim if spans(criteria, head_start, before) { spans(criteria, head_start, after) } by {
    counting.count_grows(
      criteria.regions,
      region => region.sites.any(site => is_secured(head_start, before, site)),
      region => region.sites.any(site => is_secured(head_start, after, site)),
    )
  }

  claim if goal.is_in(criteria) and reaches(criteria, head_start, before, goal) {
    reaches(criteria, head_start, after, goal)
  } by {
    goals.more_sites_do_too(
      criteria,
      goal,
      site => is_secured(head_start, before, site),
      site => is_secured(head_start, after, site),
    )
  }

  claim every disease: Name {
    if covers(criteria, head_start, before, disease) {
      covers(criteria, head_start, after, disease)
    }
  } by {
    counting.count_grows(
      criteria.all_sites(),
      site => is_covered(head_start, before, site, disease),
      site => is_covered(head_start, after, site, disease),
    )
  }
}
