// What a candidate's field work may aim for.
import ./advancement { Assessment }
import ./counting
import ./criteria { Count, Criteria, Region }
import ./decision { is_poor_in }
import ./evidence { all_sites }
import ./measures { Trait }
import ./plots { Name }
import ./sites { SiteResult, Sites }

pub type Goal = wide | region(Region)

// The candidate's goals, in the order in which they're tried.
pub fn list(criteria: Criteria, one: Assessment) -> List<Goal> {
  claim every goal in result { goal.is_in(criteria) }

  promising = criteria.regions.filter(region => not is_poor_in(criteria, one.sites, region))
  is_poor_nowhere = promising.size == criteria.regions.size

  var goals = List<Goal>()
  if is_poor_nowhere and reaches_every_bar(criteria, one.sites) { goals.push(:wide) }
  if one.verdict is not :retest { return goals }

  best_first = promising.sorted_by(region => {
    percent = one.sites.in_region(region, criteria.leading_trait()).percent
    (percent is none, -(percent else 0))
  })

  for region in best_first {
    has_result = one.sites.in_region(region, criteria.leading_trait()).percent is not none
    if has_result or is_poor_nowhere or one.sites.was_grown_in(region) {
      goals.push(:region(region))
    }
  }

  goals
}

fn reaches_every_bar(criteria: Criteria, sites: Sites) -> Bool {
  criteria.bars.all(
    bar => sites.overall(bar.trait).percent is some(percent) and percent >= bar.advance_at
  )
}

// True if the results already fit the goal's row of the verdict table.
pub fn Goal.is_met(self, criteria: Criteria, sites: Sites) -> Bool {
  spec is_known = @is_in(criteria)
    and every found in sites.results { criteria.has_site(found.site) }
  claim every bar in criteria.bars {
    if result and is_known {
      @has_sites(criteria, site => is_complete_at(sites, site, bar.trait))
    }
  } by {
    if is_known { count_complete(criteria, sites, bar.trait) }
  }

  match self {
    :wide => decision.fits_wide_row(criteria, sites)
    :region(region) => decision.passing_regions(criteria, sites).has(region)
  }
}

pub fn Goal.sites(self, criteria: Criteria) -> List<Name> {
  match self {
    :wide => criteria.sites()
    :region(region) => region.sites
  }
}

pub fn Goal.sites_needed(self, criteria: Criteria) -> Count {
  match self {
    :wide => criteria.evidence.sites_for_wide
    :region(_) => criteria.evidence.sites_for_region
  }
}

pub spec fn Goal.is_in(self, criteria: Criteria) -> Bool {
  if self is :region(region) { criteria.regions.has(region) } else { true }
}

// The sites that count are as many as the goal needs, and span enough regions.
pub spec fn Goal.has_sites(self, criteria: Criteria, counts: fn(Name) -> Bool) -> Bool {
  match self {
    :wide => all_sites(criteria).count(counts) >= criteria.evidence.sites_for_wide
      and criteria.regions.count(region => region.sites.any(counts))
        >= criteria.evidence.regions_for_wide
    :region(region) => region.sites.count(counts) >= criteria.evidence.sites_for_region
  }
}

pub spec fn is_complete_at(sites: Sites, site: Name, trait: Trait) -> Bool {
  any found in sites.results { found.site == site and found.of(trait).is_complete() }
}

pub proof fn more_sites_do_too(
  criteria: Criteria,
  goal: Goal,
  fewer: fn(Name) -> Bool,
  more: fn(Name) -> Bool,
) {
  require goal.is_in(criteria), goal.has_sites(criteria, fewer)
  require every site in all_sites(criteria) {
    if fewer(site) { more(site) }
  }

  claim goal.has_sites(criteria, more)
}

// A summary's complete sites are different ones of the criteria's.
proof fn count_complete(criteria: Criteria, sites: Sites, trait: Trait) {
  require every found in sites.results { criteria.has_site(found.site) }
  claim sites.overall(trait).complete_sites
    <= all_sites(criteria).count(site => is_complete_at(sites, site, trait))
  claim decision.regions_covered(criteria, sites, trait) <= criteria.regions.count(
    region => region.sites.any(site => is_complete_at(sites, site, trait))
  )
  claim every region in criteria.regions {
    sites.in_region(region, trait).complete_sites
      <= region.sites.count(site => is_complete_at(sites, site, trait))
  }

  count_among(sites, sites.results, all_sites(criteria), trait)
  prove every region in criteria.regions {
    sites.in_region(region, trait).complete_sites
      <= region.sites.count(site => is_complete_at(sites, site, trait))
  } by {
    count_among(
      sites,
      sites.results.filter(found => region.sites.has(found.site)),
      region.sites,
      trait,
    )
  }

  counting.count_grows(
    criteria.regions,
    region => sites.in_region(region, trait).complete_sites > 0,
    region => region.sites.any(site => is_complete_at(sites, site, trait)),
  )
}

proof fn count_among(sites: Sites, results: [SiteResult], names: [Name], trait: Trait) {
  require results.all_distinct(found => found.site)
  require every found in results { names.has(found.site) and sites.results.has(found) }
  claim results.count(found => found.of(trait).is_complete())
    <= names.count(site => is_complete_at(sites, site, trait))

  pigeonhole(
    results.filter(found => found.of(trait).is_complete()),
    found => found.site,
    names.filter(site => is_complete_at(sites, site, trait)),
  )
}
