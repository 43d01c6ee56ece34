// What a candidate's field work may aim for.
import ../advancement { Assessment }
import ../counting
import ../criteria { Count, Criteria, Region }
import ../decision { is_poor_in }
import ../measures { Trait }
import ../plots { Name }
import ../sites { SiteResult, Sites }
import ../ways { Ways }

part proofs/goals

pub type Goal = wide | region(Region)

// The candidate's goals, in the order in which they're tried.
pub fn list(criteria: Criteria, one: Assessment) -> List<Goal> {
  claim every goal in result { goal.is_in(criteria) }

  promising = criteria.regions.filter(region => not is_poor_in(criteria, one.sites, region))
  is_poor_nowhere = promising.size == criteria.regions.size

  var goals = List<Goal>()
  if is_poor_nowhere and reaches_every_bar(criteria, one.sites) { goals.push(:wide) }
  if one.verdict is not :retest { return goals }

  best_first = promising.sorted_by(region => {
    percent = one.sites.in_region(region, criteria.leading_trait()).percent
    (percent is none, -(percent else 0))
  })

  for region in best_first {
    has_result = one.sites.in_region(region, criteria.leading_trait()).percent is not none
    if has_result or is_poor_nowhere or region.has_any(one.grown_at) { goals.push(:region(region)) }
  }

  goals
}

fn reaches_every_bar(criteria: Criteria, sites: Sites) -> Bool {
  criteria.bars.all(
    bar => sites.overall(bar.trait).percent is some(percent) and percent >= bar.advance_at
  )
}

// True if the results already fit the goal's row of the verdict table.
pub fn Goal.is_met(self, criteria: Criteria, sites: Sites) -> Bool {
  spec is_known = @is_in(criteria)
    and every found in sites.results { criteria.has_site(found.site) }
  claim every bar in criteria.bars {
    if result and is_known {
      @has_sites(criteria, site => is_complete_at(sites, site, bar.trait))
    }
  } by {
    if is_known { count_complete(criteria, sites, bar.trait) }
  }

  match self {
    :wide => decision.passes_widely_every_way(criteria, Ways(sites))
    :region(region) => decision.passing_regions(criteria, Ways(sites)).has(region)
  }
}

pub fn Goal.sites(self, criteria: Criteria) -> List<Name> {
  match self {
    :wide => criteria.sites()
    :region(region) => region.sites
  }
}

pub fn Goal.sites_needed(self, criteria: Criteria) -> Count {
  match self {
    :wide => criteria.evidence.sites_for_wide
    :region(_) => criteria.evidence.sites_for_region
  }
}

pub spec fn Goal.is_in(self, criteria: Criteria) -> Bool {
  if self is :region(region) { criteria.regions.has(region) } else { true }
}

// The sites that count are as many as the goal needs, and span enough regions.
pub spec fn Goal.has_sites(self, criteria: Criteria, counts: fn(Name) -> Bool) -> Bool {
  match self {
    :wide => criteria.all_sites().count(counts) >= criteria.evidence.sites_for_wide
      and criteria.regions.count(region => region.sites.any(counts))
        >= criteria.evidence.regions_for_wide
    :region(region) => region.sites.count(counts) >= criteria.evidence.sites_for_region
  }
}

pub spec fn is_complete_at(sites: Sites, site: Name, trait: Trait) -> Bool {
  any found in sites.results { found.site == site and found.of(trait).is_complete() }
}
