// Shows that a goal stays reached as sites are added, and that a goal that's met has its sites.
part of goals

pub proof fn more_sites_do_too(
  criteria: Criteria,
  goal: Goal,
  fewer: fn(Name) -> Bool,
  more: fn(Name) -> Bool,
) {
  require goal.is_in(criteria), goal.has_sites(criteria, fewer)
  require every site in criteria.all_sites() {
    if fewer(site) { more(site) }
  }

  claim goal.has_sites(criteria, more)
}

// A summary's complete sites are different ones of the criteria's.
proof fn count_complete(criteria: Criteria, sites: Sites, trait: Trait) {
  require every found in sites.results { criteria.has_site(found.site) }
  claim sites.overall(trait).complete_sites
    <= criteria.all_sites().count(site => is_complete_at(sites, site, trait))
  claim decision.regions_covered(criteria, sites, trait) <= criteria.regions.count(
    region => region.sites.any(site => is_complete_at(sites, site, trait))
  )
  claim every region in criteria.regions {
    sites.in_region(region, trait).complete_sites
      <= region.sites.count(site => is_complete_at(sites, site, trait))
  }

  count_among(sites, sites.results, criteria.all_sites(), trait)
  prove every region in criteria.regions {
    sites.in_region(region, trait).complete_sites
      <= region.sites.count(site => is_complete_at(sites, site, trait))
  } by {
    count_among(
      sites,
      sites.results.filter(found => region.sites.has(found.site)),
      region.sites,
      trait,
    )
  }

  counting.count_grows(
    criteria.regions,
    region => sites.in_region(region, trait).complete_sites > 0,
    region => region.sites.any(site => is_complete_at(sites, site, trait)),
  )
}

proof fn count_among(sites: Sites, results: [SiteResult], names: [Name], trait: Trait) {
  require results.all_distinct(found => found.site)
  require every found in results { names.has(found.site) and sites.results.has(found) }
  claim results.count(found => found.of(trait).is_complete())
    <= names.count(site => is_complete_at(sites, site, trait))

  pigeonhole(
    results.filter(found => found.of(trait).is_complete()),
    found => found.site,
    names.filter(site => is_complete_at(sites, site, trait)),
  )
}
