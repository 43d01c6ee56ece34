// Shows that each complete site behind a verdict can be found in the plots themselves.
part of evidence

pub proof fn verdict_has_evidence(
  criteria: Criteria,
  plots: [Plot],
  variety: Name,
  all: [Comparison],
  sites: Sites,
  grown_at: [Name],
  surveys: [DiseaseResult],
) {
  require every one in all { is_fair(criteria, plots, variety, one) }
  require are_all_sites(criteria, all, sites)
  require surveys.map(found => found.disease) == criteria.diseases
  require every found in surveys {
    found.sites == scored_sites(plots.filter(plot => plot.variety == variety), found.disease).size
  }

  claim has_evidence(criteria, plots, variety, decision.decide(criteria, sites, grown_at, surveys))

  prove every found in sites.results {
    every trait: Trait {
      if found.of(trait).is_complete() { is_tried(criteria, plots, variety, found.site, trait) }
    }
  } by {
    complete_site_was_tried(criteria, plots, variety, all, found)
  }

  prove every bar in criteria.bars {
    sites.overall(bar.trait).complete_sites
      <= tried_sites(criteria, plots, variety, criteria.all_sites(), bar.trait)
  } by {
    count_tried(criteria, plots, variety, sites.results, criteria.all_sites(), bar.trait)
  }

  prove every bar in criteria.bars {
    every region in criteria.regions {
      sites.in_region(region, bar.trait).complete_sites
        <= tried_sites(criteria, plots, variety, region.sites, bar.trait)
    }
  } by {
    count_tried(
      criteria,
      plots,
      variety,
      sites.results.filter(found => region.sites.has(found.site)),
      region.sites,
      bar.trait,
    )
  }
}

proof fn count_tried(
  criteria: Criteria,
  plots: [Plot],
  variety: Name,
  results: [SiteResult],
  names: [Name],
  trait: Trait,
) {
  require results.all_distinct(found => found.site)
  require every found in results {
    names.has(found.site)
      and if found.of(trait).is_complete() { is_tried(criteria, plots, variety, found.site, trait) }
  }

  claim results.count(found => found.of(trait).is_complete())
    <= tried_sites(criteria, plots, variety, names, trait)

  pigeonhole(
    results.filter(found => found.of(trait).is_complete()),
    found => found.site,
    different(names).filter(site => is_tried(criteria, plots, variety, site, trait)),
  )
}

proof fn complete_site_was_tried(
  criteria: Criteria,
  plots: [Plot],
  variety: Name,
  all: [Comparison],
  found: SiteResult,
) {
  require every one in all { is_fair(criteria, plots, variety, one) }
  require is_site_result(criteria, all, found)
  claim every trait: Trait {
    if found.of(trait).is_complete() { is_tried(criteria, plots, variety, found.site, trait) }
  } by {
    made = made_at(all, found.site, trait)
    tried = tried_harvests(criteria, plots, variety, found.site, trait)
    prove every one in made { tried.has(one.harvest) } by {
      comparison_was_recorded(criteria, plots, variety, one)
    }

    pigeonhole(different(made.map(one => one.harvest)), harvest => harvest, tried)
  }
}

proof fn comparison_was_recorded(
  criteria: Criteria,
  plots: [Plot],
  variety: Name,
  one: Comparison,
) {
  require is_fair(criteria, plots, variety, one), one.is_made()
  claim tried_harvests(criteria, plots, variety, one.trial.site, one.trait).has(one.harvest)

  counting.results_are_at_most(
    criteria.references,
    name => result_of(plots, name, one.trial, one.harvest, one.trait),
    name => was_recorded(plots, name, one.trial, one.harvest, one.trait),
  )
}
