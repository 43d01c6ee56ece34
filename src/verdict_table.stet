// The rows of README.md's table of verdicts, which `decide` claims to follow. They're written apart
// from its code, so that one slip can't change both. Nothing here runs.
//
// Here a row "fits", where in the code a candidate "passes". Each `_row_fits` judges the sites that
// it's given, and its `_every_way` asks it of each way of counting them.
part of decision

spec fn drop_row_fits(criteria: Criteria, sites: Sites) -> Bool {
  has_no_promise = every region in criteria.regions {
    if was_compared_in(criteria, sites, region) { has_poor_trait(criteria, sites, region) }
  }

  has_no_promise and any bar in criteria.bars {
    is_under(sites.overall(bar.trait), bar, criteria.evidence.sites_for_wide)
      or any region in criteria.regions {
        is_under(sites.in_region(region, bar.trait), bar, criteria.evidence.sites_for_region)
      }
  }
}

spec fn wide_row_fits(criteria: Criteria, sites: Sites) -> Bool {
  meets_every_bar = every bar in criteria.bars {
    meets(sites.overall(bar.trait), bar, criteria.evidence.sites_for_wide)
      and criteria.regions.count(region => sites.in_region(region, bar.trait).complete_sites > 0)
        >= criteria.evidence.regions_for_wide
  }

  meets_every_bar
    and every region in criteria.regions { not has_poor_trait(criteria, sites, region) }
}

spec fn region_row_fits(criteria: Criteria, sites: Sites, region: Region) -> Bool {
  every bar in criteria.bars {
    meets(sites.in_region(region, bar.trait), bar, criteria.evidence.sites_for_region)
  }
}

// A row fits only if it also fits with each trait's incomplete sites left out. One that advances
// has to fit with the stand-ins too, and a drop waits for every region where it was grown.
spec fn drop_row_fits_every_way(criteria: Criteria, sites: Sites, grown_at: [Name]) -> Bool {
  drop_row_fits(criteria, sites)
    and drop_row_fits(criteria, sites.complete_only())
    and was_compared_wherever_grown(criteria, sites, grown_at)
}

spec fn wide_row_fits_every_way(criteria: Criteria, sites: Sites) -> Bool {
  wide_row_fits(criteria, sites)
    and wide_row_fits(criteria, sites.complete_only())
    and wide_row_fits(criteria, sites.with_stand_ins())
}

spec fn region_row_fits_every_way(criteria: Criteria, sites: Sites, region: Region) -> Bool {
  region_row_fits(criteria, sites, region)
    and region_row_fits(criteria, sites.complete_only(), region)
    and region_row_fits(criteria, sites.with_stand_ins(), region)
}

// The region at `at` passes, and none that passes is ahead of it, or level and listed earlier.
spec fn is_best(criteria: Criteria, sites: Sites, at: Int) -> Bool {
  best = criteria.regions.get(at) else return false
  top = sites.in_region(best, criteria.bars[0].trait).percent else return false
  region_row_fits_every_way(criteria, sites, best) and every other_at, other in criteria.regions {
    if region_row_fits_every_way(criteria, sites, other)
        and sites.in_region(other, criteria.bars[0].trait).percent is some(percent) {
      percent < top or (percent == top and other_at >= at)
    }
  }
}

spec fn hides_no_crop(criteria: Criteria, sites: Sites, bar: Bar, verdict: Verdict) -> Bool {
  match verdict {
    :advance_widely => sugar_or_cane(sites.results) is some(overall)
      and overall >= bar.advance_at.units
      and every region in criteria.regions {
        if sugar_or_cane(sites.results_in(region)) is some(here) { here >= bar.drop_below.units }
      }
    :advance_for(name) => any region in criteria.regions {
      region.name == name
        and sugar_or_cane(sites.results_in(region)) is some(here)
        and here >= bar.advance_at.units
    }
    :retest | :drop(_) => true
  }
}

pub spec fn lacks_evidence(criteria: Criteria, sites: Sites, diseases: [DiseaseResult]) -> Bool {
  diseases.any(found => found.sites < criteria.evidence.disease_sites)
    or any region in criteria.regions { not is_settled_in(criteria, sites, region) }
    or any bar in criteria.bars { not sites.counts_only_complete(bar.trait) }
    or any bar in criteria.bars { sites.needs_stand_in(bar.trait) }
}

pub spec fn is_settled_in(criteria: Criteria, sites: Sites, region: Region) -> Bool {
  (passes_in(criteria, sites, region) or is_poor_in(criteria, sites, region))
    and every bar in criteria.bars {
      sites.in_region(region, bar.trait).complete_sites >= criteria.evidence.sites_for_region
    }
}

// Some region where no bar was compared has one of the sites `grown_at`, and none of `others`.
pub spec fn has_lost_region(
  criteria: Criteria,
  sites: Sites,
  grown_at: [Name],
  others: [Name],
) -> Bool {
  any region in criteria.regions {
    region.has_any(grown_at)
      and not region.has_any(others)
      and not was_compared_in(criteria, sites, region)
  }
}

spec fn was_compared_wherever_grown(criteria: Criteria, sites: Sites, grown_at: [Name]) -> Bool {
  every region in criteria.regions {
    if region.has_any(grown_at) { was_compared_in(criteria, sites, region) }
  }
}

spec fn was_compared_in(criteria: Criteria, sites: Sites, region: Region) -> Bool {
  any bar in criteria.bars { sites.in_region(region, bar.trait).percent is not none }
}

spec fn has_poor_trait(criteria: Criteria, sites: Sites, region: Region) -> Bool {
  any bar in criteria.bars { is_under(sites.in_region(region, bar.trait), bar, 0) }
}

spec fn meets(summary: Summary, bar: Bar, sites_needed: Int) -> Bool {
  percent = summary.percent else return false
  percent >= bar.advance_at and summary.complete_sites >= sites_needed
}

spec fn is_under(summary: Summary, bar: Bar, sites_needed: Int) -> Bool {
  percent = summary.percent else return false
  percent < bar.drop_below and summary.complete_sites >= sites_needed
}
