// Shows that a candidate's results depend only on the comparisons that could be made, and not on
// their order, or on those that lack a side.
part of sites

// The same percentages and counts, at each site that has a percentage, in any region, and overall.
pub spec fn same_results(x: Sites, y: Sites, trait: Trait) -> Bool {
  is_permutation(votes(x.results, trait), votes(y.results, trait))
    and x.overall(trait) == y.overall(trait)
    and every region: Region { x.in_region(region, trait) == y.in_region(region, trait) }
}

spec fn votes(results: [SiteResult], trait: Trait) -> [(Name, TraitResult)] {
  results
    .filter(found => found.of(trait).percent is not none)
    .map(found => (found.site, found.of(trait)))
}

pub proof fn same_comparisons(
  criteria: Criteria,
  a: [Plot],
  b: [Plot],
  variety: Name,
  trait: Trait,
  x: [Comparison],
  y: [Comparison],
) {
  require agree(criteria, a, b, variety, trait)
  require are_all_comparisons(criteria, a, variety, x), are_all_comparisons(criteria, b, variety, y)
  claim every site: Name {
    is_permutation(made_at(x, site, trait), made_at(y, site, trait))
  } by {
    prove every one in made_at(x, site, trait) { y.has(one) } by {
      is_also_made(criteria, a, b, variety, one, y)
    }

    prove every one in made_at(y, site, trait) { x.has(one) } by {
      is_also_made(criteria, b, a, variety, one, x)
    }

    counting.same_members(made_at(x, site, trait), made_at(y, site, trait))
  }
}

proof fn is_also_made(
  criteria: Criteria,
  a: [Plot],
  b: [Plot],
  variety: Name,
  one: Comparison,
  y: [Comparison],
) {
  require agree(criteria, a, b, variety, one.trait), one.is_made()
  require is_fair(criteria, a, variety, one), are_all_comparisons(criteria, b, variety, y)
  claim y.has(one)

  prove is_fair(criteria, b, variety, one)
  prove any plot in b {
    plot.variety == variety and is_due(plot, one.trial, one.harvest, one.trait)
  }
}

pub proof fn same_sites(
  criteria: Criteria,
  trait: Trait,
  xs: [Comparison],
  ys: [Comparison],
  x: Sites,
  y: Sites,
) {
  require every site: Name {
    is_permutation(made_at(xs, site, trait), made_at(ys, site, trait))
  }

  require are_all_sites(criteria, xs, x), are_all_sites(criteria, ys, y)
  claim same_results(x, y, trait)

  prove every found in x.results {
    if found.of(trait).percent is not none {
      votes(y.results, trait).has((found.site, found.of(trait)))
    }
  } by {
    also_votes(criteria, trait, xs, ys, found, y)
  }

  prove every found in y.results {
    if found.of(trait).percent is not none {
      votes(x.results, trait).has((found.site, found.of(trait)))
    }
  } by {
    also_votes(criteria, trait, ys, xs, found, x)
  }

  counting.same_members(votes(x.results, trait), votes(y.results, trait))
  same_votes(x, y, trait)
}

pub proof fn same_when_complete_only(x: Sites, y: Sites, trait: Trait) {
  require same_results(x, y, trait)
  claim same_results(x.complete_only(), y.complete_only(), trait)

  complete_votes(x.results, x.complete_only().results, trait)
  complete_votes(y.results, y.complete_only().results, trait)

  // The same votes leave the same complete ones.
  permutation_filter(votes(x.results, trait), votes(y.results, trait), vote => vote.1.is_complete())
  same_votes(x.complete_only(), y.complete_only(), trait)
}

pub proof fn nothing_is_left_out(sites: Sites, trait: Trait) {
  require sites.counts_only_complete(trait)
  claim same_results(sites, sites.complete_only(), trait)

  complete_votes(sites.results, sites.complete_only().results, trait)
  same_votes(sites, sites.complete_only(), trait)
}

proof fn complete_votes(all: [SiteResult], kept: [SiteResult], trait: Trait) {
  require kept.size == all.size, every at, found in all { keeps_complete(found, kept[at]) }
  claim votes(kept, trait) == votes(all, trait).filter(vote => vote.1.is_complete())

  if all.size > 0 {
    last = all.size - 1
    complete_votes(all[..last], kept[..last], trait)
    prove all == all[..last] + [all[last]] and kept == kept[..last] + [kept[last]]
  }
}

pub proof fn stand_ins_are_counted(sites: Sites) {
  spec filled = sites.with_stand_ins()
  claim filled.overall(:sugar_yield).percent?.units == sugar_or_cane(sites.results) by {
    stand_in_percents(sites.results)
  }

  claim every region: Region {
    filled.in_region(region, :sugar_yield).percent?.units == sugar_or_cane(sites.results_in(region))
  } by {
    prove filled.results_in(region) == sites.results_in(region).map(found => found.with_stand_in())
    stand_in_percents(sites.results_in(region))
  }
}

proof fn stand_in_percents(results: [SiteResult]) {
  claim results
      .map(found => found.with_stand_in())
      .filter_map(found => found.of(:sugar_yield).percent)
    == results.filter_map(found => found.sugar_yield.percent else found.cane_yield.percent)
}

pub proof fn nothing_stands_in(sites: Sites, trait: Trait) {
  require not sites.needs_stand_in(trait)
  claim same_results(sites, sites.with_stand_ins(), trait)

  unchanged_votes(sites.results, sites.with_stand_ins().results, trait)
  same_votes(sites, sites.with_stand_ins(), trait)
}

proof fn unchanged_votes(all: [SiteResult], filled: [SiteResult], trait: Trait) {
  require filled.size == all.size,
    every at, found in all {
      filled[at].site == found.site
        and (filled[at].of(trait) == found.of(trait)
          or (filled[at].of(trait).percent is none and found.of(trait).percent is none))
    }

  claim votes(filled, trait) == votes(all, trait)

  if all.size > 0 {
    last = all.size - 1
    unchanged_votes(all[..last], filled[..last], trait)
  }
}

pub proof fn same_with_stand_ins(x: Sites, y: Sites, trait: Trait) {
  require same_results(x, y, trait), same_results(x, y, :cane_yield)
  claim same_results(x.with_stand_ins(), y.with_stand_ins(), trait)

  if trait is :sugar_yield {
    same_stand_ins(x, y)
    same_stand_ins(y, x)  // So they have the same votes.
    counting.same_members(
      votes(x.with_stand_ins().results, trait),
      votes(y.with_stand_ins().results, trait),
    )
  } else {
    nothing_stands_in(x, trait)
    nothing_stands_in(y, trait)
  }

  same_votes(x.with_stand_ins(), y.with_stand_ins(), trait)
}

proof fn same_stand_ins(x: Sites, y: Sites) {
  require is_permutation(votes(x.results, :sugar_yield), votes(y.results, :sugar_yield))
  require is_permutation(votes(x.results, :cane_yield), votes(y.results, :cane_yield))

  spec ours = x.with_stand_ins().results
  spec theirs = y.with_stand_ins().results
  claim every vote in votes(ours, :sugar_yield) { votes(theirs, :sugar_yield).has(vote) }

  prove every at, found in x.results {
    if ours[at].sugar_yield.percent is not none {
      votes(theirs, :sugar_yield).has((found.site, ours[at].sugar_yield))
    }
  } by {
    stand_in_also_votes(x, y, found)
  }

  prove every filled in ours {
    if filled.of(:sugar_yield).percent is not none {
      votes(theirs, :sugar_yield).has((filled.site, filled.of(:sugar_yield)))
    }
  }
}

proof fn stand_in_also_votes(x: Sites, y: Sites, found: SiteResult) {
  require is_permutation(votes(x.results, :sugar_yield), votes(y.results, :sugar_yield))
  require is_permutation(votes(x.results, :cane_yield), votes(y.results, :cane_yield))
  require x.results.has(found), found.with_stand_in().sugar_yield.percent is not none

  spec theirs = y.with_stand_ins().results
  claim votes(theirs, :sugar_yield).has((found.site, found.with_stand_in().sugar_yield))

  has_twin(x, y, found, :sugar_yield)
  has_twin(x, y, found, :cane_yield)
  prove every other in y.results {
    if other.site == found.site and other.sugar_yield.percent is not none {
      found.sugar_yield == other.sugar_yield
    }
  } by {
    has_twin(y, x, other, :sugar_yield)
  }
}

proof fn has_twin(x: Sites, y: Sites, found: SiteResult, trait: Trait) {
  require is_permutation(votes(x.results, trait), votes(y.results, trait)), x.results.has(found)
  claim if found.of(trait).percent is not none {
    any other in y.results {
      other.site == found.site and other.of(trait) == found.of(trait)
    }
  } by {
    prove votes(x.results, trait).has((found.site, found.of(trait)))
  }
}

proof fn same_votes(x: Sites, y: Sites, trait: Trait) {
  require is_permutation(votes(x.results, trait), votes(y.results, trait))
  claim same_results(x, y, trait)

  same_summary(x.results, y.results, trait)  // The same votes give the same summary overall.
  prove every region: Region { x.in_region(region, trait) == y.in_region(region, trait) } by {
    votes_in(x.results, region, trait)
    votes_in(y.results, region, trait)  // On both sides, a region's votes are a filter of them all.

    // So a region has the same votes too.
    permutation_filter(
      votes(x.results, trait),
      votes(y.results, trait),
      vote => region.sites.has(vote.0),
    )
    same_summary(
      x.results.filter(found => region.sites.has(found.site)),
      y.results.filter(found => region.sites.has(found.site)),
      trait,
    )
  }
}

proof fn votes_in(results: [SiteResult], region: Region, trait: Trait) {
  claim votes(results.filter(found => region.sites.has(found.site)), trait)
    == votes(results, trait).filter(vote => region.sites.has(vote.0))
}

proof fn also_votes(
  criteria: Criteria,
  trait: Trait,
  xs: [Comparison],
  ys: [Comparison],
  found: SiteResult,
  y: Sites,
) {
  require is_permutation(made_at(xs, found.site, trait), made_at(ys, found.site, trait))
  require criteria.has_site(found.site),
    is_site_result(criteria, xs, found),
    are_all_sites(criteria, ys, y)
  require found.of(trait).percent is not none
  claim votes(y.results, trait).has((found.site, found.of(trait)))

  order_is_ignored(made_at(xs, found.site, trait), made_at(ys, found.site, trait))
  prove made_at(ys, found.site, trait).size > 0
  prove y.results.any(other => other.site == found.site)
  prove every other in y.results {
    if other.site == found.site { other.of(trait) == found.of(trait) }
  }
}

proof fn order_is_ignored(x: [Comparison], y: [Comparison]) {
  require is_permutation(x, y)
  claim exact_percent(x) == exact_percent(y)
  claim different(x.map(one => one.harvest)).size == different(y.map(one => one.harvest)).size by {
    counting.same_members(
      different(x.map(one => one.harvest)),
      different(y.map(one => one.harvest)),
    )
  }

  totals(x)
  totals(y)
}

proof fn totals(made: [Comparison]) {
  claim made.filter_map(one => one.candidate).size == made.count(one => one.candidate is not none)
  claim made.filter_map(one => one.baseline).size == made.count(one => one.baseline is not none)
  claim made.filter_map(one => one.candidate).map(amount => amount.units).sum()
    == made.sum(one => one.candidate?.units else 0)
  claim made.filter_map(one => one.baseline).map(amount => amount.units).sum()
    == made.sum(one => one.baseline?.units else 0)
}

proof fn same_summary(x: [SiteResult], y: [SiteResult], trait: Trait) {
  require is_permutation(votes(x, trait), votes(y, trait))
  claim summarize(x, trait) == summarize(y, trait)

  vote_totals(x, trait)
  vote_totals(y, trait)
}

proof fn vote_totals(results: [SiteResult], trait: Trait) {
  claim results.count(found => found.of(trait).is_complete())
    == votes(results, trait).count(vote => vote.1.is_complete())
  claim results.count(found => found.of(trait).percent is not none) == votes(results, trait).size
  claim results.filter_map(found => found.of(trait).percent).size == votes(results, trait).size
  claim results.filter_map(found => found.of(trait).percent).map(percent => percent.units).sum()
    == votes(results, trait).sum(vote => vote.1.percent?.units else 0)
}

proof fn filter_by_site_first(comparisons: [Comparison], site: Name, trait: Trait) {
  claim comparisons
      .filter(one => one.trial.site == site)
      .filter(one => one.trait == trait and one.is_made())
    == made_at(comparisons, site, trait)
}
