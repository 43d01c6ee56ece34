// Shows that a verdict depends only on the summaries of the sites and diseases.
part of decision

pub proof fn same_verdict(
  criteria: Criteria,
  x: Sites,
  y: Sites,
  xs: [DiseaseResult],
  ys: [DiseaseResult],
) {
  require every trait: Trait { same_results(x, y, trait) }
  require xs.any(found => found.disqualifies()) == ys.any(found => found.disqualifies())
  require xs.map(found => found.sites) == ys.map(found => found.sites)
  claim decide(criteria, x, xs) == decide(criteria, y, ys)

  prove every region in criteria.regions {
    deserves_region(criteria, x, region) == deserves_region(criteria, y, region)
      and has_poor_trait(criteria, x, region) == has_poor_trait(criteria, y, region)
      and was_compared_in(criteria, x, region) == was_compared_in(criteria, y, region)
  }

  prove deserves_drop(criteria, x) == deserves_drop(criteria, y)
  prove every trait: Trait {
    criteria.regions.count(region => x.in_region(region, trait).complete_sites > 0)
      == criteria.regions.count(region => y.in_region(region, trait).complete_sites > 0)
  }

  prove deserves_wide(criteria, x) == deserves_wide(criteria, y)
  prove every at in 0..criteria.regions.size {
    is_best(criteria, x, at) == is_best(criteria, y, at)
  }

  prove xs.any(found => found.sites < criteria.evidence.disease_sites)
    == ys.any(found => found.sites < criteria.evidence.disease_sites)
  prove best_region(criteria, x) == best_region(criteria, y)

  unfold decide
}
