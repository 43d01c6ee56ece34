// Shows that a verdict depends only on the summaries of the sites and diseases, and on where the
// candidate was grown.
part of decision

pub proof fn same_verdict(
  criteria: Criteria,
  x: Sites,
  y: Sites,
  x_grown: [Name],
  y_grown: [Name],
  xs: [DiseaseResult],
  ys: [DiseaseResult],
) {
  require every trait: Trait { same_results(x, y, trait) }
  require xs.any(found => found.disqualifies()) == ys.any(found => found.disqualifies())
  require xs.map(found => found.sites) == ys.map(found => found.sites)

  spec first = decide(criteria, x, x_grown, xs)
  spec second = decide(criteria, y, y_grown, ys)
  claim first == second
    or (first == :retest
      and second == :drop(:performance)
      and has_lost_region(criteria, x, x_grown, y_grown))
    or (second == :retest
      and first == :drop(:performance)
      and has_lost_region(criteria, y, y_grown, x_grown))

  prove every trait: Trait { same_results(x.complete_only(), y.complete_only(), trait) } by {
    sites.same_when_complete_only(x, y, trait)
  }

  prove every trait: Trait { same_results(x.with_stand_ins(), y.with_stand_ins(), trait) } by {
    sites.same_with_stand_ins(x, y, trait)
  }

  same_rows(criteria, x, y)
  same_rows(criteria, x.with_stand_ins(), y.with_stand_ins())
  same_rows(criteria, x.complete_only(), y.complete_only())
  prove every at in 0..criteria.regions.size {
    is_best(criteria, x, at) == is_best(criteria, y, at)
  }

  prove xs.any(found => found.sites < criteria.evidence.disease_sites)
    == ys.any(found => found.sites < criteria.evidence.disease_sites)
  prove best_region(criteria, Ways(x)) == best_region(criteria, Ways(y))

  // These steps make the proof quicker and steadier.
  drop_rules_out_advance(criteria, x)
  drop_rules_out_advance(criteria, y)  // So whichever is spared a drop is retested.
  prove wide_row_fits_every_way(criteria, x) == wide_row_fits_every_way(criteria, y)
  prove if drop_row_fits_every_way(criteria, x, x_grown)
      and not drop_row_fits_every_way(criteria, y, y_grown) {
    has_lost_region(criteria, y, y_grown, x_grown)
  }

  prove if drop_row_fits_every_way(criteria, y, y_grown)
      and not drop_row_fits_every_way(criteria, x, x_grown) {
    has_lost_region(criteria, x, x_grown, y_grown)
  }

  unfold decide
}

proof fn drop_rules_out_advance(criteria: Criteria, all: Sites) {
  claim if drop_row_fits(criteria, all) { not wide_row_fits(criteria, all) }
  claim every region in criteria.regions {
    if drop_row_fits(criteria, all) { not region_row_fits(criteria, all, region) }
  }
}

// With no incomplete site and no stand-in, a candidate that's settled in every region has earned a
// drop or an advance.
proof fn full_evidence_settles(criteria: Criteria, all: Sites, grown_at: [Name]) {
  claim if every bar in criteria.bars { all.counts_only_complete(bar.trait) }
      and every bar in criteria.bars { not all.needs_stand_in(bar.trait) }
      and every region in criteria.regions { is_settled_in(criteria, all, region) } {
    drop_row_fits_every_way(criteria, all, grown_at)
      or any region in criteria.regions { region_row_fits_every_way(criteria, all, region) }
  } by {
    complete_sites_settle(criteria, all)
    sampled_sites_settle(criteria, all)
    if every region in criteria.regions { not region_row_fits(criteria, all, region) } {
      prove every region in criteria.regions { has_poor_trait(criteria, all, region) }
      prove drop_row_fits(criteria, all)
      prove drop_row_fits(criteria, all.complete_only())
    }
  }
}

// Where no site is incomplete, leaving those out changes nothing.
proof fn complete_sites_settle(criteria: Criteria, all: Sites) {
  claim if every bar in criteria.bars { all.counts_only_complete(bar.trait) } {
    fit_the_same_rows(criteria, all, all.complete_only())
  } by {
    prove every bar in criteria.bars { same_results(all, all.complete_only(), bar.trait) } by {
      sites.nothing_is_left_out(all, bar.trait)
    }

    same_rows(criteria, all, all.complete_only())
  }
}

// Where no site needs a stand-in, they change nothing.
proof fn sampled_sites_settle(criteria: Criteria, all: Sites) {
  claim if every bar in criteria.bars { not all.needs_stand_in(bar.trait) } {
    fit_the_same_rows(criteria, all, all.with_stand_ins())
  } by {
    prove every bar in criteria.bars { same_results(all, all.with_stand_ins(), bar.trait) } by {
      sites.nothing_stands_in(all, bar.trait)
    }

    same_rows(criteria, all, all.with_stand_ins())
  }
}

spec fn fit_the_same_rows(criteria: Criteria, x: Sites, y: Sites) -> Bool {
  drop_row_fits(criteria, x) == drop_row_fits(criteria, y)
    and wide_row_fits(criteria, x) == wide_row_fits(criteria, y)
    and every region in criteria.regions {
      region_row_fits(criteria, x, region) == region_row_fits(criteria, y, region)
        and was_compared_in(criteria, x, region) == was_compared_in(criteria, y, region)
    }
}

proof fn same_rows(criteria: Criteria, x: Sites, y: Sites) {
  require every bar in criteria.bars { same_results(x, y, bar.trait) }
  claim fit_the_same_rows(criteria, x, y)

  prove every region in criteria.regions {
    region_row_fits(criteria, x, region) == region_row_fits(criteria, y, region)
      and has_poor_trait(criteria, x, region) == has_poor_trait(criteria, y, region)
      and was_compared_in(criteria, x, region) == was_compared_in(criteria, y, region)
  }

  prove wide_row_fits(criteria, x) == wide_row_fits(criteria, y)
}
