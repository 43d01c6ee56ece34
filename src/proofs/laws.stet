// The lemmas behind laws.stet.
part of advancement

// What `evaluate` claims of each assessment.
spec fn is_assessed(criteria: Criteria, plots: [Plot], one: Assessment) -> Bool {
  are_all_comparisons(criteria, criteria.counted(plots), one.variety, one.comparisons)
    and are_all_sites(criteria, one.comparisons, one.sites)
    and lists_where_grown(criteria.counted(plots), one)
    and has_every_survey(criteria, criteria.counted(plots), one)
    and (one.verdict == :drop(:disease)) == is_diseased(criteria, plots, one.variety)
}

proof fn without_blank_plots_with_no_data(
  criteria: Criteria,
  a: [Plot],
  b: [Plot],
  x: Assessment,
  y: Assessment,
) {
  require a.filter(plot => not is_blank_with_no_data(plot))
    == b.filter(plot => not is_blank_with_no_data(plot))
  require is_assessed(criteria, a, x), is_assessed(criteria, b, y), x.variety == y.variety
  require follows_table(criteria, x), follows_table(criteria, y)
  claim same_outcome(x, y)

  prove every trait: Trait { agree(criteria, a, b, x.variety, trait) } by {
    agree_without(criteria, a, b, x.variety, trait, plot => not is_blank_with_no_data(plot))
  }

  outcomes_agree(criteria, a, b, x, y)
  nothing_is_spared(criteria, a, b, x, y)
}

proof fn without_plots_with_no_data(
  criteria: Criteria,
  a: [Plot],
  b: [Plot],
  x: Assessment,
  y: Assessment,
) {
  require a.filter(plot => not has_no_data(plot)) == b.filter(plot => not has_no_data(plot))
  require is_assessed(criteria, a, x), is_assessed(criteria, b, y), x.variety == y.variety
  require follows_table(criteria, x), follows_table(criteria, y)
  claim same_outcome_unless_spared(criteria, x, y)

  prove every trait: Trait { agree(criteria, a, b, x.variety, trait) } by {
    agree_without(criteria, a, b, x.variety, trait, plot => not has_no_data(plot))
  }

  outcomes_agree(criteria, a, b, x, y)
}

proof fn without_other_plots(
  criteria: Criteria,
  a: [Plot],
  b: [Plot],
  x: Assessment,
  y: Assessment,
) {
  require a.filter(plot => bears_on(criteria, a, x.variety, plot))
    == b.filter(plot => bears_on(criteria, b, x.variety, plot))
  require is_assessed(criteria, a, x), is_assessed(criteria, b, y), x.variety == y.variety
  require follows_table(criteria, x), follows_table(criteria, y)
  claim same_outcome(x, y)

  prove every trait: Trait { agree(criteria, a, b, x.variety, trait) } by {
    agree_without_others(criteria, a, x.variety, trait)
    agree_without_others(criteria, b, x.variety, trait)
  }

  outcomes_agree(criteria, a, b, x, y)
  nothing_is_spared(criteria, a, b, x, y)
}

proof fn without_trials_set_aside(
  criteria: Criteria,
  a: [Plot],
  b: [Plot],
  x: Assessment,
  y: Assessment,
) {
  require criteria.counted(a) == criteria.counted(b)
  require is_assessed(criteria, a, x), is_assessed(criteria, b, y), x.variety == y.variety
  require follows_table(criteria, x), follows_table(criteria, y)
  claim every trait: Trait { same_results(x.sites, y.sites, trait) }
  claim x.verdict == y.verdict
    or is_diseased(criteria, a, x.variety) != is_diseased(criteria, b, x.variety)

  counted = criteria.counted(a)
  prove every trait: Trait { same_results(x.sites, y.sites, trait) } by {
    sites.same_comparisons(
      criteria, counted, counted, x.variety, trait, x.comparisons, y.comparisons,
    )
    sites.same_sites(criteria, trait, x.comparisons, y.comparisons, x.sites, y.sites)
  }

  prove not is_spared(criteria, x, y) and not is_spared(criteria, y, x)
  if is_diseased(criteria, a, x.variety) == is_diseased(criteria, b, x.variety) {
    verdicts_agree(criteria, x, y)
  }
}

proof fn agree_without_others(criteria: Criteria, plots: [Plot], variety: Name, trait: Trait) {
  claim agree(
    criteria,
    plots,
    plots.filter(plot => bears_on(criteria, plots, variety, plot)),
    variety,
    trait,
  )

  kept = plots.filter(plot => bears_on(criteria, plots, variety, plot))
  prove every trial: Trial {
    every harvest: Harvest {
      result_of(plots, variety, trial, harvest, trait)
        == result_of(kept, variety, trial, harvest, trait)
    }
  } by {
    result_without(
      plots,
      variety,
      trial,
      harvest,
      trait,
      plot => bears_on(criteria, plots, variety, plot),
    )
  }

  prove every trial: Trial {
    every harvest: Harvest {
      result_of(plots, variety, trial, harvest, trait) is none
        or baseline_of(criteria, plots, trial, harvest, trait)
          == baseline_of(criteria, kept, trial, harvest, trait)
    }
  } by {
    if result_of(plots, variety, trial, harvest, trait) is not none {
      baseline_without_others(criteria, plots, variety, trial, harvest, trait)
    }
  }
}

proof fn baseline_without_others(
  criteria: Criteria,
  plots: [Plot],
  variety: Name,
  trial: Trial,
  harvest: Harvest,
  trait: Trait,
) {
  require result_of(plots, variety, trial, harvest, trait) is not none

  spec kept = plots.filter(plot => bears_on(criteria, plots, variety, plot))
  claim baseline_of(criteria, plots, trial, harvest, trait)
    == baseline_of(criteria, kept, trial, harvest, trait)

  prove every name in criteria.references {
    result_of(plots, name, trial, harvest, trait) == result_of(kept, name, trial, harvest, trait)
  } by {
    result_without(
      plots,
      name,
      trial,
      harvest,
      trait,
      plot => bears_on(criteria, plots, variety, plot),
    )
  }
}

proof fn outcomes_agree(criteria: Criteria, a: [Plot], b: [Plot], x: Assessment, y: Assessment) {
  require is_assessed(criteria, a, x), is_assessed(criteria, b, y), x.variety == y.variety
  require follows_table(criteria, x), follows_table(criteria, y)
  require every trait: Trait { agree(criteria, a, b, x.variety, trait) }
  require has_scores_of(a, b, x.variety), has_scores_of(b, a, x.variety)
  claim same_outcome_unless_spared(criteria, x, y)

  prove every trait: Trait { same_results(x.sites, y.sites, trait) } by {
    results_agree(criteria, a, b, x, y, trait)
  }

  counted_scores_agree(criteria, a, b, x.variety)  // Each has the other's scores that count.
  counted_scores_agree(criteria, b, a, x.variety)  // So those are the same.
  prove every at in 0..criteria.diseases.size { x.diseases[at].sites == y.diseases[at].sites } by {
    scored_sites_agree(criteria.counted(a), criteria.counted(b), x.variety, criteria.diseases[at])
  }

  verdicts_agree(criteria, x, y)
}

proof fn verdicts_agree(criteria: Criteria, x: Assessment, y: Assessment) {
  require follows_table(criteria, x), follows_table(criteria, y)
  require every trait: Trait { same_results(x.sites, y.sites, trait) }
  require (x.verdict == :drop(:disease)) == (y.verdict == :drop(:disease))
  require x.diseases.map(found => found.sites) == y.diseases.map(found => found.sites)
  claim x.verdict == y.verdict or is_spared(criteria, x, y) or is_spared(criteria, y, x)

  decision.same_verdict(criteria, x.sites, y.sites, x.grown_at, y.grown_at, x.diseases, y.diseases)
}

proof fn nothing_is_spared(criteria: Criteria, a: [Plot], b: [Plot], x: Assessment, y: Assessment) {
  require is_assessed(criteria, a, x), is_assessed(criteria, b, y)
  require x.variety == y.variety, has_crops_of(a, b, x.variety), has_crops_of(b, a, x.variety)
  claim not is_spared(criteria, x, y) and not is_spared(criteria, y, x)

  prove has_crops_of(criteria.counted(a), criteria.counted(b), x.variety)
  prove has_crops_of(criteria.counted(b), criteria.counted(a), x.variety)
}

spec fn has_crops_of(a: [Plot], b: [Plot], variety: Name) -> Bool {
  every plot in b {
    if plot.variety == variety and plot.crop is not :blank { a.has(plot) }
  }
}

spec fn has_scores_of(a: [Plot], b: [Plot], variety: Name) -> Bool {
  every plot in b {
    if plot.variety == variety and plot.scores.size > 0 { a.has(plot) }
  }
}

proof fn counted_scores_agree(criteria: Criteria, a: [Plot], b: [Plot], variety: Name) {
  require has_scores_of(a, b, variety)
  claim has_scores_of(criteria.counted(a), criteria.counted(b), variety)
}

proof fn scored_sites_agree(a: [Plot], b: [Plot], variety: Name, disease: Disease) {
  require has_scores_of(a, b, variety), has_scores_of(b, a, variety)
  claim scored_sites(a.filter(plot => plot.variety == variety), disease).size
    == scored_sites(b.filter(plot => plot.variety == variety), disease).size

  has_scored_sites(a, b, variety, disease)
  has_scored_sites(b, a, variety, disease)  // So they have the same sites.
  counting.same_members(
    scored_sites(a.filter(plot => plot.variety == variety), disease),
    scored_sites(b.filter(plot => plot.variety == variety), disease),
  )
}

proof fn has_scored_sites(a: [Plot], b: [Plot], variety: Name, disease: Disease) {
  require has_scores_of(a, b, variety)
  claim every site in scored_sites(b.filter(plot => plot.variety == variety), disease) {
    scored_sites(a.filter(plot => plot.variety == variety), disease).has(site)
  }

  own = a.filter(plot => plot.variety == variety)
  prove every plot in b {
    if plot.variety == variety and diseases.is_scored(plot, disease) { own.has(plot) }
  }

  prove every plot in own {
    if diseases.is_scored(plot, disease) { scored_sites(own, disease).has(plot.trial.site) }
  }
}

proof fn results_agree(
  criteria: Criteria,
  a: [Plot],
  b: [Plot],
  x: Assessment,
  y: Assessment,
  trait: Trait,
) {
  require is_assessed(criteria, a, x), is_assessed(criteria, b, y), x.variety == y.variety
  require agree(criteria, a, b, x.variety, trait)
  claim same_results(x.sites, y.sites, trait)

  counted_plots_agree(criteria, a, b, x.variety, trait)
  sites.same_comparisons(
    criteria,
    criteria.counted(a),
    criteria.counted(b),
    x.variety,
    trait,
    x.comparisons,
    y.comparisons,
  )
  sites.same_sites(criteria, trait, x.comparisons, y.comparisons, x.sites, y.sites)
}

proof fn counted_plots_agree(
  criteria: Criteria,
  a: [Plot],
  b: [Plot],
  variety: Name,
  trait: Trait,
) {
  require agree(criteria, a, b, variety, trait)
  claim agree(criteria, criteria.counted(a), criteria.counted(b), variety, trait)

  prove every trial: Trial {
    every harvest: Harvest {
      own = result_of(criteria.counted(a), variety, trial, harvest, trait)
      own == result_of(criteria.counted(b), variety, trial, harvest, trait)
        and (own is none
          or baseline_of(criteria, criteria.counted(a), trial, harvest, trait)
            == baseline_of(criteria, criteria.counted(b), trial, harvest, trait))
    }
  } by {
    counted_results(criteria, a, variety, trial, harvest, trait)
    counted_results(criteria, b, variety, trial, harvest, trait)
  }
}

// A trial that's set aside has no results, and any other has those of the whole sheet.
proof fn counted_results(
  criteria: Criteria,
  plots: [Plot],
  variety: Name,
  trial: Trial,
  harvest: Harvest,
  trait: Trait,
) {
  spec counted = criteria.counted(plots)
  claim if criteria.sets_aside(trial) {
    result_of(counted, variety, trial, harvest, trait) is none
  } else {
    result_of(counted, variety, trial, harvest, trait)
        == result_of(plots, variety, trial, harvest, trait)
      and baseline_of(criteria, counted, trial, harvest, trait)
        == baseline_of(criteria, plots, trial, harvest, trait)
  }

  if not criteria.sets_aside(trial) {
    prove every name: Name {
      result_of(counted, name, trial, harvest, trait)
        == result_of(plots, name, trial, harvest, trait)
    } by {
      result_without(
        plots,
        name,
        trial,
        harvest,
        trait,
        plot => not criteria.sets_aside(plot.trial),
      )
    }
  }
}

proof fn agree_without(
  criteria: Criteria,
  a: [Plot],
  b: [Plot],
  variety: Name,
  trait: Trait,
  is_kept: fn(Plot) -> Bool,
) {
  require a.filter(is_kept) == b.filter(is_kept)
  require every plot: Plot { is_kept(plot) or says_nothing(plot, trait) }
  claim agree(criteria, a, b, variety, trait)

  prove every trial: Trial {
    every harvest: Harvest {
      every name: Name {
        result_of(a, name, trial, harvest, trait) == result_of(b, name, trial, harvest, trait)
      }
    }
  } by {
    result_without(a, name, trial, harvest, trait, is_kept)
    result_without(b, name, trial, harvest, trait, is_kept)  // Both equal what the kept plots give.
  }

  prove every trial: Trial {
    every harvest: Harvest {
      baseline_of(criteria, a, trial, harvest, trait)
        == baseline_of(criteria, b, trial, harvest, trait)
    }
  }
}

proof fn result_without(
  plots: [Plot],
  name: Name,
  trial: Trial,
  harvest: Harvest,
  trait: Trait,
  is_kept: fn(Plot) -> Bool,
) {
  require every plot in plots {
    if plot.variety == name and is_read(plot, trial, harvest, trait) {
      is_kept(plot) or says_nothing(plot, trait)
    }
  }

  claim result_of(plots, name, trial, harvest, trait)
    == result_of(plots.filter(is_kept), name, trial, harvest, trait)

  counting.filters_swap(
    plots,
    is_kept,
    plot => plot.variety == name and is_read(plot, trial, harvest, trait),
  )
  measures.silent_plots_are_left_out(
    plots.filter(plot => plot.variety == name and is_read(plot, trial, harvest, trait)),
    harvest,
    trait,
    is_kept,
  )
}
