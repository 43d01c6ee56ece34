// What can't change a candidate's outcome. Each law compares two calls of `evaluate`, where `x`
// is one candidate's assessment from the plots `a`, and `y` is its assessment from the plots `b`.
part of advancement

// Blank plots with no sample or score change no percentage and no verdict, however many there are,
// wherever they're listed, and whether they're a candidate's or a reference's.
pub proof fn blank_plots_with_no_data_change_nothing(
  criteria: Criteria,
  a: [Plot],
  b: [Plot],
  x: Assessment,
  y: Assessment,
) {
  require a.filter(plot => not is_blank_with_no_data(plot))
    == b.filter(plot => not is_blank_with_no_data(plot))
  require x.variety == y.variety
  claim if evaluate(criteria, a) returns xs
      and xs.has(x)
      and evaluate(criteria, b) returns ys
      and ys.has(y) {
    same_outcome(x, y)
  } by {
    without_blank_plots_with_no_data(criteria, a, b, x, y)
  }
}

// Nor do lost ones, except that they can turn a drop for performance into a retest, by showing that
// the candidate was grown in a region with no comparison.
pub proof fn plots_with_no_data_only_hold_off_a_drop(
  criteria: Criteria,
  a: [Plot],
  b: [Plot],
  x: Assessment,
  y: Assessment,
) {
  require a.filter(plot => not has_no_data(plot)) == b.filter(plot => not has_no_data(plot))
  require x.variety == y.variety
  claim if evaluate(criteria, a) returns xs
      and xs.has(x)
      and evaluate(criteria, b) returns ys
      and ys.has(y) {
    same_outcome_unless_spared(criteria, x, y)
  } by {
    without_plots_with_no_data(criteria, a, b, x, y)
  }
}

// A lost or blank plot that was sampled or scored still changes no result for cane yield or
// ratooning.
pub proof fn lost_or_blank_plots_change_no_yield(
  criteria: Criteria,
  a: [Plot],
  b: [Plot],
  x: Assessment,
  y: Assessment,
  trait: Trait,
) {
  require a.filter(plot => has_yield(plot)) == b.filter(plot => has_yield(plot))
  require x.variety == y.variety, trait is :cane_yield | :ratooning
  claim if evaluate(criteria, a) returns xs
      and xs.has(x)
      and evaluate(criteria, b) returns ys
      and ys.has(y) {
    same_results(x.sites, y.sites, trait)
  } by {
    agree_without(criteria, a, b, x.variety, trait, plot => has_yield(plot))
    results_agree(criteria, a, b, x, y, trait)
  }
}

// Only a candidate's own plots, and the references' in the same trial and harvest as one of those,
// can change its outcome. No other candidate can, and no other trial or harvest.
pub proof fn only_its_references_count(
  criteria: Criteria,
  a: [Plot],
  b: [Plot],
  x: Assessment,
  y: Assessment,
) {
  require x.variety == y.variety
  require a.filter(plot => bears_on(criteria, a, x.variety, plot))
    == b.filter(plot => bears_on(criteria, b, x.variety, plot))
  claim if evaluate(criteria, a) returns xs
      and xs.has(x)
      and evaluate(criteria, b) returns ys
      and ys.has(y) {
    same_outcome(x, y)
  } by {
    without_other_plots(criteria, a, b, x, y)
  }
}

// Whatever is recorded in the trials that are set aside changes no percentage and no complete site.
// It changes a verdict only by a score that disqualifies.
pub proof fn trials_set_aside_change_no_result(
  criteria: Criteria,
  a: [Plot],
  b: [Plot],
  x: Assessment,
  y: Assessment,
) {
  require a.filter(plot => not criteria.sets_aside(plot.trial))
    == b.filter(plot => not criteria.sets_aside(plot.trial))
  require x.variety == y.variety
  claim if evaluate(criteria, a) returns xs
      and xs.has(x)
      and evaluate(criteria, b) returns ys
      and ys.has(y) {
    every trait: Trait { same_results(x.sites, y.sites, trait) }
      and (x.verdict == y.verdict
        or is_diseased(criteria, a, x.variety) != is_diseased(criteria, b, x.variety))
  } by {
    without_trials_set_aside(criteria, a, b, x, y)
  }
}

spec fn bears_on(criteria: Criteria, plots: [Plot], variety: Name, plot: Plot) -> Bool {
  plot.variety == variety
    or (criteria.references.has(plot.variety) and any own in plots {
      own.variety == variety and own.trial == plot.trial and own.harvest == plot.harvest
    })
}

// Its yield is lost or blank, and it has no sample or score.
spec fn has_no_data(plot: Plot) -> Bool {
  not has_yield(plot) and plot.sugar is none and plot.scores.size == 0
}

spec fn is_blank_with_no_data(plot: Plot) -> Bool { has_no_data(plot) and plot.crop is :blank }

spec fn same_outcome(x: Assessment, y: Assessment) -> Bool {
  x.verdict == y.verdict and every trait: Trait { same_results(x.sites, y.sites, trait) }
}

spec fn same_outcome_unless_spared(criteria: Criteria, x: Assessment, y: Assessment) -> Bool {
  every trait: Trait { same_results(x.sites, y.sites, trait) }
    and (x.verdict == y.verdict or is_spared(criteria, x, y) or is_spared(criteria, y, x))
}

spec fn is_spared(criteria: Criteria, x: Assessment, y: Assessment) -> Bool {
  x.verdict == :retest
    and y.verdict == :drop(:performance)
    and decision.has_lost_region(criteria, x.sites, x.grown_at, y.grown_at)
}
