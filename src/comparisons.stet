// Sets a candidate beside the references that grew in the same trial, one harvest at a time.
import ./arithmetic { exact_mean, mean }
import ./counting
import ./criteria { Criteria }
import ./measures { Trait, at_harvest, exact_measure, measure }
import ./plots { Amount, Harvest, Name, Plot, Trial, plant_cane }
import ./records { Records }

part proofs/comparisons

pub data Comparison {
  trial: Trial,
  harvest: Harvest,
  trait: Trait,
  candidate: Amount?,  // None if its plots were lost, or this wasn't measured.
  baseline: Amount?,   // The references' mean, or none if it's zero or their results are too few.
} where (candidate else 0) >= 0, (baseline else 1) > 0

pub fn Comparison.is_made(self) -> Bool { @candidate is not none and @baseline is not none }

// Compares each trait at each harvest in which the variety has a plot. `own` is all of its plots.
pub fn compare_all(
  records: Records,
  criteria: Criteria,
  variety: Name,
  own: [Plot],
) -> List<Comparison> {
  proved require own == records.plots.filter(plot => plot.variety == variety)
  claim every comparison in result {
    comparison
      == compare(records, criteria, variety, comparison.trial, comparison.harvest, comparison.trait)
  }

  claim are_all_comparisons(criteria, records.plots, variety, result)

  harvests = Set.of(own.map(plot => (plot.trial, plot.harvest)))
  var comparisons = List<Comparison>()
  for (trial, harvest) in harvests {
    invariant every one in comparisons { is_fair(criteria, records.plots, variety, one) }
    invariant every one in comparisons {
      not _rest.has((one.trial, one.harvest))
        and own.any(plot => is_due(plot, one.trial, one.harvest, one.trait))
    }

    invariant comparisons.all_distinct(one => (one.trial, one.harvest, one.trait))
    invariant every plot in own {
      _rest.has((plot.trial, plot.harvest)) or every trait: Trait {
        if is_due(plot, plot.trial, plot.harvest, trait) {
          has_comparison(comparisons, plot.trial, plot.harvest, trait)
        }
      }
    }

    spec earlier = comparisons
    for at, trait in Trait.all {
      invariant earlier.is_prefix_of(comparisons)
      invariant every i in 0..at {
        (Trait.all[i] is :ratooning and harvest == plant_cane)
          or has_comparison(comparisons, trial, harvest, Trait.all[i])
      }

      if trait is :ratooning and harvest == plant_cane { continue }
      comparisons.push(compare(records, criteria, variety, trial, harvest, trait))
    }

    prove every trait: Trait {
      (trait is :ratooning and harvest == plant_cane)
        or has_comparison(comparisons, trial, harvest, trait)
    } by {
      cases trait
    }

    prove every one in earlier { comparisons.has(one) }
  }

  comparisons
}

// Each is fair, and there's exactly one for each trait of each harvest in which the variety has a
// plot.
pub spec fn are_all_comparisons(
  criteria: Criteria,
  plots: [Plot],
  variety: Name,
  all: [Comparison],
) -> Bool {
  are_real = every one in all {
    is_fair(criteria, plots, variety, one) and any plot in plots {
      plot.variety == variety and is_due(plot, one.trial, one.harvest, one.trait)
    }
  }

  none_is_left_out = every plot in plots {
    every trait: Trait {
      if plot.variety == variety and is_due(plot, plot.trial, plot.harvest, trait) {
        has_comparison(all, plot.trial, plot.harvest, trait)
      }
    }
  }

  are_real and none_is_left_out and all.all_distinct(one => (one.trial, one.harvest, one.trait))
}

pub spec fn is_due(plot: Plot, trial: Trial, harvest: Harvest, trait: Trait) -> Bool {
  plot.trial == trial
    and plot.harvest == harvest
    and not (trait is :ratooning and harvest == plant_cane)
}

pub spec fn has_comparison(
  all: [Comparison],
  trial: Trial,
  harvest: Harvest,
  trait: Trait,
) -> Bool {
  any one in all {
    one.trial == trial and one.harvest == harvest and one.trait == trait
  }
}

pub fn compare(
  records: Records,
  criteria: Criteria,
  variety: Name,
  trial: Trial,
  harvest: Harvest,
  trait: Trait,
) -> Comparison {
  claim result.trial == trial and result.harvest == harvest and result.trait == trait
  claim is_fair(criteria, records.plots, variety, result)

  proof reads_one_harvest(records.plots, variety, trial, harvest, trait)
  candidate = measure(records.plots_of(trial, variety), harvest, trait)

  // Each reference has one vote, however many plots it has. For ratooning, one that lacks either
  // harvest has none, so that losing a strong reference doesn't look like a decline.
  results =
    criteria.references.filter_map(name => measure(records.plots_of(trial, name), harvest, trait))
  proof references_read_one_harvest(records, criteria.references, trial, harvest, trait)
  middle = if results.size >= criteria.evidence.references { mean(results) } else { none }

  // Beside references that yielded nothing, any candidate would look good.
  baseline = if middle == 0 { none } else { middle }

  // This step makes the proof quicker and steadier.
  prove baseline?.units == baseline_of(criteria, records.plots, trial, harvest, trait)

  Comparison { trial, harvest, trait, candidate, baseline }
}

// One side is the variety's own result, and the other is the mean of the references' and of nobody
// else's, all from the comparison's trial and harvest.
pub spec fn is_fair(criteria: Criteria, plots: [Plot], variety: Name, one: Comparison) -> Bool {
  one.candidate?.units == result_of(plots, variety, one.trial, one.harvest, one.trait)
    and one.baseline?.units == baseline_of(criteria, plots, one.trial, one.harvest, one.trait)
}

pub spec fn baseline_of(
  criteria: Criteria,
  plots: [Plot],
  trial: Trial,
  harvest: Harvest,
  trait: Trait,
) -> Int? {
  results = criteria.references.filter_map(name => result_of(plots, name, trial, harvest, trait))
  if results.size < criteria.evidence.references { return none }
  middle = exact_mean(results)
  if middle == 0 { none } else { middle }
}

pub spec fn result_of(
  plots: [Plot],
  variety: Name,
  trial: Trial,
  harvest: Harvest,
  trait: Trait,
) -> Int? {
  exact_measure(
    plots.filter(plot => plot.variety == variety and is_read(plot, trial, harvest, trait)),
    harvest,
    trait,
  )
}

// In both lists the variety has the same results, and where it has one, the same baseline.
pub spec fn agree(criteria: Criteria, a: [Plot], b: [Plot], variety: Name, trait: Trait) -> Bool {
  every trial: Trial {
    every harvest: Harvest {
      own = result_of(a, variety, trial, harvest, trait)
      own == result_of(b, variety, trial, harvest, trait)
        and (own is none
          or baseline_of(criteria, a, trial, harvest, trait)
            == baseline_of(criteria, b, trial, harvest, trait))
    }
  }
}

// Ratooning also reads the trial's plant cane.
pub spec fn is_read(plot: Plot, trial: Trial, harvest: Harvest, trait: Trait) -> Bool {
  plot.trial == trial
    and (plot.harvest == harvest or (trait is :ratooning and plot.harvest == plant_cane))
}
