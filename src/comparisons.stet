// Sets a candidate beside the references that grew in the same trial, one harvest at a time.
import ./arithmetic { mean }
import ./criteria { Criteria }
import ./measures { Trait, at_harvest, measure }
import ./plots { Amount, Harvest, Name, Plot, Trial, plant_cane }
import ./records { Records }

pub data Comparison {
  trial: Trial,
  harvest: Harvest,
  trait: Trait,
  candidate: Amount?,  // None if its plots were lost, or this wasn't measured.
  baseline: Amount?,   // The references' mean, or none if too few of them have a result.
}

pub fn Comparison.is_made(self) -> Bool { @candidate is not none and @baseline is not none }

// Compares each trait at each harvest in which the variety has a plot. `own` is all of its plots.
pub fn compare_all(
  records: Records,
  criteria: Criteria,
  variety: Name,
  own: [Plot],
) -> List<Comparison> {
  claim every comparison in result {
    comparison
      == compare(records, criteria, variety, comparison.trial, comparison.harvest, comparison.trait)
  }

  claim every comparison in result { own.any(plot => plot.trial == comparison.trial) }

  var comparisons = List<Comparison>()
  for (trial, harvest) in Set.of(own.map(plot => (plot.trial, plot.harvest))) {
    for trait in Trait.all {
      if trait is :ratooning and harvest == plant_cane { continue }
      comparisons.push(compare(records, criteria, variety, trial, harvest, trait))
    }
  }

  comparisons
}

pub fn compare(
  records: Records,
  criteria: Criteria,
  variety: Name,
  trial: Trial,
  harvest: Harvest,
  trait: Trait,
) -> Comparison {
  candidate = measure(records.plots_of(trial, variety), harvest, trait)

  // Each reference has one vote, however many plots it has. For ratooning, one that lacks either
  // harvest has none, so that losing a strong reference doesn't look like a decline.
  results =
    criteria.references.filter_map(name => measure(records.plots_of(trial, name), harvest, trait))
  baseline = if results.size >= criteria.evidence.references { mean(results) } else { none }

  Comparison { trial, harvest, trait, candidate, baseline }
}

// Nothing that's recorded in another trial or harvest can change a comparison. Ratooning also
// reads the trial's plant cane, which is what each variety's ratoon is measured against.
pub proof fn only_the_same_trial_and_harvest_count(
  a: Records,
  b: Records,
  criteria: Criteria,
  variety: Name,
  trial: Trial,
  harvest: Harvest,
  trait: Trait,
) {
  require cut(a.plots, trial, harvest) == cut(b.plots, trial, harvest)
  require if trait is :ratooning {
    cut(a.plots, trial, plant_cane) == cut(b.plots, trial, plant_cane)
  }

  claim compare(a, criteria, variety, trial, harvest, trait)
    == compare(b, criteria, variety, trial, harvest, trait)

  prove every name: Name {
    measure(a.plots_of(trial, name), harvest, trait)
      == measure(b.plots_of(trial, name), harvest, trait)
  } by {
    same_for_variety(a, b, trial, name, harvest, trait)
  }

  prove criteria.references.filter_map(name => measure(a.plots_of(trial, name), harvest, trait))
    == criteria.references.filter_map(name => measure(b.plots_of(trial, name), harvest, trait))
}

proof fn same_for_variety(
  a: Records,
  b: Records,
  trial: Trial,
  name: Name,
  harvest: Harvest,
  trait: Trait,
) {
  require cut(a.plots, trial, harvest) == cut(b.plots, trial, harvest)
  require if trait is :ratooning {
    cut(a.plots, trial, plant_cane) == cut(b.plots, trial, plant_cane)
  }

  claim measure(a.plots_of(trial, name), harvest, trait)
    == measure(b.plots_of(trial, name), harvest, trait)

  filters_commute(a.plots, trial, name, harvest)
  filters_commute(b.plots, trial, name, harvest)
  filters_commute(a.plots, trial, name, plant_cane)
  filters_commute(b.plots, trial, name, plant_cane)
  measures.other_harvests_are_left_out(
    a.plots_of(trial, name),
    b.plots_of(trial, name),
    harvest,
    trait,
  )
}

proof fn filters_commute(plots: [Plot], trial: Trial, name: Name, harvest: Harvest) {
  claim at_harvest(plots.filter(plot => plot.trial == trial and plot.variety == name), harvest)
    == cut(plots, trial, harvest).filter(plot => plot.variety == name)
}

spec fn cut(plots: [Plot], trial: Trial, harvest: Harvest) -> [Plot] {
  plots.filter(plot => plot.trial == trial and plot.harvest == harvest)
}
