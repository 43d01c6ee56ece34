// Measures each trait from the plots that one variety has in one trial.
import ./arithmetic { exact_mean, mean, rounded }
import ./counting
import ./plots { Amount, Harvest, Plot, plant_cane }
import ./spelling

pub table Trait | title: Str      | unit: Str {
  cane_yield    | "cane yield"    | "t/ha"
  sugar_content | "sugar content" | "kg/t"
  sugar_yield   | "sugar yield"   | "t/ha"
  ratooning     | "ratooning"     | "% kept"
}

// Returns none if the plots say nothing about the trait at this harvest.
pub fn measure(plots: [Plot], harvest: Harvest, trait: Trait) -> Amount? {
  claim never panics
  claim result?.units == exact_measure(plots, harvest, trait)
  claim (result else 0) >= 0
  claim if result is not none {
    any plot in plots { plot.harvest == harvest and has_record(plot, trait) }
  }

  claim if result is not none and trait is :ratooning {
    plots.any(plot => plot.harvest == plant_cane)
  }

  match trait {
    :cane_yield => cane_yield(plots, harvest)
    :sugar_content => sugar_content(plots, harvest)
    :sugar_yield => sugar_yield(plots, harvest)
    :ratooning => ratooning(plots, harvest)
  }
}

// In ten-thousandths. A lost plot has no part in a mean yield, and a dead one adds nothing to it.
spec fn exact_measure(plots: [Plot], harvest: Harvest, trait: Trait) -> Int? {
  cane = exact_yield(plots, harvest)
  match trait {
    :cane_yield => cane
    :sugar_content => exact_sugar(plots, harvest)
    :sugar_yield if cane == 0 => 0
    :sugar_yield => rounded((try cane) * (try exact_sugar(plots, harvest)), 10_000_000)
    :ratooning => {
      paired = plots.filter(plot => is_paired(plots, plot, harvest))
      first = try exact_yield(paired, plant_cane)
      if harvest == plant_cane or first == 0 { return none }
      rounded((try exact_yield(paired, harvest)) * 1_000_000, first)
    }
  }
}

// This goes by the plot's label alone, so a plot's rows are kept or left out together.
spec fn is_paired(plots: [Plot], plot: Plot, ratoon: Harvest) -> Bool {
  has_yield(plots, spelling.key(plot.label), plant_cane)
    and has_yield(plots, spelling.key(plot.label), ratoon)
}

spec fn has_yield(plots: [Plot], label: Text, harvest: Harvest) -> Bool {
  any plot in plots {
    plot.harvest == harvest and plot.crop is not :lost and spelling.key(plot.label) == label
  }
}

spec fn exact_yield(plots: [Plot], harvest: Harvest) -> Int? {
  kept = plots.filter(plot => plot.harvest == harvest and plot.crop is not :lost)
  exact_mean(kept.map(plot => if plot.crop is :weighed(tonnes) { tonnes.units } else { 0 }))
}

spec fn exact_sugar(plots: [Plot], harvest: Harvest) -> Int? {
  sampled = plots.filter(plot => plot.harvest == harvest and plot.sugar is not none)
  exact_mean(sampled.map(plot => plot.sugar?.units else 0))
}

pub spec fn has_record(plot: Plot, trait: Trait) -> Bool {
  match trait {
    :cane_yield | :sugar_yield => plot.crop is not :lost
    :sugar_content => plot.sugar is not none
    :ratooning => plot.crop is not :lost and plot.harvest != plant_cane
  }
}

fn cane_yield(plots: [Plot], harvest: Harvest) -> Amount? {
  claim (result is none) == every plot in plots { plot.harvest != harvest or plot.crop is :lost }
  claim if result is some(tonnes) { 0 <= tonnes <= 1000 }
  claim result?.units == exact_yield(plots, harvest)

  proof results_in_units(plots, harvest)
  mean(plots.filter_map(plot => yield_at(plot, harvest)))
}

fn yield_at(plot: Plot, harvest: Harvest) -> Amount? {
  if plot.harvest != harvest { return none }
  match plot.crop {
    :weighed(tonnes) => tonnes
    :dead => 0
    :lost => none
  }
}

fn sugar_content(plots: [Plot], harvest: Harvest) -> Amount? {
  claim if result is some(sugar) { 0 < sugar <= 1000 }
  claim result?.units == exact_sugar(plots, harvest)

  proof results_in_units(plots, harvest)
  mean(plots.filter_map(plot => sugar_at(plot, harvest)))
}

fn sugar_at(plot: Plot, harvest: Harvest) -> Amount? {
  if plot.harvest != harvest { return none }
  try plot.sugar
}

// This multiplies the two means, since sugar is often sampled in only some of the plots.
fn sugar_yield(plots: [Plot], harvest: Harvest) -> Amount? {
  claim result?.units == exact_measure(plots, harvest, :sugar_yield)

  cane = try cane_yield(plots, harvest)
  if cane == 0 { return 0 }  // Dead cane has no sugar to sample, and yields none.

  sugar = try sugar_content(plots, harvest)
  cane.mul_div_decimal(sugar, 1000, :half_up) else panic("both are at most 1000")
}

// The percentage of its plant cane's yield that a ratoon keeps.
fn ratooning(plots: [Plot], harvest: Harvest) -> Amount? {
  claim result?.units == exact_measure(plots, harvest, :ratooning)

  if harvest == plant_cane { return none }
  first = try cane_yield(plots, plant_cane)
  if first == 0 { return none }

  regrown = try cane_yield(plots, harvest)
  kept =
    Amount.from_ratio(regrown.units * 100, first.units, :half_up) else panic("yields are limited")
  proof arithmetic.is_rounded(regrown.units * 1_000_000, first.units, kept.units)
  kept
}

// A lost plot has no effect on a variety's yields, wherever it's listed. If its sugar was sampled
// before it was lost, that sample still counts.
pub proof fn lost_plot_is_left_out(all: [Plot], at: Size, rest: [Plot], harvest: Harvest) {
  require at < all.size, all[at].crop is :lost, rest == all[..at] + all[at + 1..]

  claim measure(all, harvest, :cane_yield) == measure(rest, harvest, :cane_yield)
  claim measure(all, harvest, :ratooning) == measure(rest, harvest, :ratooning)
  claim if all[at].sugar is none {
    measure(all, harvest, :sugar_content) == measure(rest, harvest, :sugar_content)
      and measure(all, harvest, :sugar_yield) == measure(rest, harvest, :sugar_yield)
  }

  prove all == all[..at] + [all[at]] + all[at + 1..]
}

// The same, for any number of lost plots.
pub proof fn silent_plots_are_left_out(
  plots: [Plot],
  harvest: Harvest,
  trait: Trait,
  is_kept: fn(Plot) -> Bool,
) {
  require every plot in plots { is_kept(plot) or says_nothing(plot, trait) }
  claim measure(plots, harvest, trait) == measure(plots.filter(is_kept), harvest, trait) by {
    cases trait
  }

  counting.filter_keeps_results(plots, is_kept, plot => yield_at(plot, harvest))
  counting.filter_keeps_results(plots, is_kept, plot => yield_at(plot, plant_cane))
  if trait is :sugar_content | :sugar_yield {
    counting.filter_keeps_results(plots, is_kept, plot => sugar_at(plot, harvest))
  }
}

pub spec fn says_nothing(plot: Plot, trait: Trait) -> Bool {
  plot.crop is :lost and (plot.sugar is none or trait is :cane_yield | :ratooning)
}

// A measure reads no other harvest, except that ratooning reads the plant cane.
pub proof fn other_harvests_are_left_out(a: [Plot], b: [Plot], harvest: Harvest, trait: Trait) {
  require at_harvest(a, harvest) == at_harvest(b, harvest)
  require if trait is :ratooning { at_harvest(a, plant_cane) == at_harvest(b, plant_cane) }

  claim measure(a, harvest, trait) == measure(b, harvest, trait) by { cases trait }

  results_come_from_harvest(a, harvest)
  results_come_from_harvest(b, harvest)
  results_come_from_harvest(a, plant_cane)
  results_come_from_harvest(b, plant_cane)
}

pub spec fn at_harvest(plots: [Plot], harvest: Harvest) -> [Plot] {
  plots.filter(plot => plot.harvest == harvest)
}

proof fn results_come_from_harvest(plots: [Plot], harvest: Harvest) {
  claim plots.filter_map(plot => yield_at(plot, harvest))
    == at_harvest(plots, harvest).filter_map(plot => yield_at(plot, harvest))
  claim plots.filter_map(plot => sugar_at(plot, harvest))
    == at_harvest(plots, harvest).filter_map(plot => sugar_at(plot, harvest))
}

proof fn results_in_units(plots: [Plot], harvest: Harvest) {
  claim plots.filter_map(plot => yield_at(plot, harvest)).map(amount => amount.units)
    == plots
      .filter(plot => plot.harvest == harvest and plot.crop is not :lost)
      .map(plot => if plot.crop is :weighed(tonnes) { tonnes.units } else { 0 })
  claim plots.filter_map(plot => sugar_at(plot, harvest)).map(amount => amount.units)
    == plots
      .filter(plot => plot.harvest == harvest and plot.sugar is not none)
      .map(plot => plot.sugar?.units else 0)
}
