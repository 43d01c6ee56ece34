// Measures each trait from the plots that one variety has in one trial.
import ./arithmetic { exact_mean, mean, rounded }
import ./counting
import ./plots { Amount, Harvest, Plot, plant_cane }
import ./spelling

part proofs/measures

pub table Trait | title: Str      | unit: Str {
  cane_yield    | "cane yield"    | "t/ha"
  sugar_content | "sugar content" | "kg/t"
  sugar_yield   | "sugar yield"   | "t/ha"
  ratooning     | "ratooning"     | "% kept"
}

// Returns none if the plots say nothing about the trait at this harvest.
pub fn measure(plots: [Plot], harvest: Harvest, trait: Trait) -> Amount? {
  claim never panics
  claim result?.units == exact_measure(plots, harvest, trait)
  claim (result else 0) >= 0

  match trait {
    :cane_yield => cane_yield(plots, harvest)
    :sugar_content => sugar_content(plots, harvest)
    :sugar_yield => sugar_yield(plots, harvest)
    :ratooning => ratooning(plots, harvest)
  }
}

// In ten-thousandths. A lost plot has no part in a mean yield, and a dead one adds nothing to it.
pub spec fn exact_measure(plots: [Plot], harvest: Harvest, trait: Trait) -> Int? {
  claim if result is not none {
    any plot in plots { plot.harvest == harvest and has_record(plot, trait) }
  }

  claim if result is not none and trait is :ratooning {
    plots.any(plot => plot.harvest == plant_cane)
  }

  cane = exact_yield(harvested(plots, harvest))
  sugar = exact_sugar(sampled(plots, harvest))
  match trait {
    :cane_yield => cane
    :sugar_content => sugar
    :sugar_yield if cane == 0 => 0
    :sugar_yield => rounded((try cane) * (try sugar), 10_000_000)
    :ratooning if harvest == plant_cane => none
    :ratooning => exact_ratooning(harvested(plots, plant_cane), harvested(plots, harvest))
  }
}

pub spec fn has_yield(plot: Plot) -> Bool { plot.crop is :weighed(_) | :dead }

spec fn harvested(plots: [Plot], harvest: Harvest) -> [Plot] {
  plots.filter(plot => plot.harvest == harvest and has_yield(plot))
}

spec fn sampled(plots: [Plot], harvest: Harvest) -> [Plot] {
  plots.filter(plot => plot.harvest == harvest and plot.sugar is not none)
}

spec fn exact_yield(plots: [Plot]) -> Int? {
  exact_mean(plots.map(plot => if plot.crop is :weighed(tonnes) { tonnes.units } else { 0 }))
}

spec fn exact_sugar(plots: [Plot]) -> Int? {
  exact_mean(plots.map(plot => plot.sugar?.units else 0))
}

spec fn exact_ratooning(planted: [Plot], ratoons: [Plot]) -> Int? {
  first = try exact_yield(planted.filter(plot => is_paired(planted, ratoons, plot)))
  regrown = try exact_yield(ratoons.filter(plot => is_paired(planted, ratoons, plot)))
  if first == 0 { none } else { rounded(regrown * 1_000_000, first) }
}

// This goes by the plot's label alone, so a plot's rows are kept or left out together.
spec fn is_paired(planted: [Plot], ratoons: [Plot], plot: Plot) -> Bool {
  has_label_of(planted, plot) and has_label_of(ratoons, plot)
}

spec fn has_label_of(plots: [Plot], plot: Plot) -> Bool {
  any other in plots { spelling.key(other.label) == spelling.key(plot.label) }
}

pub spec fn has_record(plot: Plot, trait: Trait) -> Bool {
  match trait {
    :cane_yield | :sugar_yield => has_yield(plot)
    :sugar_content => plot.sugar is not none
    :ratooning => has_yield(plot) and plot.harvest != plant_cane
  }
}

fn cane_yield(plots: [Plot], harvest: Harvest) -> Amount? {
  claim (result is none) == every plot in plots { plot.harvest != harvest or not has_yield(plot) }
  claim if result is some(tonnes) { 0 <= tonnes <= 1000 }
  claim result?.units == exact_yield(harvested(plots, harvest))

  proof results_in_units(plots, harvest)
  mean(plots.filter_map(plot => yield_at(plot, harvest)))
}

fn yield_at(plot: Plot, harvest: Harvest) -> Amount? {
  if plot.harvest != harvest { return none }
  match plot.crop {
    :weighed(tonnes) => tonnes
    :dead => 0
    :lost | :blank => none
  }
}

fn sugar_content(plots: [Plot], harvest: Harvest) -> Amount? {
  // Whoever built the plots, no result rests on a percentage that was taken for kg/t.
  claim if result is some(sugar) { 30 <= sugar <= 1000 }
  claim result?.units == exact_sugar(sampled(plots, harvest))

  proof results_in_units(plots, harvest)
  mean(plots.filter_map(plot => sugar_at(plot, harvest)))
}

fn sugar_at(plot: Plot, harvest: Harvest) -> Amount? {
  if plot.harvest != harvest { return none }
  try plot.sugar
}

// This multiplies the two means, since sugar is often sampled in only some of the plots.
fn sugar_yield(plots: [Plot], harvest: Harvest) -> Amount? {
  claim result?.units == exact_measure(plots, harvest, :sugar_yield)

  cane = try cane_yield(plots, harvest)
  if cane == 0 { return 0 }  // Dead cane has no sugar to sample, and yields none.

  sugar = try sugar_content(plots, harvest)
  cane.mul_div_decimal(sugar, 1000, :half_up) else panic("both are at most 1000")
}

// The percentage of their plant cane's yield that the plots with a result at both harvests keep.
fn ratooning(plots: [Plot], harvest: Harvest) -> Amount? {
  claim result?.units == exact_measure(plots, harvest, :ratooning)

  if harvest == plant_cane { return none }
  planted = plots.filter_map(plot => plot_yield(plot, plant_cane))
  ratoons = plots.filter_map(plot => plot_yield(plot, harvest))
  proof paired_in_units(plots, harvest, plant_cane, harvest)
  proof paired_in_units(plots, harvest, harvest, plant_cane)
  share_kept(try mean(yields_also_in(planted, ratoons)), try mean(yields_also_in(ratoons, planted)))
}

fn share_kept(first: Amount, regrown: Amount) -> Amount? {
  require 0 <= first <= 1000, 0 <= regrown <= 1000
  claim never panics
  claim result?.units
    == if first == 0 { none } else { rounded(regrown.units * 1_000_000, first.units) }

  if first == 0 { return none }
  kept =
    Amount.from_ratio(regrown.units * 100, first.units, :half_up) else panic("yields are limited")
  proof arithmetic.is_rounded(regrown.units * 1_000_000, first.units, kept.units)
  kept
}

// A plot's yield at one harvest. The rest of its PlotId is the same for all of these plots, and
// comparing that too would slow the whole run.
data PlotYield { label_key: Text, tonnes: Amount } where 0 <= tonnes <= 1000

fn plot_yield(plot: Plot, harvest: Harvest) -> PlotYield? {
  tonnes = try yield_at(plot, harvest)
  PlotYield { label_key: plot.label_key(), tonnes }
}

fn yields_also_in(yields: [PlotYield], others: [PlotYield]) -> List<Amount> {
  claim result == also_in(yields, others)
  claim every tonnes in result { 0 <= tonnes <= 1000 }

  keys = Set.of(others.map(other => other.label_key))
  yields.filter_map(one => if keys.has(one.label_key) { one.tonnes } else { none })
}

spec fn also_in(yields: [PlotYield], others: [PlotYield]) -> [Amount] {
  yields.filter_map(one => if others.any(other => other.label_key == one.label_key) {
    one.tonnes
  } else {
    none
  })
}

pub spec fn says_nothing(plot: Plot, trait: Trait) -> Bool {
  not has_yield(plot) and (plot.sugar is none or trait is :cane_yield | :ratooning)
}
