// Shows which plots a measure doesn't depend on, and that the code's means are the exact ones.
part of measures

// Lost and blank plots have no effect on a variety's yields, wherever they're listed. If one's
// sugar was sampled, that sample still counts.
pub proof fn silent_plots_are_left_out(
  plots: [Plot],
  harvest: Harvest,
  trait: Trait,
  is_kept: fn(Plot) -> Bool,
) {
  require every plot in plots { is_kept(plot) or says_nothing(plot, trait) }
  claim exact_measure(plots, harvest, trait)
      == exact_measure(plots.filter(is_kept), harvest, trait) by {
    cases trait
  }

  prove harvested(plots.filter(is_kept), harvest) == harvested(plots, harvest)
  prove harvested(plots.filter(is_kept), plant_cane) == harvested(plots, plant_cane)

  if trait is :sugar_content | :sugar_yield {
    prove sampled(plots.filter(is_kept), harvest) == sampled(plots, harvest)
  }
}

// A measure reads no other harvest, except that ratooning reads the plant cane.
pub proof fn other_harvests_are_left_out(a: [Plot], b: [Plot], harvest: Harvest, trait: Trait) {
  require at_harvest(a, harvest) == at_harvest(b, harvest)
  require if trait is :ratooning { at_harvest(a, plant_cane) == at_harvest(b, plant_cane) }

  claim exact_measure(a, harvest, trait) == exact_measure(b, harvest, trait)

  results_come_from_harvest(a, harvest)
  results_come_from_harvest(b, harvest)
  results_come_from_harvest(a, plant_cane)
  results_come_from_harvest(b, plant_cane)
}

pub spec fn at_harvest(plots: [Plot], harvest: Harvest) -> [Plot] {
  plots.filter(plot => plot.harvest == harvest)
}

proof fn results_come_from_harvest(plots: [Plot], harvest: Harvest) {
  claim harvested(plots, harvest) == harvested(at_harvest(plots, harvest), harvest)
  claim sampled(plots, harvest) == sampled(at_harvest(plots, harvest), harvest)
}

proof fn results_in_units(plots: [Plot], harvest: Harvest) {
  claim plots.filter_map(plot => yield_at(plot, harvest)).map(amount => amount.units)
    == harvested(plots, harvest)
      .map(plot => if plot.crop is :weighed(tonnes) { tonnes.units } else { 0 })
  claim plots.filter_map(plot => sugar_at(plot, harvest)).map(amount => amount.units)
    == sampled(plots, harvest).map(plot => plot.sugar?.units else 0)
}

// Matching one harvest's yields against the other's leaves just the paired plots.
proof fn paired_in_units(plots: [Plot], ratoon: Harvest, harvest: Harvest, other: Harvest) {
  require (harvest == plant_cane and other == ratoon) or (harvest == ratoon and other == plant_cane)
  require every plot in plots { plot_yield(plot, harvest) returns _ }
  require every plot in plots { plot_yield(plot, other) returns _ }

  spec planted = harvested(plots, plant_cane)
  spec ratoons = harvested(plots, ratoon)
  spec others = plots.filter_map(plot => plot_yield(plot, other))
  spec matched = also_in(plots.filter_map(plot => plot_yield(plot, harvest)), others)
  claim exact_mean(matched.map(amount => amount.units))
    == exact_yield(harvested(plots, harvest).filter(plot => is_paired(planted, ratoons, plot)))

  prove every plot in plots {
    if yield_at(plot, harvest) is not none {
      is_paired(planted, ratoons, plot)
        == others.any(one => one.label_key == spelling.key(plot.label))
    }
  }

  counting.filter_maps_agree(
    plots,
    plot => plot_yield(plot, harvest),
    one => if others.any(twin => twin.label_key == one.label_key) { one.tonnes } else { none },
    plot => is_paired(planted, ratoons, plot),
    plot => yield_at(plot, harvest),
  )
  paired = plots.filter(plot => is_paired(planted, ratoons, plot))
  results_in_units(paired, harvest)
  counting.filters_swap(
    plots,
    plot => is_paired(planted, ratoons, plot),
    plot => plot.harvest == harvest and has_yield(plot),
  )
}
