// Shows that a comparison reads only its own trial and harvest.
part of comparisons

proof fn references_read_one_harvest(
  records: Records,
  names: [Name],
  trial: Trial,
  harvest: Harvest,
  trait: Trait,
) {
  require every name in names {
    measure(records.plots_of(trial, name), harvest, trait) returns _
  }

  claim names
      .filter_map(name => measure(records.plots_of(trial, name), harvest, trait))
      .map(amount => amount.units)
    == names.filter_map(name => result_of(records.plots, name, trial, harvest, trait))

  prove every name in names {
    measure(records.plots_of(trial, name), harvest, trait)?.units
      == result_of(records.plots, name, trial, harvest, trait)
  } by {
    reads_one_harvest(records.plots, name, trial, harvest, trait)
  }

  counting.filter_map_same(
    names,
    name => measure(records.plots_of(trial, name), harvest, trait),
    amount => amount.units,
    name => result_of(records.plots, name, trial, harvest, trait),
  )
}

proof fn reads_one_harvest(
  plots: [Plot],
  name: Name,
  trial: Trial,
  harvest: Harvest,
  trait: Trait,
) {
  claim exact_measure(
    plots.filter(plot => plot.trial == trial and plot.variety == name),
    harvest,
    trait,
  ) == result_of(plots, name, trial, harvest, trait)

  all = plots.filter(plot => plot.trial == trial and plot.variety == name)
  some_of = plots.filter(plot => plot.variety == name and is_read(plot, trial, harvest, trait))
  filters_commute(plots, trial, name, harvest)
  read_at(plots, name, trial, harvest, trait, harvest)
  if trait is :ratooning { read_at(plots, name, trial, harvest, trait, plant_cane) }
  measures.other_harvests_are_left_out(all, some_of, harvest, trait)
}

proof fn read_at(
  plots: [Plot],
  name: Name,
  trial: Trial,
  harvest: Harvest,
  trait: Trait,
  wanted: Harvest,
) {
  require wanted == harvest or (trait is :ratooning and wanted == plant_cane)
  claim at_harvest(
    plots.filter(plot => plot.variety == name and is_read(plot, trial, harvest, trait)),
    wanted,
  ) == rows_at(plots, trial, wanted).filter(plot => plot.variety == name)
}

proof fn filters_commute(plots: [Plot], trial: Trial, name: Name, harvest: Harvest) {
  claim at_harvest(plots.filter(plot => plot.trial == trial and plot.variety == name), harvest)
    == rows_at(plots, trial, harvest).filter(plot => plot.variety == name)
}

spec fn rows_at(plots: [Plot], trial: Trial, harvest: Harvest) -> [Plot] {
  plots.filter(plot => plot.trial == trial and plot.harvest == harvest)
}
