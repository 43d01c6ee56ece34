// Finds the varieties that still stand in each trial that can be cut again.
import ./criteria { Criteria }
import ./fields { Fields }
import ./plots { Harvest, Name, Plot, Trial, plant_cane }
import ./spelling

pub data StandingTrial {
  trial: Trial,
  last_harvest: Harvest,
  varieties: Set<Name>,    // All that stand.
  references: List<Name>,  // Those that stand, in the order of the criteria.
}

// The trials come as the fields list them. Each has to have a plot.
pub fn find(criteria: Criteria, plots: [Plot], fields: Fields) -> List<StandingTrial> {
  by_trial = plots.group_by(plot => plot.trial)
  fields.standing_trials().map(
    trial => inspect(criteria, trial, by_trial.get(trial) else panic("the fields were checked"))
  )
}

// `own` is all of the trial's plots.
fn inspect(criteria: Criteria, trial: Trial, own: [Plot]) -> StandingTrial {
  last_harvest = own.map(plot => plot.harvest).max() else panic("the trial has a plot")
  var alive = weighed_at(own, last_harvest)

  // Ratooning compares a plot with its own plant cane.
  if criteria.bars.any(bar => bar.trait is :ratooning) {
    planted = Set.of(weighed_at(own, plant_cane))
    alive = alive.filter(plot => planted.has(plot))
  }

  varieties = Set.of(alive.map(plot => plot.variety))
  references = criteria.references.filter(name => varieties.has(name))
  StandingTrial { trial, last_harvest, varieties, references }
}

// What a plot keeps from one harvest to the next, however its label is spelled.
data PlotId { variety: Name, key: Text }

fn weighed_at(plots: [Plot], harvest: Harvest) -> List<PlotId> {
  plots
    .filter(plot => plot.harvest == harvest and plot.crop is :weighed(_))
    .map(plot => PlotId { variety: plot.variety, key: spelling.key(plot.label) })
}
