// Finds the varieties that still stand in each trial that can be cut again.
import ../counting
import ../criteria { Criteria }
import ../fields { Fields }
import ../plots { Harvest, Name, Plot, PlotId, Trial, plant_cane }
import ../spelling

part proofs/standing

pub data StandingTrial {
  trial: Trial,
  last_harvest: Harvest,
  varieties: Set<Name>,    // All that stand.
  references: List<Name>,  // Those that stand, in the order of the criteria.
}

// The trials come as the fields list them. One that has none of these plots, as when it's set
// aside, is left out, and so is one that has never been cut.
pub fn find(criteria: Criteria, plots: [Plot], fields: Fields) -> List<StandingTrial> {
  claim every found in result { is_accurate(criteria, plots, fields, found) }
  claim every trial in fields.standing_trials() {
    last_harvest_of(plots, trial) == 0 or result.any(found => found.trial == trial)
  }

  by_trial = plots.group_by(plot => plot.trial)
  fields.standing_trials().filter_map(trial => inspect(criteria, trial, try by_trial.get(trial)))
}

fn inspect(criteria: Criteria, trial: Trial, own: [Plot]) -> StandingTrial? {
  proved require every plot in own { plot.trial == trial }
  claim (result is none) == (latest(own) == 0)
  claim if result is some(found) {
    found.trial == trial
      and found.last_harvest == latest(own)
      and found.references == references_among(criteria, own)
      and every name: Name {
        found.varieties.has(name) == stands_among(criteria, own, name)
      }
  }

  // A score or a death may be written down before the cut, so neither shows that it took place.
  last_harvest = try own.filter_map(harvest_if_cut).max()
  varieties = Set.of(living_plots(criteria, own, last_harvest).map(id => Name(id.variety)))
  prove every name: Name { varieties.has(name) == stands_among(criteria, own, name) }
  references = criteria.references.filter(name => varieties.has(name))
  StandingTrial { trial, last_harvest, varieties, references }
}

// Rows with blank yields never change what stands, at whatever harvest, and wherever they're
// listed.
pub proof fn blank_rows_change_nothing(criteria: Criteria, a: [Plot], b: [Plot], trial: Trial) {
  require a.filter(plot => plot.crop is not :blank) == b.filter(plot => plot.crop is not :blank)
  claim last_harvest_of(a, trial) == last_harvest_of(b, trial)
  claim every name: Name {
    stands(criteria, a, trial, name) == stands(criteria, b, trial, name)
  }

  blanks_are_left_out(criteria, a.filter(plot => plot.trial == trial))
  blanks_are_left_out(criteria, b.filter(plot => plot.trial == trial))

  // Without their blanks, the trial has the same rows in both.
  counting.filters_swap(a, plot => plot.trial == trial, plot => plot.crop is not :blank)
  counting.filters_swap(b, plot => plot.trial == trial, plot => plot.crop is not :blank)
}

fn harvest_if_cut(plot: Plot) -> Harvest? {
  match plot.crop {
    :weighed(_) | :lost => plot.harvest
    :dead | :blank => none
  }
}

fn living_plots(criteria: Criteria, own: [Plot], last_harvest: Harvest) -> List<PlotId> {
  proved require last_harvest == latest(own), own.size > 0
  proved require every plot in own { plot.trial == own[0].trial }
  claim every id in result { stands_among(criteria, own, id.variety) }
  claim every name: Name {
    if stands_among(criteria, own, name) { result.any(id => id.variety == name) }
  }

  died = Set.of(dead_after(own, last_harvest))
  var alive = weighed_at(own, last_harvest).filter(id => not died.has(id))

  // Ratooning compares a plot with its own plant cane.
  if criteria.bars.any(bar => bar.trait is :ratooning) {
    planted = Set.of(weighed_at(own, plant_cane))
    alive = alive.filter(id => planted.has(id))
  }

  prove every id: PlotId {
    alive.has(id)
      == (id.trial == own[0].trial
        and was_weighed(own, last_harvest, id.variety, id.label_key)
        and is_alive(criteria, own, id.variety, id.label_key))
  }

  prove every id in alive {
    was_weighed(own, latest(own), id.variety, id.label_key)
      and is_alive(criteria, own, id.variety, id.label_key)
  }

  prove every plot in own {
    if is_weighed(plot, latest(own))
        and is_alive(criteria, own, plot.variety, spelling.key(plot.label)) {
      alive.has(PlotId {
        trial: plot.trial,
        variety: plot.variety,
        label_key: spelling.key(plot.label),
      })
    }
  }

  alive
}

fn weighed_at(own: [Plot], harvest: Harvest) -> List<PlotId> {
  proved require own.size > 0, every plot in own { plot.trial == own[0].trial }
  claim every id: PlotId {
    result.has(id)
      == (id.trial == own[0].trial and was_weighed(own, harvest, id.variety, id.label_key))
  }

  own.filter_map(plot => if plot.harvest == harvest and plot.crop is :weighed(_) {
    plot.id()
  } else {
    none
  })
}

fn dead_after(own: [Plot], harvest: Harvest) -> List<PlotId> {
  proved require own.size > 0, every plot in own { plot.trial == own[0].trial }
  claim every id: PlotId {
    result.has(id)
      == (id.trial == own[0].trial and died_after(own, harvest, id.variety, id.label_key))
  }

  own.filter_map(plot => if plot.harvest > harvest and plot.crop is :dead {
    plot.id()
  } else {
    none
  })
}

pub spec fn is_accurate(
  criteria: Criteria,
  plots: [Plot],
  fields: Fields,
  found: StandingTrial,
) -> Bool {
  fields.lists(found.trial)
    and found.last_harvest == last_harvest_of(plots, found.trial)
    and found.references == standing_references(criteria, plots, found.trial)
    and every name: Name {
      found.varieties.has(name) == stands(criteria, plots, found.trial, name)
    }
}

pub spec fn stands(criteria: Criteria, plots: [Plot], trial: Trial, variety: Name) -> Bool {
  stands_among(criteria, plots.filter(plot => plot.trial == trial), variety)
}

pub spec fn standing_references(criteria: Criteria, plots: [Plot], trial: Trial) -> [Name] {
  references_among(criteria, plots.filter(plot => plot.trial == trial))
}

pub spec fn last_harvest_of(plots: [Plot], trial: Trial) -> Int {
  latest(plots.filter(plot => plot.trial == trial))
}

spec fn stands_among(criteria: Criteria, own: [Plot], variety: Name) -> Bool {
  opaque  // The plan's proofs only pass this on, and run out of time if they look inside it.

  claim if result { own.size > 0 }

  any plot in own {
    plot.variety == variety
      and is_weighed(plot, latest(own))
      and is_alive(criteria, own, variety, spelling.key(plot.label))
  }
}

spec fn is_alive(criteria: Criteria, own: [Plot], variety: Name, key: Text) -> Bool {
  not died_after(own, latest(own), variety, key)
    and if criteria.bars.any(bar => bar.trait is :ratooning) {
      was_weighed(own, plant_cane, variety, key)
    }
}

spec fn references_among(criteria: Criteria, own: [Plot]) -> [Name] {
  criteria.references.filter(name => stands_among(criteria, own, name))
}

// The last harvest at which a plot was weighed or lost, or 0 if there's none.
spec fn latest(own: [Plot]) -> Int {
  own.filter(plot => plot.crop is :weighed(_) | :lost).map(plot => plot.harvest).max() else 0
}

spec fn died_after(own: [Plot], harvest: Int, variety: Name, key: Text) -> Bool {
  any plot in own {
    plot.variety == variety
      and plot.harvest > harvest
      and plot.crop is :dead
      and spelling.key(plot.label) == key
  }
}

spec fn was_weighed(own: [Plot], harvest: Int, variety: Name, key: Text) -> Bool {
  any plot in own {
    plot.variety == variety and is_weighed(plot, harvest) and spelling.key(plot.label) == key
  }
}

spec fn is_weighed(plot: Plot, harvest: Int) -> Bool {
  plot.harvest == harvest and plot.crop is :weighed(_)
}
