// The plots that count, with an index to find those of one variety in one trial.
import ./plots { Name, Plot, Trial }

data Entry { trial: Trial, variety: Name }

fn entry_of(plot: Plot) -> Entry { Entry { trial: plot.trial, variety: plot.variety } }

pub type Records { pub readonly plots: List<Plot>, by_entry: Map<Entry, List<Plot>> }
  claim every plot in @plots { @by_entry.has(entry_of(plot)) }
  claim every entry, group in @by_entry {
    identical(group, @plots.filter(plot => entry_of(plot) == entry))
  }

pub fn Records.new(take plots: List<Plot>) -> Records {
  claim result.plots == plots

  by_entry = plots.group_by(entry_of)
  Records { plots, by_entry }
}

pub fn Records.plots_of(self, trial: Trial, variety: Name) -> [Plot] {
  claim result == @plots.filter(plot => plot.trial == trial and plot.variety == variety)

  @by_entry.get(Entry { trial, variety }) else []
}
