// Refuses plots that would otherwise give a wrong verdict without anyone noticing.
import ./criteria { Criteria }
import ./plots { Harvest, Name, Plot, PlotId, Trial }
import ./spelling

// `position` is the plot's index in the list that was given.
pub data BadPlot { position: Size, fault: Fault }

pub type Fault =
  | unknown_site(Name)
  | unknown_variety(Name)
  | unknown_disease(Name)
  | listed_twice
  | blank_after_death
  | respelled(name: Text, earlier: Text)

// A misspelled reference would leave every comparison without it, and be judged as a candidate.
pub data UnusedReference { name: Name }

// A listed candidate would otherwise get no verdict.
pub data UnusedCandidate { name: Name }

// A misspelled entry would leave the spoiled trial in.
pub data UnusedTrial { trial: Trial }

pub Fault is Shown {
  fn text(self) -> Text {
    match self {
      :unknown_site(site) => "the site \"{site}\" isn't in any region of the criteria"
      :unknown_variety(variety) =>
        "the variety \"{variety}\" isn't a candidate or a reference in the criteria"
      :unknown_disease(disease) => "the disease \"{disease}\" isn't in the criteria"
      :listed_twice => "this plot is already listed for this harvest"
      :blank_after_death => "this plot was dead at an earlier harvest, so its yield can't be blank"
      :respelled(name, earlier) => "\"{name}\" is also spelled \"{earlier}\""
    }
  }
}

BadPlot is Shown {
  fn text(self) -> Text { "plot {@position + 1}: {@fault}" }
}

UnusedReference is Shown {
  fn text(self) -> Text { "the reference \"{@name}\" has no plots" }
}

UnusedCandidate is Shown {
  fn text(self) -> Text { "the candidate \"{@name}\" has no plots" }
}

UnusedTrial is Shown {
  fn text(self) -> Text {
    "the trial \"{@trial.name}\" is set aside, but has no plots at \"{@trial.site}\""
  }
}

// Of several mistakes, the first in this order is the one that's reported.
pub fn check_plots(criteria: Criteria, plots: [Plot]) {
  claim if succeeds { are_valid(criteria, plots) }

  check_rows(criteria, plots)
  if find_blank_after_death(plots) is some(position) {
    fail BadPlot { position, fault: :blank_after_death }
  }

  check_varieties_have_plots(criteria, plots)
  check_set_aside_has_plots(criteria, plots)
}

// Checks each row against the criteria, and against the rows before it.
fn check_rows(criteria: Criteria, plots: [Plot]) {
  claim if succeeds {
    plots.all_distinct(plot => identity(plot)) and every plot in plots { is_known(criteria, plot) }
  }

  sites = Set.of(criteria.sites())
  names = criteria.listed_varieties()
  known_varieties = Set.of(names)
  var varieties = Spellings.of(names), trials_by_site = Map<Name, Spellings>()
  var listed = Set<(PlotId, Harvest)>()

  for position, plot in plots {
    invariant every i in 0..position {
      is_known(criteria, plots[i]) and listed.has(identity(plots[i]))
    }

    invariant plots[..position].all_distinct(earlier => identity(earlier))

    {
      if not sites.has(plot.trial.site) { fail Fault.unknown_site(plot.trial.site) }
      check_diseases(criteria, plot)
      varieties.add(plot.variety)
      if criteria.candidates is not none and not known_varieties.has(plot.variety) {
        fail Fault.unknown_variety(plot.variety)
      }

      trials_by_site.get_or_insert(plot.trial.site, Spellings {}).add(plot.trial.name)
      if not listed.add((plot.id(), plot.harvest)) { fail Fault.listed_twice }
    } catch fault {
      fail BadPlot { position, fault }
    }
  }
}

// A score under a misspelled name could otherwise never disqualify.
fn check_diseases(criteria: Criteria, plot: Plot) {
  claim succeeds == has_known_diseases(criteria, plot)

  for scored in plot.scores {
    if not criteria.diseases.any(disease => disease.name == scored.disease) {
      fail Fault.unknown_disease(scored.disease)
    }
  }
}

// A plot that died is often just left blank from then on. Leaving it out would flatter its
// variety, so the breeder has to say whether it's dead or lost.
pub fn find_blank_after_death(plots: [Plot]) -> Size? {
  var first_deaths = Map<PlotId, Harvest>()
  for plot in plots {
    if plot.crop is not :dead { continue }
    edit first = first_deaths.get_or_insert(plot.id(), plot.harvest)
    first = min(first, plot.harvest)
  }

  plots.find_where(plot => {
    plot.crop is :blank and first_deaths.get(plot.id()) is some(death) and death < plot.harvest
  })
}

fn check_varieties_have_plots(criteria: Criteria, plots: [Plot]) {
  claim if succeeds {
    every name in (criteria.candidates else []) { plots.any(plot => plot.variety == name) }
  }

  grown = Set.of(plots.map(plot => plot.variety))
  if criteria.references.first_where(name => not grown.has(name)) is some(name) {
    fail UnusedReference { name }
  }

  if (criteria.candidates else []).first_where(name => not grown.has(name)) is some(name) {
    fail UnusedCandidate { name }
  }
}

fn check_set_aside_has_plots(criteria: Criteria, plots: [Plot]) {
  claim if succeeds {
    every trial in (criteria.set_aside else []) { plots.any(plot => plot.trial == trial) }
  }

  spoiled = criteria.set_aside else return
  trials = Set.of(plots.map(plot => plot.trial))
  if spoiled.first_where(trial => not trials.has(trial)) is some(trial) {
    fail UnusedTrial { trial }
  }
}

// No plot is listed twice, no yield or score is at a site, of a variety or for a disease that isn't
// judged, and every listed candidate, and every trial that's set aside, has a plot.
pub spec fn are_valid(criteria: Criteria, plots: [Plot]) -> Bool {
  plots.all_distinct(plot => identity(plot))
    and every plot in plots { is_known(criteria, plot) }
    and every name in (criteria.candidates else []) { plots.any(plot => plot.variety == name) }
    and every trial in (criteria.set_aside else []) { plots.any(plot => plot.trial == trial) }
}

spec fn identity(plot: Plot) -> (PlotId, Harvest) {
  label_key = spelling.key(plot.label)
  (PlotId { trial: plot.trial, variety: plot.variety, label_key }, plot.harvest)
}

spec fn is_known(criteria: Criteria, plot: Plot) -> Bool {
  criteria.has_site(plot.trial.site)
    and has_known_diseases(criteria, plot)
    and if criteria.candidates is some(listed) {
      listed.has(plot.variety) or criteria.references.has(plot.variety)
    }
}

spec fn has_known_diseases(criteria: Criteria, plot: Plot) -> Bool {
  every scored in plot.scores {
    any disease in criteria.diseases { disease.name == scored.disease }
  }
}

// The first spelling of each name so far.
type Spellings { by_key: Map<Text, Text> = Map() }

fn Spellings.of(names: [Name]) -> Spellings {
  Spellings { by_key: Map.of(names, name => (spelling.key(name), Text(name))) }
}

fn Spellings.add(edit self, name: Str) {
  earlier = @by_key.get_or_insert(spelling.key(name), name)
  if earlier != name { fail Fault.respelled(name, earlier) }
}
