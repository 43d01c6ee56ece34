// What each site can take next season: one new trial, and more cuts of those that still stand.
import json { Json }
import ./criteria { Criteria }
import ./plots { Name, Plot, Trial }

pub type Room = Int where it >= 0

// A site that isn't listed has no room and no standing trial.
pub data Fields { sites: List<Field> }

pub data Field {
  name: Name,
  room: Room,            // How many varieties fit its new trial, references included.
  standing: List<Name>,  // Its trials that can be cut again.
}

pub Fields is Json

pub type BadField =
  | unknown_site(Name)
  | repeated_site(Name)
  | unknown_trial(Trial)
  | repeated_trial(Trial)

pub BadField is Shown {
  fn text(self) -> Text {
    match self {
      :unknown_site(site) => "the site \"{site}\" isn't in any region of the criteria"
      :repeated_site(site) => "the site \"{site}\" is listed twice"
      :unknown_trial(trial) => "the trial \"{trial.name}\" has no plots at \"{trial.site}\""
      :repeated_trial(trial) => "the trial \"{trial.name}\" is listed twice at \"{trial.site}\""
    }
  }
}

pub fn parse(text: Str) -> Fields { json.decode_strict<Fields>(text) }

// Fails on a site or a trial that's unknown or repeated. Another spelling counts as unknown.
pub fn Fields.check_names(self, criteria: Criteria, plots: [Plot]) {
  claim if succeeds { @sites.all_distinct(field => field.name) }

  known_sites = Set.of(criteria.sites())
  var sites = Set<Name>()
  for at, field in @sites {
    invariant every i in 0..at { sites.has(@sites[i].name) }
    invariant @sites[..at].all_distinct(earlier => earlier.name)

    if not known_sites.has(field.name) { fail BadField.unknown_site(field.name) }
    if not sites.add(field.name) { fail BadField.repeated_site(field.name) }
  }

  known_trials = Set.of(plots.map(plot => plot.trial))
  var trials = Set<Trial>()
  for trial in @standing_trials() {
    if not known_trials.has(trial) { fail BadField.unknown_trial(trial) }
    if not trials.add(trial) { fail BadField.repeated_trial(trial) }
  }
}

pub fn Fields.standing_trials(self) -> List<Trial> {
  claim every trial in result { @lists(trial) }

  @sites.flat_map(field => field.standing.map(name => Trial { site: field.name, name }))
}

pub spec fn Fields.lists(self, trial: Trial) -> Bool {
  any field in @sites { field.name == trial.site and field.standing.has(trial.name) }
}
