// Chooses the standing trials to cut again, so that a candidate's incomplete sites become complete.
import ./advancement { Assessment }
import ./criteria { Count, Criteria }
import ./measures { Trait }
import ./plots { Harvest, Name, Trial }
import ./sites { harvests_needed }
import ./standing { StandingTrial }

// The trial is to be cut this many times after its last harvest.
pub data Cut { trial: Trial, last_harvest: Harvest, times: Count }

// This is wider than a Harvest, since a sheet's harvests may be numbered up to the largest Int.
pub fn Cut.through(self) -> i128 { i128(@last_harvest) + @times }

// At most one cut for each site: the trial that needs the fewest, and then the first listed.
pub fn choose(criteria: Criteria, trials: [StandingTrial], one: Assessment) -> List<Cut> {
  claim every cut in result { trials.any(found => allows(criteria, found, one, cut)) }

  fewest_at_each_site(trials.filter_map(found => completing_cut(criteria, found, one)))
}

fn fewest_at_each_site(options: [Cut]) -> List<Cut> {
  claim every cut in result { options.has(cut) }

  options.group_by(cut => cut.trial.site).values().filter_map(here => here.min_by(cut => cut.times))
}

// Returns none if the site is already complete, or if this trial can't complete it.
fn completing_cut(criteria: Criteria, found: StandingTrial, one: Assessment) -> Cut? {
  claim if result is some(cut) { allows(criteria, found, one, cut) }

  if not found.varieties.has(one.variety) { return none }
  if found.references.size < criteria.evidence.references { return none }

  for_each_bar = criteria.bars.map(bar => {
    compared = compared_harvests(one, found.trial.site, bar.trait)
    cuts_needed(compared, found.last_harvest, harvests_needed(criteria, bar.trait))
  })

  times = for_each_bar.max() else panic("there's a bar")
  Cut { trial: found.trial, last_harvest: found.last_harvest, times: try Count.of(times) }
}

fn compared_harvests(one: Assessment, site: Name, trait: Trait) -> Set<Harvest> {
  made = one.comparisons.filter(
    pair => pair.trial.site == site and pair.trait == trait and pair.is_made()
  )
  Set.of(made.map(pair => pair.harvest))
}

// How many cuts after `last_harvest` it takes to have `needed` different harvests.
fn cuts_needed(compared: Set<Harvest>, last_harvest: Harvest, needed: Count) -> Int {
  var times = 0
  loop {
    // A cut that repeats a harvest from another trial adds nothing.
    others = compared.count(harvest => not (0 < harvest - last_harvest <= times))
    if times >= needed - others { return times }
    times = needed - others
  }
}

// The candidate stands in the trial, beside enough references.
pub spec fn allows(criteria: Criteria, found: StandingTrial, one: Assessment, cut: Cut) -> Bool {
  cut.trial == found.trial
    and cut.last_harvest == found.last_harvest
    and found.varieties.has(one.variety)
    and found.references.size >= criteria.evidence.references
}
