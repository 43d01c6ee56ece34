// Chooses the standing trials to cut again, so that a candidate's incomplete sites become complete.
import ../advancement { Assessment }
import ../counting { different }
import ../criteria { Count, Criteria }
import ../measures { Trait }
import ../plots { Harvest, Name, Trial }
import ../sites { harvests_asked, harvests_needed, made_at }
import ./standing { StandingTrial }

part proofs/cuts

// One candidate needs the trial cut this many times after its last harvest. site_work.stet gathers
// a trial's requests into one TrialCut.
pub data CutRequest { trial: Trial, last_harvest: Harvest, times: Count }

// This is wider than a Harvest, since a sheet's harvests may be numbered up to the largest Int.
pub fn CutRequest.through(self) -> i128 { i128(@last_harvest) + @times }

// At most one cut for each site: the trial that needs the fewest, and then the first listed.
pub fn choose(criteria: Criteria, trials: [StandingTrial], one: Assessment) -> List<CutRequest> {
  claim every cut in result { trials.any(found => allows(criteria, found, one, cut)) }
  claim every cut in result { suffices(criteria, one, cut) }

  fewest_at_each_site(trials.filter_map(found => completing_cut(criteria, found, one)))
}

fn fewest_at_each_site(options: [CutRequest]) -> List<CutRequest> {
  claim every cut in result { options.has(cut) }

  options.group_by(cut => cut.trial.site).values().filter_map(here => here.min_by(cut => cut.times))
}

// Returns none if the site is already complete, or if this trial can't complete it.
fn completing_cut(criteria: Criteria, found: StandingTrial, one: Assessment) -> CutRequest? {
  claim if result is some(cut) { allows(criteria, found, one, cut) }
  claim if result is some(cut) { suffices(criteria, one, cut) }

  if not found.varieties.has(one.variety) { return none }
  if found.references.size < criteria.evidence.references { return none }

  for_each_bar = criteria.bars.map(
    bar => cuts_needed(criteria, one, found.trial.site, bar.trait, found.last_harvest)
  )

  times = for_each_bar.max() else panic("there's a bar")
  CutRequest { trial: found.trial, last_harvest: found.last_harvest, times: try Count.of(times) }
}

// How many cuts after `last_harvest` it takes to complete the site for one trait.
fn cuts_needed(
  criteria: Criteria,
  one: Assessment,
  site: Name,
  trait: Trait,
  last_harvest: Harvest,
) -> Int {
  claim every through: i128 {
    if through >= last_harvest + result {
      completes(criteria, one, site, trait, last_harvest, through)
    }
  }

  compared = compared_harvests(one, site, trait)
  needed = harvests_needed(criteria, trait)
  var times = 0
  loop {
    // A cut that repeats a harvest from another trial adds nothing.
    others = compared.filter(harvest => not (0 < harvest - last_harvest <= times))
    if times >= needed - others.size {
      prove every through: i128 {
        if through >= last_harvest + times {
          completes(criteria, one, site, trait, last_harvest, through)
        }
      } by {
        cuts_add_harvests(harvests_at(one, site, trait), others, last_harvest, times, through)
      }

      return times
    }

    times = needed - others.size
  }
}

fn compared_harvests(one: Assessment, site: Name, trait: Trait) -> List<Int> {
  claim result.all_distinct(harvest => harvest)
  claim every harvest in result { harvests_at(one, site, trait).has(harvest) }

  made = one.comparisons.filter(
    pair => pair.trial.site == site and pair.trait == trait and pair.is_made()
  )
  Set.of(made.map(pair => Int(pair.harvest))).keys()
}

// The candidate stands in the trial, beside enough references.
pub spec fn allows(
  criteria: Criteria,
  found: StandingTrial,
  one: Assessment,
  cut: CutRequest,
) -> Bool {
  cut.trial == found.trial
    and cut.last_harvest == found.last_harvest
    and found.varieties.has(one.variety)
    and found.references.size >= criteria.evidence.references
}

// The site is complete for every bar after this cut, or after a longer one.
pub spec fn suffices(criteria: Criteria, one: Assessment, cut: CutRequest) -> Bool {
  every bar in criteria.bars {
    every through: i128 {
      if through >= cut.last_harvest + cut.times {
        completes(criteria, one, cut.trial.site, bar.trait, cut.last_harvest, through)
      }
    }
  }
}

// With the harvests after `last` and up to `through`, the site has enough different ones.
pub spec fn completes(
  criteria: Criteria,
  one: Assessment,
  site: Name,
  trait: Trait,
  last: Int,
  through: Int,
) -> Bool {
  different(harvests_at(one, site, trait) + range_list(last + 1, through + 1)).size
    >= harvests_asked(criteria, trait)
}

spec fn harvests_at(one: Assessment, site: Name, trait: Trait) -> [Int] {
  made_at(one.comparisons, site, trait).map(pair => Int(pair.harvest))
}
