// Chooses the sites where a candidate has to be planted to reach one goal.
import ../counting
import ../criteria { Criteria }
import ../plots { Name }
import ./goals { Goal }
import ./head_start { HeadStart }
import ./new_trials { NewTrials }

part proofs/site_choice

// Returns none if they don't all fit. `is_met` says that its results already fit the goal's row of
// the verdict table, so that it only lacks disease scores.
pub fn choose(
  criteria: Criteria,
  trials: NewTrials,
  head_start: HeadStart,
  goal: Goal,
  is_met: Bool,
) -> Set<Name>? {
  claim if result is some(sites) {
    every site in sites { trials.has_room(site) }
  }

  claim if result is some(sites) and not is_met and goal.is_in(criteria) {
    reaches(criteria, head_start, sites, goal)
  }

  claim if result is some(sites) {
    every disease in criteria.diseases { covers(criteria, head_start, sites, disease.name) }
  }

  var planted = Set<Name>()
  if not is_met {
    if goal is :wide { planted = try span_regions(criteria, trials, head_start) }
    planted = try secure_goal(criteria, trials, head_start, goal, planted)
  }

  for at, disease in criteria.diseases {
    // Sites are only added, so the goal stays within reach.
    invariant is_met or not goal.is_in(criteria) or reaches(criteria, head_start, planted, goal)

    // And the earlier diseases stay covered.
    invariant every i in 0..at {
      covers(criteria, head_start, planted, criteria.diseases[i].name)
    }

    spec before = planted
    planted = try cover_disease(criteria, trials, head_start, disease.name, planted)
    proof more_sites_lose_nothing(criteria, head_start, goal, before, planted)
  }

  planted
}

fn span_regions(criteria: Criteria, trials: NewTrials, head_start: HeadStart) -> Set<Name>? {
  claim if result is some(sites) {
    every site in sites { trials.has_room(site) }
  }

  claim if result is some(sites) { spans(criteria, head_start, sites) }

  var planted = Set<Name>()
  loop {
    new_regions = criteria.regions.filter(
      region => not region.sites.any(site => is_secured(head_start, planted, site))
    )
    if criteria.regions.size - new_regions.size >= criteria.evidence.regions_for_wide {
      return planted
    }

    planted.add(try best_site(trials, head_start, new_regions.flat_map(region => region.sites)))
  }
}

fn secure_goal(
  criteria: Criteria,
  trials: NewTrials,
  head_start: HeadStart,
  goal: Goal,
  take planted: Set<Name>,
) -> Set<Name>? {
  proved require goal is not :wide or spans(criteria, head_start, planted)
  claim if result is some(more) { adds_to(trials, old planted, more) }
  claim if result is some(more) { reaches(criteria, head_start, more, goal) }

  sites = goal.sites(criteria)
  while sites.count(site => is_secured(head_start, planted, site)) < goal.sites_needed(criteria) {
    invariant adds_to(trials, old planted, planted)

    helpful = sites.filter(site => not is_secured(head_start, planted, site))
    planted.add(try best_site(trials, head_start, helpful))
  }

  // Without new results, the verdict would stay as it is.
  if not sites.any(site => head_start.cuts.has(site) or planted.has(site)) {
    planted.add(try best_site(trials, head_start, sites))
  }

  proof more_sites_lose_nothing(criteria, head_start, goal, old planted, planted)
  planted
}

fn cover_disease(
  criteria: Criteria,
  trials: NewTrials,
  head_start: HeadStart,
  disease: Name,
  take planted: Set<Name>,
) -> Set<Name>? {
  claim if result is some(more) { adds_to(trials, old planted, more) }
  claim if result is some(more) { covers(criteria, head_start, more, disease) }

  sites = criteria.sites()
  while sites.count(site => is_covered(head_start, planted, site, disease))
      < criteria.evidence.disease_sites {
    helpful = sites.filter(site => not is_covered(head_start, planted, site, disease))
    planted.add(try best_site(trials, head_start, helpful))
  }

  planted
}

pub fn is_secured(head_start: HeadStart, planted: Set<Name>, site: Name) -> Bool {
  head_start.secures(site) or planted.has(site)
}

pub fn is_covered(head_start: HeadStart, planted: Set<Name>, site: Name, disease: Name) -> Bool {
  head_start.has_score(site, disease) or head_start.standing.has(site) or planted.has(site)
}

// Of those with room: an unsecured one, then the one with the most free places, then the first.
fn best_site(trials: NewTrials, head_start: HeadStart, helpful: [Name]) -> Name? {
  claim if result is some(site) { trials.has_room(site) }

  helpful
    .filter(site => trials.has_room(site))
    .min_by(site => (head_start.secures(site), -trials.free_places(site)))
}

// No site was taken away, and each that was added has room.
spec fn adds_to(trials: NewTrials, before: Set<Name>, after: Set<Name>) -> Bool {
  every site in before { after.has(site) }
    and every site in after { before.has(site) or trials.has_room(site) }
}

spec fn spans(criteria: Criteria, head_start: HeadStart, planted: Set<Name>) -> Bool {
  criteria.regions.count(region => region.sites.any(site => is_secured(head_start, planted, site)))
    >= criteria.evidence.regions_for_wide
}

pub spec fn covers(
  criteria: Criteria,
  head_start: HeadStart,
  planted: Set<Name>,
  disease: Name,
) -> Bool {
  criteria.all_sites().count(site => is_covered(head_start, planted, site, disease))
    >= criteria.evidence.disease_sites
}

pub spec fn reaches(
  criteria: Criteria,
  head_start: HeadStart,
  planted: Set<Name>,
  goal: Goal,
) -> Bool {
  goal.has_sites(criteria, site => is_secured(head_start, planted, site))
}
