// Chooses the sites where a candidate has to be planted to reach one goal.
import ./counting
import ./criteria { Criteria }
import ./evidence { all_sites }
import ./footing { Footing }
import ./goals { Goal }
import ./new_trials { NewTrials }
import ./plots { Name }

part proofs/planting

// Returns none if they don't all fit. `is_met` says that its results already fit the goal's row of
// the verdict table, so that it only lacks disease scores.
pub fn choose(
  criteria: Criteria,
  trials: NewTrials,
  footing: Footing,
  goal: Goal,
  is_met: Bool,
) -> Set<Name>? {
  claim if result is some(sites) {
    every site in sites { trials.has_room(site) }
  }

  claim if result is some(sites) and not is_met and goal.is_in(criteria) {
    reaches(criteria, footing, sites, goal)
  }

  claim if result is some(sites) {
    every disease in criteria.diseases { covers(criteria, footing, sites, disease.name) }
  }

  var planted = Set<Name>()
  if not is_met {
    if goal is :wide { planted = try span_regions(criteria, trials, footing) }
    planted = try secure_goal(criteria, trials, footing, goal, planted)
  }

  for at, disease in criteria.diseases {
    // Sites are only added, so the goal stays within reach.
    invariant is_met or not goal.is_in(criteria) or reaches(criteria, footing, planted, goal)

    // And the earlier diseases stay covered.
    invariant every i in 0..at {
      covers(criteria, footing, planted, criteria.diseases[i].name)
    }

    spec before = planted
    planted = try cover_disease(criteria, trials, footing, disease.name, planted)
    proof more_sites_lose_nothing(criteria, footing, goal, before, planted)
  }

  planted
}

fn span_regions(criteria: Criteria, trials: NewTrials, footing: Footing) -> Set<Name>? {
  claim if result is some(sites) {
    every site in sites { trials.has_room(site) }
  }

  claim if result is some(sites) { spans(criteria, footing, sites) }

  var planted = Set<Name>()
  loop {
    new_regions = criteria.regions.filter(
      region => not region.sites.any(site => is_secured(footing, planted, site))
    )
    if criteria.regions.size - new_regions.size >= criteria.evidence.regions_for_wide {
      return planted
    }

    planted.add(try best_site(trials, footing, new_regions.flat_map(region => region.sites)))
  }
}

fn secure_goal(
  criteria: Criteria,
  trials: NewTrials,
  footing: Footing,
  goal: Goal,
  take planted: Set<Name>,
) -> Set<Name>? {
  proved require goal is not :wide or spans(criteria, footing, planted)
  claim if result is some(more) { adds_to(trials, old planted, more) }
  claim if result is some(more) { reaches(criteria, footing, more, goal) }

  sites = goal.sites(criteria)
  while sites.count(site => is_secured(footing, planted, site)) < goal.sites_needed(criteria) {
    invariant adds_to(trials, old planted, planted)

    helpful = sites.filter(site => not is_secured(footing, planted, site))
    planted.add(try best_site(trials, footing, helpful))
  }

  // Without new results, the verdict would stay as it is.
  if not sites.any(site => footing.cuts.has(site) or planted.has(site)) {
    planted.add(try best_site(trials, footing, sites))
  }

  proof more_sites_lose_nothing(criteria, footing, goal, old planted, planted)
  planted
}

fn cover_disease(
  criteria: Criteria,
  trials: NewTrials,
  footing: Footing,
  disease: Name,
  take planted: Set<Name>,
) -> Set<Name>? {
  claim if result is some(more) { adds_to(trials, old planted, more) }
  claim if result is some(more) { covers(criteria, footing, more, disease) }

  sites = criteria.sites()
  while sites.count(site => is_covered(footing, planted, site, disease))
      < criteria.evidence.disease_sites {
    helpful = sites.filter(site => not is_covered(footing, planted, site, disease))
    planted.add(try best_site(trials, footing, helpful))
  }

  planted
}

pub fn is_secured(footing: Footing, planted: Set<Name>, site: Name) -> Bool {
  footing.secures(site) or planted.has(site)
}

pub fn is_covered(footing: Footing, planted: Set<Name>, site: Name, disease: Name) -> Bool {
  footing.has_score(site, disease) or footing.standing.has(site) or planted.has(site)
}

// Of those with room: an unsecured one, then the one with the most free places, then the first.
fn best_site(trials: NewTrials, footing: Footing, helpful: [Name]) -> Name? {
  claim if result is some(site) { trials.has_room(site) }

  helpful
    .filter(site => trials.has_room(site))
    .min_by(site => (footing.secures(site), -trials.free_places(site)))
}

// No site was taken away, and each that was added has room.
spec fn adds_to(trials: NewTrials, before: Set<Name>, after: Set<Name>) -> Bool {
  every site in before { after.has(site) }
    and every site in after { before.has(site) or trials.has_room(site) }
}

spec fn spans(criteria: Criteria, footing: Footing, planted: Set<Name>) -> Bool {
  criteria.regions.count(region => region.sites.any(site => is_secured(footing, planted, site)))
    >= criteria.evidence.regions_for_wide
}

pub spec fn covers(
  criteria: Criteria,
  footing: Footing,
  planted: Set<Name>,
  disease: Name,
) -> Bool {
  all_sites(criteria).count(site => is_covered(footing, planted, site, disease))
    >= criteria.evidence.disease_sites
}

pub spec fn reaches(criteria: Criteria, footing: Footing, planted: Set<Name>, goal: Goal) -> Bool {
  goal.has_sites(criteria, site => is_secured(footing, planted, site))
}
