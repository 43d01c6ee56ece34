// Chooses the sites where a candidate has to be planted to reach one goal.
import ./criteria { Criteria }
import ./footing { Footing }
import ./goals { Goal }
import ./new_trials { NewTrials }
import ./plots { Name }

// Returns none if they don't all fit. `is_met` says that its results already fit the goal's row of
// the verdict table, so that it only lacks disease scores.
pub fn choose(
  criteria: Criteria,
  trials: NewTrials,
  footing: Footing,
  goal: Goal,
  is_met: Bool,
) -> Set<Name>? {
  claim if result is some(sites) {
    every site in sites { trials.has_room(site) }
  }

  var planted = Set<Name>()
  if not is_met {
    if goal is :wide { planted = try span_regions(criteria, trials, footing) }
    planted = try secure_goal(criteria, trials, footing, goal, planted)
  }

  for disease in criteria.diseases {
    planted = try cover_disease(criteria, trials, footing, disease.name, planted)
  }

  planted
}

fn span_regions(criteria: Criteria, trials: NewTrials, footing: Footing) -> Set<Name>? {
  claim if result is some(sites) {
    every site in sites { trials.has_room(site) }
  }

  var planted = Set<Name>()
  loop {
    new_regions = criteria.regions.filter(
      region => not region.sites.any(site => is_secured(footing, planted, site))
    )
    if criteria.regions.size - new_regions.size >= criteria.evidence.regions_for_wide {
      return planted
    }

    planted.add(try best_site(trials, footing, new_regions.flat_map(region => region.sites)))
  }
}

fn secure_goal(
  criteria: Criteria,
  trials: NewTrials,
  footing: Footing,
  goal: Goal,
  take planted: Set<Name>,
) -> Set<Name>? {
  claim if result is some(more) { adds_to(trials, old planted, more) }

  sites = goal.sites(criteria)
  while sites.count(site => is_secured(footing, planted, site)) < goal.sites_needed(criteria) {
    helpful = sites.filter(site => not is_secured(footing, planted, site))
    planted.add(try best_site(trials, footing, helpful))
  }

  // Without new results, the verdict would stay as it is.
  if not sites.any(site => footing.cuts.has(site) or planted.has(site)) {
    planted.add(try best_site(trials, footing, sites))
  }

  planted
}

fn cover_disease(
  criteria: Criteria,
  trials: NewTrials,
  footing: Footing,
  disease: Name,
  take planted: Set<Name>,
) -> Set<Name>? {
  claim if result is some(more) { adds_to(trials, old planted, more) }

  sites = criteria.sites()
  while sites.count(site => is_covered(footing, planted, site, disease))
      < criteria.evidence.disease_sites {
    helpful = sites.filter(site => not is_covered(footing, planted, site, disease))
    planted.add(try best_site(trials, footing, helpful))
  }

  planted
}

fn is_secured(footing: Footing, planted: Set<Name>, site: Name) -> Bool {
  footing.secures(site) or planted.has(site)
}

fn is_covered(footing: Footing, planted: Set<Name>, site: Name, disease: Name) -> Bool {
  footing.has_score(site, disease) or footing.standing.has(site) or planted.has(site)
}

// Of those with room: an unsecured one, then the one with the most free places, then the first.
fn best_site(trials: NewTrials, footing: Footing, helpful: [Name]) -> Name? {
  claim if result is some(site) { trials.has_room(site) }

  helpful
    .filter(site => trials.has_room(site))
    .min_by(site => (footing.secures(site), -trials.free_places(site)))
}

// No site was taken away, and each that was added has room.
spec fn adds_to(trials: NewTrials, before: Set<Name>, after: Set<Name>) -> Bool {
  every site in before { after.has(site) }
    and every site in after { before.has(site) or trials.has_room(site) }
}
