// Lists the evidence that a candidate still lacks.
import ./comparisons { Comparison }
import ./criteria { Bar, Count, Criteria, Percent, Region }
import ./decision { is_poor_in, is_settled_in, regions_covered }
import ./diseases { DiseaseResult }
import ./measures { Trait }
import ./plots { Harvest, Name, Trial }
import ./sites { Sites, Summary }

// `trait` is none for a disease's scores.
pub data Gap { need: Need, trait: Trait? = none }

// Where `region` is none, it's about wide advancement.
pub type Need =
  | disease_sites(disease: Name, tally: Tally)
  | complete_sites(region: Name?, tally: Tally)
  | regions(tally: Tally)
  | clearer_result(region: Name?, percent: Percent, advance_at: Percent)
  | harvests(site: Name, tally: Tally)
  // These two say why a harvest at an incomplete site couldn't be compared.
  | candidate_result(trial: Trial, harvest: Harvest)
  | reference_results(trial: Trial, harvest: Harvest)

pub data Tally { have: Size, need: Count }

pub fn find(
  criteria: Criteria,
  sites: Sites,
  diseases: [DiseaseResult],
  comparisons: [Comparison],
) -> List<Gap> {
  // `decide` claims that a retest lacks evidence, so a retest always says what's lacking.
  claim if decision.lacks_evidence(criteria, sites, diseases) { not result.is_empty() }
  claim every gap in result { is_real(criteria, sites, diseases, comparisons, gap) }

  diseases.flat_map(found => disease_gaps(criteria, found))
    + criteria.bars.flat_map(bar => wide_gaps(criteria, sites, bar))
    + criteria.regions.flat_map(region => region_gaps(criteria, sites, region))
    + criteria.bars.flat_map(bar => site_gaps(sites, comparisons, bar.trait))
}

// What the gap names really falls short, by the numbers that it gives.
pub spec fn is_real(
  criteria: Criteria,
  sites: Sites,
  diseases: [DiseaseResult],
  comparisons: [Comparison],
  gap: Gap,
) -> Bool {
  trait = gap.trait else return any found in diseases { lacks_scores(criteria, found, gap.need) }
  any bar in criteria.bars {
    bar.trait == trait
      and (lacks_overall(criteria, sites, bar, gap.need)
        or criteria.regions.any(region => lacks_in(criteria, sites, region, bar, gap.need))
        or lacks_at_a_site(sites, comparisons, trait, gap.need))
  }
}

spec fn lacks_scores(criteria: Criteria, found: DiseaseResult, need: Need) -> Bool {
  need is :disease_sites(name, tally)
    and name == found.disease.name
    and tally.is_short(found.sites, criteria.evidence.disease_sites)
}

spec fn lacks_overall(criteria: Criteria, sites: Sites, bar: Bar, need: Need) -> Bool {
  if need is :regions(tally) {
    return tally.is_short(
      regions_covered(criteria, sites, bar.trait),
      criteria.evidence.regions_for_wide,
    )
  }

  falls_short(none, sites.overall(bar.trait), bar, criteria.evidence.sites_for_wide, need)
}

spec fn lacks_in(criteria: Criteria, sites: Sites, region: Region, bar: Bar, need: Need) -> Bool {
  falls_short(
    region.name,
    sites.in_region(region, bar.trait),
    bar,
    criteria.evidence.sites_for_region,
    need,
  )
}

spec fn falls_short(
  scope: Name?,
  summary: Summary,
  bar: Bar,
  sites_needed: Int,
  need: Need,
) -> Bool {
  match need {
    :complete_sites(region, tally) =>
      region == scope and tally.is_short(summary.complete_sites, sites_needed)
    :clearer_result(region, percent, advance_at) => region == scope
      and percent == summary.percent
      and advance_at == bar.advance_at
      and percent < advance_at
    else => false
  }
}

spec fn lacks_at_a_site(sites: Sites, comparisons: [Comparison], trait: Trait, need: Need) -> Bool {
  match need {
    :harvests(site, tally) => any found in sites.results {
      found.site == site
        and tally.is_short(found.of(trait).harvests, found.of(trait).harvests_needed)
    }
    :candidate_result(trial, harvest) => any one in comparisons {
      one.trial == trial and one.harvest == harvest and one.trait == trait and one.candidate is none
    }
    :reference_results(trial, harvest) => any one in comparisons {
      one.trial == trial and one.harvest == harvest and one.trait == trait and one.baseline is none
    }
    else => false
  }
}

spec fn Tally.is_short(self, have: Int, need: Int) -> Bool {
  @have == have and @need == need and have < need
}

fn disease_gaps(criteria: Criteria, found: DiseaseResult) -> List<Gap> {
  claim result.is_empty() == (found.sites >= criteria.evidence.disease_sites)
  claim every gap in result {
    gap.trait is none and lacks_scores(criteria, found, gap.need)
  }

  tally = Tally { have: found.sites, need: criteria.evidence.disease_sites }
  if tally.is_met() { [] } else { [Gap { need: :disease_sites(found.disease.name, tally) }] }
}

fn wide_gaps(criteria: Criteria, sites: Sites, bar: Bar) -> List<Gap> {
  claim every gap in result {
    gap.trait == bar.trait and lacks_overall(criteria, sites, bar, gap.need)
  }

  var needs = List<Need>()
  is_blocked = criteria.regions.any(region => is_poor_in(criteria, sites, region))
  if need_for(none, sites.overall(bar.trait), bar, criteria.evidence.sites_for_wide, is_blocked)
      is some(need) {
    needs.push(need)
  }

  regions = Tally {
    have: regions_covered(criteria, sites, bar.trait),
    need: criteria.evidence.regions_for_wide,
  }

  if not regions.is_met() { needs.push(:regions(regions)) }
  needs.map(need => Gap { need, trait: bar.trait })
}

fn region_gaps(criteria: Criteria, sites: Sites, region: Region) -> List<Gap> {
  claim if result.is_empty() { is_settled_in(criteria, sites, region) }
  claim every gap in result {
    any bar in criteria.bars {
      gap.trait == bar.trait and lacks_in(criteria, sites, region, bar, gap.need)
    }
  }

  is_blocked = is_poor_in(criteria, sites, region)
  criteria.bars.filter_map(bar => {
    summary = sites.in_region(region, bar.trait)
    need = try need_for(region.name, summary, bar, criteria.evidence.sites_for_region, is_blocked)
    Gap { need, trait: bar.trait }
  })
}

// What it would take to tell whether one trait clears its bar. Settling a borderline result is no
// use if a poor one blocks advancement anyway.
fn need_for(
  region: Name?,
  summary: Summary,
  bar: Bar,
  sites_needed: Count,
  is_blocked: Bool,
) -> Need? {
  tally = Tally { have: summary.complete_sites, need: sites_needed }
  if not tally.is_met() { return :complete_sites(region, tally) }

  percent = try summary.percent
  if is_blocked or percent >= bar.advance_at { return none }
  :clearer_result(region, percent, bar.advance_at)
}

fn site_gaps(sites: Sites, comparisons: [Comparison], trait: Trait) -> List<Gap> {
  claim if result.is_empty() {
    sites.counts_only_complete(trait) and not sites.needs_stand_in(trait)
  }

  claim every gap in result {
    gap.trait == trait and lacks_at_a_site(sites, comparisons, trait, gap.need)
  }

  var needs = List<Need>()
  for found in sites.results {
    invariant every need in needs { lacks_at_a_site(sites, comparisons, trait, need) }

    here = found.of(trait)
    if here.is_complete() { continue }
    needs.push(:harvests(found.site, Tally { have: here.harvests, need: here.harvests_needed }))

    for one in comparisons {
      if one.trait != trait or one.trial.site != found.site { continue }
      if one.candidate is none { needs.push(:candidate_result(one.trial, one.harvest)) }
      if one.baseline is none { needs.push(:reference_results(one.trial, one.harvest)) }
    }
  }

  needs.map(need => Gap { need, trait })
}

fn Tally.is_met(self) -> Bool { @have >= @need }
