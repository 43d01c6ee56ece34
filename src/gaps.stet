// Lists the evidence that a candidate still lacks.
import ./comparisons { Comparison }
import ./criteria { Bar, Count, Criteria, Percent, Region }
import ./decision { is_poor_in, is_settled_in, regions_covered }
import ./diseases { DiseaseResult }
import ./measures { Trait }
import ./plots { Harvest, Name, Trial }
import ./sites { Sites, Summary }

// `trait` is none for a disease's scores.
pub data Gap { need: Need, trait: Trait? = none }

// Where `region` is none, it's about wide advancement.
pub type Need =
  | disease_sites(disease: Name, tally: Tally)
  | complete_sites(region: Name?, tally: Tally)
  | regions(tally: Tally)
  | clearer_result(region: Name?, percent: Percent, advance_at: Percent)
  | harvests(site: Name, tally: Tally)
  // These two say why a harvest at an incomplete site couldn't be compared.
  | candidate_result(trial: Trial, harvest: Harvest)
  | reference_results(trial: Trial, harvest: Harvest)

pub data Tally { have: Size, need: Count }

pub fn find(
  criteria: Criteria,
  sites: Sites,
  diseases: [DiseaseResult],
  comparisons: [Comparison],
) -> List<Gap> {
  // A retest always says what's lacking.
  claim if decision.decide(criteria, sites, diseases) is :retest { not result.is_empty() }

  diseases.flat_map(found => disease_gaps(criteria, found))
    + criteria.bars.flat_map(bar => wide_gaps(criteria, sites, bar))
    + criteria.regions.flat_map(region => region_gaps(criteria, sites, region))
    + criteria.bars.flat_map(bar => site_gaps(sites, comparisons, bar.trait))
}

fn disease_gaps(criteria: Criteria, found: DiseaseResult) -> List<Gap> {
  claim result.is_empty() == (found.sites >= criteria.evidence.disease_sites)

  tally = Tally { have: found.sites, need: criteria.evidence.disease_sites }
  if tally.is_met() { [] } else { [Gap { need: :disease_sites(found.disease.name, tally) }] }
}

fn wide_gaps(criteria: Criteria, sites: Sites, bar: Bar) -> List<Gap> {
  var needs = List<Need>()
  is_blocked = criteria.regions.any(region => is_poor_in(criteria, sites, region))
  if need_for(none, sites.overall(bar.trait), bar, criteria.evidence.sites_for_wide, is_blocked)
      is some(need) {
    needs.push(need)
  }

  regions = Tally {
    have: regions_covered(criteria, sites, bar.trait),
    need: criteria.evidence.regions_for_wide,
  }

  if not regions.is_met() { needs.push(:regions(regions)) }
  needs.map(need => Gap { need, trait: bar.trait })
}

fn region_gaps(criteria: Criteria, sites: Sites, region: Region) -> List<Gap> {
  claim if result.is_empty() { is_settled_in(criteria, sites, region) }

  is_blocked = is_poor_in(criteria, sites, region)
  criteria.bars.filter_map(bar => {
    summary = sites.in_region(region, bar.trait)
    need = try need_for(region.name, summary, bar, criteria.evidence.sites_for_region, is_blocked)
    Gap { need, trait: bar.trait }
  })
}

// What it would take to tell whether one trait clears its bar. Settling a borderline result is no
// use if a poor one blocks advancement anyway.
fn need_for(
  region: Name?,
  summary: Summary,
  bar: Bar,
  sites_needed: Count,
  is_blocked: Bool,
) -> Need? {
  tally = Tally { have: summary.complete_sites, need: sites_needed }
  if not tally.is_met() { return :complete_sites(region, tally) }

  percent = try summary.percent
  if is_blocked or percent >= bar.advance_at { return none }
  :clearer_result(region, percent, bar.advance_at)
}

fn site_gaps(sites: Sites, comparisons: [Comparison], trait: Trait) -> List<Gap> {
  var needs = List<Need>()
  for found in sites.results {
    here = found.of(trait)
    if here.is_complete() { continue }
    needs.push(:harvests(found.site, Tally { have: here.harvests, need: here.harvests_needed }))

    for one in comparisons {
      if one.trait != trait or one.trial.site != found.site { continue }
      if one.candidate is none { needs.push(:candidate_result(one.trial, one.harvest)) }

      // With no percentage, any references that did have a result had all died.
      if one.baseline is none or (here.percent is none and one.baseline == 0) {
        needs.push(:reference_results(one.trial, one.harvest))
      }
    }
  }

  needs.map(need => Gap { need, trait })
}

fn Tally.is_met(self) -> Bool { @have >= @need }
