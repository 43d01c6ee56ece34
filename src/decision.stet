// Turns what's known about a candidate into a verdict. Its claims' terms are in verdict_table.stet.
import ./criteria { Bar, Count, Criteria, Region }
import ./diseases { DiseaseResult }
import ./measures { Trait }
import ./plots { Name }
import ./sites { Sites, Summary, same_results, stand_ins_are_counted, sugar_or_cane }
import ./ways { Ways }

part verdict_table, proofs/decision

pub type Verdict = advance_widely | advance_for(region: Name) | retest | drop(DropReason)

pub type DropReason = disease | performance

pub fn Verdict.advances(self) -> Bool { self is :advance_widely | :advance_for(_) }

// `grown_at` is the sites where the candidate was grown, even if nothing there could be compared.
pub fn decide(
  criteria: Criteria,
  sites: Sites,
  grown_at: [Name],
  diseases: [DiseaseResult],
) -> Verdict {
  claim (result == :drop(:disease)) == diseases.any(found => found.disqualifies())

  // Nothing advances on less evidence, or a lower result, than the breeders asked for.
  claim if result.advances() {
    every found in diseases { found.sites >= criteria.evidence.disease_sites }
  }

  claim if result is :advance_widely {
    every bar in criteria.bars {
      sites.overall(bar.trait).complete_sites >= criteria.evidence.sites_for_wide
        and regions_covered(criteria, sites, bar.trait) >= criteria.evidence.regions_for_wide
        and sites.overall(bar.trait).percent is some(percent)
        and percent >= bar.advance_at
    }
  }

  claim if result is :advance_for(name) {
    any region in criteria.regions {
      region.name == name and every bar in criteria.bars {
        sites.in_region(region, bar.trait).complete_sites >= criteria.evidence.sites_for_region
          and sites.in_region(region, bar.trait).percent is some(percent)
          and percent >= bar.advance_at
      }
    }
  }

  // A healthy candidate is dropped only for a poor result that was really measured.
  claim if result == :drop(:performance) {
    any bar in criteria.bars {
      is_firmly_poor(sites.overall(bar.trait), bar, criteria.evidence.sites_for_wide)
        or any region in criteria.regions {
          is_firmly_poor(
            sites.in_region(region, bar.trait),
            bar,
            criteria.evidence.sites_for_region,
          )
        }
    }
  }

  // A good mean never hides a poor region, and a poor one never hides a promising region.
  claim if result is :advance_widely {
    every region in criteria.regions { not has_poor_trait(criteria, sites, region) }
  }

  claim if result == :drop(:performance) {
    every region in criteria.regions {
      if region.has_any(grown_at) or was_compared_in(criteria, sites, region) {
        has_poor_trait(criteria, sites, region)
      }
    }
  }

  // Incomplete sites never cause an advance or a drop that the complete ones don't support.
  claim if result is :advance_widely { wide_row_fits_every_way(criteria, sites) }
  claim if result == :drop(:performance) { drop_row_fits_every_way(criteria, sites, grown_at) }
  claim if result is :advance_for(name) {
    any region in criteria.regions {
      region.name == name and region_row_fits_every_way(criteria, sites, region)
    }
  }

  // Leaving a site's sugar unsampled never hides its cane yield from a bar on sugar yield.
  claim every bar in criteria.bars {
    if bar.trait is :sugar_yield { hides_no_crop(criteria, sites, bar, result) }
  }

  // A healthy candidate gets the verdict that it has earned, and isn't just sent for a retest.
  spec is_healthy = not diseases.any(found => found.disqualifies())
  spec is_screened = every found in diseases { found.sites >= criteria.evidence.disease_sites }
  claim if is_healthy and drop_row_fits_every_way(criteria, sites, grown_at) {
    result == :drop(:performance)
  }

  claim if is_healthy and is_screened and wide_row_fits_every_way(criteria, sites) {
    result == :advance_widely
  }

  claim every region in criteria.regions {
    if is_healthy and is_screened and region_row_fits_every_way(criteria, sites, region) {
      result.advances()
    }
  }

  claim if result is :advance_for(name) {
    any at, region in criteria.regions { region.name == name and is_best(criteria, sites, at) }
  }

  // More evidence can always end a retest.
  claim if result is :retest { lacks_evidence(criteria, sites, diseases) }

  if diseases.any(found => found.disqualifies()) { return :drop(:disease) }

  ways = Ways(sites)
  if fails_every_way(criteria, ways, grown_at) { return :drop(:performance) }
  if diseases.any(found => found.sites < criteria.evidence.disease_sites) { return :retest }
  proof stand_ins_are_counted(sites)
  if passes_widely_every_way(criteria, ways) { return :advance_widely }
  if best_region(criteria, ways) is some(region) { return :advance_for(region.name) }
  proof full_evidence_settles(criteria, sites, grown_at)
  :retest
}

fn fails_every_way(criteria: Criteria, ways: Ways, grown_at: [Name]) -> Bool {
  claim result == drop_row_fits_every_way(criteria, ways.all, grown_at)

  ways.support_drop(sites => has_failed(criteria, sites))
    and not has_unjudged_region(criteria, ways.all, grown_at)
}

pub fn passes_widely_every_way(criteria: Criteria, ways: Ways) -> Bool {
  claim result == wide_row_fits_every_way(criteria, ways.all)

  ways.support_advance(sites => passes_widely(criteria, sites))
}

// The regions that pass in every way.
pub fn passing_regions(criteria: Criteria, ways: Ways) -> List<Region> {
  claim result
    == criteria.regions.filter(region => region_row_fits_every_way(criteria, ways.all, region))

  criteria.regions.filter(
    region => ways.support_advance(sites => passes_in(criteria, sites, region))
  )
}

// Of the regions that pass, the best on the leading trait. A tie goes to the one listed first.
fn best_region(criteria: Criteria, ways: Ways) -> Region? {
  claim never panics
  claim (result is none) == every region in criteria.regions {
    not region_row_fits_every_way(criteria, ways.all, region)
  }

  claim if result is some(best) {
    any at, region in criteria.regions { region == best and is_best(criteria, ways.all, at) }
  }

  passing_regions(criteria, ways).max_by(
    region => ways.all.in_region(region, criteria.leading_trait()).percent else panic("it passed")
  )
}

// A good mean isn't enough, since it can hide a region where growers would lose by the variety.
fn passes_widely(criteria: Criteria, sites: Sites) -> Bool {
  claim result == wide_row_fits(criteria, sites)

  passes_overall = criteria.bars.all(bar => {
    clears(sites.overall(bar.trait), bar, criteria.evidence.sites_for_wide)
      and regions_covered(criteria, sites, bar.trait) >= criteria.evidence.regions_for_wide
  })

  passes_overall and not criteria.regions.any(region => is_poor_in(criteria, sites, region))
}

pub fn regions_covered(criteria: Criteria, sites: Sites, trait: Trait) -> Size {
  criteria.regions.count(region => sites.in_region(region, trait).complete_sites > 0)
}

fn passes_in(criteria: Criteria, sites: Sites, region: Region) -> Bool {
  claim result == region_row_fits(criteria, sites, region)

  criteria.bars.all(
    bar => clears(sites.in_region(region, bar.trait), bar, criteria.evidence.sites_for_region)
  )
}

// True if it's poor wherever it was compared, and there's enough evidence of a poor result.
fn has_failed(criteria: Criteria, sites: Sites) -> Bool {
  claim result == drop_row_fits(criteria, sites)

  if criteria.regions.any(region => shows_promise_in(criteria, sites, region)) { return false }

  criteria.bars.any(bar => {
    is_firmly_poor(sites.overall(bar.trait), bar, criteria.evidence.sites_for_wide)
      or criteria.regions.any(region => {
        is_firmly_poor(sites.in_region(region, bar.trait), bar, criteria.evidence.sites_for_region)
      })
  })
}

fn shows_promise_in(criteria: Criteria, sites: Sites, region: Region) -> Bool {
  has_result_in(criteria, sites, region) and not is_poor_in(criteria, sites, region)
}

// A region where it was grown may yet prove good, even if nothing there could be compared.
fn has_unjudged_region(criteria: Criteria, sites: Sites, grown_at: [Name]) -> Bool {
  claim result == not was_compared_wherever_grown(criteria, sites, grown_at)

  criteria.regions.any(
    region => region.has_any(grown_at) and not has_result_in(criteria, sites, region)
  )
}

fn has_result_in(criteria: Criteria, sites: Sites, region: Region) -> Bool {
  criteria.bars.any(bar => sites.in_region(region, bar.trait).percent is not none)
}

pub fn is_poor_in(criteria: Criteria, sites: Sites, region: Region) -> Bool {
  claim result == has_poor_trait(criteria, sites, region)

  criteria.bars.any(bar => is_poor(sites.in_region(region, bar.trait), bar))
}

fn clears(summary: Summary, bar: Bar, sites_needed: Count) -> Bool {
  summary.complete_sites >= sites_needed
    and summary.percent is some(percent)
    and percent >= bar.advance_at
}

pub fn is_poor(summary: Summary, bar: Bar) -> Bool {
  summary.percent is some(percent) and percent < bar.drop_below
}

fn is_firmly_poor(summary: Summary, bar: Bar, sites_needed: Count) -> Bool {
  claim result
    == (summary.complete_sites >= sites_needed
      and summary.percent is some(percent)
      and percent < bar.drop_below)

  summary.complete_sites >= sites_needed and is_poor(summary, bar)
}
