// Turns what's known about a candidate into a verdict.
import ./criteria { Bar, Count, Criteria, Region }
import ./diseases { DiseaseResult }
import ./measures { Trait }
import ./plots { Name }
import ./sites { Sites, Summary }

pub type Verdict = advance_widely | advance_for(region: Name) | retest | drop(DropReason)

pub type DropReason = disease | performance

pub fn Verdict.advances(self) -> Bool { self is :advance_widely | :advance_for(_) }

pub fn decide(criteria: Criteria, sites: Sites, diseases: [DiseaseResult]) -> Verdict {
  claim (result == :drop(:disease)) == diseases.any(found => found.disqualifies())

  // Nothing advances on less evidence, or a lower result, than the breeders asked for.
  claim if result.advances() {
    every found in diseases { found.sites >= criteria.evidence.disease_sites }
  }

  claim if result is :advance_widely {
    every bar in criteria.bars {
      sites.overall(bar.trait).complete_sites >= criteria.evidence.sites_for_wide
        and regions_covered(criteria, sites, bar.trait) >= criteria.evidence.regions_for_wide
        and sites.overall(bar.trait).percent is some(percent)
        and percent >= bar.advance_at
    }
  }

  claim if result is :advance_for(name) {
    any region in criteria.regions {
      region.name == name and every bar in criteria.bars {
        sites.in_region(region, bar.trait).complete_sites >= criteria.evidence.sites_for_region
          and sites.in_region(region, bar.trait).percent is some(percent)
          and percent >= bar.advance_at
      }
    }
  }

  // A healthy candidate is dropped only for a poor result that was really measured.
  claim if result == :drop(:performance) {
    any bar in criteria.bars {
      is_firmly_poor(sites.overall(bar.trait), bar, criteria.evidence.sites_for_wide)
        or any region in criteria.regions {
          is_firmly_poor(
            sites.in_region(region, bar.trait),
            bar,
            criteria.evidence.sites_for_region,
          )
        }
    }
  }

  // More evidence can always end a retest.
  claim if result is :retest {
    diseases.any(found => found.sites < criteria.evidence.disease_sites)
      or any region in criteria.regions { not is_settled_in(criteria, sites, region) }
  }

  if diseases.any(found => found.disqualifies()) { return :drop(:disease) }
  if has_failed(criteria, sites) { return :drop(:performance) }
  if diseases.any(found => found.sites < criteria.evidence.disease_sites) { return :retest }
  if passes_widely(criteria, sites) { return :advance_widely }
  if best_region(criteria, sites) is some(region) { return :advance_for(region.name) }
  :retest
}

pub spec fn is_settled_in(criteria: Criteria, sites: Sites, region: Region) -> Bool {
  (passes_in(criteria, sites, region) or is_poor_in(criteria, sites, region))
    and every bar in criteria.bars {
      sites.in_region(region, bar.trait).complete_sites >= criteria.evidence.sites_for_region
    }
}

// A good mean isn't enough, since it can hide a region where growers would lose by the variety.
fn passes_widely(criteria: Criteria, sites: Sites) -> Bool {
  passes_overall = criteria.bars.all(bar => {
    clears(sites.overall(bar.trait), bar, criteria.evidence.sites_for_wide)
      and regions_covered(criteria, sites, bar.trait) >= criteria.evidence.regions_for_wide
  })

  passes_overall and not criteria.regions.any(region => is_poor_in(criteria, sites, region))
}

pub fn regions_covered(criteria: Criteria, sites: Sites, trait: Trait) -> Size {
  criteria.regions.count(region => sites.in_region(region, trait).complete_sites > 0)
}

// Of the regions that pass, the best on the leading trait. A tie goes to the one listed first.
fn best_region(criteria: Criteria, sites: Sites) -> Region? {
  criteria.regions
    .filter(region => passes_in(criteria, sites, region))
    .max_by(
      region => sites.in_region(region, criteria.leading_trait()).percent else panic("it passed")
    )
}

pub fn passes_in(criteria: Criteria, sites: Sites, region: Region) -> Bool {
  criteria.bars.all(
    bar => clears(sites.in_region(region, bar.trait), bar, criteria.evidence.sites_for_region)
  )
}

// True if no region still shows promise, and there's enough evidence of a poor result.
fn has_failed(criteria: Criteria, sites: Sites) -> Bool {
  if criteria.regions.any(region => shows_promise_in(criteria, sites, region)) { return false }

  criteria.bars.any(bar => {
    is_firmly_poor(sites.overall(bar.trait), bar, criteria.evidence.sites_for_wide)
      or criteria.regions.any(region => {
        is_firmly_poor(sites.in_region(region, bar.trait), bar, criteria.evidence.sites_for_region)
      })
  })
}

fn shows_promise_in(criteria: Criteria, sites: Sites, region: Region) -> Bool {
  criteria.bars.any(bar => sites.in_region(region, bar.trait).percent is not none)
    and not is_poor_in(criteria, sites, region)
}

pub fn is_poor_in(criteria: Criteria, sites: Sites, region: Region) -> Bool {
  criteria.bars.any(bar => is_poor(sites.in_region(region, bar.trait), bar))
}

fn clears(summary: Summary, bar: Bar, sites_needed: Count) -> Bool {
  summary.complete_sites >= sites_needed
    and summary.percent is some(percent)
    and percent >= bar.advance_at
}

pub fn is_poor(summary: Summary, bar: Bar) -> Bool {
  summary.percent is some(percent) and percent < bar.drop_below
}

fn is_firmly_poor(summary: Summary, bar: Bar, sites_needed: Count) -> Bool {
  claim result
    == (summary.complete_sites >= sites_needed
      and summary.percent is some(percent)
      and percent < bar.drop_below)

  summary.complete_sites >= sites_needed and is_poor(summary, bar)
}
