// Combines comparisons into one result for each site, and then sites into a summary.
import ./arithmetic { mean }
import ./comparisons { Comparison }
import ./criteria { Count, Criteria, Percent, Region }
import ./measures { Trait }
import ./plots { Name }

// All of a candidate's plots, trials and harvests at one site.
pub data SiteResult {
  site: Name,
  cane_yield: TraitResult,
  sugar_content: TraitResult,
  sugar_yield: TraitResult,
  ratooning: TraitResult,
}

pub fn SiteResult.of(self, trait: Trait) -> TraitResult {
  match trait {
    :cane_yield => @cane_yield
    :sugar_content => @sugar_content
    :sugar_yield => @sugar_yield
    :ratooning => @ratooning
  }
}

pub data TraitResult {
  percent: Percent?,  // None if nothing could be compared.
  harvests: Size,     // How many different harvests were compared.
  harvests_needed: Count,
} where percent is not none or harvests == 0

pub fn TraitResult.is_complete(self) -> Bool { @harvests >= @harvests_needed }

// A candidate's results at the sites where it was grown, in the order of the criteria.
pub type Sites { pub readonly results: List<SiteResult> }
  // No site is counted twice.
  claim @results.all_distinct(found => found.site)

pub fn Sites.new(criteria: Criteria, comparisons: [Comparison]) -> Sites {
  claim every found in result.results {
    comparisons.any(comparison => comparison.trial.site == found.site)
  }

  var results = List<SiteResult>()
  for site in criteria.sites() {
    here = comparisons.filter(comparison => comparison.trial.site == site)
    if here.is_empty() or results.any(found => found.site == site) { continue }
    results.push(SiteResult {
      site,
      cane_yield: combine(criteria, here, :cane_yield),
      sugar_content: combine(criteria, here, :sugar_content),
      sugar_yield: combine(criteria, here, :sugar_yield),
      ratooning: combine(criteria, here, :ratooning),
    })
  }

  Sites { results }
}

// The plant cane is one of the harvests that the criteria ask for, but it isn't a ratoon.
fn harvests_needed(criteria: Criteria, trait: Trait) -> Count {
  if trait is :ratooning {
    max(criteria.evidence.harvests - 1, 1)
  } else {
    criteria.evidence.harvests
  }
}

fn combine(criteria: Criteria, comparisons: [Comparison], trait: Trait) -> TraitResult {
  made = comparisons.filter(comparison => comparison.trait == trait and comparison.is_made())
  percent = percent_of(made)
  harvests = if percent is none {
    0
  } else {
    Set.of(made.map(comparison => comparison.harvest)).size
  }

  TraitResult { percent, harvests, harvests_needed: harvests_needed(criteria, trait) }
}

// This divides the means, and doesn't average each harvest's percentage, which one harvest with
// failing references would blow up. If they failed every time, there's nothing to divide by.
fn percent_of(made: [Comparison]) -> Percent? {
  candidate = try mean(made.filter_map(comparison => comparison.candidate))
  baseline = try mean(made.filter_map(comparison => comparison.baseline))
  if baseline == 0 { return none }

  Percent.from_ratio(candidate.units * 100, baseline.units, :half_up)
    else panic("measures are limited")
}

// One trait over several sites.
pub data Summary {
  percent: Percent?,  // The mean of the sites' percentages, complete or not.
  sites: Size,        // How many sites have a percentage.
  complete_sites: Size,
}

pub fn Sites.overall(self, trait: Trait) -> Summary { summarize(@results, trait) }

pub fn Sites.in_region(self, region: Region, trait: Trait) -> Summary {
  summarize(@results.filter(found => region.sites.has(found.site)), trait)
}

// Each site has one vote. An incomplete one votes too, or abandoning a poor trial would hide it.
fn summarize(results: [SiteResult], trait: Trait) -> Summary {
  claim result.complete_sites == results.count(found => found.of(trait).is_complete())
  claim if result.complete_sites > 0 { result.percent is not none }

  percents = results.filter_map(found => found.of(trait).percent)
  Summary {
    percent: mean(percents),
    sites: percents.size,
    complete_sites: results.count(found => found.of(trait).is_complete()),
  }
}
