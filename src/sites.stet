// Combines comparisons into one result for each site, and then sites into a summary.
import arrays
import ./arithmetic { mean }
import ./comparisons { Comparison }
import ./criteria { Count, Criteria, Percent, Region }
import ./measures { Trait }
import ./plots { Amount, Name }

// All of a candidate's plots, trials and harvests at one site.
pub data SiteResult { site: Name, traits: [TraitResult; 4] }

pub fn SiteResult.of(self, trait: Trait) -> TraitResult { @traits[Int(trait)] }

pub data TraitResult {
  level: Level?,   // None if nothing could be compared.
  harvests: Size,  // How many different harvests were compared.
  harvests_needed: Count,
} where level is not none or harvests == 0

pub fn TraitResult.is_complete(self) -> Bool { @harvests >= @harvests_needed }

// The two means are over the same trials and harvests.
pub data Level { candidate: Amount, baseline: Amount, percent: Percent }

// A candidate's results at the sites where it was grown, in the order of the criteria.
pub type Sites { pub readonly results: List<SiteResult> }
  // No site is counted twice.
  claim @results.all_distinct(found => found.site)

pub fn Sites.new(criteria: Criteria, comparisons: [Comparison]) -> Sites {
  claim every found in result.results {
    comparisons.any(comparison => comparison.trial.site == found.site)
  }

  var results = List<SiteResult>()
  for site in criteria.sites() {
    here = comparisons.filter(comparison => comparison.trial.site == site)
    if here.is_empty() or results.any(found => found.site == site) { continue }
    traits = arrays.map(Trait.all, trait => combine(here, trait, harvests_needed(criteria, trait)))
    results.push(SiteResult { site, traits })
  }

  Sites { results }
}

// The plant cane is one of the harvests that the criteria ask for, but it isn't a ratoon.
fn harvests_needed(criteria: Criteria, trait: Trait) -> Count {
  if trait is :ratooning {
    max(criteria.evidence.harvests - 1, 1)
  } else {
    criteria.evidence.harvests
  }
}

fn combine(comparisons: [Comparison], trait: Trait, harvests_needed: Count) -> TraitResult {
  made = comparisons.filter(comparison => comparison.trait == trait and comparison.is_made())
  level = level_of(made)
  harvests = if level is none { 0 } else { Set.of(made.map(comparison => comparison.harvest)).size }
  TraitResult { level, harvests, harvests_needed }
}

// This divides the means, and doesn't average each harvest's percentage, which one harvest with
// failing references would blow up. If they failed every time, there's nothing to divide by.
fn level_of(made: [Comparison]) -> Level? {
  candidate = try mean(made.filter_map(comparison => comparison.candidate))
  baseline = try mean(made.filter_map(comparison => comparison.baseline))
  if baseline == 0 { return none }

  percent = Percent.from_ratio(candidate.units * 100, baseline.units, :half_up)
    else panic("measures are limited")
  Level { candidate, baseline, percent }
}

// One trait over several sites.
pub data Summary {
  percent: Percent?,  // The mean of the sites' percentages, complete or not.
  sites: Size,        // How many sites have a percentage.
  complete_sites: Size,
}

pub fn Sites.overall(self, trait: Trait) -> Summary { summarize(@results, trait) }

pub fn Sites.in_region(self, region: Region, trait: Trait) -> Summary {
  summarize(@results.filter(found => region.sites.has(found.site)), trait)
}

// Each site has one vote. An incomplete one votes too, or abandoning a poor trial would hide it.
fn summarize(results: [SiteResult], trait: Trait) -> Summary {
  claim result.complete_sites == results.count(found => found.of(trait).is_complete())
  claim if result.complete_sites > 0 { result.percent is not none }

  percents = results.filter_map(found => found.of(trait).level?.percent)
  Summary {
    percent: mean(percents),
    sites: percents.size,
    complete_sites: results.count(found => found.of(trait).is_complete()),
  }
}
