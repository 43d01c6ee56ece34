// Combines comparisons into one result for each site, and then sites into a summary.
import ./arithmetic { exact_mean, mean, rounded }
import ./comparisons { Comparison, agree, are_all_comparisons, has_comparison, is_due, is_fair }
import ./counting { different }
import ./criteria { Count, Criteria, Percent, Region }
import ./measures { Trait }
import ./plots { Name, Plot }

part proofs/sites

// All of a candidate's plots, trials and harvests at one site.
pub data SiteResult {
  site: Name,
  cane_yield: TraitResult,
  sugar_content: TraitResult,
  sugar_yield: TraitResult,
  ratooning: TraitResult,
}

pub fn SiteResult.of(self, trait: Trait) -> TraitResult {
  match trait {
    :cane_yield => @cane_yield
    :sugar_content => @sugar_content
    :sugar_yield => @sugar_yield
    :ratooning => @ratooning
  }
}

pub data TraitResult {
  percent: Percent?,  // None if nothing could be compared.
  harvests: Size,     // How many different harvests were compared.
  harvests_needed: Count,
} where percent is not none or harvests == 0

pub fn TraitResult.is_complete(self) -> Bool { @harvests >= @harvests_needed }

// A candidate's results at the sites where it has a plot, in the order of the criteria.
pub type Sites { pub readonly results: List<SiteResult> }
  // No site is counted twice.
  claim @results.all_distinct(found => found.site)

pub fn Sites.new(criteria: Criteria, comparisons: [Comparison]) -> Sites {
  claim every found in result.results {
    comparisons.any(comparison => comparison.trial.site == found.site)
  }

  claim are_all_sites(criteria, comparisons, result)

  names = criteria.sites()
  var results = List<SiteResult>()
  for at, site in names {
    invariant every i in 0..at {
      if comparisons.any(one => one.trial.site == names[i]) {
        results.any(found => found.site == names[i])
      }
    }

    here = comparisons.filter(comparison => comparison.trial.site == site)
    if here.is_empty() or results.any(found => found.site == site) { continue }
    prove every trait: Trait {
      here.filter(one => one.trait == trait and one.is_made()) == made_at(comparisons, site, trait)
    } by {
      filter_by_site_first(comparisons, site, trait)
    }

    results.push(SiteResult {
      site,
      cane_yield: combine(criteria, here, :cane_yield),
      sugar_content: combine(criteria, here, :sugar_content),
      sugar_yield: combine(criteria, here, :sugar_yield),
      ratooning: combine(criteria, here, :ratooning),
    })
  }

  Sites { results }
}

// The sites where one of a candidate's plots was weighed, died or was lost.
pub fn where_grown(own: [Plot]) -> List<Name> {
  claim every site: Name {
    result.has(site) == own.any(plot => plot.trial.site == site and plot.crop is not :blank)
  }

  grown: List<Name> =
    own.filter_map(plot => if plot.crop is :blank { none } else { plot.trial.site })
  Set.of(grown).keys()
}

// Each result comes from its own site's comparisons, and no site of the criteria is left out.
pub spec fn are_all_sites(criteria: Criteria, comparisons: [Comparison], sites: Sites) -> Bool {
  are_real = every found in sites.results {
    criteria.has_site(found.site) and is_site_result(criteria, comparisons, found)
  }

  are_real and every one in comparisons {
    if criteria.has_site(one.trial.site) {
      sites.results.any(found => found.site == one.trial.site)
    }
  }
}

pub spec fn is_site_result(
  criteria: Criteria,
  comparisons: [Comparison],
  found: SiteResult,
) -> Bool {
  every trait: Trait {
    combines(criteria, made_at(comparisons, found.site, trait), trait, found.of(trait))
  }
}

pub spec fn made_at(comparisons: [Comparison], site: Name, trait: Trait) -> [Comparison] {
  comparisons.filter(
    one => one.trial.site == site
      and one.trait == trait
      and one.candidate is not none
      and one.baseline is not none
  )
}

// The same harvest in two trials counts as one.
pub spec fn combines(
  criteria: Criteria,
  made: [Comparison],
  trait: Trait,
  found: TraitResult,
) -> Bool {
  found.percent?.units == exact_percent(made)
    and found.harvests == different(made.map(one => one.harvest)).size
    and found.harvests_needed == harvests_asked(criteria, trait)
}

pub spec fn harvests_asked(criteria: Criteria, trait: Trait) -> Int {
  asked = criteria.evidence.harvests
  if trait is :ratooning and asked > 1 { asked - 1 } else { asked }
}

// In tenths of a percent.
pub spec fn exact_percent(made: [Comparison]) -> Int? {
  candidate = try exact_mean(made.filter_map(one => one.candidate).map(amount => amount.units))
  baseline = try exact_mean(made.filter_map(one => one.baseline).map(amount => amount.units))
  if baseline == 0 { none } else { rounded(1000 * candidate, baseline) }
}

// The plant cane is one of the harvests that the criteria ask for, but it isn't a ratoon.
pub fn harvests_needed(criteria: Criteria, trait: Trait) -> Count {
  if trait is :ratooning {
    max(criteria.evidence.harvests - 1, 1)
  } else {
    criteria.evidence.harvests
  }
}

fn combine(criteria: Criteria, comparisons: [Comparison], trait: Trait) -> TraitResult {
  claim combines(
    criteria,
    comparisons.filter(one => one.trait == trait and one.is_made()),
    trait,
    result,
  )

  made = comparisons.filter(comparison => comparison.trait == trait and comparison.is_made())
  harvests = Set.of(made.map(comparison => comparison.harvest))
  proof counting.set_holds_the_different(made.map(comparison => comparison.harvest), harvests)
  TraitResult {
    percent: percent_of(made),
    harvests: harvests.size,
    harvests_needed: harvests_needed(criteria, trait),
  }
}

// This divides the means, and doesn't average each harvest's percentage, which one harvest with
// failing references would blow up.
fn percent_of(made: [Comparison]) -> Percent? {
  claim result?.units == exact_percent(made)

  candidate = try mean(made.filter_map(comparison => comparison.candidate))
  baseline = try mean(made.filter_map(comparison => comparison.baseline))
  percent = Percent.from_ratio(candidate.units * 100, baseline.units, :half_up)
    else panic("measures are limited")
  prove candidate >= 0 and baseline > 0
  proof arithmetic.is_rounded(1000 * candidate.units, baseline.units, percent.units)
  percent
}

// One trait over several sites.
pub data Summary {
  percent: Percent?,  // The mean of the sites' percentages, complete or not.
  sites: Size,        // How many sites have a percentage.
  complete_sites: Size,
}

pub fn Sites.overall(self, trait: Trait) -> Summary {
  claim sums_up(@results, trait, result)

  summarize(@results, trait)
}

pub fn Sites.in_region(self, region: Region, trait: Trait) -> Summary {
  claim sums_up(@results.filter(found => region.sites.has(found.site)), trait, result)

  summarize(@results.filter(found => region.sites.has(found.site)), trait)
}

// The same results, as if nothing had been compared wherever a trait is incomplete.
pub fn Sites.complete_only(self) -> Sites {
  claim never panics
  claim result.results.size == @results.size
  claim every at, found in @results { keeps_complete(found, result.results[at]) }
  claim every trait: Trait { result.counts_only_complete(trait) }

  results = @results.map(found => SiteResult {
    site: found.site,
    cane_yield: found.cane_yield.if_complete(),
    sugar_content: found.sugar_content.if_complete(),
    sugar_yield: found.sugar_yield.if_complete(),
    ratooning: found.ratooning.if_complete(),
  })

  Sites { results }
}

fn TraitResult.if_complete(self) -> TraitResult {
  if @is_complete() { self } else { TraitResult { ..self, percent: none, harvests: 0 } }
}

// The same sites, with the cane yield's percentage standing in wherever there's no sugar yield,
// since a crop that failed is often not worth sampling. That completes no site.
pub fn Sites.with_stand_ins(self) -> Sites {
  claim never panics
  claim result.results == @results.map(found => found.with_stand_in())

  Sites { results: @results.map(found => found.with_stand_in()) }
}

fn SiteResult.with_stand_in(self) -> SiteResult {
  if @sugar_yield.percent is not none { return self }
  SiteResult { ..self, sugar_yield: TraitResult { ..@cane_yield, harvests: 0 } }
}

pub spec fn Sites.needs_stand_in(self, trait: Trait) -> Bool {
  trait is :sugar_yield and any found in @results {
    found.sugar_yield.percent is none and found.cane_yield.percent is not none
  }
}

// No incomplete site has a percentage for the trait.
pub spec fn Sites.counts_only_complete(self, trait: Trait) -> Bool {
  every found in @results {
    found.of(trait).is_complete() or found.of(trait).percent is none
  }
}

spec fn keeps_complete(found: SiteResult, kept: SiteResult) -> Bool {
  kept.site == found.site and every trait: Trait {
    if found.of(trait).harvests >= found.of(trait).harvests_needed {
      kept.of(trait) == found.of(trait)
    } else {
      kept.of(trait).percent is none
    }
  }
}

// The mean of each site's sugar yield, or else its cane yield, in tenths of a percent.
pub spec fn sugar_or_cane(results: [SiteResult]) -> Int? {
  percents = results.filter_map(found => found.sugar_yield.percent else found.cane_yield.percent)
  exact_mean(percents.map(percent => percent.units))
}

pub spec fn Sites.results_in(self, region: Region) -> [SiteResult] {
  @results.filter(found => region.sites.has(found.site))
}

spec fn sums_up(results: [SiteResult], trait: Trait, summary: Summary) -> Bool {
  percents = results.filter_map(found => found.of(trait).percent)
  summary.percent?.units == exact_mean(percents.map(percent => percent.units))
    and summary.sites == percents.size
    and summary.complete_sites
      == results.count(found => found.of(trait).harvests >= found.of(trait).harvests_needed)
}

// Each site has one vote. An incomplete one votes too, or abandoning a poor trial would hide it.
fn summarize(results: [SiteResult], trait: Trait) -> Summary {
  claim result.complete_sites == results.count(found => found.of(trait).is_complete())
  claim sums_up(results, trait, result)
  claim if result.complete_sites > 0 { result.percent is not none }

  percents = results.filter_map(found => found.of(trait).percent)
  Summary {
    percent: mean(percents),
    sites: percents.size,
    complete_sites: results.count(found => found.of(trait).is_complete()),
  }
}
