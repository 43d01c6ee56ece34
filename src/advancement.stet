// The library's entry point. `evaluate` decides which candidate varieties advance.
import ./comparisons { Comparison, agree, are_all_comparisons, baseline_of, is_read, result_of }
import ./counting
import ./criteria { Criteria, Disease, Split }
import ./decision { Verdict }
import ./diseases { DiseaseResult, is_disqualifying, scored_sites }
import ./evidence { has_evidence }
import ./gaps { Gap }
import ./measures { Trait, has_yield, says_nothing }
import ./plots { Harvest, Name, Plot, Trial }
import ./records { Records }
import ./sites { Sites, are_all_sites, same_results }
import ./validation

part laws, proofs/advancement, proofs/laws

// A verdict, and the working behind it.
pub data Assessment {
  variety: Name,
  verdict: Verdict,
  lacking: List<Gap>,
  sites: Sites,
  grown_at: List<Name>,  // The sites where a plot was weighed, died or was lost.
  diseases: List<DiseaseResult>,
  comparisons: List<Comparison>,
}

// Assesses every variety that isn't a reference, in the order of their first plots. It fails if
// the criteria list a name twice, or if validation.stet refuses the plots. The trials that are set
// aside are checked like the rest, and then left out, apart from a score that disqualifies.
pub fn evaluate(criteria: Criteria, plots: [Plot]) -> List<Assessment> {
  // No reference, region, site or plot can count twice, and none of a plot's results goes unjudged.
  claim if succeeds {
    criteria.lists_each_once() and validation.are_valid(criteria, plots)
  }

  // Every candidate gets one verdict.
  claim if succeeds {
    result.all_distinct(one => one.variety) and every plot in plots {
      result.any(one => one.variety == plot.variety) == not criteria.references.has(plot.variety)
    }
  }

  // No other variety gets one.
  claim if succeeds {
    every one in result { plots.any(plot => plot.variety == one.variety) }
  }

  // Where the candidates are listed, no yield or score goes to another name, and just those listed
  // get a verdict.
  claim if succeeds and criteria.candidates is some(listed) {
    every plot in plots {
      listed.has(plot.variety) or criteria.references.has(plot.variety)
    }
  }

  claim if succeeds and criteria.candidates is some(listed) {
    listed.all_distinct(name => name)
      and every name: Name { listed.has(name) == result.any(one => one.variety == name) }
  }

  // One disqualifying score drops its variety, whatever else is recorded or set aside.
  claim if succeeds {
    every one in result {
      (one.verdict == :drop(:disease)) == is_diseased(criteria, plots, one.variety)
    }
  }

  // No comparison, and so no percentage or complete site, comes from a trial that's set aside.
  claim if succeeds {
    every one in result {
      every pair in one.comparisons { not criteria.sets_aside(pair.trial) }
    }
  }

  // A site is listed only if the variety has a plot there.
  claim if succeeds {
    every one in result { lists_real_sites(criteria.counted(plots), one) }
  }

  // No number of plots makes up for a missing site, harvest or reference, or for a site in another
  // region.
  claim if succeeds {
    every one in result {
      has_evidence(criteria, criteria.counted(plots), one.variety, one.verdict)
    }
  }

  // Only a candidate that did poorly in every region where it was grown is dropped for performance.
  claim if succeeds {
    every one in result {
      if one.verdict == :drop(:performance) {
        is_poor_wherever_grown(criteria, criteria.counted(plots), one)
      }
    }
  }

  // A retest always says what's lacking.
  claim if succeeds {
    every one in result { explains_retest(one) }
  }

  // Whatever is listed as lacking really is, with the right counts, place and trait.
  claim if succeeds {
    every one in result { lists_real_gaps(criteria, one) }
  }

  // A candidate is compared in each of its harvests, and only with the references beside it.
  claim if succeeds {
    every one in result {
      are_all_comparisons(criteria, criteria.counted(plots), one.variety, one.comparisons)
    }
  }

  // Each site's percentages and harvests come from all of its comparisons, and from no others.
  claim if succeeds {
    every one in result { are_all_sites(criteria, one.comparisons, one.sites) }
  }

  // It counts as grown just where it has a weight, a death or a loss.
  claim if succeeds {
    every one in result { lists_where_grown(criteria.counted(plots), one) }
  }

  // Every disease is surveyed, and many scores from one site count as one site.
  claim if succeeds {
    every one in result { has_every_survey(criteria, criteria.counted(plots), one) }
  }

  // Its verdict is the one that README.md's table gives, as `decide` claims.
  claim if succeeds {
    every one in result { follows_table(criteria, one) }
  }

  criteria.check_names()
  validation.check_plots(criteria, plots)

  Split { counted, set_aside } = take criteria.split(plots)
  records = Records(counted)
  own = by_variety(records.plots)
  own_set_aside = by_variety(set_aside)
  prove every name: Name {
    is_diseased(criteria, plots, name)
      == (is_diseased(criteria, records.plots, name)
        or is_diseased(criteria, own_set_aside.get(name) else [], name))
  } by {
    no_score_is_missed(criteria, plots, name)
  }

  candidates_in(criteria, plots).map(name => {
    one = assess(records, criteria, name, own.get(name) else [])
    drop_if_diseased(criteria, one, own_set_aside.get(name) else [])
  })
}

fn candidates_in(criteria: Criteria, plots: [Plot]) -> List<Name> {
  claim result.all_distinct(name => name)
  claim every name in result {
    not criteria.references.has(name) and plots.any(plot => plot.variety == name)
  }

  claim every plot in plots {
    result.has(plot.variety) or criteria.references.has(plot.variety)
  }

  Set.of(plots.map(plot => plot.variety)).keys().filter(name => not criteria.references.has(name))
}

fn by_variety(plots: [Plot]) -> Map<Name, List<Plot>> {
  claim every name: Name {
    (result.get(name) else []) == plots.filter(plot => plot.variety == name)
  }

  plots.group_by(plot => plot.variety)
}

// Assesses a variety on the plots that count. `own` is its share of them.
fn assess(records: Records, criteria: Criteria, variety: Name, own: [Plot]) -> Assessment {
  proved require own == records.plots.filter(plot => plot.variety == variety)
  claim result.variety == variety
  claim (result.verdict == :drop(:disease)) == is_diseased(criteria, records.plots, variety)
  claim lists_real_sites(records.plots, result)
  claim has_evidence(criteria, records.plots, variety, result.verdict)
  claim if result.verdict == :drop(:performance) {
    is_poor_wherever_grown(criteria, records.plots, result)
  }

  claim explains_retest(result)
  claim lists_real_gaps(criteria, result)

  // These carry the claims on `compare` and `decide` over to an assessment.
  claim every one in result.comparisons {
    one == comparisons.compare(records, criteria, variety, one.trial, one.harvest, one.trait)
  }

  claim are_all_comparisons(criteria, records.plots, variety, result.comparisons)
  claim are_all_sites(criteria, result.comparisons, result.sites)
  claim lists_where_grown(records.plots, result)
  claim has_every_survey(criteria, records.plots, result)
  claim result.diseases.map(found => found.disease) == criteria.diseases
  claim follows_table(criteria, result)

  compared = comparisons.compare_all(records, criteria, variety, own)
  by_site = Sites(criteria, compared)
  grown_at = sites.where_grown(own)
  surveys = diseases.survey_all(criteria.diseases, own)
  verdict = decision.decide(criteria, by_site, grown_at, surveys)
  proof evidence.verdict_has_evidence(
    criteria, records.plots, variety, compared, by_site, grown_at, surveys,
  )
  lacking = gaps.find(criteria, by_site, surveys, compared)
  Assessment {
    variety,
    verdict,
    lacking,
    sites: by_site,
    grown_at,
    diseases: surveys,
    comparisons: compared,
  }
}

// This is all that the trials that are set aside can change. `set_aside` is the candidate's plots
// in them. If it's already dropped for disease, the score that's shown stays one that counts.
fn drop_if_diseased(criteria: Criteria, take one: Assessment, set_aside: [Plot]) -> Assessment {
  proved require every plot in set_aside { plot.variety == one.variety }
  proved require one.diseases.map(found => found.disease) == criteria.diseases
  proved require follows_table(criteria, one), lists_real_gaps(criteria, one)
  spec before = old one
  claim result == Assessment { ..before, verdict: result.verdict, diseases: result.diseases }
  claim if is_diseased(criteria, set_aside, before.variety) {
    result.verdict == :drop(:disease)
  } else {
    result == before
  }

  claim result.diseases.map(found => found.disease) == criteria.diseases
  claim every at, found in before.diseases { result.diseases[at].sites == found.sites }
  claim follows_table(criteria, result) and lists_real_gaps(criteria, result)

  if one.verdict is :drop(:disease) { return one }
  surveys = one.diseases.map(found => found.or_disqualified_by(set_aside))
  if not surveys.any(found => found.disqualifies()) { return one }

  verdict = decision.decide(criteria, one.sites, one.grown_at, surveys)
  Assessment { ..one, verdict, diseases: surveys }
}

// Sorts by verdict, and then by the leading trait.
pub fn ranked(criteria: Criteria, assessments: [Assessment]) -> List<Assessment> {
  claim is_permutation(result, assessments)

  assessments.sorted_by(one => {
    percent = one.sites.overall(criteria.leading_trait()).percent
    (rank(one.verdict), percent is none, -(percent else 0), one.variety)
  })
}

table rank(verdict: Verdict) -> Int {
  :advance_widely => 0
  :advance_for(_) => 1
  :retest         => 2
  :drop(_)        => 3
}

spec fn is_diseased(criteria: Criteria, plots: [Plot], variety: Name) -> Bool {
  any plot in plots {
    plot.variety == variety and any disease in criteria.diseases { is_disqualifying(plot, disease) }
  }
}

spec fn has_every_survey(criteria: Criteria, plots: [Plot], one: Assessment) -> Bool {
  own = plots.filter(plot => plot.variety == one.variety)
  one.diseases.map(found => found.disease) == criteria.diseases
    and every found in one.diseases { found.sites == scored_sites(own, found.disease).size }
}

// `Sites` itself claims that its sites are all different.
spec fn lists_real_sites(plots: [Plot], one: Assessment) -> Bool {
  every found in one.sites.results {
    any plot in plots {
      plot.variety == one.variety and plot.trial.site == found.site
    }
  }
}

spec fn is_poor_wherever_grown(criteria: Criteria, plots: [Plot], one: Assessment) -> Bool {
  every region in criteria.regions {
    if region.sites.any(site => was_grown_at(plots, one.variety, site)) {
      any bar in criteria.bars {
        one.sites.in_region(region, bar.trait).percent is some(percent) and percent < bar.drop_below
      }
    }
  }
}

spec fn lists_where_grown(plots: [Plot], one: Assessment) -> Bool {
  every site: Name {
    one.grown_at.has(site) == was_grown_at(plots, one.variety, site)
  }
}

spec fn was_grown_at(plots: [Plot], variety: Name, site: Name) -> Bool {
  any plot in plots {
    plot.variety == variety and plot.trial.site == site and plot.crop is :weighed(_) | :dead | :lost
  }
}

spec fn follows_table(criteria: Criteria, one: Assessment) -> Bool {
  decision.decide(criteria, one.sites, one.grown_at, one.diseases) returns _
    and one.verdict == decision.decide(criteria, one.sites, one.grown_at, one.diseases)
}

spec fn explains_retest(one: Assessment) -> Bool { one.verdict != :retest or one.lacking.size > 0 }

spec fn lists_real_gaps(criteria: Criteria, one: Assessment) -> Bool {
  every gap in one.lacking {
    gaps.is_real(criteria, one.sites, one.diseases, one.comparisons, gap)
  }
}
