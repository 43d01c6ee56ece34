// The sample criteria advance at 105% and drop below 95%. A site needs two harvests, a region two
// sites, and wide advancement three sites in two regions.
import ./criteria { AlsoAReference, Bar, ListedTwice }
import ./plots { Crop, DiseaseScore, Yield }
import ./samples {
  coast, grown, plot, ratooning_bar, sample_criteria, south, sugar_criteria, trial_at, unsampled,
}
import ./sites { Summary }

fn verdict(plots: [Plot], criteria: Criteria = sample_criteria()) -> Verdict {
  evaluate(criteria, plots)[0].verdict
}

test "a result on the bar advances, and one on the lower limit isn't dropped" {
  expect verdict(south(105) + coast(105)) == :advance_widely
  expect verdict(south(104.9) + coast(104.9)) == :retest
  expect verdict(south(95) + coast(95)) == :retest
  expect verdict(south(94.9) + coast(94.9)) == :drop(:performance)
}

test "a candidate that's proved in only one region advances there" {
  expect verdict(coast(110)) == :advance_for("Coast")
  expect verdict(south(110) + grown("Valparaíso", [110, 110])) == :advance_for("South")
  expect verdict(south(70) + coast(110)) == :advance_for("Coast")
}

test "a good mean doesn't hide a poor region" {
  expect verdict(south(150) + coast(95)) == :advance_widely
  expect verdict(south(150) + coast(94)) == :advance_for("South")
}

test "if two regions pass but it can't advance widely, the better one is chosen" {
  var criteria = sample_criteria()
  criteria.evidence.sites_for_wide = 5
  expect verdict(south(110) + coast(120), criteria) == :advance_for("Coast")
  expect verdict(coast(110) + south(110), criteria) == :advance_for("South")
}

test "any number of trials at one site isn't enough for a region" {
  expect verdict(["T1", "T2", "T3"].flat_map(name => grown("Araras", [130, 130], name: name)))
    == :retest
}

test "one harvest neither advances nor drops" {
  tonnes: Yield = each(50, 150)
  expect verdict(["Araras", "Jaú", "Carpina"].flat_map(site => grown(site, [tonnes]))) == :retest
}

test "an early good result in another region saves a poor candidate for a retest" {
  expect verdict(south(80)) == :drop(:performance)
  expect verdict(south(80) + grown("Carpina", [80])) == :drop(:performance)
  expect verdict(south(80) + grown("Carpina", [100])) == :retest
}

test "an incomplete site can't hide a region that its complete ones show to be poor" {
  expect verdict(south(90) + grown("Valparaíso", [130]) + coast(130)) == :advance_for("Coast")
}

test "the same region has to pass with and without its incomplete sites" {
  var criteria = sample_criteria()
  criteria.evidence.sites_for_region = 1
  plots = grown("Araras", [100, 100])
    + grown("Jaú", [120])
    + grown("Carpina", [110, 110])
    + grown("Rio Largo", [90])
  expect verdict(plots, criteria) == :retest
}

test "the best of the passing regions is chosen on all of their sites" {
  var criteria = sample_criteria()
  criteria.evidence.sites_for_wide = 5
  expect verdict(south(110) + grown("Valparaíso", [150]) + coast(120), criteria)
    == :advance_for("South")
}

test "a site that's complete for one trait is still left out for another" {
  var criteria = sample_criteria()
  criteria.bars.push(Bar { trait: :sugar_content, advance_at: 100, drop_below: 90 })
  sampled_once = grown("Valparaíso", [130, 130]).map(one => Plot {
    ..one,
    sugar: if one.harvest == 2 { none } else if one.variety == "A" { 200 } else { 140 },
  })

  expect verdict(south(100) + sampled_once, criteria) == :advance_for("South")

  less_sweet =
    south(100).map(one => Plot { ..one, sugar: if one.variety == "A" { 133 } else { 140 } })
  expect verdict(less_sweet + sampled_once, criteria) == :retest
}

test "cane yield stands in at a site with no sugar yield, even after one harvest" {
  criteria = sugar_criteria()
  expect verdict(south(110) + unsampled(grown("Valparaíso", [95])), criteria)
    == :advance_for("South")
  expect verdict(south(110) + unsampled(grown("Valparaíso", [94.7])), criteria) == :retest

  // The mean is far above the bar, but the Coast would be poor.
  plots = south(150) + grown("Carpina", [100, 100]) + unsampled(grown("Rio Largo", [80]))
  expect verdict(plots, criteria) == :advance_for("South")
}

test "a stand-in completes no site, and brings about no advance or drop" {
  criteria = sugar_criteria()
  expect verdict(grown("Araras", [150, 150]) + unsampled(grown("Jaú", [150, 150])), criteria)
    == :retest
  expect verdict(south(100) + unsampled(grown("Valparaíso", [each(10, 200)])), criteria) == :retest
}

test "a stand-in doesn't choose among the regions that pass" {
  var criteria = sugar_criteria()
  criteria.evidence.sites_for_wide = 5
  expect verdict(south(110) + unsampled(grown("Valparaíso", [200])) + coast(120), criteria)
    == :advance_for("Coast")
}

test "a site that was sampled at some harvests is judged on those" {
  failed = grown("Valparaíso", [110, 20])
    .map(one => Plot { ..one, sugar: if one.harvest == 1 { 140 } else { none } })
  expect verdict(south(110) + failed, sugar_criteria()) == :advance_for("South")
}

// A has one plot at the site, beside a reference that was weighed.
fn only_plot_at(site: Name, crop: Crop) -> List<Plot> {
  [plot("A", crop, trial: trial_at(site)), plot("R1", :weighed(90), trial: trial_at(site))]
}

test "losing every plot of a site is like not planting it, except that it can hold off a drop" {
  expect verdict(south(110) + only_plot_at("Carpina", :lost)) == :advance_for("South")
  expect verdict(south(80) + only_plot_at("Valparaíso", :lost)) == :drop(:performance)
  expect verdict(south(80) + only_plot_at("Carpina", :lost)) == :retest
}

test "a region with no comparison holds off a drop only if the candidate was grown there" {
  alone = plot("A", each(:weighed(50), :dead, :lost), trial: trial_at("Carpina"))
  expect verdict(south(80) + [alone]) == :retest
  expect verdict(south(80) + [alone], setting_aside([alone.trial])) == :drop(:performance)
  expect verdict(south(80) + only_plot_at("Carpina", :blank)) == :drop(:performance)
}

test "any bar's comparison, even at an incomplete site, lets a region be judged" {
  var criteria = sugar_criteria()
  plots = south(80) + only_plot_at("Carpina", :weighed(50)) + only_plot_at("Rio Largo", :lost)
  expect verdict(plots, criteria) == :retest
  criteria.bars.push(Bar { trait: :cane_yield, advance_at: 105, drop_below: 95 })
  expect verdict(plots, criteria) == :drop(:performance)
}

// laws.stet proves what such a plot can change. This also shows that it isn't refused.
test "a plot with no data changes no advance or percentage" {
  plots = south(110) + coast(100)
  no_data = plot(
    each("A", "R1"),
    each(:lost, :blank),
    each(1, 2, 3),
    trial: trial_at(each("Araras", "Valparaíso"), each("T1", "T2")),
    label: "2",
  )
  assessed = evaluate(sample_criteria(), [no_data] + plots)[0]
  expect assessed.verdict == :advance_widely
  expect assessed.sites.overall(:cane_yield)
    == Summary { percent: 105, sites: 4, complete_sites: 4 }
}

// A yields less than R2 at both harvests.
test "a living reference that wasn't sampled doesn't yield zero sugar" {
  var criteria = sample_criteria()
  criteria.bars = [Bar { trait: :sugar_yield, advance_at: 105, drop_below: 95 }]
  ratoons = [trial_at("Araras"), trial_at("Jaú")].flat_map(
    trial => [
      plot("A", :weighed(45), 2, 140, trial),
      plot("R1", :dead, 2, trial: trial),
      plot("R2", :weighed(50), 2, trial: trial),
    ].list()
  )
  expect verdict(grown("Araras", [80]) + grown("Jaú", [80]) + ratoons, criteria) == :retest
}

test "the highest yield doesn't override one disqualifying score" {
  diseased = Plot {
    ..plot("A", :lost, trial: trial_at("Valparaíso")),
    scores: [DiseaseScore { disease: "smut", score: 4 }],
  }

  expect verdict(south(1000) + coast(1000) + [diseased]) == :drop(:disease)
}

test "a candidate that was never scored doesn't advance" {
  expect verdict(grown("Araras", [120, 120], smut: none) + grown("Jaú", [120, 120], smut: none))
    == :retest
}

test "a heavy plant cane that doesn't regrow fails a bar on ratooning" {
  plots = grown("Araras", [140, 100]) + grown("Jaú", [140, 100])
  var criteria = sample_criteria()
  expect verdict(plots, criteria) == :advance_for("South")
  criteria.bars.push(ratooning_bar)
  expect verdict(plots, criteria) == :drop(:performance)
}

test Verdict.advances {
  :advance_widely       => true
  :advance_for("South") => true
  :retest               => false
  :drop(:disease)       => false
  :drop(:performance)   => false
}

test "only candidates are assessed" {
  plots = [plot("B", :lost)] + south(110)
  expect evaluate(sample_criteria(), plots).map(one => (one.variety, one.verdict))
    == [("B", :retest), ("A", :advance_for("South"))]
}

fn setting_aside(trials: [Trial]) -> Criteria {
  Criteria { ..sample_criteria(), set_aside: trials }
}

test "a trial that's set aside is like one with no rows, and its namesakes and neighbors count" {
  kept = south(110) + grown("Carpina", [108, 108], name: "T2")
  spoiled = grown("Carpina", [each(40, 300), 40], smut: 3)
  expect evaluate(setting_aside([trial_at("Carpina")]), spoiled + kept)
    == evaluate(sample_criteria(), kept)
}

test "an empty list sets nothing aside" {
  plots = south(110) + coast(80)
  expect evaluate(setting_aside([]), plots) == evaluate(sample_criteria(), plots)
}

test "with every trial set aside, a candidate is still assessed" {
  [one] = evaluate(setting_aside([trial_at("Araras"), trial_at("Jaú")]), south(110))
    else panic("A is the only candidate")
  expect one.verdict == :retest and one.comparisons.is_empty() and one.sites.results.is_empty()
  expect one.diseases[0].worst is none and one.diseases[0].sites == 0
}

test "setting its trial aside doesn't hide a disqualifying score" {
  plots = south(each(80, 100, 1000)) + grown("Carpina", [100], smut: 4)
  one = evaluate(setting_aside([trial_at("Carpina")]), plots)[0]
  expect one.verdict == :drop(:disease)
  expect one.diseases[0].worst?.trial == trial_at("Carpina") and one.diseases[0].sites == 2
}

test "a score that's set aside isn't shown if another already disqualifies" {
  kept = grown("Araras", [100], smut: 4)
  expect evaluate(setting_aside([trial_at("Carpina")]), kept + grown("Carpina", [100], smut: 9))
    == evaluate(sample_criteria(), kept)
}

test "a mistake in a trial that's set aside is refused" {
  plots = south(110) + [plot("A", :lost)]
  expect evaluate(setting_aside([trial_at("Araras")]), plots) fails validation.BadPlot {
    position: 12,
    fault: :listed_twice,
  }
}

fn listing(names: [Name]) -> Criteria { Criteria { ..sample_criteria(), candidates: names } }

test "a caller's list of candidates is checked" {
  plots = south(110)
  expect evaluate(listing(["A"]), plots) == evaluate(sample_criteria(), plots)
  expect evaluate(listing(each([], ["B"])), plots) fails validation.BadPlot {
    position: 0,
    fault: :unknown_variety("A"),
  }

  expect evaluate(listing(["a"]), plots) fails validation.BadPlot {
    fault: :respelled("A", "a"),
    ..,
  }

  expect evaluate(listing(["A", "B"]), plots) fails validation.UnusedCandidate { name: "B" }
  expect evaluate(listing(["A", "A"]), plots) fails ListedTwice { kind: "candidate", name: "A" }
  expect evaluate(listing(["R2", "A"]), plots) fails AlsoAReference { candidate: "R2" }
}
