// Checks the library against a slow model of README.md's rules, on random breeding programs. The
// model shares only types with the library, and counts in ten-thousandths and tenths.
import random
import ./advancement { Assessment, evaluate }
import ./criteria { Bar, Criteria, Disease, Evidence, Percent, Region }
import ./decision { Verdict }
import ./gaps { Gap, Need, Tally }
import ./measures { Trait }
import ./plots { Crop, DiseaseScore, Harvest, Name, Plot, Score, Sugar, Trial, Yield }
import ./samples { sample_criteria }
import ./sites { Summary }

fn rounded(top: Int, bottom: Int) -> Int { (2 * top + bottom) / (2 * bottom) }

fn average(values: [Int]) -> Int? {
  if values.is_empty() { none } else { rounded(values.sum(), values.size) }
}

// `plots` is the sheet without the rows of the trials that are set aside.
pub data Model { criteria: Criteria, sheet: List<Plot>, plots: List<Plot> }

pub fn Model.new(criteria: Criteria, sheet: [Plot]) -> Model {
  var plots = copy sheet
  for trial in criteria.set_aside else [] { plots.retain(plot => plot.trial != trial) }
  Model { criteria, sheet, plots }
}

pub fn Model.value(self, variety: Name, trial: Trial, harvest: Int, trait: Trait) -> Int? {
  var yields = List<Int>(), sugars = List<Int>()
  for plot in @plots {
    if plot.harvest != harvest or plot.variety != variety or plot.trial != trial { continue }
    if plot.crop is :weighed(tonnes) { yields.push(tonnes.units) }
    if plot.crop is :dead { yields.push(0) }
    if plot.sugar is some(sugar) { sugars.push(sugar.units) }
  }

  match trait {
    :cane_yield => average(yields)
    :sugar_content => average(sugars)
    :sugar_yield if average(yields) == 0 => 0
    :sugar_yield => rounded((try average(yields)) * (try average(sugars)), 10_000_000)
    :ratooning => @ratooning(variety, trial, harvest)
  }
}

// The random labels differ only in their number, their case and a space.
fn number_of(plot: Plot) -> Text { plot.label.replace(" ", "").lower_ascii() }

pub fn is_same_plot(a: Plot, b: Plot) -> Bool {
  a.trial == b.trial and a.variety == b.variety and number_of(a) == number_of(b)
}

fn tonnes_of(plot: Plot) -> Int {
  if plot.crop is :weighed(tonnes) { tonnes.units } else { 0 }
}

fn Model.ratooning(self, variety: Name, trial: Trial, harvest: Int) -> Int? {
  own = @plots.filter(
    plot => plot.variety == variety and plot.trial == trial and plot.crop is :weighed(_) | :dead
  )
  var before = List<Int>(), after = List<Int>()
  for planted in own.filter(plot => plot.harvest == 1) {
    for ratoon in own.filter(plot => plot.harvest == harvest) {
      if number_of(planted) != number_of(ratoon) { continue }
      before.push(tonnes_of(planted))
      after.push(tonnes_of(ratoon))
    }
  }

  if harvest == 1 or before.sum() == 0 { return none }
  rounded((try average(after)) * 1_000_000, try average(before))
}

pub fn Model.baseline(self, trial: Trial, harvest: Int, trait: Trait) -> Int? {
  results = @criteria.references.filter_map(name => @value(name, trial, harvest, trait))
  if results.size < @criteria.evidence.references or results.sum() == 0 { return none }
  average(results)
}

// The trials and harvests at a site in which the variety has a plot, even a lost one.
pub fn Model.cuts(self, variety: Name, site: Name) -> List<(Trial, Harvest)> {
  var cuts = List<(Trial, Harvest)>()
  for plot in @plots {
    if plot.variety == variety and plot.trial.site == site {
      cuts.push_unique((plot.trial, plot.harvest))
    }
  }

  cuts
}

data SiteFinding { percent: Int?, harvests: Size }

fn Model.at_site(self, variety: Name, site: Name, trait: Trait) -> SiteFinding {
  var own = List<Int>(), theirs = List<Int>(), harvests = List<Int>()
  for (trial, harvest) in @cuts(variety, site) {
    mine = @value(variety, trial, harvest, trait) else continue
    baseline = @baseline(trial, harvest, trait) else continue
    own.push(mine)
    theirs.push(baseline)
    harvests.push_unique(harvest)
  }

  if theirs.is_empty() { return SiteFinding { percent: none, harvests: 0 } }
  SiteFinding {
    percent: rounded(1000 * rounded(own.sum(), own.size), rounded(theirs.sum(), theirs.size)),
    harvests: harvests.size,
  }
}

pub fn Model.harvests_needed(self, trait: Trait) -> Int {
  asked = @criteria.evidence.harvests
  if trait is :ratooning and asked > 1 { asked - 1 } else { asked }
}

// The three ways in which a row of the verdict table may have to fit.
pub type Way = all_sites | only_complete | with_stand_ins

// What a group of sites says about one trait.
pub data Finding { percent: Int?, sites: Size, complete: Size }

pub fn Model.across(
  self,
  variety: Name,
  regions: [Region],
  trait: Trait,
  way: Way = :all_sites,
) -> Finding {
  found = regions
    .flat_map(region => region.sites)
    .map(site => {
      var one = @at_site(variety, site, trait)
      if way is :with_stand_ins and trait is :sugar_yield and one.percent is none {
        one.percent = @at_site(variety, site, :cane_yield).percent
      }

      one
    })
    .filter(one => way != :only_complete or one.harvests >= @harvests_needed(trait))
  Finding {
    percent: average(found.filter_map(one => one.percent)),
    sites: found.count(one => one.percent is not none),
    complete: found.count(one => one.harvests >= @harvests_needed(trait)),
  }
}

pub fn Finding.is_good(self, bar: Bar) -> Bool {
  @percent is some(known) and known >= bar.advance_at.units
}

pub fn Finding.is_poor(self, bar: Bar) -> Bool {
  @percent is some(known) and known < bar.drop_below.units
}

pub fn Model.verdict(self, variety: Name) -> Verdict {
  evidence = @criteria.evidence
  var is_screened = true
  for disease in @criteria.diseases {
    var sites = List<Name>()
    for plot in @sheet.filter(plot => plot.variety == variety) {
      for scored in plot.scores.filter(scored => scored.disease == disease.name) {
        if scored.score >= disease.disqualifying_score { return :drop(:disease) }
        if not (@criteria.set_aside else []).has(plot.trial) { sites.push_unique(plot.trial.site) }
      }
    }

    if sites.size < evidence.disease_sites { is_screened = false }
  }

  all = @rows(variety, :all_sites)
  complete = @rows(variety, :only_complete)
  stood_in = @rows(variety, :with_stand_ins)
  var best: Name? = none, best_percent = -1
  for region in all.passing.filter(
    region => complete.passing.has(region) and stood_in.passing.has(region)
  ) {
    leading = @across(variety, [region], @criteria.bars[0].trait).percent
    if leading is some(percent) and percent > best_percent {
      best = region.name
      best_percent = percent
    }
  }

  if is_screened and all.is_wide and complete.is_wide and stood_in.is_wide {
    return :advance_widely
  }

  if is_screened and best is some(name) { return :advance_for(name) }

  has_unjudged_region = @criteria.regions.any(region => {
    @was_grown(variety, region)
      and @criteria.bars.all(bar => @across(variety, [region], bar.trait).sites == 0)
  })

  if has_unjudged_region { return :retest }
  if all.is_dropped and complete.is_dropped { :drop(:performance) } else { :retest }
}

pub fn Model.was_grown(self, variety: Name, region: Region) -> Bool {
  @plots.any(
    plot => plot.variety == variety and region.sites.has(plot.trial.site) and plot.crop != :blank
  )
}

// Which rows of the verdict table fit, apart from those on disease.
pub data Rows { is_dropped: Bool, is_wide: Bool, passing: List<Region> }

pub fn Model.rows(self, variety: Name, way: Way) -> Rows {
  evidence = @criteria.evidence
  var is_wide = true, is_firm = false, has_promise = false, passing = List<Region>()
  for bar in @criteria.bars {
    all = @across(variety, @criteria.regions, bar.trait, way)
    covered = @criteria.regions.count(region => @across(variety, [region], bar.trait).complete > 0)
    has_sites = all.complete >= evidence.sites_for_wide
    if not (all.is_good(bar) and has_sites and covered >= evidence.regions_for_wide) {
      is_wide = false
    }

    if all.is_poor(bar) and has_sites { is_firm = true }
  }

  for region in @criteria.regions {
    var passes = true, is_poor = false, is_tried = false
    for bar in @criteria.bars {
      here = @across(variety, [region], bar.trait, way)
      has_sites = here.complete >= evidence.sites_for_region
      if here.percent is not none { is_tried = true }
      if not (here.is_good(bar) and has_sites) { passes = false }
      if here.is_poor(bar) { is_poor = true }
      if here.is_poor(bar) and has_sites { is_firm = true }
    }

    if is_poor { is_wide = false } else if is_tried { has_promise = true }
    if passes { passing.push(region) }
  }

  Rows { is_dropped: is_firm and not has_promise, is_wide, passing }
}

fn Model.lacking(self, variety: Name) -> List<Gap> {
  evidence = @criteria.evidence
  var lacking = List<Gap>()
  for disease in @criteria.diseases {
    have = @criteria.sites().count(site => @plots.any(plot => {
      plot.variety == variety
        and plot.trial.site == site
        and plot.scores.any(scored => scored.disease == disease.name)
    }))

    if have < evidence.disease_sites {
      tally = Tally { have, need: evidence.disease_sites }
      lacking.push(Gap { need: :disease_sites(disease.name, tally) })
    }
  }

  poor_regions = @criteria.regions.filter(
    region => @criteria.bars.any(bar => @across(variety, [region], bar.trait).is_poor(bar))
  )
  for bar in @criteria.bars {
    var needs = List<Need>()
    all = @across(variety, @criteria.regions, bar.trait)
    needs.append(all.needs(none, bar, evidence.sites_for_wide, poor_regions.is_empty()))

    var covered = 0
    for region in @criteria.regions {
      here = @across(variety, [region], bar.trait)
      if here.complete > 0 { covered += 1 }
      could_pass = not poor_regions.has(region)
      needs.append(here.needs(region.name, bar, evidence.sites_for_region, could_pass))
      for site in region.sites { needs.append(@needs_at(variety, site, bar.trait)) }
    }

    if covered < evidence.regions_for_wide {
      needs.push(:regions(Tally { have: covered, need: evidence.regions_for_wide }))
    }

    lacking.append(needs.map(need => Gap { need, trait: bar.trait }))
  }

  lacking
}

fn Finding.needs(self, region: Name?, bar: Bar, sites: Int, could_pass: Bool) -> List<Need> {
  if @complete < sites {
    return [:complete_sites(region, Tally { have: @complete, need: sites })]
  }

  if @is_good(bar) or not could_pass { return [] }

  percent = @percent else panic("a complete site has a percentage")
  [:clearer_result(region, Percent.units(percent), bar.advance_at)]
}

fn Model.needs_at(self, variety: Name, site: Name, trait: Trait) -> List<Need> {
  cuts = @cuts(variety, site)
  here = @at_site(variety, site, trait)
  tally = Tally { have: here.harvests, need: @harvests_needed(trait) }
  if cuts.is_empty() or tally.have >= tally.need { return [] }

  var needs: List<Need> = [:harvests(site, tally)]
  for (trial, harvest) in cuts {
    if trait is :ratooning and harvest == 1 { continue }
    if @value(variety, trial, harvest, trait) is none {
      needs.push(:candidate_result(trial, harvest))
    }

    if @baseline(trial, harvest, trait) is none { needs.push(:reference_results(trial, harvest)) }
  }

  needs
}

const trial_names: List<Name> = ["T1", "T2"]
const candidates: List<Name> = ["A", "B", "C"]

const known_diseases: List<Disease> = [
  Disease { name: "smut", disqualifying_score: 4 },
  Disease { name: "rust", disqualifying_score: 6 },
]

const last_harvest = 3

pub fn random_criteria(edit rng: random.Rng) -> Criteria {
  var traits = Trait.all.list()
  rng.shuffle(edit traits)
  Criteria {
    ..sample_criteria(),
    bars: traits[..1 + rng.below(3)].map(trait => Bar { trait, advance_at: 100, drop_below: 92 }),
    diseases: known_diseases[..rng.below(3)],
    evidence: Evidence {
      references: 1 + rng.below(2),
      harvests: 1 + rng.below(3),
      sites_for_region: 1 + rng.below(2),
      sites_for_wide: 1 + rng.below(4),
      regions_for_wide: 1 + rng.below(2),
      disease_sites: 1 + rng.below(3),
    },
  }
}

// Each variety is in only some trials, where it has a vigor of its own.
pub fn random_plots(
  edit rng: random.Rng,
  criteria: Criteria,
  varieties: [Name] = candidates,
) -> List<Plot> {
  var plots = List<Plot>()
  for site in criteria.sites() {
    for name in trial_names {
      trial = Trial { site, name }
      harvests = rng.below(last_harvest + 1)
      for variety in criteria.references + varieties {
        if rng.below(4) == 0 { continue }
        vigor = 80 + rng.below(40)
        for harvest in 1..=harvests {
          for number in 1..=1 + rng.below(2) {
            label: Name = if rng.below(2) == 0 { "B{number}" } else { "b {number}" }
            plots.push(
              random_plot(edit rng, trial, harvest, variety, label, vigor, criteria.diseases)
            )
          }
        }
      }
    }
  }

  // Now and then, a variety has no yields in a whole region.
  for variety in varieties {
    region = criteria.regions.get(rng.below(8)) else continue
    crop: Crop = if rng.below(3) == 0 { :blank } else { :lost }
    for edit plot in plots {
      if plot.variety == variety and region.sites.has(plot.trial.site) { plot.crop = crop }
    }
  }

  // Some trials have rows for a harvest that hasn't been cut yet.
  for trial, rows in plots.group_by(plot => plot.trial) {
    if rng.below(4) > 0 { continue }
    uncut = rows.map(plot => plot.harvest).max()
    for edit plot in plots {
      if plot.trial != trial or plot.harvest != uncut { continue }
      plot.crop = if rng.below(5) == 0 { :dead } else { :blank }
    }
  }

  // A blank after a death would be refused.
  dead = plots.filter(plot => plot.crop is :dead)
  for edit plot in plots {
    has_died = dead.any(earlier => earlier.harvest < plot.harvest and is_same_plot(earlier, plot))
    if plot.crop is :blank and has_died { plot.crop = :dead }
  }

  // So would a reference without any plot.
  trial = Trial { site: "Araras", name: "T1" }
  plots + criteria.references.map(variety => Plot {
    trial,
    harvest: 1,
    variety,
    label: "0",
    crop: :lost,
  })
}

fn random_plot(
  edit rng: random.Rng,
  trial: Trial,
  harvest: Harvest,
  variety: Name,
  label: Name,
  vigor: Int,
  diseases: [Disease],
) -> Plot {
  crop: Crop = match rng.below(30) {
    0 => :dead
    1..=2 => :lost
    3..=4 => :blank
    else => :weighed(Yield(vigor - 10 * harvest + rng.below(10)))
  }

  sugar: Sugar? = if rng.below(4) == 0 { none } else { Sugar(vigor + 30 + rng.below(10)) }
  var scores = List<DiseaseScore>()
  for disease in diseases {
    if rng.below(3) > 0 { continue }
    margin = if rng.below(50) == 0 { 0 } else { 1 }
    scores.push(DiseaseScore {
      disease: disease.name,
      score: disease.disqualifying_score - Score(margin),
    })
  }

  Plot { trial, harvest, variety, label, crop, sugar, scores }
}

pub fn random_spoiled(edit rng: random.Rng, plots: [Plot]) -> List<Trial> {
  one_in = 2 + rng.below(4)
  Set.of(plots.map(plot => plot.trial)).keys().filter(_ => rng.below(one_in) == 0)
}

fn finding(summary: Summary) -> Finding {
  Finding {
    percent: summary.percent?.units,
    sites: summary.sites,
    complete: summary.complete_sites,
  }
}

// The model lists gaps in an order of its own, so this compares how often each one comes.
fn counted(lacking: [Gap]) -> Map<Gap, Int> {
  var counts = Map<Gap, Int>()
  for gap in lacking { counts.increment(gap) }
  counts
}

fn check_program(seed: u64, is_spoiled: Bool = false) -> List<Assessment> {
  var rng = random.new(seed)
  var criteria = random_criteria(edit rng)
  sheet = random_plots(edit rng, criteria)
  if is_spoiled { criteria.set_aside = random_spoiled(edit rng, sheet) }
  check_sheet(edit rng, criteria, sheet)
}

// Returns the assessments, having checked their verdicts, percentages and lacking evidence.
fn check_sheet(edit rng: random.Rng, criteria: Criteria, sheet: [Plot]) -> List<Assessment> {
  model = Model(criteria, sheet)

  // The library gets the plots in another order, which must make no difference.
  var shuffled = copy sheet
  rng.shuffle(edit shuffled)
  assessments = evaluate(criteria, shuffled)
  expect assessments.size == candidates.count(name => sheet.any(plot => plot.variety == name))
  for one in assessments {
    expect one.verdict == model.verdict(one.variety)
    expect counted(one.lacking) == counted(model.lacking(one.variety))
    for trait in Trait.all {
      expect finding(one.sites.overall(trait)) == model.across(one.variety, criteria.regions, trait)
      for region in criteria.regions {
        expect finding(one.sites.in_region(region, trait))
          == model.across(one.variety, [region], trait)
      }
    }
  }

  assessments
}

test "the library agrees with the model" (seed: u64) { _ = check_program(seed) }

test "it also agrees with trials set aside" (seed: u64) {
  _ = check_program(seed, is_spoiled: true)
}

// The bar is low enough that most candidates would advance on the sites that were sampled.
test "it also agrees where crops failed and weren't sampled" (seed: u64) {
  var rng = random.new(seed)
  var criteria = random_criteria(edit rng)
  criteria.bars = [Bar { trait: :sugar_yield, advance_at: 85, drop_below: 75 }]
  var sheet = random_plots(edit rng, criteria)
  for variety in candidates {
    failed = criteria.sites().filter(_ => rng.below(4) == 0)
    tonnes = Yield(10 + rng.below(80))
    for edit plot in sheet {
      if plot.variety != variety or not failed.has(plot.trial.site) { continue }
      plot.sugar = none
      if plot.crop is :weighed(_) { plot.crop = :weighed(tonnes) }
    }
  }

  _ = check_sheet(edit rng, criteria, sheet)
}

test "setting trials aside is like deleting their rows, unless that would hide a disease" (
  seed: u64,
) {
  var rng = random.new(seed)
  criteria = random_criteria(edit rng)
  sheet = random_plots(edit rng, criteria)

  // This trial has every reference, so the rest of the sheet can't be refused.
  spoiled =
    random_spoiled(edit rng, sheet).filter(trial => trial != Trial { site: "Araras", name: "T1" })
  assessments = evaluate(Criteria { ..criteria, set_aside: spoiled }, sheet)
  whole = evaluate(criteria, sheet)
  for expected in evaluate(criteria, sheet.filter(plot => not spoiled.has(plot.trial))) {
    at = whole.find_where(one => one.variety == expected.variety) else panic("it has plots")
    if whole[at].verdict == :drop(:disease) and expected.verdict != :drop(:disease) {
      expect assessments[at]
        == Assessment { ..expected, verdict: :drop(:disease), diseases: assessments[at].diseases }
    } else {
      expect assessments[at] == expected
    }
  }
}

table kind_of(need: Need) -> Str {
  :disease_sites(_, _)        => "disease sites"
  :complete_sites(none, _)    => "sites overall"
  :complete_sites(_, _)       => "sites in a region"
  :regions(_)                 => "regions"
  :clearer_result(none, _, _) => "clearer overall"
  :clearer_result(_, _, _)    => "clearer in a region"
  :harvests(_, _)             => "harvests"
  :candidate_result(_, _)     => "own result"
  :reference_results(_, _)    => "references"
}

test "the random programs reach every verdict and every kind of gap" {
  var assessments = List<Assessment>()
  for seed in 0..60 { assessments.append(check_program(u64(seed))) }
  expect Set.of(assessments.map(one => one.verdict)) == Set<Verdict>.of([
    :advance_widely,
    :advance_for("South"),
    :advance_for("Coast"),
    :retest,
    :drop(:disease),
    :drop(:performance),
  ])

  lacking = assessments.flat_map(one => one.lacking)
  expect Set.of(lacking.map(gap => Text(kind_of(gap.need)))).size == 9
}
