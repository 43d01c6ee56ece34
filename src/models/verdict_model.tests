// A slow model of README.md's rules for verdicts. It shares only types with the library, and counts
// in ten-thousandths and tenths.
import ../criteria { Bar, Criteria, Percent, Region }
import ../decision { Verdict }
import ../gaps { Gap, Need, Tally }
import ../measures { Trait }
import ../plots { Harvest, Name, Plot, Trial }

fn rounded(top: Int, bottom: Int) -> Int { (2 * top + bottom) / (2 * bottom) }

fn average(values: [Int]) -> Int? {
  if values.is_empty() { none } else { rounded(values.sum(), values.size) }
}

// `plots` is the sheet without the rows of the trials that are set aside.
pub data Model { criteria: Criteria, sheet: List<Plot>, plots: List<Plot> }

pub fn Model.new(criteria: Criteria, sheet: [Plot]) -> Model {
  var plots = copy sheet
  for trial in criteria.set_aside else [] { plots.retain(plot => plot.trial != trial) }
  Model { criteria, sheet, plots }
}

pub fn Model.value(self, variety: Name, trial: Trial, harvest: Int, trait: Trait) -> Int? {
  var yields = List<Int>(), sugars = List<Int>()
  for plot in @plots {
    if plot.harvest != harvest or plot.variety != variety or plot.trial != trial { continue }
    if plot.crop is :weighed(tonnes) { yields.push(tonnes.units) }
    if plot.crop is :dead { yields.push(0) }
    if plot.sugar is some(sugar) { sugars.push(sugar.units) }
  }

  match trait {
    :cane_yield => average(yields)
    :sugar_content => average(sugars)
    :sugar_yield if average(yields) == 0 => 0
    :sugar_yield => rounded((try average(yields)) * (try average(sugars)), 10_000_000)
    :ratooning => @ratooning(variety, trial, harvest)
  }
}

// The random labels differ only in their number, their case and a space.
fn number_of(plot: Plot) -> Text { plot.label.replace(" ", "").lower_ascii() }

pub fn is_same_plot(a: Plot, b: Plot) -> Bool {
  a.trial == b.trial and a.variety == b.variety and number_of(a) == number_of(b)
}

fn tonnes_of(plot: Plot) -> Int {
  if plot.crop is :weighed(tonnes) { tonnes.units } else { 0 }
}

fn Model.ratooning(self, variety: Name, trial: Trial, harvest: Int) -> Int? {
  own = @plots.filter(
    plot => plot.variety == variety and plot.trial == trial and plot.crop is :weighed(_) | :dead
  )
  var before = List<Int>(), after = List<Int>()
  for planted in own.filter(plot => plot.harvest == 1) {
    for ratoon in own.filter(plot => plot.harvest == harvest) {
      if number_of(planted) != number_of(ratoon) { continue }
      before.push(tonnes_of(planted))
      after.push(tonnes_of(ratoon))
    }
  }

  if harvest == 1 or before.sum() == 0 { return none }
  rounded((try average(after)) * 1_000_000, try average(before))
}

pub fn Model.baseline(self, trial: Trial, harvest: Int, trait: Trait) -> Int? {
  results = @criteria.references.filter_map(name => @value(name, trial, harvest, trait))
  if results.size < @criteria.evidence.references or results.sum() == 0 { return none }
  average(results)
}

// The trials and harvests at a site in which the variety has a plot, even a lost one.
pub fn Model.harvests_at(self, variety: Name, site: Name) -> List<(Trial, Harvest)> {
  var listed = List<(Trial, Harvest)>()
  for plot in @plots {
    if plot.variety == variety and plot.trial.site == site {
      listed.push_unique((plot.trial, plot.harvest))
    }
  }

  listed
}

data SiteFinding { percent: Int?, harvests: Size }

fn Model.at_site(self, variety: Name, site: Name, trait: Trait) -> SiteFinding {
  var own = List<Int>(), theirs = List<Int>(), harvests = List<Int>()
  for (trial, harvest) in @harvests_at(variety, site) {
    mine = @value(variety, trial, harvest, trait) else continue
    baseline = @baseline(trial, harvest, trait) else continue
    own.push(mine)
    theirs.push(baseline)
    harvests.push_unique(harvest)
  }

  if theirs.is_empty() { return SiteFinding { percent: none, harvests: 0 } }
  SiteFinding {
    percent: rounded(1000 * rounded(own.sum(), own.size), rounded(theirs.sum(), theirs.size)),
    harvests: harvests.size,
  }
}

pub fn Model.harvests_needed(self, trait: Trait) -> Int {
  asked = @criteria.evidence.harvests
  if trait is :ratooning and asked > 1 { asked - 1 } else { asked }
}

// The three ways in which a row of the verdict table may have to fit.
pub type Way = all_sites | only_complete | with_stand_ins

// What a group of sites says about one trait.
pub data Finding { percent: Int?, sites: Size, complete: Size }

pub fn Model.across(
  self,
  variety: Name,
  regions: [Region],
  trait: Trait,
  way: Way = :all_sites,
) -> Finding {
  found = regions
    .flat_map(region => region.sites)
    .map(site => {
      var one = @at_site(variety, site, trait)
      if way is :with_stand_ins and trait is :sugar_yield and one.percent is none {
        one.percent = @at_site(variety, site, :cane_yield).percent
      }

      one
    })
    .filter(one => way != :only_complete or one.harvests >= @harvests_needed(trait))
  Finding {
    percent: average(found.filter_map(one => one.percent)),
    sites: found.count(one => one.percent is not none),
    complete: found.count(one => one.harvests >= @harvests_needed(trait)),
  }
}

pub fn Finding.is_good(self, bar: Bar) -> Bool {
  @percent is some(known) and known >= bar.advance_at.units
}

pub fn Finding.is_poor(self, bar: Bar) -> Bool {
  @percent is some(known) and known < bar.drop_below.units
}

pub fn Model.verdict(self, variety: Name) -> Verdict {
  evidence = @criteria.evidence
  var is_screened = true
  for disease in @criteria.diseases {
    var sites = List<Name>()
    for plot in @sheet.filter(plot => plot.variety == variety) {
      for scored in plot.scores.filter(scored => scored.disease == disease.name) {
        if scored.score >= disease.disqualifying_score { return :drop(:disease) }
        if not (@criteria.set_aside else []).has(plot.trial) { sites.push_unique(plot.trial.site) }
      }
    }

    if sites.size < evidence.disease_sites { is_screened = false }
  }

  all = @rows(variety, :all_sites)
  complete = @rows(variety, :only_complete)
  stood_in = @rows(variety, :with_stand_ins)
  var best: Name? = none, best_percent = -1
  for region in all.passing.filter(
    region => complete.passing.has(region) and stood_in.passing.has(region)
  ) {
    leading = @across(variety, [region], @criteria.bars[0].trait).percent
    if leading is some(percent) and percent > best_percent {
      best = region.name
      best_percent = percent
    }
  }

  if is_screened and all.is_wide and complete.is_wide and stood_in.is_wide {
    return :advance_widely
  }

  if is_screened and best is some(name) { return :advance_for(name) }

  has_unjudged_region = @criteria.regions.any(region => {
    @was_grown(variety, region)
      and @criteria.bars.all(bar => @across(variety, [region], bar.trait).sites == 0)
  })

  if has_unjudged_region { return :retest }
  if all.is_dropped and complete.is_dropped { :drop(:performance) } else { :retest }
}

pub fn Model.was_grown(self, variety: Name, region: Region) -> Bool {
  @plots.any(
    plot => plot.variety == variety and region.sites.has(plot.trial.site) and plot.crop != :blank
  )
}

// Which rows of the verdict table fit, apart from those on disease.
pub data Rows { is_dropped: Bool, is_wide: Bool, passing: List<Region> }

pub fn Model.rows(self, variety: Name, way: Way) -> Rows {
  evidence = @criteria.evidence
  var is_wide = true, is_firm = false, has_promise = false, passing = List<Region>()
  for bar in @criteria.bars {
    all = @across(variety, @criteria.regions, bar.trait, way)
    covered = @criteria.regions.count(region => @across(variety, [region], bar.trait).complete > 0)
    has_sites = all.complete >= evidence.sites_for_wide
    if not (all.is_good(bar) and has_sites and covered >= evidence.regions_for_wide) {
      is_wide = false
    }

    if all.is_poor(bar) and has_sites { is_firm = true }
  }

  for region in @criteria.regions {
    var passes = true, is_poor = false, is_tried = false
    for bar in @criteria.bars {
      here = @across(variety, [region], bar.trait, way)
      has_sites = here.complete >= evidence.sites_for_region
      if here.percent is not none { is_tried = true }
      if not (here.is_good(bar) and has_sites) { passes = false }
      if here.is_poor(bar) { is_poor = true }
      if here.is_poor(bar) and has_sites { is_firm = true }
    }

    if is_poor { is_wide = false } else if is_tried { has_promise = true }
    if passes { passing.push(region) }
  }

  Rows { is_dropped: is_firm and not has_promise, is_wide, passing }
}

pub fn Model.lacking(self, variety: Name) -> List<Gap> {
  evidence = @criteria.evidence
  var lacking = List<Gap>()
  for disease in @criteria.diseases {
    have = @criteria.sites().count(site => @plots.any(plot => {
      plot.variety == variety
        and plot.trial.site == site
        and plot.scores.any(scored => scored.disease == disease.name)
    }))

    if have < evidence.disease_sites {
      tally = Tally { have, need: evidence.disease_sites }
      lacking.push(Gap { need: :disease_sites(disease.name, tally) })
    }
  }

  poor_regions = @criteria.regions.filter(
    region => @criteria.bars.any(bar => @across(variety, [region], bar.trait).is_poor(bar))
  )
  for bar in @criteria.bars {
    var needs = List<Need>()
    all = @across(variety, @criteria.regions, bar.trait)
    needs.append(all.needs(none, bar, evidence.sites_for_wide, poor_regions.is_empty()))

    var covered = 0
    for region in @criteria.regions {
      here = @across(variety, [region], bar.trait)
      if here.complete > 0 { covered += 1 }
      could_pass = not poor_regions.has(region)
      needs.append(here.needs(region.name, bar, evidence.sites_for_region, could_pass))
      for site in region.sites { needs.append(@needs_at(variety, site, bar.trait)) }
    }

    if covered < evidence.regions_for_wide {
      needs.push(:regions(Tally { have: covered, need: evidence.regions_for_wide }))
    }

    lacking.append(needs.map(need => Gap { need, trait: bar.trait }))
  }

  lacking
}

fn Finding.needs(self, region: Name?, bar: Bar, sites: Int, could_pass: Bool) -> List<Need> {
  if @complete < sites {
    return [:complete_sites(region, Tally { have: @complete, need: sites })]
  }

  if @is_good(bar) or not could_pass { return [] }

  percent = @percent else panic("a complete site has a percentage")
  [:clearer_result(region, Percent.units(percent), bar.advance_at)]
}

fn Model.needs_at(self, variety: Name, site: Name, trait: Trait) -> List<Need> {
  listed = @harvests_at(variety, site)
  here = @at_site(variety, site, trait)
  tally = Tally { have: here.harvests, need: @harvests_needed(trait) }
  if listed.is_empty() or tally.have >= tally.need { return [] }

  var needs: List<Need> = [:harvests(site, tally)]
  for (trial, harvest) in listed {
    if trait is :ratooning and harvest == 1 { continue }
    if @value(variety, trial, harvest, trait) is none {
      needs.push(:candidate_result(trial, harvest))
    }

    if @baseline(trial, harvest, trait) is none { needs.push(:reference_results(trial, harvest)) }
  }

  needs
}
