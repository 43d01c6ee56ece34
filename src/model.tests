// Checks the library against a slow model of README.md's rules, on random breeding programs. The
// model shares only the input types with the library, and counts in ten-thousandths and tenths.
import random
import ./advancement { evaluate }
import ./criteria { Bar, Criteria, Evidence, Region }
import ./decision { Verdict }
import ./measures { Trait }
import ./plots { Crop, DiseaseScore, Harvest, Name, Plot, Score, Sugar, Trial, Yield }
import ./samples { sample_criteria }

fn rounded(top: Int, bottom: Int) -> Int { (2 * top + bottom) / (2 * bottom) }

fn average(values: [Int]) -> Int? {
  if values.is_empty() { none } else { rounded(values.sum(), values.size) }
}

data Model { criteria: Criteria, plots: List<Plot> }

fn Model.value(self, variety: Name, trial: Trial, harvest: Int, trait: Trait) -> Int? {
  var yields = List<Int>(), sugars = List<Int>()
  for plot in @plots {
    if plot.harvest != harvest or plot.variety != variety or plot.trial != trial { continue }
    if plot.crop is :weighed(tonnes) { yields.push(tonnes.units) }
    if plot.crop is :dead { yields.push(0) }
    if plot.sugar is some(sugar) { sugars.push(sugar.units) }
  }

  match trait {
    :cane_yield => average(yields)
    :sugar_content => average(sugars)
    :sugar_yield if average(yields) == 0 => 0
    :sugar_yield => rounded((try average(yields)) * (try average(sugars)), 10_000_000)
    :ratooning => {
      first = try @value(variety, trial, 1, :cane_yield)
      if harvest == 1 or first == 0 { return none }
      rounded((try average(yields)) * 1_000_000, first)
    }
  }
}

// What a site or a group of sites says about one trait.
data Finding { percent: Int?, complete: Int }

fn Model.at_site(self, variety: Name, site: Name, trait: Trait) -> Finding {
  var own = List<Int>(), theirs = List<Int>(), harvests = List<Int>()
  for name in trial_names {
    trial = Trial { site, name }
    for harvest in 1..=last_harvest {
      mine = @value(variety, trial, harvest, trait) else continue
      others = @criteria.references.filter_map(other => @value(other, trial, harvest, trait))
      if others.size < @criteria.evidence.references { continue }
      own.push(mine)
      theirs.push(rounded(others.sum(), others.size))
      harvests.push_unique(harvest)
    }
  }

  if theirs.sum() == 0 { return Finding { percent: none, complete: 0 } }
  needed = @criteria.evidence.harvests - (if trait is :ratooning { 1 } else { 0 })
  Finding {
    percent: rounded(1000 * rounded(own.sum(), own.size), rounded(theirs.sum(), theirs.size)),
    complete: if harvests.size >= needed { 1 } else { 0 },
  }
}

fn Model.across(self, variety: Name, regions: [Region], trait: Trait) -> Finding {
  found = regions.flat_map(region => region.sites).map(site => @at_site(variety, site, trait))
  Finding {
    percent: average(found.filter_map(one => one.percent)),
    complete: found.sum(one => one.complete),
  }
}

fn Finding.is_good(self, bar: Bar) -> Bool {
  @percent is some(known) and known >= bar.advance_at.units
}

fn Finding.is_poor(self, bar: Bar) -> Bool {
  @percent is some(known) and known < bar.drop_below.units
}

fn Model.verdict(self, variety: Name) -> Verdict {
  evidence = @criteria.evidence
  var is_screened = true
  for disease in @criteria.diseases {
    var sites = List<Name>()
    for plot in @plots.filter(plot => plot.variety == variety) {
      for scored in plot.scores.filter(scored => scored.disease == disease.name) {
        if scored.score >= disease.disqualifying_score { return :drop(:disease) }
        sites.push_unique(plot.trial.site)
      }
    }

    if sites.size < evidence.disease_sites { is_screened = false }
  }

  var is_wide = true, is_firm = false, has_promise = false, best: Name? = none, best_percent = -1
  for bar in @criteria.bars {
    all = @across(variety, @criteria.regions, bar.trait)
    covered = @criteria.regions.count(region => @across(variety, [region], bar.trait).complete > 0)
    has_sites = all.complete >= evidence.sites_for_wide
    if not (all.is_good(bar) and has_sites and covered >= evidence.regions_for_wide) {
      is_wide = false
    }

    if all.is_poor(bar) and has_sites { is_firm = true }
  }

  for region in @criteria.regions {
    var passes = true, is_poor = false, is_tried = false
    for bar in @criteria.bars {
      here = @across(variety, [region], bar.trait)
      has_sites = here.complete >= evidence.sites_for_region
      if here.percent is not none { is_tried = true }
      if not (here.is_good(bar) and has_sites) { passes = false }
      if here.is_poor(bar) { is_poor = true }
      if here.is_poor(bar) and has_sites { is_firm = true }
    }

    if is_poor { is_wide = false } else if is_tried { has_promise = true }
    leading = @across(variety, [region], @criteria.bars[0].trait).percent
    if passes and leading is some(percent) and percent > best_percent {
      best = region.name
      best_percent = percent
    }
  }

  if is_screened and is_wide { return :advance_widely }
  if is_screened and best is some(name) { return :advance_for(name) }
  if is_firm and not has_promise { :drop(:performance) } else { :retest }
}

const trial_names: List<Name> = ["T1", "T2"]
const candidates: List<Name> = ["A", "B", "C"]
const last_harvest = 3

fn random_criteria(edit rng: random.Rng) -> Criteria {
  var traits = Trait.all.list()
  rng.shuffle(edit traits)
  Criteria {
    ..sample_criteria(),
    bars: traits[..1 + rng.below(3)].map(trait => Bar { trait, advance_at: 100, drop_below: 92 }),
    evidence: Evidence {
      references: 1 + rng.below(2),
      harvests: 1 + rng.below(3),
      sites_for_region: 1 + rng.below(2),
      sites_for_wide: 1 + rng.below(4),
      regions_for_wide: 1 + rng.below(2),
      disease_sites: 1 + rng.below(3),
    },
  }
}

// Each variety is in only some trials, where it has a vigor of its own.
fn random_plots(edit rng: random.Rng, criteria: Criteria) -> List<Plot> {
  var plots = List<Plot>()
  for site in criteria.sites() {
    for name in trial_names {
      harvests = rng.below(last_harvest + 1)
      for variety in criteria.references + candidates {
        if rng.below(4) == 0 { continue }
        vigor = 80 + rng.below(40)
        for harvest in 1..=harvests {
          for label in 1..=1 + rng.below(2) {
            plots.push(
              random_plot(edit rng, Trial { site, name }, harvest, variety, "{label}", vigor)
            )
          }
        }
      }
    }
  }

  // A reference without any plot would be refused.
  trial = Trial { site: "Araras", name: "T1" }
  plots + criteria.references.map(variety => Plot {
    trial,
    harvest: 1,
    variety,
    label: "0",
    crop: :lost,
  })
}

fn random_plot(
  edit rng: random.Rng,
  trial: Trial,
  harvest: Harvest,
  variety: Name,
  label: Name,
  vigor: Int,
) -> Plot {
  crop: Crop = match rng.below(30) {
    0 => :dead
    1..=4 => :lost
    else => :weighed(Yield(vigor - 10 * harvest + rng.below(10)))
  }

  sugar: Sugar? = if rng.below(4) == 0 { none } else { Sugar(vigor + 30 + rng.below(10)) }
  var scores = List<DiseaseScore>()
  if rng.below(3) == 0 {
    scores.push(DiseaseScore {
      disease: "smut",
      score: Score(if rng.below(50) == 0 { 4 } else { 3 }),
    })
  }

  Plot { trial, harvest, variety, label, crop, sugar, scores }
}

// Returns the verdicts, having checked them and their percentages.
fn check_program(seed: u64) -> List<Verdict> {
  var rng = random.new(seed)
  criteria = random_criteria(edit rng)
  model = Model { criteria, plots: random_plots(edit rng, criteria) }

  // The library gets the plots in another order, which must make no difference.
  var shuffled = copy model.plots
  rng.shuffle(edit shuffled)
  assessments = evaluate(criteria, shuffled)
  for one in assessments {
    expect one.verdict == model.verdict(one.variety)
    for trait in Trait.all {
      summary = one.sites.overall(trait)
      expect Finding { percent: summary.percent?.units, complete: summary.complete_sites }
        == model.across(one.variety, criteria.regions, trait)
    }
  }

  assessments.map(one => one.verdict)
}

test "the library agrees with the model" (seed: u64) { _ = check_program(seed) }

test "the random programs reach every verdict" {
  var seen = Set<Verdict>()
  for seed in 0..60 { seen.extend(check_program(u64(seed))) }
  expect seen == Set<Verdict>.of([
    :advance_widely,
    :advance_for("South"),
    :advance_for("Coast"),
    :retest,
    :drop(:disease),
    :drop(:performance),
  ])
}
