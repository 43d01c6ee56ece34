// Checks the library's assessments against the slow model, on random breeding programs.
import random
import ../advancement { Assessment, evaluate }
import ../criteria { Bar, Criteria }
import ../decision { Verdict }
import ../gaps { Gap, Need }
import ../measures { Trait }
import ../plots { Plot, Trial, Yield }
import ../sites { Summary }
import ./random_programs { candidates, random_criteria, random_plots, random_spoiled }
import ./verdict_model { Finding, Model }

fn finding(summary: Summary) -> Finding {
  Finding {
    percent: summary.percent?.units,
    sites: summary.sites,
    complete: summary.complete_sites,
  }
}

// The model lists gaps in an order of its own, so this compares how often each one comes.
fn counted(lacking: [Gap]) -> Map<Gap, Int> {
  var counts = Map<Gap, Int>()
  for gap in lacking { counts.increment(gap) }
  counts
}

fn check_program(seed: u64, is_spoiled: Bool = false) -> List<Assessment> {
  var rng = random.new(seed)
  var criteria = random_criteria(edit rng)
  sheet = random_plots(edit rng, criteria)
  if is_spoiled { criteria.set_aside = random_spoiled(edit rng, sheet) }
  check_sheet(edit rng, criteria, sheet)
}

// Returns the assessments, having checked their verdicts, percentages and lacking evidence.
fn check_sheet(edit rng: random.Rng, criteria: Criteria, sheet: [Plot]) -> List<Assessment> {
  model = Model(criteria, sheet)

  // The library gets the plots in another order, which must make no difference.
  var shuffled = copy sheet
  rng.shuffle(edit shuffled)
  assessments = evaluate(criteria, shuffled)
  expect assessments.size == candidates.count(name => sheet.any(plot => plot.variety == name))
  for one in assessments {
    expect one.verdict == model.verdict(one.variety)
    expect counted(one.lacking) == counted(model.lacking(one.variety))
    for trait in Trait.all {
      expect finding(one.sites.overall(trait)) == model.across(one.variety, criteria.regions, trait)
      for region in criteria.regions {
        expect finding(one.sites.in_region(region, trait))
          == model.across(one.variety, [region], trait)
      }
    }
  }

  assessments
}

test "the library agrees with the model" (seed: u64) { _ = check_program(seed) }

test "it also agrees with trials set aside" (seed: u64) {
  _ = check_program(seed, is_spoiled: true)
}

// The bar is low enough that most candidates would advance on the sites that were sampled.
test "it also agrees where crops failed and weren't sampled" (seed: u64) {
  var rng = random.new(seed)
  var criteria = random_criteria(edit rng)
  criteria.bars = [Bar { trait: :sugar_yield, advance_at: 85, drop_below: 75 }]
  var sheet = random_plots(edit rng, criteria)
  for variety in candidates {
    failed = criteria.sites().filter(_ => rng.below(4) == 0)
    tonnes = Yield(10 + rng.below(80))
    for edit plot in sheet {
      if plot.variety != variety or not failed.has(plot.trial.site) { continue }
      plot.sugar = none
      if plot.crop is :weighed(_) { plot.crop = :weighed(tonnes) }
    }
  }

  _ = check_sheet(edit rng, criteria, sheet)
}

test "setting trials aside is like deleting their rows, unless that would hide a disease" (
  seed: u64,
) {
  var rng = random.new(seed)
  criteria = random_criteria(edit rng)
  sheet = random_plots(edit rng, criteria)

  // This trial has every reference, so the rest of the sheet can't be refused.
  spoiled =
    random_spoiled(edit rng, sheet).filter(trial => trial != Trial { site: "Araras", name: "T1" })
  assessments = evaluate(Criteria { ..criteria, set_aside: spoiled }, sheet)
  whole = evaluate(criteria, sheet)
  for expected in evaluate(criteria, sheet.filter(plot => not spoiled.has(plot.trial))) {
    at = whole.find_where(one => one.variety == expected.variety) else panic("it has plots")
    if whole[at].verdict == :drop(:disease) and expected.verdict != :drop(:disease) {
      expect assessments[at]
        == Assessment { ..expected, verdict: :drop(:disease), diseases: assessments[at].diseases }
    } else {
      expect assessments[at] == expected
    }
  }
}

table kind_of(need: Need) -> Str {
  :disease_sites(_, _)        => "disease sites"
  :complete_sites(none, _)    => "sites overall"
  :complete_sites(_, _)       => "sites in a region"
  :regions(_)                 => "regions"
  :clearer_result(none, _, _) => "clearer overall"
  :clearer_result(_, _, _)    => "clearer in a region"
  :harvests(_, _)             => "harvests"
  :candidate_result(_, _)     => "own result"
  :reference_results(_, _)    => "references"
}

test "the random programs reach every verdict and every kind of gap" {
  var assessments = List<Assessment>()
  for seed in 0..60 { assessments.append(check_program(u64(seed))) }
  expect Set.of(assessments.map(one => one.verdict)) == Set<Verdict>.of([
    :advance_widely,
    :advance_for("South"),
    :advance_for("Coast"),
    :retest,
    :drop(:disease),
    :drop(:performance),
  ])

  lacking = assessments.flat_map(one => one.lacking)
  expect Set.of(lacking.map(gap => Text(kind_of(gap.need)))).size == 9
}
