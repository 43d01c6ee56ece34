// Carries out the plans for random programs as a field crew would, from the sites' work alone, and
// then assesses the candidates again.
import ../advancement { Assessment, evaluate }
import ../criteria { Criteria }
import ../decision
import ../plan/goals { Goal }
import ../plan/site_work { SiteWork, TrialCut }
import ../planning
import ../plots { DiseaseScore, Harvest, Name, Plot, Trial }
import ../samples { plot }
import ./plan_model { Program }
import ./random_programs { random_program }
import ./verdict_model { is_same_plot }

fn cut_again(program: Program, site: Name, cut: TrialCut) -> List<Plot> {
  trial = Trial { site, name: cut.trial }
  last = program.last_harvest(trial)
  expect program.standing_at(site).has(trial)
  expect (cut.references + cut.candidates).all(name => program.stands(name, trial))
  expect cut.references.size >= program.model.criteria.evidence.references

  var rows = List<Plot>()
  for row in (cut.references + cut.candidates).flat_map(name => program.living(name, trial)) {
    for harvest in last + 1..=Int(cut.through) {
      rows.push(plot(row.variety, :weighed(80), harvest, 140, trial, row.label))
    }
  }

  rows
}

fn plant(criteria: Criteria, work: SiteWork) -> List<Plot> {
  expect work.planted.is_empty() or criteria.references.all(name => work.planted.has(name))

  trial = Trial { site: work.site, name: "New" }
  var rows = List<Plot>()
  for variety in work.planted {
    // Ratooning needs a ratoon, however few harvests the criteria ask for.
    for harvest in 1..=max(criteria.evidence.harvests, 2) {
      rows.push(plot(variety, :weighed(100), harvest, 140, trial))
    }
  }

  rows
}

// A score needs living cane, in the new trial or a standing one.
fn score(program: Program, work: SiteWork, variety: Name, disease: Name) -> Plot {
  standing = program.standing_at(work.site).first_where(trial => program.stands(variety, trial))
  expect standing is not none or work.planted.has(variety)

  trial = standing else Trial { site: work.site, name: "New" }
  Plot {
    ..plot(variety, :blank, trial: trial, label: disease),
    scores: [DiseaseScore { disease, score: 1 }],
  }
}

fn carry_out(program: Program, work: SiteWork) -> List<Plot> {
  field = program.fields.sites.first_where(field => field.name == work.site)
  expect field is some(listed) and work.planted.size <= listed.room

  work.cuts.flat_map(cut => cut_again(program, work.site, cut))
    + plant(program.model.criteria, work)
    + work.scores.flat_map(
      scoring => scoring.candidates.map(variety => score(program, work, variety, scoring.disease))
    )
}

// A weight goes in the row that was waiting for it, if there is one.
fn entered(sheet: [Plot], rows: [Plot]) -> List<Plot> {
  var all = copy sheet
  for row in rows {
    if edit all.first_where(one => one.harvest == row.harvest and is_same_plot(one, row))
        is some(waiting) {
      expect waiting.crop is :blank
      waiting = Plot { ..row, scores: waiting.scores }
    } else {
      all.push(row)
    }
  }

  all
}

fn expect_evidence(criteria: Criteria, one: Assessment, goal: Goal) {
  evidence = criteria.evidence
  expect one.diseases.all(found => found.sites >= evidence.disease_sites)
  for bar in criteria.bars {
    match goal {
      :region(region) =>
        expect one.sites.in_region(region, bar.trait).complete_sites >= evidence.sites_for_region
      :wide => {
        expect one.sites.overall(bar.trait).complete_sites >= evidence.sites_for_wide
        expect decision.regions_covered(criteria, one.sites, bar.trait) >= evidence.regions_for_wide
      }
    }
  }
}

test "a plan can be carried out, gives each aim its evidence, and leaves out what was dropped" (
  seed: u64,
) {
  program = random_program(seed, is_spoiled: each(false, true))
  criteria = program.model.criteria
  plan = planning.plan(criteria, program.model.sheet, program.fields)
  rows = plan.sites.flat_map(work => carry_out(program, work))

  for one in evaluate(criteria, program.model.sheet) {
    if one.verdict is :drop(_) { expect not rows.any(row => row.variety == one.variety) }
  }

  for one in evaluate(criteria, entered(program.model.sheet, rows)) {
    served = plan.candidates.first_where(work => work.variety == one.variety) else continue
    if served.aim is :aims(goal) { expect_evidence(criteria, one, goal) }
  }
}
