// Draws breeding programs at random, with lost, dead and unsampled plots.
import random
import ../criteria { Bar, Criteria, Disease, Evidence, Region }
import ../fields { Field, Fields }
import ../measures { Trait }
import ../plots { Crop, DiseaseScore, Harvest, Name, Plot, Score, Sugar, Trial, Yield }
import ../samples { sample_criteria }
import ./plan_model { Program }
import ./verdict_model { Model, is_same_plot }

const trial_names: List<Name> = ["T1", "T2"]
pub const candidates: List<Name> = ["A", "B", "C"]
pub const plan_candidates: List<Name> = ["A", "B", "C", "D", "E"]

const known_diseases: List<Disease> = [
  Disease { name: "smut", disqualifying_score: 4 },
  Disease { name: "rust", disqualifying_score: 6 },
]

const last_harvest = 3

pub fn random_criteria(edit rng: random.Rng) -> Criteria {
  var traits = Trait.all.list()
  rng.shuffle(edit traits)
  Criteria {
    ..sample_criteria(),
    bars: traits[..1 + rng.below(3)].map(trait => Bar { trait, advance_at: 100, drop_below: 92 }),
    diseases: known_diseases[..rng.below(3)],
    evidence: Evidence {
      references: 1 + rng.below(2),
      harvests: 1 + rng.below(3),
      sites_for_region: 1 + rng.below(2),
      sites_for_wide: 1 + rng.below(4),
      regions_for_wide: 1 + rng.below(2),
      disease_sites: 1 + rng.below(3),
    },
  }
}

// Each variety is in only some trials, where it has a vigor of its own.
pub fn random_plots(
  edit rng: random.Rng,
  criteria: Criteria,
  varieties: [Name] = candidates,
) -> List<Plot> {
  var plots = List<Plot>()
  for site in criteria.sites() {
    for name in trial_names {
      trial = Trial { site, name }
      harvests = rng.below(last_harvest + 1)
      for variety in criteria.references + varieties {
        if rng.below(4) == 0 { continue }
        vigor = 80 + rng.below(40)
        for harvest in 1..=harvests {
          for number in 1..=1 + rng.below(2) {
            label: Name = if rng.below(2) == 0 { "B{number}" } else { "b {number}" }
            plots.push(
              random_plot(edit rng, trial, harvest, variety, label, vigor, criteria.diseases)
            )
          }
        }
      }
    }
  }

  // Now and then, a variety has no yields in a whole region.
  for variety in varieties {
    region = criteria.regions.get(rng.below(8)) else continue
    crop: Crop = if rng.below(3) == 0 { :blank } else { :lost }
    for edit plot in plots {
      if plot.variety == variety and region.sites.has(plot.trial.site) { plot.crop = crop }
    }
  }

  // Some trials have rows for a harvest that hasn't been cut yet.
  for trial, rows in plots.group_by(plot => plot.trial) {
    if rng.below(4) > 0 { continue }
    uncut = rows.map(plot => plot.harvest).max()
    for edit plot in plots {
      if plot.trial != trial or plot.harvest != uncut { continue }
      plot.crop = if rng.below(5) == 0 { :dead } else { :blank }
    }
  }

  // A blank after a death would be refused.
  dead = plots.filter(plot => plot.crop is :dead)
  for edit plot in plots {
    has_died = dead.any(earlier => earlier.harvest < plot.harvest and is_same_plot(earlier, plot))
    if plot.crop is :blank and has_died { plot.crop = :dead }
  }

  // So would a reference without any plot.
  trial = Trial { site: "Araras", name: "T1" }
  plots + criteria.references.map(variety => Plot {
    trial,
    harvest: 1,
    variety,
    label: "0",
    crop: :lost,
  })
}

fn random_plot(
  edit rng: random.Rng,
  trial: Trial,
  harvest: Harvest,
  variety: Name,
  label: Name,
  vigor: Int,
  diseases: [Disease],
) -> Plot {
  crop: Crop = match rng.below(30) {
    0 => :dead
    1..=2 => :lost
    3..=4 => :blank
    else => :weighed(Yield(vigor - 10 * harvest + rng.below(10)))
  }

  sugar: Sugar? = if rng.below(4) == 0 { none } else { Sugar(vigor + 30 + rng.below(10)) }
  var scores = List<DiseaseScore>()
  for disease in diseases {
    if rng.below(3) > 0 { continue }
    margin = if rng.below(50) == 0 { 0 } else { 1 }
    scores.push(DiseaseScore {
      disease: disease.name,
      score: disease.disqualifying_score - Score(margin),
    })
  }

  Plot { trial, harvest, variety, label, crop, sugar, scores }
}

pub fn random_spoiled(edit rng: random.Rng, plots: [Plot]) -> List<Trial> {
  one_in = 2 + rng.below(4)
  Set.of(plots.map(plot => plot.trial)).keys().filter(_ => rng.below(one_in) == 0)
}

// Each candidate is at only some sites, and room is scarce. The fields come in any order.
pub fn random_program(seed: u64, is_spoiled: Bool) -> Program {
  var rng = random.new(seed)
  var criteria = random_criteria(edit rng)
  if rng.below(2) == 0 {
    criteria.regions.push(Region { name: "West", sites: ["Dourados"] })
  }

  var plots = random_plots(edit rng, criteria, plan_candidates), fields = Fields { sites: [] }
  for site in criteria.sites() {
    absent = plan_candidates.filter(_ => rng.below(2) == 0)
    plots.retain(plot => plot.trial.site != site or not absent.has(plot.variety))

    here = Set.of(plots.filter(plot => plot.trial.site == site).map(plot => plot.trial.name))
    var standing = here.keys().filter(_ => rng.below(2) == 0)
    rng.shuffle(edit standing)
    if rng.below(8) > 0 {
      fields.sites.push(Field { name: site, room: rng.below(7), standing })
    }
  }

  rng.shuffle(edit plots)
  rng.shuffle(edit fields.sites)
  if is_spoiled { criteria.set_aside = random_spoiled(edit rng, plots) }
  Program { model: Model(criteria, plots), fields }
}
