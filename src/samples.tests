// Builds the values that tests share.
import ./criteria { Bar, Criteria }
import ./plots { Crop, DiseaseScore, Harvest, Name, Plot, Score, Sugar, Trial, Yield }

pub fn trial_at(site: Name, name: Name = "T1") -> Trial { Trial { site, name } }

pub fn plot(
  variety: Name,
  crop: Crop,
  harvest: Harvest = 1,
  sugar: Sugar? = none,
  trial: Trial = trial_at("Araras"),
  label: Name = "1",
) -> Plot {
  Plot { trial, harvest, variety, label, crop, sugar }
}

pub const criteria_json = `
  {
    "references": ["R1", "R2"],
    "regions": [
      {"name": "South", "sites": ["Araras", "Jaú", "Valparaíso"]},
      {"name": "Coast", "sites": ["Carpina", "Rio Largo"]}
    ],
    "bars": [{"trait": "cane_yield", "advance_at": 105, "drop_below": 95}],
    "diseases": [{"name": "smut", "disqualifying_score": 4}],
    "evidence": {
      "references": 1, "harvests": 2, "sites_for_region": 2,
      "sites_for_wide": 3, "regions_for_wide": 2, "disease_sites": 1
    }
  }
  `

pub fn sample_criteria() -> Criteria { criteria.parse(criteria_json) }

pub const ratooning_bar = Bar { trait: :ratooning, advance_at: 97, drop_below: 90 }

pub fn sugar_criteria() -> Criteria {
  Criteria {
    ..sample_criteria(),
    bars: [Bar { trait: :sugar_yield, advance_at: 105, drop_below: 95 }],
  }
}

// A trial in which the references yield 100 at each harvest, so that the variety A's yields are
// also its percentages.
pub fn grown(site: Name, yields: [Yield], smut: Score? = 1, name: Name = "T1") -> List<Plot> {
  trial = trial_at(site, name)
  var scores = List<DiseaseScore>(), all = List<Plot>()
  if smut is some(score) { scores.push(DiseaseScore { disease: "smut", score }) }
  for index, tonnes in yields {
    all.push(Plot { ..plot("A", :weighed(tonnes), index + 1, 140, trial), scores })
    all.push(plot("R1", :weighed(90), index + 1, 140, trial))
    all.push(plot("R2", :weighed(110), index + 1, 140, trial))
  }

  all
}

// Two harvests with the same yield, at each of two sites in one region.
pub fn south(tonnes: Yield) -> List<Plot> {
  grown("Araras", [tonnes, tonnes]) + grown("Jaú", [tonnes, tonnes])
}

pub fn coast(tonnes: Yield) -> List<Plot> {
  grown("Carpina", [tonnes, tonnes]) + grown("Rio Largo", [tonnes, tonnes])
}

pub fn unsampled(plots: [Plot]) -> List<Plot> { plots.map(one => Plot { ..one, sugar: none }) }
