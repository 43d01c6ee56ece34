// Builds the values that tests share.
import ./criteria { Criteria }
import ./plots { Crop, Harvest, Name, Plot, Sugar, Trial }

pub fn trial_at(site: Name, name: Name = "T1") -> Trial { Trial { site, name } }

pub fn plot(
  variety: Name,
  crop: Crop,
  harvest: Harvest = 1,
  sugar: Sugar? = none,
  trial: Trial = trial_at("Araras"),
  label: Name = "1",
) -> Plot {
  Plot { trial, harvest, variety, label, crop, sugar }
}

pub const criteria_json = `
  {
    "references": ["R1", "R2"],
    "regions": [
      {"name": "South", "sites": ["Araras", "Jaú", "Valparaíso"]},
      {"name": "Coast", "sites": ["Carpina", "Rio Largo"]}
    ],
    "bars": [{"trait": "cane_yield", "advance_at": 105, "drop_below": 95}],
    "diseases": [{"name": "smut", "disqualifying_score": 4}],
    "evidence": {
      "references": 1, "harvests": 2, "sites_for_region": 2,
      "sites_for_wide": 3, "regions_for_wide": 2, "disease_sites": 1
    }
  }
  `

pub fn sample_criteria() -> Criteria { criteria.parse(criteria_json) }
