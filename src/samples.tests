// Builds the values that tests share.
import ./plots { Crop, Harvest, Name, Plot, Sugar, Trial }

pub fn trial_at(site: Name, name: Name = "T1") -> Trial { Trial { site, name } }

pub fn plot(
  variety: Name,
  crop: Crop,
  harvest: Harvest = 1,
  sugar: Sugar? = none,
  trial: Trial = trial_at("Araras"),
  label: Name = "1",
) -> Plot {
  Plot { trial, harvest, variety, label, crop, sugar }
}
