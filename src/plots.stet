// What breeders record in the field: one Plot for each plot at each harvest.
import json { Json }
import ./spelling

pub type Name = Text where not it.is_blank(), "can't be blank"

// Harvest 1 is the plant cane. Each later one is a ratoon, which regrew after the last cut.
pub type Harvest = Int where it >= 1

pub const plant_cane: Harvest = 1

pub type Amount = Decimal(4)

// Tonnes of cane per hectare. No field comes near the limit, so more than that is in another unit.
// It's never 0, which sheets write both for a lost plot and for a dead one.
pub type Yield = Amount where 0 < it <= 1000

// Kilograms of sugar in a tonne of cane (ATR). A number under 30 is most likely a percentage.
pub type Sugar = Amount where 30 <= it <= 1000

// A disease score, on any scale where higher is worse.
pub type Score = Amount where it >= 0

pub type Crop =
  | weighed(Yield)
  | dead   // The cane itself failed, which is a true yield of zero.
  | lost   // Fire, cattle or a mistake took the result, which says nothing about the variety.
  | blank  // No yield was written, as when a plot is scored before it's cut.

// Programs often reuse a trial's name at every site, so the site is part of its identity.
pub data Trial { site: Name, name: Name }

pub Trial is Json { name as "trial" }

pub data DiseaseScore { disease: Name, score: Score }

pub data Plot {
  trial: Trial,
  harvest: Harvest,
  variety: Name,
  label: Name,  // Tells a variety's plots in one trial apart, as a block number does.
  crop: Crop,
  sugar: Sugar? = none,
  scores: List<DiseaseScore> = [],
}

// Which plot a row belongs to. It's the same at every harvest, however the label is spelled.
pub data PlotId { trial: read Trial, variety: read Name, label_key: Text }

pub fn Plot.id(self) -> PlotId {
  PlotId { trial: @trial, variety: @variety, label_key: @label_key() }
}

// The part of a PlotId that tells one variety's plots in one trial apart.
pub fn Plot.label_key(self) -> Text { spelling.key(@label) }
