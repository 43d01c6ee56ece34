// Writes the criteria file for a test, which names just the values that differ from the defaults.
// The JSON is spelled out here, and not encoded from `Criteria`, so that the tests pin its format.
import json

// By default there's one site, which decides once it has two harvests.
pub data Rules {
  references: List<Text> = ["R1"],
  candidates: List<Text>? = none,
  south: List<Text> = ["A"],
  north: List<Text> = [],  // With no sites, there's no such region.
  bars: List<Text> = [cane_yield_bar],
  diseases: List<Text> = [],  // Each disqualifies at 4.
  harvests: Int = 2,
  sites_for_region: Int = 1,
  sites_for_wide: Int = 1,
  regions_for_wide: Int = 1,
  disease_sites: Int = 1,
  set_aside: List<(Text, Text)>? = none,  // Each is a site and a trial.
}

pub const cane_yield_bar = `{"trait": "cane_yield", "advance_at": 105, "drop_below": 97}`
pub const sugar_yield_bar = `{"trait": "sugar_yield", "advance_at": 105, "drop_below": 97}`
pub const ratooning_bar = `{"trait": "ratooning", "advance_at": 97, "drop_below": 90}`

pub const two_regions = Rules {
  south: ["A", "B"],
  north: ["C", "D"],
  diseases: ["smut"],
  sites_for_region: 2,
  sites_for_wide: 3,
  regions_for_wide: 2,
  disease_sites: 2,
}

pub fn Rules.to_json(self) -> Text {
  var regions: List<Text> = [region("South", @south)]
  if not @north.is_empty() { regions.push(region("North", @north)) }

  diseases = @diseases.map(name => Text("\{\"name\": \"{name}\", \"disqualifying_score\": 4}"))
  var members: List<Text> = [
    "\"references\": {json.encode(@references)}",
    "\"regions\": [{regions.join(", ")}]",
    "\"bars\": [{@bars.join(", ")}]",
    "\"diseases\": [{diseases.join(", ")}]",
    "\"evidence\": {@evidence()}",
  ]
  if @candidates is some(names) { members.push("\"candidates\": {json.encode(names)}") }
  if @set_aside is some(trials) {
    entries = trials.map(((site, trial)) => Text("\{\"site\": \"{site}\", \"trial\": \"{trial}\"}"))
    members.push("\"set_aside\": [{entries.join(", ")}]")
  }

  "\{{members.join(", ")}}"
}

fn region(name: Str, sites: List<Text>) -> Text {
  "\{\"name\": \"{name}\", \"sites\": {json.encode(sites)}}"
}

fn Rules.evidence(self) -> Text {
  """
    \{
      "references": 1,
      "harvests": {@harvests},
      "sites_for_region": {@sites_for_region},
      "sites_for_wide": {@sites_for_wide},
      "regions_for_wide": {@regions_for_wide},
      "disease_sites": {@disease_sites}
    }
    """
}
