import ./samples { criteria_json }

// Returns the message for the sample criteria with one part replaced.
fn refusal(part: Str, replacement: Str) -> Text {
  _ = parse(criteria_json.replace(part, replacement)) catch e { return "{e}" }
  "accepted"
}

test "criteria are read from JSON" {
  criteria = parse(criteria_json)
  expect criteria.sites() == ["Araras", "Jaú", "Valparaíso", "Carpina", "Rio Largo"]
  expect criteria.bars == [Bar { trait: :cane_yield, advance_at: 105, drop_below: 95 }]
  expect criteria.diseases == [Disease { name: "smut", disqualifying_score: 4 }]
}

test "nothing may be listed twice, however it's spelled" {
  expect refusal("Carpina", "araras") == `the site "araras" is listed twice`
  expect refusal("R2", "R 1") == `the reference "R 1" is listed twice`
  expect refusal("Coast", "South") == `the region "South" is listed twice`
  expect refusal("95}", `95}, {"trait": "cane_yield", "advance_at": 1, "drop_below": 1}`)
    == `the trait "cane_yield" is listed twice`
  expect refusal("4}", `4}, {"name": "Smut", "disqualifying_score": 9}`)
    == `the disease "Smut" is listed twice`
}

test "criteria that make no sense are refused" {
  expect refusal("95", "106") == `"bars[0]": drop_below must be from 0 to advance_at`
  expect refusal(`"harvests": 2`, `"harvests": 0`) == `"evidence.harvests": must be at least 1`
  expect refusal(`"references": 1`, `"references": 3`)
    .ends_with("fewer references than a comparison needs")
  expect refusal(`"Carpina", "Rio Largo"`, "") == `"regions[1]": needs a site`
  expect refusal("diseases", "disease")
    == "line 8: disease isn't allowed here. Did you mean diseases?"
}

fn setting_aside(list: Str) -> Text {
  criteria_json.replace(`"bars"`, `"set_aside": ` + list + `, "bars"`)
}

test "the trials to set aside are read from JSON" {
  expect parse(
    setting_aside(`[{"site": "Jaú", "trial": "T"}, {"site": "Araras", "trial": "T"}]`)
  ).set_aside == [Trial { site: "Jaú", name: "T" }, Trial { site: "Araras", name: "T" }]
  expect parse(setting_aside("null")) == parse(criteria_json)
}

fn list_refusal(list: Str) -> Text {
  _ = parse(setting_aside(list)) catch e { return "{e}" }
  "accepted"
}

test "a trial to set aside has just a site and a name, and comes once" {
  expect list_refusal(`[{"site": "Jaú"}]`) == `"set_aside[0].trial": is needed`
  expect list_refusal(`[{"trial": "T"}]`) == `"set_aside[0].site": is needed`
  expect list_refusal(`[{"site": "Jaú", "trial": "T", "harvest": 2}]`)
    == `"set_aside[0]": line 7: the name at column 47 isn't allowed here`
  expect list_refusal(`[{"site": "Jaú", "name": "T"}]`)
    == `"set_aside[0]": line 7: the name at column 33 isn't allowed here`
  expect list_refusal(`[{"site": "Jaú", "trial": "T"}, {"site": "Jaú", "trial": "T"}]`)
    == `the trial "T" is set aside twice at "Jaú"`
}
