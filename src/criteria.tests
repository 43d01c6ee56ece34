import ./samples { criteria_json }

fn refusal(text: Str) -> Text {
  _ = parse(text) catch e { return "{e}" }
  "accepted"
}

fn replacing(part: Str, replacement: Str) -> Text { criteria_json.replace(part, replacement) }

fn setting_aside(list: Str) -> Text { replacing(`"bars"`, `"set_aside": ` + list + `, "bars"`) }

test "criteria are read from JSON" {
  criteria = parse(criteria_json)
  expect criteria.sites() == ["Araras", "Jaú", "Valparaíso", "Carpina", "Rio Largo"]
  expect criteria.bars == [Bar { trait: :cane_yield, advance_at: 105, drop_below: 95 }]
  expect criteria.diseases == [Disease { name: "smut", disqualifying_score: 4 }]
}

test "nothing may be listed twice, however it's spelled" {
  expect refusal(replacing("Carpina", "araras")) == `the site "araras" is listed twice`
  expect refusal(replacing("R2", "R 1")) == `the reference "R 1" is listed twice`
  expect refusal(replacing("Coast", "South")) == `the region "South" is listed twice`
  expect refusal(replacing("95}", `95}, {"trait": "cane_yield", "advance_at": 1, "drop_below": 1}`))
    == `the trait "cane_yield" is listed twice`
  expect refusal(replacing("4}", `4}, {"name": "Smut", "disqualifying_score": 9}`))
    == `the disease "Smut" is listed twice`
}

test "criteria that make no sense are refused" {
  expect refusal(replacing("95", "106")) == `"bars[0]": drop_below must be from 0 to advance_at`
  expect refusal(replacing(`"harvests": 2`, `"harvests": 0`))
    == `"evidence.harvests": must be at least 1`
  expect refusal(replacing(`"references": 1`, `"references": 3`))
    .ends_with("fewer references than a comparison needs")
  expect refusal(replacing(`"Carpina", "Rio Largo"`, "")) == `"regions[1]": needs a site`
  expect refusal(replacing("diseases", "disease"))
    == "line 8: disease isn't allowed here. Did you mean diseases?"
}

test "the trials to set aside are read from JSON" {
  expect parse(
    setting_aside(`[{"site": "Jaú", "trial": "T"}, {"site": "Araras", "trial": "T"}]`)
  ).set_aside == [Trial { site: "Jaú", name: "T" }, Trial { site: "Araras", name: "T" }]
  expect parse(setting_aside("null")) == parse(criteria_json)
}

test "a trial to set aside has just a site and a name, and comes once" {
  expect refusal(setting_aside(`[{"site": "Jaú"}]`)) == `"set_aside[0].trial": is needed`
  expect refusal(setting_aside(`[{"trial": "T"}]`)) == `"set_aside[0].site": is needed`
  expect refusal(setting_aside(`[{"site": "Jaú", "trial": "T", "harvest": 2}]`))
    == `"set_aside[0]": line 7: the name at column 47 isn't allowed here`
  expect refusal(setting_aside(`[{"site": "Jaú", "name": "T"}]`))
    == `"set_aside[0]": line 7: the name at column 33 isn't allowed here`
  expect refusal(setting_aside(`[{"site": "Jaú", "trial": "T"}, {"site": "Jaú", "trial": "T"}]`))
    == `the trial "T" is set aside twice at "Jaú"`
}
