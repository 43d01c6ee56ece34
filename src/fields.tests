import ./samples { sample_criteria, south }

const fields_json = `
  {"sites": [
    {"name": "Araras", "room": 4, "standing": ["T1"]},
    {"name": "Jaú", "room": 0, "standing": ["T1"]},
    {"name": "Carpina", "room": 9, "standing": []}
  ]}
  `

// Returns the message for those fields with one part replaced.
fn refusal(part: Str, replacement: Str) -> Text {
  parse(fields_json.replace(part, replacement)).check_names(sample_criteria(), south(100)) catch e {
    return "{e}"
  }

  "accepted"
}

test "fields are read from JSON, and two sites may each have a trial of one name" {
  fields = parse(fields_json)
  fields.check_names(sample_criteria(), south(100))
  expect fields.sites.map(field => field.room) == [4, 0, 9]
  expect fields.standing_trials()
    == [Trial { site: "Araras", name: "T1" }, Trial { site: "Jaú", name: "T1" }]
  expect parse(`{"sites": []}`).sites.is_empty()
}

test "a missing or unknown field is refused" {
  expect parse(`{}`) fails json.Error { .. }
  expect refusal(`"name": "Jaú", `, "").contains("name")
  expect refusal(`"room": 4, `, "").contains("room")
  expect refusal(`, "standing": []`, "").contains("standing")
  expect refusal("[]", "null").contains("standing")
  expect refusal(`"room": 4`, `"room": 4, "rows": 2`)
    == `"sites[0]": line 2: the name at column 33 isn't allowed here`
}

test "room is a whole number from 0 up" {
  expect refusal("4", each("-1", "2.5", `"4"`, "null", "true")).contains("sites[0].room")
  expect refusal("4", "{Int.max_value()}") == "accepted"
}

test "an unknown or repeated site or trial is refused by name" {
  expect refusal("Carpina", "carpina") == `the site "carpina" isn't in any region of the criteria`
  expect refusal("Carpina", "Jaú") == `the site "Jaú" is listed twice`
  expect refusal(`"T1"`, `"t1"`) == `the trial "t1" has no plots at "Araras"`
  expect refusal("[]", `["T1"]`) == `the trial "T1" has no plots at "Carpina"`
  expect refusal(`"T1"`, `"T1", "T1"`) == `the trial "T1" is listed twice at "Araras"`
}
