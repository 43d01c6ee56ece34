import ../fields { Field }
import ../samples { sample_criteria }

fn at_araras(room: Room) -> NewTrials {
  NewTrials(sample_criteria(), Fields { sites: [Field { name: "Araras", room, standing: [] }] })
}

test "the references come with the first candidate, and each variety takes one place" {
  var trials = at_araras(4)
  expect trials.varieties("Araras") == [] and trials.free_places("Araras") == 4

  trials.plant("B", Set<Name>.of(["Araras"]))
  expect trials.free_places("Araras") == 1 and trials.has_room("Araras")

  trials.plant("A", Set<Name>.of(["Araras"]))
  expect trials.varieties("Araras") == ["R1", "R2", "B", "A"]
  expect trials.free_places("Araras") == 0 and not trials.has_room("Araras")
}

test "room for the references alone is no use, and an unlisted site has none" {
  expect not at_araras(each(0, 1, 2)).has_room("Araras")
  expect at_araras(3).has_room("Araras")
  expect not at_araras(3).has_room("Jaú")
}
