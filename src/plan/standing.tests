import ../fields { Field }
import ../plots { Crop }
import ../samples { plot, ratooning_bar, sample_criteria, trial_at }

fn araras() -> Fields {
  Fields { sites: [Field { name: "Araras", room: 0, standing: ["T1"] }] }
}

fn at_araras(plots: [Plot], has_ratooning_bar: Bool = false) -> StandingTrial {
  var criteria = sample_criteria()
  if has_ratooning_bar { criteria.bars.push(ratooning_bar) }

  find(criteria, plots, araras())[0]
}

test "a variety stands if any of its plots was weighed at the trial's last harvest" {
  found = at_araras([
    plot("A", :lost, 2),
    plot("A", :weighed(90), 2, label: "2"),
    plot("B", :weighed(90), 1),
    plot("B", each(Crop.lost, Crop.dead), 2),
    plot("C", :weighed(90), 1),
    plot("D", :weighed(90), 2, trial: trial_at("Jaú")),
    plot("E", :weighed(90), 3, trial: trial_at("Araras", "T2")),
  ])
  expect found.last_harvest == 2
  expect found.varieties.keys() == ["A"]
}

test "nothing stands if the whole of the last harvest was lost" {
  expect at_araras([plot("A", :weighed(90), 1), plot("R1", :lost, 2)]).varieties.is_empty()
}

test "a later blank or death doesn't move the last harvest, but the dead plot doesn't stand" {
  found = at_araras([
    plot("A", :weighed(90)),
    plot("A", :blank, 2),
    plot("B", :weighed(90), label: "B1"),
    plot("B", :dead, each(2, 3), label: "b 1"),
    plot("C", :weighed(90)),
    plot("C", :dead, 2),
    plot("C", :weighed(90), label: "2"),
  ])
  expect found.last_harvest == 1
  expect found.varieties.keys() == ["A", "C"]
}

test "nothing stands in a trial where no plot was weighed or lost" {
  expect find(sample_criteria(), [plot("A", each(:blank, :dead))], araras()).is_empty()
}

test "with a bar for ratooning, the same plot has to be weighed at the plant cane too" {
  plots = [
    plot("A", :weighed(90), 1, label: "B1"),
    plot("A", :weighed(80), 3, label: "b 1"),
    plot("B", :weighed(90), 1, label: "1"),
    plot("B", :weighed(80), 3, label: "2"),
    plot("C", each(Crop.lost, Crop.dead), 1),
    plot("C", :weighed(80), 3),
  ]
  expect at_araras(plots).varieties.keys() == ["A", "B", "C"]
  expect at_araras(plots, has_ratooning_bar: true).varieties.keys() == ["A"]
}

test "standing references come in the order of the criteria" {
  expect at_araras([plot("R2", :weighed(90)), plot("R1", :weighed(90))]).references == ["R1", "R2"]
  expect at_araras([plot("R2", :weighed(90)), plot("R1", :dead)]).references == ["R2"]
}
