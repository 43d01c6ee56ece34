import ./plots { Name, Yield }
import ./samples { plot }

test "a lost plot is left out of the mean, and a dead one counts as zero" {
  weighed = [plot("A", :weighed(90)), plot("A", :weighed(120))]
  expect measure(weighed, 1, :cane_yield) == 105
  expect measure(weighed + [plot("A", each(:lost, :blank))], 1, :cane_yield) == 105
  expect measure(weighed + [plot("A", :dead)], 1, :cane_yield) == 70
}

test "nothing is measured if every plot was lost" {
  plots = [plot("A", :weighed(100), sugar: 140), plot("A", :lost, harvest: 2)]
  expect measure(plots, 2, each(Trait.all)) is none
}

test "sugar comes from the plots that were sampled" {
  plots = [plot("A", :weighed(90), sugar: 140), plot("A", :weighed(110))]
  expect measure(plots, 1, :sugar_content) == 140
  expect measure(plots, 1, :sugar_yield) == 14
  expect measure([plot("A", :weighed(90))], 1, :sugar_yield) is none
  expect measure([plot("A", :dead)], 1, :sugar_yield) == 0
}

test "ratooning is the share of the plant cane's yield that's kept" {
  plots = [
    plot("A", :weighed(120)),
    plot("A", :weighed(102), harvest: 2),
    plot("A", :weighed(80), harvest: 3),
    plot("A", :dead, harvest: 4),
  ]
  expect measure(plots, 1, :ratooning) is none
  expect measure(plots, 2, :ratooning) == 85
  expect measure(plots, 3, :ratooning) == 66.6667
  expect measure(plots, 4, :ratooning) == 0
}

test "ratooning needs a plant cane that yielded something" {
  plots = [plot("A", each(:lost, :dead)), plot("A", :weighed(80), harvest: 2)]
  expect measure(plots, 2, :ratooning) is none
}

test "a dead plot counts in ratooning at both harvests, but only if it has both" {
  living = [plot("A", :weighed(100)), plot("A", :weighed(80), 2)]
  expect measure(
    living + [plot("A", :weighed(100), label: "2"), plot("A", :dead, 2, label: "2")],
    2,
    :ratooning,
  ) == 40
  expect measure(
    living + [plot("A", :dead, label: "2"), plot("A", :weighed(10), 2, label: "2")],
    2,
    :ratooning,
  ) == 90
  expect measure(living + [plot("A", :dead, each(1, 2), label: "2")], 2, :ratooning) == 80
}

test "there's no ratooning if the only plots with both harvests had died" {
  plots = [plot("A", :dead), plot("A", :weighed(80), 2), plot("A", :weighed(100), label: "2")]
  expect measure(plots, 2, :ratooning) is none
}

test "the most extreme yields can be measured" {
  plots = [plot("A", :weighed(0.0001)), plot("A", :weighed(1000), harvest: 2, sugar: 1000)]
  expect measure(plots, 2, :ratooning) == 1_000_000_000
  expect measure(plots, 2, :sugar_yield) == 1000
}

type Tonnes = Int where 1 <= it <= 1000
type Share = Int where 1 <= it <= 100
type Fate = weighed | lost | absent

data Field { tonnes: Tonnes, plant_cane: Fate, ratoon: Fate }

fn recorded(fate: Fate, tonnes: Yield, harvest: Harvest, label: Name) -> List<Plot> {
  match fate {
    :weighed => [plot("A", :weighed(tonnes), harvest, label: label)]
    :lost => [plot("A", :lost, harvest, label: label)]
    :absent => []
  }
}

test "plots that all keep one share show it, whichever results are missing" (
  fields: List<Field>,
  share: Share,
) {
  var plots = List<Plot>()
  for at, field in fields {
    plots += recorded(field.plant_cane, Yield(field.tonnes), 1, "B{at}")
    plots += recorded(field.ratoon, Amount.units(field.tonnes * share * 100), 2, "b {at}")
  }

  kept = measure(plots, 2, :ratooning)
  if fields.any(field => field.plant_cane is :weighed and field.ratoon is :weighed) {
    // Rounding the two means moves it by at most a hundredth of a point.
    expect kept is some(percent) and (percent.units - share * 10_000).abs() <= 100
  } else {
    expect kept is none
  }
}
