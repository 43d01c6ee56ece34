import ./samples { plot }

test "a lost plot is left out of the mean, and a dead one counts as zero" {
  weighed = [plot("A", :weighed(90)), plot("A", :weighed(120))]
  expect measure(weighed, 1, :cane_yield) == 105
  expect measure(weighed + [plot("A", :lost)], 1, :cane_yield) == 105
  expect measure(weighed + [plot("A", :dead)], 1, :cane_yield) == 70
}

test "nothing is measured if every plot was lost" {
  plots = [plot("A", :weighed(100), sugar: 140), plot("A", :lost, harvest: 2)]
  expect measure(plots, 2, each(Trait.all)) is none
}

test "sugar comes from the plots that were sampled" {
  plots = [plot("A", :weighed(90), sugar: 140), plot("A", :weighed(110))]
  expect measure(plots, 1, :sugar_content) == 140
  expect measure(plots, 1, :sugar_yield) == 14
  expect measure([plot("A", :weighed(90))], 1, :sugar_yield) is none
  expect measure([plot("A", :dead)], 1, :sugar_yield) == 0
}

test "ratooning is the share of the plant cane's yield that's kept" {
  plots = [
    plot("A", :weighed(120)),
    plot("A", :weighed(102), harvest: 2),
    plot("A", :weighed(80), harvest: 3),
    plot("A", :dead, harvest: 4),
  ]
  expect measure(plots, 1, :ratooning) is none
  expect measure(plots, 2, :ratooning) == 85
  expect measure(plots, 3, :ratooning) == 66.6667
  expect measure(plots, 4, :ratooning) == 0
}

test "ratooning needs a plant cane that yielded something" {
  plots = [plot("A", each(:lost, :dead)), plot("A", :weighed(80), harvest: 2)]
  expect measure(plots, 2, :ratooning) is none
}

test "the most extreme yields can be measured" {
  plots = [plot("A", :weighed(0.0001)), plot("A", :weighed(1000), harvest: 2, sugar: 1000)]
  expect measure(plots, 2, :ratooning) == 1_000_000_000
  expect measure(plots, 2, :sugar_yield) == 1000
}
