import ./plots { DiseaseScore }
import ./samples { plot, sample_criteria, trial_at }

// Checks one more plot after three good ones.
fn check_with(extra: Plot) {
  check_plots(sample_criteria(), [
    plot("R1", :lost),
    plot("R2", :dead),
    plot("CTC 4", :weighed(90)),
    extra,
  ])
}

test "a label may come again in another harvest, trial or site" {
  check_with(plot("CTC 4", :lost, harvest: 2))
  check_with(plot("CTC 4", :lost, trial: trial_at("Araras", "T2")))
  check_with(plot("CTC 4", :lost, trial: trial_at("Carpina")))
  expect check_with(plot("CTC 4", :lost)) fails BadPlot { position: 3, fault: :listed_twice }
}

test "a caller's blank after a death is refused, as a sheet's is" {
  check_with(plot("R2", :lost, harvest: 2))
  check_with(plot("R2", :blank, harvest: 2, label: "2"))
  expect check_with(plot("R2", :blank, harvest: 2)) fails BadPlot {
    position: 3,
    fault: :blank_after_death,
  }
}

test "a site has to be in a region, so that a second spelling isn't a second site" {
  expect check_with(plot("A", :lost, trial: trial_at("araras"))) fails BadPlot {
    fault: :unknown_site("araras"),
    ..,
  }
}

test "a score has to be for a disease in the criteria" {
  scored = Plot { ..plot("A", :lost), scores: [DiseaseScore { disease: "Smut", score: 9 }] }
  expect check_with(scored) fails BadPlot { fault: :unknown_disease("Smut"), .. }
}

test "a variety or a trial has one spelling" {
  expect check_with(plot("ctc4", :lost)) fails BadPlot { fault: :respelled("ctc4", "CTC 4"), .. }
  expect check_with(plot("A", :lost, trial: trial_at("Araras", "t1"))) fails BadPlot {
    fault: :respelled("t1", "T1"),
    ..,
  }

  expect check_plots(sample_criteria(), [plot("r1", :lost)]) fails BadPlot {
    fault: :respelled("r1", "R1"),
    ..,
  }
}

test "a character that can't be seen doesn't make a second variety" {
  hidden = each("\u{200b}", "\u{ad}", "\u{feff}", "\u{200e}", "\u{a0}", "\u{1f}", "\u{7f}")
  expect check_with(plot("CTC{hidden} 4", :lost)) fails BadPlot {
    fault: :respelled(_, "CTC 4"),
    ..,
  }
}

test "a wide dash doesn't make a second variety" {
  plots = [
    plot("R1", :lost),
    plot("R2", :lost),
    plot("C21-014", :lost),
    plot("C21\u{ff0d}014", :lost),
  ]
  expect check_plots(sample_criteria(), plots) fails BadPlot { fault: :respelled(_, "C21-014"), .. }
}

test "a plot isn't counted again under another spelling of its label" {
  plots = [plot("R1", :lost), plot("R2", :dead, label: "B1"), plot("R2", :dead, label: "b 1")]
  expect check_plots(sample_criteria(), plots) fails BadPlot { position: 2, fault: :listed_twice }
}

test "every reference has to have a plot" {
  expect check_plots(sample_criteria(), [plot("R1", :lost)]) fails UnusedReference { name: "R2" }
}

test "a trial that's set aside has to have a plot at that site, under that very spelling" {
  plots = [plot("R1", :lost), plot("R2", :lost, trial: trial_at("Jaú", "T2"))]
  check_plots(Criteria { ..sample_criteria(), set_aside: [trial_at("Araras", "T1")] }, plots)

  wrong = each(trial_at("Jaú"), trial_at("Araras", "t1"), trial_at("araras"), trial_at("Nowhere"))
  criteria = Criteria { ..sample_criteria(), set_aside: [wrong] }
  expect check_plots(criteria, plots) fails UnusedTrial { .. }
}
