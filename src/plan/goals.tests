// The sample criteria advance at 105% and drop below 95%. South is listed before Coast.
import ../plots { Plot, Yield }
import ../samples {
  coast, grown, plot, ratooning_bar, sample_criteria, south, sugar_criteria, unsampled,
}

fn goals_for(plots: [Plot], criteria: Criteria = sample_criteria()) -> List<Name> {
  list(criteria, advancement.evaluate(criteria, plots)[0])
    .map(goal => if goal is :region(region) { region.name } else { Name("wide") })
}

test "wide comes first, if every bar is reached overall and no region is poor" {
  expect goals_for(grown("Araras", [105])) == ["wide", "South", "Coast"]
  expect goals_for(grown("Araras", [104.9])) == ["South", "Coast"]
  expect goals_for(grown("Araras", [150]) + grown("Carpina", [94.9])) == ["South"]

  var criteria = sample_criteria()
  criteria.bars.push(ratooning_bar)
  expect goals_for(grown("Araras", [105]), criteria) == ["South", "Coast"]
}

test "a regional advance can only aim widely" {
  expect goals_for(south(110)) == ["wide"]
  expect goals_for(south(110) + coast(96)) == []
}

test "regions come best first, and a tie follows the criteria" {
  expect goals_for(grown("Araras", [100]) + grown("Carpina", [101])) == ["Coast", "South"]
  expect goals_for(grown("Carpina", [100]) + grown("Araras", [100])) == ["South", "Coast"]
}

test "a region with no result comes last, and only if no region is poor" {
  expect goals_for(grown("Carpina", [95])) == ["Coast", "South"]
  expect goals_for(grown("Carpina", [94.9])) == []
}

test "a region where it was grown needs no result, but still comes last" {
  var criteria = sample_criteria()
  criteria.regions.push(Region { name: "West", sites: ["Dourados"] })
  plots = grown("Carpina", [90]) + grown("Dourados", [100])
  expect goals_for(plots + [plot("A", :lost)], criteria) == ["West", "South"]
  expect goals_for(plots + [plot("A", :blank)], criteria) == ["West"]
}

test "a goal is met only if the complete sites agree" {
  criteria = sample_criteria()
  goal = each(Goal.wide, Goal.region(criteria.regions[0]))
  tonnes: Yield = each(104, 105)
  plots = south(tonnes) + coast(tonnes) + grown("Valparaíso", [150])
  expect goal.is_met(criteria, advancement.evaluate(criteria, plots)[0].sites) == (tonnes == 105)
}

test "a goal is met only if the stand-ins agree" {
  criteria = sugar_criteria()
  goal = each(Goal.wide, Goal.region(criteria.regions[0]))
  tonnes: Yield = each(100, 105)
  plots = south(105) + coast(105) + unsampled(grown("Valparaíso", [tonnes]))
  expect goal.is_met(criteria, advancement.evaluate(criteria, plots)[0].sites) == (tonnes == 105)
}
