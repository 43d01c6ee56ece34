// A slow model of README.md's rules for plans. It builds on the model for verdicts, and shares only
// types with the library.
import ../criteria { Region }
import ../fields { Field, Fields }
import ../plots { Name, Plot, Trial }
import ./verdict_model { Model, Way, is_same_plot }

pub data Program { model: Model, fields: Fields }

fn Program.field(self, site: Name) -> Field {
  @fields.sites.first_where(field => field.name == site)
    else Field { name: site, room: 0, standing: [] }
}

pub fn Program.standing_at(self, site: Name) -> List<Trial> {
  spoiled = @model.criteria.set_aside else []
  @field(site).standing.map(name => Trial { site, name }).filter(trial => not spoiled.has(trial))
}

// It's 0 if the trial has never been cut.
pub fn Program.last_harvest(self, trial: Trial) -> Int {
  cut = @model.plots.filter(plot => plot.trial == trial and plot.crop is :weighed(_) | :lost)
  cut.map(plot => plot.harvest).max() else 0
}

// The rows, at the trial's last harvest, of the variety's plots that will grow again.
pub fn Program.living(self, variety: Name, trial: Trial) -> List<Plot> {
  last = @last_harvest(trial)
  own = @model.plots.filter(plot => plot.variety == variety and plot.trial == trial)
  own.filter(plot => {
    plot.harvest == last
      and plot.crop is :weighed(_)
      and not own.any(
        later => later.crop is :dead and later.harvest > last and is_same_plot(later, plot)
      )
  })
}

pub fn Program.stands(self, variety: Name, trial: Trial) -> Bool {
  @living(variety, trial).any(plot => {
    @model.criteria.bars.all(bar => bar.trait != :ratooning) or @model.plots.any(first => {
      first.harvest == 1 and first.crop is :weighed(_) and is_same_plot(first, plot)
    })
  })
}

fn Program.standing_references(self, trial: Trial) -> List<Name> {
  @model.criteria.references.filter(name => @stands(name, trial))
}

// Whether the site would be complete if these harvests were compared too.
fn Program.is_complete(self, variety: Name, site: Name, more: [Int] = []) -> Bool {
  @model.criteria.bars.all(bar => {
    var harvests = Set.of(more)
    for (trial, harvest) in @model.harvests_at(variety, site) {
      if @model.value(variety, trial, harvest, bar.trait) is none { continue }
      if @model.baseline(trial, harvest, bar.trait) is not none { harvests.add(harvest) }
    }

    harvests.size >= @model.harvests_needed(bar.trait)
  })
}

// The trial to cut, and the harvest to cut it through.
fn Program.cut(self, variety: Name, site: Name) -> (Trial, Int)? {
  if @is_complete(variety, site) { return none }
  for times in 1..=@model.criteria.evidence.harvests {
    for trial in @standing_at(site) {
      if not @stands(variety, trial) { continue }
      if @standing_references(trial).size < @model.criteria.evidence.references { continue }
      last = @last_harvest(trial)
      if @is_complete(variety, site, List.filled_by(times, at => last + 1 + at)) {
        return (trial, last + times)
      }
    }
  }

  none
}

// One candidate at one site.
data Spot {
  variety: Name,
  region: Name,
  site: Name,
  is_complete: Bool,
  cut: (Trial, Int)?,
  stands: Bool,
  scored: List<Name>,
  is_planted: Bool = false,
}

fn Spot.is_secured(self) -> Bool { @is_complete or @cut is not none or @is_planted }

fn Program.spots(self, variety: Name) -> List<Spot> {
  @model.criteria.regions.flat_map(region => region.sites.map(site => Spot {
    variety,
    region: region.name,
    site,
    is_complete: @is_complete(variety, site),
    cut: @cut(variety, site),
    stands: @standing_at(site).any(trial => @stands(variety, trial)),
    scored: @model.plots
      .filter(plot => plot.variety == variety and plot.trial.site == site)
      .flat_map(plot => plot.scores.map(score => score.disease)),
  }))
}

// None stands for wide.
fn Program.goals(self, variety: Name) -> List<Region?> {
  criteria = @model.criteria
  poor = criteria.regions.filter(
    region => criteria.bars.any(bar => @model.across(variety, [region], bar.trait).is_poor(bar))
  )
  var goals = List<Region?>()
  if poor.is_empty()
      and criteria.bars.all(
        bar => @model.across(variety, criteria.regions, bar.trait).is_good(bar)
      ) {
    goals.push(none)
  }

  if @model.verdict(variety) != :retest { return goals }
  for region in criteria.regions.sorted_by(region => -@leading(variety, [region])) {
    if poor.has(region) { continue }
    was_tried = @leading(variety, [region]) >= 0 or @model.was_grown(variety, region)
    if poor.is_empty() or was_tried { goals.push(region) }
  }

  goals
}

// It's -1 if there's no result.
fn Program.leading(self, variety: Name, regions: [Region]) -> Int {
  @model.across(variety, regions, @model.criteria.bars[0].trait).percent else -1
}

fn Program.new_trial(self, site: Name, earlier: [Spot]) -> List<Name> {
  planted = earlier.filter(spot => spot.site == site and spot.is_planted)
  if planted.is_empty() {
    []
  } else {
    @model.criteria.references + planted.map(spot => spot.variety)
  }
}

data NoRoom {}

fn Program.add(self, edit spots: List<Spot>, earlier: [Spot], helps: fn(Spot) -> Bool) {
  var best: Int? = none, best_rank = (false, 0)
  for at, spot in spots {
    room = @field(spot.site).room
    if not helps(spot) or spot.is_planted { continue }
    if @new_trial(spot.site, earlier + [Spot { ..spot, is_planted: true }]).size > room { continue }
    rank = (not spot.is_secured(), room - @new_trial(spot.site, earlier).size)
    if best is none or rank > best_rank {
      best = at
      best_rank = rank
    }
  }

  chosen = best else fail NoRoom {}
  spots[chosen].is_planted = true
}

fn Program.plant(self, variety: Name, goal: Region?, earlier: [Spot]) -> List<Spot> {
  evidence = @model.criteria.evidence
  var spots = @spots(variety)
  fits = Way.all.all(way => {
    rows = @model.rows(variety, way)
    if goal is some(region) { rows.passing.has(region) } else { rows.is_wide }
  })

  if not fits {
    while goal is none {
      spanned = Set.of(spots.filter(spot => spot.is_secured()).map(spot => spot.region))
      if spanned.size >= evidence.regions_for_wide { break }
      @add(edit spots, earlier, spot => not spanned.has(spot.region))
    }

    needed = if goal is none { evidence.sites_for_wide } else { evidence.sites_for_region }
    while spots.count(spot => spot.is_in(goal) and spot.is_secured()) < needed {
      @add(edit spots, earlier, spot => spot.is_in(goal) and not spot.is_secured())
    }

    if not spots.any(spot => spot.is_in(goal) and (spot.cut is not none or spot.is_planted)) {
      @add(edit spots, earlier, spot => spot.is_in(goal))
    }
  }

  for disease in @model.criteria.diseases {
    while spots.count(spot => spot.covers(disease.name)) < evidence.disease_sites {
      @add(edit spots, earlier, spot => not spot.covers(disease.name))
    }
  }

  spots
}

fn Spot.is_in(self, goal: Region?) -> Bool { goal is none or goal?.name == @region }

fn Spot.covers(self, disease: Name) -> Bool { @scored.has(disease) or @stands or @is_planted }

// Returns the words for its aim, and its spots.
fn Program.serve(self, variety: Name, earlier: [Spot]) -> (Text, List<Spot>) {
  goals = @goals(variety)
  for goal in goals {
    spots = @plant(variety, goal, earlier) catch _ { continue }
    return (if goal is some(region) { "aims for {region.name}" } else { "aims widely" }, spots)
  }

  (if goals.is_empty() { "has no goal" } else { "waits for a site" }, @spots(variety))
}

fn Program.site_text(self, site: Name, all: [Spot]) -> Text {
  here = all.filter(spot => spot.site == site)
  var text = ""
  for trial in @standing_at(site) {
    cut = here.filter(spot => spot.cut is some((chosen, _)) and chosen == trial)
    through = cut.filter_map(spot => spot.cut?.1).max() else continue
    varieties = @standing_references(trial) + cut.map(spot => spot.variety)
    text.add("  cut {trial.name} through harvest {through}: {varieties.join(", ")}\n")
  }

  planted = @new_trial(site, all)
  if not planted.is_empty() { text.add("  plant: {planted.join(", ")}\n") }
  for disease in @model.criteria.diseases {
    due = here.filter(spot => {
      have = all.count(other => other.variety == spot.variety and other.scored.has(disease.name))
      have < @model.criteria.evidence.disease_sites
        and (spot.stands or spot.is_planted)
        and not spot.scored.has(disease.name)
    })

    if due.is_empty() { continue }
    text.add("  score {disease.name}: {due.map(spot => spot.variety).join(", ")}\n")
  }

  if text == "" {
    ""
  } else {
    "{site}: {planted.size} of {@field(site).room} places\n{text}\n"
  }
}

pub fn Program.plan_text(self, candidates: [Name]) -> Text {
  best_first = candidates
    .filter(name => @model.sheet.any(plot => plot.variety == name))
    .sorted_by(name => (@model.verdict(name) == :retest, -@leading(name, @model.criteria.regions)))
  var all = List<Spot>(), aims = ""
  for variety in best_first {
    verdict: Text = match @model.verdict(variety) {
      :advance_for(region) => "advance for {region}"
      :retest => "retest"
      :advance_widely | :drop(_) => continue
    }

    (aim, spots) = @serve(variety, all)
    all.append(spots)
    aims.add("{variety}: {verdict}, {aim}\n")
  }

  if aims == "" { return "nothing to plan\n" }
  @model.criteria.sites().map(site => @site_text(site, all)).join("") + aims
}
