// Words the assessments and the plan for a breeder.
import printf
import unicode
import ./advancement { Assessment }
import ./criteria { Criteria, Percent }
import ./decision { Verdict }
import ./gaps { Need, Tally }
import ./measures { Trait }
import ./plan/candidate_work { Aim }
import ./plan/site_work { SiteWork }
import ./planning { Plan }
import ./plots { Amount, Harvest, Name, Score, Trial }
import ./sites { Summary, TraitResult }
import ./ways { Ways }

// A table of verdicts, and then what's lacking for each candidate that's still in the running.
pub fn summary(criteria: Criteria, assessments: [Assessment]) -> Text {
  best_first = advancement.ranked(criteria, assessments)
  var rows: List<List<Text>> = [["variety", "verdict", "sites"] + trait_titles() + ["why"]]
  for one in best_first {
    start: List<Text> = [
      one.variety,
      verdict_text(one.verdict),
      "{one.sites.overall(criteria.leading_trait()).sites}",
    ]
    percents = Trait.all.map(trait => percent_text(one.sites.overall(trait).percent))
    rows.push(start + percents + [reason(criteria, one)])
  }

  var text = unicode.format_table(rows, [:left, :left, :right, :right, :right, :right, :right])
  for one in best_first {
    if one.verdict is :drop(_) or one.lacking.is_empty() { continue }
    text.add("\n{printable(one.variety)} still lacks:\n{lacking_text(criteria, one)}")
  }

  text
}

// One candidate's working: each region and site, each harvest, its diseases and what it lacks.
pub fn detail(criteria: Criteria, one: Assessment) -> Text {
  var sections: List<Text> = [
    printable("{one.variety}: {verdict_text(one.verdict)}") + "\n",
    sites_table(criteria, one),
    harvests_table(one),
  ]
  if not one.diseases.is_empty() { sections.push(diseases_table(one)) }
  if not one.lacking.is_empty() { sections.push("still lacks:\n{lacking_text(criteria, one)}") }
  sections.join("\n")
}

// Each site that has work, and then each candidate that was served.
pub fn field_work(plan: Plan) -> Text {
  if plan.candidates.is_empty() { return "nothing to plan\n" }

  candidates =
    plan.candidates.map(one => "{one.variety}: {verdict_text(one.verdict)}, {aim_text(one.aim)}")
  lines = plan.sites.flat_map(site_lines) + candidates
  lines.map(line => "{printable(line)}\n").join("")
}

fn site_lines(work: SiteWork) -> List<Text> {
  var lines: List<Text> = ["{work.site}: {work.planted.size} of {work.room} places"]
  for cut in work.cuts {
    varieties = cut.references + cut.candidates
    lines.push("  cut {cut.trial} through harvest {cut.through}: {varieties.join(", ")}")
  }

  if not work.planted.is_empty() { lines.push("  plant: {work.planted.join(", ")}") }
  for scoring in work.scores {
    lines.push("  score {scoring.disease}: {scoring.candidates.join(", ")}")
  }

  lines.push("")
  lines
}

fn aim_text(aim: Aim) -> Text {
  match aim {
    :aims(:wide) => "aims widely"
    :aims(:region(region)) => "aims for {region.name}"
    :waits => "waits for a site"
    :no_goal => "has no goal"
  }
}

fn sites_table(criteria: Criteria, one: Assessment) -> Text {
  var rows = [
    row("% of references", trait => trait.title),
    row("overall", trait => summary_text(one.sites.overall(trait))),
  ].list()
  for region in criteria.regions {
    rows.push(row(region.name, trait => summary_text(one.sites.in_region(region, trait))))
    for found in one.sites.results {
      if region.sites.has(found.site) {
        rows.push(row("  {found.site}", trait => site_text(found.of(trait))))
      }
    }
  }

  format_traits(rows)
}

fn harvests_table(one: Assessment) -> Text {
  var rows: List<List<Text>> = [
    row("candidate / references", trait => "{trait.title}, {trait.unit}"),
  ]
  for (trial, harvest), same in one.comparisons.group_by(pair => (pair.trial, pair.harvest)) {
    rows.push(row(harvest_text(trial, harvest), trait => {
      pair = same.first_where(pair => pair.trait == trait) else return ""
      "{amount_text(pair.candidate)} / {amount_text(pair.baseline)}"
    }))
  }

  format_traits(rows)
}

fn diseases_table(one: Assessment) -> Text {
  var rows: List<List<Text>> = [["disease", "disqualifies at", "sites", "worst score"]]
  for found in one.diseases {
    worst = found.worst.map(
      seen => "{score_text(seen.score)} at {harvest_text(seen.trial, seen.harvest)}"
    )
    rows.push([
      found.disease.name,
      score_text(found.disease.disqualifying_score),
      "{found.sites}",
      worst else "-",
    ])
  }

  unicode.format_table(rows, [:left, :right, :right])
}

fn row(heading: Str, cell: fn(Trait) -> Text) -> List<Text> {
  var cells: List<Text> = [heading]
  for trait in Trait.all { cells.push(cell(trait)) }
  cells
}

fn format_traits(rows: [List<Text>]) -> Text {
  unicode.format_table(rows, [:left, :right, :right, :right, :right])
}

fn summary_text(across: Summary) -> Text {
  percent = across.percent else return "-"
  "{percent}% ({across.complete_sites} complete)"
}

fn site_text(found: TraitResult) -> Text {
  percent = found.percent else return "-"
  "{percent}% ({found.harvests.with_noun("harvest", "harvests")})"
}

fn amount_text(amount: Amount?) -> Text {
  if amount is some(known) { F64(known).to_fixed(1) } else { "-" }
}

fn verdict_text(verdict: Verdict) -> Text {
  match verdict {
    :advance_widely => "advance widely"
    :advance_for(region) => "advance for {region}"
    :retest => "retest"
    :drop(_) => "drop"
  }
}

// Says what decided a verdict, where the overall percentages and the lacking evidence may not.
fn reason(criteria: Criteria, one: Assessment) -> Text {
  if one.verdict is :drop(:disease) {
    return one.diseases
      .filter(found => found.disqualifies())
      .filter_map(
        found => found.worst.map(
          worst => "{found.disease.name} {score_text(worst.score)} at {worst.trial.site}"
        )
      )
      .join("; ")
  }

  passing = decision.passing_regions(criteria, Ways(one.sites))
  var notes = List<Text>()
  for region in criteria.regions {
    poor =
      criteria.bars.filter(bar => decision.is_poor(one.sites.in_region(region, bar.trait), bar))
    if not poor.is_empty() {
      notes.push("poor {poor.map(bar => bar.trait.title).join(", ")} in {region.name}")
    } else if one.verdict is not :advance_widely and passing.has(region) {
      notes.push("passes in {region.name}")
    }
  }

  notes.join("; ")
}

// One line for each need, which names its traits unless it's about all that have a bar.
fn lacking_text(criteria: Criteria, one: Assessment) -> Text {
  var text = ""
  for need, same in one.lacking.group_by(gap => need_text(gap.need)) {
    traits = same.filter_map(gap => gap.trait?.title)
    is_general = traits.is_empty() or traits.size == criteria.bars.size
    suffix: Text = if is_general { "" } else { " ({traits.join(", ")})" }
    text.add("  - {printable(need)}{suffix}\n")
  }

  text
}

fn need_text(need: Need) -> Text {
  match need {
    :disease_sites(disease, tally) => "{disease} scores from {more(tally, "site")}"
    :complete_sites(region, tally) => "{more(tally, "complete site")} {scope_text(region)}"
    :regions(tally) => "a complete site in {more(tally, "region")} to advance widely"
    :clearer_result(region, percent, advance_at) =>
      "a clearer result {scope_text(region)}: {percent}% against a bar of {advance_at}%"
    :harvests(site, tally) => "{more(tally, "harvest")} at {site}"
    :candidate_result(trial, harvest) => "its own result at {harvest_text(trial, harvest)}"
    :reference_results(trial, harvest) =>
      "references to compare with at {harvest_text(trial, harvest)}"
  }
}

fn more(tally: Tally, noun: Str) -> Text {
  (tally.need - tally.have).with_noun("more {noun}", "more {noun}s")
}

fn scope_text(region: Name?) -> Text {
  if region is some(name) { "in {name}" } else { "overall" }
}

fn harvest_text(trial: Trial, harvest: Harvest) -> Text {
  "{trial.site}, trial {trial.name}, harvest {harvest}"
}

fn trait_titles() -> List<Text> { Trait.all.map(trait => Text(trait.title)) }

fn percent_text(percent: Percent?) -> Text {
  if percent is some(known) { "{known}%" } else { "-" }
}

fn score_text(score: Score) -> Text { score.text().without_trailing_zeros() }

// Names come from other people's files, so they mustn't control the terminal.
fn printable(text: Str) -> Text { printf.replace_control_chars(text) }
