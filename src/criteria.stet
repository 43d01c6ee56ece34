// What breeders ask of a candidate. No threshold has a default, since each is their decision.
import json { Json }
import ./measures { Trait }
import ./plots { Name, Plot, Score, Trial }
import ./spelling

// A candidate's result as a percentage of its references', so 100 is a tie.
pub type Percent = Decimal(1)

pub type Count = Int where it >= 1

pub data Criteria {
  references: List<Name>,
  candidates: List<Name>? = none,  // Without a list, every other variety is a candidate.
  regions: List<Region>,
  bars: List<Bar>,  // The first is the leading trait, which ranks regions and candidates.
  diseases: List<Disease>,
  evidence: Evidence,
  set_aside: List<Trial>? = none,  // Spoiled trials, whose plots are left out.
}
  where references.size >= evidence.references, "has fewer references than a comparison needs",
    not regions.is_empty(), "needs a region",
    not bars.is_empty(), "needs a bar"

pub data Region { name: Name, sites: List<Name> } where not sites.is_empty(), "needs a site"

pub fn Region.has_any(self, sites: [Name]) -> Bool { @sites.any(site => sites.has(site)) }

// A result between the two limits is borderline, and calls for a retest.
pub data Bar { trait: Trait, advance_at: Percent, drop_below: Percent }
  where 0 <= drop_below <= advance_at, "drop_below must be from 0 to advance_at"

// A plot with this score or a higher one disqualifies its variety.
pub data Disease { name: Name, disqualifying_score: Score }

// The least evidence that a verdict can rest on.
pub data Evidence {
  references: Count,        // with a result in the same trial and harvest, to make a comparison
  harvests: Count,          // compared at a site, for that site to be complete
  sites_for_region: Count,  // complete sites in a region
  sites_for_wide: Count,    // complete sites in all
  regions_for_wide: Count,  // regions that have a complete site
  disease_sites: Count,     // sites, in any region, where each disease was scored
}

pub Criteria is Json

pub data ListedTwice { kind: Text, name: Text }

ListedTwice is Shown {
  fn text(self) -> Text { "the {@kind} \"{@name}\" is listed twice" }
}

pub data AlsoAReference { candidate: Text }

AlsoAReference is Shown {
  fn text(self) -> Text { "the candidate \"{@candidate}\" is also a reference" }
}

pub data SetAsideTwice { trial: Trial }

SetAsideTwice is Shown {
  fn text(self) -> Text {
    "the trial \"{@trial.name}\" is set aside twice at \"{@trial.site}\""
  }
}

// Reads criteria from JSON. An unknown field is refused, since it may be a misspelled criterion.
pub fn parse(text: Str) -> Criteria {
  criteria = json.decode_strict<Criteria>(text)
  criteria.check_names()
  criteria
}

// Fails if anything is listed twice, which would let one reference, site or region count as two.
pub fn Criteria.check_names(self) {
  claim if succeeds { @lists_each_once() }

  check_listed_once("reference", @references.map(name => Text(name)))
  check_listed_once("region", @regions.map(region => Text(region.name)))
  check_listed_once("site", @sites().map(name => Text(name)))
  check_listed_once("trait", @bars.map(bar => Text(bar.trait.name)))
  check_listed_once("disease", @diseases.map(disease => Text(disease.name)))

  if @candidates is some(listed) {
    check_listed_once("candidate", listed.map(name => Text(name)))
    if spelling.find_alike(@listed_varieties().map(name => Text(name))) is some((_, candidate)) {
      fail AlsoAReference { candidate }
    }
  }

  var trials = Set<Trial>()
  for trial in @set_aside else [] {
    if not trials.add(trial) { fail SetAsideTwice { trial } }
  }
}

pub spec fn Criteria.lists_each_once(self) -> Bool {
  (@references + (@candidates else [])).all_distinct(name => name)
    and @regions.all_distinct(region => region.name)
    and @regions.flat_map(region => region.sites).all_distinct(site => site)
}

fn check_listed_once(kind: Str, names: [Text]) {
  claim if succeeds { names.all_distinct(name => name) }

  if spelling.find_alike(names) is some((_, name)) { fail ListedTwice { kind, name } }
}

pub fn Criteria.listed_varieties(self) -> List<Name> { @references + (@candidates else []) }

pub fn Criteria.sites(self) -> List<Name> {
  claim every site: Name { result.has(site) == @has_site(site) }

  @regions.flat_map(region => region.sites)
}

// The same list, for claims to use without relying on the code above.
pub spec fn Criteria.all_sites(self) -> [Name] { @regions.flat_map(region => region.sites) }

pub spec fn Criteria.has_site(self, site: Name) -> Bool {
  any region in @regions { region.sites.has(site) }
}

// A sheet's plots, by whether their trial is set aside.
pub data Split { counted: List<Plot> = [], set_aside: List<Plot> = [] }

pub fn Criteria.split(self, plots: [Plot]) -> Split {
  claim result.counted == @counted(plots)
  claim result.set_aside == plots.filter(plot => @sets_aside(plot.trial))
  claim if (@set_aside else []).is_empty() { result.counted == plots }

  spoiled = Set.of(@set_aside else [])
  var parts = Split {}
  for at, plot in plots {
    invariant parts.counted == @counted(plots[..at])

    if spoiled.has(plot.trial) { parts.set_aside.push(plot) } else { parts.counted.push(plot) }
  }

  parts
}

pub spec fn Criteria.counted(self, plots: [Plot]) -> [Plot] {
  plots.filter(plot => not @sets_aside(plot.trial))
}

pub spec fn Criteria.sets_aside(self, trial: Trial) -> Bool { (@set_aside else []).has(trial) }

pub fn Criteria.leading_trait(self) -> Trait { @bars[0].trait }
