# Cane variety advancement

Decides which trial sugarcane varieties advance, by comparing them with the reference varieties
grown alongside them, across sites and harvests. Each candidate gets **advance widely**, **advance
for one region**, **retest** or **drop**, and a list of the evidence it still lacks. It also plans
next season's field work to get that evidence. It's a library, with a small command that drives it.

## Running it

    stet build
    tmp/main example/criteria.json example/plots.csv
    tmp/main example/criteria.json example/plots.csv --variety C21-230
    tmp/main example/criteria.json example/plots.csv --plan example/fields.json

The first run prints [the verdicts](example/verdicts.txt), with each trait as a percentage of the
references'. The second prints [one candidate's working](example/C21-230.txt), and the third
[a plan](example/plan.txt). The example's data is made up. The exit code is 1 for a mistake in the
input, 2 for a wrong option, `--plan` with `--variety` or a file that can't be read, and 3 if output
was lost. A sheet of 224,000 plots takes about a second, or a little more with a plan, and 320 MB.

To use the library, import src/advancement.stet by its path and call `evaluate`. `Criteria` and `Plot`
are plain records, which you can build yourself or read from text:

```stet
import ./advancement
import ./criteria
import ./plot_sheet

fn advancing(criteria_json: Str, plots_csv: Str) -> List<Text> {
  rules = criteria.parse(criteria_json)
  sheet = plot_sheet.parse(plots_csv, rules.diseases)
  assessments = advancement.evaluate(rules, sheet.plots)
  assessments.filter(one => one.verdict.advances()).map(one => Text(one.variety))
}
```

For a plan, import src/planning.stet and call `planning.plan(rules, sheet.plots, available)`, where
`available` is a `Fields` record or comes from `fields.parse`. It returns the work by site and by
candidate, and `report.field_work` words it.

A `Plot`'s `crop` is `:weighed(tonnes)`, `:dead`, `:lost`, or `:blank` if no yield was written.
Its `sugar` has the same range as a sheet's, and `Sugar.of` returns none for a number outside it.

## The plots
A CSV file in UTF-8, with a row for each plot at each harvest. Semicolons and decimal commas work
too. Other columns are ignored.

| Column | Holds |
|-|-|
| `site`, `trial`, `variety` | Names. Trials at different sites are different trials, even with one name |
| `harvest` | 1 for the plant cane, 2 for the first ratoon, and so on |
| `plot` | A plot or block number, which has to stay the same from one harvest to the next |
| `yield` | Tonnes of cane per hectare. `lost`, `NA` or a blank is left out, and `dead` counts as zero, so repeat it at each later harvest. A plain 0 is refused, since it could mean either. So is a blank or `NA` for a plot that was `dead` at an earlier harvest |
| `sugar` | Kilograms per tonne of cane (ATR), or a blank if it wasn't sampled. Under 30 is refused, since it's most likely a percentage |
| one for each disease | A score where higher is worse, or a blank if it wasn't scored |

## The criteria
A JSON file like [example/criteria.json](example/criteria.json). Only `candidates` and `set_aside`
are optional.

| Field | Holds |
|-|-|
| `references` | The established varieties |
| `candidates` | The varieties on trial. With this list, a plot of any other variety that isn't a reference is refused, and so is a candidate that has no plots, is listed twice or is also a reference. Without it, every other variety is a candidate |
| `regions` | Each region's sites |
| `bars` | For each trait that matters, the percentage of the references to `advance_at`, and the one to `drop_below`. The traits are `cane_yield`, `sugar_content`, `sugar_yield` and `ratooning`. The first bar is the leading one |
| `diseases` | Each disease's lowest `disqualifying_score` |
| `evidence.references` | References that need a result in a trial's harvest, for it to be compared |
| `evidence.harvests` | Different harvests that make a site *complete* for a trait. Ratooning needs one fewer, and at least one |
| `evidence.sites_for_region` | Complete sites to judge a region |
| `evidence.sites_for_wide`, `regions_for_wide` | Complete sites to advance widely, and the regions they must span |
| `evidence.disease_sites` | Sites, in any region, where each disease must be scored |
| `set_aside` | Spoiled trials to leave out, each by its `site` and `trial` |

## Setting a trial aside
When a flood, a fire or a faulty scale spoils a trial, keep its rows in the sheet and list it in the
criteria:

    "set_aside": [{"site": "D", "trial": "T"}]

Its plots are left out at every harvest, for candidates and references alike. The verdicts, the
working, what's lacking and the plan are what they'd be without those rows, with one exception:
**a disqualifying disease score there still drops its candidate.** If that score is itself wrong,
correct it in the sheet. The trial's other scores count for nothing. Other trials at that site, and
trials of that name at other sites, still count.

- A candidate whose plots are all set aside is still listed, with no results.
- The fields may list the trial as standing, but nothing is cut or scored in it.
- The whole sheet is still checked, so a mistake in one of the trial's rows is refused.
- An entry is refused if it has a missing or unknown field, is listed twice, or has no rows at that
  site. Names have to be spelled exactly as in the sheet.
- An empty list, or `null`, is the same as no list.

In the library, `Criteria.set_aside` is an optional list of `Trial { site, name }`.

## How it decides
1. In each trial and harvest, a variety's plots are averaged. Sugar yield is cane yield times sugar
   content. Ratooning uses only the plots with a result, weighed or dead, at both the plant cane and
   that ratoon. It's their mean ratoon yield over their mean plant cane yield. There's none if
   there's no such plot, or if their plant cane's mean is zero, as when it all died.
2. The candidate is set beside the mean of the references that have a result there. A dead one
   counts as zero. If the mean is zero, or the references are too few, the trait isn't compared at
   that harvest.
3. At each site, the candidate's mean over those comparisons becomes a percentage of the references'.
4. A region's result, and the overall one, is the mean of its sites' percentages, complete or not.
   Percentages are rounded to one place, and the number that's shown is the one that's judged.

A result is *poor* if it's under `drop_below`. A candidate was *grown* in a region if it has a
weight, `dead` or `lost` there, outside the trials that are set aside. A blank or `NA` yield doesn't
count. The first of these that fits is the verdict:

| Verdict | When |
|-|-|
| drop | Any plot has a disqualifying score, even in a trial that's set aside |
| drop | Every region where it was grown, or compared on a bar, has a poor trait, and some poor result, in a region or overall, rests on enough complete sites |
| retest | A disease was scored at too few sites |
| advance widely | It meets every bar overall, on enough complete sites and regions, and is poor in no region |
| advance for one region | It meets every bar there, on enough complete sites |
| retest | Otherwise |

So a region where it was grown, but where no bar was compared at any site, turns a drop for
performance into a retest.

A row that advances, or drops for performance, fits only if it also fits with each trait's
incomplete sites left out, as if it hadn't been grown there. A row that advances has to fit a third
way too: on all sites, with the cane yield's percentage *standing in* at each site that has one but
no sugar yield. The stand-in only holds advances back, and completes no site.

For one region, the same region has to pass all three ways, and only such a region is shown as
passing. The percentages that are shown, the choice of the best passing region, the notes of poor
traits and what's lacking all use every site, and no stand-in.

## Planning field work
`--plan FIELDS` prints a plan instead of the verdicts. FIELDS is a JSON file like
[example/fields.json](example/fields.json), with these for each of its `sites`. A site that isn't
listed has no room and no standing trial.

| Field | Holds |
|-|-|
| `name` | A site of the criteria, listed once |
| `room` | How many varieties, 0 or more, fit its one new trial. That holds every reference, and each variety takes one place |
| `standing` | Its trials that can be cut again, each listed once |

A plan has each site with work, and then each candidate that was served, or says `nothing to plan`:

    A: 3 of 3 places
      plant: R1, R2, C2
      score smut: C2

    C: 3 of 4 places
      plant: R1, R2, C2
      score smut: C2

    D: 0 of 0 places
      cut T through harvest 2: R1, R2, C1, C2, C4
      score smut: C2, C4

    C1: advance for South, aims widely
    C2: retest, aims widely
    C3: retest, waits for a site
    C4: retest, has no goal

The retests and regional advances are served one by one, in the verdicts' order. **The plan serves
the best first, and may not fit the most candidates:** one may take places that two others could
have shared. Here *complete* means for every bar, and ties follow the criteria.

- **Cut.** A trial's *last harvest* is the latest at which a plot was weighed or `lost`. Without
  one, nothing stands there. A variety *stands* in a standing trial if one of its plots was weighed
  at that harvest and, if ratooning has a bar, at the plant cane too, and isn't `dead` at a later
  one. At each incomplete site where the candidate stands beside enough standing references, that
  trial is cut through the harvest that completes the site. Of several, it's the one that needs the
  fewest cuts, and then the first listed. Sites that are complete, or to be cut or planted for it,
  are *secured*.
- **Goal.** It takes the first of these whose plantings all fit. If none fits, it waits, and is
  planted nowhere.
  1. Wide, if it's poor in no region and reaches every `advance_at` overall.
  2. For a retest, each region where it isn't poor, best first on the leading trait. Regions without
     that result come last, and only if it was grown there or is poor nowhere.
- **Plant.** Steps 1 and 2 are skipped if its results already fit the goal's row of the table above,
  in all three ways. Each time, of the sites that would help and have room, it prefers an unsecured
  one, and then the one with the most free places.
  1. Sites within the goal are added until enough are secured. For wide, sites in new regions come
     first, until they span enough.
  2. If nothing is to be cut or planted for it within the goal, one site there is added, for a
     clearer result.
  3. For each disease, sites anywhere are added until, at enough sites, it's been scored, stands or
     is planted.
- **Score.** Each disease that's short of sites is scored wherever the candidate stands or is
  planted and has no such score. Cuts and scores need neither room nor a goal.

A plan counts on new trials being cut until they're complete, and on sugar being sampled at each cut
if a bar needs it.

## Limits
- **Typos without `candidates`.** C21-014, C21-O14 and C21014 are then three varieties, so a
  disqualifying score under a slip doesn't stop the real one. The only sign is an extra row in the
  verdicts. Even with the list, a slip that spells another listed name goes unnoticed.
- **Plots renumbered between harvests.** A variety's plots in a trial are matched by number,
  ignoring case, spaces and the kind of dash. A plot with a new number is left out of ratooning, and
  one that takes another's number is matched with that plot. Neither is refused.
- **All references dead.** That harvest gives no comparison of yields or ratooning, so a candidate
  gets no credit for outliving them, and the harvest doesn't help to complete the site.
- **A site sampled at some harvests.** Its sugar yield is judged on those, with no stand-in. So a
  ratoon that failed, and wasn't sampled, doesn't count against a bar on sugar yield.
- **Stray quotes.** A lone `"`, such as a ditto mark, opens a cell that swallows the rows up to the
  next one. So a row is refused if one of its cells holds a line break and at least as many
  separators as lie between the headings. A real note like that is refused too, and has to be
  reworded. A swallowed row that was itself short of cells can go unnoticed.
- **A dead plot's absent rows.** If a dead plot has no row at a later harvest, it's left out there
  as a lost one is, which flatters the variety's yield. So does a blank under a new plot number.

## What's proved, and what's tested
These are proved of `evaluate`, for every call that returns. Its claims are in src/advancement.stet,
and the laws that compare two calls are in src/laws.stet. The rules on names and disease cover the
whole sheet. The others leave out the trials that are set aside.
- **Set aside.** Nothing in a trial that's set aside changes a percentage or a complete site. It can
  change a verdict only by a disqualifying score. A candidate with no other plots still gets a
  verdict. Setting aside a trial that has no plots is refused.
- **Same trial and harvest.** A candidate is compared only with the mean of the references that have
  a result in the same trial and harvest, and never with a mean of zero. Ratooning also reads that
  trial's plant cane. No other candidate can change its percentages or its verdict, and nor can a
  trial or a harvest where it has no row.
- **Lost plots.** A lost or blank plot, a candidate's or a reference's, changes no result for cane
  yield or ratooning. If it has no sugar sample or disease score, it changes no percentage. Then a
  blank one changes no verdict, and a lost one can only turn a drop for performance into a retest,
  by showing that the candidate was grown in a region with no comparison. Either may change what's
  listed as lacking. A sample or a score still counts, and can change the verdict. The yields are
  those of the plots that remain, so they may be better or worse than they'd have been without the
  loss. This rule doesn't cover a plan, where one `lost` at a new harvest is enough to leave nothing
  standing in its trial.
- **Percentages.** The traits, and each site's, each region's and the overall percentages, are
  exactly those of steps 1 to 4 under "How it decides". Each trial's harvest that can be compared
  is counted, and only once.
- **Ratooning.** For candidates and references alike, the plant cane's mean and the ratoon's are
  over the same plot numbers: all those with a result at both harvests, and no others.
- **Counts.** A site has one vote. A site's harvests are different harvests, and a disease's sites
  are different sites. No reference, region, site or plot is listed twice under the same name.
- **Names.** With `candidates` given, every plot, and so every score, is a listed candidate's or a
  reference's. Just the listed candidates get a verdict, and none is listed twice or as a reference.
- **Disease.** A candidate is dropped for disease exactly when one of its plots has a disqualifying
  score for a disease in the criteria, whatever it yields, and even if that plot is set aside.
- **Verdicts.** Every candidate gets exactly one, and it's the one in the table under "How it
  decides". So a wide advance is poor in no region, and a candidate that has earned an advance gets
  it. A healthy candidate isn't dropped while a region where it was grown or compared has no poor
  result. Of several regions that pass, it gets the best.
- **Incomplete sites.** Whatever advances widely, advances for a region or is dropped for
  performance also fits that row, in that region, on its complete sites alone.
- **Unsampled sites.** Whatever advances also fits that row, in that region, with cane yield
  standing in at its sites with no sugar yield.
- **Evidence.** Before a candidate advances, or is dropped for performance, the plots themselves
  show enough different sites, each with enough different harvests recorded beside enough
  references. For one region, those sites are in that region. For a wide advance, they span enough
  regions. An advance also needs each disease scored at enough different sites.
- **What's lacking.** A retest lists at least one thing. Whatever is listed really falls short, at
  the place, for the trait and by the amount that it says.

These are proved of `plan`, for every call that returns. Its claims are in src/planning.stet and
src/plan/standing.stet, and their terms in src/plan/promises.stet.
- **Room.** No site's new trial has more varieties than its room.
- **References.** A new trial has every reference. A trial is cut only if the fields list it, with
  all of its standing references, which are enough, and with no candidate that doesn't stand there.
- **Blank yields.** Rows with blank yields never change a trial's last harvest, or what stands.
- **Scores.** A candidate is scored only at a site where it stands or is planted.
- **Set aside.** A trial that's set aside is never cut. Nothing counts as standing in it, so no
  candidate is scored for growing there. Its scores don't count toward an aim.
- **Aims.** For a candidate that aims, the plan has as many sites and regions as its goal needs, for
  each bar. That counts the sites that are complete, those where it's planted, and those that are
  cut for it until they have enough different harvests. Each disease has been scored, or is to be,
  at enough sites. It doesn't follow that the candidate will advance.
- **Who is served.** Just the retests and regional advances are. A candidate that was dropped, or
  advanced widely, is in no cut, planting or scoring.

The proofs start at `Criteria`, `Plot` and `Fields` records, and end at an `Assessment` or a `Plan`.
They don't say that an input is accepted, or that `evaluate` and `plan` never panic. They take names
exactly as they're spelled, so two spellings that get past the check on names are two varieties. Of
reading a sheet, it's proved only that a disease named like a fixed column, such as `plot`, is
refused.

Only tested:
- That the list of what's lacking has all that it should, and nothing repeated or beside the point.
  A separate model checks this on random programs, along with the verdicts and percentages, and
  that the order of the plots makes no difference.
- A plan's choices: the order of the candidates, their goals, that one waits only if no goal fits,
  and which trials, harvests and sites are taken. A model checks the printed plan on random programs.
- That the whole of an assessment, with what's lacking and the worst scores, is what it would be with
  the set-aside rows deleted, unless that would hide a disease. Random programs are assessed both
  ways, and both models are also run with trials set aside.
- That carrying out a plan really gives the evidence that was counted on. Random plans are carried
  out, and the candidates are assessed again.
- Reading a sheet, including the refusal of a stray quote or a blank after `dead`, on generated and
  damaged sheets and by examples.
- Which spellings count as one name or plot number, with each of Unicode's dashes, spaces and
  control characters.
- By examples: reading criteria and fields, that good input is accepted, where a disease's worst
  score was seen, the reports and the exit codes.

Ranges, repeated plots and names are checked at run time, as they come in.
