# Cane variety advancement

This program helps a sugarcane breeder decide which new varieties go on to the next stage. You give
it your field results and your criteria. It compares each new variety with the established ones that
grew beside it, and gives one of four verdicts: **advance widely**, **advance for one region**,
**retest** or **drop**. It says what evidence each variety still lacks, and it can plan next
season's field work to get that evidence. It's a library written in Stet, with a small command that
drives it.

## The words used here
- A *candidate* is a new variety on trial, and a *reference* is an established one to compare it
  with.
- A *site* is a place where cane is tested, and a *region* is a group of sites. A *trial* is one
  planting at a site, in which each variety has one or more *plots*.
- A trial is cut several times, and each cut is a *harvest*. The first is the *plant cane*. Each
  later one is a *ratoon*, which regrew after the cut before it.
- A *trait* is one of four things that are measured. *Cane yield* is tonnes of cane per hectare,
  *sugar content* is kilograms of sugar per tonne, and *sugar yield* is the two multiplied.
  *Ratooning* is the share of the plant cane's yield that a ratoon keeps.
- The *baseline* is the references' mean for a trait, in one trial at one harvest. A candidate's
  results are percentages of it, so 100% is a tie.
- A *bar* is the pair of percentages that you set for a trait. A candidate has to reach the higher
  one to advance, and a result under the lower one is *poor*. The first bar's trait is the *leading*
  one, which ranks candidates and regions.
- A site is *complete* for a trait once the candidate has been compared there at as many different
  harvests as you ask for.
- A plot is *dead* if its cane failed, which is a true yield of zero. It's *lost* if something else,
  such as fire or cattle, took its result.
- A disease *score* says how sick a plot is. One at or above your limit is *disqualifying*.
- A spoiled trial can be *set aside*, so that its results are left out.

## Getting the verdicts
From the top of this project, build the command, and give it a file of criteria and a sheet of
plots. The example's data is made up.

```sh
stet build
tmp/main example/criteria.json example/plots.csv
```

It prints:

```text
variety  verdict               sites  cane yield  sugar content  sugar yield  ratooning  why
C21-014  advance widely            4      110.1%         101.1%       111.4%     101.0%
C21-087  advance for Nordeste      4      102.0%          99.8%       101.7%      99.3%  poor sugar yield in São Paulo; passes in Nordeste
C21-230  retest                    2      111.4%         101.8%       113.3%      97.0%
C21-102  drop                      2      125.3%         102.4%       128.3%     100.4%  smut 6 at Jaú
C21-155  drop                      2       98.1%          99.2%        97.3%      75.4%  poor ratooning in São Paulo

C21-230 still lacks:
  - 2 more complete sites overall
  - a complete site in 1 more region to advance widely
  - 2 more complete sites in São Paulo
  - 1 more complete site in Nordeste
  - 1 more harvest at Rio Largo
  - its own result at Rio Largo, trial FE-2023, harvest 3
```

Each percentage is the candidate's result over all of its sites. C21-087 is poor in one region, so
it advances only for the other. C21-102 yields the most, but its smut score disqualifies it.
C21-230 looks good, but has only one complete site so far.

To see [the working behind one verdict](example/C21-230.txt), site by site and harvest by harvest,
name the candidate:

```sh
tmp/main example/criteria.json example/plots.csv --variety C21-230
```

The exit code is 1 for a mistake in the input, and 3 if output was lost. It's 2 for a wrong option,
for a file that can't be read, or for `--plan` together with `--variety`. A sheet of 224,000 plots
takes about a second and 320 MB, or a little more with a plan.

## The plots
The sheet of plots is a CSV file in UTF-8, like [example/plots.csv](example/plots.csv), with a row
for each plot at each harvest. Semicolons and decimal commas work too. It needs the columns below,
and any others are ignored. A lost plot's sugar sample and disease scores still count.

| Column | Holds |
|-|-|
| `site`, `trial`, `variety` | Names. Trials at different sites are different trials, even with one name |
| `harvest` | 1 for the plant cane, 2 for the first ratoon, and so on |
| `plot` | A plot or block number, which has to stay the same from one harvest to the next |
| `yield` | Tonnes of cane per hectare. `lost`, `NA` or a blank is left out, and `dead` counts as zero, so repeat it at each later harvest. A plain 0 is refused, since it could mean either. So is a blank or `NA` for a plot that was `dead` at an earlier harvest |
| `sugar` | Kilograms per tonne of cane (ATR), or a blank if it wasn't sampled. Under 30 is refused, since it's most likely a percentage |
| one for each disease | A score where higher is worse, or a blank if it wasn't scored |

## The criteria
The criteria are a JSON file like [example/criteria.json](example/criteria.json). Only `candidates`
and `set_aside` are optional.

| Field | Holds |
|-|-|
| `references` | The established varieties |
| `candidates` | The varieties on trial. With this list, a plot of any other variety that isn't a reference is refused, and so is a candidate that has no plots, is listed twice or is also a reference. Without it, every other variety is a candidate |
| `regions` | Each region's sites |
| `bars` | For each trait that matters, the percentage of the references to `advance_at`, and the one to `drop_below`. The traits are `cane_yield`, `sugar_content`, `sugar_yield` and `ratooning`. The first bar is the leading one |
| `diseases` | Each disease's lowest `disqualifying_score` |
| `evidence.references` | References that need a result in a trial's harvest, for it to be compared |
| `evidence.harvests` | Different harvests that make a site complete for a trait. Ratooning needs one fewer, and at least one |
| `evidence.sites_for_region` | Complete sites to judge a region |
| `evidence.sites_for_wide`, `regions_for_wide` | Complete sites to advance widely, and the regions they must span |
| `evidence.disease_sites` | Sites, in any region, where each disease must be scored |
| `set_aside` | Spoiled trials to leave out, each by its `site` and `trial` |

## Setting a trial aside
When a flood, a fire or a faulty scale spoils a trial, keep its rows in the sheet and list it in the
criteria:

    "set_aside": [{"site": "D", "trial": "T"}]

Its plots are left out at every harvest, for candidates and references alike. The verdicts, the
working, what's lacking and the plan are what they'd be without those rows, with one exception:
**a disqualifying disease score there still drops its candidate.** If that score is itself wrong,
correct it in the sheet. The trial's other scores count for nothing. Other trials at that site, and
trials of that name at other sites, still count.

- A candidate whose plots are all set aside is still listed, with no results.
- The fields may list the trial as standing, but nothing is cut or scored in it.
- The whole sheet is still checked, so a mistake in one of the trial's rows is refused.
- An entry is refused if it has a missing or unknown field, is listed twice, or has no rows at that
  site. Names have to be spelled exactly as in the sheet.
- An empty list, or `null`, is the same as no list.

## How it decides
1. In each trial and harvest, a variety's plots are averaged. Sugar yield is cane yield times sugar
   content. Ratooning uses only the plots with a result, weighed or dead, at both the plant cane and
   that ratoon. It's their mean ratoon yield over their mean plant cane yield. There's none if
   there's no such plot, or if their plant cane's mean is zero, as when it all died.
2. The candidate is set beside the mean of the references that have a result there. A dead one
   counts as zero. If the mean is zero, or the references are too few, the trait isn't compared at
   that harvest.
3. At each site, the candidate's mean over those comparisons becomes a percentage of the
   references'.
4. A region's result, and the overall one, is the mean of its sites' percentages, complete or not.
   Percentages are rounded to one place, and the number that's shown is the one that's judged.

A candidate was *grown* in a region if it has a weight, `dead` or `lost` there, outside the trials
that are set aside. A blank or `NA` yield doesn't count. The first row of this table that fits gives
the verdict. The second row is called a *drop for performance*.

| Verdict | When |
|-|-|
| drop | Any plot has a disqualifying score, even in a trial that's set aside |
| drop | Every region where it was grown, or compared on a bar, has a poor trait, and some poor result, in a region or overall, rests on enough complete sites |
| retest | A disease was scored at too few sites |
| advance widely | It meets every bar overall, on enough complete sites and regions, and is poor in no region |
| advance for one region | It meets every bar there, on enough complete sites |
| retest | Otherwise |

So a region where it was grown, but where no bar was compared at any site, turns a drop for
performance into a retest.

An incomplete or unsampled site could mislead. So a row that advances has to fit in all three of
these ways, and a drop for performance in the first two:

1. It fits on all of the candidate's sites.
2. It fits with each trait's incomplete sites left out, as if it hadn't been grown there.
3. It fits with *stand-ins*. At each site that has a cane yield but no sugar yield, the cane yield's
   percentage stands in for the missing one. A stand-in completes no site.

A region *passes* if the row for one region fits there in all three ways. If several pass, the
candidate advances for the one where it does best on the leading trait, and a tie goes to the one
that the criteria list first. The percentages that are shown, that choice, the notes of poor traits
and what's lacking all use every site, and no stand-in.

## Planning field work
With `--plan` and a file that describes your fields, the command prints a plan for next season
instead of the verdicts:

```sh
tmp/main example/criteria.json example/plots.csv --plan example/fields.json
```

```text
Araras: 3 of 6 places
  plant: RB867515, RB966928, C21-230

Rio Largo: 3 of 8 places
  plant: RB867515, RB966928, C21-230

C21-087: advance for Nordeste, has no goal
C21-230: retest, aims widely
```

The fields are a JSON file like [example/fields.json](example/fields.json), with these for each of
its `sites`. A *standing* trial is one that's still in the ground and can be cut again. A site that
isn't listed has no room and no standing trial.

| Field | Holds |
|-|-|
| `name` | A site of the criteria, listed once |
| `room` | How many varieties, 0 or more, fit its one new trial. That holds every reference, and each variety takes one place |
| `standing` | Its trials that can be cut again, each listed once |

A plan *serves* the candidates that are to be retested or have advanced for one region. Each *aims*
for a *goal*, which is to advance widely or for one region, unless it has none or has to wait for
room. The plan lists each site with work and then each of those candidates, or says
`nothing to plan`. This one, from another sheet, has every kind of work:

    A: 3 of 3 places
      plant: R1, R2, C2
      score smut: C2

    C: 3 of 4 places
      plant: R1, R2, C2
      score smut: C2

    D: 0 of 0 places
      cut T through harvest 2: R1, R2, C1, C2, C4
      score smut: C2, C4

    C1: advance for South, aims widely
    C2: retest, aims widely
    C3: retest, waits for a site
    C4: retest, has no goal

The candidates are served one by one, in the verdicts' order. **The plan serves the best first, and
may not fit the most candidates:** one may take places that two others could have shared. Below, a
site is complete only if it's complete for every bar, and ties follow the order of the criteria.

- **Cut.** A trial's *last harvest* is the latest at which a plot was weighed or `lost`. Without
  one, nothing stands there. A variety *stands* in a standing trial if one of its plots was weighed
  at that harvest and, if ratooning has a bar, at the plant cane too, and isn't `dead` at a later
  one. At each incomplete site where the candidate stands beside enough standing references, that
  trial is cut through the harvest that completes the site. Of several, it's the one that needs the
  fewest cuts, and then the first listed. Sites that are complete, or to be cut or planted for it,
  are *secured*.
- **Goal.** It takes the first of these whose plantings all fit. If none fits, it waits, and is
  planted nowhere.
  1. It aims widely, if it's poor in no region and reaches every `advance_at` overall.
  2. A retest aims for a region where it isn't poor, best first on the leading trait. Regions
     without that result come last, and only if it was grown there or is poor nowhere.
- **Plant.** Steps 1 and 2 are skipped if its results already fit the goal's row of the table above,
  in all three ways. Each time, of the sites that would help and have room, it prefers an unsecured
  one, and then the one with the most free places.
  1. Sites within the goal are added until enough are secured. For wide, sites in new regions come
     first, until they span enough.
  2. If nothing is to be cut or planted for it within the goal, one site there is added, for a
     clearer result.
  3. For each disease, sites anywhere are added until, at enough sites, it's been scored, stands or
     is planted.
- **Score.** Each disease that's short of sites is scored wherever the candidate stands or is
  planted and has no such score. Cuts and scores need neither room nor a goal.

A plan counts on new trials being cut until they're complete, and on sugar being sampled at each cut
if a bar needs it.

## Using the library
Import src/advancement.stet by its path, and call `evaluate`, which returns an `Assessment` for each
candidate. `Criteria` and `Plot` are plain records, which you can build yourself or read from text:

```stet
import ./advancement
import ./criteria
import ./plot_sheet

fn advancing(criteria_json: Str, plots_csv: Str) -> List<Text> {
  rules = criteria.parse(criteria_json)
  sheet = plot_sheet.parse(plots_csv, rules.diseases)
  assessments = advancement.evaluate(rules, sheet.plots)
  assessments.filter(one => one.verdict.advances()).map(one => Text(one.variety))
}
```

For a plan, import src/planning.stet and call `planning.plan(rules, sheet.plots, available)`, where
`available` is a `Fields` record or comes from `fields.parse`. It returns the work by site and by
candidate, and `report.field_work` words it.

A `Plot`'s `crop` is `:weighed(tonnes)`, `:dead`, `:lost`, or `:blank` if no yield was written.
Its `sugar` has the same range as a sheet's, and `Sugar.of` returns none for a number outside it.
`Criteria.set_aside` is an optional list of `Trial { site, name }`.

## Limits
The program gives no warning of most of these, so watch for them yourself.

### Mistakes that go unnoticed
- Without `candidates`, C21-014, C21-O14 and C21014 are three varieties, so a disqualifying score
  under a slip doesn't stop the real one. The only sign is an extra row in the verdicts. Even with
  the list, a slip that spells another listed name goes unnoticed.
- A mistyped trial name can hide a result, since it makes a new trial with no references.
- A variety's plots in a trial are matched by number, ignoring case, spaces and the kind of dash. So
  a plot with a new number is left out of ratooning, and one that takes another's number is matched
  with that plot.
- Scores in columns that aren't read, such as a second reading or a disease that the criteria leave
  out, are ignored.
- Years are accepted as harvests, so two plant canes entered as 2024 and 2025 can complete a site.
- A slip in a bar or a yield, such as 1.1 for 110% or 900 for 90, isn't noticed.
- A lone `"`, such as a ditto mark, opens a cell that swallows the rows up to the next one. So a row
  is refused if one of its cells holds a line break and at least as many separators as lie between
  the headings. A real note like that is refused too, and has to be reworded. A swallowed row that
  was itself short of cells can go unnoticed.

### Results that can mislead
- A lost or unsampled reference moves the baseline, which is the mean of the references that remain.
- If all the references are dead, that harvest gives no comparison of yields or ratooning. A
  candidate gets no credit for outliving them, and the harvest doesn't help to complete the site.
- A dead plot with no row at a later harvest is left out there as a lost one is, which flatters the
  variety's yield. So does a blank under a new plot number.
- A weight after `dead`, as when a gap was replanted, inflates ratooning.
- A site that was sampled for sugar at some harvests is judged on those, with no stand-in. So a
  ratoon that failed, and wasn't sampled, doesn't count against a bar on sugar yield.
- One harvest of a new trial can decide a verdict, at a site that's already complete.
- No report says which trials were set aside, and setting aside a candidate's good region can drop
  it.
- A retest that's held back only by a stand-in has nothing under `why`.

### What a plan doesn't do
- A retest can stay one for good, since a candidate that's poor, or has died, before it has enough
  complete sites may never be planted or cut again.
- A trial that's planted but not yet cut is planted again, since the fields can't say that a crop is
  on its way.
- With a bar on ratooning, no first-year candidate aims widely, since it has no ratoon yet.

## What's proved, and what's only tested
A rule is *proved* if Stet's prover has shown that the code keeps it for every input that gets an
answer. A rule is *tested* if it has been tried on examples or on random inputs, which could miss a
case. These commands check both:

```sh
stet prove --thorough
stet test --thorough --scripts
```

The proofs start once your files have been read into records, and end before the answer is put into
words. They don't say that an input is accepted, or that the program never crashes. They take names
exactly as they're spelled, so two spellings that get past the check on names are two varieties. The
rules on names and disqualifying scores cover the whole sheet, and the others leave out the trials
that are set aside.

### Proved: the comparison is fair
- A candidate is compared only with the mean of the references that have a result in the same trial
  and harvest, and never with a mean of zero. Ratooning also reads that trial's plant cane.
- No other candidate can change its percentages or its verdict, and nor can a trial or a harvest
  where it has no row.
- The traits, and each site's, each region's and the overall percentages, are exactly those of steps
  1 to 4 under "How it decides". Each trial's harvest that can be compared is counted, and only
  once.
- For candidates and references alike, ratooning takes the plant cane's mean and the ratoon's over
  the same plot numbers. Those are all that have a result at both harvests, and no others.
- A site has one vote. A site's harvests are different harvests, and a disease's sites are different
  sites. No reference, region, site or plot is listed twice under the same name.

### Proved: a lost plot or a spoiled trial isn't counted as a result
- A lost or blank plot, a candidate's or a reference's, changes no result for cane yield or
  ratooning. The yields are those of the plots that remain, so they may be better or worse than
  they'd have been without the loss.
- If such a plot has no sugar sample or disease score, it changes no percentage. Then a blank one
  changes no verdict, and a lost one can only turn a drop for performance into a retest, by showing
  that the candidate was grown in a region with no comparison. Either may change what's listed as
  lacking. A sample or a score still counts, and can change the verdict.
- Those two rules don't cover a plan, where one `lost` at a new harvest is enough to leave nothing
  standing in its trial.
- Nothing in a trial that's set aside changes a percentage or a complete site. It can change a
  verdict only by a disqualifying score. A candidate with no other plots still gets a verdict.
  Setting aside a trial that has no plots is refused.

### Proved: yield never overrides disease
- A candidate is dropped for disease exactly when one of its plots has a disqualifying score for a
  disease in the criteria, whatever it yields, and even if that plot is set aside.
- With `candidates` given, every plot, and so every score, is a listed candidate's or a reference's.
  Just the listed candidates get a verdict, and none is listed twice or as a reference.
- A disease that's named like one of the sheet's fixed columns, such as `plot`, is refused. That's
  all that is proved of reading a sheet.

### Proved: each verdict has the evidence that you asked for
- Every candidate gets exactly one verdict, and it's the one in the table under "How it decides". So
  a wide advance is poor in no region, and a candidate that has earned an advance gets it. Of
  several regions that pass, it gets the best.
- A candidate with no disqualifying score isn't dropped while a region where it was grown or
  compared has no poor result.
- Whatever advances, or is dropped for performance, also fits that row, in that region, on its
  complete sites alone. Whatever advances also fits it with the stand-ins.
- Before a candidate advances, or is dropped for performance, the plots themselves show enough
  different sites, each with enough different harvests recorded beside enough references. For one
  region, those sites are in that region. For a wide advance, they span enough regions. An advance
  also needs each disease scored at enough different sites.
- A retest lists at least one thing as lacking. Whatever is listed really falls short, at the place,
  for the trait and by the amount that it says.

### Proved: a plan fits your fields, and has the work that its goals need
- No site's new trial has more varieties than its room, and each has every reference.
- A trial is cut only if the fields list it. It's cut with all of its standing references, which are
  enough, and with no candidate that doesn't stand there.
- Rows with blank yields never change a trial's last harvest, or what stands in it.
- A candidate is scored only at a site where it stands or is planted.
- A trial that's set aside is never cut. Nothing counts as standing in it, so no candidate is scored
  for growing there. Its scores don't count toward an aim.
- For a candidate that aims, the plan has as many sites and regions as its goal needs, for each bar.
  That counts the sites that are complete, those where it's planted, and those that are cut for it
  until they have enough different harvests. Each disease has been scored, or is to be, at enough
  sites. It doesn't follow that the candidate will advance.
- Just the retests and regional advances are served. A candidate that was dropped, or advanced
  widely, is in no cut, planting or scoring.

### Only tested
- It's only tested that the list of what's lacking has all that it should, and nothing repeated or
  beside the point. A *model*, which is a second and simpler version of the rules, checks this on
  random breeding programs. It also checks the verdicts and percentages, and that the order of the
  plots makes no difference.
- A plan's choices are only tested, against a model of the printed plan. Those are the order of the
  candidates, their goals, that one waits only if no goal fits, and which trials, harvests and sites
  are taken.
- Random programs are assessed with trials set aside, and with those rows deleted. That tests that
  the whole assessment, with what's lacking and the worst scores, is the same, unless deleting them
  would hide a disease. Both models are also run with trials set aside.
- Random plans are carried out, and the candidates are assessed again, to test that a plan really
  gives the evidence that it counted on.
- Reading a sheet is tested on examples, and on generated and damaged sheets. That includes refusing
  a stray quote, or a blank after `dead`.
- Which spellings count as one name or plot number is tested with each of Unicode's dashes, spaces
  and control characters.
- Examples alone test reading the criteria and the fields, that good input is accepted, where a
  disease's worst score was seen, the reports and the exit codes.

Ranges, repeated plots and names are checked on every run, as they come in.

## Finding your way in the code
Each module in src/ begins by saying what it's for, and its own tests are beside it.

| To find | Look in |
|-|-|
| The command, and its wording | main, report |
| The input, and what's refused | plots, plot_sheet, criteria, fields, validation, spelling |
| The steps to a verdict, in order | records, measures, comparisons, sites, diseases, ways, decision, gaps. advancement calls them |
| The steps to a plan | plan/, which is mapped at the top of planning.stet |
| What's proved of verdicts | The claims on `evaluate` and `decide`, with their terms in evidence and verdict_table. laws compares two runs |
| What's proved of plans | The claims in planning and plan/standing, with their terms in plan/promises |
| The lemmas behind those | proofs/, plan/proofs/ and counting |
| Tests of the whole command | main.tests, end_to_end/, and the scripts in the project's test/ |
| The models and random programs | models/ |

NOTES.md has the rules that must always hold, and the smaller ones that this page leaves out.
