# Cane variety advancement

Decides which trial sugarcane varieties advance, by comparing them with the reference varieties
grown alongside them, across sites and harvests. Each candidate gets **advance widely**, **advance
for one region**, **retest** or **drop**, and a list of the evidence it still lacks. It's a library,
with a small command that drives it.

## Running it

    stet build
    tmp/main example/criteria.json example/plots.csv
    tmp/main example/criteria.json example/plots.csv --variety C21-230

The first run prints [the verdicts](example/verdicts.txt), with each trait as a percentage of the
references'. The second prints [one candidate's working](example/C21-230.txt). The example's data is
made up. The exit code is 1 for a mistake in the input, 2 for a wrong option or a file that can't be
read, and 3 if output was lost. A sheet of 224,000 plots takes about a second and 340 MB.

To use the library, call `evaluate` in src/advancement.stet. `Criteria` and `Plot` are plain records,
which you can build yourself or read from text:

```stet
import ./advancement
import ./criteria
import ./plot_sheet

fn advancing(criteria_json: Str, plots_csv: Str) -> List<Text> {
  rules = criteria.parse(criteria_json)
  sheet = plot_sheet.parse(plots_csv, rules.diseases)
  assessments = advancement.evaluate(rules, sheet.plots)
  assessments.filter(one => one.verdict.advances()).map(one => Text(one.variety))
}
```

## The plots
A CSV file in UTF-8, with a row for each plot at each harvest. Semicolons and decimal commas work
too. Other columns are ignored.

| Column | Holds |
|-|-|
| `site`, `trial`, `variety` | Names. Trials at different sites are different trials, even with one name |
| `harvest` | 1 for the plant cane, 2 for the first ratoon, and so on |
| `plot` | A plot or block number |
| `yield` | Tonnes of cane per hectare. `lost`, `NA` or a blank is left out, and `dead` counts as zero. A plain 0 is refused, since it could mean either |
| `sugar` | Kilograms per tonne of cane (ATR), or a blank if it wasn't sampled |
| one for each disease | A score where higher is worse, or a blank if it wasn't scored |

## The criteria
A JSON file like [example/criteria.json](example/criteria.json). Every field is required.

| Field | Holds |
|-|-|
| `references` | The established varieties. Every other variety is a candidate |
| `regions` | Each region's sites |
| `bars` | For each trait that matters, the percentage of the references to `advance_at`, and the one to `drop_below`. The traits are `cane_yield`, `sugar_content`, `sugar_yield` and `ratooning`. The first bar is the leading one |
| `diseases` | Each disease's lowest `disqualifying_score` |
| `evidence.references` | References that need a result in a trial's harvest, for it to be compared |
| `evidence.harvests` | Different harvests that make a site *complete* for a trait. Ratooning needs one fewer, and at least one |
| `evidence.sites_for_region` | Complete sites to judge a region |
| `evidence.sites_for_wide`, `regions_for_wide` | Complete sites to advance widely, and the regions they must span |
| `evidence.disease_sites` | Sites, in any region, where each disease must be scored |

## How it decides
1. In each trial and harvest, a variety's plots are averaged. Sugar yield is cane yield times sugar
   content. Ratooning is the share of its own plant cane's yield, in that trial, that a ratoon keeps.
2. The candidate is set beside the mean of the references that have a result there.
3. At each site, the candidate's mean over those comparisons becomes a percentage of the references'.
4. A region's result, and the overall one, is the mean of its sites' percentages, complete or not.
   Percentages are rounded to one place, and the number that's shown is the one that's judged.

A result is *poor* if it's under `drop_below`. The first of these that fits is the verdict:

| Verdict | When |
|-|-|
| drop | Any plot has a disqualifying score |
| drop | Every region where it was compared has a poor trait, and some poor result, in a region or overall, rests on enough complete sites |
| retest | A disease was scored at too few sites |
| advance widely | It meets every bar overall, on enough complete sites and regions, and is poor in no region |
| advance for one region | It meets every bar there, on enough complete sites |
| retest | Otherwise |

## What's proved, and what's tested
These are proved for every input that the library accepts:
- **Same trial and harvest.** Nothing recorded in another trial or harvest can change a comparison,
  except that ratooning also reads the same trial's plant cane.
- **Lost plots.** A variety's yield and ratooning at a harvest are the same with a lost plot as
  without it, and it has no yield if all its plots were lost. The same goes for its sugar, unless
  the lost plot was sampled.
- **Sites.** No site is listed twice in a candidate's results, and a candidate advances only if it
  has plots at as many different sites as that verdict needs.
- **Disease.** A candidate is dropped for disease exactly when one of its plots has a disqualifying
  score, whatever it yields.
- **Evidence.** A candidate advances only if its percentages, and its counts of complete sites,
  regions and scored sites, meet the criteria. A healthy one is dropped only for a poor result on
  enough complete sites. Working out those percentages and counts is only tested.
- **Verdicts.** Every candidate gets exactly one, and a retest lists at least one thing that's lacking.

Only tested: the arithmetic of the traits and sites, and that a deserving candidate does advance,
both against a separate model on random programs; and, by examples, which evidence is listed,
reading and refusing input, and the reports. Ranges, repeated plots and names are checked at run
time, as they come in.
