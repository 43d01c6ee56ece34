# Notes

## Open questions
None.

## Rules that must always hold
1. A candidate is compared only with references from the same trial and harvest.
2. A lost plot never counts as zero yield.
3. Repeated plots at one site count as one site.
4. High yield never overrides a disqualifying disease score, even one in a trial that's set aside.
   But no percentage, and no complete site, rests on such a trial.
5. No candidate advances without the evidence that the breeders asked for, and none is dropped just
   because evidence is missing. So an advance, or a drop for performance, has to hold on the
   complete sites alone. An advance also has to hold with cane yield standing in at sites with no
   sugar yield, and such a drop waits while a region where it was grown has no comparison.
6. Every candidate gets one verdict, and a retest always says what evidence is lacking.
7. With `candidates` given, no score goes to an unlisted variety.
8. Ratooning compares the same plots at both harvests, and no baseline is zero.
9. In a plan, no site gets more than its room, nothing is cut or planted without enough references
   beside it, and a dropped candidate gets no work.
10. If a plan is carried out with nothing lost, and new trials are cut until complete, every
    candidate that aims has the sites, harvests and disease scores that its goal needs.
11. Rows with blank yields at a later harvest never change what stands in a trial.

## Other rules
- One mistake in the input refuses the whole run, since a verdict from part of the data could be
  wrong. That includes a plot listed twice, a site in no region, a disease with no column, and a
  reference with no plots.
- A caller's `:blank` after `:dead` is refused, as a blank is in a sheet.
- A sheet is refused if two columns have the same name, or a row has too many or too few cells.
- The headings are checked for a stray quote like any other row. A cell that has swallowed rows is
  reported even if an earlier row has a wrong value.
- A variety, or a trial at one site, that's spelled in two ways is refused. Names and plot numbers
  count as the same if they differ only in case, spaces, the kind of dash, or invisible characters.
  Plots 1 and 01 are two plots.
- A listed candidate has to be spelled in the sheet as it is in the list. An empty list allows no
  candidates, and `null` is the same as no list.
- A yield over 1,000 t/ha is refused, and so is sugar over 1,000 kg/t. Numbers in a sheet are
  rounded to four places before they're checked, and their means are rounded to four too.
- Where a variety has no ratooning in a trial, because its plant cane was lost or died or its plots
  were renumbered, what it lacks names each ratoon's result, even if that ratoon was weighed.
- A candidate that's retested because its complete sites disagree with the rest, or because of a
  stand-in, may lack nothing but the harvests at its incomplete sites.
- There's no test of significance. The breeders' bars, sites and harvests stand in for it.
- The verdicts are sorted by kind, then by the leading trait, and then by name. Their `sites` column
  counts the sites with a result for the leading trait.
- What a dropped candidate lacks is shown only with `--variety`.
- The fields have to spell a site as the criteria do, and a trial as the sheet does. They're checked
  even if there's nobody to serve.
- A harvest that another trial at the site has already given a candidate doesn't count again, so a
  standing trial may have to be cut past it.
- A candidate's results fit its goal's row as they would for a verdict, with each bar on its own
  complete sites. Its list of goals uses no stand-in.
- At a site where nothing is planted yet, the whole room is free, as in `0 of 4 places`. The
  references take their places with the first candidate.
- A score from a trial that's set aside is shown, as the reason and as the worst score, only if it
  disqualifies and none in the other trials does.
- A trial that's set aside is still checked in the fields, so it can't be listed twice there.
