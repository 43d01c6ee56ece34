# Reviews

## 2027-01-09, at 4f40c01

**No bug found.**

### What was tried
- **Random programs:** 2,500 through the built command, with lost and dead plots and trials set
  aside. Shuffling the rows changed no plan. Commas, semicolons, tabs, decimal commas and a quoted
  notes column changed no verdict. In the 1,875 where deleting the set-aside rows hid no disease or
  variety, that gave the same verdicts, working and plan. Carrying out the plans gave all 6,182 aims
  their sites and scores.
- **Odd input:** a byte-order mark, CRLF, blank rows, a sheet given twice or cut short, Latin-1, a
  pipe, the command's own output, numbers at each limit, the largest harvest and room, repeated JSON
  fields, malformed `set_aside` entries, and every trial set aside.
- **The library,** from a small caller: README.md's sample, `set_aside` built by hand, two scores on
  one plot, and a misspelled disease.
- **Size:** 224,000 plots took 0.6 s and 312 MB. 100,000 candidates took 0.9 s, or 10 s with a plan.
  One trial of 10,000 candidates beside 1,500 reference plots, over three harvests, took 5 s.

### For the owner to decide
Each of these was run, and none breaks a rule in SPEC.md, README.md or NOTES.md. But each could hurt
a breeder, mostly with no warning. The bar is 105% to advance, with a drop below 97%, and smut
disqualifies at 4.

Gaps that README.md or NOTES.md names:
1. **A disease in a set-aside trial still drops its candidate** (the open question in NOTES.md). C1
   is at 110% at three complete sites, with smut 7 only in the trial that's set aside. It's dropped.
   The ticket asks for the verdict without those rows, which is to advance widely. SPEC.md's rule on
   disease supports the drop.
2. **A score entered before the cut takes a whole trial out of the plan.** R1, C1 and C2 were weighed
   at harvest 1, and the plan cuts A's trial again. Add C2's smut score for harvest 2, with the yield
   still blank: `A,T,2,C2,1,,,1`. Now nobody stands there, and the plan plants all three at A afresh
   instead of cutting. The plan asks for such scores, so this is a likely row.
3. **A dead plot counts only while `dead` is repeated.** One of C1's two plots is dead at harvest 1,
   and the other yields 144 t/ha against the reference's 100. With `dead` at harvest 2, C1 is dropped
   at 72%. With `lost` there, or no row, it advances for the region at 108%.
4. **A lost reference moves the bar.** C1 yields 90 beside references of 80 and 120, and is dropped
   at 90%. If the stronger one is lost, and `evidence.references` is 1, it advances widely at 112.5%.
   An unsampled reference does the same to sugar yield: beside references of 100 (sampled), 100
   (unsampled) and dead, a candidate of 60 with the same sugar advances at 120%.
5. **A typo hides a disease, if `candidates` isn't given.** With its smut 9 under `Cl`, C1 advances
   widely.
6. **Renumbered plots can drop a candidate.** Plots 1 and 2 yield 100 and 140, and keep 80% as the
   reference does. Numbered 2 and 3 at the ratoon, they show 71.4%, and a ratooning bar drops C1.
7. **A lost plot's sugar sample counts.** C1 advances at 110% on sugar yield. Give its lost plot a
   sample of 100 kg/t, against 140 in the others, and it's dropped at 94.3%. Whatever lost the plot,
   such as fire, may have spoiled that sample too.
8. **Outliving every reference earns nothing.** With the references dead at harvest 2, C1 at 110% is
   retested, and lacks "references to compare with".

Others that were seen:

9. **Ditto marks can swallow rows.** In a hand-typed sheet, a lone `"` in a notes column opens a
   quoted cell, and the next one closes it. That's valid CSV, so the rows between become part of the
   note. With C1's smut 9 among them, it advanced widely.
10. **A mistyped trial name hides a poor result,** even with `candidates`. C1's harvest of 20 t/ha is
    entered under `TT` and not `T`, so it has no references. The site is already complete, so the
    verdicts don't mention it, and C1 advances widely, where the right name gives a retest.
11. **Sugar in the wrong unit is accepted.** A reference's 14 (percent) for 140 (kg/t), at one of two
    sites, advances an equal candidate at 550%.
12. **No report says that a trial was set aside.** A candidate at 60% there advances widely, with no
    sign of it. And a plan says `score smut: C1` with only the site, so the crew may score the
    spoiled trial there, which counts for nothing.
13. **A retest can stay one for good.** C1 is at 96% at its only site, which is complete. That's too
    few sites to drop it, and the plan says `has no goal` and plants it nowhere, even with room at
    every site.

## 2027-01-09, at 23b1c78 (second review)

**No bug found.** This one looked where the review above didn't.

### What was tried
- **A separate model,** in exact fractions, of README.md's method and plan. 750 random programs were
  each followed for four seasons, with every plan's cuts and plantings fed back one harvest at a
  time. They had up to four bars, two diseases, two trials at a site, losses and trials set aside.
  All 3,000 plans matched to the letter, as did the verdicts, their order and their percentages. The
  model didn't cover what's lacking. The 24 given cases pass too.
- **Sheets and criteria:** stray and unclosed quotes, CR line ends, UTF-16, `sep=`, blank and
  repeated headings, commas in a semicolon sheet, odd numbers such as `nan`, `4+` and `1e400`, deeply
  nested JSON, and names with escapes or line breaks. 324 mixes of the least and greatest yields and
  sugar gave no panic.
- **Files:** the example cut at every byte, a link, a loop of links, a folder, swapped arguments, a
  closed output, and a sheet replaced while in use, over 300 runs.
- **The library:** `plan` from another project, with `Criteria`, `Plot` and `Fields` built by hand.
- **Other shapes of size:** 300 sites, 8,346 standing trials, 40 harvests, 50 diseases, and 500
  candidates each at 200 sites. The last was the slowest, at 3.3 s with a plan.

### For the owner to decide
Each was run, and follows README.md. The numbers go on from the list above. Unless it says otherwise,
the reference yields 100, the bar is 105% with a drop below 97%, and a site needs two harvests. South
is A and B, and North is C and D. A region needs two sites, and a wide advance three.

14. **Losing a candidate's good region drops it.** C1 yields 130 in South and 90 in North, and
    advances for South. It's dropped if South's references are lost, its own plots there are lost,
    or those trials are set aside. With a bar on sugar yield, so it is if its sugar there is still
    blank. The verdicts then say only `poor … in North`, and it gets no more work. README.md's table
    asks only about regions "where it was compared", and the poor result is real, so this isn't
    counted as a bug. But it strains NOTES.md's rule 5, that none is dropped just because evidence is
    missing. Should a region where it was grown, but not compared, hold off a drop?
15. **Not sampling a failed crop hides it,** if sugar yield has a bar and cane yield has none, as in
    the example. C1 yields 110 at three sites and 20 at D. Sampled there, it's poor in North and
    advances only for South. Unsampled, it advances widely, with 87.5% cane yield in the same row.
16. **One harvest of a new trial can decide, at a site that's already complete.** C1 is at 100% at A
    and B, and the plan plants it at A for a clearer result. That trial's plant cane alone then
    advances it for South at 130, or drops it at 79. The guard against a single harvest covers
    incomplete sites, and not incomplete trials, and the plan leads straight here.
17. **A trial that's planted but not yet cut is planted again.** The plan plants C1 at C. Before the
    first cut, listing that trial as standing is refused, since it has no plots. With rows of blank
    yields it's accepted, but the plan still plants C1 at C afresh. The fields can't say that a crop
    is on its way.
18. **Scores outside a listed disease's own column are ignored.** C1 advances widely with 9s under a
    second reading headed `smut.1`, under a blank heading beside `smut`, or under `rust` when the
    criteria leave rust out. Nothing names the columns that weren't read.
19. **Years are accepted as harvests.** Two plant-cane trials at each of three sites, entered as 2024
    and 2025, advance C1 widely with no ratoon ever cut. Entered as harvest 1, they give a retest.
    With a bar on ratooning, years leave it a retest, and the plan replants trials that still stand.
20. **A candidate that died everywhere can stay a retest.** With three harvests needed, C1 is `dead`
    at harvest 2 at all four sites. It lacks "1 more harvest" at each, but no plan cuts it. It's
    dropped only when someone writes `dead` rows for harvest 3.
21. **A weight after `dead` inflates ratooning.** Of C1's two plots, one is `dead` at the plant cane
    and weighed at the ratoon, as after replanting the gaps. Its ratooning goes from 75% to 150%. If
    that's the only bar, a drop becomes a wide advance.
22. **With a bar on ratooning, no first-year candidate aims widely.** C1 is at 130% in South's plant
    cane, and North has room. It has no ratooning yet, so it aims for South and isn't planted in
    North, which puts that trial off by a season.
23. **Slips in the criteria or a yield aren't noticed.** Bars written as ratios, 1.1 and 0.9, advance
    a candidate at 50% widely. With five disease sites asked of four, a candidate `waits for a site`
    for ever. One yield of 900 for 90 turns a drop into a regional advance.
