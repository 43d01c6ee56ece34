# Reviews

## 2027-01-09, at 4f40c01

**No bug found.**

### What was tried
- **Random programs:** 2,500 through the built command, with lost and dead plots and trials set
  aside. Shuffling the rows changed no plan. Commas, semicolons, tabs, decimal commas and a quoted
  notes column changed no verdict. In the 1,875 where deleting the set-aside rows hid no disease or
  variety, that gave the same verdicts, working and plan. Carrying out the plans gave all 6,182 aims
  their sites and scores.
- **Odd input:** a byte-order mark, CRLF, blank rows, a sheet given twice or cut short, Latin-1, a
  pipe, the command's own output, numbers at each limit, the largest harvest and room, repeated JSON
  fields, malformed `set_aside` entries, and every trial set aside.
- **The library,** from a small caller: README.md's sample, `set_aside` built by hand, two scores on
  one plot, and a misspelled disease.
- **Size:** 224,000 plots took 0.6 s and 312 MB. 100,000 candidates took 0.9 s, or 10 s with a plan.
  One trial of 10,000 candidates beside 1,500 reference plots, over three harvests, took 5 s.

### For the owner to decide
Each of these was run, and none breaks a rule in SPEC.md, README.md or NOTES.md. But each could hurt
a breeder, mostly with no warning. The bar is 105% to advance, with a drop below 97%, and smut
disqualifies at 4.

Gaps that README.md or NOTES.md names:
1. **A disease in a set-aside trial still drops its candidate** (the open question in NOTES.md). C1
   is at 110% at three complete sites, with smut 7 only in the trial that's set aside. It's dropped.
   The ticket asks for the verdict without those rows, which is to advance widely. SPEC.md's rule on
   disease supports the drop.
2. **A score entered before the cut takes a whole trial out of the plan.** R1, C1 and C2 were weighed
   at harvest 1, and the plan cuts A's trial again. Add C2's smut score for harvest 2, with the yield
   still blank: `A,T,2,C2,1,,,1`. Now nobody stands there, and the plan plants all three at A afresh
   instead of cutting. The plan asks for such scores, so this is a likely row.
3. **A dead plot counts only while `dead` is repeated.** One of C1's two plots is dead at harvest 1,
   and the other yields 144 t/ha against the reference's 100. With `dead` at harvest 2, C1 is dropped
   at 72%. With `lost` there, or no row, it advances for the region at 108%.
4. **A lost reference moves the bar.** C1 yields 90 beside references of 80 and 120, and is dropped
   at 90%. If the stronger one is lost, and `evidence.references` is 1, it advances widely at 112.5%.
   An unsampled reference does the same to sugar yield: beside references of 100 (sampled), 100
   (unsampled) and dead, a candidate of 60 with the same sugar advances at 120%.
5. **A typo hides a disease, if `candidates` isn't given.** With its smut 9 under `Cl`, C1 advances
   widely.
6. **Renumbered plots can drop a candidate.** Plots 1 and 2 yield 100 and 140, and keep 80% as the
   reference does. Numbered 2 and 3 at the ratoon, they show 71.4%, and a ratooning bar drops C1.
7. **A lost plot's sugar sample counts.** C1 advances at 110% on sugar yield. Give its lost plot a
   sample of 100 kg/t, against 140 in the others, and it's dropped at 94.3%. Whatever lost the plot,
   such as fire, may have spoiled that sample too.
8. **Outliving every reference earns nothing.** With the references dead at harvest 2, C1 at 110% is
   retested, and lacks "references to compare with".

Others that were seen:

9. **Ditto marks can swallow rows.** In a hand-typed sheet, a lone `"` in a notes column opens a
   quoted cell, and the next one closes it. That's valid CSV, so the rows between become part of the
   note. With C1's smut 9 among them, it advanced widely.
10. **A mistyped trial name hides a poor result,** even with `candidates`. C1's harvest of 20 t/ha is
    entered under `TT` and not `T`, so it has no references. The site is already complete, so the
    verdicts don't mention it, and C1 advances widely, where the right name gives a retest.
11. **Sugar in the wrong unit is accepted.** A reference's 14 (percent) for 140 (kg/t), at one of two
    sites, advances an equal candidate at 550%.
12. **No report says that a trial was set aside.** A candidate at 60% there advances widely, with no
    sign of it. And a plan says `score smut: C1` with only the site, so the crew may score the
    spoiled trial there, which counts for nothing.
13. **A retest can stay one for good.** C1 is at 96% at its only site, which is complete. That's too
    few sites to drop it, and the plan says `has no goal` and plants it nowhere, even with room at
    every site.
