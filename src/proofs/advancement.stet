// Shows that splitting a sheet loses no score.
part of advancement

proof fn no_score_is_missed(criteria: Criteria, plots: [Plot], variety: Name) {
  spec set_aside =
    plots.filter(plot => criteria.sets_aside(plot.trial)).filter(plot => plot.variety == variety)
  claim is_diseased(criteria, plots, variety)
    == (is_diseased(criteria, criteria.counted(plots), variety)
      or is_diseased(criteria, set_aside, variety))
}
