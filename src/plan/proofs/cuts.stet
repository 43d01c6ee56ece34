// Shows that each cut adds a harvest, unless it repeats one.
part of cuts

proof fn cuts_add_harvests(had: [Int], others: [Int], last: Int, times: Int, through: Int) {
  require times >= 0, through >= last + times, others.all_distinct(harvest => harvest)
  require every harvest in others { had.has(harvest) and not (last < harvest <= last + times) }
  claim different(had + range_list(last + 1, through + 1)).size >= others.size + times

  fresh = range_list(last + 1, last + times + 1)
  all = range_list(last + 1, through + 1)
  pigeonhole(others + fresh, harvest => harvest, different(had + all))
}
