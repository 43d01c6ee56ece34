// Lets a claim count different things, such as sites or harvests, and has the lemmas about lists
// that the proofs share. Nothing here runs.

// Each item once, in the order in which they first appear.
pub spec fn different<T: Exact>(items: [T]) -> [T] {
  claim result.all_distinct(item => item)
  claim every item in items { result.has(item) }
  claim every item in result { items.has(item) }

  last = items.last() else return []
  earlier = different(items[..items.size - 1])
  if earlier.has(last) { earlier } else { earlier + [last] }
}

pub proof fn set_holds_the_different<T: Key + Copy>(items: [T], set: Set<T>) {
  require every item: T { set.has(item) == items.has(item) }
  claim set.size == different(items).size

  pigeonhole(different(items), item => item, set.items().map(entry => entry.key))
  pigeonhole(set.items(), entry => entry.key, different(items))
}

pub proof fn results_are_at_most<T: Exact, U: Exact>(
  items: [T],
  result_for: fn(T) -> U?,
  is_counted: fn(T) -> Bool,
) {
  require every item in items { result_for(item) is none or is_counted(item) }
  claim items.filter_map(result_for).size <= items.count(is_counted)
}

pub proof fn count_grows<T: Exact>(items: [T], fewer: fn(T) -> Bool, more: fn(T) -> Bool) {
  require every item in items {
    if fewer(item) { more(item) }
  }

  claim items.count(fewer) <= items.count(more)
}

pub proof fn same_members<T: Exact>(a: [T], b: [T]) {
  require a.all_distinct(item => item), b.all_distinct(item => item)
  require every item in a { b.has(item) }, every item in b { a.has(item) }
  claim is_permutation(a, b)
}

pub proof fn filters_swap<T: Exact>(items: [T], first: fn(T) -> Bool, second: fn(T) -> Bool) {
  claim identical(items.filter(first).filter(second), items.filter(second).filter(first))
}

pub proof fn filter_map_same<T: Exact, U: Exact, V: Exact>(
  items: [T],
  first: fn(T) -> U?,
  convert: fn(U) -> V,
  second: fn(T) -> V?,
) {
  require every item in items {
    identical(if first(item) is some(found) { convert(found) } else { none }, second(item))
  }

  claim identical(items.filter_map(first).map(convert), items.filter_map(second))
}

pub proof fn filter_maps_agree<T: Exact, U: Exact, V: Exact>(
  items: [T],
  first: fn(T) -> U?,
  second: fn(U) -> V?,
  is_kept: fn(T) -> Bool,
  result_for: fn(T) -> V?,
) {
  require every item in items {
    identical(
      if first(item) is some(found) { second(found) } else { none },
      if is_kept(item) { result_for(item) } else { none },
    )
  }

  claim identical(
    items.filter_map(first).filter_map(second),
    items.filter(is_kept).filter_map(result_for),
  )
}
