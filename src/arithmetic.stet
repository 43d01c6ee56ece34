// Means in exact decimals, so that no result depends on the order of the plots.

// Returns the mean, rounded to the nearest unit, or none if there are no values.
pub fn mean<D: Decimal>(values: [D]) -> D? {
  claim never panics
  claim (result is none) == values.is_empty()
  claim if result is some(middle) {
    2 * (middle.units * values.size - values.sum(value => value.units)).abs() <= values.size
  }

  claim if result is some(middle) {
    values.any(value => value.units <= middle.units)
      and values.any(value => value.units >= middle.units)
  }

  spec low = values.map(value => value.units).min() else 0
  spec high = values.map(value => value.units).max() else 0
  proof sum_bounds(values, value => value.units, low, high)

  total = values.sum(value => i128(value.units))
  D.units(Int(try total.div_round(values.size, :half_up)))
}
