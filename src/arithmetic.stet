// Means in exact decimals, so that no result depends on the order of the plots.

// Returns the mean, rounded to the nearest unit, or none if there are no values.
pub fn mean<D: Decimal>(values: [D]) -> D? {
  claim never panics
  claim (result is none) == values.is_empty()
  claim result?.units == exact_mean(values.map(value => value.units))
  claim if result is some(middle) {
    2 * (middle.units * values.size - values.sum(value => value.units)).abs() <= values.size
  }

  claim if result is some(middle) {
    values.any(value => value.units <= middle.units)
      and values.any(value => value.units >= middle.units)
  }

  spec low = values.map(value => value.units).min() else 0
  spec high = values.map(value => value.units).max() else 0
  proof sum_bounds(values, value => value.units, low, high)

  total = values.sum(value => i128(value.units))
  prove total == values.map(value => value.units).sum()
  middle = try total.div_round(values.size, :half_up)
  proof is_rounded(total, values.size, middle)
  D.units(Int(middle))
}

pub spec fn exact_mean(units: [Int]) -> Int? {
  if units.size == 0 { none } else { rounded(units.sum(), units.size) }
}

// The nearest whole number to top / bottom, where a half goes away from zero.
pub spec fn rounded(top: Int, bottom: Int) -> Int {
  require bottom != 0

  size = (2 * top.abs() + bottom.abs()) / (2 * bottom.abs())
  if (top < 0) == (bottom < 0) { size } else { -size }
}

pub proof fn is_rounded(top: Int, bottom: Int, nearest: Int) {
  require bottom > 0
  require if top >= 0 {
    -bottom < 2 * (nearest * bottom - top) <= bottom
  } else {
    -bottom <= 2 * (nearest * bottom - top) < bottom
  }

  claim nearest == rounded(top, bottom)
}
