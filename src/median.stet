// The median of some times, such as gaps or periods.

import ./rules

// Of two middle values, this takes the lower.
pub fn lower_median(take values: List<Int>) -> Int {
  require values.size > 0
  claim rules.is_median(result, old values) and (old values).has(result)

  values.sort()
  values[(values.size - 1) / 2]
}
