// How sums over the first `count` parts follow from their terms.
part of inequalities

proof fn negatives_add_up(parts: [Int], totals: [Integer], count: Int) {
  require 0 <= count <= parts.size, totals.size == parts.size
  require every part in parts { part >= 0 }, every total in totals { total.value() < 0 }
  claim range_list(0, count).sum(at => parts[at] * totals[at].value()) <= -parts[..count].sum()

  if count > 0 { negatives_add_up(parts, totals, count - 1) }
}

proof fn multiples_add_up(
  parts: [Int],
  totals: [Integer],
  factor: Int,
  row: [Int],
  sums: [Integer],
  count: Int,
) {
  require 0 <= count <= parts.size,
    parts.size == totals.size,
    parts.size == row.size,
    parts.size == sums.size
  require every at, sum in sums { sum.value() == totals[at].value() + factor * row[at] }
  claim range_list(0, count).sum(at => parts[at] * sums[at].value())
    == range_list(0, count).sum(at => parts[at] * totals[at].value())
      + factor * range_list(0, count).sum(at => parts[at] * row[at])

  if count > 0 {
    multiples_add_up(parts, totals, factor, row, sums, count - 1)
  }
}
