type Small = Int where -4 <= it <= 4

test "a bound means the same as the comparison that it came from" (
  x_factor: Small,
  y_factor: Small,
  constant: Small,
  limit: Small,
) {
  x_term = Term { unknown: 0, factor: x_factor }
  y_term = Term { unknown: 1, factor: y_factor }
  bound = total([Linear { terms: [y_term] }, Linear { terms: [x_term], constant }]).at_most(limit)
  for x in -5..=5 {
    for y in -5..=5 {
      value = bound.terms.sum(term => term.factor * [x, y][term.unknown])
      is_met = if bound.is_above { value > bound.limit } else { value <= bound.limit }
      expect is_met == (x_factor * x + y_factor * y + constant <= limit)
    }
  }
}

test "opposite comparisons have the same terms" {
  difference = total([of_unknown(0), of_unknown(1).negated()])
  doubled_opposite = total([difference, difference]).negated()
  expect difference.at_most(0).terms == doubled_opposite.at_most(3).terms
}
