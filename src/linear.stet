// Sums of unknowns, in a normal form, so that `a < b` and `b - a > 0` are seen to be one test.

pub type Unknown = Size

pub data Term { unknown: Unknown, factor: Int }

// The terms are sorted by unknown. None is repeated, and no factor is 0.
pub data Linear { terms: List<Term> = [], constant: i128 = 0 }

pub fn of_unknown(unknown: Unknown) -> Linear { Linear { terms: [Term { unknown, factor: 1 }] } }

pub fn Linear.negated(self) -> Linear {
  Linear { terms: @terms.map(term => Term { ..term, factor: -term.factor }), constant: -@constant }
}

pub fn total(parts: [Linear]) -> Linear {
  var factors = Map<Unknown, Int>(), constant = i128(0)
  for part in parts {
    constant += part.constant
    for term in part.terms { factors.get_or_insert(term.unknown, 0) += term.factor }
  }

  terms = factors.map((unknown, factor) => Term { unknown, factor })
  Linear { terms: terms.filter(term => term.factor != 0).sorted_by(term => term.unknown), constant }
}

// Says that the terms add up to at most `limit`, or else, if `is_above`, to more than that. The
// factors have no common divisor, and the first is positive.
pub data Bound { terms: List<Term>, limit: i128, is_above: Bool }

// Returns the bound that means "self <= limit".
pub fn Linear.at_most(self, limit: i128) -> Bound {
  room = limit - @constant
  first = @terms.first() else return Bound { terms: [], limit: room, is_above: false }
  var divisor = 0
  for term in @terms { divisor = divisor.gcd(term.factor.abs()) }

  // "-x <= n" is "x > -n - 1".
  is_above = first.factor < 0
  sign = first.factor.sign()
  Bound {
    terms: @terms.map(term => Term { ..term, factor: sign * term.factor / divisor }),
    limit: (if is_above { -room - 1 } else { room }).floor_div(divisor),
    is_above,
  }
}
