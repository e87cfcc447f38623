// Sums of unknowns, in a normal form, so that `a < b` and `b - a > 0` are seen to be one test.

pub type Unknown = Size

pub data Term { unknown: Unknown, factor: Int }

// The terms are sorted by unknown. None is repeated, and no factor is 0.
pub data Linear { terms: List<Term> = [], constant: i128 = 0 }

// A value for each unknown.
pub spec data Amounts { list: List<Int> }

pub spec fn Amounts.of_unknown(self, unknown: Int) -> Int { @list.get(unknown) else 0 }

pub spec fn Amounts.of_terms(self, terms: [Term]) -> Int {
  terms.sum(term => term.factor * @of_unknown(term.unknown))
}

pub spec fn Amounts.of(self, value: Linear) -> Int { @of_terms(value.terms) + value.constant }

pub fn of_unknown(unknown: Unknown) -> Linear {
  claim every amounts: Amounts { amounts.of(result) == amounts.of_unknown(unknown) }

  Linear { terms: [Term { unknown, factor: 1 }] }
}

pub fn Linear.negated(self) -> Linear {
  claim every amounts: Amounts { amounts.of(result) == -amounts.of(self) }

  Linear { terms: @terms.map(term => Term { ..term, factor: -term.factor }), constant: -@constant }
}

pub fn total(parts: [Linear]) -> Linear {
  claim every amounts: Amounts { amounts.of(result) == parts.sum(part => amounts.of(part)) }

  var factors = Map<Unknown, Int>(), constant = i128(0)
  for done, part in parts {
    invariant every amounts: Amounts {
      amount_of_map(factors, amounts) + constant == parts[..done].sum(each => amounts.of(each))
    }

    for at, term in part.terms {
      invariant every amounts: Amounts {
        amount_of_map(factors, amounts) + constant
          == parts[..done].sum(each => amounts.of(each)) + amounts.of_terms(part.terms[..at])
      }

      factors.get_or_insert(term.unknown, 0) += term.factor
    }

    constant += part.constant
  }

  terms = factors.map((unknown, factor) => Term { unknown, factor })
  Linear { terms: terms.filter(term => term.factor != 0).sorted_by(term => term.unknown), constant }
}

spec fn amount_of_map(factors: Map<Unknown, Int>, amounts: Amounts) -> Int {
  factors.entry_list().sum(entry => entry.value * amounts.of_unknown(entry.key))
}

// Says that the terms add up to at most `limit`, or else, if `is_above`, to more than that. The
// factors have no common divisor, and the first is positive.
pub data Bound { terms: List<Term>, limit: i128, is_above: Bool }

// Returns the bound that means "self <= limit".
pub fn Linear.at_most(self, limit: i128) -> Bound {
  claim every amounts: Amounts {
    (amounts.of(self) <= limit)
      == ((amounts.of_terms(result.terms) <= result.limit) != result.is_above)
  }

  claim if result.terms is [only] { only.factor == 1 }

  room = limit - @constant
  first = @terms.first() else return Bound { terms: [], limit: room, is_above: false }
  var divisor = first.factor.abs()
  for at in 1..@terms.size {
    invariant divisor >= 0 and every earlier in @terms[..at] { divides(divisor, earlier.factor) }
    invariant at > 1 or divisor == first.factor.abs()

    divisor = divisor.gcd(@terms[at].factor.abs())
  }

  // "-x <= n" is "x > -n - 1".
  is_above = first.factor < 0
  sign = if is_above { -1 } else { 1 }
  terms = @terms.map(term => Term { ..term, factor: sign * term.factor / divisor })
  prove divisor > 0
  prove every at in 0..terms.size { terms[at].factor * divisor == sign * @terms[at].factor }
  prove every amounts: Amounts {
    amounts.of_terms(terms) * divisor == sign * amounts.of_terms(@terms)
  } by {
    scaled_terms(amounts, terms, divisor, @terms, sign)
  }

  Bound { terms, limit: (if is_above { -room - 1 } else { room }).floor_div(divisor), is_above }
}

spec fn divides(divisor: Int, number: Int) -> Bool {
  if divisor == 0 { number == 0 } else { number % divisor == 0 }
}

proof fn scaled_terms(amounts: Amounts, a: [Term], a_scale: Int, b: [Term], b_scale: Int) {
  require a.size == b.size
  require every at in 0..a.size {
    a[at].unknown == b[at].unknown and a[at].factor * a_scale == b_scale * b[at].factor
  }

  claim amounts.of_terms(a) * a_scale == b_scale * amounts.of_terms(b)

  if a.size > 0 {
    scaled_terms(amounts, a[..a.size - 1], a_scale, b[..a.size - 1], b_scale)
  }
}
