// Why no household is ruled out: each one's world can be extended to a new formula, unknown or
// variable, since each of those only depends on older ones.
part of formulas

spec fn code_in(answer: Answer, kind: Kind) -> Int {
  match answer {
    :number(number) => number
    :yes_no(is_yes) => if is_yes { 1 } else { 0 }
    :words(option) => if kind is :one_of(options) { options.find(option) else 0 } else { 0 }
  }
}

spec fn status_in(nonresponse: Nonresponse?, allowed: [Nonresponse]) -> Int {
  given = nonresponse else return 0
  1 + (allowed.find(given) else allowed.size)
}

spec fn amount_of(source: Source, world: World) -> Int {
  match source {
    :answer(slot) => code_in(world.answer(slot), semantics.kind_in(world.script, slot))
    :status(slot) =>
      status_in(world.nonresponse(slot), semantics.nonresponses_for(world.script, slot))
    :count(included) => world.count(included)
    :sum(addends) => world.sum(addends)
  }
}

spec fn measures(terms: [Term], scale: Scale, world: World) -> Bool {
  value = world.valuation.values.get(scale.variable) else 0
  value >= 0 and value + scale.low == world.amounts.of_terms(terms)
}

spec fn fits_origins(origins: [Origin], world: World) -> Bool {
  opaque
  every unknown, origin in origins {
    world.amounts.of_unknown(unknown) == amount_of(origin.source, world)
      and origin.range.low <= world.amounts.of_unknown(unknown) <= origin.range.high
  }
}

spec fn fits_scales(scales: Map<List<Term>, Scale>, world: World) -> Bool {
  opaque
  every terms, scale in scales { measures(terms, scale, world) }
}

spec fn fits(
  script: Script,
  logic: Logic,
  origins: [Origin],
  scales: Map<List<Term>, Scale>,
  world: World,
) -> Bool {
  identical(world.script, script)
    and logic.allows(world.valuation)
    and fits_origins(origins, world)
    and fits_scales(scales, world)
}

spec fn has_worlds(
  script: Script,
  logic: Logic,
  origins: [Origin],
  scales: Map<List<Term>, Scale>,
) -> Bool {
  opaque
  every household: Household {
    any world: World {
      fits(script, logic, origins, scales, world) and identical(world.household, household)
    }
  }
}

spec fn names_only(terms: [Term], unknown_count: Int) -> Bool {
  every term in terms { term.unknown < unknown_count }
}

spec fn is_founded(source: Source, formula_count: Int, unknown_count: Int) -> Bool {
  match source {
    :answer(_) | :status(_) => true
    :count(included) => every when in included { when < formula_count }
    :sum(addends) => every addend in addends {
      addend.when < formula_count and names_only(addend.value.terms, unknown_count)
    }
  }
}

spec fn are_founded(logic: Logic, origins: [Origin], scales: Map<List<Term>, Scale>) -> Bool {
  opaque
  (every origin in origins { is_founded(origin.source, logic.size(), origins.size) })
    and every terms, _ in scales { names_only(terms, origins.size) }
}

// Whether two worlds are the same, as far as the first so many formulas and unknowns go.
spec fn are_alike(a: World, b: World, formula_count: Int, unknown_count: Int) -> Bool {
  identical(a.script, b.script)
    and identical(a.household, b.household)
    and (every formula in 0..formula_count { a.says(formula) == b.says(formula) })
    and every unknown in 0..unknown_count {
      a.amounts.of_unknown(unknown) == b.amounts.of_unknown(unknown)
    }
}

proof fn same_amount(source: Source, a: World, b: World, formula_count: Int, unknown_count: Int) {
  require are_alike(a, b, formula_count, unknown_count)
  require is_founded(source, formula_count, unknown_count)
  claim amount_of(source, a) == amount_of(source, b)
}

proof fn still_fits(
  logic: Logic,
  origins: [Origin],
  scales: Map<List<Term>, Scale>,
  a: World,
  b: World,
) {
  require are_founded(logic, origins, scales) and are_alike(a, b, logic.size(), origins.size)
  require fits_origins(origins, a) and fits_scales(scales, a)
  require every _, scale in scales {
    a.valuation.values.get(scale.variable) == b.valuation.values.get(scale.variable)
  }

  claim fits_origins(origins, b) and fits_scales(scales, b)

  prove every origin in origins { amount_of(origin.source, a) == amount_of(origin.source, b) } by {
    same_amount(origin.source, a, b, logic.size(), origins.size)
  }
}

proof fn worlds_at_first(script: Script, logic: Logic, scales: Map<List<Term>, Scale>) {
  require scales.is_empty()
  claim has_worlds(script, logic, [], scales)

  prove every household: Household {
    any world: World {
      fits(script, logic, [], scales, world) and identical(world.household, household)
    }
  } by {
    first = World {
      script,
      household,
      amounts: Amounts { list: [] },
      valuation: logic.valuation(SpecMap()),
    }

    prove fits(script, logic, [], scales, first)
  }
}

proof fn catch_up(
  script: Script,
  before: Logic,
  logic: Logic,
  origins: [Origin],
  scales: Map<List<Term>, Scale>,
) {
  require logic.follows(before)
  require are_founded(before, origins, scales) and has_worlds(script, before, origins, scales)
  claim are_founded(logic, origins, scales) and has_worlds(script, logic, origins, scales)

  prove every world: World {
    if fits(script, before, origins, scales, world) {
      any next: World {
        fits(script, logic, origins, scales, next) and identical(next.household, world.household)
      }
    }
  } by {
    extended = World { ..world, valuation: logic.valuation(world.valuation.values) }

    // The new formulas get their truths, and the old ones keep theirs.
    old_formulas_keep_their_truth(before, logic, world.valuation)
    still_fits(before, origins, scales, world, extended)
  }
}

proof fn add_unknown(
  script: Script,
  logic: Logic,
  origins: [Origin],
  scales: Map<List<Term>, Scale>,
  origin: Origin,
) {
  require are_founded(logic, origins, scales) and has_worlds(script, logic, origins, scales)
  require is_founded(origin.source, logic.size(), origins.size)
  require every world: World {
    if fits(script, logic, origins, scales, world) {
      origin.range.low <= amount_of(origin.source, world) <= origin.range.high
    }
  }

  claim are_founded(logic, origins + [origin], scales)
    and has_worlds(script, logic, origins + [origin], scales)

  prove every world: World {
    if fits(script, logic, origins, scales, world) {
      any next: World {
        fits(script, logic, origins + [origin], scales, next)
          and identical(next.household, world.household)
      }
    }
  } by {
    known = range_list(0, origins.size).map(unknown => world.amounts.of_unknown(unknown))
    extended = World {
      ..world,
      amounts: Amounts { list: known + [amount_of(origin.source, world)] },
    }

    still_fits(logic, origins, scales, world, extended)
    same_amount(origin.source, world, extended, logic.size(), origins.size)
  }
}

proof fn add_scale(
  script: Script,
  logic: Logic,
  origins: [Origin],
  before: Map<List<Term>, Scale>,
  scales: Map<List<Term>, Scale>,
  terms: List<Term>,
  scale: Scale,
) {
  require are_founded(logic, origins, before) and has_worlds(script, logic, origins, before)
  require names_only(terms, origins.size) and not logic.tested.has(scale.variable)
  require every _, other in before { other.variable != scale.variable }
  require every key, value in scales {
    before.get(key) == value or (key == terms and value == scale)
  }

  require every world: World {
    if fits(script, logic, origins, before, world) {
      0 <= world.amounts.of_terms(terms) - scale.low <= i128.max_value()
    }
  }

  claim are_founded(logic, origins, scales) and has_worlds(script, logic, origins, scales)

  prove every world: World {
    if fits(script, logic, origins, before, world) {
      any next: World {
        fits(script, logic, origins, scales, next) and identical(next.household, world.household)
      }
    }
  } by {
    value = i128(world.amounts.of_terms(terms) - scale.low)
    values = world.valuation.values.with_entry(scale.variable, value)
    extended = World { ..world, valuation: Valuation { ..world.valuation, values } }
    untested_variable_is_free(logic, world.valuation, scale.variable, value)
    still_fits(logic, origins, before, world, extended)
  }
}
