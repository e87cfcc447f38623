// Formulas about whole numbers, built from tests of the form "variable <= limit". They're kept as
// a reduced, ordered decision diagram, in which equal formulas are the same node. So asking
// whether one can ever be true is just a comparison with `impossible`.

// A node's position in a Logic.
pub type Formula = Size

pub const impossible: Formula = 0
pub const certain: Formula = 1

// A variable is any whole number from 0 up. Diagrams test the variables with higher ids first.
pub type Variable = Size

// A value for each variable. One that's left out is 0.
pub type Values = Map<Variable, i128>

// The same for proofs, in which a map can be any size.
pub type AnyValues = SpecMap<Variable, i128>

pub fn value_of(values: Values, variable: Variable) -> i128 { values.get(variable) else 0 }

pub data Test { variable: Variable, limit: i128 }
pub data Node { test: Test, at_most: Formula, above: Formula }

// The work that a Logic was allowed has run out.
pub data TooMuchWork {}

pub type Logic {
  // The first two only hold the places of `impossible` and `certain`.
  nodes: List<Node>,
  known_nodes: Map<Node, Formula> = Map(),
  known_choices: Map<(Formula, Formula, Formula), Formula> = Map(),
  steps_left: Size,
  // The variables that the diagrams may test.
  pub readonly tested: ProofOnly<List<Variable>> = proof_only([]),
}
  claim @nodes.size >= 2
  claim every at in 2..@nodes.size { @nodes[at].at_most < at and @nodes[at].above < at }
  claim every at in 2..@nodes.size { is_tidy(@nodes, @nodes[at]) }
  claim every at in 2..@nodes.size { @tested.has(@nodes[at].test.variable) }
  claim every node, at in @known_nodes { certain < at < @nodes.size and @nodes[at] == node }
  claim every key, at in @known_choices {
    max(max(key.0, key.1), max(key.2, at)) < @nodes.size
      and is_choice(@nodes, at, key.0, key.1, key.2)
      and starts_no_sooner(@nodes, at, key.0, key.1, key.2)
  }

spec fn passes(test: Test, values: AnyValues) -> Bool {
  (values.get(test.variable) else 0) <= test.limit
}

// What a formula means.
spec fn is_true(nodes: [Node], formula: Int, values: AnyValues) -> Bool {
  decreases max(formula, 0)

  if formula <= certain or formula >= nodes.size { return formula == certain }
  node = nodes[formula]
  next = if passes(node.test, values) { node.at_most } else { node.above }
  next < formula and is_true(nodes, next, values)
}

spec fn is_choice(nodes: [Node], formula: Int, condition: Int, yes: Int, no: Int) -> Bool {
  every values: AnyValues {
    is_true(nodes, formula, values)
      == if is_true(nodes, condition, values) {
        is_true(nodes, yes, values)
      } else {
        is_true(nodes, no, values)
      }
  }
}

// Whether a formula makes no test, or its first comes later in a diagram than this one.
spec fn starts_after(nodes: [Node], formula: Int, test: Test) -> Bool {
  if formula <= certain or formula >= nodes.size { return true }
  first = nodes[formula].test
  first.variable < test.variable or (first.variable == test.variable and first.limit > test.limit)
}

spec fn starts_no_sooner(nodes: [Node], formula: Int, condition: Int, yes: Int, no: Int) -> Bool {
  every test: Test {
    if starts_after(nodes, condition, test)
        and starts_after(nodes, yes, test)
        and starts_after(nodes, no, test) {
      starts_after(nodes, formula, test)
    }
  }
}

// The last test of a variable that a diagram could make.
spec fn last_test(variable: Variable) -> Test { Test { variable, limit: i128.max_value() } }

// A node's test matters, and the tests below it can't contradict it. So each way down a diagram is
// one that some values take.
spec fn is_tidy(nodes: [Node], node: Node) -> Bool {
  node.test.limit >= 0
    and node.at_most != node.above
    and starts_after(nodes, node.at_most, last_test(node.test.variable))
    and starts_after(nodes, node.above, node.test)
}

// Every formula that was there before still means the same.
spec fn extends(nodes: [Node], before: [Node]) -> Bool {
  nodes.size >= before.size and every formula in 0..before.size {
    every values: AnyValues {
      is_true(nodes, formula, values) == is_true(before, formula, values)
    }
  }
}

// Values, with the truth of each formula under them. It may already list formulas that are yet to
// be built, so what it says of one doesn't change as the Logic grows.
pub spec data Valuation { values: AnyValues, truths: List<Bool> }

pub spec fn Valuation.says(self, formula: Int) -> Bool {
  formula == certain or (formula > certain and @truths.get(formula) == true)
}

// Whether a valuation is right about the formulas so far.
pub spec fn Logic.allows(self, valuation: Valuation) -> Bool { agrees(@nodes, valuation) }

spec fn agrees(nodes: [Node], valuation: Valuation) -> Bool {
  opaque
  every formula in 0..nodes.size {
    valuation.says(formula) == is_true(nodes, formula, valuation.values)
  }
}

pub fn Logic.size(self) -> Int { @nodes.size }

pub spec fn Logic.follows(self, before: Logic) -> Bool { extends(@nodes, before.nodes) }

pub spec fn Logic.valuation(self, values: AnyValues) -> Valuation {
  opaque

  claim @allows(result) and identical(result.values, values)

  truths = range_list(0, @nodes.size).map(formula => is_true(@nodes, formula, values))
  Valuation { values, truths }
}

pub proof fn old_formulas_keep_their_truth(before: Logic, after: Logic, valuation: Valuation) {
  require after.follows(before) and before.allows(valuation)
  claim every formula in 0..before.size() {
    after.valuation(valuation.values).says(formula) == valuation.says(formula)
  }
}

pub proof fn untested_variable_is_free(
  logic: Logic,
  valuation: Valuation,
  variable: Variable,
  value: i128,
) {
  require logic.allows(valuation) and not logic.tested.has(variable)
  claim logic.allows(Valuation {
    ..valuation,
    values: valuation.values.with_entry(variable, value),
  })
}

pub fn Logic.new(max_steps: Size) -> Logic {
  unused = Node { test: Test { variable: 0, limit: 0 }, at_most: impossible, above: impossible }
  Logic { nodes: [unused, unused], steps_left: max_steps }
}

// Counts one step of work. Diagrams can grow exponentially, so all work on them is counted.
pub fn Logic.spend_step(edit self) {
  claim @nodes == old @nodes

  if @steps_left == 0 { fail TooMuchWork {} }
  @steps_left -= 1
}

// Allows at most this much more work.
pub fn Logic.limit_steps(edit self, steps: Size) { @steps_left = min(@steps_left, steps) }

pub fn Logic.at_most(edit self, variable: Variable, limit: i128) -> Formula {
  claim extends(@nodes, old @nodes) and result < @nodes.size
  claim every values: AnyValues {
    value = values.get(variable) else 0
    if value >= 0 { is_true(@nodes, result, values) == (value <= limit) }
  }

  claim every other in @tested { other == variable or (old @tested).has(other) }

  if limit < 0 { return impossible }
  @tested = proof_only(@tested + [variable])
  @branch(Test { variable, limit }, certain, impossible)
}

pub fn Logic.both(edit self, a: Formula, b: Formula) -> Formula {
  require a < @nodes.size and b < @nodes.size
  claim extends(@nodes, old @nodes)
  claim if succeeds {
    result < @nodes.size and every values: AnyValues {
      is_true(@nodes, result, values) == (is_true(@nodes, a, values) and is_true(@nodes, b, values))
    }
  }

  @choose(a, b, impossible)
}

pub fn Logic.either(edit self, a: Formula, b: Formula) -> Formula {
  require a < @nodes.size and b < @nodes.size
  claim extends(@nodes, old @nodes)
  claim if succeeds {
    result < @nodes.size and every values: AnyValues {
      is_true(@nodes, result, values) == (is_true(@nodes, a, values) or is_true(@nodes, b, values))
    }
  }

  @choose(a, certain, b)
}

// Returns "a and not b".
pub fn Logic.without(edit self, a: Formula, b: Formula) -> Formula {
  require a < @nodes.size and b < @nodes.size
  claim extends(@nodes, old @nodes)
  claim if succeeds {
    result < @nodes.size and every values: AnyValues {
      is_true(@nodes, result, values)
        == (is_true(@nodes, a, values) and not is_true(@nodes, b, values))
    }
  }

  if a == b { impossible } else { @choose(b, impossible, a) }
}

pub fn Logic.opposite(edit self, a: Formula) -> Formula {
  require a < @nodes.size
  claim extends(@nodes, old @nodes)
  claim if succeeds {
    result < @nodes.size and every values: AnyValues {
      is_true(@nodes, result, values) == not is_true(@nodes, a, values)
    }
  }

  @without(certain, a)
}

// Returns "if condition then yes, else no".
fn Logic.choose(edit self, condition: Formula, yes: Formula, no: Formula) -> Formula {
  max_depth 4096
  proved require condition < @nodes.size and yes < @nodes.size and no < @nodes.size
  claim extends(@nodes, old @nodes) and (old @nodes).is_prefix_of(@nodes)
  claim if succeeds {
    result < @nodes.size and is_choice(@nodes, result, condition, yes, no)
  }

  claim if succeeds { starts_no_sooner(@nodes, result, condition, yes, no) }

  @spend_step()
  if condition == certain or yes == no { return yes }
  if condition == impossible { return no }
  if (yes == certain or yes == condition) and (no == impossible or no == condition) {
    return condition
  }

  if @known_choices.get((condition, yes, no)) is some(known) { return known }

  test = @earlier_test(@earlier_test(@nodes[condition].test, yes), no)
  (condition_low, condition_high) = @split(condition, test)
  (yes_low, yes_high) = @split(yes, test)
  (no_low, no_high) = @split(no, test)
  at_most = @choose(condition_low, yes_low, no_low)
  above = @choose(condition_high, yes_high, no_high)
  formula = @branch(test, at_most, above)
  @known_choices[(condition, yes, no)] = formula
  formula
}

// Returns `test` or the formula's first test, whichever a diagram makes first.
fn Logic.earlier_test(self, test: Test, formula: Formula) -> Test {
  if formula <= certain { return test }
  other = @nodes[formula].test
  if other.variable != test.variable {
    return if other.variable > test.variable { other } else { test }
  }

  if other.limit < test.limit { other } else { test }
}

// Returns what's left of a formula if the test passes, and if it doesn't.
fn Logic.split(self, formula: Formula, test: Test) -> (Formula, Formula) {
  proved require formula < @nodes.size
  claim result.0 <= formula and result.1 <= formula
  claim every values: AnyValues {
    is_true(@nodes, formula, values)
      == if passes(test, values) {
        is_true(@nodes, result.0, values)
      } else {
        is_true(@nodes, result.1, values)
      }
  }

  if formula <= certain { return (formula, formula) }
  node = @nodes[formula]
  if node.test == test { return (node.at_most, node.above) }
  if implies(test, node.test) { return (node.at_most, formula) }
  (formula, formula)
}

fn implies(test: Test, other: Test) -> Bool {
  test.variable == other.variable and test.limit <= other.limit
}

// Returns the formula that's `at_most` if the test passes, and `above` if it doesn't.
fn Logic.branch(edit self, test: Test, at_most: Formula, above: Formula) -> Formula {
  proved require at_most < @nodes.size and above < @nodes.size and test.limit >= 0
  proved require starts_after(@nodes, at_most, last_test(test.variable))
  proved require starts_after(@nodes, above, test) and @tested.has(test.variable)
  claim extends(@nodes, old @nodes) and (old @nodes).is_prefix_of(@nodes) and result < @nodes.size
  claim result == above or (result > certain and @nodes[result].test == test)
  claim every values: AnyValues {
    is_true(@nodes, result, values)
      == if passes(test, values) {
        is_true(@nodes, at_most, values)
      } else {
        is_true(@nodes, above, values)
      }
  }

  // The test isn't needed if `above` already gives the right result when it passes.
  if at_most == above or @split(above, test).0 == at_most { return above }

  node = Node { test, at_most, above }
  if @known_nodes.get(node) is some(known) { return known }
  formula = @nodes.size
  @nodes.push(node)
  @known_nodes[node] = formula
  formula
}

// Returns, for each formula, whether it tests no variables but these.
pub fn Logic.tests_only(self, variables: Set<Variable>) -> List<Bool> {
  var flags: List<Bool> = [true, true]
  for node in @nodes[2..] {
    flags.push(flags[node.at_most] and flags[node.above] and variables.has(node.test.variable))
  }

  flags
}

// Returns a formula's first test, and what's left of the formula after it.
pub fn Logic.node(self, formula: Formula) -> Node {
  require certain < formula < @nodes.size
  claim every valuation: Valuation {
    if @allows(valuation) {
      valuation.says(formula) == valuation.says(
        if passes(result.test, valuation.values) { result.at_most } else { result.above }
      )
    }
  }

  @nodes[formula]
}

pub fn Logic.holds(self, formula: Formula, values: Values) -> Bool {
  require formula < @nodes.size
  claim result == is_true(@nodes, formula, SpecMap.of(values))

  var at = formula
  while at > certain {
    invariant at < @nodes.size
      and is_true(@nodes, at, SpecMap.of(values)) == is_true(@nodes, formula, SpecMap.of(values))

    node = @nodes[at]
    at = if value_of(values, node.test.variable) <= node.test.limit {
      node.at_most
    } else {
      node.above
    }
  }

  at == certain
}

// Returns values that make a formula true, each as low as the ones tested before it allow.
pub fn Logic.example(self, formula: Formula) -> Values {
  require formula != impossible and formula < @nodes.size

  // There are such values for every formula but `impossible`, so no other one is always false.
  claim is_true(@nodes, formula, SpecMap.of(result))
  claim every _, value in result { value >= 0 }

  var values = Values(), at = formula
  while at > certain {
    invariant at != impossible and at < @nodes.size
    invariant every _, value in values { value >= 0 }
    invariant every variable, value in values {
      starts_after(@nodes, at, Test { variable, limit: value - 1 })
    }

    // Whatever is chosen for the rest of the way down, it leads here.
    invariant every later: AnyValues {
      if completes(@nodes, at, values, later) {
        is_true(@nodes, formula, later) == is_true(@nodes, at, later)
      }
    }

    node = @nodes[at]
    if node.at_most == impossible {
      values[node.test.variable] = node.test.limit + 1
      at = node.above
    } else {
      at = node.at_most
    }
  }

  values
}

// Whether `later` only differs from `values` by raising variables that a formula may still test.
spec fn completes(nodes: [Node], formula: Int, values: Values, later: AnyValues) -> Bool {
  every variable: Variable {
    if formula <= certain or formula >= nodes.size or variable > nodes[formula].test.variable {
      (later.get(variable) else 0) == (values.get(variable) else 0)
    } else {
      (later.get(variable) else 0) >= (values.get(variable) else 0)
    }
  }
}
