type Small = Int where 0 <= it <= 2

// A formula as a plain tree. Its limits are at most 2, so the values 0 to 3 cover every case.
type Tree =
  | at_most(variable: Small, limit: Small)
  | both(Tree, Tree)
  | either(Tree, Tree)
  | without(Tree, Tree)
  | opposite(Tree)

fn Tree.is_true(self, values: Values) -> Bool {
  match self {
    :at_most(variable, limit) => (values.get(variable) else 0) <= limit
    :both(a, b) => a.is_true(values) and b.is_true(values)
    :either(a, b) => a.is_true(values) or b.is_true(values)
    :without(a, b) => a.is_true(values) and not b.is_true(values)
    :opposite(a) => not a.is_true(values)
  }
}

fn Logic.build(edit self, tree: Tree) -> Formula {
  match tree {
    :at_most(variable, limit) => @at_most(variable, limit)
    :both(a, b) => @both(@build(a), @build(b))
    :either(a, b) => @either(@build(a), @build(b))
    :without(a, b) => @without(@build(a), @build(b))
    :opposite(a) => @opposite(@build(a))
  }
}

fn all_values() -> List<Values> {
  List.filled_by(64, n => Values.of_pairs([(0, n % 4), (1, n / 4 % 4), (2, n / 16)]))
}

test "a formula agrees with its tree, and has an example unless it's impossible" (tree: Tree) {
  var logic = Logic(1_000_000)
  formula = logic.build(tree)
  for values in all_values() { expect logic.holds(formula, values) == tree.is_true(values) }
  if formula != impossible { expect tree.is_true(logic.example(formula)) }
}

test "trees that always agree become the same formula" (a: Tree, b: Tree) {
  var logic = Logic(1_000_000)
  always_agree = all_values().all(values => a.is_true(values) == b.is_true(values))
  expect (logic.build(a) == logic.build(b)) == always_agree
  expect logic.build(:either(:both(a, b), :without(a, b))) == logic.build(a)
}

test "the work is limited" {
  var logic = Logic(2)
  expect logic.build(:both(:at_most(0, 1), :at_most(1, 1))) fails TooMuchWork {}
}
