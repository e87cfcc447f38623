// Looks for real households that make formulas true. It takes a household, finds the tests that
// send it the wrong way, and changes its answers to suit them, over and over. That never shows that
// there's no such household, so in the end it gives up.
import random { Rng }
import ./formulas { Addend, Formulas }
import ./linear { Linear, Term, Unknown }
import ./logic { Formula, Test, TooMuchWork, certain, impossible }
import ./trial { Trial }

// The work that's allowed for a whole script, which takes a second or two.
const max_steps = 30_000_000

// How many times each goal is tried. Later rounds get more work, and try bolder things.
const max_rounds = 80

// The steps for a first round. Round n gets n³ times as many, so an easy goal is met cheaply, and
// a hard one can have all that are left by about its 30th.
const first_round_steps = 1000

// Round n goes over its goal's needs at most n times this often, since one change may undo another.
const first_round_passes = 20

// Until these rounds are over, nobody leaves a sum while their answers can still move it, and the
// household only grows as the tests call for. That gives the plainest households.
const rounds_before_dropping = 3
const rounds_before_resizing = 6

// An outcome costs 1 more for each this many times that an attempt has forced it.
const forcings_per_price_step = 4

pub data Need { formula: Formula, is_true: Bool = true }

// A household meets a goal if it meets every need of one of the goal's ways.
pub type Way = List<Need>

data Goal { id: Size, ways: List<Way>, last_round: Int, round: Int = 1 } where not ways.is_empty()

// How a change to a total is split among its parts. `in_order` suits the most scripts and gives the
// plainest households: it changes the latest answer, or the first member's, as far as that can go.
type Split = in_order | at_random | evenly

// The splits that an attempt draws from. The rounds go through these in turn.
const splits_by_round: List<List<Split>> = [
  [:in_order],
  [:at_random, :evenly],
  [:in_order, :at_random, :evenly],
]

// One outcome of a test.
data Outcome { test: Test, passes: Bool }

pub type Search {
  // The household that the next attempt starts from. Any work that a caller does with it comes out
  // of the same steps.
  pub trial: Trial,
  goals: Deque<Goal> = Deque(),
  // The seed is fixed, so that a script always gets the same report. Adding, removing or moving a
  // draw changes the households that are found after it, and so the paths that are shown.
  rng: Rng = random.new(0),
  // Dropping members early was added for nonresponses. It would do no harm in a script that has
  // none, but its draws would change that script's report, so there it's left out.
  allows_nonresponses: Bool,
  // These three belong to one attempt.
  splits: List<Split> = [],
  may_drop_early: Bool = false,
  times_forced: Map<Outcome, Int> = Map(),
}

pub fn Search.new(formulas: Formulas) -> Search {
  Search {
    trial: Trial(formulas, max_steps),
    allows_nonresponses: formulas.script.questions.any(each => not each.nonresponses.is_empty()),
  }
}

pub fn Search.add_goal(edit self, id: Size, take ways: List<Way>, rounds: Int = max_rounds) {
  @goals.push_back(Goal { id, ways, last_round: rounds })
}

// Returns the id of a goal that `trial` now meets, or none once it has given up on all the rest.
// The goals take turns, each time with more steps, so that a hopeless one can't starve an easy one.
pub fn Search.next_met(edit self) -> Size? {
  while @trial.has_steps() {
    goal = try @goals.pop_front()
    @trial.begin_ration(first_round_steps * goal.round.pow(3))
    is_met = @attempt(goal) catch TooMuchWork(_) | TooDeep(_) { false }
    @trial.end_ration()
    if is_met { return goal.id }
    if goal.round < goal.last_round { @goals.push_back(Goal { ..goal, round: goal.round + 1 }) }
  }

  none
}

// The first way is the likeliest, so it gets every other round. The others share the rest, and if
// there are too many, they're tried at widening gaps, from the second to the last.
fn Goal.way(self) -> [Need] {
  if @round % 2 == 1 { return @ways[0] }
  (turn, turns) = (@round / 2, max_rounds / 2)
  surplus = max(@ways.size - 1 - turns, 0)

  // A way is a member, and scripts often single out one of the first few. A fourth power grows so
  // slowly at first that none of the first eight is passed over, even among 999.
  passed_over = surplus * turn.pow(4) / turns.pow(4)
  @ways[(turn + passed_over) % @ways.size]
}

fn Search.attempt(edit self, goal: Goal) -> Bool {
  @choose_tactics(goal.round)
  if goal.round > rounds_before_resizing { @maybe_resize() }
  if @meet(goal.way(), max_passes: first_round_passes * goal.round) { return true }

  // This household is stuck. One that only ran out of steps is kept, since it may be nearly there.
  @trial.forget_answers()
  false
}

fn Search.choose_tactics(edit self, round: Int) {
  @times_forced.clear()
  @splits = splits_by_round[(round - 1) % splits_by_round.size]

  // Everyone starts out answering. If other tests pin their answers down, only a nonresponse can
  // take them out of a sum.
  @may_drop_early = @allows_nonresponses and round > rounds_before_dropping and @one_in(2)
}

// Sometimes gives the household another size. The largest is favored, since it has every member.
fn Search.maybe_resize(edit self) {
  roster = @trial.formulas.script.roster else return
  if not @one_in(2) { return }
  (low, high) = (roster.min_members, roster.max_members)
  @trial.set_answer(roster.slot(), if @one_in(3) { high } else { @rng.between(low, high) })
}

fn Search.one_in(edit self, chances: Int) -> Bool { @rng.below(chances) == 0 }

// Returns whether the household came to meet all the needs at once.
fn Search.meet(edit self, needs: [Need], max_passes: Int) -> Bool {
  for _ in 0..max_passes {
    var is_met = true
    for need in needs {
      if @trial.holds(need.formula) != need.is_true {
        is_met = false
        @work_toward(need)
      }
    }

    if is_met { return true }
  }

  false
}

// One change may undo another, so the need isn't always met afterward.
fn Search.work_toward(edit self, need: Need) {
  for outcome in @outcomes_lacking(need) {
    @times_forced.increment(outcome)
    quantity = @trial.formulas.quantity(outcome.test.variable)
    excess = @trial.total(quantity.terms) - quantity.low - outcome.test.limit
    _ = @move_total(
      quantity.terms,
      if outcome.passes { min(-excess, 0) } else { max(1 - excess, 0) },
    )
  }
}

// A branch of a diagram that the household doesn't take. `after` is the position of the one before.
data Detour { outcome: Outcome, leads_to: Formula, after: Size? }

// Returns the cheapest set of outcomes that would meet a need, by Dijkstra's algorithm. One costs
// more the more it has been forced, which in time steers around any that can't be had.
fn Search.outcomes_lacking(edit self, need: Need) -> List<Outcome> {
  var detours = List<Detour>(), queue = Heap<(Int, Size)>(), seen = Set<Formula>()
  var at = need.formula, cost = 0, last: Size? = none
  loop {
    while at > certain and seen.add(at) {
      @trial.spend_steps(2)
      node = @trial.formulas.logic.node(at)
      passes = @trial.passes(node.test)
      (taken, other) = if passes { (node.at_most, node.above) } else { (node.above, node.at_most) }
      outcome = Outcome { test: node.test, passes: not passes }
      price = 1 + (@times_forced.get(outcome) else 0) / forcings_per_price_step
      queue.push((cost + price, detours.size), (a, b) => a < b)
      detours.push(Detour { outcome, leads_to: other, after: last })
      at = taken
    }

    if at == (if need.is_true { certain } else { impossible }) { break }
    (total, cheapest) = queue.pop((a, b) => a < b) else return []
    at = detours[cheapest].leads_to
    cost = total
    last = cheapest
  }

  var outcomes = List<Outcome>()
  while last is some(position) {
    outcomes.push(detours[position].outcome)
    last = detours[position].after
  }

  outcomes
}

// Each of these tries to change an amount by `wanted`, and returns about how far it got.
fn Search.move_total(edit self, terms: [Term], wanted: i128) -> i128 {
  split = @pick_split()
  var moved = i128(0)
  for done, index in @order(terms.size, terms.size, split) {
    share = split.share(wanted, moved, terms.size - done) else break
    term = terms[terms.size - 1 - index]
    moved += @move_unknown(term.unknown, divide_outward(share, term.factor)) * term.factor
  }

  moved
}

fn Search.move_unknown(edit self, unknown: Unknown, wanted: i128) -> i128 {
  max_depth 500  // Through `answered`, each sum can depend on the one before it.

  origin = @trial.formulas.origins[unknown]
  match origin.source {
    :answer(slot) | :status(slot) => {
      before = @trial.amount(unknown)
      after = (before + wanted).clamp(origin.range.low, origin.range.high)
      if origin.source is :status(_) {
        @trial.set_status(slot, Int(after))
      } else {
        @trial.set_answer(slot, Int(after))
      }

      after - before
    }
    :count(included) =>
      @move_sum(included.map(when => Addend { when, value: Linear { constant: 1 } }), wanted)
    :sum(addends) => @move_sum(addends, wanted)
  }
}

// Goes by the members who are there, and one more, before it adds any others.
fn Search.move_sum(edit self, addends: [Addend], wanted: i128) -> i128 {
  nearest = min(@trial.member_count() + 1, addends.size)
  split = @pick_split()
  var moved = i128(0)
  for done, index in @order(addends.size, nearest, split) {
    share = split.share(wanted, moved, nearest - done) else break
    moved += @move_addend(addends[index], share)
  }

  moved
}

// A member is usually only dropped from a sum when their answers can do no more.
fn Search.move_addend(edit self, addend: Addend, wanted: i128) -> i128 {
  value = @trial.total(addend.value.terms) + addend.value.constant
  if @trial.holds(addend.when) {
    dropping_helps = value.sign() == -wanted.sign()
    drops_early = dropping_helps and @may_drop_early and @one_in(2)
    moved = if drops_early { 0 } else { @move_total(addend.value.terms, wanted) }
    if moved != 0 or not dropping_helps { return moved }
    @work_toward(Need { formula: addend.when, is_true: false })
    return if @trial.holds(addend.when) { 0 } else { -value }
  }

  added = value + @move_total(addend.value.terms, wanted - value)
  if added.sign() != wanted.sign() { return 0 }
  @work_toward(Need { formula: addend.when })
  if @trial.holds(addend.when) { added } else { 0 }
}

fn Search.pick_split(edit self) -> Split { @splits[@rng.below(@splits.size)] }

// Returns the positions below `size`, of which only the first `shuffled` may be out of order.
fn Search.order(edit self, size: Size, shuffled: Int, split: Split) -> List<Int> {
  @trial.spend_steps(size)
  var order = List.filled_by(size, position => position)
  if split is not :in_order { @rng.shuffle(edit order[..shuffled]) }
  order
}

// Returns how far the next part should move, or none if the earlier ones have done enough.
fn Split.share(self, wanted: i128, moved: i128, parts_left: Int) -> i128? {
  rest = wanted - moved
  if rest.sign() * wanted.sign() <= 0 { return none }
  if self is :evenly and parts_left > 1 { divide_outward(rest, parts_left) } else { rest }
}

// Rounds away from 0.
fn divide_outward(amount: i128, divisor: Int) -> i128 {
  (amount + amount.sign() * (divisor.abs() - 1)) / divisor
}
