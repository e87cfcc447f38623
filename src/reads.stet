// Finds the answers that a statement reads, and when it reads each one.
import ./logic { Formula }
import ./meaning { Meaning }
import ./script { Action, Condition, Number, Piece, Slot }

pub data Read { slot: Slot, when: Formula }

// Where an expression is worked out: on which paths, and in whose turn.
pub data Context { when: Formula, member: Int? }

pub fn of_action(edit meaning: Meaning, action: Action, context: Context) -> List<Read> {
  match action {
    :ask(_, pieces) | :say(pieces) =>
      pieces.flat_map(piece => of_piece(edit meaning, piece, context))
    :jump(jump) => {
      condition = jump.condition else return []
      of_condition(edit meaning, condition, context)
    }
    :begin_loop(_) => [Read { slot: meaning.script.roster_slot(), when: context.when }]
    :end_loop(_) => []
  }
}

fn of_piece(edit meaning: Meaning, piece: Piece, context: Context) -> List<Read> {
  match piece {
    :literal(_) => []
    :number(number) => of_number(edit meaning, number, context)
    :condition(condition) => of_condition(edit meaning, condition, context)
    :answer(reference) => [Read { slot: reference.slot(context.member), when: context.when }]
  }
}

fn of_condition(edit meaning: Meaning, condition: Condition, context: Context) -> List<Read> {
  match condition {
    :answered(_) => []
    :answer_is(reference, _) => [Read { slot: reference.slot(context.member), when: context.when }]
    :compare(left, _, right) =>
      of_number(edit meaning, left, context) + of_number(edit meaning, right, context)
    :opposite(inner) => of_condition(edit meaning, inner, context)
    :all_of(parts) => of_parts(edit meaning, parts, context, goes_on_if: true)
    :any_of(parts) => of_parts(edit meaning, parts, context, goes_on_if: false)
  }
}

// Each part of an `and` or an `or` is only read if those before it left the result open.
fn of_parts(
  edit meaning: Meaning,
  parts: [Condition],
  context: Context,
  goes_on_if: Bool,
) -> List<Read> {
  var reads = List<Read>(), when = context.when
  for index, part in parts {
    if index > 0 {
      previous = meaning.formula(parts[index - 1], context.member)
      when = if goes_on_if {
        meaning.formulas.both(when, previous)
      } else {
        meaning.formulas.without(when, previous)
      }
    }

    reads += of_condition(edit meaning, part, Context { ..context, when })
  }

  reads
}

fn of_number(edit meaning: Meaning, number: Number, context: Context) -> List<Read> {
  meaning.formulas.spend_step()
  match number {
    :literal(_) | :member => []
    :answer(reference) => [Read { slot: reference.slot(context.member), when: context.when }]
    :negate(inner) => of_number(edit meaning, inner, context)
    :add(parts) => parts.flat_map(part => of_number(edit meaning, part, context))
    :count(filter) => of_aggregate(edit meaning, :literal(1), filter, context.when)
    :sum(term, filter) => of_aggregate(edit meaning, term, filter, context.when)
  }
}

// An aggregate reads how many members there are, the filter for each of them, and the term for
// those who pass.
fn of_aggregate(
  edit meaning: Meaning,
  term: Number,
  filter: Condition,
  when: Formula,
) -> List<Read> {
  var reads: List<Read> = [Read { slot: meaning.script.roster_slot(), when }]
  for member in 1..=meaning.script.max_members() {
    is_tested = meaning.formulas.both(when, meaning.has_member(member))
    reads += of_condition(edit meaning, filter, Context { when: is_tested, member })
    if term is :literal(_) { continue }
    is_added = meaning.formulas.both(is_tested, meaning.formula(filter, member))
    reads += of_number(edit meaning, term, Context { when: is_added, member })
  }

  reads
}
