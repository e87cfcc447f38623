// The three tries at a check: how they differ, what each may spend, and when to make another.
//
// They only differ once the checker meets a loop's total. That's a count or a sum that's first
// tested in a member's turn, and isn't followed exactly. If it's a running total, each turn has a
// variable of its own for it, and the diagrams may double with each member unless that's among the
// member's variables. But they may double with each total that a household's answer guards, unless
// it's among the household's, as it usually is.
import ./logic { Logic }

// Neither place for a loop's totals suits every script, so each gets all the steps in the end. The
// brief try comes first, so that a quick script never has to wait for one that gives up.
type Try = brief | with_members | in_full

// Once it has met a loop's total, the brief try may only spend the limit divided by this.
const brief_divisor = 5

pub type Plan {
  pub readonly max_steps: Size,
  current: Try = :brief,
  has_met_loop_total: Bool = false,
}

// Returns the plan for the first try.
pub fn Plan.new(max_steps: Size) -> Plan { Plan { max_steps } }

// Returns the plan to follow once this one has given up, or none if no other could do better.
pub fn Plan.next(self) -> Plan? {
  if not @has_met_loop_total { return none }
  match @current {
    :brief => Plan { max_steps: @max_steps, current: :with_members }
    :with_members => Plan { max_steps: @max_steps, current: :in_full }
    :in_full => none
  }
}

pub fn Plan.puts_totals_with_members(self) -> Bool { @current is :with_members }

pub fn Plan.meet_loop_total(edit self, edit logic: Logic) {
  @has_met_loop_total = true
  if @current is :brief { logic.limit_steps(@max_steps / brief_divisor) }
}
