// Returns how many steps a plan allows after it has met a loop's total.
fn steps_after_total(edit plan: Plan) -> Int {
  var logic = Logic(plan.max_steps), spent = 0
  plan.meet_loop_total(edit logic)
  loop {
    logic.spend_step() catch _ { return spent }
    spent += 1
  }
}

test "a check that has met no loop's total is tried just once" { expect Plan(100).next() is none }

test "the usual order gets a brief try, and then each order gets all the steps" {
  var plan = Plan(100), tries = List<(Bool, Int)>()
  loop {
    steps = steps_after_total(edit plan)
    tries.push((plan.puts_totals_with_members(), steps))
    plan = plan.next() else break
  }

  expect tries == [(false, 20), (true, 100), (false, 100)]
}
