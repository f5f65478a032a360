// These tests break each rule in `State.rules` on purpose, which the routes never do.

// Returns whether the rules let `user_id` make this edit.
fn is_allowed(user_id: Str, role: Int, make_edit: fn(edit State)) -> Bool {
  before = State {}
  var after = copy before, tx = saved_state.fake_tx(user_id, Moment.epoch(), role: role)
  make_edit(edit after)
  saved_state.run_rules(before, after, edit tx)
  tx.broken_rule is none
}

test "only staff add a bill" (is_staff: Bool) {
  role = if is_staff { staff_role } else { 0 }
  expect is_allowed("ann", role, state => state.bills.put("b", Bill { name: "HB 2" })) == is_staff
}
