// These tests break each rule in `State.rules` on purpose. The routes never do, so nothing else
// would notice if a rule were weakened or removed.
import ./samples { rosettes }

// Returns whether the rules let `user_id` make this edit, starting from a State in which Ann has
// one design.
fn is_allowed(user_id: Str, make_edit: fn(edit State)) -> Bool {
  var before = State {}
  add_design(edit before, "ann", 0)
  var after = copy before, tx = saved_state.fake_tx(user_id, Moment.epoch())
  make_edit(edit after)
  saved_state.run_rules(before, after, edit tx)
  tx.broken_rule is none
}

fn add_design(edit state: State, teacher: Str, number: Int) {
  state.designs.put((teacher, "{number}"), Private(teacher, rosettes()))
}

test "a teacher can change only their own designs" {
  expect is_allowed("ann", state => state.designs.remove(("ann", "0")))
  expect not is_allowed("bo", state => state.designs.remove(("ann", "0")))
  expect not is_allowed("bo", state => add_design(edit state, "ann", 1))

  anns = Private("ann", rosettes())
  expect not is_allowed("bo", state => state.designs.insert(("bo", "1"), anns))
}

test "a teacher has at most 200 designs" {
  expect is_allowed("ann", state => for i in 1..200 { add_design(edit state, "ann", i) })
  expect not is_allowed("ann", state => for i in 1..201 { add_design(edit state, "ann", i) })
}

test "a removed member's designs are deleted, and nobody else's are" {
  var state = State {}, tx = saved_state.fake_tx("ann", Moment.epoch())
  for teacher in ["ann", "bo"] { add_design(edit state, teacher, 0) }
  state.remove_member(edit tx, "ann")
  expect state.designs.size() == 1 and state.designs.has(("bo", "0"))
}
