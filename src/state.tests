// These tests break each rule in `State.rules` on purpose. The routes never do, so nothing else
// would notice if a rule were weakened or removed.

// Ann has one sample, whose id is "0".
fn anns_state() -> State {
  var state = State {}
  add_sample(edit state, "ann", 0)
  state
}

// Returns whether the rules let `user_id` make this edit to Ann's state.
fn is_allowed(user_id: Str, make_edit: fn(edit State)) -> Bool {
  before = anns_state()
  var after = copy before, tx = saved_state.fake_tx(user_id, Moment.epoch())
  make_edit(edit after)
  saved_state.run_rules(before, after, edit tx)
  tx.broken_rule is none
}

fn add_sample(edit state: State, owner: Str, number: Int) {
  state.samples.put((owner, "{number}"), Private(owner, Sample { name: "rubber" }))
}

test "a technician changes only their own samples" {
  expect is_allowed("ann", state => add_sample(edit state, "ann", 1))
  expect not is_allowed("bo", state => state.samples.remove(("ann", "0")))
  expect not is_allowed("bo", state => add_sample(edit state, "ann", 1))

  anns = Private("ann", Sample { name: "rubber" })
  expect not is_allowed("bo", state => state.samples.insert(("bo", "1"), anns))
}

test "a technician has at most 10,000 samples" {
  expect is_allowed("ann", state => for i in 1..10_000 { add_sample(edit state, "ann", i) })
  expect not is_allowed("ann", state => for i in 1..10_001 { add_sample(edit state, "ann", i) })
}

test "a removed member's rows are deleted, and nobody else's are" {
  var state = anns_state(), tx = saved_state.fake_tx("ann", Moment.epoch())
  add_sample(edit state, "bo", 0)
  state.remove_member(edit tx, "ann")
  expect state.samples.all().keys() == [("bo", "0")]
}
