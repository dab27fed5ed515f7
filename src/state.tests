// These tests break each rule in `State.rules` on purpose. The mutations never do, so nothing else
// would notice if a rule were weakened or removed.
import ../share/reach { HandSize }

const large_hand = Pupil { reach: HandSize.large.reach }

// Ann and Bo are pupils with small hands.
fn sample_state() -> State {
  var sample = State {}
  for id in ["ann", "bo"] { sample.pupils.put(id, Pupil { reach: HandSize.small.reach }) }
  sample
}

// Returns whether the rules let `user_id` make this edit. Only "teacher" is a teacher.
fn is_allowed(user_id: Str, make_edit: fn(edit State)) -> Bool {
  before = sample_state()
  role = if user_id == "teacher" { Role.teacher } else { Role.pupil }
  var after = copy before, tx = saved_state.fake_tx(user_id, Moment.epoch(), role.rank())
  make_edit(edit after)
  saved_state.run_rules(before, after, edit tx)
  tx.broken_rule is none
}

test "only a teacher can set someone else's name" {
  expect is_allowed(each("ann", "teacher"), db => db.names.put("ann", "Ann"))
  expect not is_allowed("bo", db => db.names.put("ann", "Ann"))
}

test "only a teacher records a reach" {
  expect is_allowed("teacher", db => db.pupils.put("ann", large_hand))
  expect not is_allowed(each("ann", "bo", ""), db => db.pupils.put("ann", large_hand))
  expect not is_allowed("bo", db => db.pupils.remove("ann"))
}

test "only a teacher changes the settings" {
  expect is_allowed("teacher", db => db.studio.costs.lift = 0)
  expect not is_allowed(each("ann", ""), db => db.studio.costs.lift = 0)
  expect not is_allowed("ann", db => db.studio.zone_name = "Asia/Tokyo")
}
