// These tests break each rule in `State.rules` on purpose. The mutations never do, so nothing else
// would notice if a rule were weakened or removed.
import ./samples { valley }

const researcher = Role.researcher.rank()

// Returns whether the rules let `user_id` make this edit, starting from a State with one survey.
fn is_allowed(user_id: Str, role: Int = 0, make_edit: fn(edit State)) -> Bool {
  var before = State {}
  before.surveys.insert("valley", valley())
  var after = copy before, tx = saved_state.fake_tx(user_id, Moment.epoch(), role)
  make_edit(edit after)
  saved_state.run_rules(before, after, edit tx)
  tx.broken_rule is none  // It's an Error, whose text() is the rule's message, or else its name.
}

test "only researchers can set someone else's name" {
  expect is_allowed("ann", db => db.names.put("ann", "Ann"))
  expect not is_allowed("bo", db => db.names.put("ann", "Ann"))
  expect is_allowed("bo", researcher, db => db.names.put("ann", "Ann"))
}

test "only researchers change surveys" {
  renamed = Survey { ..valley(), name: "Another" }
  id = each("valley", "new")
  expect is_allowed("ines", researcher, db => db.surveys.put(id, renamed))
  expect not is_allowed("ann", db => db.surveys.put(id, renamed))
}
