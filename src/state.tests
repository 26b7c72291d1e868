// These tests break each rule in `State.rules` on purpose. The mutations never do, so nothing else
// would notice if a rule were weakened or removed.
import ./brokers { sharma }

// Returns the name of the rule that stops `user_id` from making this edit, if one does.
fn refusal(before: State, user_id: Str, make_edit: fn(edit State)) -> Text? {
  role = if user_id == "secretary" { Role.secretary } else { Role.member }
  var after = copy before, tx = saved_state.fake_tx(user_id, Moment.epoch(), role.rank())
  make_edit(edit after)
  saved_state.run_rules(before, after, edit tx)
  tx.broken_rule.map(rule => "{rule.text()}")
}

test "only the secretary can set someone else's name" {
  expect refusal(State {}, each("anil", "secretary"), db => db.names.put("anil", "Anil")) is none
  expect refusal(State {}, "bala", db => db.names.put("anil", "Anil"))
    == "only the secretary can set someone else's name"
}

test "only the secretary changes the broker list" {
  listing = Listing { broker: sharma() }
  expect refusal(State {}, "secretary", db => db.brokers.put("1", listing)) is none
  expect refusal(State {}, "anil", db => db.brokers.put("1", listing))
    == "only the secretary changes the broker list"
}
