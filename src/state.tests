// These tests break each rule in `State.rules` on purpose. The routes never do, so nothing else
// would notice if a rule were weakened or removed.

const ping = Command {
  name: "PING",
  arguments: [],
  operator: "ann@example.edu",
  queued_at: Moment.epoch(),
}

// Returns the rule that this edit breaks, starting from a State in which command "a" is queued.
fn broken_rule(make_edit: fn(edit State)) -> Text? {
  var before = State {}
  before.commands.insert("a", ping)
  var after = copy before, tx = saved_state.fake_tx("stranger", Moment.epoch())
  make_edit(edit after)
  saved_state.run_rules(before, after, edit tx)
  "{(try tx.broken_rule).text()}"
}

test "a command is never removed or altered" {
  rule = "a command is never removed or altered"
  expect broken_rule(state => state.commands.put("a", ping)) is none
  expect broken_rule(state => state.commands.remove("a")) == rule
  expect broken_rule(state => state.commands.put("a", Command { ..ping, arguments: ["x"] })) == rule
}

test "a command names the approved operator who queued it" {
  expect broken_rule(state => state.commands.insert("b", ping))
    == "a command names the approved operator who queued it"
}

test "only an admin changes who is approved" {
  expect broken_rule(state => state.approved.put("bo@example.edu", Moment.epoch()))
    == "only an admin changes who is approved"
}
