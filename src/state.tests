// These tests break each rule in `State.rules` on purpose. The routes never do, so nothing else
// would notice if a rule were weakened or removed.
import server/members

const ping = Command {
  name: "PING",
  arguments: [],
  operator: "ann@example.edu",
  queued_at: Moment.epoch(),
}

fn both_at(time: Moment) -> Clocks { Clocks { desk: time, machine: time } }

fn rule_broken_by(before: State, take tx: Tx, make_edit: fn(edit State)) -> Text? {
  var after = copy before
  make_edit(edit after)
  saved_state.run_rules(before, after, edit tx)
  "{(try tx.broken_rule).text()}"
}

// Returns the rule that this edit breaks, starting from a State in which command "a" is queued,
// and "sent" has gone out once, with counter 0.
fn broken_rule(is_halted: Bool = false, make_edit: fn(edit State)) -> Text? {
  var before = State {}
  before.enqueue("sent", ping)
  _ = before.send_frames(0, both_at(Moment.epoch()))
  before.enqueue("a", ping)
  if is_halted { before.halt_if_behind(2) }
  rule_broken_by(before, saved_state.fake_tx("stranger", Moment.epoch()), make_edit)
}

test "a command is never removed or altered" {
  rule = "a command is never removed or altered"
  expect broken_rule(state => state.commands.put("a", ping)) is none
  expect broken_rule(state => state.commands.remove("a")) == rule
  expect broken_rule(state => state.commands.put("a", Command { ..ping, arguments: ["x"] })) == rule
  expect broken_rule(state => state.commands.put("a", Command { ..ping, is_urgent: true })) == rule
}

test "only a single command is urgent" {
  command = Command { ..ping, sequence: Sequence { id: "s" }, is_urgent: true }
  expect broken_rule(state => state.commands.insert("b", command))
    == "only a single command is urgent"
}

test "a command names the approved operator who queued it" {
  expect broken_rule(state => state.commands.insert("b", ping))
    == "a command names the approved operator who queued it"
}

test "a member queues only in their own name, and only if they're approved or an admin" {
  (is_approved, role) = (each(false, true), each(0, admin_role))
  operator = each("ann@example.edu", "bo@example.edu")

  var set_up = saved_state.fake_tx("", Moment.epoch())
  ann = members.add_account(edit set_up, "ann@example.edu", members.no_password(), database)
  var tx = saved_state.fake_tx(ann.id, Moment.epoch(), role)
  tx.members = set_up.members

  var before = State {}
  before.approved.put("bo@example.edu", Moment.epoch())
  if is_approved { before.approved.put("ann@example.edu", Moment.epoch()) }
  var after = copy before
  after.commands.insert("a", Command { ..ping, operator })
  saved_state.run_rules(before, after, edit tx)
  expect (tx.broken_rule is none)
    == (operator == "ann@example.edu" and (is_approved or role == admin_role))
}

test "only an admin changes who is approved" {
  expect broken_rule(state => state.approved.put("bo@example.edu", Moment.epoch()))
    == "only an admin changes who is approved"
}

test "a command's state only moves forward, and its counter stays" {
  status = each(Status.queued, :canceled, :expired, :sent(1), :acknowledged(1, Moment.epoch()))
  expect broken_rule(state => state.set_status("sent", status))
    == "a command's state only moves forward, and its counter stays"
}

test "the only steps are canceling, expiring, sending, and acknowledging or abandoning the counter that was sent" {
  now = Moment.epoch()
  statuses = [
    Status.queued,
    :canceled,
    :sent(0),
    :sent(1),
    :acknowledged(0, now),
    :acknowledged(1, now),
    :abandoned(0),
    :abandoned(1),
    :expired,
  ]
  steps = [(0, 1), (0, 2), (0, 3), (2, 4), (3, 5), (2, 6), (3, 7), (0, 8)]
  for from, earlier in statuses {
    for to, later in statuses {
      expect may_follow(earlier, later) == (from == to or steps.has((from, to)))
    }
  }
}

test "a send is of an unacknowledged command, and its record stays" {
  rule = "a send is of an unacknowledged command, and its record stays"
  send = Send {
    command_id: "sent",
    operator: ping.operator,
    counter: 0,
    is_resend: true,
    sent_at: Moment.epoch(),
  }

  expect broken_rule(state => state.sends.insert((2, 0), send)) is none
  expect broken_rule(state => state.sends.put((1, 0), send)) == rule
  expect broken_rule(state => state.sends.remove((1, 0))) == rule

  for wrong in [
    Send { ..send, command_id: "a" },
    Send { ..send, counter: 1 },
    Send { ..send, operator: "bo@example.edu" },
  ] {
    expect broken_rule(state => state.sends.insert((2, 0), wrong)) == rule
  }
}

test "once a frame has been sent, the serials never go back" {
  rule = "once a frame has been sent, the serials never go back"
  expect broken_rule(state => { state.window = Window() }) == rule
  expect broken_rule(state => { state.last_batch = 0 }) == rule
}

test "only an admin resets the link" {
  expect broken_rule(state => _ = state.reset(0)) == "only an admin resets the link"
}

test "only a reset abandons a command" {
  expect broken_rule(state => state.set_status("sent", :abandoned(0)))
    == "only a reset abandons a command"
}

test "only a reset skips a counter" {
  sends_next = each(false, true)
  broken = broken_rule(state => {
    state.window = Window(2)
    if sends_next { _ = state.send_frames(1, both_at(Moment.epoch())) }
  })

  expect broken == "only a reset skips a counter"
}

test "only a reset ends a halt" {
  expect broken_rule(is_halted: true, state => state.halt_if_behind(3)) is none
  expect broken_rule(is_halted: true, state => { state.forgotten_batch = none })
    == "only a reset ends a halt"
}

test "nothing is sent while the link is halted" {
  was_halted = each(false, true)
  broken = broken_rule(is_halted: was_halted, state => {
    state.forgotten_batch = none
    _ = state.send_frames(1, both_at(Moment.epoch()))
    state.halt_if_behind(3)
  })

  expect broken == "nothing is sent while the link is halted"
}

test "the queue is filled from data that was saved without one" {
  var state = State {}
  for id in ["a", "b", "c", "d"] { state.enqueue(id, Command { ..ping, operator: id }) }
  state.window = Window(size: 1)
  _ = state.send_frames(0, both_at(Moment.epoch()))
  _ = state.cancel("c")

  state.queue = store.Table()
  state.fill_queue()
  expect state.queue.all().map(row => (row.key(), row.value().operator)) == [("b", "b"), ("d", "d")]
}

// Returns the rule that's broken at `second`, if this edit is made then. Commands "a", "b" and "c"
// are queued as a sequence that runs from second 10 to second 20.
fn broken_sequence_rule(second: Int, make_edit: fn(edit State)) -> Text? {
  sequence = Sequence { id: "s", not_before: at(10), expires_at: at(20) }
  var before = State {}
  for id in ["a", "b", "c"] { before.enqueue(id, Command { ..ping, sequence }) }
  rule_broken_by(before, saved_state.fake_tx("admin", at(second), admin_role), make_edit)
}

fn at(second: Int) -> Moment { Moment.from_seconds(second) }

test "a sequence is sent only from its not_before until its expires_at" {
  broken = [9, 10, 19, 20].map(second => {
    broken_sequence_rule(second, state => _ = state.send_frames(0, both_at(at(15))))
  })

  expect broken[0] == "a sequence never begins before its not_before"
  expect broken[1] is none and broken[2] is none
  expect broken[3] == "nothing is sent at or after its expires_at"
}

test "a sequence never begins early by the machine's clock, even if the desk's is ahead" {
  not_before = Clock.now() + 1ms
  var before = State {}
  before.enqueue("a", Command { ..ping, sequence: Sequence { id: "s", not_before } })
  broken = rule_broken_by(before, saved_state.fake_tx("antenna", not_before), state => {
    _ = state.send_frames(0, both_at(not_before))
  })

  expect broken == "a sequence never begins early by the machine's clock"
}

test "a sequence goes out from its start, on consecutive counters" {
  rule = "a sequence goes out from its start, on consecutive counters"
  skipped = each("a", "b")
  after_skip = broken_sequence_rule(15, state => {
    state.set_status(skipped, :canceled)
    _ = state.send_frames(0, both_at(at(15)))
  })

  after_gap = broken_sequence_rule(15, state => {
    state.set_status("a", :sent(65_534))
    _ = state.send_frames(0, both_at(at(15)))
  })

  expect after_skip == rule and after_gap == rule
}

test "a command leaves the queue as expired just if its time has come" {
  rule = "a command leaves the queue as expired just if its time has come"
  expect broken_sequence_rule(19, state => _ = state.expire("s", at(20))) == rule
  expect broken_sequence_rule(20, state => _ = state.expire("s", at(20))) is none
  expect broken_sequence_rule(19, state => _ = state.cancel("a")) is none
  expect broken_sequence_rule(20, state => _ = state.cancel("a")) == rule
}
