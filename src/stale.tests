// What the desk does once a sent command is past its `expires_at`.
import json
import server/scenarios { Reply, TestClient, checkpoint, move_clock, power_loss, start, wait }
import ./desk {
  Antenna, ids_in, is_conflict, log_in, queue, queue_sequence, reset_link, states_of, summary,
  with_server,
}

with scenarios

// Sends A and B of a sequence, lets it end, and acknowledges A. D waits behind it.
fn leave_one_stale(admin: TestClient, antenna: Antenna) -> Reply {
  _ = admin.patch("/link", `{"window_size":2,"first_counter":65535}`)
  sequence = queue_sequence(admin, ["A", "B", "C"], expires_in: 2s)
  _ = queue(admin, "D")
  expect summary(antenna.fetch_after(0)) == "1: A 65535, B 0"
  expect admin.get("/link").json_at("stale") == "[]"

  wait(5s)
  link = admin.get("/link")
  expect link.json_at("stale") == "[65535,0]" and link.json_at("is_halted") == "false"
  expect states_of(admin, sequence) == "sent, sent, expired"
  expect antenna.acknowledge([65_535]).json_at("applied") == "[65535]"
  sequence
}

test "no fetch gets anything until every stale command is acknowledged" {
  with_server(() => {
    admin = log_in("admin")
    antenna = Antenna(admin)
    sequence = leave_one_stale(admin, antenna)
    power_loss()
    start([])

    since = checkpoint()
    for batch in [1, 0] { expect is_conflict(antenna.fetch_after(batch), "stale") }
    expect states_of(admin, sequence) == "acknowledged, sent, expired"
    expect admin.get("/commands/{ids_in(sequence)[1]}/sends").int_at("sends.size") == 1
    expect not since.was_logged("info: frame")

    expect antenna.acknowledge([0]).json_at("applied") == "[0]"
    expect summary(antenna.fetch_after(1)) == "2: D 1"
  })
}

test "a fetch that's ahead halts a stale link, and a reset ends both" {
  with_server(() => {
    admin = log_in("admin")
    antenna = Antenna(admin)
    sequence = leave_one_stale(admin, antenna)
    for batch in [9, 1] { expect is_conflict(antenna.fetch_after(batch), "halted") }

    reply = reset_link(admin, 0)
    expect reply.json_at("abandoned") == json.encode([ids_in(sequence)[1]])
    expect reply.json_at("canceled") == "[]" and reply.json_at("stale") == "[]"
    expect summary(antenna.fetch_after(9)) == "10: D 0"
  })
}

test "a stale command holds back the resends of those around it, by the clock at the fetch" {
  with_server(() => {
    admin = log_in("admin")
    var antenna = Antenna(admin)
    _ = queue(admin, "A")
    _ = queue_sequence(admin, ["B"], expires_in: 1h)
    _ = queue_sequence(admin, ["C"], expires_in: 2h)
    expect antenna.counters() == [0, 1, 2]

    move_clock(1h)
    expect is_conflict(antenna.fetch(), "stale") and admin.get("/link").json_at("stale") == "[1]"
    move_clock(-30m)
    expect antenna.counters() == [0, 1, 2]

    move_clock(30m)
    _ = antenna.acknowledge([1])
    expect summary(antenna.fetch()) == "3: A 0 resent, C 2 resent"
  })
}
