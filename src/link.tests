import json
import server/scenarios { checkpoint, power_loss, start, wait }
import ./desk {
  Antenna, cancel, is_conflict, log_in, logged, new_operator, queue, reset_link, summary,
  with_server,
}

with scenarios

test "the admin's settings outlast a restart, and counters wrap from the first one" {
  with_server(() => {
    admin = log_in("admin")
    var antenna = Antenna(admin)
    _ = admin.patch("/link", `{"window_size":3,"resend_after_seconds":5}`)
    expect admin.patch("/link", `{"first_counter":65534}`).status() == 200
    power_loss()
    start([])

    for _ in 0..5 { _ = queue(admin, "PING") }
    expect antenna.counters() == [65_534, 65_535, 0]
    expect antenna.acknowledge([65_533, 65_534, 0, 1]).json_at("applied") == "[65534,0]"
    wait(5s)
    expect antenna.counters() == [65_535, 1]
    expect admin.get("/link").body
      == `{"window_size":3,"resend_after_seconds":5,"next_counter":2,"unacknowledged":[65535,1],"stale":[],"is_halted":false}`
  })
}

test "the window can't shrink past its frames, and the counters can't be restarted" {
  with_server(() => {
    admin = log_in("admin")
    var antenna = Antenna(admin)
    for _ in 0..3 { _ = queue(admin, "PING") }
    expect antenna.counters() == [0, 1, 2]
    _ = antenna.acknowledge([1])
    expect admin.patch("/link", `{"window_size":2}`).status() == 409
    expect admin.patch("/link", `{"window_size":3}`).status() == 200

    _ = antenna.acknowledge([0, 2])
    expect admin.patch("/link", `{"first_counter":0}`).status() == 409
    for body in [`{"window_size":0}`, `{"window_size":257}`, `{"resend_after_seconds":0}`] {
      expect admin.patch("/link", body).status() == 400
    }

    expect admin.patch("/link", `{"resend_after_seconds":86400}`).status() == 200
    expect admin.patch("/link", `{"resend_after_seconds":86401}`).status() == 400
  })
}

test "a request that's refused for one of its values applies none of the others" {
  with_server(() => {
    admin = log_in("admin")
    var antenna = Antenna(admin)
    for name in ["A", "B", "C"] { _ = queue(admin, name) }
    expect summary(antenna.fetch()) == "1: A 0, B 1, C 2"

    expect antenna.acknowledge([0, 65_536]).status() == 400
    shrunk = admin.patch("/link", `{"window_size":2,"resend_after_seconds":5}`)
    restarted = admin.patch("/link", `{"window_size":20,"first_counter":9}`)
    expect is_conflict(shrunk, "window_in_use") and is_conflict(restarted, "already_started")
    expect admin.get("/link").body
      == `{"window_size":8,"resend_after_seconds":30,"next_counter":3,"unacknowledged":[0,1,2],"stale":[],"is_halted":false}`
  })
}

test "a reset abandons the sent commands, and the queued ones take counters from its number" {
  with_server(() => {
    admin = log_in("admin")
    antenna = Antenna(admin)
    _ = admin.patch("/link", `{"window_size":3,"first_counter":65535,"resend_after_seconds":99}`)
    [a, b, c, _, e] = ["A", "B", "C", "D", "E"].map(name => queue(admin, name)) else panic("five")
    expect summary(antenna.fetch_after(0)) == "1: A 65535, B 0, C 1"
    _ = antenna.acknowledge([0])

    since = checkpoint()
    reply = reset_link(admin, 0)
    expect reply.json_at("abandoned") == json.encode([a, c])
    expect reply.int_at("window_size") == 3 and reply.int_at("resend_after_seconds") == 99
    expect since.was_logged(
      `link reset admin="admin@example.edu" old_next_counter=2 next_counter=0`
    )
    expect logged(since, "command abandoned") == ["command={a}", "command={c}"]

    power_loss()
    start([])
    expect antenna.acknowledge([65_535, 1]).json_at("ignored") == "[65535,1]"
    expect summary(antenna.fetch_after(0)) == "2: D 0, E 1"
    expect antenna.acknowledge([1]).json_at("applied") == "[1]"

    for id in [b, e] {
      expect admin.get("/commands/{id}").text_at("state") == "acknowledged"
    }

    shown = admin.get("/commands/{c}")
    expect shown.text_at("state") == "abandoned" and shown.int_at("counter") == 1
    expect admin.get("/commands/{c}/sends").int_at("sends.size") == 1
    expect is_conflict(cancel(admin, a), "already_sent")
  })
}

test "a reset takes an admin, and a counter from 0 to 65535" {
  with_server(() => {
    admin = log_in("admin")
    expect reset_link(new_operator(admin, "ann"), 1).status() == 403
    expect reset_link(Antenna(admin).client, 1).status() == 401
    for body in [
      `{"next_counter":65536}`,
      `{"next_counter":-1}`,
      `{"next_counter":null}`,
      "\{}",
      "",
    ] {
      expect admin.post("/link/reset", body).status() == 400
    }

    expect admin.get("/link").int_at("next_counter") == 0
    expect reset_link(admin, 65_535).int_at("next_counter") == 65_535
  })
}

test "a reset that's retried with its idempotency key doesn't abandon later commands" {
  with_server(() => {
    admin = log_in("admin")
    var antenna = Antenna(admin)
    repeater = admin.with_header("idempotency-key", "k")
    first = reset_link(repeater, 7)
    id = queue(admin, "PING")
    expect antenna.counters() == [7]

    since = checkpoint()
    expect reset_link(repeater, 7).body == first.body and not since.was_logged("link reset")
    expect admin.get("/commands/{id}").text_at("state") == "sent"
  })
}

test "a reset is done again once its idempotency key is 24 hours old" {
  with_server(() => {
    admin = log_in("admin")
    var antenna = Antenna(admin)
    repeater = admin.with_header("idempotency-key", "k")
    first = reset_link(repeater, 7)
    id = queue(admin, "PING")
    expect antenna.counters() == [7]

    wait(23h)
    expect reset_link(repeater, 7).body == first.body
    wait(2h)
    expect reset_link(repeater, 7).text_at("abandoned.0") == id
  })
}
