// Urgent commands, which go ahead of the queue.
import json
import server/scenarios { move_clock, power_loss, start, wait }
import ./desk {
  Antenna, cancel, column, fill_queue, ids_in, is_conflict, log_in, names_in_state, new_operator,
  queue, queue_sequence, queue_urgent, reset_link, states_of, summary, try_urgent, with_server,
}

with scenarios

test "a command is urgent only if it was queued that way, and stays so" {
  with_server(() => {
    admin = log_in("admin")
    ann = new_operator(admin, "ann")
    expect try_urgent(ann, "U").json_at("is_urgent") == "true"
    expect ann.post("/commands", `{"name":"A"}`).json_at("is_urgent") == "false"
    expect ann.post("/commands", `{"name":"B","is_urgent":false}`).json_at("is_urgent") == "false"
    expect column(queue_sequence(ann, ["C"]), "is_urgent") == "false"
    expect cancel(ann, queue_urgent(ann, "V")).json_at("is_urgent") == "true"

    power_loss()
    start([])
    listed = admin.get("/commands")
    expect column(listed, "name") == "V, C, B, A, U"
    expect column(listed, "is_urgent") == "true, false, false, false, true"
  })
}

test "is_urgent has to be true or false, and a sequence can't have it" {
  with_server(() => {
    admin = log_in("admin")
    for value in [`"yes"`, "1", `"true"`, "null"] {
      expect admin.post("/commands", "\{\"name\":\"U\",\"is_urgent\":{value}}").status() == 400
    }

    for body in [
      `{"commands":[{"name":"A"},{"name":"B"}],"is_urgent":true}`,
      `{"commands":[{"name":"A"},{"name":"B","is_urgent":true}]}`,
      `{"commands":[{"name":"A"}],"is_urgent":false}`,
      `{"commands":[{"name":"A","is_urgent":false}]}`,
    ] {
      expect admin.post("/sequences", body).status() == 400
    }

    expect try_urgent(Antenna(admin).client, "U").status() == 401
    expect admin.get("/commands").int_at("commands.size") == 0
  })
}

test "an urgent command counts toward its operator's 1,000 waiting" {
  set_time_limit(120s)
  with_server(() => {
    admin = log_in("admin")
    fill_queue(admin, 999)
    expect try_urgent(admin, "U").status() == 201

    expect try_urgent(admin, "V").status() == 409
    expect admin.post("/commands", `{"name":"A"}`).status() == 409
    expect column(admin.get("/commands?limit=1"), "name") == "U"
  })
}

test "an urgent command takes the next counter, and its frame is like any other" {
  with_server(() => {
    admin = log_in("admin")
    antenna = Antenna(admin)
    _ = admin.patch("/link", `{"window_size":2}`)
    ids = ["A", "B", "C"].map(name => queue(admin, name))
    urgent = queue_urgent(admin, "U")

    batch = antenna.fetch_after(0)
    expect summary(batch) == "1: U 0, A 1"
    for i, (id, name) in [(urgent, "U"), (ids[0], "A")] {
      frame = json.object()
        .put("counter", i)
        .put("command_id", id)
        .put("name", name)
        .put("arguments", List<Text>())
        .put("operator", "admin@example.edu")
        .put("is_resend", false)
      expect batch.json_at("frames.{i}") == frame.finish()
    }

    _ = antenna.acknowledge([0, 1])
    expect summary(antenna.fetch_after(1)) == "2: B 2, C 3"
    shown = admin.get("/commands/{urgent}")
    expect shown.text_at("state") == "acknowledged" and shown.json_at("is_urgent") == "true"
    expect admin.get("/commands/{ids[0]}").json_at("is_urgent") == "false"
  })
}

test "an urgent command needs room in the window, and comes after the resends" {
  with_server(() => {
    admin = log_in("admin")
    antenna = Antenna(admin)
    _ = admin.patch("/link", `{"window_size":2,"first_counter":65535}`)
    for name in ["A", "B", "C"] { _ = queue(admin, name) }
    expect summary(antenna.fetch_after(0)) == "1: A 65535, B 0"
    _ = queue_urgent(admin, "U")
    expect summary(antenna.fetch_after(1)) == "1: "

    _ = antenna.acknowledge([65_535])
    expect summary(antenna.fetch_after(0)) == "2: B 0 resent, U 1"
    expect names_in_state(admin, "queued") == "C"
  })
}

test "urgent commands go in the order that they were queued, whoever queued them" {
  with_server(() => {
    admin = log_in("admin")
    antenna = Antenna(admin)
    (ann, bo) = (new_operator(admin, "ann"), new_operator(admin, "bo"))
    _ = queue(ann, "A")
    _ = queue_urgent(ann, "U")
    _ = queue_urgent(bo, "V")
    expect bo.post("/commands", `{"name":"B","is_urgent":false}`).status() == 201

    power_loss()
    start([])
    expect names_in_state(ann, "queued") == "B, V, U, A"
    expect summary(antenna.fetch_after(0)) == "1: U 0, V 1, A 2, B 3"
  })
}

test "urgent commands keep their order if the clock is set back between them" {
  with_server(() => {
    admin = log_in("admin")
    antenna = Antenna(admin)
    _ = queue_urgent(admin, "U")
    move_clock(-1h)
    power_loss()
    start([])
    _ = queue_urgent(admin, "V")
    expect summary(antenna.fetch_after(0)) == "1: U 0, V 1"
  })
}

test "an urgent command goes ahead of a sequence that hasn't begun" {
  with_server(() => {
    admin = log_in("admin")
    sequence = queue_sequence(admin, ["A", "B"])
    _ = queue_urgent(admin, "U")
    expect summary(Antenna(admin).fetch_after(0)) == "1: U 0, A 1, B 2"
    expect column(admin.get("/sequences/{sequence.text_at("id")}"), "is_urgent") == "false, false"
  })
}

test "an urgent command waits for the rest of a sequence that has begun, unless that's canceled" {
  is_canceled = each(false, true)
  with_server(() => {
    admin = log_in("admin")
    var antenna = Antenna(admin)
    _ = admin.patch("/link", `{"window_size":2}`)
    sequence = queue_sequence(admin, ["A", "B", "C"])
    _ = queue_sequence(admin, ["X", "Y"])
    expect summary(antenna.fetch()) == "1: A 0, B 1"
    _ = queue_urgent(admin, "U")
    if is_canceled { _ = cancel(admin, ids_in(sequence)[2]) }

    _ = antenna.acknowledge([0, 1])
    expect summary(antenna.fetch()) == if is_canceled { "2: U 2, X 3" } else { "2: C 2, U 3" }
  })
}

test "an urgent command is canceled, held by a halt, resent and abandoned like any other" {
  with_server(() => {
    admin = log_in("admin")
    antenna = Antenna(admin)
    _ = queue(admin, "A")
    [u, v] = ["U", "V"].map(name => queue_urgent(admin, name)) else panic("two")
    canceled = cancel(admin, u)
    expect canceled.text_at("state") == "canceled" and canceled.json_at("is_urgent") == "true"

    expect is_conflict(antenna.fetch_after(9), "halted")
    reset = reset_link(admin, 7)
    expect reset.json_at("abandoned") == "[]" and reset.json_at("canceled") == "[]"
    expect summary(antenna.fetch_after(9)) == "10: V 7, A 8"

    _ = queue_urgent(admin, "W")
    wait(30s)
    expect summary(antenna.fetch_after(10)) == "11: V 7 resent, A 8 resent, W 9"
    expect reset_link(admin, 0).text_at("abandoned.0") == v
    expect names_in_state(admin, "abandoned") == "W, V, A"
    expect summary(antenna.fetch_after(11)) == "11: "
  })
}

test "a stale command holds back an urgent one, but the expired rest of its sequence doesn't" {
  with_server(() => {
    admin = log_in("admin")
    var antenna = Antenna(admin)
    _ = admin.patch("/link", `{"window_size":1}`)
    sequence = queue_sequence(admin, ["A", "B"], expires_in: 10s)
    expect summary(antenna.fetch()) == "1: A 0"
    _ = admin.patch("/link", `{"window_size":8}`)
    _ = queue_urgent(admin, "U")

    wait(10s)
    expect is_conflict(antenna.fetch(), "stale")
    _ = antenna.acknowledge([0])
    expect summary(antenna.fetch()) == "2: U 1"
    expect states_of(admin, sequence) == "acknowledged, expired"
  })
}

test "withdrawing an operator cancels their urgent commands" {
  with_server(() => {
    admin = log_in("admin")
    _ = queue_urgent(new_operator(admin, "ann"), "U")
    _ = queue(admin, "A")
    expect admin.delete("/operators/ann@example.edu").status() == 204
    expect summary(Antenna(admin).fetch_after(0)) == "1: A 0"
  })
}
