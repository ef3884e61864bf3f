import json
import tasks
import server/scenarios { checkpoint, move_clock, power_loss, start, wait }
import ./desk {
  Antenna, cancel, column, counters_in, fill_queue, ids_in, is_conflict, log_in, logged,
  machine_time, new_operator, queue, queue_sequence, reset_link, states_of, summary, try_sequence,
  with_server,
}

with scenarios

test "any operator sees a sequence's commands in order, as they are now" {
  with_server(() => {
    admin = log_in("admin")
    var antenna = Antenna(admin)
    ann = new_operator(admin, "ann")
    body = `{"commands":[{"name":"SLEW","arguments":["10","20"]},{"name":"SHOOT"}]}`
    created = admin.post("/sequences", body)
    id = created.text_at("id")
    expect created.status() == 201 and column(created, "name") == "SLEW, SHOOT"
    expect created.json_at("commands.0.arguments") == `["10","20"]`
    expect column(created, "sequence_id") == "{id}, {id}"

    single = queue(ann, "PING")
    expect ann.get("/sequences/{id}").body == created.body
    expect summary(antenna.fetch()) == "1: SLEW 0, SHOOT 1, PING 2"
    _ = antenna.acknowledge([0])

    power_loss()
    start([])
    expect column(ann.get("/sequences/{id}"), "state") == "acknowledged, sent"
    for unknown in ["unknown", single, "a".repeat(4_000)] {
      expect ann.get("/sequences/{unknown}").status() == 404
    }
  })
}

test "a bad sequence queues nothing, and the antenna's key queues none" {
  with_server(() => {
    admin = log_in("admin")
    expect try_sequence(admin, []).status() == 400
    expect try_sequence(admin, List.filled(101, "A")).status() == 400
    expect try_sequence(admin, ["A", "B", ""]).status() == 400
    expect admin.post("/sequences", "\{}").status() == 400
    expect try_sequence(Antenna(admin).client, ["A"]).status() == 401
    expect admin.get("/commands").int_at("commands.size") == 0
  })
}

test "a sequence of large commands is refused once its request is over 256 KiB" {
  with_server(() => {
    admin = log_in("admin")
    upload = SequenceCommand { name: "UPLOAD", arguments: List.filled(32, "a".repeat(1_024)) }
    for (count, status) in [(7, 201), (8, 413)] {
      body = json.object().put("commands", List.filled(count, upload)).finish()
      expect admin.post("/sequences", body).status() == status
    }

    expect admin.get("/commands").int_at("commands.size") == 7
  })
}

test "a sequence that doesn't fit among the 1,000 queues nothing, and a retry queues no more" {
  set_time_limit(120s)
  with_server(() => {
    admin = log_in("admin")
    fill_queue(admin, 950)
    refusal = try_sequence(admin, List.filled(51, "NEW"))
    expect refusal.status() == 409 and column(admin.get("/commands?limit=1"), "name") == "OLD"

    repeater = admin.with_header("idempotency-key", "k")
    replies = [0, 1].map(_ => try_sequence(repeater, List.filled(50, "NEW")))
    expect replies.all(reply => reply.status() == 201) and replies[0].body == replies[1].body
    expect admin.post("/commands", `{"name":"PING"}`).body == refusal.body
  })
}

test "sequences that are queued at the same time don't interleave" {
  with_server(() => {
    admin = log_in("admin")
    var antenna = Antenna(admin)
    ann = new_operator(admin, "ann")
    _ = simulate(
      only: [],
      () => tasks.all(
        () => queue_sequence(admin, ["A", "B"]),
        () => queue_sequence(ann, ["X", "Y"]),
      ),
    )

    expect summary(antenna.fetch()) is "1: A 0, B 1, X 2, Y 3" | "1: X 0, Y 1, A 2, B 3"
  })
}

test "whatever fails, a sequence is queued whole or not at all" {
  set_time_limit(5m)
  with_server(() => {
    admin = log_in("admin")
    repeater = admin.with_header("idempotency-key", "k")
    reply = simulate(() => try_sequence(repeater, ["A", "B", "C"]))
    names = column(admin.get("/commands"), "name")
    expect names == "C, B, A" or (names == "" and reply.end is not :status(201))

    expect try_sequence(repeater, ["A", "B", "C"]).status() == 201
    expect column(admin.get("/commands"), "name") == "C, B, A"
  })
}

test "canceling a queued command cancels the queued ones before and after it in its sequence" {
  with_server(() => {
    admin = log_in("admin")
    var antenna = Antenna(admin)
    _ = admin.patch("/link", `{"window_size":1}`)
    (ann, bo) = (new_operator(admin, "ann"), new_operator(admin, "bo"))
    sequence = queue_sequence(ann, ["A", "B", "C", "D"])
    [a, b, c, _] = ids_in(sequence) else panic("four")
    other = queue_sequence(ann, ["E", "F"])
    expect summary(antenna.fetch()) == "1: A 0"

    expect is_conflict(cancel(ann, a), "already_sent") and cancel(bo, c).status() == 403
    expect states_of(ann, sequence) == "sent, queued, queued, queued"
    reply = cancel(if each(false, true) { admin } else { ann }, c)
    expect reply.text_at("id") == c and reply.text_at("state") == "canceled"
    expect states_of(ann, sequence) == "sent, canceled, canceled, canceled"
    expect cancel(ann, b).status() == 200 and states_of(ann, other) == "queued, queued"

    _ = antenna.acknowledge([0])
    expect summary(antenna.fetch()) == "2: E 1"
  })
}

test "a reset cancels the rest of a sequence that has begun, even if it abandons nothing" {
  is_acknowledged = each(true, false)
  with_server(() => {
    admin = log_in("admin")
    var antenna = Antenna(admin)
    _ = admin.patch("/link", `{"window_size":2}`)
    [a, b, c, d] = ids_in(queue_sequence(admin, ["A", "B", "C", "D"])) else panic("four")
    _ = queue_sequence(admin, ["E", "F"])
    expect summary(antenna.fetch()) == "1: A 0, B 1"
    if is_acknowledged { _ = antenna.acknowledge([0, 1]) }

    power_loss()
    start([])
    since = checkpoint()
    reply = reset_link(admin, 7)
    expect reply.json_at("abandoned") == if is_acknowledged { "[]" } else { json.encode([a, b]) }
    expect reply.json_at("canceled") == json.encode([c, d])
    expect logged(since, "command canceled")
      == ["command={c} by=\"admin@example.edu\"", "command={d} by=\"admin@example.edu\""]
    expect reset_link(admin, 7).json_at("canceled") == "[]"
    expect summary(antenna.fetch()) == "2: E 7, F 8"
  })
}

test "a sequence that has begun goes first, and one that falls due takes its place by age" {
  with_server(() => {
    admin = log_in("admin")
    var antenna = Antenna(admin)
    _ = admin.patch("/link", `{"window_size":2}`)
    _ = queue_sequence(admin, ["X"], due_in: 3s)
    sequence = queue_sequence(admin, ["A", "B", "C"])
    single = queue(admin, "D")
    expect summary(antenna.fetch()) == "1: A 0, B 1"

    power_loss()
    start([])
    wait(4s)
    _ = antenna.acknowledge([0, 1])
    expect summary(antenna.fetch()) == "2: C 2, X 3"
    _ = antenna.acknowledge([2, 3])
    expect summary(antenna.fetch()) == "3: D 4"

    id = sequence.text_at("id")
    expect states_of(admin, sequence) == "acknowledged, acknowledged, acknowledged"
    expect column(admin.get("/sequences/{id}"), "sequence_id") == "{id}, {id}, {id}"
    shown = admin.get("/commands/{single}")
    for field in ["sequence_id", "not_before", "expires_at"] {
      expect shown.json_at(field) == "null"
    }
  })
}

test "a sequence that has begun carries on if the clock is set back to before its time" {
  with_server(() => {
    admin = log_in("admin")
    var antenna = Antenna(admin)
    _ = admin.patch("/link", `{"window_size":1}`)
    _ = queue_sequence(admin, ["A", "B"], due_in: 0s)
    _ = queue(admin, "C")
    expect summary(antenna.fetch()) == "1: A 0"
    _ = antenna.acknowledge([0])
    move_clock(-1h)
    expect summary(antenna.fetch()) == "2: B 1"
  })
}

test "a sequence that isn't due holds nothing up, and is canceled with its operator's withdrawal" {
  with_server(() => {
    admin = log_in("admin")
    var antenna = Antenna(admin)
    _ = admin.patch("/link", `{"window_size":1}`)
    ann = new_operator(admin, "ann")
    first = queue_sequence(ann, ["A", "B", "C"])
    _ = queue(ann, "D")
    later = queue_sequence(ann, ["E"], due_in: 24h)
    expect summary(antenna.fetch()) == "1: A 0"
    expect cancel(ann, ids_in(first)[2]).status() == 200
    _ = antenna.acknowledge([0])
    expect summary(antenna.fetch()) == "2: D 1"
    _ = antenna.acknowledge([1])
    expect antenna.counters() == []

    expect admin.delete("/operators/ann@example.edu").status() == 204
    expect states_of(admin, later) == "canceled"
  })
}

fn with_time(field: Str, time: Str) -> Text {
  "\{\"commands\":[\{\"name\":\"A\"}],\"{field}\":{time}}"
}

test "a time needs its zone, and is shown in UTC" {
  field = each("not_before", "expires_at")
  with_server(() => {
    admin = log_in("admin")
    for bad in [
      `"2099-01-01T00:00:00"`,
      `"2099-01-01"`,
      `"2099-02-30T00:00:00Z"`,
      `"9999-12-31T23:59:59-01:00"`,
      `""`,
      "4070908800",
    ] {
      expect admin.post("/sequences", with_time(field, bad)).status() == 400
    }

    expect admin.get("/commands").int_at("commands.size") == 0
    for (given, shown) in [
      (`"2099-01-01T02:00:00+02:00"`, "2099-01-01T00:00:00.000Z"),
      (`"2099-01-01 02:00:00+02"`, "2099-01-01T00:00:00.000Z"),
      (`"9999-12-31T23:59:59.999999999Z"`, "9999-12-31T23:59:59.999999Z"),
      ("null", "null"),
    ] {
      expect column(admin.post("/sequences", with_time(field, given)), field) == shown
    }
  })
}

test "a sequence waits for its not_before just after the clock is set back" {
  with_server(() => {
    admin = log_in("admin")
    var antenna = Antenna(admin)
    _ = queue(admin, "A")
    expect summary(antenna.fetch()) == "1: A 0"
    _ = antenna.acknowledge([0])

    move_clock(-50s)
    not_before = machine_time() + 40s
    _ = queue_sequence(admin, ["BURN"], due_in: 40s)
    _ = queue(admin, "B")
    expect summary(antenna.fetch()) == "2: B 1"
    _ = antenna.acknowledge([1])

    wait(not_before - 1s - machine_time())
    expect antenna.counters() == []
    wait(2s)
    expect summary(antenna.fetch()) == "3: BURN 2"
  })
}

// The desk's clock waits out a step back of up to a minute, and follows a longer one.
table Step | by: Duration {
  slight   | -200ms
  small    | -3s
  longest  | -59s
  followed | -61s
  forward  | 20s
}

table Delay | length: Duration {
  moment    | 100ms
  seconds   | 2s
  long      | 40s
}

test "however the clock is stepped, a sequence begins in the first fetch at which it's due" (
  rounds: List<(Step, Delay, Delay?)>,
) {
  set_time_limit(120s)
  with_server(() => {
    admin = log_in("admin")
    var antenna = Antenna(admin), waiting = List<(Text, Moment)>()
    _ = admin.patch("/link", `{"window_size":256}`)
    for number, (step, delay, pause) in rounds {
      move_clock(step.by)
      sequence = queue_sequence(admin, ["{number}"], due_in: delay.length)
      not_before = time.parse(sequence.text_at("commands.0.not_before")) else panic("it's a time")
      waiting.push((ids_in(sequence)[0], not_before))
      if pause is some(it) { wait(it.length) }

      began = machine_time()
      batch = antenna.fetch()
      ended = machine_time()
      for (id, due) in waiting {
        expect if batch.contains(id) { due <= ended } else { due > began }
      }

      waiting.retain(((id, _)) => not batch.contains(id))
      _ = antenna.acknowledge(counters_in(batch))
    }
  })
}
