import json
import tasks
import server/scenarios { checkpoint, power_loss, start }
import ./desk {
  Antenna, cancel, column, ids_in, is_conflict, log_in, new_operator, queue, queue_sequence,
  reset_link, states_of, summary, try_sequence, with_server,
}

with scenarios

test "any operator sees a sequence's commands in order, as they are now" {
  with_server(() => {
    admin = log_in("admin")
    var antenna = Antenna(admin)
    ann = new_operator(admin, "ann")
    body = `{"commands":[{"name":"SLEW","arguments":["10","20"]},{"name":"SHOOT"}]}`
    created = admin.post("/sequences", body)
    id = created.text_at("id")
    expect created.status() == 201 and column(created, "name") == "SLEW, SHOOT"
    expect created.json_at("commands.0.arguments") == `["10","20"]`
    expect column(created, "sequence_id") == "{id}, {id}"

    single = queue(ann, "PING")
    expect ann.get("/commands/{single}").json_at("sequence_id") == "null"
    expect ann.get("/sequences/{id}").body == created.body
    expect summary(antenna.fetch()) == "1: SLEW 0, SHOOT 1, PING 2"
    _ = antenna.acknowledge([0])

    power_loss()
    start([])
    expect column(ann.get("/sequences/{id}"), "state") == "acknowledged, sent"
    for unknown in ["unknown", single, "a".repeat(4_000)] {
      expect ann.get("/sequences/{unknown}").status() == 404
    }
  })
}

test "a bad sequence queues nothing, and the antenna's key queues none" {
  with_server(() => {
    admin = log_in("admin")
    expect try_sequence(admin, []).status() == 400
    expect try_sequence(admin, List.filled(101, "A")).status() == 400
    expect try_sequence(admin, ["A", "B", ""]).status() == 400
    expect admin.post("/sequences", "\{}").status() == 400
    expect try_sequence(Antenna(admin).client, ["A"]).status() == 401
    expect admin.get("/commands").int_at("commands.size") == 0
  })
}

test "a sequence that doesn't fit among the 1,000 queues nothing, and a retry queues no more" {
  set_time_limit(120s)
  with_server(() => {
    admin = log_in("admin")
    for _ in 0..9 { _ = queue_sequence(admin, List.filled(100, "OLD")) }
    _ = queue_sequence(admin, List.filled(50, "OLD"))
    refusal = try_sequence(admin, List.filled(51, "NEW"))
    expect refusal.status() == 409 and column(admin.get("/commands?limit=1"), "name") == "OLD"

    repeater = admin.with_header("idempotency-key", "k")
    replies = [0, 1].map(_ => try_sequence(repeater, List.filled(50, "NEW")))
    expect replies.all(reply => reply.status() == 201) and replies[0].body == replies[1].body
    expect admin.post("/commands", `{"name":"PING"}`).body == refusal.body
  })
}

test "sequences that are queued at the same time don't interleave" {
  with_server(() => {
    admin = log_in("admin")
    var antenna = Antenna(admin)
    ann = new_operator(admin, "ann")
    _ = simulate(
      only: [],
      () => tasks.all(
        () => queue_sequence(admin, ["A", "B"]),
        () => queue_sequence(ann, ["X", "Y"]),
      ),
    )

    expect summary(antenna.fetch()) is "1: A 0, B 1, X 2, Y 3" | "1: X 0, Y 1, A 2, B 3"
  })
}

test "whatever fails, a sequence is queued whole or not at all" {
  set_time_limit(5m)
  with_server(() => {
    admin = log_in("admin")
    repeater = admin.with_header("idempotency-key", "k")
    reply = simulate(() => try_sequence(repeater, ["A", "B", "C"]))
    names = column(admin.get("/commands"), "name")
    expect names == "C, B, A" or (names == "" and reply.end is not :status(201))

    expect try_sequence(repeater, ["A", "B", "C"]).status() == 201
    expect column(admin.get("/commands"), "name") == "C, B, A"
  })
}

test "canceling a queued command cancels the queued ones before and after it in its sequence" {
  with_server(() => {
    admin = log_in("admin")
    var antenna = Antenna(admin)
    _ = admin.patch("/link", `{"window_size":1}`)
    (ann, bo) = (new_operator(admin, "ann"), new_operator(admin, "bo"))
    sequence = queue_sequence(ann, ["A", "B", "C", "D"])
    [a, b, c, _] = ids_in(sequence) else panic("four")
    other = queue_sequence(ann, ["E", "F"])
    expect summary(antenna.fetch()) == "1: A 0"

    expect is_conflict(cancel(ann, a), "already_sent") and cancel(bo, c).status() == 403
    expect states_of(ann, sequence) == "sent, queued, queued, queued"
    reply = cancel(if each(false, true) { admin } else { ann }, c)
    expect reply.text_at("id") == c and reply.text_at("state") == "canceled"
    expect states_of(ann, sequence) == "sent, canceled, canceled, canceled"
    expect cancel(ann, b).status() == 200 and states_of(ann, other) == "queued, queued"

    _ = antenna.acknowledge([0])
    expect summary(antenna.fetch()) == "2: E 1"
  })
}

test "a reset cancels the rest of a sequence that has begun, even if it abandons nothing" {
  is_acknowledged = each(true, false)
  with_server(() => {
    admin = log_in("admin")
    var antenna = Antenna(admin)
    _ = admin.patch("/link", `{"window_size":2}`)
    [a, b, c, d] = ids_in(queue_sequence(admin, ["A", "B", "C", "D"])) else panic("four")
    _ = queue_sequence(admin, ["E", "F"])
    expect summary(antenna.fetch()) == "1: A 0, B 1"
    if is_acknowledged { _ = antenna.acknowledge([0, 1]) }

    power_loss()
    start([])
    since = checkpoint()
    reply = reset_link(admin, 7)
    expect reply.json_at("abandoned") == if is_acknowledged { "[]" } else { json.encode([a, b]) }
    expect reply.json_at("canceled") == json.encode([c, d])
    expect since.log_lines().filter_map(line => line.cut_text("command canceled ").1)
      == ["command={c}", "command={d}"]
    expect reset_link(admin, 7).json_at("canceled") == "[]"
    expect summary(antenna.fetch()) == "2: E 7, F 8"
  })
}
