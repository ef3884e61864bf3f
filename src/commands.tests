import json
import tasks
import server/scenarios { anonymous, power_loss, start, wait }
import ./desk {
  Antenna, column, log_in, names_in_state, new_operator, queue, queue_sequence, reset_link,
  with_server,
}

with scenarios

test "a queued command has its arguments and its operator" {
  with_server(() => {
    reply = log_in("admin").post("/commands", `{"name":"SET_MODE","arguments":["safe","3"]}`)
    expect reply.status() == 201
    expect reply.text_at("name") == "SET_MODE" and reply.json_at("arguments") == `["safe","3"]`
    expect reply.text_at("operator") == "admin@example.edu" and reply.text_at("state") == "queued"
  })
}

test "a stranger's command and a malformed one are refused" {
  with_server(() => {
    expect anonymous().post("/commands", `{"name":"PING"}`).status() == 401

    admin = log_in("admin")
    for body in [`{}`, `{"name":""}`, `{"name":"A","arguments":[1]}`, `{"name":"A","args":[]}`] {
      expect admin.post("/commands", body).status() == 400
    }
  })
}

test "commands are listed newest first, a page at a time" {
  with_server(() => {
    admin = log_in("admin")
    for name in ["A", "B", "C"] { _ = queue(admin, name) }

    first = admin.get("/commands?limit=2")
    expect first.text_at("commands.0.name") == "C" and first.text_at("commands.1.name") == "B"
    last = admin.get("/commands?limit=2&from={first.text_at("next")}")
    expect last.int_at("commands.size") == 1 and last.text_at("commands.0.name") == "A"
    expect last.json_at("next") == "null"
    expect admin.get("/commands/unknown").status() == 404
  })
}

test "a page has 50 commands, unless it's given a limit from 1 to 200" {
  with_server(() => {
    admin = log_in("admin")
    names = List.filled_by(51, i => "C{i + 1}")
    _ = queue_sequence(admin, names)

    first = admin.get("/commands")
    expect column(first, "name") == names[1..].reversed().join(", ")
    last = admin.get("/commands?from={first.text_at("next")}")
    expect column(last, "name") == "C1" and last.json_at("next") == "null"
    for (limit, status) in [(0, 400), (201, 400), (200, 200)] {
      expect admin.get("/commands?limit={limit}").status() == status
    }
  })
}

test "commands are listed by the state that they're now in" {
  with_server(() => {
    admin = log_in("admin")
    var antenna = Antenna(admin)
    _ = admin.patch("/link", `{"window_size":2}`)
    ids = ["A", "B", "C", "D", "E", "F", "G", "H"].map(name => queue(admin, name))
    _ = antenna.fetch()
    _ = antenna.acknowledge([0])
    _ = reset_link(admin, 2)
    _ = antenna.fetch()
    _ = desk.cancel(admin, ids[5])

    states = ["acknowledged", "abandoned", "sent", "canceled", "queued"]
    expect states.map(state => names_in_state(admin, state)) == ["A", "B", "D, C", "F", "H, G, E"]

    first = admin.get("/commands?state=queued&limit=2")
    last = admin.get("/commands?state=queued&limit=2&from={first.text_at("next")}")
    expect column(first, "name") == "H, G" and column(last, "name") == "E"
    expect last.json_at("next") == "null"

    for unknown in ["lost", "Queued", ""] {
      expect admin.get("/commands?state={unknown}").status() == 400
    }
  })
}

test "a command is queued once for each idempotency key, and survives a power failure" {
  with_server(() => {
    admin = log_in("admin")
    ids = [0, 1].map(_ => queue(admin.with_header("idempotency-key", "k"), "PING"))
    expect ids[0] == ids[1]

    power_loss()
    start([])
    expect admin.get("/commands").int_at("commands.size") == 1
    expect admin.get("/commands/{ids[0]}").text_at("name") == "PING"
  })
}

test "an idempotency key lasts 24 hours, and a repeat after that is queued again" {
  (early, late) = each((23h, 25h), (24h - 1m, 24h + 1m))
  with_server(() => {
    admin = log_in("admin")
    repeater = admin.with_header("idempotency-key", "k")
    id = queue(repeater, "DEPLOY")
    wait(early)
    expect queue(repeater, "DEPLOY") == id
    wait(late - early)
    expect queue(repeater, "DEPLOY") != id
    expect names_in_state(admin, "queued") == "DEPLOY, DEPLOY"
  })
}

test "a command's send and resends are on record, with who queued it" {
  with_server(() => {
    admin = log_in("admin")
    var antenna = Antenna(admin)
    _ = queue(admin, "OTHER")
    id = queue(new_operator(admin, "ann"), "PING")
    expect admin.get("/commands/{id}/sends").int_at("sends.size") == 0
    for _ in 0..3 {
      expect antenna.counters() == [0, 1]
      wait(30s)
    }

    power_loss()
    start([])
    record = admin.get("/commands/{id}/sends")
    expect record.int_at("sends.size") == 3
    for i in 0..3 {
      expect record.int_at("sends.{i}.batch") == i + 1 and record.int_at("sends.{i}.counter") == 1
      expect record.text_at("sends.{i}.operator") == "ann@example.edu"
      expect record.json_at("sends.{i}.is_resend") == "{i > 0}"
    }

    expect admin.get("/commands/unknown/sends").status() == 404
  })
}

test "its operator or an admin cancels a command, which leaves no gap in the counters" {
  with_server(() => {
    admin = log_in("admin")
    var antenna = Antenna(admin)
    (ann, bo) = (new_operator(admin, "ann"), new_operator(admin, "bo"))
    ids = List.filled_by(4, _ => queue(ann, "PING"))
    expect desk.cancel(bo, ids[0]).status() == 403
    expect desk.cancel(ann, ids[1]).text_at("state") == "canceled"
    expect desk.cancel(admin, ids[2]).text_at("state") == "canceled"

    expect antenna.counters() == [0, 1]
    expect ann.get("/commands/{ids[3]}").int_at("counter") == 1
    expect desk.cancel(ann, ids[0]).status() == 409
  })
}

test "a command that's canceled during a fetch is either canceled or sent, never both" {
  with_server(() => {
    admin = log_in("admin")
    antenna = Antenna(admin)
    id = queue(admin, "PING")
    (canceled, batch) = simulate(
      only: [],
      () => tasks.all(() => desk.cancel(admin, id), () => antenna.fetch_after(0)),
    )

    expect (canceled.status(), batch.int_at("frames.size")) is (200, 0) | (409, 1)
  })
}

test "an operator has at most 1,000 commands waiting" {
  set_time_limit(120s)
  with_server(() => {
    admin = log_in("admin")
    for _ in 0..1_000 { _ = queue(admin, "PING") }
    expect admin.post("/commands", `{"name":"PING"}`).status() == 409
    expect new_operator(admin, "ann").post("/commands", `{"name":"PING"}`).status() == 201

    var antenna = Antenna(admin)
    _ = antenna.fetch()
    expect admin.post("/commands", `{"name":"PING"}`).status() == 201
  })
}

test "a command shows when it was queued, each time that it went out, and when it was acknowledged" {
  with_server(() => {
    admin = log_in("admin")
    var antenna = Antenna(admin)
    id = queue(admin, "PING")
    for _ in 0..2 {
      wait(10m)
      expect antenna.counters() == [0]
    }

    wait(10m)
    _ = antenna.acknowledge([0])
    shown = admin.get("/commands/{id}")
    expect shown.int_at("counter") == 0
    expect shown.is_time_near("queued_at", -30m) and shown.is_time_near("acknowledged_at", 0s)

    first = admin.get("/commands/{id}/sends?limit=1")
    expect first.is_time_near("sends.0.sent_at", -20m)
    last = admin.get("/commands/{id}/sends?limit=1&from={first.text_at("next")}")
    expect last.is_time_near("sends.0.sent_at", -10m) and last.json_at("next") == "null"
  })
}

fn command_of_size(name: Size, arguments: Size, argument: Size) -> Text {
  json.object()
    .put("name", "N".repeat(name))
    .put("arguments", List.filled(arguments, "a".repeat(argument)))
    .finish()
}

test "a command may be as large as its limits, and no larger" {
  with_server(() => {
    admin = log_in("admin")
    expect admin.post("/commands", command_of_size(100, 32, 1_024)).status() == 201
    expect admin.post("/commands", command_of_size(101, 1, 1)).status() == 400
    expect admin.post("/commands", command_of_size(1, 33, 1)).status() == 400
    expect admin.post("/commands", command_of_size(1, 1, 1_025)).status() == 400
  })
}
