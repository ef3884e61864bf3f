import server/scenarios {
  Checkpoint, TestClient, checkpoint, kill, move_clock, power_loss, start, wait,
}
import ./desk {
  Antenna, cancel, column, fill_queue, ids_in, is_conflict, log_in, logged, names_in_state,
  new_operator, queue, queue_sequence, reset_link, start_with_admin, states_of, summary,
  try_sequence, with_server,
}

with scenarios

fn lines_for(ids: [Text], operator: Str) -> List<Text> {
  ids.map(id => "command={id} operator=\"{operator}@example.edu\"")
}

test "queued commands expire with no fetch, and take no counter" {
  with_server(() => {
    admin = log_in("admin")
    var antenna = Antenna(admin)
    ann = new_operator(admin, "ann")
    since = checkpoint()
    sequence = queue_sequence(ann, ["A", "B"], expires_in: 2s + each(0s, 1us, 999us))
    ids = ids_in(sequence)
    _ = queue(ann, "C")
    wait(1.5s)
    expect states_of(ann, sequence) == "queued, queued"

    wait(2.5s)
    expired = admin.get("/commands?state=expired")
    expect column(expired, "name") == "B, A" and column(expired, "counter") == "null, null"
    expect ids.all(id => admin.get("/commands/{id}/sends").int_at("sends.size") == 0)
    expect names_in_state(admin, "queued") == "C"
    expect is_conflict(cancel(ann, ids[0]), "expired")
    expect cancel(new_operator(admin, "bo"), ids[0]).status() == 403

    power_loss()
    start([])
    expect summary(antenna.fetch()) == "1: C 0"
    expect logged(since, "command expired") == lines_for(ids, "ann")
      and not since.was_logged("error:")
  })
}

test "commands expire while the desk is down, and a clock that's set back doesn't revive them" {
  with_server(() => {
    admin = log_in("admin")
    var antenna = Antenna(admin)
    sequence = queue_sequence(admin, ["A", "B"], expires_in: 1h)
    kill()
    wait(2h)
    start([])
    wait(2s)
    move_clock(-2h)
    expect antenna.counters() == [] and states_of(admin, sequence) == "expired, expired"
  })
}

test "expires_at has to be later than now and than not_before" {
  with_server(() => {
    admin = log_in("admin")
    for past in [-1h, 0s] {
      expect try_sequence(admin, ["A"], expires_in: past).status() == 400
    }

    for end in [1m, 1h] { expect try_sequence(admin, ["A"], 1h, end).status() == 400 }
    expect admin.get("/commands").int_at("commands.size") == 0
    expect try_sequence(admin, ["A"], 1h, 1h + 1ms).status() == 201
    expect try_sequence(admin, ["A"], -1h, 1s).status() == 201
  })
}

test "a retry gets the first reply, even after expires_at" {
  with_server(() => {
    repeater = log_in("admin").with_header("idempotency-key", "k")
    body = `{"commands":[{"name":"A"}],"expires_at":"2027-03-01T09:10:00Z"}`
    first = repeater.post("/sequences", body)
    wait(1h)
    expect first.status() == 201 and repeater.post("/sequences", body).body == first.body
  })
}

// Moves the clock on by an hour, which the job takes a moment to notice.
fn outrun_job(operator: TestClient) {
  wait(100ms)
  move_clock(1h)
  expect names_in_state(operator, "expired") == ""
}

type Action = cancel | fetch | reset | withdraw

test "a command counts as expired even before the job has got to it" {
  action = each(Action.all)
  with_server(() => {
    admin = log_in("admin")
    var antenna = Antenna(admin)
    _ = admin.patch("/link", `{"window_size":1}`)
    ann = new_operator(admin, "ann")
    begun = queue_sequence(ann, ["A", "B", "C"], expires_in: 30m)
    waiting = queue_sequence(ann, ["D"], expires_in: 30m)
    _ = queue(admin, "E")
    expect summary(antenna.fetch()) == "1: A 0"
    _ = antenna.acknowledge([0])

    since = checkpoint()
    outrun_job(admin)
    match action {
      :cancel => expect is_conflict(cancel(ann, ids_in(begun)[1]), "expired")
      :fetch => {
        expect summary(antenna.fetch()) == "2: E 1"

        // B and C have lost their place, so they mustn't come back if the clock does.
        expect states_of(admin, begun) == "acknowledged, expired, expired"
      }
      :reset => expect reset_link(admin, 9).json_at("canceled") == "[]"
      :withdraw => expect admin.delete("/operators/ann@example.edu").status() == 204
    }

    wait(2s)
    expect names_in_state(admin, "expired") == "D, C, B"
    expect logged(since, "command expired")
      == lines_for(ids_in(begun)[1..] + ids_in(waiting), "ann")
  })
}

test "a removed admin's commands that ended while the desk was down are expired, not canceled" {
  with_server(() => {
    sequence = queue_sequence(log_in("admin"), ["A"], expires_in: 1h)
    kill()
    wait(2h)
    since = checkpoint()
    start_with_admin("bo", removed: "admin")
    expect states_of(log_in("bo"), sequence) == "expired"
    expect logged(since, "command expired") == lines_for(ids_in(sequence), "admin")
  })
}

test "commands stop counting toward the 1,000 at their expires_at" {
  set_time_limit(120s)
  with_server(() => {
    admin = log_in("admin")
    for _ in 0..2 { _ = queue_sequence(admin, ["A", "B"], expires_in: 30m) }
    fill_queue(admin, 996)
    expect try_sequence(admin, ["D"]).status() == 409

    outrun_job(admin)
    expect try_sequence(admin, ["D", "E", "F"]).status() == 201
    expect try_sequence(admin, ["G", "H"]).status() == 409
    expect admin.post("/commands", `{"name":"G"}`).status() == 201
  })
}
