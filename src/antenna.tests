import server/scenarios { checkpoint, kill, move_clock, power_loss, set_disk_fault, start, wait }
import ./desk { Antenna, counters_in, log_in, logged, new_key, new_operator, queue, with_server }

with scenarios

test "commands go out in the order that they were queued, as far as the window allows" {
  with_server(() => {
    admin = log_in("admin")
    var antenna = Antenna(admin)
    expect antenna.counters() == []

    id = admin.post("/commands", `{"name":"SET_MODE","arguments":["safe"]}`).text_at("id")
    rest = List.filled_by(9, i => queue(admin, "PING_{i}"))
    batch = antenna.fetch()
    expect batch.int_at("frames.size") == 8
    expect batch.text_at("frames.0.name") == "SET_MODE"
    expect batch.json_at("frames.0.arguments") == `["safe"]`
    for i in 1..8 {
      expect batch.int_at("frames.{i}.counter") == i
      expect batch.text_at("frames.{i}.command_id") == rest[i - 1]
    }

    expect antenna.counters() == []
    shown = admin.get("/commands/{id}")
    expect shown.text_at("state") == "sent" and shown.int_at("counter") == 0
    expect admin.get("/commands/{rest[7]}").text_at("state") == "queued"
  })
}

test "overdue frames are resent after a power failure, and each send is logged" {
  with_server(() => {
    admin = log_in("admin")
    var antenna = Antenna(admin)
    id = queue(new_operator(admin, "ann"), "PING")
    since = checkpoint()
    expect antenna.counters() == [0]
    fields = "operator=\"ann@example.edu\" command=\"{id}\" counter=0"
    expect since.was_logged("frame sent {fields}") and not since.was_logged("frame resent")

    power_loss()
    start([])
    _ = queue(admin, "PING")
    wait(30s)
    expect antenna.counters() == [0, 1]
    expect since.was_logged("frame resent {fields}")
  })
}

test "after a lost reply, its frames go out again ahead of the new ones" {
  with_server(() => {
    admin = log_in("admin")
    var antenna = Antenna(admin)
    _ = queue(admin, "FIRST")
    expect antenna.fetch_after(0).int_at("frames.size") == 1
    _ = queue(admin, "SECOND")
    expect antenna.counters() == [0, 1] and antenna.counters() == []
  })
}

test "any number of lost replies in a row are noticed" {
  with_server(() => {
    admin = log_in("admin")
    antenna = Antenna(admin)
    for lost in 0..5 {
      _ = queue(admin, "PING")
      batch = antenna.fetch_after(0)
      expect counters_in(batch) == List.filled_by(lost + 1, counter => counter)
    }
  })
}

test "only a live key fetches frames, and it can do nothing else" {
  with_server(() => {
    admin = log_in("admin")
    key = new_key(admin, "mast")
    antenna = Antenna { client: desk.key_client(key) }
    expect Antenna { client: admin }.fetch_after(0).status() == 401
    expect antenna.client.post("/commands", `{"name":"PING"}`).status() == 401
    expect antenna.fetch_after(0).status() == 200

    _ = admin.delete("/keys/{key.text_at("id")}")
    expect antenna.fetch_after(0).status() == 401
  })
}

test "an acknowledgement applies once, and only to its own frame inside the window" {
  with_server(() => {
    admin = log_in("admin")
    var antenna = Antenna(admin)
    ids = List.filled_by(10, _ => queue(admin, "PING"))
    expect antenna.acknowledge([0]).body == `{"applied":[],"ignored":[0]}`
    expect antenna.counters().size == 8

    expect antenna.acknowledge([1, 1, 8, 65_535]).body == `{"applied":[1],"ignored":[1,8,65535]}`
    expect admin.get("/commands/{ids[0]}").text_at("state") == "sent"
    expect admin.get("/commands/{ids[1]}").text_at("state") == "acknowledged"
    expect antenna.counters() == []

    // 65536 isn't another way to write 0.
    expect antenna.acknowledge([each(-1, 65_536)]).status() == 400
    expect antenna.acknowledge([0]).json_at("applied") == "[0]"
    expect antenna.counters() == [8, 9]
  })
}

test "an acknowledged frame isn't sent again, even to a fetch that repeats its idempotency key" {
  with_server(() => {
    admin = log_in("admin")
    var antenna = Antenna(admin)
    repeater = Antenna { client: antenna.client.with_header("idempotency-key", "k") }
    for _ in 0..3 { _ = queue(admin, "PING") }
    expect counters_in(repeater.fetch_after(0)) == [0, 1, 2]
    expect antenna.acknowledge([1]).status() == 200
    expect counters_in(repeater.fetch_after(0)) == [0, 2]

    power_loss()
    start([])
    wait(1m)
    expect antenna.counters() == [0, 2]
  })
}

test "a clock that's set back neither reorders the queue nor stalls the resends" {
  with_server(() => {
    admin = log_in("admin")
    var antenna = Antenna(admin)
    _ = queue(admin, "A")
    expect antenna.counters() == [0]
    _ = queue(admin, "B")

    kill()
    move_clock(-1h)
    start([])
    _ = queue(admin, "C")
    batch = antenna.fetch()
    expect [0, 1, 2].map(i => batch.text_at("frames.{i}.name")) == ["A", "B", "C"]
  })
}

test "the log has one line for each frame, with its own operator, counter and batch" {
  with_server(() => {
    admin = log_in("admin")
    var antenna = Antenna(admin)
    ann = new_operator(admin, "ann")
    since = checkpoint()
    first = queue(admin, "A")
    _ = antenna.fetch()
    second = queue(ann, "B")
    wait(30s)
    for _ in 0..2 { _ = antenna.fetch() }

    expect logged(since, "info: frame") == [
      "sent operator=\"admin@example.edu\" command=\"{first}\" counter=0 batch=1",
      "resent operator=\"admin@example.edu\" command=\"{first}\" counter=0 batch=2",
      "sent operator=\"ann@example.edu\" command=\"{second}\" counter=1 batch=2",
    ]
  })
}

test "a fetch that can't be saved sends nothing, and uses up no counter" {
  with_server(() => {
    admin = log_in("admin")
    var antenna = Antenna(admin)
    id = queue(admin, "PING")
    since = checkpoint()
    set_disk_fault(:full)
    expect antenna.fetch().status() == 507 and not since.was_logged("frame sent")
    set_disk_fault(:ok)

    expect admin.get("/commands/{id}").text_at("state") == "queued"
    expect antenna.counters() == [0]
  })
}
