// Whole passes through the server, with faults and races.
import tasks
import server/scenarios { Reply, move_clock, wait }
import ./desk {
  Antenna, cancel, counters_in, log_in, new_operator, queue, queue_sequence, queue_urgent,
  reset_link, states_of, summary, try_urgent, with_server,
}

// A spacecraft that fails the test if a frame reaches it ahead of its turn or under another
// counter.
data Spacecraft { received: List<Text> = [] }

fn Spacecraft.hear(edit self, batch: Reply) -> List<Int> {
  if batch.end is not :status(200) { return [] }
  for i, counter in counters_in(batch) {
    name = batch.text_at("frames.{i}.name")
    if counter == @received.size { @received.push(name) }
    expect @received.get(counter) == name
  }

  counters_in(batch)
}

test "whatever fails, each command arrives in order, and isn't sent once acknowledged"
    with scenarios {
  set_time_limit(5m)
  with_server(() => {
    admin = log_in("admin")
    _ = admin.patch("/link", `{"window_size":2}`)
    var antenna = Antenna(admin), spacecraft = Spacecraft {}, acknowledged = List<Int>()
    ids = ["A", "B", "C"].map(name => queue(admin, name))

    simulate(
      () => for _ in 0..2 {
        heard = spacecraft.hear(antenna.fetch())
        expect heard.all(counter => not acknowledged.has(counter))
        oldest = heard.first_items(1)
        if antenna.acknowledge(oldest).end is :status(200) { acknowledged.extend(oldest) }
      }
    )

    for _ in 0..2 {
      wait(30s)
      heard = spacecraft.hear(antenna.fetch())
      expect heard.all(counter => not acknowledged.has(counter))
      expect antenna.acknowledge(heard).status() == 200
      acknowledged.extend(heard)
    }

    expect spacecraft.received == ["A", "B", "C"]
    for id in ids {
      expect admin.get("/commands/{id}").text_at("state") == "acknowledged"
      expect admin.get("/commands/{id}/sends").json_at("sends.0.is_resend") == "false"
    }
  })
}

test "fetches at the same time share one window, and each begins at its start" with scenarios {
  with_server(() => {
    admin = log_in("admin")
    _ = admin.patch("/link", `{"window_size":2}`)
    antenna = Antenna(admin)
    ids = ["A", "B", "C"].map(name => queue(admin, name))
    batches = simulate(only: [], () => { tasks.map_index(3, _ => antenna.fetch_after(0)) })

    expect batches.all(batch => counters_in(batch) == [0, 1])
    expect admin.get("/commands/{ids[0]}/sends").int_at("sends.size") == 3
    expect admin.get("/commands/{ids[2]}").text_at("state") == "queued"
  })
}

test "a fetch and an acknowledgement during a reset each come wholly before it or after it"
    with scenarios {
  with_server(() => {
    admin = log_in("admin")
    antenna = Antenna(admin)
    first = queue(admin, "A")
    _ = antenna.fetch_after(0)
    second = queue(admin, "B")
    (batch, outcome, reset) = simulate(
      only: [],
      () => tasks.all(
        () => antenna.fetch_after(1),
        () => antenna.acknowledge([0]),
        () => reset_link(admin, 9),
      ),
    )

    expect summary(batch) is "2: B 1" | "2: B 9"
    is_abandoned = [outcome.json_at("applied") == "[]", summary(batch) == "2: B 1"]
    for i, id in [first, second] {
      expect reset.json_at("abandoned").contains(id) == is_abandoned[i]
      expect (admin.get("/commands/{id}").text_at("state") == "abandoned") == is_abandoned[i]
    }

    expect counters_in(antenna.fetch_after(0)) == if is_abandoned[1] { [] } else { [9] }
  })
}

test "whatever fails, nothing is sent between a halt and a reset" with scenarios {
  set_time_limit(5m)
  with_server(() => {
    admin = log_in("admin")
    antenna = Antenna(admin)
    _ = queue(admin, "A")
    refusal = simulate(() => antenna.fetch_after(5))
    expect refusal.end is not :status(200)

    // The machine repeats a fetch that got no answer.
    if refusal.end is not :status(409) { expect antenna.fetch_after(5).status() == 409 }
    expect antenna.fetch_after(0).status() == 409
    expect reset_link(admin, 3).status() == 200
    expect summary(antenna.fetch_after(5)) == "6: A 3"
  })
}

test "whatever fails, a sequence arrives unbroken, and nothing of it is sent after it has ended"
    with scenarios {
  set_time_limit(5m)
  with_server(() => {
    admin = log_in("admin")
    _ = admin.patch("/link", `{"window_size":1}`)
    var antenna = Antenna(admin), spacecraft = Spacecraft {}
    _ = queue_sequence(admin, ["X"], due_in: 10s)
    sequence = queue_sequence(admin, ["A", "B", "C", "D"], expires_in: 1h)
    _ = antenna.acknowledge(spacecraft.hear(antenna.fetch()))

    wait(10s)
    _ = simulate(() => antenna.acknowledge(spacecraft.hear(antenna.fetch())))
    wait(30s)  // If the acknowledgement was lost, B is now resent.
    _ = antenna.acknowledge(spacecraft.hear(antenna.fetch()))
    in_time = copy spacecraft.received
    expect in_time == ["A", "B"] or in_time == ["A", "B", "C"]

    move_clock(1h)
    simulate(() => _ = spacecraft.hear(antenna.fetch()))
    wait(1m)
    _ = spacecraft.hear(antenna.fetch())
    expect spacecraft.received == in_time + ["X"]
    expect states_of(admin, sequence).count("expired") == 4 - in_time.size
  })
}

test "a sequence that's canceled during a fetch loses just the commands that haven't gone out"
    with scenarios {
  with_server(() => {
    admin = log_in("admin")
    _ = admin.patch("/link", `{"window_size":2}`)
    antenna = Antenna(admin)
    sequence = queue_sequence(admin, ["A", "B", "C"])
    last = sequence.text_at("commands.2.id")
    (canceled, batch) =
      simulate(only: [], () => tasks.all(() => cancel(admin, last), () => antenna.fetch_after(0)))

    expect canceled.status() == 200
    expect (summary(batch), states_of(admin, sequence)) is ("0: ", "canceled, canceled, canceled")
      | ("1: A 0, B 1", "sent, sent, canceled")
  })
}

test "whatever fails, an urgent command loses no other, moves no counter and splits no sequence"
    with scenarios {
  set_time_limit(5m)
  with_server(() => {
    admin = log_in("admin")
    _ = admin.patch("/link", `{"window_size":2}`)
    var antenna = Antenna(admin), spacecraft = Spacecraft {}
    _ = queue_sequence(admin, ["A", "B", "C"])
    _ = queue(admin, "D")
    _ = queue_urgent(admin, "U")
    _ = antenna.acknowledge(spacecraft.hear(antenna.fetch()))

    repeater = admin.with_header("idempotency-key", "k")
    simulate(() => {
      _ = try_urgent(repeater, "V")
      _ = spacecraft.hear(antenna.fetch())
    })

    expect try_urgent(repeater, "V").status() == 201
    for _ in 0..2 {
      wait(90s)  // A step back of the clock delays a resend by up to a minute.
      expect antenna.acknowledge(spacecraft.hear(antenna.fetch())).status() == 200
    }

    expect spacecraft.received == ["U", "A", "B", "C", "V", "D"]
  })
}

test "urgent commands that are queued during a fetch go out in the order that they're listed"
    with scenarios {
  with_server(() => {
    admin = log_in("admin")
    _ = admin.patch("/link", `{"window_size":1}`)
    antenna = Antenna(admin)
    ann = new_operator(admin, "ann")
    for name in ["A", "B"] { _ = queue(admin, name) }
    (_, _, first) = simulate(
      only: [],
      () => tasks.all(
        () => queue_urgent(admin, "U"),
        () => queue_urgent(ann, "V"),
        () => antenna.fetch_after(0),
      ),
    )

    listed = admin.get("/commands")
    (older, newer) = (listed.text_at("commands.1.name"), listed.text_at("commands.0.name"))
    _ = admin.patch("/link", `{"window_size":4}`)
    batches = [summary(first), summary(antenna.fetch_after(1))]
    expect batches == ["1: A 0", "2: {older} 1, {newer} 2, B 3"]
      or batches == ["1: {older} 0", "2: {newer} 1, A 2, B 3"]
  })
}
