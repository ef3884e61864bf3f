// What the desk does once it has been restored from a backup, and knows less than the antenna.
import server/scenarios { TestClient, checkpoint, power_loss, start, wait }
import ./desk {
  Antenna, back_up, cancel, counters_in, is_conflict, log_in, logged, queue, reset_link, restore,
  summary, with_server,
}

with scenarios

test "a restored desk doesn't repeat a command that was acknowledged after the backup" {
  with_server(() => {
    admin = log_in("admin")
    var antenna = Antenna(admin)
    id = queue(admin, "DEPLOY")
    backup = back_up()
    expect antenna.counters() == [0] and antenna.last_batch == 1
    expect antenna.acknowledge([0]).json_at("applied") == "[0]"

    restore(backup)
    since = checkpoint()
    expect is_conflict(antenna.fetch(), "halted") and is_conflict(antenna.fetch_after(0), "halted")
    power_loss()
    start([])
    expect is_conflict(antenna.fetch_after(0), "halted")
      and admin.get("/link").json_at("is_halted") == "true"
    expect logged(since, "link halted") == ["last_batch=1 desk_batch=0"]
    expect admin.get("/commands/{id}").text_at("state") == "queued"
    expect admin.get("/commands/{id}/sends").int_at("sends.size") == 0

    expect cancel(admin, id).status() == 200
    next = queue(admin, "B")
    link =
      `"window_size":8,"resend_after_seconds":30,"next_counter":1,"unacknowledged":[],"stale":[]`
    expect reset_link(admin, 1).body
      == "\{{link},\"is_halted\":false,\"abandoned\":[],\"canceled\":[]}"
    expect summary(antenna.fetch_after(1)) == "2: B 1"
    expect summary(antenna.fetch_after(1)) == "3: B 1 resent"

    expect is_conflict(antenna.fetch_after(4), "halted")
    expect antenna.acknowledge([1]).json_at("applied") == "[1]"
    expect admin.get("/commands/{next}").text_at("state") == "acknowledged"
  })
}

test "a fetch that's over a billion batches ahead is refused, and changes nothing" {
  with_server(() => {
    admin = log_in("admin")
    var antenna = Antenna(admin)
    _ = queue(admin, "PING")
    expect antenna.counters() == [0] and antenna.last_batch == 1

    too_high = each(1_000_000_002, Int.max_value())
    expect antenna.fetch_after(too_high).status() == 400
    expect admin.get("/link").json_at("is_halted") == "false"
    expect counters_in(antenna.fetch_after(Int.min_value())) == [0]

    expect is_conflict(antenna.fetch_after(1_000_000_002), "halted")
    expect antenna.fetch_after(Int.max_value()).status() == 400
  })
}

test "a reset raises the batch number to the highest that was refused as halted" {
  with_server(() => {
    admin = log_in("admin")
    antenna = Antenna(admin)
    expect antenna.fetch_after(1_000_000_001).status() == 400
    expect admin.get("/link").json_at("is_halted") == "false"
    for batch in [5, 1_000_000_000, 7] {
      expect is_conflict(antenna.fetch_after(batch), "halted")
      expect antenna.fetch_after(1_000_000_001).status() == 400
    }

    power_loss()
    start([])
    expect reset_link(admin, 0).status() == 200
    expect admin.patch("/link", `{"first_counter":9}`).status() == 409
    _ = queue(admin, "A")
    expect summary(antenna.fetch_after(7)) == "1000000001: A 0"
  })
}

test "the other routes work while the link is halted" {
  with_server(() => {
    admin = log_in("admin")
    var antenna = Antenna(admin)
    _ = queue(admin, "SENT")
    expect antenna.counters() == [0] and is_conflict(antenna.fetch_after(2), "halted")

    expect antenna.acknowledge([0]).json_at("applied") == "[0]"
    expect cancel(admin, queue(admin, "PING")).status() == 200
    expect admin.patch("/link", `{"window_size":2}`).json_at("is_halted") == "true"
    expect is_conflict(antenna.fetch(), "halted")
  })
}

// `fetch_unsure` is a fetch by a machine that doesn't know its last batch.
type Step = add | fetch | fetch_unsure | lose_reply | acknowledge | pause | restart

// `desk_batch` is the batch number in the desk's latest reply, as far as its data goes back.
data Pass { antenna: Antenna, heard: List<Int> = [], desk_batch: Int = 0, is_behind: Bool = false }

fn Pass.play(edit self, admin: TestClient, steps: [Step]) {
  for step in steps {
    match step {
      :add => _ = queue(admin, "PING")
      :fetch | :fetch_unsure | :lose_reply => {
        var machine = copy @antenna
        if step is :fetch_unsure { machine.last_batch = 0 }
        if machine.last_batch > @desk_batch { @is_behind = true }

        since = checkpoint()
        reply = machine.fetch()
        expect reply.status() == if @is_behind { 409 } else { 200 }
        if @is_behind {
          expect not since.was_logged("info: frame")
          continue
        }

        @desk_batch = machine.last_batch
        if step is not :lose_reply {
          @antenna = machine
          @heard = counters_in(reply)
        }
      }
      :acknowledge => expect @antenna.acknowledge(@heard).status() == 200
      :pause => wait(30s)
      :restart => {
        power_loss()
        start([])
      }
    }
  }
}

test "a desk sends nothing once it's shown to be behind, and until then refuses no fetch" (
  kept: List<Step>,
  forgotten: List<Step>,
  later: List<Step>,
) {
  set_time_limit(120s)
  with_server(() => {
    admin = log_in("admin")
    var pass = Pass { antenna: Antenna(admin) }
    pass.play(admin, kept)
    (backup, backup_batch) = (back_up(), pass.desk_batch)
    pass.play(admin, [Step.add, :fetch] + forgotten)

    restore(backup)
    pass.desk_batch = backup_batch
    pass.play(admin, later + [Step.add, :fetch, :fetch_unsure])
  })
}
