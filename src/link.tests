import server/scenarios { power_loss, start, wait }
import ./desk { Antenna, log_in, queue, with_server }

with scenarios

test "the admin's settings outlast a restart, and counters wrap from the first one" {
  with_server(() => {
    admin = log_in("admin")
    var antenna = Antenna(admin)
    _ = admin.patch("/link", `{"window_size":3,"resend_after_seconds":5}`)
    expect admin.patch("/link", `{"first_counter":65534}`).status() == 200
    power_loss()
    start([])

    for _ in 0..5 { _ = queue(admin, "PING") }
    expect antenna.counters() == [65_534, 65_535, 0]
    expect antenna.acknowledge([65_533, 65_534, 0, 1]).json_at("applied") == "[65534,0]"
    wait(5s)
    expect antenna.counters() == [65_535, 1]
    expect admin.get("/link").body
      == `{"window_size":3,"resend_after_seconds":5,"next_counter":2,"unacknowledged":[65535,1],"is_halted":false}`
  })
}

test "the window can't shrink past its frames, and the counters can't be restarted" {
  with_server(() => {
    admin = log_in("admin")
    var antenna = Antenna(admin)
    for _ in 0..3 { _ = queue(admin, "PING") }
    expect antenna.counters() == [0, 1, 2]
    _ = antenna.acknowledge([1])
    expect admin.patch("/link", `{"window_size":2}`).status() == 409
    expect admin.patch("/link", `{"window_size":3}`).status() == 200

    _ = antenna.acknowledge([0, 2])
    expect admin.patch("/link", `{"first_counter":0}`).status() == 409
    for body in [`{"window_size":0}`, `{"window_size":257}`, `{"resend_after_seconds":0}`] {
      expect admin.patch("/link", body).status() == 400
    }

    expect admin.patch("/link", `{"resend_after_seconds":86400}`).status() == 200
    expect admin.patch("/link", `{"resend_after_seconds":86401}`).status() == 400
  })
}
