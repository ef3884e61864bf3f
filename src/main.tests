// Tests of the whole server, which find each route by themselves.
import server/access_test { Customer }
import server/request_search
import server/scenarios
import ./desk { Antenna, log_in, new_operator, queue, with_server }

with scenarios

// The first counter can only be set before anything is sent. This one wraps at once.
fn with_wrapping_server(scene: fn()) {
  with_server(() => {
    expect log_in("admin").patch("/link", `{"first_counter":65535}`).status() == 200
    scene()
  })
}

fn set_up_team(name: Str) -> Customer {
  admin = log_in("admin")
  operator = new_operator(admin, name)
  for _ in 0..3 { _ = queue(operator, name) }
  _ = admin.patch("/link", `{"window_size":2}`)
  var antenna = Antenna(admin)
  _ = antenna.fetch()
  _ = antenna.acknowledge([65_535])
  _ = operator.post("/commands/{queue(operator, name)}/cancel", "")
  leaver = new_operator(admin, "ex-{name}")
  _ = queue(leaver, name)
  _ = admin.delete("/operators/ex-{name}@example.edu")
  Customer {
    people: [operator, antenna.client],
    staff: [admin],
    staff_only: ["/operators/*", "/keys/*", "PATCH /link"],
    refused: [
      (leaver, "/* except /enrol/* /login /healthz"),
      (operator, "/antenna/*"),
      (admin, "/antenna/*"),
      (antenna.client, "/* except /antenna/* /enrol/* /login /healthz"),
    ],
  }
}

// The team shares all of its data, so this tests the roles, and that a stranger gets nothing.
test "each route refuses those who may not use it" {
  set_time_limit(5m)
  access_test.run(with_wrapping_server, set_up_team, [:shared("/*")])
}

// This sends thousands of generated requests, and fails if one breaks a rule in state.stet, causes
// a panic or gets a 500.
test "no sequence of requests breaks a rule" (seed: request_search.Seed) {
  set_time_limit(120s)
  request_search.run(with_wrapping_server, seed, set_up_team)
}
