// Tests of the whole server, which find each route by themselves.
import server/access_test { Customer }
import server/request_search
import server/scenarios { set_disk_fault }
import ./desk {
  Antenna, approve, cancel, log_in, mailed_code, new_operator, queue, queue_sequence, queue_urgent,
  try_enrol, with_server,
}

with scenarios

// The first counter can only be set before anything is sent. This one wraps at once.
fn with_wrapping_server(scene: fn()) {
  with_server(() => {
    expect log_in("admin").patch("/link", `{"first_counter":65535}`).status() == 200
    scene()
  })
}

// Before a pass, generated requests can still set the first counter.
type Stage = before_pass | during_pass

fn set_up_team(name: Str, stage: Stage) -> Customer {
  admin = log_in("admin")
  operator = new_operator(admin, name)
  for _ in 0..3 { _ = queue(operator, name) }
  _ = admin.patch("/link", `{"window_size":2}`)
  var antenna = Antenna(admin)
  if stage is :during_pass {
    _ = antenna.fetch()
    _ = antenna.acknowledge([65_535])
  }

  _ = cancel(operator, queue(operator, name))
  _ = queue_sequence(operator, [name, name, name], expires_in: 1m)
  _ = queue_sequence(operator, [name], due_in: 10s, expires_in: 1h)
  _ = queue_urgent(operator, name)
  leaver = new_operator(admin, "ex-{name}")
  _ = queue(leaver, name)
  _ = admin.delete("/operators/ex-{name}@example.edu")
  Customer {
    people: [operator, antenna.client],
    staff: [admin],
    staff_only: ["/operators/*", "/keys/*", "PATCH /link", "POST /link/reset"],
    refused: [
      (leaver, "/* except /enrol/* /login /healthz"),
      (operator, "/antenna/*"),
      (admin, "/antenna/*"),
      (antenna.client, "/* except /antenna/* /enrol/* /login /healthz"),
    ],
  }
}

// The team shares all of its data, so these test the roles, and that a stranger gets nothing.
test "before a pass, each route refuses those who may not use it" {
  set_time_limit(5m)
  access_test.run(with_wrapping_server, name => set_up_team(name, :before_pass), [:shared("/*")])
}

// This one notes that `first_counter` never worked, which is as it should be once a frame is sent.
test "during a pass, each route refuses those who may not use it" {
  set_time_limit(5m)
  access_test.run(with_wrapping_server, name => set_up_team(name, :during_pass), [:shared("/*")])
}

// A search can't read mail, and a code ends once it's used. So a newcomer tries to enrol while the
// disk is full, which shows the search a request that will work when it's sent again.
fn set_up_with_newcomer(name: Str, stage: Stage) -> Customer {
  approve(log_in("admin"), "new-{name}")
  code = mailed_code("new-{name}")
  set_disk_fault(:full)
  expect try_enrol("new-{name}", code).status() == 507
  set_disk_fault(:ok)
  set_up_team(name, stage)
}

// These send thousands of generated requests, and fail if one breaks a rule in rules.stet, causes
// a panic or gets a 500.
test "before a pass, no sequence of requests breaks a rule" (seed: request_search.Seed) {
  set_time_limit(120s)
  request_search.run(with_wrapping_server, seed, name => set_up_with_newcomer(name, :before_pass))
}

test "during a pass, no sequence of requests breaks a rule" (seed: request_search.Seed) {
  set_time_limit(120s)
  request_search.run(with_wrapping_server, seed, name => set_up_with_newcomer(name, :during_pass))
}

test "a bad setting stops the server before it touches its data" {
  bad = each("SMTP=", "SMTP=nonsense", "SMTP_LOGIN=nonsense", "MAIL_FROM=nonsense", "PORT=nonsense")
  settings = ["MAIL_FROM=desk@example.edu", "SMTP=127.0.0.1:587"]
  scenarios.run(main, autostart: false, settings: settings, () => {
    expect scenarios.run_command(bad).exit_code != 0
    expect scenarios.count_files_containing("") == 0
  })
}
