import server/scenarios { checkpoint, power_loss, run_command, send_sigterm, start }
import ./desk {
  Antenna, approve, log_in, mailed_code, new_operator, queue, queue_sequence, start_with_admin,
  states_of, summary, try_enrol, try_log_in, with_server,
}

with scenarios

test "a removed admin is shut out, and only their unsent commands are canceled" {
  with_server(() => {
    admin = log_in("admin")
    antenna = Antenna(admin)
    _ = admin.patch("/link", `{"window_size":1}`)
    ann = new_operator(admin, "ann")
    (_, unsent, others) = (queue(admin, "A"), queue(admin, "B"), queue(ann, "C"))
    not_due = queue_sequence(admin, ["D", "E"], due_in: 24h)
    expect summary(antenna.fetch_after(0)) == "1: A 0"

    first_start = checkpoint()
    start_with_admin("bo", removed: "Admin")
    expect first_start.was_logged("admin removed") and not first_start.was_logged("nobody")
    expect admin.get("/link").status() == 401 and try_log_in("admin").status() == 401
    expect try_log_in("bo").json_at("is_admin") == "true"
    expect ann.get("/commands/{unsent}").text_at("state") == "canceled"
    expect states_of(ann, not_due) == "canceled, canceled"
    expect ann.get("/commands/{others}").text_at("state") == "queued"

    batch = antenna.fetch_after(0)
    expect summary(batch) == "2: A 0 resent"
    expect batch.text_at("frames.0.operator") == "admin@example.edu"

    power_loss()
    second_start = checkpoint()
    start([])
    expect second_start.was_logged("warn: REMOVE_ADMIN")
    expect log_in("bo").get("/link").status() == 200 and admin.get("/link").status() == 401
  })
}

test "the desk doesn't start if it would be left with no admin" {
  with_server(() => {
    admin = log_in("admin")
    _ = new_operator(admin, "ann")
    id = queue(admin, "PING")
    send_sigterm()

    // An operator isn't made an admin by this.
    added = each("admin", "ann")
    refusal = run_command("ADMIN_EMAIL={added}@example.edu REMOVE_ADMIN=admin@example.edu")
    expect refusal.exit_code == 2 and refusal.stderr.contains("names the only admin")

    start([])
    expect admin.get("/commands/{id}").text_at("state") == "queued"
  })
}

test "an address that isn't an admin's gets a warning, and nobody is removed" {
  with_server(() => {
    ann = new_operator(log_in("admin"), "ann")
    id = queue(ann, "PING")
    since = checkpoint()
    start(["REMOVE_ADMIN={each("ann@example.edu", "eve@example.edu", "nonsense")}"])
    expect since.was_logged("warn: REMOVE_ADMIN")
    expect ann.get("/commands/{id}").text_at("state") == "queued"
    _ = queue(ann, "PING")
    expect try_log_in("admin").status() == 200
  })
}

test "only the case of ASCII letters is ignored, in the admin's address and in the setting" {
  with_server(() => {
    start_with_admin("Élise", removed: "élise")
    elise = log_in("Élise")
    id = queue(elise, "PING")
    start_with_admin("Bo", removed: "ÉLISE")
    expect elise.get("/link").status() == 401

    other_id = queue(log_in("Bo"), "PING")
    start_with_admin("admin", removed: "bO")
    expect try_log_in("Bo").status() == 401
    for canceled in [id, other_id] {
      expect log_in("admin").get("/commands/{canceled}").text_at("state") == "canceled"
    }
  })
}

test "a setting that's left over doesn't bring a removed admin back" {
  with_server(() => {
    admin = log_in("admin")
    start_with_admin("bo", removed: "admin")
    name = each("admin", "ADMIN")
    start_with_admin(name, removed: "eve")
    expect try_log_in(name).status() == 401 and admin.get("/link").status() == 401
  })
}

test "a removed admin's approval stays, and enrolling with it doesn't revive their account" {
  with_server(() => {
    admin = log_in("admin")
    approve(admin, "admin")
    start_with_admin("bo", removed: "admin")
    expect log_in("bo").get("/operators").text_at("operators.0.email") == "admin@example.edu"

    expect try_enrol("admin", mailed_code("admin")).status() == 201
    start([])
    expect try_log_in("admin").json_at("is_admin") == "false"
    expect admin.get("/link").status() == 401
  })
}
