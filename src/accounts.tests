import server/scenarios { anonymous, as_user, checkpoint, consistently, wait }
import server/two_worlds
import ./desk {
  Antenna, approve, ask_for_code, log_in, mailed_code, new_operator, try_enrol, try_log_in,
  with_server,
}

with scenarios

test "an approved operator enrols with the mailed code, and queues a command" {
  with_server(() => {
    admin = log_in("admin")
    approve(admin, "Ann")
    expect admin.get("/operators").json_at("operators.0.is_enrolled") == "false"

    since = checkpoint()
    code = mailed_code("ANN")
    ann = as_user("ann").with_login(try_enrol("aNN", code))
    expect ann.post("/commands", `{"name":"PING"}`).text_at("operator") == "ann@example.edu"
    expect admin.get("/operators").json_at("operators.0.is_enrolled") == "true"
    expect since.places_reached(code) == [:mail("ann@example.edu")]
  })
}

test "an address that isn't approved is mailed nothing" {
  with_server(() => {
    since = checkpoint()
    ask_for_code("eve")
    _ = new_operator(log_in("admin"), "ann")
    expect consistently(20s, () => since.outgoing_calls("MAIL").size == 1)
    expect anonymous().post("/enrol/code", `{"email":"eve"}`).status() == 400
  })
}

test "only an admin can tell whether an address is approved, or has enrolled" {
  has_enrolled = each(false, true)
  two_worlds.run(with_server, worlds => {
    admin = log_in("admin")
    bo = new_operator(admin, "bo")
    _ = worlds.secretly(owner: admin, outsiders: [anonymous(), bo], () => {
      if has_enrolled { _ = new_operator(admin, "ann") } else { approve(admin, "ann") }
      admin.get("/operators")
    })

    // Go past the hourly limit on an address's mail, once Ann's own request no longer counts. One
    // that's over the limit is answered sooner, which would show in the times of later replies.
    wait(1h)
    for _ in 0..7 {
      _ = anonymous().post("/enrol/code", `{"email":"ann@example.edu"}`)
    }

    _ = try_enrol("ann", "aaaa-aaaa-aaaa")
    _ = anonymous().post("/login", `{"email":"ann@example.edu","password":"a wrong guess"}`)
    _ = bo.delete("/operators/ann@example.edu")
  })
}

test "a code works only for its own address, once, and for an hour" {
  with_server(() => {
    admin = log_in("admin")
    for name in ["ann", "bo"] { approve(admin, name) }
    (anns, bos) = (mailed_code("ann"), mailed_code("bo"))

    expect try_enrol("bo", anns).status() == 403 and try_enrol("bo", "").status() == 403
    expect try_enrol("ann", anns).status() == 201
    expect try_enrol("ann", anns).status() == 403

    wait(61m)
    expect try_enrol("bo", bos).status() == 403 and try_log_in("bo").status() == 401
  })
}

test "an address is mailed five codes at once, and a sixth request gets the usual reply" {
  with_server(() => {
    approve(log_in("admin"), "ann")
    since = checkpoint()
    for _ in 0..6 { ask_for_code("ann") }
    wait(1m)
    expect since.outgoing_calls("MAIL ann@example.edu").size == 5
  })
}

test "an operator logs out and in again" {
  with_server(() => {
    ann = new_operator(log_in("admin"), "ann")
    expect ann.post("/logout", "").status() == 204
    expect ann.get("/commands").status() == 401
    expect log_in("ann").get("/commands").status() == 200
  })
}

test "an account keeps 20 sessions, and a further login ends the least recently used" {
  with_server(() => {
    var sessions = List.filled_by(20, _ => log_in("admin"))
    wait(1s)
    expect sessions[0].get("/link").status() == 200

    sessions.push(log_in("admin"))
    for i, session in sessions {
      expect session.get("/link").status() == if i == 1 { 401 } else { 200 }
    }
  })
}

test "a session lasts 30 days, and the antenna's key outlasts it" {
  with_server(() => {
    admin = log_in("admin")
    antenna = Antenna(admin)
    wait(24h * 29)
    expect admin.get("/link").status() == 200
    wait(24h * 2)
    expect admin.get("/link").status() == 401 and antenna.fetch_after(0).status() == 200
  })
}
