// Changing an admin's password, by a restart with another ADMIN_PASSWORD.
import server/scenarios {
  TestClient, as_user, checkpoint, power_loss, run_command, send_sigterm, start,
}
import ./desk {
  Antenna, back_up, log_in, logged, new_operator, queue, restore, start_with_admin, summary,
  try_log_in, with_server,
}

with scenarios

const new_password = "a brand new password"

test "a new password ends the old one and its sessions, and the rest stays" {
  with_server(() => {
    since = checkpoint()
    admin = log_in("admin")
    var antenna = Antenna(admin)
    ann = new_operator(admin, "ann")
    _ = queue(admin, "A")
    for unchanged in ["admin's password", ""] {
      start_with_admin("admin", unchanged)
      expect admin.get("/link").status() == 200
    }

    start_with_admin("Admin", new_password)
    expect admin.get("/link").status() == 401 and try_log_in("admin").status() == 401
    renewed = as_user("admin").with_login(try_log_in("admin", new_password))
    expect summary(antenna.fetch()) == "1: A 0"
    _ = queue(ann, "B")

    start([])
    expect renewed.get("/operators").text_at("operators.0.email") == "ann@example.edu"
    expect logged(since, "admin password set") == [`, and sessions ended admin="admin@example.edu"`]
    for password in ["admin's password", new_password] {
      expect since.places_reached(password) == []
    }
  })
}

test "a password that a new admin couldn't have stops the start, and the old one stays" {
  bad = each("shrt", "password123", "          ", "a long\tpassword", "x".repeat(4_097))
  with_server(() => {
    admin = log_in("admin")
    send_sigterm()
    refusal = run_command("ADMIN_PASSWORD='{bad}'")
    expect refusal.exit_code == 2 and refusal.stderr.contains("ADMIN_PASSWORD")
    expect not refusal.stderr.contains(bad)

    start_with_admin("admin", "")
    expect admin.get("/link").status() == 200 and try_log_in("admin").status() == 200
  })
}

test "an operator's account isn't changed, and the log says that the password wasn't used" {
  password = each(new_password, "short")
  with_server(() => {
    ann = new_operator(log_in("admin"), "ann")
    since = checkpoint()
    start_with_admin("ann", password)
    expect try_log_in("ann").status() == 200 and try_log_in("ann", password).status() == 401
    expect ann.get("/link").status() == 200 and ann.get("/operators").status() == 403
    expect since.was_logged("warn: ADMIN_PASSWORD")
  })
}

test "a restore brings back the old password and its sessions, until a start gives the new one" {
  with_server(() => {
    admin = log_in("admin")
    backup = back_up()
    start_with_admin("admin", new_password)
    expect admin.get("/link").status() == 401

    restore(backup, ["ADMIN_PASSWORD="])
    expect admin.get("/link").status() == 200 and try_log_in("admin").status() == 200
    expect try_log_in("admin", new_password).status() == 401

    start_with_admin("admin", new_password)
    expect try_log_in("admin", new_password).status() == 200
    expect admin.get("/link").status() == 401 and try_log_in("admin").status() == 401
  })
}

test "whatever fails as it starts, the desk ends up with the last password that it was given" {
  set_time_limit(5m)
  with_server(() => {
    admin = log_in("admin")
    simulate(() => start_with_admin("admin", new_password))
    expect admin.get("/link").status() == 401 and try_log_in("admin").status() == 401
    expect try_log_in("admin", new_password).status() == 200

    start_with_admin("admin", "admin's password")
    expect admin.get("/link").status() == 401 and try_log_in("admin").status() == 200
  })
}

// Ways to write ADMIN_EMAIL, and the account that each stands for. Ann is an operator.
table Person | typed: Str | account: Str {
  admin      | "admin"    | "admin"
  shouted    | "ADMIN"    | "admin"
  bo         | "bo"       | "bo"
  accented   | "élise"    | "élise"
  ann        | "ann"      | "ann"
}

table Password | value: Str {
  first        | "admin's password"
  second       | "a brand new password"
  capital      | "A brand new password"
  spaced       | " a brand new password "
  empty        | ""
}

data Restart { person: Person, password: Password, removed: Person?, loses_power: Bool }

// `password` is none once the account has been removed.
data Account { password: Text?, is_admin: Bool = true, session: TestClient? = none }

test "after any restarts, an account has one password, and only the sessions begun with it" (
  restarts: List<Restart>,
) {
  set_time_limit(120s)
  with_server(() => {
    since = checkpoint()
    admin = log_in("admin")
    ann = new_operator(admin, "ann")
    var accounts = Map<Text, Account>(), ended = List<TestClient>()
    accounts["admin"] = Account { password: "admin's password", session: admin }
    accounts["ann"] = Account { password: "ann's password", is_admin: false, session: ann }

    for Restart { person, password, removed, loses_power } in restarts {
      if password is not :empty {
        edit given = accounts.get_or_insert(person.account, Account { password: password.value })
        if given.is_admin and given.password != password.value {
          given.password = password.value
          if given.session.take() is some(session) { ended.push(session) }
        }
      }

      leaver = if accounts.count((_, it) => it.is_admin) > 1 { removed } else { none }
      if edit accounts.get(leaver?.account else "") is some(account) and account.is_admin {
        if account.session is some(session) { ended.push(session) }
        account = Account { password: none, is_admin: false }
      }

      if loses_power { power_loss() }
      start_with_admin(person.typed, password.value, removed: leaver?.typed else "eve")

      for session in ended { expect session.get("/link").status() == 401 }
      for tried in Password.all.filter(it => it is not :empty) {
        is_right = accounts.get(person.account)?.password == tried.value
        reply = try_log_in(person.account, tried.value)
        expect reply.status() == if is_right { 200 } else { 401 }

        // An account keeps only 20 sessions, so these would in the end push out the one below.
        if is_right {
          expect as_user("trial").with_login(reply).post("/logout", "").status() == 204
        }
      }

      for name in accounts.keys() {
        edit account = accounts.get(name) else panic("it's one of the keys")
        current = account.password else continue
        session = account.session else as_user(name).with_login(try_log_in(name, current))
        expect session.get("/operators").status() == if account.is_admin { 200 } else { 403 }
        account.session = session
      }
    }

    for password in Password.all.filter(it => it is not :empty) {
      expect since.places_reached(password.value) == []
    }
  })
}
