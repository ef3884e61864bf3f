import tasks
import server/scenarios { TestClient, as_user, wait }
import ./desk {
  Antenna, log_in, mailed_code, new_operator, queue, try_enrol, try_log_in, with_server,
}

with scenarios

test "a withdrawn operator is shut out, and only their unsent commands are canceled" {
  with_server(() => {
    admin = log_in("admin")
    var antenna = Antenna(admin)
    ann = new_operator(admin, "ann")
    sent = queue(ann, "SENT")
    expect antenna.counters() == [0]
    (unsent, others) = (queue(ann, "UNSENT"), queue(admin, "OTHER"))

    expect admin.delete("/operators/Ann@example.edu").status() == 204
    expect admin.delete("/operators/ann@example.edu").status() == 404
    expect ann.get("/commands").status() == 401 and try_log_in("ann").status() == 401
    expect admin.get("/commands/{unsent}").text_at("state") == "canceled"

    wait(30s)
    batch = antenna.fetch()
    expect batch.int_at("frames.size") == 2 and batch.text_at("frames.1.command_id") == others
    expect batch.text_at("frames.0.command_id") == sent
    expect batch.text_at("frames.0.operator") == "ann@example.edu"
  })
}

test "after a withdrawal, enrolling takes a new approval and a new code" {
  with_server(() => {
    admin = log_in("admin")
    _ = new_operator(admin, "ann")
    old_code = mailed_code("ann")
    expect try_enrol("ann", old_code).status() == 409
    _ = admin.delete("/operators/ann@example.edu")

    desk.approve(admin, "ann")
    expect try_enrol("ann", old_code).status() == 403
    expect try_enrol("ann", mailed_code("ann")).status() == 201
  })
}

test "a command that's queued during its operator's withdrawal is never sent" {
  with_server(() => {
    admin = log_in("admin")
    var antenna = Antenna(admin)
    ann = new_operator(admin, "ann")
    (queued, withdrawn) = simulate(
      only: [],
      () => tasks.all(
        () => ann.post("/commands", `{"name":"PING"}`),
        () => admin.delete("/operators/ann@example.edu"),
      ),
    )

    expect queued.status() is 201 | 401 and withdrawn.status() == 204
    expect antenna.counters() == []
  })
}

test "someone who enrols during their withdrawal is left with no account" {
  with_server(() => {
    admin = log_in("admin")
    desk.approve(admin, "ann")
    code = mailed_code("ann")
    (enrolled, withdrawn) = simulate(
      only: [],
      () => tasks.all(
        () => try_enrol("ann", code),
        () => admin.delete("/operators/ann@example.edu"),
      ),
    )

    expect enrolled.status() is 201 | 403 and withdrawn.status() == 204
    expect try_log_in("ann").status() == 401
  })
}

test "an admin can't be withdrawn, and the attempt cancels nothing" {
  with_server(() => {
    admin = log_in("admin")
    desk.approve(admin, "admin")
    id = queue(admin, "PING")
    expect admin.delete("/operators/admin@example.edu").status() == 403
    expect admin.get("/commands/{id}").text_at("state") == "queued"
    expect try_log_in("admin").json_at("is_admin") == "true"
  })
}

test "approving an operator again changes nothing" {
  with_server(() => {
    admin = log_in("admin")
    _ = new_operator(admin, "ann")
    listed = admin.get("/operators").body
    wait(1m)
    desk.approve(admin, "ANN")
    expect admin.get("/operators").body == listed
    expect try_log_in("ann").json_at("is_admin") == "false"
  })
}

test "withdrawing one spelling of an address leaves another's account alone" {
  with_server(() => {
    admin = log_in("admin")
    desk.approve(admin, "Élise")
    elise = new_operator(admin, "élise")
    expect admin.delete("/operators/%C3%89lise@example.edu").status() == 204
    expect elise.get("/commands").status() == 200
  })
}

// Ways to write an address, and the address that each stands for. Those of one `family` differ only
// in case, so just one of them can have an account. The kelvin sign only looks like a K.
table Spelling | typed: Str   | address: Str | family: Int {
  accented     | "élise"      | "élise"      | 0
  shouted      | "éLISE"      | "élise"      | 0
  capital      | "Élise"      | "Élise"      | 0
  plain        | "Kim"        | "kim"        | 1
  kelvin       | "\u{212a}im" | "\u{212a}im" | 2
}

type Action = approve | join | withdraw

data Enrolled { client: TestClient, command_id: Text, family: Int }

test "an approval, its account and its queued commands go together, however addresses are spelled" (
  steps: List<(Action, Spelling)>,
) {
  set_time_limit(120s)
  with_server(() => {
    admin = log_in("admin")
    var approved = Set<Text>(), enrolled = Map<Text, Enrolled>()
    for (action, spelling) in steps {
      email = "{spelling.address}@example.edu"
      if action is :withdraw {
        reply = admin.delete("/operators/{spelling.typed.percent_encode()}@example.edu")
        expect reply.status() == if approved.has(email) { 204 } else { 404 }
        _ = approved.swap_remove(email)
        if enrolled.swap_remove(email) is some(leaver) {
          expect leaver.client.get("/link").status() == 401
          expect admin.get("/commands/{leaver.command_id}").text_at("state") == "canceled"
        }
      } else {
        desk.approve(admin, spelling.typed)
        approved.add(email)
      }

      if action is :join {
        wait(12m)  // so that the hourly limit on an address's mail isn't reached
        reply = try_enrol(spelling.typed, mailed_code(spelling.typed))
        is_taken = enrolled.any((_, other) => other.family == spelling.family)
        expect reply.status() == if is_taken { 409 } else { 201 }
        if not is_taken {
          client = as_user(spelling.name).with_login(reply)
          enrolled[email] = Enrolled {
            client,
            command_id: queue(client, "PING"),
            family: spelling.family,
          }
        }
      }

      listed = admin.get("/operators")
      expect listed.int_at("operators.size") == approved.size
      for i, address in approved.keys().sorted() {
        expect listed.text_at("operators.{i}.email") == address
        expect listed.json_at("operators.{i}.is_enrolled") == "{enrolled.has(address)}"
      }

      for _, operator in enrolled {
        expect operator.client.get("/commands/{operator.command_id}").text_at("state") == "queued"
      }
    }
  })
}
