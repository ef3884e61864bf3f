// The lines of the log that say what a restore has undone.
import json
import server/scenarios { Checkpoint, TestClient, checkpoint, set_disk_fault, start, wait }
import ./desk {
  Antenna, cancel, fill_queue, ids_in, log_in, logged, new_operator, queue, queue_sequence,
  queue_urgent, reset_link, start_with_admin, with_server,
}

with scenarios

const by_ann = `"ann@example.edu"`
const by_admin = `"admin@example.edu"`

test "a queued command is logged once, with all that it takes to queue it again" {
  with_server(() => {
    ann = new_operator(log_in("admin"), "ann")
    since = checkpoint()
    repeater = ann.with_header("idempotency-key", "k")
    slew = `{"name":"SLEW","arguments":["10","20"],"is_urgent":true}`
    urgent = repeater.post("/commands", slew).text_at("id")
    expect repeater.post("/commands", slew).text_at("id") == urgent
    other = ann.post("/commands", `{"name":"SLEW","arguments":["10 20"]}`).text_at("id")
    sequence = ann.post(
      "/sequences",
      `{"commands":[{"name":"A"},{"name":"B"}],"expires_at":"2030-05-01T16:12:00.000001+02:00"}`,
    )

    expect ann.post("/commands", `{"name":"C","is_urgent":1}`).status() == 400
    [a, b] = ids_in(sequence) else panic("two")
    rest = "arguments=[] is_urgent=false sequence={sequence.text_at("id")}"
      + " expires_at=2030-05-01T14:12:00.000001Z"
    expect logged(since, "command queued") == [
      "command={urgent} operator={by_ann} name=SLEW arguments=[\"10\", \"20\"] is_urgent=true",
      "command={other} operator={by_ann} name=SLEW arguments=[\"10 20\"] is_urgent=false",
      "command={a} operator={by_ann} name=A {rest}",
      "command={b} operator={by_ann} name=B {rest}",
    ]

    _ = ann.post("/sequences", `{"commands":[{"name":"C"}],"not_before":"2030-05-01T14:00:00Z"}`)
    expect logged(since, "command queued")[4].ends_with(" not_before=2030-05-01T14:00:00.000Z")
  })
}

test "a name can't start a line, or pass for another field" {
  with_server(() => {
    since = checkpoint()
    id = queue(log_in("admin"), "x\ny is_urgent=true")
    rest = `name="x\x0ay is_urgent=true" arguments=[] is_urgent=false`
    expect logged(since, "command queued") == ["command={id} operator={by_admin} {rest}"]
  })
}

// Returns what's logged of a command's arguments.
fn logged_arguments(arguments: List<Text>) -> Text {
  since = checkpoint()
  body = json.object().put("name", "A").put("arguments", arguments).finish()
  expect log_in("admin").post("/commands", body).status() == 201
  [line] = logged(since, "command queued") else panic("it's logged once")
  (line.cut_text(" arguments=").1 else panic("it has arguments")).trim_suffix(" is_urgent=false")
}

test "arguments can't start a line, and are cut short only past 1,000 bytes in all" {
  with_server(() => {
    expect logged_arguments(["a\nb", "", `", "\`]) == `["a\x0ab", "", "\x22, \x22\x5c"]`

    (most, escapes) = ("a".repeat(999), `\x01`.repeat(1_000))
    expect logged_arguments(["\u{1}".repeat(1_000), ""]) == "[\"{escapes}\", \"\"]"
    expect logged_arguments([most, "b"]) == "[\"{most}\", \"b\"]"
    expect logged_arguments([most, "bc", "d"]) == "[\"{most}\", \"b\"] arguments_cut=true"
    expect logged_arguments([most, "é"]) == "[\"{most}\", \"\"] arguments_cut=true"
    expect logged_arguments(List.filled(32, "a".repeat(1_024)))
      == "[\"{most}a\"] arguments_cut=true"
  })
}

test "a cancel and a withdrawal are logged once, with who did them" {
  with_server(() => {
    admin = log_in("admin")
    (ann, bo) = (new_operator(admin, "ann"), new_operator(admin, "bo"))
    [a, b] = ids_in(queue_sequence(ann, ["A", "B"])) else panic("two")
    (c, d) = (queue(ann, "C"), queue(ann, "D"))

    since = checkpoint()
    expect cancel(ann, b).status() == 200 and cancel(ann, a).status() == 200
    expect cancel(bo, c).status() == 403
    for status in [204, 404] {
      expect admin.delete("/operators/Ann@example.edu").status() == status
    }

    expect logged(since, "operator withdrawn") == ["operator={by_ann} admin={by_admin}"]
    expect logged(since, "command canceled") == [
      "command={a} by={by_ann}",
      "command={b} by={by_ann}",
      "command={c} by={by_admin}",
      "command={d} by={by_admin}",
    ]
  })
}

test "a command that's canceled by an admin's removal is logged" {
  with_server(() => {
    id = queue(log_in("admin"), "A")
    since = checkpoint()
    start_with_admin("bo", removed: "admin")
    expect logged(since, "command canceled") == ["command={id} by=admin_removal"]
  })
}

test "a request that's refused after its edits were made logs none of them" {
  set_time_limit(120s)
  with_server(() => {
    admin = log_in("admin")
    desk.approve(admin, "admin")
    fill_queue(admin, 999)

    since = checkpoint()
    expect desk.try_sequence(admin, ["B", "C"]).status() == 409
    expect admin.delete("/operators/admin@example.edu").status() == 403
    set_disk_fault(:full)
    expect admin.post("/commands", `{"name":"D"}`).status() == 507
    for event in ["command queued", "command canceled", "operator withdrawn"] {
      expect logged(since, event) == []
    }
  })
}

type Place = Int where 0 <= it <= 3

type Step =
  | add(by_admin: Bool, is_urgent: Bool)
  | add_sequence(by_admin: Bool, expires: Bool)
  | cancel(by_admin: Bool, Place)  // The newest command is in place 0.
  | fetch
  | pause
  | reset
  | withdraw
  | remove_admin

// Returns the ids of the commands that a query lists, oldest first.
fn listed(client: TestClient, query: Str) -> List<Text> {
  var ids = List<Text>(), from = ""
  loop {
    page = client.get("/commands?limit=200&from={from}{query}")
    ids += ids_in(page)
    if page.json_at("next") == "null" { return ids.reversed() }
    from = page.text_at("next")
  }
}

test "whatever is done, the log names just the commands that were queued or canceled by it" (
  steps: List<Step>,
) {
  set_time_limit(120s)
  with_server(() => {
    var admin_name = "admin", admin = log_in("admin"), ann = new_operator(admin, "ann")
    var antenna = Antenna(admin)
    _ = admin.patch("/link", `{"window_size":1}`)
    for number, step in steps {
      (known, canceled) = (listed(admin, ""), listed(admin, "&state=canceled"))
      is_anns = step is :add(false, _) | :add_sequence(false, _) | :cancel(false, _)
      caller = if is_anns { ann } else { admin }
      var by = if is_anns { by_ann } else { "\"{admin_name}@example.edu\"" }

      since = checkpoint()
      match step {
        :add(_, is_urgent) => _ = if is_urgent {
          queue_urgent(caller, "A")
        } else {
          queue(caller, "A")
        }
        :add_sequence(_, expires) => {
          _ = queue_sequence(caller, ["B", "C", "D"], expires_in: if expires { 1m } else { none })
        }
        :cancel(_, place) => _ = cancel(caller, known.reversed().get(place) else "unknown")
        :fetch => _ = antenna.fetch()
        :pause => wait(1m)
        :reset => expect reset_link(admin, 0).status() == 200
        :withdraw => {
          expect admin.delete("/operators/ann@example.edu").status() == 204
          wait(12m)  // so that the hourly limit on an address's mail isn't reached
          ann = new_operator(admin, "ann")
        }
        :remove_admin => {
          start_with_admin("admin{number}", removed: admin_name)
          admin_name = "admin{number}"
          admin = log_in(admin_name)
          by = "admin_removal"
        }
      }

      added = listed(admin, "").filter(id => not known.has(id))
      expect logged(since, "command queued").map(line => copy line.cut_text(" name=").0)
        == added.map(id => "command={id} operator={by}")

      ended = listed(admin, "&state=canceled").filter(id => not canceled.has(id))
      expect logged(since, "command canceled") == ended.map(id => "command={id} by={by}")
      expect logged(since, "operator withdrawn")
        == if step is :withdraw { ["operator={by_ann} admin={by}"] } else { [] }
    }
  })
}
