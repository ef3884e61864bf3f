// Urgent commands, which go ahead of the queue.
import server/scenarios { power_loss, start }
import ./desk {
  Antenna, cancel, column, log_in, new_operator, queue, queue_sequence, queue_urgent, try_urgent,
  with_server,
}

with scenarios

test "a command is urgent only if it was queued that way, and stays so" {
  with_server(() => {
    admin = log_in("admin")
    ann = new_operator(admin, "ann")
    expect try_urgent(ann, "U").json_at("is_urgent") == "true"
    expect ann.post("/commands", `{"name":"A"}`).json_at("is_urgent") == "false"
    expect ann.post("/commands", `{"name":"B","is_urgent":false}`).json_at("is_urgent") == "false"
    expect column(queue_sequence(ann, ["C"]), "is_urgent") == "false"
    expect cancel(ann, queue_urgent(ann, "V")).json_at("is_urgent") == "true"

    power_loss()
    start([])
    listed = admin.get("/commands")
    expect column(listed, "name") == "V, C, B, A, U"
    expect column(listed, "is_urgent") == "true, false, false, false, true"
  })
}

test "is_urgent has to be true or false, and a sequence can't have it" {
  with_server(() => {
    admin = log_in("admin")
    for value in [`"yes"`, "1", `"true"`, "null"] {
      expect admin.post("/commands", "\{\"name\":\"U\",\"is_urgent\":{value}}").status() == 400
    }

    for body in [
      `{"commands":[{"name":"A"},{"name":"B"}],"is_urgent":true}`,
      `{"commands":[{"name":"A"},{"name":"B","is_urgent":true}]}`,
      `{"commands":[{"name":"A"}],"is_urgent":false}`,
      `{"commands":[{"name":"A","is_urgent":false}]}`,
    ] {
      expect admin.post("/sequences", body).status() == 400
    }

    expect try_urgent(Antenna(admin).client, "U").status() == 401
    expect admin.get("/commands").int_at("commands.size") == 0
  })
}

test "an urgent command counts toward its operator's 1,000 waiting" {
  set_time_limit(120s)
  with_server(() => {
    admin = log_in("admin")
    for _ in 0..9 { _ = queue_sequence(admin, List.filled(100, "OLD")) }
    _ = queue_sequence(admin, List.filled(99, "OLD"))
    expect try_urgent(admin, "U").status() == 201

    expect try_urgent(admin, "V").status() == 409
    expect admin.post("/commands", `{"name":"A"}`).status() == 409
    expect column(admin.get("/commands?limit=1"), "name") == "U"
  })
}
