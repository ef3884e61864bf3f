import server/scenarios { anonymous }
import ./desk { log_in, with_server }

with scenarios

test "a queued command has its arguments and its operator" {
  with_server(() => {
    reply = log_in("admin").post("/commands", `{"name":"SET_MODE","arguments":["safe","3"]}`)
    expect reply.status() == 201
    expect reply.text_at("name") == "SET_MODE" and reply.json_at("arguments") == `["safe","3"]`
    expect reply.text_at("operator") == "admin@example.edu" and reply.text_at("state") == "queued"
  })
}

test "a stranger's command and a malformed one are refused" {
  with_server(() => {
    expect anonymous().post("/commands", `{"name":"PING"}`).status() == 401

    admin = log_in("admin")
    for body in [`{}`, `{"name":""}`, `{"name":"A","arguments":[1]}`, `{"name":"A","args":[]}`] {
      expect admin.post("/commands", body).status() == 400
    }
  })
}
