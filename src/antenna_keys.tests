import server/scenarios { checkpoint }
import ./desk { log_in, logged, new_key, with_server }

with scenarios

test "a key is shown once, and is listed until it's revoked" {
  with_server(() => {
    admin = log_in("admin")
    created = new_key(admin, "mast")
    listed = admin.get("/keys")
    expect listed.text_at("keys.0.label") == "mast" and not listed.contains(created.text_at("key"))

    expect admin.delete("/keys/{created.text_at("id")}").status() == 204
    expect admin.get("/keys").int_at("keys.size") == 0
  })
}

test "the log has a revoked key's id, and never the key" {
  with_server(() => {
    admin = log_in("admin")
    _ = new_key(admin, "mast")
    since = checkpoint()
    spare = new_key(admin, "spare")
    expect admin.delete("/keys/{spare.text_at("id")}").status() == 204

    [line] = logged(since, "DELETE /keys/:id") else panic("it's logged once")
    expect line.ends_with(" {spare.text_at("id")}") and not since.was_logged(spare.text_at("key"))
  })
}

test "creating a key takes the admin's password" {
  with_server(() => {
    expect log_in("admin").post("/keys", `{"label":"mast","password":"a guess"}`).status() == 403
  })
}
