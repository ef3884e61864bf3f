import server/scenarios
import ./desk { log_in, new_key, with_server }

with scenarios

test "a key is shown once, and is listed until it's revoked" {
  with_server(() => {
    admin = log_in("admin")
    created = new_key(admin, "mast")
    listed = admin.get("/keys")
    expect listed.text_at("keys.0.label") == "mast" and not listed.contains(created.text_at("key"))

    expect admin.delete("/keys/{created.text_at("id")}").status() == 204
    expect admin.get("/keys").int_at("keys.size") == 0
  })
}

test "creating a key takes the admin's password" {
  with_server(() => {
    expect log_in("admin").post("/keys", `{"label":"mast","password":"a guess"}`).status() == 403
  })
}
