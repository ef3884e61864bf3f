// Changing an admin's password, by a restart with another ADMIN_PASSWORD.
import server/scenarios { Reply, anonymous, as_user, checkpoint, run_command, send_sigterm, start }
import json
import ./desk { Antenna, log_in, new_operator, queue, summary, try_log_in, with_server }

with scenarios

const new_password = "a brand new password"

fn start_with(name: Str, password: Str) {
  start(["ADMIN_EMAIL={name}@example.edu", "ADMIN_PASSWORD={password}"])
}

fn try_password(name: Str, password: Str) -> Reply {
  body = json.object().put("email", "{name}@example.edu").put("password", password)
  anonymous().post("/login", body.finish())
}

test "a new password ends the old one and its sessions, and the rest stays" {
  with_server(() => {
    since = checkpoint()
    admin = log_in("admin")
    var antenna = Antenna(admin)
    ann = new_operator(admin, "ann")
    _ = queue(admin, "A")
    for unchanged in ["admin's password", ""] {
      start_with("admin", unchanged)
      expect admin.get("/link").status() == 200
    }

    start_with("Admin", new_password)
    expect admin.get("/link").status() == 401 and try_log_in("admin").status() == 401
    renewed = as_user("admin").with_login(try_password("admin", new_password))
    expect summary(antenna.fetch()) == "1: A 0"
    _ = queue(ann, "B")

    start([])
    expect renewed.get("/operators").text_at("operators.0.email") == "ann@example.edu"
    expect since.log_lines().filter_map(line => line.cut_text("admin's password set").1)
      == [`, and sessions ended admin="admin@example.edu"`]
    for password in ["admin's password", new_password] {
      expect since.places_reached(password) == []
    }
  })
}

test "a password that a new admin couldn't have stops the start, and the old one stays" {
  bad = each("shrt", "password123", "          ", "a long\tpassword", "x".repeat(4_097))
  with_server(() => {
    admin = log_in("admin")
    send_sigterm()
    refusal = run_command("ADMIN_PASSWORD='{bad}'")
    expect refusal.exit_code == 2 and refusal.stderr.contains("ADMIN_PASSWORD")
    expect not refusal.stderr.contains(bad)

    start_with("admin", "")
    expect admin.get("/link").status() == 200 and try_log_in("admin").status() == 200
  })
}

test "an operator's account isn't changed, and the log says that the password wasn't used" {
  password = each(new_password, "short")
  with_server(() => {
    ann = new_operator(log_in("admin"), "ann")
    since = checkpoint()
    start_with("ann", password)
    expect try_log_in("ann").status() == 200 and try_password("ann", password).status() == 401
    expect ann.get("/link").status() == 200 and ann.get("/operators").status() == 403
    expect since.was_logged("warn: ADMIN_PASSWORD")
  })
}
