// Helpers for the scenes, which run the real server on a simulated network, disk and clock.
import io
import json { Json }
import server/scenarios {
  Checkpoint, Reply, TestClient, anonymous, as_user, becomes_true, checkpoint, last_as_reply,
  mail_relay_address, send_sigterm, start,
}
import ./main

pub fn with_server(scene: fn()) {
  settings = [
    "ADMIN_EMAIL=admin@example.edu",
    "ADMIN_PASSWORD=admin's password",
    "MAIL_FROM=desk@example.edu",
    "SMTP={mail_relay_address("smtp")}",
  ]
  scenarios.run(main.main, settings: settings, scene)
}

fn data_files() -> List<Text> {
  entries = io.walk("data", enter: _ => true)
  entries.filter(entry => entry.stat.kind is :file).map(file => "data/{file.name}")
}

pub data Backup { files: List<(Text, List<u8>)> }

// These two stop the server, copy its files, and start it again.
pub fn back_up() -> Backup {
  send_sigterm()
  backup = Backup {
    files: data_files()
      .map(path => (path, scenarios.read_file_bytes(path) else panic("it was just listed"))),
  }

  start([])
  backup
}

pub fn restore(backup: Backup, settings: [Text] = []) {
  send_sigterm()
  for path in data_files() { scenarios.remove_file(path) }
  for (path, contents) in backup.files { scenarios.write_file(path, contents) }
  start(settings)
}

fn usual_password(name: Str) -> Text { "{name}'s password" }

// Restarts the server with this admin's settings. They stay for later starts, as `removed` does.
pub fn start_with_admin(name: Str, password: Text? = none, removed: Text? = none) {
  var settings: List<Text> = [
    "ADMIN_EMAIL={name}@example.edu",
    "ADMIN_PASSWORD={password else usual_password(name)}",
  ]
  if removed is some(leaver) { settings.push("REMOVE_ADMIN={leaver}@example.edu") }
  start(settings)
}

// Returns the rest of each line of the log that reports this event.
pub fn logged(since: Checkpoint, event: Str) -> List<Text> {
  since.log_lines().filter_map(line => line.cut_text(event).1?.trim_prefix(" "))
}

pub fn try_log_in(name: Str, password: Text? = none) -> Reply {
  body = json.object().put("email", "{name}@example.edu")
  anonymous().post("/login", body.put("password", password else usual_password(name)).finish())
}

pub fn log_in(name: Str) -> TestClient { as_user(name).with_login(try_log_in(name)) }

fn with_email(name: Str) -> Text { json.object().put("email", "{name}@example.edu").finish() }

pub fn approve(admin: TestClient, name: Str) {
  expect admin.post("/operators", with_email(name)).status() == 204
}

pub fn ask_for_code(name: Str) {
  expect anonymous().post("/enrol/code", with_email(name)).status() == 202
}

// Asks for a code, and reads it from the mail.
pub fn mailed_code(name: Str) -> Text {
  (since, inbox) = (checkpoint(), "MAIL {name.lower_ascii()}@example.edu")
  ask_for_code(name)
  expect becomes_true(20s, () => not since.outgoing_calls(inbox).is_empty())
  body = last_as_reply(since.outgoing_calls(inbox)).body
  body.words().last() else panic("the mail is empty")
}

pub fn try_enrol(name: Str, code: Str) -> Reply {
  body = json.object().put("email", "{name}@example.edu").put("password", usual_password(name))
  anonymous().post("/enrol", body.put("code", code).finish())
}

pub fn new_operator(admin: TestClient, name: Str) -> TestClient {
  approve(admin, name)
  as_user(name).with_login(try_enrol(name, mailed_code(name)))
}

// Queues a command that has no arguments, and returns its id.
pub fn queue(operator: TestClient, name: Str) -> Text {
  operator.post("/commands", json.object().put("name", name).finish()).text_at("id")
}

pub fn try_urgent(operator: TestClient, name: Str) -> Reply {
  operator.post("/commands", json.object().put("name", name).put("is_urgent", true).finish())
}

pub fn queue_urgent(operator: TestClient, name: Str) -> Text {
  try_urgent(operator, name).text_at("id")
}

pub fn machine_time() -> Moment { Moment.from_ms(checkpoint().at) }

data Named is Json { name: Text }
data SequenceBody is Json { commands: List<Named>, not_before: Moment?, expires_at: Moment? }

// The durations say how far ahead its `not_before` and its `expires_at` are.
pub fn try_sequence(
  operator: TestClient,
  names: [Text],
  due_in: Duration? = none,
  expires_in: Duration? = none,
) -> Reply {
  now = machine_time()
  body = SequenceBody {
    commands: names.map(name => Named { name }),
    not_before: due_in.map(delay => now + delay),
    expires_at: expires_in.map(delay => now + delay),
  }

  operator.post("/sequences", json.encode(body))
}

pub fn queue_sequence(
  operator: TestClient,
  names: [Text],
  due_in: Duration? = none,
  expires_in: Duration? = none,
) -> Reply {
  reply = try_sequence(operator, names, due_in, expires_in)
  expect reply.status() == 201
  reply
}

// Queues this many commands named OLD, in the fewest sequences.
pub fn fill_queue(operator: TestClient, count: Size) {
  names = List<Text>.filled(count, "OLD")
  for chunk in names.chunks(100) { _ = queue_sequence(operator, chunk) }
}

pub fn ids_in(sequence: Reply) -> List<Text> {
  List.filled_by(sequence.int_at("commands.size"), i => sequence.text_at("commands.{i}.id"))
}

// Shows the states that a sequence's commands are in now.
pub fn states_of(operator: TestClient, sequence: Reply) -> Text {
  column(operator.get("/sequences/{sequence.text_at("id")}"), "state")
}

pub fn cancel(operator: TestClient, id: Str) -> Reply { operator.post("/commands/{id}/cancel", "") }

pub fn is_conflict(reply: Reply, code: Str) -> Bool {
  reply.status() == 409 and reply.text_at("error") == code
}

// Shows one field of each of a reply's commands, as in "A, B".
pub fn column(reply: Reply, field: Str) -> Text {
  values = List.filled_by(reply.int_at("commands.size"), i => reply.json_at("commands.{i}.{field}"))
  values.join(", ").replace("\"", "")
}

pub fn names_in_state(operator: TestClient, state: Str) -> Text {
  column(operator.get("/commands?state={state}"), "name")
}

pub fn reset_link(admin: TestClient, next_counter: Int) -> Reply {
  admin.post("/link/reset", json.object().put("next_counter", next_counter).finish())
}

pub fn new_key(admin: TestClient, label: Str) -> Reply {
  admin.post(
    "/keys",
    json.object().put("label", label).put("password", "admin's password").finish(),
  )
}

pub fn key_client(key: Reply) -> TestClient {
  as_user("antenna").with_header("authorization", "Bearer {key.text_at("key")}")
}

// The antenna's control machine.
pub data Antenna { client: TestClient, last_batch: Int = 0 }

pub fn Antenna.new(admin: TestClient) -> Antenna {
  Antenna { client: key_client(new_key(admin, "mast")) }
}

pub fn Antenna.fetch_after(self, last_batch: Int) -> Reply {
  @client.post("/antenna/fetch", json.object().put("last_batch", last_batch).finish())
}

pub fn Antenna.fetch(edit self) -> Reply {
  reply = @fetch_after(@last_batch)
  if reply.end is :status(200) { @last_batch = reply.int_at("batch") }
  reply
}

pub fn counters_in(batch: Reply) -> List<Int> {
  List.filled_by(batch.int_at("frames.size"), i => batch.int_at("frames.{i}.counter"))
}

// Shows a batch as in "2: A 0 resent, B 1".
pub fn summary(batch: Reply) -> Text {
  frames = List.filled_by(batch.int_at("frames.size"), i => {
    again = if batch.json_at("frames.{i}.is_resend") == "true" { " resent" } else { "" }
    "{batch.text_at("frames.{i}.name")} {batch.int_at("frames.{i}.counter")}{again}"
  })

  "{batch.int_at("batch")}: {frames.join(", ")}"
}

pub fn Antenna.counters(edit self) -> List<Int> { counters_in(@fetch()) }

pub fn Antenna.acknowledge(self, counters: [Int]) -> Reply {
  @client.post("/antenna/acknowledge", "\{\"counters\":{json.encode(copy counters)}}")
}
