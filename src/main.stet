// The command uplink desk: its settings and its routes. NOTES.md lists what must always hold.
import cores
import settings
import smtp
import system
import server/auth
import server/config
import server/http
import server/mail
import server/members
import server/rules
import server/saved_state
import server/saved_state_disk
import ./accounts
import ./admins
import ./antenna
import ./antenna_keys
import ./commands
import ./expiry
import ./link
import ./operators
import ./sequences
import ./state { admin_role, database }

fn add_routes(edit router: http.Router<Text>) {
  accounts.add_routes(edit router)
  operators.add_routes(edit router)
  commands.add_routes(edit router)
  sequences.add_routes(edit router)
  link.add_routes(edit router)
  antenna_keys.add_routes(edit router)
  antenna.add_routes(edit router)
  router.health("/healthz", () => true)
}

fn sign_in(request: http.SignInRequest) -> auth.SignIn<Text> {
  members.identify_caller(request, database.members())
}

fn mail_relay() -> mail.Relay {
  relay = mail.relay("SMTP")
  if settings.has("SMTP_LOGIN") { relay.with_login_from_env("SMTP_LOGIN") } else { relay }
}

fn main() {
  system.private_file_modes()  // so that this machine's other users can't read what it saves
  host = settings.host("HOST") else "127.0.0.1"
  port = settings.port("PORT") else 8080
  sender = settings.parsed("MAIL_FROM", smtp.Address.parse, "an email address")
    else fail settings.invalid("MAIL_FROM", "has to be the address that codes are mailed from")
  leaving_admin = settings.text("REMOVE_ADMIN")
  http_config = http.Config { max_body: 262_144, staff_role: admin_role, logged_params: ["id"] }

  // Check the settings first, since opening the data may upgrade it, and that can't be undone.
  http_config.validate(host)
  _ = mail_relay()  // Each core makes its own below.
  options = saved_state.Options { members: members.Options { names: :confirmed_emails } }
  with saved_state.Store = saved_state_disk.open(database, options) {
    database.change(rules.no_caller(), (state, _) => state.fill_queue())
    admins.add_or_set_password()
    if leaving_admin is some(email) { admins.remove(email) }
    cores.each(config.core_count(port), _ => {
      relay = mail_relay()
      http.serve(host, port, http_config, sign_in, http.coded_errors, router => {
        add_routes(edit router)
        router.background(() => accounts.mail_codes(relay, sender))
        router.background(() => expiry.run())
      }, store: database.upkeep())
    })
  }
}
