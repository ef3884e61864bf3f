// Enrolling with a mailed code, and logging in and out.
import error
import json { Json }
import smtp
import server/account
import server/email_codes
import server/http { Anyone, NoLimit, Request, Response, SignedIn }
import server/jobs
import server/mail
import server/members
import server/saved_state { Draft }
import server/verbs { Verbs }
import ./state { State, admin_role, database }

// server/email_codes and server/members limit the rate of the public routes themselves.
pub fn add_routes(edit router: http.Router<Text>) {
  router.write("POST /enrol/code", request_code)
  router.write("POST /logout", end_session)

  // These hash a password, so they get a longer time limit.
  router.with(members.slow, group => {
    group.write("POST /enrol", enrol)
    group.write("POST /login", begin_session)
  })
}

data CodeRequest is Json { email: Text }

// Every address gets the same reply, so that it doesn't show who is approved.
fn request_code(_: Anyone<NoLimit>, request: Request, form: CodeRequest) -> Response {
  email_codes.request(request, form.email, database)
  http.empty(202)
}

// Mails the codes that approved addresses ask for, until the server stops.
pub fn mail_codes(relay: mail.Relay, sender: smtp.Address) {
  email_codes.send_codes(database, (address, code) => {
    if not database.state().is_approved(address.as_str()) { return }

    message = smtp.Mail {
      sender: smtp.Mailbox { name: "Command Uplink Desk", address: sender },
      to: [smtp.Mailbox { name: "", address }],
      subject: "Your enrolment code",
      text: "Use this code within an hour to enrol at the command uplink desk:\n\n{code}\n",
    }

    jobs.require_sent(mail.try_send_smtp(relay, "", message))
  })
}

data Enrolment is Json { email: Text, code: Text, password: account.Password }

fn enrol(_: Anyone<NoLimit>, request: Request, form: Enrolment) -> Response {
  // Check the code first, or the sign-up's 409 would tell anyone who has an account.
  email = form.email.lower_ascii()
  if not email_codes.is_valid(email, form.code, database) {
    fail error.forbidden("That code is wrong or has expired.", code: "bad_code")
  }

  login = members.Login(email, form.password)
  members.sign_up_and_log_in(request, login, database, (Draft { state, tx }, member) => {
    // No test can get a code for an address that isn't approved, so the check needs a claim.
    claim if succeeds { State.is_approved(_, email) returned true }

    if not state.is_approved(email) { fail error.forbidden(code: "not_approved") }
    email_codes.confirm(edit tx, member.owner(), form.code, database)
    email_codes.end_all(edit tx, email, database)
    http.json_of(201, Account { email, is_admin: false })
  })
}

// The library adds the session's token to this.
data Account is Json { email: Text, is_admin: Bool }

fn begin_session(_: Anyone<NoLimit>, request: Request) -> Response {
  members.log_in(request, members.login_in(request, "email"), database, (_, member) => {
    http.json_of(200, Account { email: member.name, is_admin: member.role >= admin_role })
  })
}

fn end_session(caller: SignedIn<Text>, request: Request) -> Response {
  members.log_out(request, caller, database)
}
