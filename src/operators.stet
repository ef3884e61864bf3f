// The admin's routes for approving operators. An approved address can then enrol (accounts.stet).
import error
import json { Json }
import smtp
import server/account
import server/email_codes
import server/http { Request, Response, Staff }
import server/members
import server/verbs { Verbs }
import ./command { bulk_cpu }
import ./expiry
import ./state { database }

pub fn add_routes(edit router: http.Router<Text>) {
  router.write("POST /operators", approve)
  router.read("GET /operators", list)
  router.with(
    http.Options { cpu: bulk_cpu },
    group => group.write("DELETE /operators/:email*", withdraw),
  )
}

type Email = Text
  where account.is_email(it) and smtp.Address.parse_international(it) is not none,
    "must be an email address"

data Approval is Json { email: Email }

// Approving an address again changes nothing.
fn approve(caller: Staff<Text>, request: Request, approval: Approval) -> Response {
  database.write(request, caller, (state, tx) => {
    email = approval.email.lower_ascii()
    if not state.approved.has(email) { state.approved.insert(email, tx.now) }
    http.empty(204)
  })
}

// `by_name` ignores case in any script, so it may find the account of another approved address.
fn account_of(accounts: members.Members, address: Str) -> members.Member? {
  member = try accounts.by_name(address)
  if member.name.lower_ascii() == address { member } else { none }
}

// This removes the operator's account too, so if they're approved again, they have to enrol again.
fn withdraw(caller: Staff<Text>, request: Request, email: http.WithSlashes) -> Response {
  database.write(request, caller, (state, tx) => {
    address = email.text.lower_ascii()
    _ = error.found(state.approved.get(address))
    expiry.expire_all_of(edit state, edit tx, address)
    state.withdraw(address)
    email_codes.end_all(edit tx, address, database)
    if account_of(tx.members, address) is some(member) {
      members.remove_account(edit tx, member.id, members.as_staff(caller), database)
    }

    http.empty(204)
  })
}

data OperatorView is Json { email: Text, approved_at: Moment, is_enrolled: Bool }
data Operators is Json { operators: List<OperatorView> }

fn list(_: Staff<Text>, request: Request) -> Operators {
  accounts = database.members()
  database.read(request, state => {
    operators = state.approved.all().to_list().map(((email, approved_at)) => {
      OperatorView { email, approved_at, is_enrolled: account_of(accounts, email) is not none }
    })

    Operators { operators }
  })
}
