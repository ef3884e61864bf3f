// The admin's routes for the keys with which the antenna's control machine signs in.
import json { Json }
import server/account
import server/api_keys
import server/http { Request, Response, Staff }
import server/members
import server/verbs { Verbs }
import ./state { database }

// The keys belong to the antenna and not to the admin, so a pass doesn't depend on their account.
const team = "antenna"

pub fn add_routes(edit router: http.Router<Text>) {
  router.with(members.slow, group => group.write("POST /keys", create))
  router.read("GET /keys", list)
  router.write("DELETE /keys/:id", revoke)
}

// A key outlasts the session, so a stolen session alone mustn't be enough to create one.
data NewKey is Json { label: Text, password: account.Password }

fn create(caller: Staff<Text>, request: Request, new: NewKey) -> Response {
  api_keys.create(
    request,
    http.caller_of_staff(caller),
    new.password,
    new.label,
    database,
    password_grace: 0s,
    rights: :team(team),
    (_, _, key) => http.json_of(201, key),
  )
}

data KeyList is Json { keys: List<api_keys.Key> }

fn list(_: Staff<Text>) -> KeyList {
  KeyList { keys: api_keys.list(database.members(), :team(team)) }
}

fn revoke(caller: Staff<Text>, request: Request, id: Str) -> Response {
  database.write(request, caller, (_, tx) => {
    api_keys.revoke(edit tx, :team(team), id)
    http.empty(204)
  })
}
