// The keys with which the machine signs in. The steward who made one may have kept a copy, so it
// lasts only until they're dismissed or shut out.
import error
import json { Json }
import server/account
import server/api_keys
import server/http { Request, Response, SignedIn, Staff }
import server/members
import server/saved_state { Tx }
import server/verbs { Verbs }
import ./state { database }

const team = "machine"

// Routes that the machine may call, as well as people. Every other route refuses its key.
pub const open_to_machine = http.Options { caller_kinds: ["_", "team_key"] }

pub fn add_routes(edit router: http.Router<Text>) {
  router.read("GET /machine-keys", list)
  router.write("DELETE /machine-keys/:id", revoke)
  router.with(members.slow, group => group.write("POST /machine-keys", create))
}

data NewKey is Json { label: Text, password: account.Password }

// This needs the steward's password, so that a stolen session can't make a key.
fn create(caller: http.MaybeStaff<Text>, request: Request, new: http.Later<NewKey>) -> Response {
  if caller.staff is none { fail error.forbidden() }
  form = new.read()
  api_keys.create(
    request,
    caller.caller,
    form.password,
    form.label,
    database,
    password_grace: 0s,
    (_, _, key) => http.json_of(201, key),
    rights: :team(team),
  )
}

data KeyList is Json { keys: List<api_keys.Key> }

fn list(_: Staff<Text>) -> KeyList {
  KeyList { keys: api_keys.list(database.members(), :team(team)) }
}

fn revoke(steward: Staff<Text>, request: Request, id: Str) -> Response {
  database.write(request, steward, (_, tx) => {
    api_keys.revoke(edit tx, :team(team), id)
    http.empty(204)
  })
}

pub fn revoke_made_by(edit tx: Tx, member: Str) {
  for key in api_keys.list(tx.members, :team(team)) {
    if key.creator == member { api_keys.revoke(edit tx, :team(team), key.id) }
  }
}
