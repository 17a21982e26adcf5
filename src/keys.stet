// The API keys that a team's scripts use. A key has a seat in its team, as a member does.
import json { Json }
import server/account
import server/api_keys
import server/http { Request, Response, SignedIn }
import server/members
import server/saved_state { Tx }
import server/verbs { Verbs }
import ./access { Insider }
import ./room
import ./state { database, Seat, State }

pub fn add_routes(edit router: http.Router<Text>) {
  router.with(members.slow, group => group.write("POST /teams/:team/keys", create_key))
  router.read("GET /teams/:team/keys", list_keys)
  router.write("DELETE /teams/:team/keys/:id", revoke_key)
}

// The id that a key's requests are signed in with.
fn holder_id(key_id: Str) -> Text { "key:{key_id}" }

// A key outlasts a session, so ten minutes after logging in, this needs the password too.
fn create_key(caller: SignedIn<Text>, request: Request, team: Str) -> Response {
  // An outsider is refused here too, before the library could say that the team has too many keys.
  _ = access.reader(database.state(), caller, team)
  (password, label) = (account.password_if_sent(request), account.text_in(request, "label"))
  free = room.measure()
  api_keys.create(
    request,
    caller,
    password,
    label,
    database,
    password_grace: 10m,
    rights: :team(team),
    (state, tx, key) => {
      insider = access.writer(state, tx, team)
      free.admit(:new_data)
      state.seats.insert((insider.team, holder_id(key.id)), Seat { kind: :script, since: tx.now })
      http.json_of(201, key)
    },
  )
}

data KeyList is Json { items: List<api_keys.Key> }

fn list_keys(caller: SignedIn<Text>, team: Str) -> KeyList {
  claim if succeeds { access.reader(_, caller, team) returned _ }

  insider = access.reader(database.state(), caller, team)
  KeyList { items: api_keys.list(database.members(), :team(insider.team)) }
}

fn revoke_key(caller: SignedIn<Text>, request: Request, team: Str, id: Str) -> Response {
  access.write(request, caller, team, (state, tx, insider) => {
    revoke(edit state, edit tx, insider, id)
    (:removal, http.empty(204))
  })
}

// A member has seen the keys that they created, so those can't outlast their membership.
pub fn revoke_created_by(edit state: State, edit tx: Tx, insider: Insider, member_id: Str) {
  for key in api_keys.list(tx.members, :team(insider.team)) {
    if key.creator == some(member_id) { revoke(edit state, edit tx, insider, key.id) }
  }
}

fn revoke(edit state: State, edit tx: Tx, insider: Insider, key_id: Str) {
  api_keys.revoke(edit tx, :team(insider.team), key_id)
  state.seats.remove((insider.team, holder_id(key_id)))
}
