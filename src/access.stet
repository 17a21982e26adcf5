// Who may do what. Everyone with a seat in a team may act for it, and nobody else can tell that it
// exists. The operator founds teams, and does nothing else.
import error
import settings
import server/auth
import server/config
import server/http { Request, Response, SignedIn }
import server/members
import server/saved_state { Tx }
import ./room { Need }
import ./state { Class, ClassId, database, operator_id, State, Window, WindowId }

const min_token_chars = 16

pub fn configured_operator() -> config.Tokens {
  token =
    settings.secret("OPERATOR_TOKEN") else fail config.invalid("OPERATOR_TOKEN", "it isn't set")
  if token.expose().char_count() < min_token_chars {
    fail config.invalid("OPERATOR_TOKEN", "it needs at least {min_token_chars} characters")
  }

  config.token_from_env("OPERATOR_TOKEN", operator_id)
}

// The operator's token only works on a route that asks for its kind.
pub fn sign_in(request: http.SignInRequest, operator: config.Tokens) -> auth.SignIn<Text> {
  if auth.verify_token(request.bearer(), operator) is some(proof) {
    return auth.restrict_to_routes_of_kind("operator", auth.by_proof(proof, 0))
  }

  members.identify_caller(request, database.members())
}

// Use this inside a change, so that a proof of the rules knows who it's for.
pub fn require_operator(tx: Tx) {
  if tx.user_id != operator_id { fail error.forbidden() }
}

// Shows that the caller has a seat in this team. Handlers take the team's id from here.
pub check Insider { pub readonly team: Text }

pub fn reader(state: State, caller: SignedIn<Text>, team: Str) -> Insider {
  claim succeeds == state.seats.has((team, caller.id))

  insider(state, caller.id, team)
}

// Use this inside a change, so that a proof of the rules knows who it's for.
pub fn writer(state: State, tx: Tx, team: Str) -> Insider { insider(state, tx.user_id, team) }

pub type Change = saved_state.EditWith<State, Insider, (Need, Response)>

// Makes a change for a caller who has a seat in the team, if there's room for what it says it
// needs.
pub inline fn write(
  request: Request,
  caller: SignedIn<Text>,
  team: Str,
  change: Change,
) -> Response {
  // A retry gets its stored reply and skips the change, so the seat is checked here too.
  _ = reader(database.state(), caller, team)
  free = room.measure()
  database.write(request, caller, (state, tx) => {
    (need, response) = make(change, edit state, edit tx, team)

    // An urgent change always has room, but `database.write` stores its reply too, which may not.
    free.admit(if need is :urgent { :urgent_reply } else { need })
    response
  }) catch refusal {
    // Nothing was saved. If that was for lack of room, or because the caller has too many stored
    // replies, an urgent change is made by `database.change`, which stores none.
    if refusal.status is not 429 | 507 { fail refusal }
    database.change(caller, (state, tx) => {
      (need, response) = make(change, edit state, edit tx, team)
      if need is :urgent { response } else { fail refusal }
    })
  }
}

// A change only says what room it needs once it has been made, so refusing it undoes it.
inline fn make(change: Change, edit state: State, edit tx: Tx, team: Str) -> (Need, Response) {
  (need, response) = change(edit state, edit tx, writer(state, tx, team))
  if need is :urgent { tx.allow_when_full() }
  (need, response)
}

fn insider(state: State, caller_id: Str, team: Str) -> Insider {
  claim succeeds == state.seats.has((team, caller_id))
  claim if succeeds { result.team == team }

  if not state.seats.has((team, caller_id)) { fail error.not_found() }
  Insider { team }
}

// Returns one of the team's classes with its id, or fails with 404.
pub fn Insider.class(self, state: State, name: Str) -> (ClassId, Class) {
  id: ClassId = (@team, name)
  class = error.found(state.classes.get(id))
  (id, class)
}

// Returns one of the team's windows with its id, or fails with 404.
pub fn Insider.window(self, state: State, id: Str) -> (WindowId, Window) {
  window_id: WindowId = (@team, id)
  window = error.found(state.windows.get(window_id))
  (window_id, window)
}
