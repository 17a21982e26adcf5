// Who may do what. Everyone with a seat in a team may act for it, and nobody else can tell that it
// exists.
import error
import server/http { Request, Response, SignedIn }
import server/saved_state { Tx }
import ./state { Class, ClassId, database, State }

// Shows that the caller has a seat in this team. Handlers take the team's id from here.
pub check Insider { pub readonly team: Text }

pub fn reader(state: State, caller: SignedIn<Text>, team: Str) -> Insider {
  claim succeeds == state.seats.has((team, caller.id))

  insider(state, caller.id, team)
}

// Use this inside a change, so that a proof of the rules knows who it's for.
pub fn writer(state: State, tx: Tx, team: Str) -> Insider { insider(state, tx.user_id, team) }

// Makes a change for a caller who has a seat in the team.
pub inline fn write(
  request: Request,
  caller: SignedIn<Text>,
  team: Str,
  change: saved_state.EditWith<State, Insider, Response>,
) -> Response {
  // A retry gets its stored reply and skips the change, so the seat is checked here too.
  _ = reader(database.state(), caller, team)
  database.write(request, caller, (state, tx) => {
    change(edit state, edit tx, writer(state, tx, team))
  })
}

fn insider(state: State, caller_id: Str, team: Str) -> Insider {
  claim succeeds == state.seats.has((team, caller_id))
  claim if succeeds { result.team == team }

  if not state.seats.has((team, caller_id)) { fail error.not_found() }
  Insider { team }
}

// Returns one of the team's classes with its id, or fails with 404.
pub fn Insider.class(self, state: State, name: Str) -> (ClassId, Class) {
  id: ClassId = (@team, name)
  class = error.found(state.classes.get(id))
  (id, class)
}
