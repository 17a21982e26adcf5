// Who may do what. Everyone with a seat in a team may act for it, and nobody else can tell that it
// exists.
import error
import server/http { SignedIn }
import server/saved_state { Tx }
import ./state { Class, ClassId, State }

// Shows that the caller has a seat in this team. Handlers take the team's id from here.
pub check Insider { pub readonly team: Text }

pub fn reader(state: State, caller: SignedIn<Text>, team: Str) -> Insider {
  claim succeeds == state.seats.has((team, caller.id))

  insider(state, caller.id, team)
}

// Use this inside a change, so that a proof of the rules knows who it's for.
pub fn writer(state: State, tx: Tx, team: Str) -> Insider { insider(state, tx.user_id, team) }

fn insider(state: State, caller_id: Str, team: Str) -> Insider {
  claim succeeds == state.seats.has((team, caller_id))
  claim if succeeds { result.team == team }

  if not state.seats.has((team, caller_id)) { fail error.not_found() }
  Insider { team }
}

// Returns one of the team's classes with its id, or fails with 404.
pub fn Insider.class(self, state: State, name: Str) -> (ClassId, Class) {
  id: ClassId = (@team, name)
  class = error.found(state.classes.get(id))
  (id, class)
}
