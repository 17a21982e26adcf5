// The routes for teams.
import error
import json { Json }
import server/http { Created, Request, Response, SignedIn }
import server/verbs { Verbs }
import ./state { database, Team, TeamName }

// Each team gets its own turns at the workers, so one account can't found any number of them.
const max_teams_founded = 20

pub fn add_routes(edit router: http.Router<Text>) { router.write("POST /teams", found_team) }

data NewTeam is Json { name: TeamName }
data TeamView is Json { id: Text, name: Text }

fn found_team(caller: SignedIn<Text>, request: Request, new: NewTeam) -> Response {
  database.write(request, caller, (state, tx) => {
    if state.teams.count_by(it => it.founder, tx.user_id) >= max_teams_founded {
      fail error.conflict("You've founded too many teams.", code: "too_many_teams")
    }

    id = tx.new_id()
    state.teams.insert(id, Team { name: new.name, founder: tx.user_id })
    Created(TeamView { id, name: new.name }).respond()
  })
}
