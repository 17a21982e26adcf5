// The routes for teams and their members.
import error
import json { Json }
import server/http { Created, Request, Response, SignedIn }
import server/members
import server/saved_state { Tx }
import server/verbs { Verbs }
import ./access
import ./keys
import ./paging { Page, PageWanted, page_of }
import ./room
import ./state { database, Seat, Team, TeamName }

const max_members = 1000

pub fn add_routes(edit router: http.Router<Text>) {
  router.with(http.Options { caller_kinds: ["operator"] }, group => {
    group.write("POST /teams", found_team)
  })

  router.read("GET /teams", list_teams)
  router.write("POST /teams/:team/members", add_member)
  router.read("GET /teams/:team/members", list_members)
  router.write("DELETE /teams/:team/members/:id", remove_member)
}

data NewTeam is Json { name: TeamName, member: Text }
data TeamView is Json { id: Text, name: Text }

fn found_team(caller: SignedIn<Text>, request: Request, new: NewTeam) -> Response {
  free = room.measure()
  database.write(request, caller, (state, tx) => {
    access.require_operator(tx)
    member = account_named(tx, new.member)
    free.admit(:new_data)

    id = tx.new_id()
    state.teams.insert(id, Team { name: new.name, founder: tx.user_id })
    state.seats.insert((id, member.id), Seat { kind: :member, since: tx.now })
    Created(TeamView { id, name: new.name }).respond()
  })
}

fn account_named(tx: Tx, name: Str) -> members.Member {
  tx.members.by_name(name)
    else fail error.bad_request("Nobody has that name.", code: "no_such_account")
}

fn list_teams(caller: SignedIn<Text>, request: Request, wanted: PageWanted) -> Page<TeamView> {
  database.read(request, state => {
    seats = state.seats.all_with_key(it => it.holder, caller.id)
    page_of(seats.page(wanted.from, wanted.limit, ((id, _), _) => {
      team = state.teams.get(id) else panic("a team is never removed")
      TeamView { id, name: team.name }
    }))
  })
}

data NewMember is Json { name: Text }
data MemberView is Json { id: Text, name: Text, since: Moment }

fn add_member(caller: SignedIn<Text>, request: Request, team: Str, new: NewMember) -> Response {
  access.write(request, caller, team, (state, tx, insider) => {
    member = account_named(tx, new.name)
    if state.seats.has((insider.team, member.id)) {
      fail error.conflict("They're already in the team.", code: "already_member")
    }

    if state.seats.count_by(it => it.members, insider.team) >= max_members {
      fail error.conflict("The team has too many members.", code: "too_many_members")
    }

    state.seats.insert((insider.team, member.id), Seat { kind: :member, since: tx.now })
    (:new_data, Created(MemberView { id: member.id, name: member.name, since: tx.now }).respond())
  })
}

fn list_members(
  caller: SignedIn<Text>,
  request: Request,
  team: Str,
  wanted: PageWanted,
) -> Page<MemberView> {
  claim if succeeds { access.reader(_, caller, team) returned _ }

  // The accounts are read second, so that they have everyone who has a seat.
  (saved, accounts) = (database.state(), database.members())
  saved_state.read(request, saved, state => {
    seats = state.seats.all_with_key(it => it.members, access.reader(state, caller, team).team)
    page_of(seats.page(wanted.from, wanted.limit, ((_, id), seat) => {
      member = accounts.get(id) else panic("an account is never removed")
      MemberView { id, name: member.name, since: seat.since }
    }))
  })
}

fn remove_member(caller: SignedIn<Text>, request: Request, team: Str, id: Str) -> Response {
  access.write(request, caller, team, (state, tx, insider) => {
    if state.seats.get((insider.team, id))?.kind != some(:member) { fail error.not_found() }
    if state.seats.count_by(it => it.members, insider.team) == 1 {
      fail error.conflict("A team keeps its last member.", code: "last_member")
    }

    state.seats.remove((insider.team, id))
    keys.revoke_created_by(edit state, edit tx, insider, id)
    (:removal, http.empty(204))
  })
}
