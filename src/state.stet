// The stored data, and the rules that every change to it has to follow.
import server/saved_state { Tx }
import server/store

pub type TeamName = Text where not it.is_blank() and it.char_count() <= 80

pub data Team { name: TeamName, founder: Text }
pub data TeamIndexes { founder: store.Index<Text> }

pub TeamIndexes is store.Indexes<Text, Team> {
  fn add_keys(edit self, _id: Text, team: Team) { @founder.add(team.founder) }
}

// Whoever has a seat in a team may act for it.
pub data Seat { since: Moment }
pub data SeatIndexes { holder: store.Index<Text> }

pub SeatIndexes is store.Indexes<(Text, Text), Seat> {
  fn add_keys(edit self, id: (Text, Text), _seat: Seat) { @holder.add(id.1) }
}

pub type State {
  pub teams: store.Table<Text, Team, store.InMemory, TeamIndexes> = store.Table(),

  // By team and holder.
  pub seats: store.Table<(Text, Text), Seat, store.InMemory, SeatIndexes> = store.Table(),
}

pub State is store.Tables

pub const database = saved_state.Database<State>.new()

pub State is saved_state.Stored {
  keeps_members = true

  fn rules(before: State, after: State, edit tx: Tx) {
    // A new table won't compile until it's listed here.
    State { teams, seats } = after

    tx.guard_rule("a team stays as it was founded", teams.all_old_rows(before.teams, _ => false))

    seated_by_members = seats.all_changes(before.seats, ((team, _), _, _) => {
      before.seats.has((team, tx.user_id)) or not before.teams.has(team)
    })

    tx.guard_rule("only a team's members decide who is in it", seated_by_members)
  }
}
