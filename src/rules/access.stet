// The rules on who may change what.
part of state

fn teams_are_fixed(before: State, after: State) -> Bool {
  after.teams.all_old_rows(before.teams, _ => false)
}

fn founded_by_operator(before: State, after: State, tx: Tx) -> Bool {
  after.teams.all_changes(before.teams, (_, _, _) => tx.user_id == operator_id)
}

// So the other rules take the operator for an outsider. A proof doesn't know accounts' ids.
fn seats_no_operator(before: State, after: State) -> Bool {
  after.seats.all_changes(before.seats, ((_, holder), _, _) => holder != operator_id)
}

// A team's first member comes with the team.
fn seated_by_insiders(before: State, after: State, tx: Tx) -> Bool {
  after.seats.all_changes(before.seats, ((team, _), _, _) => {
    before.seats.has((team, tx.user_id)) or (after.teams.has(team) and not before.teams.has(team))
  })
}

// A proof doesn't know which routes take a script's key.
fn seated_by_people(before: State, after: State, tx: Tx) -> Bool {
  after.seats.all_changes(before.seats, ((team, _), _, _) => {
    before.seats.get((team, tx.user_id))?.kind != some(:script)
  })
}

// Only the server's own changes have no caller (main.stet).
fn changed_by_insiders(before: State, after: State, tx: Tx) -> Bool {
  after.classes.all_changes(before.classes, ((team, _), _, _) => {
    tx.user_id == "" or before.seats.has((team, tx.user_id))
  })
}

fn planned_by_insiders(before: State, after: State, tx: Tx) -> Bool {
  after.windows.all_changes(before.windows, ((team, _), old_window, _) => {
    (tx.user_id == "" and old_window is not none) or before.seats.has((team, tx.user_id))
  })
}

fn told_by_insiders(before: State, after: State, tx: Tx) -> Bool {
  after.events.all_changes(before.events, ((team, _), _, _) => {
    tx.user_id == "" or before.seats.has((team, tx.user_id))
  })
}

fn submitted_by_insiders(before: State, after: State, tx: Tx) -> Bool {
  after.waiting.all_changes(before.waiting, ((team, _, _), _, job) => {
    job is none or before.seats.has((team, tx.user_id))
  })
}
