// Which class gets the next free worker. This looks at the saved jobs and not at a queue in memory,
// because a job can still be replaced or masked until the moment that it gets its worker.
import ./line
import ./state { ClassId, KeyId, State }

pub type WorkerCount = Int where 1 <= it <= 512

// `last_team` is the team that had the latest turn.
pub data Turns { workers: WorkerCount, last_team: Text = "" }

// A job may keep its worker for hours, so one team only gets a quarter of them.
fn Turns.share(self) -> Int { @workers.ceil_div(4) }

// Returns a class of the team that has the fewest workers. Teams that are level go round in turn.
pub fn Turns.next_class(self, state: State, now: Moment) -> ClassId? {
  if state.running.all_by(it => it.working).count() >= @workers { return none }

  first_team = try team_after(state, @last_team)
  var team = copy first_team, chosen: ClassId? = none, fewest = @share()
  loop {
    busy = state.running.count_by(it => it.working, team)
    if busy < fewest and ready_class(state, team, now) is some(class_id) {
      chosen = class_id
      fewest = busy
    }

    team = team_after(state, team) else panic("there's at least the first team")
    if fewest == 0 or team == first_team { return chosen }
  }
}

// Gives a worker to the next job and returns its key, or returns none if no job can have one.
// `turn_id` has to sort after those of earlier turns.
pub fn Turns.give_worker(self, edit state: State, turn_id: Str, now: Moment) -> KeyId? {
  class_id = try @next_class(state, now)
  key = line.start(edit state, class_id, now) else panic("the class was ready")
  _ = state.classes.update(class_id, class => { class.last_turn = turn_id })
  key
}

// Goes round the teams that have an open class.
fn team_after(state: State, team: Str) -> Text? {
  for row in state.classes.all_by(it => it.open).after(team) { return row.key().0 }
  for row in state.classes.all_by(it => it.open) { return row.key().0 }
  none
}

// Of the team's classes that can start a job, returns the one that has waited longest for a turn.
fn ready_class(state: State, team: Str, now: Moment) -> ClassId? {
  for row in state.classes.all_by(it => it.open).under(team) {
    if line.next_to_start(state, row.key(), now) is not none { return row.key() }
  }

  none
}
