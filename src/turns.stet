// Which class gets the next free worker. This looks at the saved jobs and not at a queue in memory,
// because a job can still be replaced or masked until the moment that it gets its worker.
import ./line
import ./state { ClassId, KeyId, State }

pub const max_workers = 512

pub type WorkerCount = Int where 1 <= it <= max_workers

// `last_teams` has the team that took the latest turn, among those with each number of workers.
// With one for them all, a team that has fewer would keep sending the round back to the same place.
pub data Turns { workers: WorkerCount, last_teams: Map<Int, Text> = Map() }

// A job that got a worker. `busy` is how many its team already had.
pub data Turn { key: KeyId, busy: Int }

// Call this once the turn is saved.
pub fn Turns.note(edit self, turn: Turn) { @last_teams[turn.busy] = turn.key.0 }

// A job may keep its worker for hours, so one team only gets a quarter of them.
fn Turns.share(self) -> Int { @workers.ceil_div(4) }

fn Turns.last_team(self, busy: Int) -> Str { @last_teams.get(busy) else "" }

// The team with the lowest rank is next.
fn Turns.rank(self, state: State, team: Str) -> (Int, Bool, Text) {
  busy = state.running.count_by(it => it.working, team)
  (busy, team <= @last_team(busy), team)
}

// Returns a class of the team that has the fewest workers. Teams that are level go round in turn.
pub fn Turns.next_class(self, state: State, now: Moment) -> ClassId? {
  claim if result is some(id) {
    workers_in_use(state) < @workers and workers_of(state, id.0) * 4 < @workers
  }

  // No worker stays idle while a team with less than its share has a job ready, and no team gets
  // one ahead of a team that has fewer, or that's level and earlier in the round.
  claim every key: KeyId {
    if line.is_ready(state, key, now)
        and workers_in_use(state) < @workers
        and workers_of(state, key.0) * 4 < @workers {
      result is some(id) and @goes_no_later(state, id.0, key.0)
    }
  }

  if state.running.count_by(it => it.all_working, 0) >= @workers { return none }

  // This meets the teams that have no workers in the order of their ranks, so it stops at the
  // first.
  first_team = try team_after(state, @last_team(0))
  var team = copy first_team, chosen: ClassId? = none
  var best: (Int, Bool, Text) = (@share(), false, "")
  loop {
    invariant best.0 > 0
    invariant if chosen is some(id) {
      best.0 == workers_of(state, id.0)
        and best.0 < @share()
        and best.1 == (id.0 <= @last_team(best.0))
        and best.2 == id.0
    } else {
      best == (@share(), false, "")
    }

    // The teams that have been passed had nothing ready, or no better right than the chosen one.
    invariant every key: KeyId {
      if line.is_ready(state, key, now)
          and workers_of(state, key.0) < @share()
          and not comes_no_later(@last_team(0), team, key.0) {
        chosen is some(id) and @goes_no_later(state, id.0, key.0)
      }
    }

    invariant any id: ClassId { is_open(state, id) and id.0 == first_team }
    invariant any id: ClassId { is_open(state, id) and id.0 == team }

    rank = @rank(state, team)
    if rank < best and ready_class(state, team, now) is some(class_id) {
      chosen = class_id
      best = rank
    }

    prove every key: KeyId {
      if line.is_ready(state, key, now) { is_open(state, (key.0, key.1)) }
    }

    prove every key: KeyId {
      if line.is_ready(state, key, now)
          and workers_of(state, key.0) < @share()
          and comes_no_later(@last_team(0), key.0, team) {
        chosen is some(id) and @goes_no_later(state, id.0, key.0)
      }
    }

    team = team_after(state, team) else panic("there's at least the first team")
    if best.0 == 0 or team == first_team { return chosen }
  }
}

// Gives a worker to the next job, or returns none if no job can have one. `turn_id` has to sort
// after those of earlier turns.
pub fn Turns.give_worker(self, edit state: State, turn_id: Str, now: Moment) -> Turn? {
  // No turn takes the server past its workers, or a team past a quarter of them, rounded up.
  claim if result is some(turn) {
    workers_in_use(state) <= @workers and (workers_of(state, turn.key.0) - 1) * 4 < @workers
  }

  // It serves the class that's chosen, whenever one is.
  claim last Turns.next_class returned chosen
    and if result is some(turn) { chosen == some((turn.key.0, turn.key.1)) } else { chosen is none }

  class_id = try @next_class(state, now)
  busy = state.running.count_by(it => it.working, class_id.0)
  key = line.start(edit state, class_id, now) else panic("the class was ready")
  _ = state.classes.update(class_id, class => { class.last_turn = turn_id })
  Turn { key, busy }
}

// Goes round the teams that have an open class.
fn team_after(state: State, team: Str) -> Text? {
  // It skips no such team.
  claim every id: ClassId {
    if is_open(state, id) { result is some(next) and comes_no_later(team, next, id.0) }
  }

  claim if result is some(next) {
    any id: ClassId { is_open(state, id) and id.0 == next }
  }

  later = state.classes.all_by(it => it.open).after(team).limit(1).keys()
  if later.first() is some(id) { return id.0 }
  state.classes.all_by(it => it.open).limit(1).keys().first()?.0
}

// Of the team's classes that can start a job, returns the one that has waited longest for a turn.
fn ready_class(state: State, team: Str, now: Moment) -> ClassId? {
  claim if result is some(id) { id.0 == team }
  claim every key: KeyId {
    if key.0 == team and line.is_ready(state, key, now) { result is not none }
  }

  for row in state.classes.all_by(it => it.open).under(team) {
    invariant every key: KeyId {
      if key.0 == team and line.is_ready(state, key, now) { _rest.rows_left().has((key.0, key.1)) }
    }

    if line.next_to_start(state, row.key(), now) is not none { return row.key() }
  }

  none
}

spec fn workers_in_use(state: State) -> Int {
  state.running.rows_with(it => it.all_working, 0).size()
}

spec fn workers_of(state: State, team: Str) -> Int {
  state.running.rows_with(it => it.working, team).size()
}

spec fn is_open(state: State, id: ClassId) -> Bool {
  state.classes.row(id) is some(class)
    and (class.waiting() > 0 or class.running() > 0)
    and not class.is_closed()
}

// Whether a round of the teams that begins just after `last` reaches `team` no later than `other`.
spec fn comes_no_later(last: Str, team: Str, other: Str) -> Bool {
  if (last < team) == (last < other) { team <= other } else { last < team }
}

spec fn Turns.goes_no_later(self, state: State, team: Str, other: Str) -> Bool {
  busy = workers_of(state, team)
  busy < workers_of(state, other)
    or (busy == workers_of(state, other) and comes_no_later(@last_team(busy), team, other))
}
