// Starts jobs as workers come free, and sees each one to its end.
//
// The change that starts a job also adds it to a saved queue, which keeps calling the runner, even
// after a crash, until that says how the job ended.
import client
import json { Json }
import settings
import tasks
import server/http
import server/jobs
import server/rules
import server/saved_state { Tx }
import ./events
import ./line
import ./occurrences
import ./runner { Runner }
import ./state { database, EventKind, Job, KeyId, Outcome, State }
import ./timely_net { TimelyNet }
import ./turns { max_workers, Turn, Turns, WorkerCount }

pub data Workers { count: WorkerCount, runner: Runner }

pub fn configured_count() -> WorkerCount { settings.int("WORKERS", 1, max_workers) else 32 }

// Names a running job.
data Assignment { team: Text, class: Text, key: Text }
Assignment is Json { is_saved = true }

fn Assignment.key_id(self) -> KeyId { (@team, @class, @key) }

data Assignments {}

Assignments is jobs.Queue {
  name = "assignments"
  Value = Assignment
}

pub fn add_background_work(edit router: http.Router<Text>) {
  router.background(assign_workers)
  router.background(run_assignments)
}

fn assign_workers() {
  var turns = Turns { workers: settings.Given<Workers>.get().count }
  while not tasks.is_canceled() {
    now = Clock.now()
    ready = database.watch(state => turns.next_class(state, now) is not none)
    if not ready.key.wait_until(1m, () => ready.is_due()) { continue }

    turn = database.change(rules.no_caller(), (state, tx) => assign_one(edit state, edit tx, turns))
    turns.note(turn else continue)
  }
}

// Returns none if no job can have a worker.
fn assign_one(edit state: State, edit tx: Tx, turns: Turns) -> Turn? {
  // A full server has to keep running jobs, since that's what makes room.
  tx.allow_when_full()
  turn = try turns.give_worker(edit state, tx.new_id(), tx.now)
  key = turn.key
  Assignments {}.add(edit tx, key.0, Assignment { team: key.0, class: key.1, key: key.2 })
  events.record_for_job(edit state, :job_started, key, running_job(state, key), tx.now)
  turn
}

fn run_assignments() {
  // Each job that has a worker needs its own call, and after a restart there may be more of those
  // than WORKERS.
  options = jobs.Options {
    waits: jobs.doubling(1s, 1m),
    give_up: :not_ever,
    max_concurrent: max_workers,
    max_concurrent_per_owner: max_workers,
    try_timeout: runner.call_timeout + 10s,
  }

  with Net = TimelyNet {}, Http = client.new_pool() {
    Assignments {}.run(database, :exact, call_runner, save_outcome, options)
  }
}

// Returns none if the job has to be held.
fn call_runner(assignment: jobs.Job<Assignment>) -> Outcome? {
  claim before Runner.run(_, sent, sent_job) {
    sent == assignment.value.key_id()
      and last look_up(sent) returned (found, false)
      and sent_job == found
  }

  claim before Runner.ask_about(_, asked) {
    last look_up(asked_key) returned (found, true)
      and asked_key == assignment.value.key_id()
      and asked == found
  }

  // The answer is the runner's own.
  claim if succeeds {
    (last Runner.run returned outcome and result == some(outcome))
      or (last Runner.ask_about returned answer and result == answer)
  }

  key = assignment.value.key_id()
  (job, is_masked) = look_up(key)

  // After an outage or a crash, the runner may not have the job yet. Sending it again would then
  // begin the work, which mustn't happen under a mask that has begun since.
  workers = settings.Given<Workers>.get()
  if is_masked { workers.runner.ask_about(job) } else { workers.runner.run(key, job) }
}

// Returns the key's running job, and whether its class is masked.
fn look_up(key: KeyId) -> (Job, Bool) {
  claim last saved_state.Database<State>.state returned saved
    and saved.running.row(key)?.job == some(result.0)
    and last Clock.now returned now
    and saved.classes.row((key.0, key.1)) is some(found)
    and result.1
      == (found.masks.any(mask => mask.has_begun or mask.from <= now)
        or found.is_in_window
        or saved.has_window_on((key.0, key.1), now))

  state = database.state()
  class = state.classes.get((key.0, key.1)) else panic("a class is never removed")
  (running_job(state, key), state.is_masked((key.0, key.1), class, Clock.now()))
}

fn save_outcome(edit state: State, edit tx: Tx, assignment: Assignment, answer: Outcome?) {
  claim before line.end(_, ended, outcome) {
    ended == assignment.key_id() and answer == some(outcome)
  }

  claim before line.hold(_, held) { held == assignment.key_id() and answer is none }

  tx.allow_when_full()
  key = assignment.key_id()
  job = running_job(state, key)
  if answer is some(outcome) {
    line.end(edit state, key, outcome)
  } else {
    line.hold(edit state, key)
  }

  events.record_for_job(edit state, event_for(answer), key, job, tx.now)
  occurrences.note_free_worker(edit state, (key.0, key.1), tx.now)
}

table event_for(answer: Outcome?) -> EventKind {
  some(:succeeded) => :job_succeeded
  some(:failed)    => :job_failed
  none             => :job_held
}

fn running_job(state: State, key: KeyId) -> Job {
  state.running.get(key)?.job else panic("an assignment's job is running")
}
