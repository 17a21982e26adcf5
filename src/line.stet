// How a job moves through its class's line.
import ./state { ClassId, Job, KeyId, Outcome, Run, State }

// Puts a job in its class's line, in place of the waiting job with the same key if there is one.
pub fn submit(edit state: State, key: KeyId, id: Str, input: Str, now: Moment) -> Job {
  // The newest job is the one that waits, and no other is touched.
  claim state.waiting.row(key) == some(result) and result.id == id and result.input == input
  claim state.waiting.differs_only_at((old state).waiting, key)

  var class = state.classes.get((key.0, key.1)) else panic("the caller has found the class")
  var job = Job(id, input, now, class.places)
  if state.waiting.get(key) is some(replaced) {
    job.first_submitted_at = replaced.first_submitted_at
    job.place = replaced.place
    job.merged = replaced.merged + 1
    class.merged += 1
  } else {
    class.places += 1
  }

  state.classes.put((key.0, key.1), class)
  state.waiting.put(key, job)
  job
}

// Returns the key of the class's job that may start now, if there is one. Held jobs go first.
// While the first in the line waits for its key's running job to end, nothing passes it.
pub fn next_to_start(state: State, class_id: ClassId, now: Moment) -> KeyId? {
  claim if result is some(key) { (key.0, key.1) == class_id }
  claim if result is some(key) {
    state.classes.row(class_id) is some(class)
      and not class.has_mask_on(now)
      and not class.is_in_window
      and not state.has_window_on(class_id, now)
      and match state.running.row(key) {
        some(run) => run.is_held
        none => state.waiting.row(key)?.place == some(class.started)
      }
  }

  claim every key: KeyId {
    if (key.0, key.1) == class_id and is_ready(state, key, now) { result is not none }
  }

  // Of the held jobs, the earliest goes first, and the line waits for them all.
  claim if result is some(key) {
    every other: KeyId {
      if (other.0, other.1) == class_id
          and state.running.row(other) is some(held)
          and held.is_held {
        state.running.row(key) is some(run) and run.job.place <= held.job.place
      }
    }
  }

  class = state.classes.get(class_id) else panic("the caller has found the class")
  if state.is_masked(class_id, class, now) { return none }
  held_keys = state.running.all_by(it => it.held).under(class_id).limit(1).keys()
  if held_keys.first() is some(key) { return key }

  (key, _) = try state.waiting.find(it => it.line, (class_id.0, class_id.1, class.started))
  if state.running.has(key) { none } else { key }
}

// Whether the key has a job that only lacks a worker.
pub spec fn is_ready(state: State, key: KeyId, now: Moment) -> Bool {
  state.classes.row((key.0, key.1)) is some(class)
    and (every mask in class.masks { not mask.has_begun and now < mask.from })
    and not class.is_in_window
    and not state.has_window_on((key.0, key.1), now)
    and match state.running.row(key) {
      some(run) => run.is_held and class.running() > 0
      none => state.waiting.row(key)?.place == some(class.started) and class.waiting() > 0
    }
}

// Starts the class's next job and returns its key, or returns none if no job may start.
pub fn start(edit state: State, class_id: ClassId, now: Moment) -> KeyId? {
  key = try next_to_start(state, class_id, now)
  if state.running.update(key, held => { held.is_held = false }) { return key }

  job = state.waiting.get(key) else panic("the next job is waiting")
  state.waiting.remove(key)
  state.running.insert(key, Run { job, started_at: now })
  _ = state.classes.update(class_id, class => { class.started += 1 })
  key
}

// Sets the key's running job aside until its class is open.
pub fn hold(edit state: State, key: KeyId) {
  if not state.running.update(key, run => { run.is_held = true }) { panic("the job is running") }
}

// Ends the key's running job.
pub fn end(edit state: State, key: KeyId, outcome: Outcome) {
  claim state.classes.row((key.0, key.1)) is some(class)
    and (old state).classes.row((key.0, key.1)) is some(was)
    and match outcome {
      :succeeded => class.succeeded == was.succeeded + 1
      :failed => class.failed == was.failed + 1
    }

  run = state.running.get(key) else panic("a job only ends once")
  if run.is_held { panic("a job that ends has a worker") }
  state.running.remove(key)
  is_counted = state.classes.update((key.0, key.1), class => match outcome {
    :succeeded => class.succeeded += 1
    :failed => class.failed += 1
  })

  if not is_counted { panic("a class is never removed") }
}
