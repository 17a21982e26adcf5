// How a job moves through its class's line.
import ./state { Job, KeyId, State }

// Puts a job in its class's line, in place of the waiting job with the same key if there is one.
pub fn submit(edit state: State, key: KeyId, id: Str, input: Str, now: Moment) -> Job {
  var class = state.classes.get((key.0, key.1)) else panic("the caller has found the class")
  var job = Job {
    id,
    input,
    submitted_at: now,
    first_submitted_at: now,
    place: class.places,
    merged: 0,
  }

  if state.waiting.get(key) is some(replaced) {
    job.first_submitted_at = replaced.first_submitted_at
    job.place = replaced.place
    job.merged = replaced.merged + 1
    class.merged += 1
  } else {
    class.places += 1
  }

  state.classes.put((key.0, key.1), class)
  state.waiting.put(key, job)
  job
}
