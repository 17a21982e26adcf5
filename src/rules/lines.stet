// The rules on how jobs join a class's line, merge, start and end.
part of state

// ## Merging

// Only the route that submits a job can make one (main.stet), so this has its request's input.
fn newest_is_kept(before: State, after: State, tx: Tx) -> Bool {
  after.waiting.all_changes(before.waiting, (_, old_job, new_job) => {
    job = new_job else return true
    job.submitted_at == tx.now
      and job.first_submitted_at == (old_job?.first_submitted_at else tx.now)
  })
}

// The runner runs an id only once. A proof doesn't know that `new_id` gives later ids.
fn ids_are_new(before: State, after: State) -> Bool {
  after.waiting.all_changes(before.waiting, (key, old_job, new_job) => {
    job = new_job else return true
    (old_job?.id else before.running.get(key)?.job.id else "") < job.id
  })
}

fn merges_are_counted(before: State, after: State) -> Bool {
  after.waiting.all_changes(before.waiting, ((team, name, _), old_job, new_job) => {
    job = new_job else return true
    old_class = before.classes.get((team, name)) else return false
    class = after.classes.get((team, name)) else return false
    if old_job is some(replaced) {
      job.merged == replaced.merged + 1 and class.merged == old_class.merged + 1
    } else {
      job.merged == 0 and class.merged == old_class.merged
    }
  })
}

// The rules on a class's counters go by ones, so two jobs could otherwise share one step.
fn one_at_a_time(before: State, after: State) -> Bool {
  after.waiting.all_changes(before.waiting, (key, _, _) => {
    after.waiting.all_changes(before.waiting, (other, _, _) => not is_same_line(key, other))
  })
}

fn only_merges_count(before: State, after: State) -> Bool {
  after.classes.all_changes(before.classes, (id, old_class, new_class) => {
    replaces_none = after.waiting.all_changes(before.waiting, (key, old_job, new_job) => {
      (key.0, key.1) != id or old_job is none or new_job is none
    })

    not replaces_none or (new_class?.merged else 0) == (old_class?.merged else 0)
  })
}

// ## From the line to the end

fn places_are_kept(before: State, after: State) -> Bool {
  after.waiting.all_changes(before.waiting, ((team, name, _), old_job, new_job) => {
    job = new_job else return true
    job.place == (old_job?.place else before.classes.get((team, name))?.places)
  })
}

fn none_is_lost(before: State, after: State) -> Bool {
  after.waiting.all_changes(before.waiting, (key, old_job, new_job) => {
    new_job is not none or after.running.get(key)?.job == old_job
  })
}

// A held job never reached the runner, so it can't have an outcome.
fn ends_are_counted(before: State, after: State) -> Bool {
  after.running.all_changes(before.running, (key, old_run, new_run) => {
    (some(run), none) = (old_run, new_run) else return true
    old_class = before.classes.get((key.0, key.1)) else return false
    class = after.classes.get((key.0, key.1)) else return false
    not run.is_held and class.succeeded + class.failed == old_class.succeeded + old_class.failed + 1
  })
}

fn runs_alone(before: State, after: State) -> Bool {
  after.running.all_changes(before.running, (_, old_run, new_run) => {
    old_run is none or new_run is none or old_run?.job == new_run?.job
  })
}

fn starts_in_order(before: State, after: State) -> Bool {
  after.running.all_changes(before.running, (key, old_run, new_run) => {
    (none, some(run)) = (old_run, new_run) else return true
    before.waiting.get(key) == some(run.job)
      and not after.waiting.has(key)
      and before.classes.get((key.0, key.1))?.started == some(run.job.place)
      and after.classes.get((key.0, key.1))?.started == some(run.job.place + 1)
  })
}

fn counts_follow_jobs(before: State, after: State) -> Bool {
  after.classes.all_changes(before.classes, (id, old_class, new_class) => {
    (was, class) = (old_class else Class {}, new_class else Class {})
    starts_none = after.running.all_changes(before.running, (key, old_run, _) => {
      (key.0, key.1) != id or old_run is not none
    })

    class.waiting() - was.waiting()
        == after.waiting.count_under(id) - before.waiting.count_under(id)
      and class.running() - was.running()
        == after.running.count_under(id) - before.running.count_under(id)
      and (class.started == was.started or not starts_none)
      and class.succeeded >= was.succeeded
      and class.failed >= was.failed
  })
}

// ## Held jobs
// The spec function is what's proved. It speaks of every pair of jobs, so it doesn't rely on the
// index, but it can't be run. The guard asks the index, so it can check each change as it's made,
// and a test can show that it refuses a bad one.

fn held_go_first(before: State, after: State) -> Bool {
  after.running.all_changes(before.running, (key, old_run, new_run) => {
    held = before.running.all_by(it => it.held).under((key.0, key.1))
    not gets_worker(old_run, new_run) or held.limit(1).keys().all(first => first == key)
  })
}

// While a job is held, only a held job with an earlier place gets a worker in its class.
spec fn no_held_job_is_passed(before: State, after: State) -> Bool {
  every key: KeyId {
    every other: KeyId {
      if is_same_line(key, other)
          and gets_worker(before.running.row(key), after.running.row(key))
          and before.running.row(other) is some(held)
          and held.is_held {
        before.running.row(key) is some(resumed) and resumed.job.place <= held.job.place
      }
    }
  }
}

// ## The order of a line
// The rules above speak of a class's counters. These show that the counters mean what they should.

// Each waiting job has a place of its own, which has been given out and hasn't been called.
spec fn State.has_orderly_lines(self) -> Bool {
  (every id: ClassId {
    if @classes.row(id) is some(class) { class.started <= class.places }
  })
    and (every key: KeyId {
      if @waiting.row(key) is some(job) {
        @classes.row((key.0, key.1)) is some(class) and class.started <= job.place < class.places
      }
    })
    and (every key: KeyId {
      every other: KeyId {
        if is_same_line(key, other) and @waiting.row(key) is some(job) {
          @waiting.row(other)?.place != some(job.place)
        }
      }
    })
}

pub proof fn a_new_server_has_orderly_lines() { claim State {}.has_orderly_lines() }

// A job that starts was ahead of all that were waiting in its class, and one that arrives is
// behind.
spec fn nobody_is_passed(before: State, after: State) -> Bool {
  every key: KeyId {
    every other: KeyId {
      if is_same_line(key, other) and before.waiting.row(other) is some(waiter) {
        match (before.waiting.row(key), after.waiting.row(key)) {
          (some(leaver), none) => leaver.place < waiter.place
          (none, some(newcomer)) => waiter.place < newcomer.place
          else => true
        }
      }
    }
  }
}

// Only the rules use these, so that they'd notice a mistake in the code that they check.
fn gets_worker(old_run: Run?, new_run: Run?) -> Bool {
  new_run?.is_held == some(false) and old_run?.is_held != some(false)
}

fn is_same_line(key: KeyId, other: KeyId) -> Bool {
  key.0 == other.0 and key.1 == other.1 and key.2 != other.2
}
