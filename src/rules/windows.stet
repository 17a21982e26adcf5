// The rules on windows.
part of state

// ## No start in a window
// The spec function is what's proved. It reads the windows' own lists, so it doesn't rely on the
// index, but it can't be run. The guard asks the index, so it can check each change as it's made,
// and a test can show that it refuses a bad one.

fn starts_outside_windows(before: State, after: State, tx: Tx) -> Bool {
  after.running.all_changes(before.running, (key, old_run, new_run) => {
    if not gets_worker(old_run, new_run) { return true }
    for row in after.windows.all_with_key(it => it.class, (key.0, key.1)) {
      if row.read(window => window.has_begun or window.from <= tx.now) { return false }
    }

    true
  })
}

spec fn no_start_in_a_window(before: State, after: State, now: Moment) -> Bool {
  every key: KeyId {
    if gets_worker(before.running.row(key), after.running.row(key)) {
      not before.has_window_on((key.0, key.1), now) and not after.has_window_on((key.0, key.1), now)
    }
  }
}

// ## Changes to a window

fn windows_are_fixed(before: State, after: State, tx: Tx) -> Bool {
  after.windows.all_changes(before.windows, ((team, _), old_window, new_window) => {
    (some(was), some(window)) = (old_window, new_window) else return true
    window.reason == was.reason
      and window.repeat == was.repeat
      and (window.classes == was.classes or before.seats.has((team, tx.user_id)))
  })
}

fn classes_follow(before: State, after: State, tx: Tx) -> Bool {
  after.windows.all_changes(before.windows, ((team, _), old_window, new_window) => {
    (some(was), some(window)) = (old_window, new_window) else return true
    was.classes == window.classes or (was.classes + window.classes).all(name => {
      class = after.classes.get((team, name)) else return false
      if window.classes.has(name) {
        class.is_in_window or not window.has_begun
      } else {
        class.is_in_window != after.windows_on((team, name), tx.now).is_empty()
      }
    })
  })
}

// This would notice a class that's opened and closed again within one change.
fn no_covered_class_reopens(before: State, after: State, tx: Tx) -> Bool {
  after.events.all_changes(before.events, ((team, _), _, event) => {
    some(Event { kind: :class_reopened, class: some(name), .. }) = event else return true
    after.windows_on((team, name), tx.now).is_empty()
  })
}

fn no_occurrence_ends_early(before: State, after: State, tx: Tx) -> Bool {
  after.windows.all_changes(before.windows, ((team, _), old_window, new_window) => {
    was = old_window else return true
    before.seats.has((team, tx.user_id))
      or (was.until is some(end) and end <= tx.now)
      or new_window == some(Window { ..was, has_begun: true })
  })
}

// ## Draining

// The window has begun, and no job of its classes has a worker.
pub spec fn State.is_drained(self, id: WindowId) -> Bool {
  @windows.row(id) is some(window) and window.has_begun and @is_idle(id.0, window.classes)
}

pub spec fn State.is_idle(self, team: Str, names: [Text]) -> Bool {
  every key: KeyId {
    if key.0 == team and names.has(key.1) and @running.row(key) is some(run) { run.is_held }
  }
}

spec fn drained_windows_stay_drained(before: State, after: State) -> Bool {
  every id: WindowId {
    if before.is_drained(id) and after.windows.row(id)?.has_begun == some(true) {
      after.is_drained(id)
    }
  }
}

// ## For the claims in masks.stet, occurrences.stet and windows.stet

// No other window has changed. This one may be gone, but keeps its classes, reason and repeat.
pub spec fn State.is_rescheduled(self, was: State, id: WindowId) -> Bool {
  @windows.differs_only_at(was.windows, id)
    and if @windows.row(id) is some(window) {
      was.windows.row(id) is some(earlier)
        and window.classes == earlier.classes
        and window.reason == earlier.reason
        and window.repeat == earlier.repeat
    }
}

// What a window's beginning or end may do to the other tables: tell its team, and bring the team's
// classes up to `now`.
pub spec fn State.is_refreshed(self, was: State, team: Str, now: Moment) -> Bool {
  identical(@teams, was.teams)
    and identical(@seats, was.seats)
    and identical(@waiting, was.waiting)
    and identical(@running, was.running)
    and (every key: (Text, Int) { key.0 == team or @events.row(key) == was.events.row(key) })
    and (every id: ClassId { id.0 == team or @classes.row(id) == was.classes.row(id) })
    and (every id: ClassId {
      match (was.classes.row(id), @classes.row(id)) {
        (some(earlier), some(class)) => class.is_refreshed(earlier, now)
        (none, none) => true
        else => false
      }
    })
}

spec fn Class.is_refreshed(self, was: Class, now: Moment) -> Bool {
  self == Class { ..was, masks: @masks, is_in_window: @is_in_window }
    and was.masks.all(mask => mask.has_ended(now) or @masks.any(kept => kept.continues(mask)))
}
