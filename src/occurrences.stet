// How a window begins, drains, ends and recurs, and the timer that has it do so.
import error
import server/http
import server/jobs
import server/saved_state { Tx }
import ./events
import ./masks
import ./state { ClassId, database, KeyId, Repeat, State, Window, WindowId }

pub fn add_timer(edit router: http.Router<Text>) {
  router.background(() => {
    jobs.when_due(database, state => state.windows.times(it => it.changes), follow_the_clock)
  })
}

fn follow_the_clock(edit state: State, edit tx: Tx, id: WindowId) {
  tx.allow_when_full()
  catch_up(edit state, id, tx.now)
}

// Brings a window up to `now`, if there is one. A route calls this first, as the timer may be late.
pub fn catch_up(edit state: State, id: WindowId, now: Moment) {
  claim state.is_refreshed(old state, id.0, now)
  claim state.is_rescheduled(old state, id)

  begin_if_due(edit state, id, now)
  if state.windows.get(id) is some(window) and window.has_begun and is_over(window, now) {
    end(edit state, id, window, now)
    begin_if_due(edit state, id, now)  // After an outage, a later occurrence may be under way.
  }
}

fn is_over(window: Window, now: Moment) -> Bool { window.until is some(until) and until <= now }

fn begin_if_due(edit state: State, id: WindowId, now: Moment) {
  claim state.is_refreshed(old state, id.0, now)

  window = state.windows.get(id) else return
  if window.has_begun or now < window.from { return }

  begun = Window { ..window, has_begun: true }
  state.windows.put(id, begun)
  refresh_classes(edit state, id, begun.classes, now)
  events.record_for_window(edit state, :window_began, id, begun, now)
  tell_if_drained(edit state, id, begun, now)
}

// Ends the present occurrence. The window goes with it, unless it repeats.
pub fn end(edit state: State, id: WindowId, window: Window, now: Moment) {
  claim state.is_refreshed(old state, id.0, now)

  repeat = window.repeat else return remove(edit state, id, window, now)
  from = next_start(window.from, repeat, now)
  state.windows.put(id, Window { ..window, from, until: from + repeat.length, has_begun: false })
  announce_end(edit state, id, window, now)
}

// Of the occurrences after the one at `from`, returns the start of the first that isn't over.
fn next_start(from: Moment, repeat: Repeat, now: Moment) -> Moment {
  // It's a whole number of periods later, however late `now` is.
  claim if 0s < repeat.length < repeat.period() and is_usual(from) and is_usual(now) {
    from < result
      and (result - from).micros() % repeat.period().micros() == 0
      and now < result + repeat.length
      and (result == from + repeat.period() or result - repeat.period() + repeat.length <= now)
  }

  missed = max((now - (from + repeat.length)) / repeat.period(), 0)
  from + repeat.period() * (missed + 1)
}

// Within 9,000 years of 1970, where a Moment's arithmetic is exact.
spec fn is_usual(time: Moment) -> Bool { time.micros().abs() < 1 << 58 }

// Ends any present occurrence, and removes the window.
pub fn remove(edit state: State, id: WindowId, window: Window, now: Moment) {
  claim state.is_refreshed(old state, id.0, now)

  state.windows.remove(id)
  announce_end(edit state, id, window, now)
}

fn announce_end(edit state: State, id: WindowId, window: Window, now: Moment) {
  claim state.is_refreshed(old state, id.0, now)
  claim identical(state.windows, (old state).windows)

  refresh_classes(edit state, id, window.classes, now)
  if window.has_begun {
    events.record_for_window(edit state, :window_ended, id, window, now)
  }
}

fn refresh_classes(edit state: State, id: WindowId, names: [Text], now: Moment) {
  claim state.is_refreshed(old state, id.0, now)
  claim identical(state.windows, (old state).windows)
  claim if names.is_empty() { identical(state.events, (old state).events) }
  claim every name: Text {
    if names.has(name) {
      state.classes.row((id.0, name))?.is_in_window == some(state.has_window_on((id.0, name), now))
    } else {
      state.classes.row((id.0, name)) == (old state).classes.row((id.0, name))
    }
  }

  for name in names { masks.refresh(edit state, (id.0, name), now) }
}

// ## Changing the classes

// Gives a window these classes, in place of those that it has.
pub fn cover(edit state: State, id: WindowId, window: Window, names: [Text], now: Moment) {
  proved require state.windows.row(id) == some(window)
  claim state.is_refreshed(old state, id.0, now)

  // It's only refused if a drained window would gain a job that has a worker.
  claim fails == ((old state).is_drained(id) and not (old state).is_idle(id.0, names))
  claim if succeeds {
    state.windows.row(id) == some(Window { ..window, classes: names })
      and state.windows.differs_only_at((old state).windows, id)
  }

  // A class that's in both lists, or in neither, isn't touched.
  claim every name: Text {
    if names.has(name) == window.classes.has(name) {
      state.classes.row((id.0, name)) == (old state).classes.row((id.0, name))
    }
  }

  // An added or dropped class counts as in a window just if one now covers it.
  claim every name: Text {
    if succeeds and names.has(name) != window.classes.has(name) {
      state.classes.row((id.0, name))?.is_in_window == some(state.has_window_on((id.0, name), now))
    }
  }

  // The same classes, in any order, give no event.
  claim if (every name: Text { names.has(name) == window.classes.has(name) }) {
    identical(state.events, (old state).events)
  }

  changed = Window { ..window, classes: names }
  was_drained = stage(window, running(state, id.0, window)) is :drained

  // The repair may be under way, so it's too late to take back the word that it's safe.
  if was_drained and running(state, id.0, changed) > 0 {
    fail error.conflict(
      "The window has drained, so it can't take a class that has a job at work.",
      code: "class_at_work",
    )
  }

  state.windows.put(id, changed)
  added = names.filter(name => not window.classes.has(name))
  dropped = window.classes.filter(name => not names.has(name))
  refresh_classes(edit state, id, added + dropped, now)
  if not was_drained { tell_if_drained(edit state, id, changed, now) }
}

// ## Draining

pub type Stage = scheduled | draining | drained

// This goes by what's saved and not by the clock, since a change that read the clock just before
// the window's first instant may still be starting a job.
pub fn stage(window: Window, running: Int) -> Stage {
  if not window.has_begun { :scheduled } else if running > 0 { :draining } else { :drained }
}

// Counts the jobs of the window's classes that have a worker.
pub fn running(state: State, team: Str, window: Window) -> Int {
  claim result >= 0 and (result == 0) == state.is_idle(team, window.classes)

  working = state.running.all_with_key(it => it.working, team).keys()
  prove every key: KeyId {
    working.has(key) == (key.0 == team and state.running.row(key)?.is_held == some(false))
  }

  working.count(key => window.classes.has(key.1))
}

// Call this when a job of the class has given up its worker. A window that has drained has no
// such job, and never gains one, so only one call can find that it has drained.
pub fn note_free_worker(edit state: State, class_id: ClassId, now: Moment) {
  for id in state.windows_on(class_id, now) {
    window = state.windows.get((class_id.0, id)) else panic("it was just found")
    tell_if_drained(edit state, (class_id.0, id), window, now)
  }
}

fn tell_if_drained(edit state: State, id: WindowId, window: Window, now: Moment) {
  proved require state.windows.row(id) == some(window)
  claim state.is_refreshed(old state, id.0, now)
  claim identical(state.windows, (old state).windows)

  if stage(window, running(state, id.0, window)) is :drained and not is_over(window, now) {
    events.record_for_window(edit state, :window_drained, id, window, now)
  }
}
