// How a window begins and ends, and the timer that has it do so.
import server/http
import server/jobs
import server/saved_state { Tx }
import ./masks
import ./state { database, State, Window, WindowId }

pub fn add_timer(edit router: http.Router<Text>) {
  router.background(() => {
    jobs.when_due(database, state => state.windows.times(it => it.changes), follow_the_clock)
  })
}

fn follow_the_clock(edit state: State, edit tx: Tx, id: WindowId) {
  tx.allow_when_full()
  catch_up(edit state, id, tx.now)
}

// Brings a window up to `now`, if there is one. A route calls this first, as the timer may be late.
pub fn catch_up(edit state: State, id: WindowId, now: Moment) {
  begin_if_due(edit state, id, now)
  if state.windows.get(id) is some(window) and window.has_begun and is_over(window, now) {
    remove(edit state, id, window, now)
  }
}

fn is_over(window: Window, now: Moment) -> Bool { window.until is some(until) and until <= now }

fn begin_if_due(edit state: State, id: WindowId, now: Moment) {
  window = state.windows.get(id) else return
  if window.has_begun or now < window.from { return }

  state.windows.put(id, Window { ..window, has_begun: true })
  refresh_classes(edit state, id, window, now)
}

// Ends any present occurrence, and removes the window.
pub fn remove(edit state: State, id: WindowId, window: Window, now: Moment) {
  state.windows.remove(id)
  refresh_classes(edit state, id, window, now)
}

fn refresh_classes(edit state: State, id: WindowId, window: Window, now: Moment) {
  for name in window.classes { masks.refresh(edit state, (id.0, name), now) }
}
