// The routes for a team's windows, each of which masks several classes for a repair.
import error
import json { Json }
import server/http { Created, Request, Response, SignedIn }
import server/verbs { Verbs }
import ./access { Insider }
import ./occurrences { Stage }
import ./paging { Page, PageWanted, page_of }
import ./room { Need }
import ./state { database, Repeat, RepeatMinutes, State, Window, WindowId }
import ./times

const max_windows = 100

pub fn add_routes(edit router: http.Router<Text>) {
  router.write("POST /teams/:team/windows", add_window)
  router.read("GET /teams/:team/windows", list_windows)
  router.read("GET /teams/:team/windows/:id", show_window)
  router.write("PATCH /teams/:team/windows/:id", change_window)
  router.write("POST /teams/:team/windows/:id/end", end_occurrence)
  router.write("DELETE /teams/:team/windows/:id", delete_window)
}

// ## Showing

data WindowView {
  id: Text,
  classes: List<Text>,
  reason: Text,
  repeat_minutes: Int?,
  from: Moment,
  until: Moment?,
  running: Int,
  state: Stage,
}

WindowView is Json { writes_null = true }

fn window_view(state: State, id: WindowId, window: Window) -> WindowView {
  claim if state.windows.row(id) == some(window) {
    (result.state is :drained) == state.is_drained(id)
  }

  running = occurrences.running(state, id.0, window)
  WindowView {
    id: id.1,
    classes: window.classes,
    reason: window.reason,
    repeat_minutes: window.repeat?.minutes,
    from: window.from,
    until: window.until,
    running,
    state: occurrences.stage(window, running),
  }
}

// Gives the timer two seconds to catch up with the team's windows, as it has to after a restart.
fn wait_for_timer(caller: SignedIn<Text>, team: Str) {
  now = Clock.now()
  for _ in 0..200 {
    if not is_timer_late(database.state(), caller, team, now) { return }
    _ = Timer.sleep(10ms)
  }
}

fn is_timer_late(state: State, caller: SignedIn<Text>, team: Str, now: Moment) -> Bool {
  windows = state.windows.all().under(access.reader(state, caller, team).team)
  windows.any(row => row.read(window => window.next_change() is some(at) and at <= now))
}

fn list_windows(
  caller: SignedIn<Text>,
  request: Request,
  team: Str,
  wanted: PageWanted,
) -> Page<WindowView> {
  claim if succeeds { access.reader(_, caller, team) returned _ }

  wait_for_timer(caller, team)
  database.read(request, state => {
    windows = state.windows.all().under(access.reader(state, caller, team).team)
    page_of(windows.page(wanted.from, wanted.limit, (id, window) => window_view(state, id, window)))
  })
}

fn show_window(caller: SignedIn<Text>, request: Request, team: Str, id: Str) -> WindowView {
  claim if succeeds { access.reader(_, caller, team) returned _ }

  wait_for_timer(caller, team)
  database.read(request, state => {
    (window_id, window) = access.reader(state, caller, team).window(state, id)
    window_view(state, window_id, window)
  })
}

// ## Planning

type ClassNames = List<Text>
  where 1 <= it.size <= 100 and Set.of(it).size == it.size, "must be 1 to 100 different names"

type Reason = Text
  where not it.is_blank() and it.char_count() <= 200, "must be up to 200 characters, and not blank"

data NewWindow is Json {
  classes: ClassNames,
  reason: Reason,
  from: Moment? = none,
  until: Moment? = none,
  repeat_minutes: RepeatMinutes? = none,
}

fn add_window(caller: SignedIn<Text>, request: Request, team: Str, new: NewWindow) -> Response {
  access.write(request, caller, team, (state, tx, insider) => {
    check_classes(state, insider, new.classes)
    planned = plan(new, tx.now)
    if state.windows.count_under(insider.team) >= max_windows {
      fail error.conflict("The team has too many windows.", code: "too_many_windows")
    }

    id = tx.new_id()
    state.windows.insert((insider.team, id), planned)
    (window_id, window) = up_to_date(edit state, insider, id, tx.now)
    (:new_data, Created(window_view(state, window_id, window)).respond())
  })
}

fn check_classes(state: State, insider: Insider, names: [Text]) {
  if not names.all(name => state.classes.has((insider.team, name))) {
    fail error.bad_request("The team has no such class.", code: "no_such_class")
  }
}

fn plan(new: NewWindow, now: Moment) -> Window {
  claim if succeeds {
    (result.classes, result.from, result.until) == (new.classes, new.from else now, new.until)
      and result.repeat?.minutes == new.repeat_minutes
      and if result.repeat is some(it) { result.until == some(result.from + it.length) }
  }

  from = new.from else now
  times.check_span("window", from, new.until, now)
  window = Window { classes: new.classes, reason: new.reason, from, until: new.until }
  minutes = new.repeat_minutes else return window
  until = new.until else fail times.bad_window("A window that repeats needs an end.")
  repeat = Repeat { minutes, length: until - from }
  if repeat.length >= repeat.period() {
    fail times.bad_window("A window has to be shorter than its period.")
  }

  Window { ..window, repeat }
}

// Returns one of the team's windows as it stands at `now`, or fails with 404.
fn up_to_date(edit state: State, insider: Insider, id: Str, now: Moment) -> (WindowId, Window) {
  occurrences.catch_up(edit state, (insider.team, id), now)
  insider.window(state, id)
}

// ## Changing
// Only a new class adds to a window, so a full server still takes every other change.

data Changes { classes: ClassNames? = none, until: Moment? = none }
  where classes is not none or until is not none, "needs classes, until or both"

Changes is Json { null_is_none = false }

fn change_window(
  caller: SignedIn<Text>,
  request: Request,
  team: Str,
  id: Str,
  new: Changes,
) -> Response {
  access.write(request, caller, team, (state, tx, insider) => {
    need = apply(edit state, insider, id, new, tx.now)
    (window_id, window) = insider.window(state, id)
    (need, http.json_of(200, window_view(state, window_id, window)))
  })
}

// Returns what room the changes need.
fn apply(edit state: State, insider: Insider, id: Str, new: Changes, now: Moment) -> Need {
  claim state.is_refreshed(old state, insider.team, now)

  // Unless its timer is due, the window changes in just the ways that were asked for.
  claim if succeeds
      and (old state).windows.row((insider.team, id)) is some(was)
      and not (was.next_change() is some(at) and at <= now) {
    state.windows.row((insider.team, id)) == some(Window {
      ..was,
      classes: new.classes else was.classes,
      until: new.until else was.until,
    })
  }

  // A change that adds no class may use the room that's kept back, and no other may.
  claim if succeeds and (old state).windows.row((insider.team, id)) is some(was) {
    (result is :new_data)
        == (new.classes is some(names) and any name in names { not was.classes.has(name) })
      and result is :urgent | :new_data
  }

  if new.until is some(until) { set_end(edit state, insider, id, until, now) }
  names = new.classes else return :urgent
  (window_id, window) = up_to_date(edit state, insider, id, now)
  check_classes(state, insider, names)
  occurrences.cover(edit state, window_id, window, names, now)
  if names.all(name => window.classes.has(name)) { :urgent } else { :new_data }
}

fn set_end(edit state: State, insider: Insider, id: Str, until: Moment, now: Moment) {
  claim state.is_refreshed(old state, insider.team, now)
  claim state.is_rescheduled(old state, (insider.team, id))

  // In an occurrence, any time before the next one will do, in the years 1 to 9999. Nothing else
  // about the window changes, and no class is touched.
  claim if (old state).windows.row((insider.team, id)) is some(was)
      and was.has_begun
      and not (was.until is some(end) and end <= now) {
    succeeds
        == (now < until
          and times.is_readable(until)
          and not (was.repeat is some(it) and was.from + 1m * it.minutes <= until))
      and identical(state.classes, (old state).classes)
      and if succeeds {
        state.windows.row((insider.team, id)) == some(Window { ..was, until })
      }
  }

  (window_id, window) = in_effect(edit state, insider, id, now)
  times.check_year(until)
  if until <= now { fail times.bad_window("A window has to end in the future.") }
  if window.repeat is some(repeat) and window.from + repeat.period() <= until {
    fail times.bad_window("An occurrence has to end before the next one begins.")
  }

  state.windows.put(window_id, Window { ..window, until })
}

fn end_occurrence(caller: SignedIn<Text>, request: Request, team: Str, id: Str) -> Response {
  access.write(request, caller, team, (state, tx, insider) => {
    (window_id, window) = in_effect(edit state, insider, id, tx.now)
    occurrences.end(edit state, window_id, window, tx.now)
    (:urgent, http.empty(204))
  })
}

// Like `up_to_date`, but fails with 409 while the window is scheduled.
fn in_effect(edit state: State, insider: Insider, id: Str, now: Moment) -> (WindowId, Window) {
  (window_id, window) = up_to_date(edit state, insider, id, now)
  if not window.has_begun {
    fail error.conflict("The window isn't in effect.", code: "not_in_effect")
  }

  (window_id, window)
}

fn delete_window(caller: SignedIn<Text>, request: Request, team: Str, id: Str) -> Response {
  access.write(request, caller, team, (state, tx, insider) => {
    (window_id, window) = up_to_date(edit state, insider, id, tx.now)
    occurrences.remove(edit state, window_id, window, tx.now)
    (:urgent, http.empty(204))
  })
}
