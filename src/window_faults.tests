// The rules on windows, as the runner and the clients see them while things fail and race.
import json
import tasks
import server/scenarios { Peers, becomes_true, kill, set_peer, start, wait }
import ./fake_runner { FakeRunner, job_time, summary }
import ./scene { HeardEvent, TestTeam, refusal, server_time, whole_occurrence, with_three_classes }

with scenarios, Peers = FakeRunner {}

fn is_at_work(classes: [Text]) -> Bool {
  Peers.jobs.any(job => classes.has(job.class) and Clock.monotonic() < job.began + job_time)
}

// The classes that a window has once its team has had `after` events.
data Coverage { after: Int = 0, classes: List<Text> }

// Each occurrence begins, perhaps drains, and ends. No job of its classes starts once it has begun,
// and none is heard of once it has drained. Nor does one of them reopen before the end is told.
fn expect_orderly_events(heard: [HeardEvent], window: Str, history: [Coverage]) {
  var said: Text = "window_ended"
  for i, event in heard {
    classes = history.last_where(it => it.after <= i)?.classes else panic("it began with some")
    if event.window is some(it) and window == "/windows/{it.id}" {
      expect (said, event.kind) is ("window_ended", "window_began")
        | ("window_began", "window_drained")
        | ("window_began" | "window_drained", "window_ended")
      said = event.kind
    } else if said != "window_ended" and event.class is some(class) and classes.has(class) {
      expect event.kind != "job_started" and event.kind != "class_masked"
      expect said != "window_drained" or event.job is none
      if event.kind == "class_reopened" {
        expect heard[i..].first_where(later => later.kind != "class_reopened")?.kind
          == some("window_ended")
      }
    }
  }

  expect said == "window_ended"
}

test "whatever fails, a window drains once, and then no job of its classes is at work" {
  set_time_limit(5m)
  with_three_classes(team => {
    classes: List<Text> = ["backup", "reindex"]
    body = `{"classes":["backup","reindex"],"reason":"New disks"}`
    simulate(() => {
      _ = team.with_retry_key("backup").submit("backup", "db")
      _ = tasks.all(
        () => team.with_retry_key("reindex").submit("reindex", "orders"),
        () => team.with_retry_key("window").post("/windows", body),
      )
      wait(11s)
    })

    window = "/windows/{team.with_retry_key("window").post("/windows", body).text_at("id")}"
    expect becomes_true(15m, () => team.progress(window) == ("drained", 0))
    expect not is_at_work(classes)

    begun = Peers.jobs.size
    expect team.with_retry_key("backup").submit("backup", "db").status() == 202
    expect team.with_retry_key("reindex").submit("reindex", "orders").status() == 202
    wait(2m)
    expect Peers.jobs.size == begun

    _ = team.delete(window)
    wait(1m)
    expect summary(Peers.jobs).sorted() == ["db=", "orders="]
    expect team.event_kinds_of(window) == whole_occurrence
    expect_orderly_events(team.events(after: 0), window, [Coverage { classes }])
  })
}

test "when callers move an end as it arrives, the window either goes on unbroken or is over" {
  with_three_classes(team => {
    until = server_time() + 1s
    window = team.window(["backup", "reindex"], until: 1s)
    _ = team.submit("backup", "db")
    wait(until - server_time() - each(50ms, 5ms, 1ms, 0s))
    simulate(only: [], () => {
      _ = tasks.map([1m, 2m], more => team.move_end(window, until + more))
      wait(1s)
    })

    if team.get(window).status() == 200 {
      expect Peers.jobs.is_empty() and not team.event_kinds(after: 0).has("class_reopened")
      _ = team.end(window)
    }

    wait(1m)
    expect team.event_kinds_of(window) == whole_occurrence
    expect Peers.jobs.size == 1
  })
}

test "whatever fails, a change to a window is whole, and a drained one gains no job at work" {
  set_time_limit(5m)
  with_three_classes(team => {
    window = team.window(["backup", "reports"])
    until = server_time() + 1000h
    _ = team.submit("backup", "db")
    simulate(() => {
      _ = tasks.all(
        () => team.submit("reindex", "orders"),
        () => team.cover(window, ["reindex", "backup"], until),
      )
    })

    shown = team.get(window)
    is_changed = shown.json_at("until") != "null"
    expect shown.json_at("classes")
      == if is_changed { `["reindex","backup"]` } else { `["backup","reports"]` }
    expect team.is_masked("reindex") == is_changed and team.is_masked("reports") != is_changed
    expect team.progress(window) == ("drained", 0)
    if is_changed { expect not is_at_work(["reindex"]) }

    begun = Peers.jobs.size
    wait(2m)
    if is_changed { expect Peers.jobs.size == begun }
    expect team.waiting("backup") == ["db=+0"]
    expect team.event_kinds_of(window) == ["window_began", "window_drained"]
  })
}

test "when callers change a window's classes at once, one list wins, and a class in all stays shut" {
  with_three_classes(team => {
    window = team.window(["backup", "reindex"])
    for class in ["backup", "reindex"] { _ = team.submit(class, class) }
    lists: List<List<Text>> = [["backup"], ["reports", "backup"], ["reindex", "backup"]]
    simulate(only: [], () => {
      replies = tasks.map(lists, classes => team.cover(window, classes))
      expect replies[0].status() == 200 and replies[1].status() == 200
      expect replies[2].status() == 200 or refusal(replies[2]) == (409, "class_at_work")
    })

    wait(1s)
    classes = json.decode<List<Text>>(team.get(window).json_at("classes"))
    expect lists.has(classes) and not is_at_work(classes)
    for class in ["reindex", "reports"] { expect team.is_masked(class) == classes.has(class) }

    _ = team.delete(window)
    expect team.event_kinds_of(window) == whole_occurrence
    expect_orderly_events(team.events(after: 0), window, [Coverage { classes: ["backup"] }])
  })
}

// ## Drawn requests
// An action comes every ten seconds, and each planned time is halfway between two of them.

type Class = backup | reindex
type Ticks = Int where 0 <= it <= 7

type Action =
  | submit(Class)
  | plan(Class, covers_both: Bool, delay: Ticks, length: Ticks, repeats: Bool)
  | move_end(Size, Ticks)
  | cover(Size, Class, covers_both: Bool, end: Ticks?)
  | end(Size)
  | delete(Size)
  | toggle_mask
  | toggle_outage
  | let_time_pass
  | crash

type Actions = List<Action> where it.size <= 20

// The model lists each occurrence that isn't over, and repeats every two minutes.
data PlainWindow {
  path: Text,
  classes: List<Text>,
  occurrences: List<(Moment, Moment)>,
  history: List<Coverage>,
}

fn names(class: Class, covers_both: Bool) -> List<Text> {
  if covers_both { ["reindex", "backup"] } else { [class.name] }
}

fn PlainWindow.is_in_effect(self) -> Bool {
  @occurrences.first() is some((from, _)) and from <= server_time()
}

// What a request to change the present occurrence gets, unless it names a bad time.
fn PlainWindow.status(self, usual: Int) -> Int {
  if @occurrences.is_empty() { 404 } else if @is_in_effect() { usual } else { 409 }
}

fn PlainWindow.status_of_move(self, until: Moment) -> Int {
  is_bad = until <= server_time() or (@occurrences.get(1) is some((next, _)) and next <= until)
  @status(if is_bad { 400 } else { 200 })
}

fn PlainWindow.cover(edit self, team: TestTeam, classes: List<Text>, until: Moment?) {
  status = match until {
    some(end) => @status_of_move(end)
    none => if @occurrences.is_empty() { 404 } else { 200 }
  }

  if status != 200 {
    expect team.cover(@path, classes, until).status() == status
    return
  }

  // A job may start or end between these requests, so this looks both before and after.
  last = team.last_event()
  (was_drained, was_busy) = (is_drained(team, @path), is_busy(team, classes))
  reply = team.cover(@path, classes, until)
  if reply.status() != 200 {
    expect refusal(reply) == (409, "class_at_work")
    expect is_drained(team, @path) and (was_busy or is_busy(team, classes))
    return
  }

  if was_drained { expect not is_busy(team, classes) }
  @history.push(Coverage { after: last, classes: classes.filter(class => @classes.has(class)) })
  @history.push(Coverage { after: team.last_event(), classes })
  @classes = classes
  if until is some(end) { @occurrences[0].1 = end }
}

data Model { windows: List<PlainWindow> = [], mask: Text? = none, is_down: Bool = false }

fn Model.act(edit self, team: TestTeam, action: Action) {
  now = server_time()
  match action {
    :submit(class) => expect team.submit(class.name, "{now}").status() == 202
    :plan(class, covers_both, delay, length, repeats) => {
      classes = names(class, covers_both)
      (from, until) = (10s * delay - 5s, 10s * (delay + length) + 5s)
      path = team.window(classes, from, until, if repeats { some(2) } else { none })
      count = if repeats { 20 } else { 1 }
      occurrences = List.filled_by(count, i => (now + from + 2m * i, now + until + 2m * i))
      @windows.push(PlainWindow { path, classes, occurrences, history: [Coverage { classes }] })
    }
    :move_end(which, ticks) => {
      edit window = @windows.get(which % max(@windows.size, 1)) else return
      until = now + 20s * ticks - 5s
      status = team.move_end(window.path, until).status()
      expect status == window.status_of_move(until)
      if status == 200 { window.occurrences[0].1 = until }
    }
    :cover(which, class, covers_both, end) => {
      edit window = @windows.get(which % max(@windows.size, 1)) else return
      window.cover(team, names(class, covers_both), end.map(ticks => now + 20s * ticks - 5s))
    }
    :end(which) => {
      edit window = @windows.get(which % max(@windows.size, 1)) else return
      expect team.end(window.path).status() == window.status(204)
      if window.is_in_effect() { _ = window.occurrences.remove(0) }
    }
    :delete(which) => {
      edit window = @windows.get(which % max(@windows.size, 1)) else return
      expect team.delete(window.path).status()
        == if window.occurrences.is_empty() { 404 } else { 204 }
      window.occurrences.clear()
    }
    :toggle_mask => if @mask.take() is some(path) {
      _ = team.delete(path)
    } else {
      @mask = team.mask("backup")
    }
    :toggle_outage => {
      @is_down = not @is_down
      set_peer("runner", if @is_down { :down } else { :ok }, optional: true)
    }
    :let_time_pass => wait(40s)
    :crash => {
      kill()
      wait(130s)
      start([])
    }
  }
}

fn Model.compare(edit self, team: TestTeam) {
  for edit window in @windows {
    window.occurrences.retain(((_, until)) => server_time() < until)
    shown = team.get(window.path)
    (from, until) = window.occurrences.first() else {
      expect shown.status() == 404
      continue
    }

    for (name, planned) in [("from", from), ("until", until)] {
      expect (json.decode<Moment>(shown.json_at(name)) - planned).abs() < 1s
    }

    expect shown.json_at("classes") == json.encode(window.classes)
    state = shown.text_at("state")
    expect (state != "scheduled") == window.is_in_effect()
    if state == "drained" { expect not is_at_work(window.classes) }
    expect shown.int_at("running") == window.classes.sum(class => with_workers(team, class))
  }

  for class in Class.all {
    covering = @windows.filter(window => window.classes.has(class.name) and window.is_in_effect())
    ids = json.decode<List<Text>>(team.get("/classes/{class.name}").json_at("windows"))
    expect ids.map(id => "/windows/{id}") == covering.map(window => window.path)
    expect team.is_masked(class.name)
      == (not covering.is_empty() or (class is :backup and @mask is not none))
  }
}

data Run is json.Json { is_held: Bool }

fn with_workers(team: TestTeam, class: Str) -> Int {
  runs = json.decode<List<Run>>(team.get("/classes/{class}/running").json_at("items"))
  runs.count(run => not run.is_held)
}

fn is_busy(team: TestTeam, classes: [Text]) -> Bool {
  classes.any(class => with_workers(team, class) > 0)
}

fn is_drained(team: TestTeam, window: Str) -> Bool { team.progress(window).0 == "drained" }

fn check_actions(actions: [Action]) {
  with_three_classes(team => {
    var model = Model {}
    for action in actions {
      wait(server_time().round_down(10s) + 10s - server_time())
      model.compare(team)
      model.act(team, action)
      wait(2s)
      model.compare(team)
    }

    set_peer("runner", :ok, optional: true)
    if model.mask is some(path) { _ = team.delete(path) }
    for window in model.windows { _ = team.delete(window.path) }
    wait(5m)
    expect Peers.jobs.size == actions.count(action => action is :submit(_))

    _ = team.mask("reports")  // so that there's an event to read
    heard = team.events(after: 0)
    for window in model.windows { expect_orderly_events(heard, window.path, window.history) }
    for class in Class.all {
      told = heard.filter(event => event.class == some(class.name) and event.job is none)
      expect told.chunks(2)
        .all(pair => pair.map(it => it.kind) == ["class_masked", "class_reopened"])
    }
  })
}

test "through masks, outages and crashes, windows agree with a plain list of occurrences" (
  actions: Actions,
) {
  set_time_limit(5m)
  check_actions(actions)
}

// Few draws have a job held under a window that then recurs.
test "the same is true when a job is held" {
  var actions: List<Action> = [:toggle_outage, :submit(:backup), :plan(:backup, true, 0, 7, true)]
  actions += [:toggle_outage, :submit(:reindex), :let_time_pass, :move_end(0, 2)]
  actions.push(each(Action.let_time_pass, :crash, :end(0), :toggle_outage))
  check_actions(actions + [:let_time_pass, :let_time_pass, :let_time_pass])
}

// Few draws change the classes of a window while a job has a worker.
test "the same is true when a window's classes change around a job at work" {
  var actions: List<Action> = [:toggle_outage, :submit(:backup)]
  actions.push(:plan(each(Class.all), false, 0, 7, true))
  actions += [:cover(0, each(Class.all), each(false, true), 6), :toggle_outage, :submit(:reindex)]
  check_actions(actions + [:let_time_pass, :let_time_pass, :cover(0, :backup, false, none)])
}
