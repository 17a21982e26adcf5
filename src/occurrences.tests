import tasks
import time
import server/scenarios { Peers, kill, move_clock, set_peer, start, wait }
import ./fake_runner { FakeRunner, summary }
import ./scene { TestTeam, refusal, server_time, whole_occurrence, with_three_classes }

with scenarios, Peers = FakeRunner {}

test "a window drains as its jobs end, through a restart" {
  with_three_classes(team => {
    for (class, input) in [("backup", "good"), ("reindex", "bad"), ("reports", "good")] {
      _ = team.submit(class, "key", input)
      wait(3s)
    }

    window = team.window(["backup", "reindex"])
    expect team.progress(window) == ("draining", 2)
    wait(2s)
    expect team.progress(window) == ("draining", 1)
    kill()
    start([])
    expect team.progress(window) == ("draining", 1)

    last = team.last_event()
    expect team.event_kinds(after: last) == ["job_failed", "window_drained"]
    expect team.progress(window) == ("drained", 0)

    second = team.window(["reports"])
    expect team.progress(second) == ("draining", 1)
    _ = team.end(second)
    wait(1m)
    expect team.event_kinds_of(second) == ["window_began", "window_ended"]
    expect team.event_kinds_of(window) == ["window_began", "window_drained"]
  })
}

test "a job that the runner never saw keeps a window draining until it's held" {
  with_three_classes(team => {
    set_peer("runner", :down)
    _ = team.submit("backup", "db")
    wait(1s)
    window = team.window(["backup"], until: 10m)
    set_peer("runner", :ok)
    wait(29s)
    expect team.progress(window) == ("draining", 1)
    expect team.event_kinds(after: 3) == ["job_held", "window_drained"]
    expect team.progress(window) == ("drained", 0)

    wait(9m)
    expect Peers.jobs.is_empty()
    wait(1m)
    expect summary(Peers.jobs) == ["db="] and team.event_kinds_of(window) == whole_occurrence
  })
}

test "each of several windows drains when its own classes do" {
  with_three_classes(team => {
    _ = team.submit("backup", "db")
    wait(5s)
    _ = team.submit("reindex", "orders")
    wait(1s)
    plans: List<List<Text>> = [["backup"], ["backup", "reindex"], ["reports"]]
    windows = tasks.map(plans, classes => team.window(classes, until: 1m))
    later = team.window(["backup"], from: 1h)
    expect team.progress(later) == ("scheduled", 1)
    wait(5s)
    expect windows.map(it => team.event_kinds_of(it).has("window_drained")) == [true, false, true]
    wait(1m)
    expect windows.all(it => team.event_kinds_of(it) == whole_occurrence)
    _ = team.delete(later)
    expect team.event_kinds_of(later).is_empty()
  })
}

test "a window that passed while the server was down is never said to be drained" {
  with_three_classes(team => {
    window = team.window(["backup"], from: 10s, until: 20s)
    kill()
    wait(1m)
    start([])
    expect team.get(window).status() == 404
    expect team.event_kinds(after: 0)
      == ["class_masked", "window_began", "class_reopened", "window_ended"]
  })
}

test "a draining window waits for an added class, and drains once when that's dropped" {
  with_three_classes(team => {
    for class in ["backup", "reindex", "reports"] {
      _ = team.submit(class, "key")
      wait(3s)
    }

    window = team.window(["backup"])
    expect team.progress(window) == ("draining", 1)
    added = team.cover(window, ["backup", "reindex"])
    expect added.text_at("state") == "draining" and added.int_at("running") == 2
    wait(2s)
    expect team.progress(window) == ("draining", 1)

    last = team.last_event()
    (heard, dropped) = tasks.all(
      () => team.events(after: last),
      () => {
        wait(500ms)
        team.cover(window, ["backup"])
      },
    )

    expect dropped.text_at("state") == "drained" and dropped.int_at("running") == 0
    expect heard.map(event => event.kind) == ["class_reopened", "window_drained"]
    expect heard[0].class == some("reindex")
    wait(1m)
    expect team.get("/classes/reindex").int_at("succeeded") == 1
    expect team.event_kinds_of(window) == ["window_began", "window_drained"]
  })
}

test "a drained window takes no class that has a job at work, until that has ended or is held" {
  with_three_classes(team => {
    window = team.window(["backup"], until: 1h)
    is_held = each(false, true)
    if is_held { set_peer("runner", :down) }
    _ = team.submit("reindex", "orders")
    wait(1s)

    (was, last) = (team.get(window), team.last_event())
    for until in [none, some(server_time() + 2h)] {
      expect refusal(team.cover(window, ["backup", "reindex"], until)) == (409, "class_at_work")
      expect refusal(team.cover(window, ["reindex"], until)) == (409, "class_at_work")
    }

    expect team.get(window).body == was.body and team.last_event() == last
    expect team.cover(window, ["backup", "reports"]).status() == 200

    // A second window drains the class, and hands it over without opening it.
    second = team.window(["reindex"])
    _ = team.submit("reindex", "users")
    set_peer("runner", :ok, optional: true)
    wait(1m)
    expect team.progress(second) == ("drained", 0)
    expect team.cover(window, ["backup", "reindex"]).text_at("state") == "drained"
    _ = team.delete(second)
    wait(1m)
    expect Peers.jobs.size == if is_held { 0 } else { 1 }
    expect team.event_kinds_of(window) == ["window_began", "window_drained"]
  })
}

// ## Repeats

test "a window recurs, and gives its events each time" {
  with_three_classes(team => {
    window = team.window(["backup"], from: -30s, until: 20s, repeat_minutes: 1)
    for _ in 0..3 {
      expect team.progress(window) == ("drained", 0) and team.is_masked("backup")
      wait(25s)
      expect team.progress(window) == ("scheduled", 0) and not team.is_masked("backup")
      wait(35s)
    }

    _ = team.delete(window)
    wait(5m)
    expect team.event_kinds_of(window)
      == whole_occurrence + whole_occurrence + whole_occurrence + whole_occurrence
  })
}

// Takes a time in 2030, such as "01-06T02:00".
fn in_2030(text: Str) -> Moment { time.parse("2030-{text}:00Z") else panic("it's a time") }

// This leaves a few seconds to go, so that the timers see the time arrive.
fn skip_to(text: Str) {
  move_clock(in_2030(text) - 5s - server_time())
  wait(5s)
}

fn shows(team: TestTeam, window: Str, state: Str, from: Str, until: Str) -> Bool {
  shown = team.get(window)
  shown.text_at("state") == state
    and shown.text_at("from") == "{in_2030(from)}"
    and shown.text_at("until") == "{in_2030(until)}"
}

// The window is each Sunday from 02:00 until 04:00. A script's key doesn't expire.
fn with_weekly_window(classes: List<Text> = ["backup"], scene: fn(TestTeam, Str)) {
  with_three_classes(members => {
    (team, _) = members.new_script("weekly")
    (from, until) = (in_2030("01-06T02:00") - server_time(), in_2030("01-06T04:00") - server_time())
    scene(team, team.window(classes, from, until, repeat_minutes: 10_080))
  })
}

test "moving or ending an occurrence leaves the later ones as planned" {
  with_weekly_window((team, window) => {
    expect shows(team, window, "scheduled", "01-06T02:00", "01-06T04:00")
    expect refusal(team.move_end(window, in_2030("01-06T05:30"))) == (409, "not_in_effect")
    expect refusal(team.end(window)) == (409, "not_in_effect")
    _ = team.submit("backup", "before")
    wait(1m)
    expect summary(Peers.jobs) == ["before="]

    skip_to("01-06T03:50")
    _ = team.submit("backup", "during")
    expect team.move_end(window, in_2030("01-06T05:30")).status() == 200
    expect shows(team, window, "drained", "01-06T02:00", "01-06T05:30")
    wait(101m)
    expect in_2030("01-06T05:30") <= Peers.jobs[1].began_on < in_2030("01-06T05:31")
    expect shows(team, window, "scheduled", "01-13T02:00", "01-13T04:00")

    skip_to("01-13T02:30")
    expect team.end(window).status() == 204 and not team.is_masked("backup")
    expect shows(team, window, "scheduled", "01-20T02:00", "01-20T04:00")

    skip_to("01-20T03:00")
    expect refusal(team.move_end(window, in_2030("01-27T02:00"))) == (400, "bad_window")
    wait(59m)
    expect shows(team, window, "drained", "01-20T02:00", "01-20T04:00")
    wait(61s)
    expect not team.is_masked("backup")
    expect team.event_kinds_of(window) == whole_occurrence + whole_occurrence + whole_occurrence
  })
}

fn masked_classes(team: TestTeam) -> List<Text> {
  classes: List<Text> = ["backup", "reindex", "reports"]
  classes.filter(class => team.is_masked(class))
}

test "a scheduled window's new classes hold for each occurrence, through a restart" {
  with_weekly_window((team, window) => {
    was = team.get(window)
    changed = team.cover(window, ["reports", "reindex"])
    expect changed.status() == 200
    expect changed.body == was.body.replace(`["backup"]`, `["reports","reindex"]`)
    expect shows(team, window, "scheduled", "01-06T02:00", "01-06T04:00") and team.last_event() == 0
    for class in ["backup", "reindex", "reports"] { _ = team.submit(class, "key") }
    wait(1m)
    expect Peers.jobs.size == 3

    kill()
    start([])
    for day in ["01-06", "01-13"] {
      skip_to("{day}T01:59")
      expect masked_classes(team).is_empty()
      wait(1m)
      expect masked_classes(team) == ["reindex", "reports"]
    }
  })
}

test "a change of classes leaves an end where it was moved to, and holds for later occurrences" {
  with_weekly_window(["backup", "reindex"], (team, window) => {
    skip_to("01-06T03:00")
    expect team.move_end(window, in_2030("01-06T05:30")).status() == 200
    last = team.last_event()
    expect team.cover(window, ["reindex", "backup"]).json_at("classes") == `["reindex","backup"]`
    expect team.last_event() == last

    expect team.cover(window, ["reindex"]).status() == 200
    expect team.event_kinds(after: last) == ["class_reopened"]
    expect masked_classes(team) == ["reindex"]
    expect shows(team, window, "drained", "01-06T02:00", "01-06T05:30")

    skip_to("01-13T02:00")
    expect shows(team, window, "drained", "01-13T02:00", "01-13T04:00")
    expect masked_classes(team) == ["reindex"]
    wait(2h + 1s)
    expect masked_classes(team).is_empty()
  })
}

test "a server that starts weeks later, during an occurrence, starts no job until it ends" {
  with_weekly_window((team, window) => {
    skip_to("01-21T12:00")
    expect shows(team, window, "scheduled", "01-27T02:00", "01-27T04:00")

    // The job waits for one of the team's eight workers, or for a mask that ends during the outage.
    if each(true, false) {
      for i in 0..8 { _ = team.submit("reports", "{i}") }
      wait(1s)
    } else {
      _ = team.mask("backup", until: 1h)
    }

    _ = team.submit("backup", "db")
    kill()
    skip_to("02-10T03:00")
    start([])
    expect shows(team, window, "drained", "02-10T02:00", "02-10T04:00")

    wait(1h + 1m)
    began = Peers.jobs.first_where(job => job.key == "db")?.began_on else panic("the job has begun")
    expect in_2030("02-10T04:00") <= began < in_2030("02-10T04:01")
    expect shows(team, window, "scheduled", "02-17T02:00", "02-17T04:00")
  })
}

type Seconds = Int where -200 <= it <= 2000
type Length = Int where 1 <= it < 120

test "the next occurrence is the one that counting periods would reach" (
  length: Length,
  since: Seconds,
) {
  (from, repeat) = (in_2030("01-06T02:00"), Repeat { minutes: 2, length: 1s * length })
  for now in [from + 1s * since, from + repeat.length + 2m * since - each(0s, 1us)] {
    var counted = from + 2m
    while counted + repeat.length <= now { counted += 2m }
    expect next_start(from, repeat, now) == counted
  }
}
