import server/scenarios { Peers, kill, move_clock, start, wait }
import ./fake_runner { FakeRunner, summary }
import ./scene { TestTeam, new_team, refusal, server_time, whole_occurrence, with_three_classes }

with scenarios, Peers = FakeRunner {}

// Returns the paths of the windows that are in effect on a class.
fn windows_of(team: TestTeam, class: Str) -> List<Text> {
  ids = json.decode<List<Text>>(team.get("/classes/{class}").json_at("windows"))
  ids.map(id => "/windows/{id}")
}

fn events_of(team: TestTeam, class: Str) -> List<Text> {
  events = team.events(after: 0).filter(event => event.class == class and event.job is none)
  events.map(event => event.kind)
}

test "a window masks its classes until it's deleted, and no others" {
  with_three_classes(team => {
    made = team.post("/windows", `{"classes": ["reindex", "backup"], "reason": "New disks"}`)
    expect made.status() == 201 and made.json_at("until") == "null"
    expect made.json_at("repeat_minutes") == "null"
    expect made.json_at("classes") == `["reindex","backup"]`
      and made.text_at("reason") == "New disks"
    expect made.text_at("state") == "drained" and made.int_at("running") == 0
    window = "/windows/{made.text_at("id")}"
    expect team.get(window).body == made.body
    for class in ["backup", "reindex"] {
      expect team.is_masked(class) and windows_of(team, class) == [window]
      expect team.get("/classes/{class}").json_at("masks") == "[]"
    }

    _ = team.submit("reports", "march")
    for i, key in ["a", "b", "a"] { _ = team.submit("reindex", key, "{i}") }
    wait(1m)
    expect summary(Peers.jobs) == ["march="] and team.waiting("reindex") == ["a=2+1", "b=1+0"]

    expect team.delete(window).status() == 204
    wait(1s)
    expect summary(Peers.jobs) == ["march=", "a=2", "b=1"]
    expect team.get(window).status() == 404 and team.delete(window).status() == 404
    expect team.event_kinds_of(window) == whole_occurrence
    for event in team.events(after: 0).filter(event => event.kind.starts_with("window")) {
      expect event.window?.reason == some("New disks") and event.class is none
    }

    for class in ["backup", "reindex"] {
      expect events_of(team, class) == ["class_masked", "class_reopened"]
    }
  })
}

test "a class reopens when the last of its masks and windows is over" {
  with_three_classes(team => {
    mask = team.mask("backup")
    (a, b) = (team.window(["backup", "reindex"]), team.window(["reindex"]))
    expect windows_of(team, "reindex") == [a, b]
    expect team.delete(a.replace("/windows", "/classes/backup/masks")).status() == 404

    expect team.end(a).status() == 204 and team.get(a).status() == 404
    expect team.is_masked("backup") and team.is_masked("reindex")
    _ = team.delete(mask)
    expect not team.is_masked("backup") and team.is_masked("reindex")
    _ = team.delete(b)
    for class in ["backup", "reindex"] {
      expect not team.is_masked(class)
      expect events_of(team, class) == ["class_masked", "class_reopened"]
    }
  })
}

test "a class doesn't reopen between masks and windows that meet" {
  with_three_classes(team => {
    now = server_time()
    for i, is_mask in [true, false, false, true] {
      times = json.object().put("from", "{now + 1m * (i + 1)}").put("until", "{now + 1m * (i + 2)}")
      _ = if is_mask {
        team.post("/classes/backup/masks", times.finish())
      } else {
        team.post("/windows", times.put("classes", ["backup"]).put("reason", "Repair").finish())
      }
    }

    wait(61s)
    _ = team.submit("backup", "db")
    wait(238s)
    expect Peers.jobs.is_empty()
    wait(2s)
    expect Peers.jobs.size == 1 and events_of(team, "backup") == ["class_masked", "class_reopened"]
  })
}

test "a scheduled window holds for its time, across a crash, and is then gone" {
  with_three_classes(team => {
    window = team.window(["backup"], from: 60s, until: 120s)
    kill()
    start([])
    wait(55s)
    expect not team.is_masked("backup") and windows_of(team, "backup").is_empty()
    wait(6s)
    expect team.is_masked("backup") and windows_of(team, "backup") == [window]
    wait(60s)
    expect not team.is_masked("backup") and team.get(window).status() == 404
  })
}

test "setting the clock back doesn't undo a window that has begun" {
  with_three_classes(team => {
    window = team.window(["backup"], until: 1h)
    move_clock(-2h)
    _ = team.submit("backup", "db")
    wait(5s)
    expect windows_of(team, "backup") == [window] and Peers.jobs.is_empty()
  })
}

test "a window that's refused changes nothing" {
  with_three_classes(team => {
    for (body, code) in [
      (`{"classes":["backup","nope"],"reason":"r"}`, "no_such_class"),
      (`{"classes":["backup","Not a name!"],"reason":"r"}`, "no_such_class"),
      (`{"classes":["backup"],"reason":"r","repeat_minutes":60}`, "bad_window"),
      (`{"classes":["backup"],"reason":"r","until":"2027-03-01T08:00:00Z"}`, "bad_window"),
      (
        `{"classes":["backup"],"reason":"r","from":"2030-01-01T00:00:00Z","until":"2030-01-01T00:00:00Z"}`,
        "bad_window",
      ),
    ] {
      expect refusal(team.post("/windows", body)) == (400, code)
    }

    for body in [
      `{"reason":"r"}`,
      `{"classes":[],"reason":"r"}`,
      `{"classes":["backup","reindex","backup"],"reason":"r"}`,
      `{"classes":["backup"]}`,
      `{"classes":["backup"],"reason":" "}`,
    ] {
      expect team.post("/windows", body).status() == 400
    }

    expect not team.is_masked("backup") and team.get("/windows").int_at("items.size") == 0
    expect team.last_event() == 0
  })
}

test "a repeat is a whole number of minutes, longer than the window and at most a year" {
  with_three_classes(team => {
    send = `{"classes":["backup"],"reason":"r","repeat_minutes":N,`
      + `"from":"2030-01-06T02:00:00Z","until":"2030-01-06T04:00:00Z"}`
    expect refusal(team.post("/windows", send.replace("N", "120"))) == (400, "bad_window")
    for minutes in ["0", "-121", "121.5", "525601"] {
      expect team.post("/windows", send.replace("N", minutes)).status() == 400
    }

    for minutes in ["121", "525600"] {
      expect team.post("/windows", send.replace("N", minutes)).json_at("repeat_minutes") == minutes
    }
  })
}

test "a window has at most 100 classes, and 200 characters of reason" {
  with_three_classes(team => {
    names = List.filled_by(101, i => "class-{i}")
    for name in names { team.add_class(name) }
    for (classes, chars, status) in [(101, 200, 400), (100, 201, 400), (100, 200, 201)] {
      body = json.object().put("classes", copy names[..classes]).put("reason", "é".repeat(chars))
      expect team.post("/windows", body.finish()).status() == status
    }

    window = team.window(["backup"])
    expect team.cover(window, names).status() == 400
    expect team.cover(window, copy names[1..]).status() == 200
  })
}

test "a team has at most 100 windows, which are listed oldest first, and aren't counted as masks" {
  with_three_classes(team => {
    made = List.filled_by(100, i => team.window(["backup"], from: 50m - 1m * i))
    body = `{"classes":["reindex"],"reason":"r"}`
    expect refusal(team.post("/windows", body)) == (409, "too_many_windows")
    expect not team.is_masked("reindex")
    expect team.send_mask("backup", from: 1h, until: none).status() == 201

    first = team.get("/windows")
    pages = [first, team.get("/windows?from={first.text_at("next")}")]
    expect List.filled_by(100, i => "/windows/{pages[i / 50].text_at("items.{i % 50}.id")}") == made

    _ = team.delete(made[0])
    expect team.post("/windows", body).status() == 201
  })
}

test "a retry makes no second window" {
  with_three_classes(team => {
    (script, _) = team.new_script("repairs")
    careful = script.with_retry_key("k")
    body = `{"classes":["backup"],"reason":"r"}`
    expect careful.post("/windows", body).body == careful.post("/windows", body).body
    expect team.get("/windows").int_at("items.size") == 1
  })
}

test "moving a window's end, earlier or later, keeps its classes masked until then" {
  with_three_classes(team => {
    window = team.window(["backup", "reindex"], until: each(none, some(10s), some(1h)))
    _ = team.submit("backup", "db")
    expect refusal(team.move_end(window, server_time())) == (400, "bad_window")
    expect team.client.patch("{team.path}{window}", each(`{}`, `{"until":null}`)).status() == 400

    until = server_time() + 1m
    moved = team.move_end(window, until)
    expect moved.status() == 200 and moved.text_at("until") == "{until}"
    expect moved.body == team.get(window).body
    wait(59s)
    expect Peers.jobs.is_empty()
    wait(2s)
    expect Peers.jobs.size == 1 and events_of(team, "reindex") == ["class_masked", "class_reopened"]
    expect team.event_kinds_of(window) == whole_occurrence
    expect team.move_end(window, until + 1h).status() == 404 and team.end(window).status() == 404
  })
}

test "another team's key gets 404 on each of a window's routes" {
  with_three_classes(team => {
    window = team.window(["backup"])
    (other, _) = new_team("bo").new_script("theirs")
    intruder = TestTeam { client: other.client, path: team.path }
    expect intruder.get("/windows").status() == 404
    expect intruder.post("/windows", `{"classes":["backup"],"reason":"r"}`).status() == 404
    for caller in [intruder, other] {
      expect caller.get(window).status() == 404 and caller.delete(window).status() == 404
      expect caller.move_end(window, server_time() + 1m).status() == 404
      expect caller.end(window).status() == 404
    }

    expect team.get(window).json_at("until") == "null"
  })
}

// ## Changing the classes

// Returns the events that follow this number, as "KIND CLASS" or "KIND", without waiting for any.
fn told_since(team: TestTeam, last: Int) -> List<Text> {
  if team.last_event() == last { return [] }
  team.events(after: last).map(event => "{event.kind} {event.class else ""}".trim())
}

test "a window masks an added class at once, and a dropped one reopens" {
  with_three_classes(team => {
    window = team.window(["backup"])
    _ = team.submit("backup", "db")
    last = team.last_event()
    changed = team.cover(window, ["backup", "reindex"])
    expect changed.status() == 200 and changed.body == team.get(window).body
    expect changed.json_at("classes") == `["backup","reindex"]`
    expect team.progress(window) == ("drained", 0)
    expect told_since(team, last) == ["class_masked reindex"]
    expect windows_of(team, "reindex") == [window]

    for i, key in ["a", "b", "a"] { _ = team.submit("reindex", key, "{i}") }
    wait(1m)
    expect team.waiting("reindex") == ["a=2+1", "b=1+0"]
    expect team.get("/classes/reindex").int_at("merged") == 1

    expect team.cover(window, ["backup"]).status() == 200
    wait(1s)
    expect told_since(team, last + 1)
      == ["class_reopened reindex", "job_started reindex", "job_started reindex"]
    expect summary(Peers.jobs) == ["a=2", "b=1"] and team.waiting("backup") == ["db=+0"]
  })
}

test "a class that a mask or another window covers gives no event as it's added or dropped" {
  with_three_classes(team => {
    (a, b) = (team.window(["backup"]), team.window(["reindex", "reports"]))
    mask = team.mask("reports")
    last = team.last_event()
    expect team.cover(a, ["backup", "reindex"]).status() == 200
    expect windows_of(team, "reindex") == [a, b]
    expect team.cover(b, ["backup"]).status() == 200
    expect told_since(team, last).is_empty()
    expect ["backup", "reindex", "reports"].all(class => team.is_masked(class))
    expect "/windows/{team.get("/windows").text_at("items.0.id")}" == a

    _ = team.delete(mask)
    expect told_since(team, last) == ["class_reopened reports"]
    _ = team.delete(a)
    expect told_since(team, last + 1) == ["class_reopened reindex", "window_ended"]
  })
}

test "a change that's refused leaves a window as it was, and one that isn't is made whole" {
  with_three_classes(team => {
    window = team.window(["backup"], until: 2h)
    (was, last, until) = (team.get(window), team.last_event(), server_time() + 3h)
    for end in [none, some(until)] {
      expect refusal(team.cover(window, ["reindex", "nope"], end)) == (400, "no_such_class")
    }

    expect refusal(team.cover(window, ["reindex"], server_time() - 1h)) == (400, "bad_window")
    for body in [
      `{}`,
      `{"classes":[]}`,
      `{"classes":["reindex","reindex"]}`,
      `{"classes":["reindex"],"until":null}`,
      `{"classes":null,"until":"2030-01-01T00:00:00Z"}`,
      `{"classes":["reindex"],"reason":"Another"}`,
    ] {
      expect team.client.patch("{team.path}{window}", body).status() == 400
    }

    (other, _) = new_team("bo").new_script("theirs")
    other.add_class("reindex")
    for caller in [TestTeam { client: other.client, path: team.path }, other] {
      expect caller.cover(window, ["reindex"]).status() == 404
    }

    expect team.get(window).body == was.body and told_since(team, last).is_empty()

    changed = team.cover(window, ["reindex"], until)
    expect changed.json_at("classes") == `["reindex"]` and changed.text_at("until") == "{until}"
    expect team.get(window).body == changed.body
    expect told_since(team, last) == ["class_masked reindex", "class_reopened backup"]

    later = team.window(["backup"], from: 1h, until: 2h)
    expect refusal(team.cover(later, ["reindex"], until)) == (409, "not_in_effect")
    expect team.get(later).json_at("classes") == `["backup"]`
  })
}

test "a change's `until` is checked before its classes are looked up" {
  with_three_classes(team => {
    window = team.window(["backup"])
    was = team.get(window)
    changes = `{"classes":["nope"],"until":"2020-01-01T00:00:00Z"}`
    expect refusal(team.client.patch("{team.path}{window}", changes)) == (400, "bad_window")
    expect team.get(window).body == was.body
  })
}

test "a retry of a change gets its first reply, though the window is gone" {
  with_three_classes(team => {
    window = team.window(["backup"])
    careful = team.with_retry_key("k")
    first = careful.cover(window, ["backup"])
    expect first.status() == 200 and first.text_at("state") == "drained"

    expect team.delete(window).status() == 204
    again = careful.cover(window, ["backup"])
    expect again.status() == 200 and again.body == first.body
    expect team.get(window).status() == 404
  })
}
