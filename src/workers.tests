import server/scenarios { Peers, heal_network, kill, set_peer, start, wait }
import ./fake_runner { FakeRunner, long_job_time, summary }
import ./scene { TestTeam, cut_off_runner, new_team, with_class, with_workers }

// The server has eight workers, so a team gets two.
with scenarios, Peers = FakeRunner {}

fn count(team: TestTeam, name: Str) -> Int { team.get("/classes/reindex").int_at(name) }

test "a job of an open class runs at once, and its outcome is counted" {
  with_class("reindex", team => {
    id = team.submit("reindex", "orders", "good").text_at("id")
    _ = team.submit("reindex", "users", "bad")
    wait(100ms)
    expect summary(Peers.jobs) == ["orders=good", "users=bad"]
    expect Peers.jobs[0].id == id and Peers.jobs[0].class == "reindex"
    expect team.path == "/teams/{Peers.jobs[0].team}"
    expect team.get("/classes/reindex/running").text_at("items.0.id") == id
    expect count(team, "running") == 2

    wait(11s)
    expect ["running", "succeeded", "failed"].map(name => count(team, name)) == [0, 1, 1]
  })
}

test "when a mask ends, the newest job of each key starts, in the order of the keys" {
  with_class("reindex", team => {
    _ = team.mask("reindex", until: 1m)
    for i, key in ["c", "a", "c", "d", "b", "a", "c"] { _ = team.submit("reindex", key, "{i}") }
    wait(59s)
    expect Peers.jobs.is_empty()

    wait(30s)
    expect summary(Peers.jobs) == ["c=6", "a=5", "d=3", "b=4"]
    expect count(team, "merged") == 3 and count(team, "succeeded") == 4
  })
}

test "a job that started before a mask runs to its end, and the next one waits" {
  with_class("reindex", team => {
    _ = team.submit("reindex", "orders", "1")
    wait(1s)
    mask = team.mask("reindex")
    _ = team.submit("reindex", "orders", "2")
    wait(1m)
    expect count(team, "succeeded") == 1 and team.waiting("reindex") == ["orders=2+0"]

    _ = team.delete(mask)
    wait(100ms)
    expect summary(Peers.jobs) == ["orders=1", "orders=2"]
  })
}

test "a mask on one class doesn't stop another" {
  with_class("reindex", team => {
    team.add_class("backup")
    _ = team.mask("reindex")
    for class in ["reindex", "backup"] { _ = team.submit(class, "orders", class) }
    wait(1s)
    expect summary(Peers.jobs) == ["orders=backup"]
  })
}

test "jobs that arrive while their key is running merge behind it" {
  with_class("reindex", team => {
    for input in ["1", "2", "3"] {
      _ = team.submit("reindex", "orders", input)
      wait(1s)
    }

    expect summary(Peers.jobs) == ["orders=1"] and team.waiting("reindex") == ["orders=3+1"]
    wait(10s)
    expect summary(Peers.jobs) == ["orders=1", "orders=3"]
  })
}

test "a team with a backlog doesn't hold up another" {
  with_class("reindex", team => {
    for i in 0..20 { _ = team.submit("reindex", "{i}") }
    other = new_team("bo")
    other.add_class("report")
    _ = other.submit("report", "march")
    wait(100ms)
    expect summary(Peers.jobs) == ["0=", "1=", "march="]
  })
}

test "after a crash, a running job keeps its key until the runner reports its end" {
  with_class("reindex", team => {
    _ = team.submit("reindex", "orders", "1")
    wait(1s)
    _ = team.submit("reindex", "orders", "2")
    kill()
    start([])
    wait(5s)
    expect summary(Peers.jobs) == ["orders=1"]
    wait(20s)
    expect summary(Peers.jobs) == ["orders=1", "orders=2"] and count(team, "succeeded") == 2
  })
}

test "an answer that isn't a report doesn't end a job" {
  with_class("reindex", team => {
    set_peer("runner", :status(each(200, 204, 401, 404, 500)))
    _ = team.submit("reindex", "orders")
    wait(5m)
    expect count(team, "running") == 1
    set_peer("runner", :ok)
    wait(90s)
    expect count(team, "succeeded") == 1
  })
}

test "a runner may answer 202, and report when it's asked again"
    with Peers = FakeRunner { answers_early: true } {
  with_class("reindex", team => {
    _ = team.submit("reindex", "orders")
    wait(9s)
    expect count(team, "running") == 1
    wait(7s)
    expect count(team, "succeeded") == 1 and Peers.jobs.size == 1
  })
}

test "a job that hadn't reached the runner when a mask began is held, and frees its worker" {
  with_class("reindex", team => {
    set_peer("runner", :down)
    for key in ["b", "a", "c"] { _ = team.submit("reindex", key) }
    wait(5s)
    mask = team.mask("reindex")
    set_peer("runner", :ok)
    wait(1m)
    expect Peers.jobs.is_empty()
    expect team.get("/classes/reindex/running").json_at("items.0.is_held") == "true"

    team.add_class("backup")
    _ = team.submit("backup", "other")
    wait(20s)
    _ = team.delete(mask)
    wait(30s)
    expect summary(Peers.jobs) == ["other=", "b=", "a=", "c="] and count(team, "succeeded") == 3
  })
}

test "a held job goes on when its class reopens, though nothing is waiting" {
  with_class("reindex", team => {
    set_peer("runner", :down)
    _ = team.submit("reindex", "orders")
    wait(1s)
    _ = team.mask("reindex", until: 1m)
    set_peer("runner", :ok)
    wait(59s)
    expect Peers.jobs.is_empty()
    wait(15s)
    expect count(team, "succeeded") == 1
  })
}

test "a job that began before a mask and a crash is seen to end during the mask" {
  with_class("reindex", team => {
    _ = team.submit("reindex", "orders")
    wait(1s)
    _ = team.mask("reindex")
    kill()
    start([])
    wait(20s)
    expect count(team, "running") == 0 and count(team, "succeeded") == 1
  })
}

test "a job isn't sent when the runner's machine comes back during a mask" {
  with_class("reindex", team => {
    cut_off_runner()
    _ = team.submit("reindex", "orders")
    wait(1s)
    _ = team.mask("reindex")
    wait(5m)
    heal_network()
    wait(2m)
    expect Peers.jobs.is_empty()
  })
}

test "a job isn't held while a call may still bring it to the runner" {
  with_class("reindex", team => {
    set_peer("runner", :late(20s))  // as from a gateway that gives up, but passes the call on
    _ = team.submit("reindex", "orders")
    wait(100ms)
    _ = team.mask("reindex")
    set_peer("runner", :ok)
    wait(2m)
    expect summary(Peers.jobs) == ["orders="]
    expect team.event_kinds(after: 0) == ["job_started", "class_masked", "job_succeeded"]
  })
}

// ## Fewer workers

test "after a restart with fewer workers, a window drains while long jobs keep theirs" {
  with_workers(32, () => {
    (team, other) = (new_team("ann"), new_team("bo"))
    for name in ["long", "short"] { team.add_class(name) }
    other.add_class("new")
    for i in 0..4 { _ = team.submit("long", "{i}", "long") }
    _ = team.submit("short", "x")
    wait(5s)
    window = team.window(["short"])
    expect team.progress(window) == ("draining", 1)

    last = team.last_event()
    kill()
    start(["WORKERS=4"])
    _ = other.submit("new", "y")
    wait(70s)
    expect team.event_kinds(after: last) == ["job_succeeded", "window_drained"]
    expect team.get("/classes/long").int_at("running") == 4 and other.waiting("new") == ["y=+0"]

    wait(long_job_time)
    expect other.get("/classes/new").int_at("succeeded") == 1
  })
}

test "however few workers a restart leaves, ends are recorded, and no job starts past the limits" {
  set_time_limit(5m)
  (workers, long_jobs) = (each(1, 4, 13, 40), each(1, 3, 20))
  with_workers(512, () => {
    teams = ["ann", "bo", "cy"].map(new_team)
    for team in teams {
      for name in ["long", "short", "new"] { team.add_class(name) }
      for i in 0..long_jobs { _ = team.submit("long", "{i}", "long") }
      _ = team.submit("short", "x")
    }

    wait(1s)
    window = teams[0].window(["short"])
    _ = teams[1].mask("long")
    if each(false, true) { kill() }
    start(["WORKERS={workers}"])
    _ = teams[2].submit("new", "y")
    wait(1m)
    expect teams[0].progress(window) == ("drained", 0)
    for team in teams {
      expect team.get("/classes/short").int_at("succeeded") == 1
      expect team.get("/classes/long").int_at("running") == long_jobs
    }

    has_room = 3 * long_jobs < workers and 4 * long_jobs < workers
    expect teams[2].waiting("new").is_empty() == has_room
  })
}
