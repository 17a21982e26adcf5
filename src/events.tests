import runtime
import tasks
import server/scenarios { Peers, checkpoint, kill, start, wait }
import ./fake_runner { FakeRunner }
import ./scene { TestTeam, new_team, sign_up, with_class }

test "a team hears when its class reopens, and then of each job"
    with scenarios, Peers = FakeRunner {} {
  with_class("reindex", team => {
    expect team.last_event() == 0
    began = checkpoint().at
    _ = team.mask("reindex", from: 10s, until: 20s)
    expect team.event_kinds(after: 0) == ["class_masked"]
    expect 10_000 <= checkpoint().at - began < 11_000
    _ = team.submit("reindex", "orders")
    id = team.submit("reindex", "orders", "bad").text_at("id")

    reopened = copy team.events(after: 1)[0]
    expect 20_000 <= checkpoint().at - began < 21_000
    expect reopened.kind == "class_reopened" and reopened.class == "reindex"
    started = copy team.events(after: 2)[0]
    expect started.kind == "job_started"
      and started.job?.id == some(id)
      and started.job?.merged == some(1)

    _ = team.submit("reindex", "orders")
    wait(30s)
    expect team.event_kinds(after: 3) == ["job_failed", "job_started", "job_succeeded"]
    expect team.last_event() == 6
    expect team.get("/events?after=6").body == `{"items":[],"last":6,"missed":false}`
  })
}

test "a class doesn't reopen between masks that overlap or meet" with scenarios {
  with_class("reindex", team => {
    for (from, until) in [("01", "03"), ("02", "04"), ("04", "05")] {
      times = json.object()
        .put("from", "2027-03-01T09:{from}:00Z")
        .put("until", "2027-03-01T09:{until}:00Z")
      _ = team.post("/classes/reindex/masks", times.finish())
    }

    wait(290s)
    expect team.event_kinds(after: 0) == ["class_masked"]
    expect team.event_kinds(after: 1) == ["class_reopened"]
  })
}

test "a client that resumes hears of a mask that passed while the server was down" with scenarios {
  with_class("reindex", team => {
    _ = team.mask("reindex", from: 10s, until: 20s)
    kill()
    wait(1m)
    start([])
    expect team.event_kinds(after: 0) == ["class_masked", "class_reopened"]
    expect team.event_kinds(after: 1) == ["class_reopened"]
    expect team.get("/events?after=3").body == `{"items":[],"last":2,"missed":true}`
    expect team.get("/events?after=nonsense").status() == 400
  })
}

test "a member who is removed hears no more" with scenarios {
  with_class("reindex", team => {
    as_bo = TestTeam { client: sign_up("bo"), path: team.path }
    expect as_bo.get("/events").status() == 404
    id = team.add_member("bo")
    (heard, _) = tasks.all(
      () => as_bo.get("/events?after=0"),
      () => {
        wait(1s)
        _ = team.delete("/members/{id}")
        _ = team.mask("reindex")
      },
    )

    expect heard.status() == 404
  })
}

test "a team's last 10,000 events are kept, and a client that's further behind is told" {
  var state = State {}
  for _ in 0..10_005 {
    record_for_class(edit state, :class_masked, ("a", "x"), Moment.epoch())
  }

  record_for_class(edit state, :class_masked, ("b", "x"), Moment.epoch())
  expect state.events.count_under("a") == 10_000
  expect news(state, "a", 4) == News { last: 10_005, missed: true }

  var last = 5, count = 0
  while last < 10_005 {
    batch = news(state, "a", last)
    count += batch.items.size
    last = batch.last
  }

  expect count == 10_000
}

test "while memory is full, each team keeps its last 100 events" with scenarios {
  with_class("reindex", team => {
    quiet = new_team("bo")
    quiet.add_class("reindex")
    _ = quiet.mask("reindex")
    for _ in 0..55 { _ = team.delete(team.mask("reindex")) }
    wait(2m)
    expect team.events(after: 0).size == 110

    runtime.simulate_memory_shortage(true)
    wait(2m)
    expect team.get("/events?after=9").body == `{"items":[],"last":110,"missed":true}`
    expect team.events(after: 10).size == 100
    expect quiet.event_kinds(after: 0) == ["class_masked"]

    runtime.simulate_memory_shortage(false)
    _ = team.mask("reindex")
    wait(2m)
    expect team.events(after: 10).size == 101
  })
}
