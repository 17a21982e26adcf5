import server/scenarios { OpenStream, Peers, kill, start, wait }
import ./fake_runner { FakeRunner }
import ./scene { TestTeam, new_team, sign_up, with_server }

fn with_stream(scene: fn(TestTeam, OpenStream)) {
  with_server(() => {
    team = new_team("ann")
    team.add_class("reindex")
    live = team.client.stream("{team.path}/events")
    expect live.next(1s).header("event") == "connected"
    scene(team, live)
  })
}

fn names(live: OpenStream, time: Duration) -> List<Text> {
  live.read_for(time).map(event => event.header("event"))
}

fn resume(team: TestTeam, last_id: Str) -> OpenStream {
  team.client.with_header("last-event-id", last_id).stream("{team.path}/events")
}

test "a team hears when its class reopens, and then of each job"
    with scenarios, Peers = FakeRunner {} {
  with_stream((team, live) => {
    _ = team.mask("reindex", from: 10s, until: 20s)
    expect names(live, 11s) == ["class_masked"]
    _ = team.submit("reindex", "orders")
    id = team.submit("reindex", "orders", "bad").text_at("id")
    expect names(live, 8s).is_empty()

    reopened = live.next(2s)
    expect reopened.header("event") == "class_reopened" and reopened.text_at("class") == "reindex"
    started = live.next(1s)
    expect started.header("event") == "job_started"
    expect started.text_at("job.id") == id and started.int_at("job.merged") == 1
    _ = team.submit("reindex", "orders")
    expect names(live, 30s) == ["job_failed", "job_started", "job_succeeded"]
  })
}

test "a class doesn't reopen between masks that overlap or meet" with scenarios {
  with_stream((team, live) => {
    for (from, until) in [("01", "03"), ("02", "04"), ("04", "05")] {
      window = json.object()
        .put("from", "2027-03-01T09:{from}:00Z")
        .put("until", "2027-03-01T09:{until}:00Z")
      _ = team.post("/classes/reindex/masks", window.finish())
    }

    expect names(live, 290s) == ["class_masked"]
    expect names(live, 20s) == ["class_reopened"]
  })
}

test "a client that resumes hears of a window that passed while the server was down"
    with scenarios {
  with_stream((team, _) => {
    _ = team.mask("reindex", from: 10s, until: 20s)
    kill()
    wait(1m)
    start([])
    expect names(resume(team, "0"), 2s) == ["class_masked", "class_reopened"]
    expect names(resume(team, "1"), 2s) == ["class_reopened"]
    expect names(resume(team, "3"), 2s) == ["missed"]
    expect names(resume(team, "nonsense"), 2s) == ["missed"]
  })
}

test "a member who is removed hears no more" with scenarios {
  with_stream((team, _) => {
    bo = sign_up("bo")
    expect bo.stream("{team.path}/events").response.status() == 404
    id = team.add_member("bo")
    live = bo.stream("{team.path}/events")
    _ = team.delete("/members/{id}")
    _ = team.mask("reindex")
    expect names(live, 2s) == ["connected"]
    expect live.wait_for_close(1s) is not none
  })
}

test "a team's last 10,000 events are kept, and a client that's further behind is told" {
  var state = State {}
  for _ in 0..10_005 {
    record_for_class(edit state, :class_masked, ("a", "x"), Moment.epoch())
  }

  record_for_class(edit state, :class_masked, ("b", "x"), Moment.epoch())
  expect state.events.count_under("a") == 10_000

  var behind: Int? = 4, batch = List<sse.Event>()
  expect next_events(state, "a", edit behind, edit batch) is :wait
  expect behind == some(10_005) and batch.map(event => event.name) == ["missed"]

  var in_time: Int? = 5
  batch.clear()
  while next_events(state, "a", edit in_time, edit batch) is :more {}
  expect batch.size == 10_000
}
