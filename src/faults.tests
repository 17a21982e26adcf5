// The rules as the runner and the clients see them, while things fail and race.
import tasks
import server/scenarios { Peers, Reply, becomes_true, checkpoint, wait }
import ./fake_runner { FakeRunner, job_time, summary }
import ./scene { TestTeam, new_team, with_server }

with scenarios, Peers = FakeRunner {}, Accepted = AcceptedJobs {}

fn with_class(scene: fn(TestTeam)) {
  with_server(() => {
    team = new_team("ann")
    team.add_class("reindex")
    always(has_one_running_and_one_waiting, () => scene(team))
  })
}

// The key of each job that the server has accepted without replacing another, by the job's id.
shared port Accepted = AcceptedJobs { add, count_for }

type AcceptedJobs { keys: Map<Text, Text> = Map() }

fn AcceptedJobs.add(edit self, id: Str, key: Str) { @keys[id] = key }
fn AcceptedJobs.count_for(self, key: Str) -> Int { @keys.count((_, each) => each == key) }

// No two jobs of a key have overlapped at the runner, and the server has no more than two of them
// that the runner hasn't reported on: one that's running, and one that's waiting.
fn has_one_running_and_one_waiting() -> Bool {
  Peers.jobs.all(job => {
    of_key = Peers.jobs.filter(other => other.key == job.key)
    of_key.count(other => job.began <= other.began < job.began + job_time) == 1
      and Accepted.count_for(job.key) - of_key.count(other => other.is_reported) <= 2
  })
}

// Sending this again doesn't submit a second job.
fn submit_once(team: TestTeam, key: Str, input: Str) -> Reply {
  client = team.client.with_header("idempotency-key", "{key}-{input}")
  reply = TestTeam { client, path: team.path }.submit("reindex", key, input)
  if reply.end is :status(202) and reply.int_at("merged") == 0 {
    Accepted.add(reply.text_at("id"), key)
  }

  reply
}

fn finish_all_jobs(team: TestTeam) {
  expect becomes_true(15m, () => {
    class = team.get("/classes/reindex")
    class.int_at("waiting") == 0 and class.int_at("running") == 0
  })
}

test "whatever fails, no job is lost, counted twice or run beside another of its key"
    with Peers = FakeRunner { answers_early: true } {
  set_time_limit(5m)
  with_class(team => {
    simulate(() => {
      _ = submit_once(team, "orders", "1")
      wait(1s)
      _ = tasks.map(["2", "3"], input => submit_once(team, "orders", input))
      wait(11s)
    })

    // A client that got no reply can't tell if its job was saved, so it tries again.
    ids = ["1", "2", "3"].map(input => submit_once(team, "orders", input).text_at("id"))
    finish_all_jobs(team)
    class = team.get("/classes/reindex")
    expect class.int_at("submitted") == 3 and class.int_at("succeeded") == Peers.jobs.size
    expect Peers.jobs.size + class.int_at("merged") == 3
    expect Peers.jobs.last()?.id == ids.max()  // Later ids sort later.
  })
}

test "whatever fails, no work begins in a window, and all that waited is done after it" {
  set_time_limit(5m)
  with_class(team => {
    (from, from_date) = (Clock.monotonic() + 2s, Moment.from_ms(checkpoint().at) + 2s)
    _ = team.mask("reindex", from: 2s, until: 20s)
    simulate(() => {
      _ = submit_once(team, "early", "1")
      wait(3s)
      _ = submit_once(team, "late", "1")
      wait(20s)
    })

    for key in ["early", "late"] { expect submit_once(team, key, "1").status() == 202 }
    finish_all_jobs(team)
    expect summary(Peers.jobs).sorted() == ["early=1", "late=1"]

    // The two clocks agree unless the date jumps, and then the window may go by either.
    expect not Peers.jobs.any(job => {
      from <= job.began < from + 18s and from_date <= job.began_on < from_date + 18s
    })
  })
}

test "when a lift races with submissions, keys still start in the order they came" {
  with_class(team => {
    mask = team.mask("reindex")
    for key in ["c", "a", "b"] { _ = team.submit("reindex", key, "old") }
    simulate(only: [], () => {
      _ = tasks.all(
        () => team.delete(mask),
        () => team.submit("reindex", "c", "new"),
        () => team.submit("reindex", "d", "new"),
      )
      wait(1s)
    })

    finish_all_jobs(team)
    starts = team.events(after: 0).filter(event => event.kind == "job_started")
    expect starts.map(event => event.job?.key else "").first_items(3) == ["c", "a", "b"]
    expect Peers.jobs.last_where(job => job.key == "c")?.input == some("new")
    expect starts.size + team.get("/classes/reindex").int_at("merged") == 5
  })
}
