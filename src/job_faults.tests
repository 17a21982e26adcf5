// The rules on jobs, masks and workers, as the runner and the clients see them while things fail
// and race.
import tasks
import server/scenarios { Peers, Reply, becomes_true, checkpoint, kill, set_peer, start, wait }
import ./fake_runner { FakeRunner, job_time, summary }
import ./scene { TestTeam, new_team, with_class, with_workers }

with scenarios, Peers = FakeRunner {}, Accepted = AcceptedJobs {}

fn with_watched_class(scene: fn(TestTeam)) {
  with_class("reindex", team => always(has_one_running_and_one_waiting, () => scene(team)))
}

// The key of each job that the server has accepted without replacing another, by the job's id.
shared port Accepted = AcceptedJobs { add, count_for }

type AcceptedJobs { keys: Map<Text, Text> = Map() }

fn AcceptedJobs.add(edit self, id: Str, key: Str) { @keys[id] = key }
fn AcceptedJobs.count_for(self, key: Str) -> Int { @keys.count((_, each) => each == key) }

// No two jobs of a key have overlapped at the runner, and the server has no more than two of them
// that the runner hasn't reported on: one that's running, and one that's waiting.
fn has_one_running_and_one_waiting() -> Bool {
  Peers.jobs.all(job => {
    of_key = Peers.jobs.filter(other => other.key == job.key)
    of_key.count(other => job.began <= other.began < job.began + job_time) == 1
      and Accepted.count_for(job.key) - of_key.count(other => other.is_reported) <= 2
  })
}

// Sending this again doesn't submit a second job.
fn submit_once(team: TestTeam, key: Str, input: Str) -> Reply {
  reply = team.with_retry_key("{key}-{input}").submit("reindex", key, input)
  if reply.end is :status(202) and reply.int_at("merged") == 0 {
    Accepted.add(reply.text_at("id"), key)
  }

  reply
}

fn finish_all_jobs(team: TestTeam) {
  expect becomes_true(15m, () => {
    class = team.get("/classes/reindex")
    class.int_at("waiting") == 0 and class.int_at("running") == 0
  })
}

test "whatever fails, no job is lost, counted twice or run beside another of its key"
    with Peers = FakeRunner { answers_early: true } {
  set_time_limit(5m)
  with_watched_class(team => {
    simulate(() => {
      _ = submit_once(team, "orders", "1")
      wait(1s)
      _ = tasks.map(["2", "3"], input => submit_once(team, "orders", input))
      wait(11s)
    })

    // A client that got no reply can't tell if its job was saved, so it tries again.
    ids = ["1", "2", "3"].map(input => submit_once(team, "orders", input).text_at("id"))
    finish_all_jobs(team)
    class = team.get("/classes/reindex")
    expect class.int_at("submitted") == 3 and class.int_at("succeeded") == Peers.jobs.size
    expect Peers.jobs.size + class.int_at("merged") == 3
    expect Peers.jobs.last()?.id == ids.max()  // Later ids sort later.
  })
}

test "whatever fails, no work begins under a mask, and all that waited is done after it" {
  set_time_limit(5m)
  with_watched_class(team => {
    (from, from_date) = (Clock.monotonic() + 2s, Moment.from_ms(checkpoint().at) + 2s)
    _ = team.mask("reindex", from: 2s, until: 20s)
    simulate(() => {
      _ = submit_once(team, "early", "1")
      wait(3s)
      _ = submit_once(team, "late", "1")
      wait(20s)
    })

    for key in ["early", "late"] { expect submit_once(team, key, "1").status() == 202 }
    finish_all_jobs(team)
    expect summary(Peers.jobs).sorted() == ["early=1", "late=1"]

    // The two clocks agree unless the date jumps, and then the mask may go by either.
    expect not Peers.jobs.any(job => {
      from <= job.began < from + 18s and from_date <= job.began_on < from_date + 18s
    })
  })
}

test "when a lift races with submissions, keys still start in the order they came" {
  with_watched_class(team => {
    mask = team.mask("reindex")
    for key in ["c", "a", "b"] { _ = team.submit("reindex", key, "old") }
    simulate(only: [], () => {
      _ = tasks.all(
        () => team.delete(mask),
        () => team.submit("reindex", "c", "new"),
        () => team.submit("reindex", "d", "new"),
      )
      wait(1s)
    })

    finish_all_jobs(team)
    starts = team.events(after: 0).filter(event => event.kind == "job_started")
    expect starts.map(event => event.job?.key else "").first_items(3) == ["c", "a", "b"]
    expect Peers.jobs.last_where(job => job.key == "c")?.input == some("new")
    expect starts.size + team.get("/classes/reindex").int_at("merged") == 5
  })
}

// The runner has never had more than two jobs at once, or two of one team.
fn keeps_to_two_workers() -> Bool {
  Peers.jobs.all(job => {
    under_way = Peers.jobs.filter(other => other.began <= job.began < other.began + job_time)
    under_way.size <= 2 and under_way.count(other => other.team == job.team) == 1
  })
}

test "whatever fails, three teams share two workers, and a backlog holds up neither of the others" {
  set_time_limit(5m)
  with_workers(2, () => {
    teams = ["ann", "bo", "cy"].map(new_team)
    for team in teams { team.add_class("reindex") }
    always(keeps_to_two_workers, () => {
      for key in ["1", "2", "3", "4"] { _ = teams[0].submit("reindex", key) }
      for team in teams[1..] { _ = team.submit("reindex", "only") }
      simulate(() => wait(11s))

      expect becomes_true(15m, () => teams[0].waiting("reindex").is_empty())
      expect teams.all(team => team.waiting("reindex").is_empty())
      for team in teams { finish_all_jobs(team) }
    })

    expect Peers.jobs.size == 6

    // After the scene, `simulate` repeats some writes, and expects nothing else to be changing.
    for team in teams { _ = team.mask("reindex") }
  })
}

// ## Drawn requests

type Key = a | b | c
type Action = submit(Key) | toggle_mask | toggle_outage | let_jobs_end | let_jobs_be_held | crash
type Actions = List<Action> where it.size <= 20

// A place in the line, with the newest job that was submitted to it.
data Slot { id: Text, key: Text, input: Text, merged: Int }

fn submit_to_slot(team: TestTeam, edit slots: List<Slot>, key: Str, input: Str) {
  receipt = submit_once(team, key, input)
  slot = Slot { id: receipt.text_at("id"), key, input, merged: receipt.int_at("merged") }
  if slot.merged == 0 { return slots.push(slot) }

  at = slots.find_last_where(each => each.key == key) else panic("it replaced a job with its key")
  expect slot.merged == slots[at].merged + 1
  slots[at] = slot
}

fn expect_each_ran_in_order(team: TestTeam, slots: [Slot]) {
  expect Peers.jobs.map(job => (job.id, job.key, job.input, job.merged)).sorted()
    == slots.map(slot => (slot.id, slot.key, slot.input, slot.merged)).sorted()

  // A job that was held starts again, so only its first start counts.
  var started = List<Text>()
  for event in team.events(after: 0) {
    if event.kind == "job_started" { started.push_unique(event.job?.id else "") }
  }

  expect started == slots.map(slot => slot.id)
  class = team.get("/classes/reindex")
  expect class.int_at("merged") == slots.sum(slot => slot.merged)
  expect class.int_at("succeeded") == slots.size
}

test "through masks, outages and crashes, the newest job in each place runs, in order" (
  actions: Actions,
) {
  set_time_limit(5m)
  check_actions(actions)
}

// A mask during an outage of the runner is what holds jobs, and few draws get that far.
test "the same is true when jobs are held, or the mask is lifted before they are" {
  var actions: List<Action> = [:toggle_outage, :submit(:a), :submit(:b), :toggle_mask]
  actions += [:toggle_outage, :submit(:c), :submit(:a), :submit(:c), :let_jobs_end]
  actions.push(each(Action.let_jobs_be_held, :crash, :toggle_mask))
  check_actions(actions + [:let_jobs_be_held])
}

fn check_actions(actions: [Action]) {
  with_watched_class(team => {
    var slots = List<Slot>(), mask: Text? = none, is_down = false
    for i, action in actions {
      (was_masked, begun) = (mask is not none, Peers.jobs.size)
      match action {
        :submit(key) => submit_to_slot(team, edit slots, key.name, "{i}")
        :toggle_mask => if mask.take() is some(path) {
          _ = team.delete(path)
        } else {
          mask = team.mask("reindex")
        }
        :toggle_outage => {
          is_down = not is_down
          set_peer("runner", if is_down { :down } else { :ok })
        }
        :let_jobs_end => wait(job_time)
        :let_jobs_be_held => wait(40s)
        :crash => {
          kill()
          start([])
        }
      }

      wait(300ms)
      if was_masked and mask is not none { expect Peers.jobs.size == begun }
    }

    set_peer("runner", :ok)
    if mask is some(path) { _ = team.delete(path) }
    finish_all_jobs(team)
    expect_each_ran_in_order(team, slots)
  })
}
