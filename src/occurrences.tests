import tasks
import server/scenarios { Peers, kill, set_peer, start, wait }
import ./fake_runner { FakeRunner, summary }
import ./scene { with_three_classes }

with scenarios, Peers = FakeRunner {}

const whole_word: List<Text> = ["window_began", "window_drained", "window_ended"]

test "a window drains as its jobs end, through a restart" {
  with_three_classes(team => {
    for (class, input) in [("backup", "good"), ("reindex", "bad"), ("reports", "good")] {
      _ = team.submit(class, "key", input)
      wait(3s)
    }

    window = team.window(["backup", "reindex"])
    expect team.progress(window) == ("draining", 2)
    wait(2s)
    expect team.progress(window) == ("draining", 1)
    kill()
    start([])
    expect team.progress(window) == ("draining", 1)

    last = team.get("/events").int_at("last")
    expect team.event_kinds(after: last) == ["job_failed", "window_drained"]
    expect team.progress(window) == ("drained", 0)

    second = team.window(["reports"])
    expect team.progress(second) == ("draining", 1)
    _ = team.delete(second)
    wait(1m)
    expect team.word_of(second) == ["window_began", "window_ended"]
    expect team.word_of(window) == ["window_began", "window_drained"]
  })
}

test "a job that the runner never saw keeps a window draining until it's held" {
  with_three_classes(team => {
    set_peer("runner", :down)
    _ = team.submit("backup", "db")
    wait(1s)
    window = team.window(["backup"], until: 10m)
    set_peer("runner", :ok)
    wait(29s)
    expect team.progress(window) == ("draining", 1)
    expect team.event_kinds(after: 3) == ["job_held", "window_drained"]
    expect team.progress(window) == ("drained", 0)

    wait(9m)
    expect Peers.jobs.is_empty()
    wait(1m)
    expect summary(Peers.jobs) == ["db="] and team.word_of(window) == whole_word
  })
}

test "each of several windows drains when its own classes do" {
  with_three_classes(team => {
    _ = team.submit("backup", "db")
    wait(5s)
    _ = team.submit("reindex", "orders")
    wait(1s)
    plans: List<List<Text>> = [["backup"], ["backup", "reindex"], ["reports"]]
    windows = tasks.map(plans, classes => team.window(classes, until: 1m))
    later = team.window(["backup"], from: 1h)
    expect team.progress(later) == ("scheduled", 1)
    wait(5s)
    expect windows.map(it => team.word_of(it).has("window_drained")) == [true, false, true]
    wait(1m)
    expect windows.all(it => team.word_of(it) == whole_word)
    _ = team.delete(later)
    expect team.word_of(later).is_empty()
  })
}

test "a window that passed while the server was down is never said to be drained" {
  with_three_classes(team => {
    window = team.window(["backup"], from: 10s, until: 20s)
    kill()
    wait(1m)
    start([])
    expect team.get(window).status() == 404
    expect team.event_kinds(after: 0)
      == ["class_masked", "window_began", "class_reopened", "window_ended"]
  })
}
