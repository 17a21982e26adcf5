// What reaches the runner during a mask, if calls to it were going wrong as the mask began.
import server/scenarios { Peers, becomes_true, heal_network, set_peer, wait }
import ./fake_runner { FakeRunner, summary }
import ./scene { cut_off_runner, with_class }

with scenarios, Peers = FakeRunner {}

type Outage = refuses | is_cut_off | stalls | hangs_up | is_busy

fn begin(outage: Outage) {
  match outage {
    :refuses => set_peer("runner", :down)
    :is_cut_off => cut_off_runner()
    :stalls => set_peer("runner", :stall)
    :hangs_up => set_peer("runner", :drop)
    :is_busy => set_peer("runner", :status(503))
  }
}

fn end_outage() {
  heal_network()
  set_peer("runner", :ok)
}

type SecondsBefore = Int where 1 <= it <= 70
type SecondsAfter = Int where 5 <= it <= 700

test "once a mask is five seconds old, the end of an outage sends the runner no work" (
  before_mask: SecondsBefore,
  after_mask: SecondsAfter,
) {
  set_time_limit(5m)
  with_class("reindex", team => {
    begin(each(Outage.all))
    _ = team.submit("reindex", "orders")
    wait(1s * before_mask)
    mask = team.mask("reindex")
    wait(1s * after_mask)
    end_outage()
    wait(12m)
    expect Peers.jobs.is_empty()

    _ = team.delete(mask)
    expect becomes_true(1s, () => summary(Peers.jobs) == ["orders="])
  })
}

// The mask begins before the job's second try is due.
test "whatever fails, a job that's held doesn't run until its class reopens" {
  set_time_limit(5m)
  with_class("reindex", team => {
    mask = team.mask("reindex", from: 500ms)
    careful = team.with_retry_key("k")
    simulate(() => {
      _ = careful.submit("reindex", "orders")
      wait(2s)
    })

    expect careful.submit("reindex", "orders").status() == 202
    wait(15m)

    // The job has ended if the runner ever had it. Otherwise it's waiting or held.
    expect team.get("/classes/reindex").int_at("succeeded") == Peers.jobs.size
    expect Peers.jobs.is_empty() or not team.event_kinds(after: 0).has("job_held")

    _ = team.delete(mask)
    wait(1m)
    expect summary(Peers.jobs) == ["orders="]
  })
}
