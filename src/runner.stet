// The platform's runner, which is the service that does the work. OPERATING.md has its protocol.
import error
import json { Json, RawJson }
import tasks
import web
import server/jobs
import ./crowding
import ./state { Job, KeyId, Outcome }

pub const call_timeout = 10m
const max_report_bytes = 65_536

// The masks are looked at before each call, so a call mustn't wait long to leave.
const connect_timeout = 5s

// A call that has failed, or was cut off by a crash, may still reach the runner this much later.
const late_call_limit = 30s

pub type Runner { api: web.Client }

pub fn configured() -> Runner {
  api = web.from_env(url: "RUNNER_URL", bearer: "RUNNER_TOKEN")
  network = web.Network { connect_timeout }
  Runner { api: web.Client { ..api, timeout: call_timeout, network } }
}

data Order is Json { team: Text, class: Text, key: Text, input: RawJson, merged: Int }
data Report is Json { outcome: Outcome }

// Has the runner run the job, unless it already has. Fails if it doesn't say how the job ended.
pub fn Runner.run(self, key: KeyId, job: Job) -> Outcome {
  claim before web.Client.send(_, path, call) {
    path == path_of(job)
      and call.method == "PUT"
      and call.body is :json(body)
      and last json.encode<Order>(order) returned text
      and identical(body, text)
      and (order.team, order.class, order.key) == key
      and order.merged == job.merged
      and RawJson.read_json(job.input) is some(input)
      and identical(order.input, input)
  }

  claim if succeeds {
    last web.Client.send returned sent and sent.status() == some(200)
  }

  order = Order {
    team: key.0,
    class: key.1,
    key: key.2,
    input: job.input_json(),
    merged: job.merged,
  }

  call = web.Request {
    method: "PUT",
    body: :json(json.encode(order)),
    effect: :once,  // It mustn't be sent again without another look at the masks.
    max_body: max_report_bytes,
  }

  outcome_of(@send(job, call))
}

// Like `run`, but can't set the job off. Returns none if no call will bring it to the runner.
pub fn Runner.ask_about(self, job: Job) -> Outcome? {
  claim before web.Client.send(_, path, call) { path == path_of(job) and call.method == "GET" }
  claim if succeeds {
    last web.Client.send returned sent
      and sent.status() == some(if result is none { 404 } else { 200 })
  }

  // A 404 only counts once no earlier call can still arrive.
  claim if succeeds and result is none {
    Timer.sleep(30s) returned :woke and after Timer.sleep(_) returned _ { web.Client.send called }
  }

  question = web.Request { max_body: max_report_bytes }
  first = @send(job, question)
  if first.status() != some(404) { return outcome_of(first) }

  if Timer.sleep(late_call_limit) is not :woke {
    fail error.other("the wait for late calls to the runner was cut short")
  }

  second = @send(job, question)
  if second.status() == some(404) { none } else { outcome_of(second) }
}

// Fails if the call has to give way to another job's.
fn Runner.send(self, job: Job, call: web.Request) -> web.SendResult {
  sent = tasks.cancel_when(() => @api.send(path_of(job), call), crowding.wait_until_turn_ends)
  if sent is :canceled(_) and not tasks.is_canceled() {
    fail jobs.again_in(crowding.wait_after_giving_way)
  }

  sent
}

fn path_of(job: Job) -> Url { "/jobs/{job.id}" }

// Only a report ends a job. After an error or a lost reply, the job may still be running.
fn outcome_of(sent: web.SendResult) -> Outcome {
  claim if succeeds { sent is :response(response) and response.status == 200 }

  match sent {
    :response(response) if response.status == 200 => response.parse_json<Report>().outcome
    :response(response) if response.status == 202 => fail jobs.again_in(5s)
    else => fail error.other("the runner didn't say how a job ended: {sent.describe()}")
  }
}
