// The platform's runner, as it behaves on a good day.
import json
import server/scenarios { FakeResponse, PeerRequest, Peers }

pub const job_time = 10s
pub const long_job_time = 9m

pub data FakeJob {
  id: Text,
  team: Text,
  class: Text,
  key: Text,
  input: Text,
  merged: Int,
  began: MonotonicTime,
  began_on: Moment,  // by the server's date, which a simulation may move
  is_reported: Bool = false,
}

// `jobs` are in the order in which they began. Each takes `job_time`, unless its input is "long",
// and fails if that's "bad". The call stays open until the job ends, unless `answers_early` is set.
pub shared type FakeRunner { pub jobs: List<FakeJob> = [], pub answers_early: Bool = false }

pub FakeRunner is Peers {
  fn respond(edit self, request: PeerRequest) -> FakeResponse {
    expect request.header("authorization") == some("Bearer token")
    [method, "jobs", id] = request.route else return FakeResponse { status: 404 }
    if method == "PUT" and not @jobs.any(job => job.id == id) {
      @jobs.push(FakeJob {
        id,
        team: request.text_at("team"),
        class: request.text_at("class"),
        key: request.text_at("key"),
        input: request.text_at("input"),
        merged: request.int_at("merged"),
        began: Clock.monotonic(),
        began_on: request.at,
      })
    }

    edit job = @jobs.first_where(job => job.id == id) else return FakeResponse { status: 404 }
    length = if job.input == "long" { long_job_time } else { job_time }
    time_left = max(job.began + length - Clock.monotonic(), 0s)
    if @answers_early and time_left > 0s { return FakeResponse { status: 202 } }

    job.is_reported = true
    outcome = if job.input == "bad" { "failed" } else { "succeeded" }
    FakeResponse { body: json.object().put("outcome", outcome).finish(), delay_ms: time_left.ms() }
  }
}

// Returns each job that has begun, as "KEY=INPUT".
pub fn summary(jobs: [FakeJob]) -> List<Text> { jobs.map(job => "{job.key}={job.input}") }
