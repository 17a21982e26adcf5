// The route that submits a job.
import error
import json { Json, RawJson }
import server/http { Accepted, Request, Response, SignedIn }
import server/verbs { Verbs }
import ./access
import ./line
import ./nesting
import ./state { Job, KeyId }

const max_waiting_jobs = 50_000
const max_input_bytes = 8192
const max_input_depth = 60

pub fn add_routes(edit router: http.Router<Text>) {
  router.write("POST /teams/:team/classes/:class/jobs", submit_job)
}

type JobKey = Text where 1 <= it.size <= 256

data NewJob is Json { key: JobKey, input: RawJson? = none }

// This leaves out the input, because a reply is stored for as long as its idempotency key is.
data Receipt is Json { id: Text, key: Text, merged: Int }

fn submit_job(
  caller: SignedIn<Text>,
  request: Request,
  team: Str,
  class: Str,
  new: NewJob,
) -> Response {
  claim before Job.new(_, saved_input, _, _) { saved_input == (new.input?.text() else "null") }
  claim before line.submit(_, saved_key, _, _, _) { saved_key == (team, class, new.key) }

  input = new.input?.text() else "null"
  if input.size > max_input_bytes {
    fail error.new(413, "An input may have {max_input_bytes} bytes.", code: "input_too_large")
  }

  // The scan comes before the change, so that it holds up no other writer. Its refusal comes after
  // the lookups, so that an unknown team or class gets 404 however deep the input is.
  is_too_deep = nesting.depth_of(input) > max_input_depth
  access.write(request, caller, team, (state, tx, insider) => {
    (class_id, _) = insider.class(state, class)
    if is_too_deep {
      fail error.bad_request("An input may nest {max_input_depth} deep.", code: "input_too_deep")
    }

    key: KeyId = (class_id.0, class_id.1, new.key)
    if not state.waiting.has(key) and state.waiting.count_under(class_id.0) >= max_waiting_jobs {
      fail error.conflict("The team has too many jobs waiting.", code: "too_many_jobs")
    }

    fits = state.waiting.get(key) is some(replaced) and input.size <= replaced.input.size
    job = line.submit(edit state, key, tx.new_id(), input, tx.now)
    receipt = Receipt { id: job.id, key: new.key, merged: job.merged }
    (if fits { :replacement } else { :new_data }, Accepted(receipt).respond())
  })
}
