// The routes that list a class's waiting and running jobs.
import format
import json { Json, RawJson }
import server/http { Request, SignedIn }
import server/verbs { Verbs }
import ./access
import ./paging { Page, PageWanted, page_of }
import ./state { database, Job }

pub fn add_routes(edit router: http.Router<Text>) {
  router.read("GET /teams/:team/classes/:class/waiting", list_waiting)
  router.read("GET /teams/:team/classes/:class/running", list_running)
}

data JobView is Json {
  id: Text,
  key: Text,
  input: RawJson,
  merged: Int,
  first_submitted_at: Moment,
  submitted_at: Moment,
}

fn job_view(key: Str, job: Job) -> JobView {
  JobView {
    id: job.id,
    key,
    input: job.input_json(),
    merged: job.merged,
    first_submitted_at: job.first_submitted_at,
    submitted_at: job.submitted_at,
  }
}

// Lists the jobs in the order in which they'll start.
fn list_waiting(
  caller: SignedIn<Text>,
  request: Request,
  team: Str,
  class: Str,
  wanted: PageWanted,
) -> Page<JobView> {
  claim if succeeds { access.reader(_, caller, team) returned _ }

  database.read(request, state => {
    (class_id, _) = access.reader(state, caller, team).class(state, class)
    jobs = state.waiting.all_by(it => it.line).under(class_id)
    page_of(jobs.page(wanted.from, wanted.limit, ((_, _, key), job) => job_view(key, job)))
  })
}

data RunView is Json { job: format.Flat<JobView>, started_at: Moment, is_held: Bool }

fn list_running(
  caller: SignedIn<Text>,
  request: Request,
  team: Str,
  class: Str,
  wanted: PageWanted,
) -> Page<RunView> {
  claim if succeeds { access.reader(_, caller, team) returned _ }

  database.read(request, state => {
    (class_id, _) = access.reader(state, caller, team).class(state, class)
    runs = state.running.all().under(class_id)
    page_of(runs.page(wanted.from, wanted.limit, ((_, _, key), run) => {
      RunView {
        job: format.Flat(job_view(key, run.job)),
        started_at: run.started_at,
        is_held: run.is_held,
      }
    }))
  })
}
