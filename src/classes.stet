// The routes for a team's classes and the jobs in them.
import error
import format
import json { Json, RawJson }
import server/http { Accepted, Created, Request, Response, SignedIn }
import server/verbs { Verbs }
import ./access
import ./line
import ./masks { MaskView, mask_view }
import ./paging { Page, PageWanted, page_of }
import ./state { Class, ClassId, database, Job, KeyId, State }

const max_classes = 1000
const max_waiting_jobs = 50_000
const max_input_bytes = 8192
const max_input_depth = 60

pub fn add_routes(edit router: http.Router<Text>) {
  router.write("POST /teams/:team/classes", add_class)
  router.read("GET /teams/:team/classes", list_classes)
  router.read("GET /teams/:team/classes/:class", show_class)
  router.write("POST /teams/:team/classes/:class/jobs", submit_job)
  router.read("GET /teams/:team/classes/:class/waiting", list_waiting)
  router.read("GET /teams/:team/classes/:class/running", list_running)
}

// ## Classes

type ClassName = Text
  where 1 <= it.size <= 64 and it.bytes.all(byte => byte is 'a'..='z' | '0'..='9' | '-' | '_'),
    "must be 1 to 64 lowercase letters, digits, hyphens or underscores"

data NewClass is Json { name: ClassName }

data ClassView is Json {
  name: Text,
  is_masked: Bool,
  masks: List<MaskView>,
  windows: List<Text>,
  submitted: Int,
  merged: Int,
  waiting: Int,
  running: Int,
  succeeded: Int,
  failed: Int,
}

fn class_view(state: State, id: ClassId, class: Class, now: Moment) -> ClassView {
  ClassView {
    name: id.1,
    is_masked: state.is_masked(id, class, now),
    masks: class.masks.map(mask_view),
    windows: state.windows_on(id, now),
    submitted: class.places + class.merged,
    merged: class.merged,
    waiting: class.waiting(),
    running: class.running(),
    succeeded: class.succeeded,
    failed: class.failed,
  }
}

// A class has to be added before it's used, or a mask with a typo would seem to work.
fn add_class(caller: SignedIn<Text>, request: Request, team: Str, new: NewClass) -> Response {
  access.write(request, caller, team, (state, tx, insider) => {
    if state.classes.has((insider.team, new.name)) {
      fail error.conflict("The team already has that class.", code: "class_exists")
    }

    if state.classes.count_under(insider.team) >= max_classes {
      fail error.conflict("The team has too many classes.", code: "too_many_classes")
    }

    state.classes.insert((insider.team, new.name), Class {})
    (:new_data, Created(class_view(state, (insider.team, new.name), Class {}, tx.now)).respond())
  })
}

fn list_classes(
  caller: SignedIn<Text>,
  request: Request,
  team: Str,
  wanted: PageWanted,
) -> Page<ClassView> {
  claim if succeeds { access.reader(_, caller, team) returned _ }

  now = Clock.now()
  database.read(request, state => {
    classes = state.classes.all().under(access.reader(state, caller, team).team)
    page_of(
      classes.page(wanted.from, wanted.limit, (id, class) => class_view(state, id, class, now))
    )
  })
}

fn show_class(caller: SignedIn<Text>, request: Request, team: Str, class: Str) -> ClassView {
  claim if succeeds { access.reader(_, caller, team) returned _ }

  now = Clock.now()
  database.read(request, state => {
    (id, found) = access.reader(state, caller, team).class(state, class)
    class_view(state, id, found, now)
  })
}

// ## Jobs

type JobKey = Text where 1 <= it.size <= 256

data NewJob is Json { key: JobKey, input: RawJson? = none }

// This leaves out the input, because a reply is stored for as long as its idempotency key is.
data Receipt is Json { id: Text, key: Text, merged: Int }

fn submit_job(
  caller: SignedIn<Text>,
  request: Request,
  team: Str,
  class: Str,
  new: NewJob,
) -> Response {
  claim before Job.new(_, saved_input, _, _) { saved_input == (new.input?.text() else "null") }
  claim before line.submit(_, saved_key, _, _, _) { saved_key == (team, class, new.key) }

  input = new.input?.text() else "null"
  if input.size > max_input_bytes {
    fail error.new(413, "An input may have {max_input_bytes} bytes.", code: "input_too_large")
  }

  is_too_deep = depth_of(input) > max_input_depth
  access.write(request, caller, team, (state, tx, insider) => {
    (class_id, _) = insider.class(state, class)
    if is_too_deep {
      fail error.bad_request("An input may nest {max_input_depth} deep.", code: "input_too_deep")
    }

    key: KeyId = (class_id.0, class_id.1, new.key)
    if not state.waiting.has(key) and state.waiting.count_under(class_id.0) >= max_waiting_jobs {
      fail error.conflict("The team has too many jobs waiting.", code: "too_many_jobs")
    }

    fits = state.waiting.get(key) is some(replaced) and input.size <= replaced.input.size
    job = line.submit(edit state, key, tx.new_id(), input, tx.now)
    receipt = Receipt { id: job.id, key: new.key, merged: job.merged }
    (if fits { :replacement } else { :new_data }, Accepted(receipt).respond())
  })
}

// How deep valid JSON nests its arrays and objects, where `[]` is one deep.
fn depth_of(input: Str) -> Int {
  var depth = 0, deepest = 0, is_in_string = false, is_escaped = false
  for byte in input.bytes {
    match byte {
      _ if is_escaped => is_escaped = false
      '\\' => is_escaped = true
      '"' => is_in_string = not is_in_string
      '[' | '{' if not is_in_string => depth += 1
      ']' | '}' if not is_in_string => depth -= 1
      else => {}
    }

    deepest = max(deepest, depth)
  }

  deepest
}

data JobView is Json {
  id: Text,
  key: Text,
  input: RawJson,
  merged: Int,
  first_submitted_at: Moment,
  submitted_at: Moment,
}

fn job_view(key: Str, job: Job) -> JobView {
  JobView {
    id: job.id,
    key,
    input: job.input_json(),
    merged: job.merged,
    first_submitted_at: job.first_submitted_at,
    submitted_at: job.submitted_at,
  }
}

// Lists the jobs in the order in which they'll start.
fn list_waiting(
  caller: SignedIn<Text>,
  request: Request,
  team: Str,
  class: Str,
  wanted: PageWanted,
) -> Page<JobView> {
  claim if succeeds { access.reader(_, caller, team) returned _ }

  database.read(request, state => {
    (class_id, _) = access.reader(state, caller, team).class(state, class)
    jobs = state.waiting.all_by(it => it.line).under(class_id)
    page_of(jobs.page(wanted.from, wanted.limit, ((_, _, key), job) => job_view(key, job)))
  })
}

data RunView is Json { job: format.Flat<JobView>, started_at: Moment, is_held: Bool }

fn list_running(
  caller: SignedIn<Text>,
  request: Request,
  team: Str,
  class: Str,
  wanted: PageWanted,
) -> Page<RunView> {
  claim if succeeds { access.reader(_, caller, team) returned _ }

  database.read(request, state => {
    (class_id, _) = access.reader(state, caller, team).class(state, class)
    runs = state.running.all().under(class_id)
    page_of(runs.page(wanted.from, wanted.limit, ((_, _, key), run) => {
      RunView {
        job: format.Flat(job_view(key, run.job)),
        started_at: run.started_at,
        is_held: run.is_held,
      }
    }))
  })
}
