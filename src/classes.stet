// The routes for a team's classes.
import error
import json { Json }
import server/http { Created, Request, Response, SignedIn }
import server/verbs { Verbs }
import ./access
import ./masks { MaskView, mask_view }
import ./paging { Page, PageWanted, page_of }
import ./state { Class, ClassId, database, State }

const max_classes = 1000

pub fn add_routes(edit router: http.Router<Text>) {
  router.write("POST /teams/:team/classes", add_class)
  router.read("GET /teams/:team/classes", list_classes)
  router.read("GET /teams/:team/classes/:class", show_class)
}

type ClassName = Text
  where 1 <= it.size <= 64 and it.bytes.all(byte => byte is 'a'..='z' | '0'..='9' | '-' | '_'),
    "must be 1 to 64 lowercase letters, digits, hyphens or underscores"

data NewClass is Json { name: ClassName }

data ClassView is Json {
  name: Text,
  is_masked: Bool,
  masks: List<MaskView>,
  windows: List<Text>,
  submitted: Int,
  merged: Int,
  waiting: Int,
  running: Int,
  succeeded: Int,
  failed: Int,
}

fn class_view(state: State, id: ClassId, class: Class, now: Moment) -> ClassView {
  ClassView {
    name: id.1,
    is_masked: state.is_masked(id, class, now),
    masks: class.masks.map(mask_view),
    windows: state.windows_on(id, now),
    submitted: class.places + class.merged,
    merged: class.merged,
    waiting: class.waiting(),
    running: class.running(),
    succeeded: class.succeeded,
    failed: class.failed,
  }
}

// A class has to be added before it's used, or a mask with a typo would seem to work.
fn add_class(caller: SignedIn<Text>, request: Request, team: Str, new: NewClass) -> Response {
  access.write(request, caller, team, (state, tx, insider) => {
    if state.classes.has((insider.team, new.name)) {
      fail error.conflict("The team already has that class.", code: "class_exists")
    }

    if state.classes.count_under(insider.team) >= max_classes {
      fail error.conflict("The team has too many classes.", code: "too_many_classes")
    }

    state.classes.insert((insider.team, new.name), Class {})
    (:new_data, Created(class_view(state, (insider.team, new.name), Class {}, tx.now)).respond())
  })
}

fn list_classes(
  caller: SignedIn<Text>,
  request: Request,
  team: Str,
  wanted: PageWanted,
) -> Page<ClassView> {
  claim if succeeds { access.reader(_, caller, team) returned _ }

  now = Clock.now()
  database.read(request, state => {
    classes = state.classes.all().under(access.reader(state, caller, team).team)
    page_of(
      classes.page(wanted.from, wanted.limit, (id, class) => class_view(state, id, class, now))
    )
  })
}

fn show_class(caller: SignedIn<Text>, request: Request, team: Str, class: Str) -> ClassView {
  claim if succeeds { access.reader(_, caller, team) returned _ }

  now = Clock.now()
  database.read(request, state => {
    (id, found) = access.reader(state, caller, team).class(state, class)
    class_view(state, id, found, now)
  })
}
