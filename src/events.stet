// Each team's recent events, and the route that tells of them as they happen.
import error
import json { Json }
import tasks
import server/http { Request, SignedIn }
import server/rules
import server/updates
import server/verbs { Verbs }
import ./access
import ./room
import ./state {
  ClassId, database, Event, EventKind, Job, JobMention, KeyId, State, Window, WindowId,
  WindowMention,
}

const events_kept = 10_000
const events_kept_when_full = 100
const batch_size = 500

pub fn add_routes(edit router: http.Router<Text>) {
  router.stream("GET /teams/:team/events", listen)
}

pub fn add_trimming(edit router: http.Router<Text>) { router.background(trim_when_full) }

// ## Recording

pub fn record_for_class(edit state: State, kind: EventKind, class_id: ClassId, now: Moment) {
  proved require if kind is :class_reopened { not state.has_window_on(class_id, now) }

  record(edit state, class_id.0, Event { kind, at: now, class: class_id.1 })
}

pub fn record_for_job(edit state: State, kind: EventKind, key: KeyId, job: Job, now: Moment) {
  mention = JobMention { id: job.id, key: key.2, merged: job.merged }
  record(edit state, key.0, Event { kind, at: now, class: key.1, job: mention })
}

pub fn record_for_window(
  edit state: State,
  kind: EventKind,
  id: WindowId,
  window: Window,
  now: Moment,
) {
  proved require if kind is :window_drained { state.is_drained(id) }

  mention = WindowMention { id: id.1, reason: window.reason }
  record(edit state, id.0, Event { kind, at: now, window: Box.of(mention) })
}

fn record(edit state: State, team: Str, take event: Event) {
  number = latest_number(state, team) + 1
  state.events.insert((team, number), event)
  state.events.remove((team, number - events_kept))
}

// A team's events are numbered from 1.
fn latest_number(state: State, team: Str) -> Int {
  for row in state.events.all().under(team).reversed() { return row.key().1 }
  0
}

// ## Trimming

// Masks and jobs go on adding events to a full server, so the older ones have to give way.
fn trim_when_full() {
  while not tasks.is_canceled() {
    count = database.state().events.size()
    if room.measure().has_too_many_events() {
      for team in teams_to_trim(database.state()) {
        database.change(rules.no_caller(), (state, _) => trim(edit state, team))
      }
    }

    _ = Timer.sleep(100ms)
    changed = database.watch(state => state.events.size() != count)
    _ = changed.key.wait_until(1m, () => changed.is_due())
  }
}

fn teams_to_trim(state: State) -> List<Text> {
  state.teams.all().keys().filter(team => state.events.count_under(team) > events_kept_when_full)
}

fn trim(edit state: State, team: Str) {
  last_to_go = latest_number(state, team) - events_kept_when_full
  for key in state.events.all().under(team).through((team, last_to_go)).keys() {
    state.events.remove(key)
  }
}

// ## Listening

// `after` is the `last` of the reply before. A client leaves it out to begin from now.
data EventsWanted is http.Query { after: Size? = none }

data JobView is Json { id: Text, key: Text, merged: Int }
data WindowView is Json { id: Text, reason: Text }
data EventView is Json { kind: Text, at: Moment, class: Text?, job: JobView?, window: WindowView? }

// `missed` says that the events which followed `after` are no longer kept.
data News is Json { items: List<EventView> = [], last: Int, missed: Bool = false }

// Answers as soon as there's news, or with none after 25 seconds.
fn listen(
  caller: SignedIn<Text>,
  edit out: http.Stream,
  request: Request,
  team: Str,
  wanted: EventsWanted,
) {
  claim before news(seen, told_team, _) { told_team == team and seen.seats.has((team, caller.id)) }

  if not room.can_hold(:listener) and not has_news(caller, team, wanted.after) {
    fail error.new(503, "there's no room for another listener", code: "memory")
  }

  _ = updates.long_poll(request, caller.id, updates.PollOptions {}, edit out, () => {
    has_news(caller, team, wanted.after)
  })

  out.send(database.read(request, state => {
    http.json_of(200, news(state, access.reader(state, caller, team).team, wanted.after))
  }))
}

fn has_news(caller: SignedIn<Text>, team: Str, after: Int?) -> Bool {
  state = database.state()
  after != some(latest_number(state, access.reader(state, caller, team).team))
}

fn news(state: State, team: Str, after: Int?) -> News {
  latest = latest_number(state, team)
  position = after else latest
  if not (latest - state.events.count_under(team) <= position <= latest) {
    return News { last: latest, missed: true }
  }

  events = state.events.all().under(team).after((team, position)).limit(batch_size).values()
  News { items: events.map(event_view), last: position + events.size }
}

fn event_view(event: Event) -> EventView {
  job = event.job.map(it => JobView { id: it.id, key: it.key, merged: it.merged })
  window = event.window.map(it => WindowView { id: it.id, reason: it.reason })
  EventView { kind: event.kind.name, at: event.at, class: event.class, job, window }
}
