// Each team's recent events, and the live stream of them.
import json { Json }
import sse
import server/http { Request, SignedIn }
import server/rules
import server/updates
import server/verbs { Verbs }
import ./access
import ./state { ClassId, database, Event, EventKind, Job, JobMention, KeyId, State }

const events_kept = 10_000
const batch_size = 100

pub fn add_routes(edit router: http.Router<Text>) {
  router.stream("GET /teams/:team/events", stream_events)
}

// ## Recording

pub fn record_for_class(edit state: State, kind: EventKind, class_id: ClassId, now: Moment) {
  record(edit state, class_id.0, Event { kind, at: now, class: class_id.1, job: none })
}

pub fn record_for_job(edit state: State, kind: EventKind, key: KeyId, job: Job, now: Moment) {
  mention = JobMention { id: job.id, key: key.2, merged: job.merged }
  record(edit state, key.0, Event { kind, at: now, class: key.1, job: mention })
}

fn record(edit state: State, team: Str, take event: Event) {
  number = latest_number(state, team) + 1
  state.events.insert((team, number), event)
  state.events.remove((team, number - events_kept))
}

// A team's events are numbered from 1.
fn latest_number(state: State, team: Str) -> Int {
  for row in state.events.all().under(team).reversed() { return row.key().1 }
  0
}

// ## Streaming

data JobView is Json { id: Text, key: Text, merged: Int }
data EventView is Json { at: Moment, class: Text, job: JobView? }

fn stream_events(caller: SignedIn<Text>, edit out: http.Stream, request: Request, team: Str) {
  resumed_at = request.header("last-event-id").map(text => text.to_int() else -1)
  updates.stream(
    request,
    rules.caller(caller),
    updates.Options {},
    edit out,
    resumed_at,
    () => (database.state(), database.members()),
    (state, last_sent, batch) => {
      next_events(state, access.reader(state, caller, team).team, edit last_sent, edit batch)
    },
  )
}

fn next_events(
  state: State,
  team: Str,
  edit last_sent: Int?,
  edit batch: List<sse.Event>,
) -> updates.Next {
  latest = latest_number(state, team)
  position = last_sent else latest
  is_lost = not (max(latest - events_kept, 0) <= position <= latest)
  if last_sent is none or is_lost {
    // This gives the client an id to resume from, even if nothing happens before it disconnects.
    batch.push(sse.Event {
      name: if is_lost { "missed" } else { "connected" },
      id: "{latest}",
      data: "\{}",
    })

    last_sent = latest
    return :wait
  }

  for row in state.events.all().under(team).after((team, position)).limit(batch_size) {
    (number, event) = (row.key().1, row.value())
    job = event.job.map(it => JobView { id: it.id, key: it.key, merged: it.merged })
    view = EventView { at: event.at, class: event.class, job }
    batch.push(sse.Event { name: event.kind.name, id: "{number}", data: json.encode(view) })
    last_sent = number
  }

  if last_sent == some(latest) { :wait } else { :more }
}
