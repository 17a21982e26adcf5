// The stored data and its indexes. rules.stet lists the rules that every change to it has to
// follow.
part rules, rules/access, rules/lines, rules/masks, rules/windows

import json { Json, RawJson }
import server/saved_state { Tx }
import server/store

pub type TeamName = Text where not it.is_blank() and it.char_count() <= 80

// Who the operator's changes are made for. No account or key has this id.
pub const operator_id = "operator"

// `founder` is the operator, or in older data the account that founded the team.
pub data Team { name: TeamName, founder: Text }

// Whoever has a seat in a team may act for it.
pub data Seat { kind: SeatKind, since: Moment }
pub type SeatKind = member | script

// `members` is by team, and leaves out the scripts.
pub data SeatIndexes { holder: store.Index<Text>, members: store.Index<Text> }

pub SeatIndexes is store.Indexes<(Text, Text), Seat> {
  fn add_keys(edit self, id: (Text, Text), seat: Seat) {
    @holder.add(id.1)
    if seat.kind is :member { @members.add(id.0) }
  }
}

pub type ClassId = (Text, Text)      // team and class
pub type KeyId = (Text, Text, Text)  // team, class and key
pub type WindowId = (Text, Text)     // team and id

// A mask with no `until` lasts until it's lifted. `has_begun` is saved, so that a clock that's set
// back can't reopen the class.
pub data Mask { id: Text, from: Moment, until: Moment?, has_begun: Bool = false }

// A class numbers the places in its line as a ticket machine does. `places` is how many it has
// given out, and `started` is how many it has called, so it's also the place that's next. `merged`
// is how many of its jobs have been replaced.
pub data Class {
  masks: List<Mask> = [],
  is_in_window: Bool = false,  // as of when its masks or windows last changed
  places: Int = 0,
  started: Int = 0,
  merged: Int = 0,
  succeeded: Int = 0,
  failed: Int = 0,
  last_turn: Text = "",  // an id from when it last got a worker, since later ids sort later
}

pub fn Class.waiting(self) -> Int { @places - @started }
pub fn Class.running(self) -> Int { @started - @succeeded - @failed }

// A mask is on its class from its first instant, even if the timer is late, until the timer removes
// it.
pub fn Class.has_mask_on(self, now: Moment) -> Bool {
  @masks.any(mask => mask.has_begun or mask.from <= now)
}

// Whether the team was last told that the class is masked.
pub fn Class.is_closed(self) -> Bool { @is_in_window or @masks.any(mask => mask.has_begun) }

// `open` has the classes that may want a worker, by team, and then by who has waited longest.
pub data ClassIndexes { mask_changes: store.Due, open: store.Index<(Text, Text)> }

pub ClassIndexes is store.Indexes<ClassId, Class> {
  fn add_keys(edit self, id: ClassId, class: Class) {
    @mask_changes.add(class.next_mask_change())
    has_jobs = class.waiting() > 0 or class.running() > 0
    if has_jobs and not class.is_closed() { @open.add((id.0, class.last_turn)) }
  }
}

fn Class.next_mask_change(self) -> Moment? {
  @masks.filter_map(mask => if mask.has_begun { mask.until } else { some(mask.from) }).min()
}

pub type RepeatMinutes = Int where 1 <= it <= 525_600

// `length` is how long each occurrence is planned to last.
pub data Repeat { minutes: RepeatMinutes, length: Duration }

pub fn Repeat.period(self) -> Duration { 1m * @minutes }

// `from` and `until` are those of the present or next occurrence. This one row is what covers the
// classes, so it covers all of them or none.
pub data Window {
  classes: List<Text>,
  reason: Text,
  from: Moment,
  until: Moment?,
  repeat: Repeat? = none,
  has_begun: Bool = false,
}

// From then on it covers its classes, even past its `until`, until the timer ends it.
pub fn Window.has_reached_start(self, now: Moment) -> Bool { @has_begun or @from <= now }

// When the timer next has to begin or end it.
pub fn Window.next_change(self) -> Moment? {
  if @has_begun { @until } else { some(@from) }
}

pub data WindowIndexes { changes: store.Due, class: store.Index<ClassId> }

pub WindowIndexes is store.Indexes<WindowId, Window> {
  fn add_keys(edit self, id: WindowId, window: Window) {
    claim every class_id: ClassId {
      @class.has(class_id)
        == ((old @class).has(class_id) or (class_id.0 == id.0 and window.classes.has(class_id.1)))
    }

    @changes.add(window.next_change())
    for name in window.classes { @class.add((id.0, name)) }
  }
}

// `input` is JSON, and `merged` is how many earlier jobs this one stands for. What was submitted is
// read-only, so a job can't keep an earlier one's input and pass for new.
pub type Job {
  pub readonly id: Text,
  pub readonly input: Text,
  pub readonly submitted_at: Moment,
  pub first_submitted_at: Moment,
  pub place: Int,
  pub merged: Int,
}

pub Job is store.Row

pub fn Job.new(id: Str, input: Str, now: Moment, place: Int) -> Job {
  Job { id, input, submitted_at: now, first_submitted_at: now, place, merged: 0 }
}

pub fn Job.input_json(self) -> RawJson {
  RawJson.read_json(@input) else panic("an input was JSON when it was submitted")
}

pub data WaitingIndexes { line: store.Index<(Text, Text, Int)> }

pub WaitingIndexes is store.Indexes<KeyId, Job> {
  fn add_keys(edit self, id: KeyId, job: Job) { @line.add_unique((id.0, id.1, job.place)) }
}

// A job that has started, and hasn't ended. It's held if a mask began before it had reached the
// runner. It then keeps its key, but gives up its worker until the class reopens.
pub data Run { job: Job, started_at: Moment, is_held: Bool = false }

// `working` has the jobs that each have a worker, by team, and `all_working` has them under 0, so
// that a proof can count them. `held` has the rest, by class and place.
pub data RunIndexes {
  working: store.Index<Text>,
  all_working: store.Index<Int>,
  held: store.Index<(Text, Text, Int)>,
}

pub RunIndexes is store.Indexes<KeyId, Run> {
  fn add_keys(edit self, id: KeyId, run: Run) {
    if run.is_held {
      @held.add((id.0, id.1, run.job.place))
    } else {
      @working.add(id.0)
      @all_working.add(0)
    }
  }
}

pub type Outcome = succeeded | failed
pub Outcome is Json

pub type EventKind =
  | class_masked
  | class_reopened
  | job_started
  | job_held
  | job_succeeded
  | job_failed
  | window_began
  | window_drained
  | window_ended

pub data JobMention { id: Text, key: Text, merged: Int }
pub data WindowMention { id: Text, reason: Text }

pub data Event {
  kind: EventKind,
  at: Moment,
  class: Text? = none,
  job: JobMention? = none,
  window: Box<WindowMention>? = none,  // boxed, to keep the other events small
}

pub type State {
  pub teams: store.Table<Text, Team> = store.Table(),

  // By team and holder.
  pub seats: store.Table<(Text, Text), Seat, store.InMemory, SeatIndexes> = store.Table(),
  pub classes: store.Table<ClassId, Class, store.InMemory, ClassIndexes> = store.Table(),
  pub windows: store.Table<WindowId, Window, store.InMemory, WindowIndexes> = store.Table(),

  // A key has at most one row in each of these, so it can't have two jobs waiting or two running.
  pub waiting: store.Table<KeyId, Job, store.InMemory, WaitingIndexes> = store.Table(),
  pub running: store.Table<KeyId, Run, store.InMemory, RunIndexes> = store.Table(),

  // By team and number.
  pub events: store.Table<(Text, Int), Event> = store.Table(),
}

pub State is store.Tables

// Returns the ids of the windows that cover a class, oldest first.
pub fn State.windows_on(self, class_id: ClassId, now: Moment) -> List<Text> {
  claim result.is_empty() == not @has_window_on(class_id, now)

  var ids = List<Text>()
  for row in @windows.all_with_key(it => it.class, class_id) {
    invariant ids.is_empty() == every id: WindowId {
      _rest.rows_left().has(id) or not @is_covering(id, class_id, now)
    }

    if row.read(window => window.has_reached_start(now)) { ids.push(row.key().1) }
  }

  ids
}

// This reads the windows' own classes and times, and not the index.
pub spec fn State.has_window_on(self, class_id: ClassId, now: Moment) -> Bool {
  any id: WindowId { @is_covering(id, class_id, now) }
}

spec fn State.is_covering(self, id: WindowId, class_id: ClassId, now: Moment) -> Bool {
  id.0 == class_id.0
    and @windows.row(id) is some(window)
    and window.classes.has(class_id.1)
    and (window.has_begun or window.from <= now)
}

// Whether a mask or a window covers the class.
pub fn State.is_masked(self, class_id: ClassId, class: Class, now: Moment) -> Bool {
  class.is_in_window or class.has_mask_on(now) or not @windows_on(class_id, now).is_empty()
}

pub const database = saved_state.Database<State>.new()
