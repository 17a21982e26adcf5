// The stored data, and the rules that every change to it has to follow.
import json { Json, RawJson }
import server/saved_state { Tx }
import server/store

pub type TeamName = Text where not it.is_blank() and it.char_count() <= 80

// Who the operator's changes are made for. No account or key has this id.
pub const operator_id = "operator"

// `founder` is the operator, or in older data the account that founded the team.
pub data Team { name: TeamName, founder: Text }

// Whoever has a seat in a team may act for it.
pub data Seat { kind: SeatKind, since: Moment }
pub type SeatKind = member | script

// `members` is by team, and leaves out the scripts.
pub data SeatIndexes { holder: store.Index<Text>, members: store.Index<Text> }

pub SeatIndexes is store.Indexes<(Text, Text), Seat> {
  fn add_keys(edit self, id: (Text, Text), seat: Seat) {
    @holder.add(id.1)
    if seat.kind is :member { @members.add(id.0) }
  }
}

pub type ClassId = (Text, Text)      // team and class
pub type KeyId = (Text, Text, Text)  // team, class and key
pub type WindowId = (Text, Text)     // team and id

// A mask with no `until` lasts until it's lifted. `has_begun` is saved, so that a clock that's set
// back can't reopen the class.
pub data Mask { id: Text, from: Moment, until: Moment?, has_begun: Bool = false }

// A class numbers the places in its line as a ticket machine does. `places` is how many it has
// given out, and `started` is how many it has called, so it's also the place that's next. `merged`
// is how many of its jobs have been replaced.
pub data Class {
  masks: List<Mask> = [],
  is_in_window: Bool = false,  // as of when its masks or windows last changed
  places: Int = 0,
  started: Int = 0,
  merged: Int = 0,
  succeeded: Int = 0,
  failed: Int = 0,
  last_turn: Text = "",  // an id from when it last got a worker, since later ids sort later
}

pub fn Class.waiting(self) -> Int { @places - @started }
pub fn Class.running(self) -> Int { @started - @succeeded - @failed }

// A mask holds from its first instant, even if the timer is late, until the timer removes it.
pub fn Class.is_masked(self, now: Moment) -> Bool {
  @is_in_window or @masks.any(mask => mask.has_begun or mask.from <= now)
}

// Whether the team was last told that the class is masked.
pub fn Class.is_closed(self) -> Bool { @is_in_window or @masks.any(mask => mask.has_begun) }

// `open` has the classes that may want a worker, by team, and then by who has waited longest.
pub data ClassIndexes { mask_changes: store.Due, open: store.Index<(Text, Text)> }

pub ClassIndexes is store.Indexes<ClassId, Class> {
  fn add_keys(edit self, id: ClassId, class: Class) {
    @mask_changes.add(class.next_mask_change())
    has_jobs = class.waiting() > 0 or class.running() > 0
    if has_jobs and not class.is_closed() { @open.add((id.0, class.last_turn)) }
  }
}

fn Class.next_mask_change(self) -> Moment? {
  @masks.filter_map(mask => if mask.has_begun { mask.until } else { some(mask.from) }).min()
}

pub type RepeatMinutes = Int where 1 <= it <= 525_600

// `length` is how long each occurrence is planned to last.
pub data Repeat { minutes: RepeatMinutes, length: Duration }

pub fn Repeat.period(self) -> Duration { 1m * @minutes }

// `from` and `until` are those of the present or next occurrence. This one row is what covers the
// classes, so it covers all of them or none.
pub data Window {
  classes: List<Text>,
  reason: Text,
  from: Moment,
  until: Moment?,
  repeat: Repeat? = none,
  has_begun: Bool = false,
}

// Like a mask, it holds from its first instant until the timer ends it.
pub fn Window.holds(self, now: Moment) -> Bool { @has_begun or @from <= now }

// When the timer next has to begin or end it.
pub fn Window.next_change(self) -> Moment? {
  if @has_begun { @until } else { some(@from) }
}

pub data WindowIndexes { changes: store.Due, class: store.Index<ClassId> }

pub WindowIndexes is store.Indexes<WindowId, Window> {
  fn add_keys(edit self, id: WindowId, window: Window) {
    claim every class_id: ClassId {
      @class.has(class_id)
        == ((old @class).has(class_id) or (class_id.0 == id.0 and window.classes.has(class_id.1)))
    }

    @changes.add(window.next_change())
    for name in window.classes { @class.add((id.0, name)) }
  }
}

// `input` is JSON, and `merged` is how many earlier jobs this one stands for. What was submitted is
// read-only, so a job can't keep an earlier one's input and pass for new.
pub type Job {
  pub readonly id: Text,
  pub readonly input: Text,
  pub readonly submitted_at: Moment,
  pub first_submitted_at: Moment,
  pub place: Int,
  pub merged: Int,
}

pub Job is store.Row

pub fn Job.new(id: Str, input: Str, now: Moment, place: Int) -> Job {
  Job { id, input, submitted_at: now, first_submitted_at: now, place, merged: 0 }
}

pub fn Job.input_json(self) -> RawJson {
  RawJson.read_json(@input) else panic("an input was JSON when it was submitted")
}

pub data WaitingIndexes { line: store.Index<(Text, Text, Int)> }

pub WaitingIndexes is store.Indexes<KeyId, Job> {
  fn add_keys(edit self, id: KeyId, job: Job) { @line.add_unique((id.0, id.1, job.place)) }
}

// A job that has started, and hasn't ended. It's held if a mask began before it had reached the
// runner. It then keeps its key, but gives up its worker until the class reopens.
pub data Run { job: Job, started_at: Moment, is_held: Bool = false }

// `working` has the jobs that each have a worker, by team, and `all_working` has them under 0, so
// that a proof can count them. `held` has the rest, by class and place.
pub data RunIndexes {
  working: store.Index<Text>,
  all_working: store.Index<Int>,
  held: store.Index<(Text, Text, Int)>,
}

pub RunIndexes is store.Indexes<KeyId, Run> {
  fn add_keys(edit self, id: KeyId, run: Run) {
    if run.is_held {
      @held.add((id.0, id.1, run.job.place))
    } else {
      @working.add(id.0)
      @all_working.add(0)
    }
  }
}

pub type Outcome = succeeded | failed
pub Outcome is Json

pub type EventKind =
  | class_masked
  | class_reopened
  | job_started
  | job_held
  | job_succeeded
  | job_failed
  | window_began
  | window_drained
  | window_ended

pub data JobMention { id: Text, key: Text, merged: Int }
pub data WindowMention { id: Text, reason: Text }

pub data Event {
  kind: EventKind,
  at: Moment,
  class: Text? = none,
  job: JobMention? = none,
  window: Box<WindowMention>? = none,  // boxed, to keep the other events small
}

pub type State {
  pub teams: store.Table<Text, Team> = store.Table(),

  // By team and holder.
  pub seats: store.Table<(Text, Text), Seat, store.InMemory, SeatIndexes> = store.Table(),
  pub classes: store.Table<ClassId, Class, store.InMemory, ClassIndexes> = store.Table(),
  pub windows: store.Table<WindowId, Window, store.InMemory, WindowIndexes> = store.Table(),

  // A key has at most one row in each of these, so it can't have two jobs waiting or two running.
  pub waiting: store.Table<KeyId, Job, store.InMemory, WaitingIndexes> = store.Table(),
  pub running: store.Table<KeyId, Run, store.InMemory, RunIndexes> = store.Table(),

  // By team and number.
  pub events: store.Table<(Text, Int), Event> = store.Table(),
}

pub State is store.Tables

// Returns the ids of the windows that hold on a class, oldest first.
pub fn State.windows_on(self, class_id: ClassId, now: Moment) -> List<Text> {
  claim result.is_empty() == not @has_window_on(class_id, now)

  var ids = List<Text>()
  for row in @windows.all_with_key(it => it.class, class_id) {
    invariant ids.is_empty() == every id: WindowId {
      _rest.rows_left().has(id) or not @is_covering(id, class_id, now)
    }

    if row.read(window => window.holds(now)) { ids.push(row.key().1) }
  }

  ids
}

// This reads the windows' own classes and times, and not the index.
pub spec fn State.has_window_on(self, class_id: ClassId, now: Moment) -> Bool {
  any id: WindowId { @is_covering(id, class_id, now) }
}

spec fn State.is_covering(self, id: WindowId, class_id: ClassId, now: Moment) -> Bool {
  id.0 == class_id.0
    and @windows.row(id) is some(window)
    and window.classes.has(class_id.1)
    and (window.has_begun or window.from <= now)
}

// Whether a mask or a window covers the class.
pub fn State.is_masked(self, class_id: ClassId, class: Class, now: Moment) -> Bool {
  class.is_masked(now) or not @windows_on(class_id, now).is_empty()
}

pub const database = saved_state.Database<State>.new()

pub State is saved_state.Stored {
  keeps_members = true
  keeps_jobs = true

  fn rules(before: State, after: State, edit tx: Tx) {
    // A new table won't compile until it's listed here.
    State { teams, seats, classes, windows, waiting, running, events } = after

    teams_are_fixed = teams.all_old_rows(before.teams, _ => false)
    kept_teams_are_fixed = tx.keeps_rule("a team stays as it was founded", teams_are_fixed)
    proved require kept_teams_are_fixed

    founded_by_operator = teams.all_changes(before.teams, (_, _, _) => tx.user_id == operator_id)
    kept_founded_by_operator = tx.keeps_rule("only the operator founds a team", founded_by_operator)
    proved require kept_founded_by_operator

    // So the rules below take the operator for an outsider. A proof doesn't know accounts' ids.
    seats_no_operator =
      seats.all_changes(before.seats, ((_, holder), _, _) => holder != operator_id)
    tx.guard_rule("the operator has no seat", seats_no_operator)

    // A team's first member comes with the team.
    seated_by_insiders = seats.all_changes(before.seats, ((team, _), _, _) => {
      before.seats.has((team, tx.user_id)) or (teams.has(team) and not before.teams.has(team))
    })

    kept_seated_by_insiders =
      tx.keeps_rule("no outsider decides who is in a team", seated_by_insiders)
    proved require kept_seated_by_insiders

    // A proof doesn't know which routes take a script's key.
    seated_by_people = seats.all_changes(before.seats, ((team, _), _, _) => {
      before.seats.get((team, tx.user_id))?.kind != some(:script)
    })

    tx.guard_rule("no script decides who is in its team", seated_by_people)

    // Only the server's own changes have no caller (main.stet).
    changed_by_insiders = classes.all_changes(before.classes, ((team, _), _, _) => {
      tx.user_id == "" or before.seats.has((team, tx.user_id))
    })

    kept_changed_by_insiders =
      tx.keeps_rule("no outsider changes a team's classes", changed_by_insiders)
    proved require kept_changed_by_insiders

    planned_by_insiders = windows.all_changes(before.windows, ((team, _), old_window, _) => {
      (tx.user_id == "" and old_window is not none) or before.seats.has((team, tx.user_id))
    })

    kept_planned_by_insiders =
      tx.keeps_rule("no outsider changes a team's windows", planned_by_insiders)
    proved require kept_planned_by_insiders

    told_by_insiders = events.all_changes(before.events, ((team, _), _, _) => {
      tx.user_id == "" or before.seats.has((team, tx.user_id))
    })

    kept_told_by_insiders = tx.keeps_rule("no outsider changes a team's events", told_by_insiders)
    proved require kept_told_by_insiders

    submitted_by_insiders = waiting.all_changes(before.waiting, ((team, _, _), _, job) => {
      job is none or before.seats.has((team, tx.user_id))
    })

    kept_submitted_by_insiders =
      tx.keeps_rule("only a team submits its jobs", submitted_by_insiders)
    proved require kept_submitted_by_insiders

    // Only the route that submits a job can make one (main.stet), so this has its request's input.
    newest_is_kept = waiting.all_changes(before.waiting, (_, old_job, new_job) => {
      job = new_job else return true
      job.submitted_at == tx.now
        and job.first_submitted_at == (old_job?.first_submitted_at else tx.now)
    })

    kept_newest_is_kept =
      tx.keeps_rule("the job that waits is the one just submitted", newest_is_kept)
    proved require kept_newest_is_kept

    // The runner runs an id only once. A proof doesn't know that `new_id` gives later ids.
    ids_are_new = waiting.all_changes(before.waiting, (key, old_job, new_job) => {
      job = new_job else return true
      (old_job?.id else before.running.get(key)?.job.id else "") < job.id
    })

    tx.guard_rule("a job has a later id than the one before it", ids_are_new)

    merges_are_counted = waiting.all_changes(
      before.waiting,
      ((team, name, _), old_job, new_job) => {
        job = new_job else return true
        old_class = before.classes.get((team, name)) else return false
        class = classes.get((team, name)) else return false
        if old_job is some(replaced) {
          job.merged == replaced.merged + 1 and class.merged == old_class.merged + 1
        } else {
          job.merged == 0 and class.merged == old_class.merged
        }
      },
    )
    kept_merges_are_counted =
      tx.keeps_rule("the merged counts go up by the number of jobs replaced", merges_are_counted)
    proved require kept_merges_are_counted

    // The rules on a class's counters go by ones, so two jobs could otherwise share one step.
    one_at_a_time = waiting.all_changes(before.waiting, (key, _, _) => {
      waiting.all_changes(before.waiting, (other, _, _) => not is_same_line(key, other))
    })

    kept_one_at_a_time = tx.keeps_rule("a line changes by one job at a time", one_at_a_time)
    proved require kept_one_at_a_time

    only_merges_count = classes.all_changes(before.classes, (id, old_class, new_class) => {
      replaces_none = waiting.all_changes(before.waiting, (key, old_job, new_job) => {
        (key.0, key.1) != id or old_job is none or new_job is none
      })

      not replaces_none or (new_class?.merged else 0) == (old_class?.merged else 0)
    })

    kept_only_merges_count =
      tx.keeps_rule("only a replacement moves a class's merged count", only_merges_count)
    proved require kept_only_merges_count

    places_are_kept = waiting.all_changes(before.waiting, ((team, name, _), old_job, new_job) => {
      job = new_job else return true
      job.place == (old_job?.place else before.classes.get((team, name))?.places)
    })

    kept_places_are_kept =
      tx.keeps_rule("a new key joins the end of the line, and keeps its place", places_are_kept)
    proved require kept_places_are_kept

    none_is_lost = waiting.all_changes(before.waiting, (key, old_job, new_job) => {
      new_job is not none or running.get(key)?.job == old_job
    })

    kept_none_is_lost = tx.keeps_rule("a job only leaves the line by starting", none_is_lost)
    proved require kept_none_is_lost

    // A held job never reached the runner, so it can't have an outcome.
    ends_are_counted = running.all_changes(before.running, (key, old_run, new_run) => {
      (some(run), none) = (old_run, new_run) else return true
      old_class = before.classes.get((key.0, key.1)) else return false
      class = classes.get((key.0, key.1)) else return false
      not run.is_held
        and class.succeeded + class.failed == old_class.succeeded + old_class.failed + 1
    })

    kept_ends_are_counted =
      tx.keeps_rule("a job only ends with a worker, and with an outcome", ends_are_counted)
    proved require kept_ends_are_counted

    runs_alone = running.all_changes(before.running, (_, old_run, new_run) => {
      old_run is none or new_run is none or old_run?.job == new_run?.job
    })

    kept_runs_alone = tx.keeps_rule("no job starts while its key has one running", runs_alone)
    proved require kept_runs_alone

    starts_in_order = running.all_changes(before.running, (key, old_run, new_run) => {
      (none, some(run)) = (old_run, new_run) else return true
      before.waiting.get(key) == some(run.job)
        and not waiting.has(key)
        and before.classes.get((key.0, key.1))?.started == some(run.job.place)
        and classes.get((key.0, key.1))?.started == some(run.job.place + 1)
    })

    kept_starts_in_order =
      tx.keeps_rule("the job that starts is the next in its line", starts_in_order)
    proved require kept_starts_in_order

    counts_follow_jobs = classes.all_changes(before.classes, (id, old_class, new_class) => {
      (was, class) = (old_class else Class {}, new_class else Class {})
      starts_none = running.all_changes(before.running, (key, old_run, _) => {
        (key.0, key.1) != id or old_run is not none
      })

      class.waiting() - was.waiting() == waiting.count_under(id) - before.waiting.count_under(id)
        and class.running() - was.running()
          == running.count_under(id) - before.running.count_under(id)
        and (class.started == was.started or not starts_none)
        and class.succeeded >= was.succeeded
        and class.failed >= was.failed
    })

    kept_counts_follow_jobs =
      tx.keeps_rule("a class's counts move with its jobs", counts_follow_jobs)
    proved require kept_counts_follow_jobs

    // This is proved below, as `no_held_job_is_passed`, which doesn't rely on the index.
    held_go_first = running.all_changes(before.running, (key, old_run, new_run) => {
      held = before.running.all_by(it => it.held).under((key.0, key.1))
      not gets_worker(old_run, new_run) or held.limit(1).keys().all(first => first == key)
    })

    tx.guard_rule("held jobs go on in order, ahead of the line", held_go_first)

    // This reads the masks' times itself, so that it would notice a mistake in `is_masked`.
    starts_unmasked = running.all_changes(before.running, (key, old_run, new_run) => {
      if not gets_worker(old_run, new_run) { return true }
      class = before.classes.get((key.0, key.1)) else return false
      class.masks.all(mask => {
        (tx.now < mask.from and not mask.has_begun) or mask.has_ended(tx.now)
      })
    })

    kept_starts_unmasked = tx.keeps_rule("no job starts while its class is masked", starts_unmasked)
    proved require kept_starts_unmasked

    // This is proved below, as `no_start_in_a_window`, which doesn't rely on the index.
    starts_outside_windows = running.all_changes(before.running, (key, old_run, new_run) => {
      if not gets_worker(old_run, new_run) { return true }
      for row in windows.all_with_key(it => it.class, (key.0, key.1)) {
        if row.read(window => window.has_begun or window.from <= tx.now) { return false }
      }

      true
    })

    tx.guard_rule("no job starts while a window covers its class", starts_outside_windows)

    runs_undisturbed = running.all_changes(before.running, (_, _, _) => tx.user_id == "")
    kept_runs_undisturbed =
      tx.keeps_rule("no request, such as for a mask, touches a running job", runs_undisturbed)
    proved require kept_runs_undisturbed

    masks_last = classes.all_changes(before.classes, ((team, _), old_class, new_class) => {
      was = old_class else return true
      class = new_class else return false

      // A request that adds a mask or a job isn't a lift.
      is_lift = before.seats.has((team, tx.user_id))
        and class.masks.size < was.masks.size
        and class == Class { ..was, masks: class.masks, is_in_window: class.is_in_window }
      is_lift
        or was.masks.all(
          mask => mask.has_ended(tx.now) or class.masks.any(kept => kept.continues(mask))
        )
    })

    kept_masks_last = tx.keeps_rule("a mask lasts until it ends or its team lifts it", masks_last)
    proved require kept_masks_last

    windows_are_fixed = windows.all_changes(before.windows, ((team, _), old_window, new_window) => {
      (some(was), some(window)) = (old_window, new_window) else return true
      window.reason == was.reason
        and window.repeat == was.repeat
        and (window.classes == was.classes or before.seats.has((team, tx.user_id)))
    })

    kept_windows_are_fixed = tx.keeps_rule(
      "a window keeps its reason and repeat, and only its team changes its classes",
      windows_are_fixed,
    )
    proved require kept_windows_are_fixed

    classes_follow = windows.all_changes(before.windows, ((team, _), old_window, new_window) => {
      (some(was), some(window)) = (old_window, new_window) else return true
      was.classes == window.classes or (was.classes + window.classes).all(name => {
        class = classes.get((team, name)) else return false
        if window.classes.has(name) {
          class.is_in_window or not window.has_begun
        } else {
          class.is_in_window != after.windows_on((team, name), tx.now).is_empty()
        }
      })
    })

    tx.guard_rule("classes close and reopen in the same change as a window's list", classes_follow)

    // This would notice a class that's opened and closed again within one change.
    never_ajar = events.all_changes(before.events, ((team, _), _, event) => {
      some(Event { kind: :class_reopened, class: some(name), .. }) = event else return true
      after.windows_on((team, name), tx.now).is_empty()
    })

    tx.guard_rule("no class reopens while a window covers it", never_ajar)

    windows_last = windows.all_changes(before.windows, ((team, _), old_window, new_window) => {
      was = old_window else return true
      before.seats.has((team, tx.user_id))
        or (was.until is some(end) and end <= tx.now)
        or new_window == some(Window { ..was, has_begun: true })
    })

    kept_windows_last =
      tx.keeps_rule("an occurrence lasts until its end, unless its team changes it", windows_last)
    proved require kept_windows_last

    if not tx.skips_proof {
      proved require drained_windows_stay_drained(before, after)
      proved require no_start_in_a_window(before, after, tx.now)
      proved require no_held_job_is_passed(before, after)
      proved require if before.has_orderly_lines() { after.has_orderly_lines() }
      proved require if before.has_orderly_lines() { nobody_is_passed(before, after) }
    }
  }
}

// Only the rules use these, so that they'd notice a mistake in the code that they check.
fn Mask.has_ended(self, now: Moment) -> Bool { @until is some(end) and end <= now }

fn Mask.continues(self, earlier: Mask) -> Bool {
  self == earlier or self == Mask { ..earlier, has_begun: true }
}

fn gets_worker(old_run: Run?, new_run: Run?) -> Bool {
  new_run?.is_held == some(false) and old_run?.is_held != some(false)
}

// ## Windows

spec fn no_start_in_a_window(before: State, after: State, now: Moment) -> Bool {
  every key: KeyId {
    if gets_worker(before.running.row(key), after.running.row(key)) {
      not before.has_window_on((key.0, key.1), now) and not after.has_window_on((key.0, key.1), now)
    }
  }
}

// The window has begun, and no job of its classes has a worker.
pub spec fn State.is_drained(self, id: WindowId) -> Bool {
  @windows.row(id) is some(window) and window.has_begun and @is_idle(id.0, window.classes)
}

pub spec fn State.is_idle(self, team: Str, names: [Text]) -> Bool {
  every key: KeyId {
    if key.0 == team and names.has(key.1) and @running.row(key) is some(run) { run.is_held }
  }
}

spec fn drained_windows_stay_drained(before: State, after: State) -> Bool {
  every id: WindowId {
    if before.is_drained(id) and after.windows.row(id)?.has_begun == some(true) {
      after.is_drained(id)
    }
  }
}

// No other window has changed. This one may be gone, but keeps its classes, reason and repeat.
pub spec fn State.is_rescheduled(self, was: State, id: WindowId) -> Bool {
  @windows.differs_only_at(was.windows, id)
    and if @windows.row(id) is some(window) {
      was.windows.row(id) is some(earlier)
        and window.classes == earlier.classes
        and window.reason == earlier.reason
        and window.repeat == earlier.repeat
    }
}

// What a window's beginning or end may do to the other tables: tell its team, and bring the team's
// classes up to `now`.
pub spec fn State.is_refreshed(self, was: State, team: Str, now: Moment) -> Bool {
  identical(@teams, was.teams)
    and identical(@seats, was.seats)
    and identical(@waiting, was.waiting)
    and identical(@running, was.running)
    and (every key: (Text, Int) { key.0 == team or @events.row(key) == was.events.row(key) })
    and (every id: ClassId { id.0 == team or @classes.row(id) == was.classes.row(id) })
    and (every id: ClassId {
      match (was.classes.row(id), @classes.row(id)) {
        (some(earlier), some(class)) => class.is_refreshed(earlier, now)
        (none, none) => true
        else => false
      }
    })
}

spec fn Class.is_refreshed(self, was: Class, now: Moment) -> Bool {
  self == Class { ..was, masks: @masks, is_in_window: @is_in_window }
    and was.masks.all(mask => mask.has_ended(now) or @masks.any(kept => kept.continues(mask)))
}

// ## The order of a line
// The rules above speak of a class's counters. These show that the counters mean what they should.

// Each waiting job has a place of its own, which has been given out and hasn't been called.
spec fn State.has_orderly_lines(self) -> Bool {
  (every id: ClassId {
    if @classes.row(id) is some(class) { class.started <= class.places }
  })
    and (every key: KeyId {
      if @waiting.row(key) is some(job) {
        @classes.row((key.0, key.1)) is some(class) and class.started <= job.place < class.places
      }
    })
    and (every key: KeyId {
      every other: KeyId {
        if is_same_line(key, other) and @waiting.row(key) is some(job) {
          @waiting.row(other)?.place != some(job.place)
        }
      }
    })
}

pub proof fn a_new_server_has_orderly_lines() { claim State {}.has_orderly_lines() }

// A job that starts was ahead of all that were waiting in its class, and one that arrives is
// behind.
spec fn nobody_is_passed(before: State, after: State) -> Bool {
  every key: KeyId {
    every other: KeyId {
      if is_same_line(key, other) and before.waiting.row(other) is some(waiter) {
        match (before.waiting.row(key), after.waiting.row(key)) {
          (some(leaver), none) => leaver.place < waiter.place
          (none, some(newcomer)) => waiter.place < newcomer.place
          else => true
        }
      }
    }
  }
}

// While a job is held, only a held job with an earlier place gets a worker in its class.
spec fn no_held_job_is_passed(before: State, after: State) -> Bool {
  every key: KeyId {
    every other: KeyId {
      if is_same_line(key, other)
          and gets_worker(before.running.row(key), after.running.row(key))
          and before.running.row(other) is some(held)
          and held.is_held {
        before.running.row(key) is some(resumed) and resumed.job.place <= held.job.place
      }
    }
  }
}

fn is_same_line(key: KeyId, other: KeyId) -> Bool {
  key.0 == other.0 and key.1 == other.1 and key.2 != other.2
}
