// These tests break each rule in `State.rules` on purpose. The routes never do, so nothing else
// would notice if a rule were weakened.
import ./line
import ./masks

const noon = Moment.from_ms(1_800_000_000_000)
const reindex: ClassId = ("team", "reindex")

fn key(name: Str) -> KeyId { (reindex.0, reindex.1, name) }

fn submit(edit state: State, name: Str, id: Str = "later", at: Moment = noon) {
  _ = line.submit(edit state, key(name), id, "null", at)
}

// Ann's team has the key "busy" running, and "first", "second" and "busy" waiting in that order.
fn busy_state() -> State {
  var state = State {}
  state.teams.insert("team", Team { name: "Search", founder: "ann" })
  state.seats.insert(("team", "ann"), Seat { kind: :member, since: noon })
  state.classes.insert(reindex, Class {})
  submit(edit state, "busy", "0", noon - 1h)
  _ = line.start(edit state, reindex, noon - 1h)
  for i, name in ["first", "second", "busy"] { submit(edit state, name, "{i + 1}", noon - 1h) }
  state
}

// Returns the rule that this edit breaks, or "".
fn rule_broken_from(before: State, user_id: Str, make_edit: fn(edit State)) -> Text {
  var after = copy before, tx = saved_state.fake_tx(user_id, noon)
  make_edit(edit after)
  saved_state.run_rules(before, after, edit tx)
  tx.broken_rule.map(rule => "{rule}") else ""
}

// The same for an edit of `busy_state`, where the class has these masks.
fn broken_rule(user_id: Str, masks: List<Mask> = [], make_edit: fn(edit State)) -> Text {
  var before = busy_state()
  _ = before.classes.update(reindex, class => { class.masks = masks })
  rule_broken_from(before, user_id, make_edit)
}

// Starts a waiting job without any of the usual checks.
fn force_start(edit state: State, name: Str) {
  job = state.waiting.get(key(name)) else panic("it's waiting")
  state.waiting.remove(key(name))
  state.running.put(key(name), Run { job, started_at: noon })
  _ = state.classes.update(reindex, class => { class.started += 1 })
}

test "an outsider can't change a team" {
  expect broken_rule("ann", state => submit(edit state, "new")) == ""
  expect broken_rule("bo", state => submit(edit state, "new")).contains("no outsider")
  expect broken_rule("", state => submit(edit state, "new")).contains("only a team submits")
  expect broken_rule("bo", state => state.seats.remove(("team", "ann"))).contains("no outsider")
  expect broken_rule("ann", state => state.teams.remove("team")).contains("as it was founded")

  event = Event { kind: :class_reopened, at: noon, class: "reindex", job: none }
  expect broken_rule("bo", state => state.events.insert(("team", 1), event)).contains("events")
}

fn found(edit state: State, member: Str) {
  state.teams.insert("new", Team { name: "Mail", founder: operator_id })
  state.seats.insert(("new", member), Seat { kind: :member, since: noon })
}

test "only the operator founds a team, and it has no seat in any" {
  expect broken_rule(operator_id, state => found(edit state, "ann")) == ""
  expect broken_rule(each("ann", ""), state => found(edit state, "ann"))
    .contains("only the operator")
  expect broken_rule(operator_id, state => found(edit state, operator_id)).contains("no seat")

  seat = Seat { kind: :member, since: noon }
  expect broken_rule("ann", state => state.seats.insert(("team", operator_id), seat))
    .contains("no seat")
  expect broken_rule("ann", state => state.seats.insert(("new", "ann"), seat))
    .contains("no outsider")
  expect broken_rule(operator_id, state => state.seats.insert(("team", "bo"), seat))
    .contains("no outsider")
  expect broken_rule(operator_id, state => submit(edit state, "new")).contains("no outsider")
}

test "a script can't add or remove a member or a key" {
  var before = busy_state()
  before.seats.insert(("team", "key:1"), Seat { kind: :script, since: noon })
  seat = Seat { kind: each(SeatKind.all), since: noon }
  expect rule_broken_from(before, "ann", state => state.seats.insert(("team", "new"), seat)) == ""
  expect rule_broken_from(before, "key:1", state => state.seats.insert(("team", "new"), seat))
    .contains("no script")
  expect rule_broken_from(before, "key:1", state => state.seats.remove(("team", "ann")))
    .contains("no script")
}

test "a merge has to be counted once, and keep its place" {
  expect broken_rule("ann", state => submit(edit state, "first")) == ""
  expect broken_rule("ann", state => {
    submit(edit state, "first")
    _ = state.classes.update(reindex, class => { class.merged += 1 })
  }).contains("merged counts")

  expect broken_rule("ann", state => {
    submit(edit state, "first")
    _ = state.waiting.update(key("first"), job => { job.place = 9 })
  }).contains("keeps its place")
}

test "a merge can't keep the older job, or its id" {
  expect broken_rule("ann", state => {
    _ = state.waiting.update(key("first"), job => { job.merged += 1 })
    add_to_merged(edit state, 1)
  }).contains("just submitted")

  expect broken_rule("ann", state => {
    submit(edit state, "first")
    _ = state.waiting.update(key("first"), job => { job.first_submitted_at = noon })
  }).contains("just submitted")

  expect broken_rule("ann", state => submit(edit state, "first", id: "1")).contains("a later id")
}

fn add_to_merged(edit state: State, amount: Int) {
  _ = state.classes.update(reindex, class => { class.merged += amount })
}

test "nothing but a replacement moves a class's merged count" {
  expect broken_rule("ann", state => add_to_merged(edit state, each(1, -1)))
    .contains("only a replacement")
  expect broken_rule("", state => {
    line.end(edit state, key("busy"), :succeeded)
    add_to_merged(edit state, 1)
  }).contains("only a replacement")

  expect broken_rule("ann", state => state.classes.insert(("team", "new"), Class { merged: 1 }))
    .contains("only a replacement")

  // Two jobs are replaced, and one is counted.
  expect broken_rule("ann", state => {
    for name in ["first", "second"] { submit(edit state, name) }
    add_to_merged(edit state, -1)
  }).contains("one job at a time")
}

test "a waiting job can't be dropped, passed, or started beside its key's running job" {
  expect broken_rule("", state => force_start(edit state, "first")) == ""
  expect broken_rule("", state => state.waiting.remove(key("first"))).contains("only leaves")
  expect broken_rule("", state => force_start(edit state, "second")).contains("next in its line")
  expect broken_rule("", state => force_start(edit state, "busy")).contains("has one running")
}

test "a job can't start from a mask's first instant to its last" {
  for (from, until, is_allowed) in [
    (1ms, 1h, true),
    (0s, 1h, false),
    (-1h, 1ms, false),
    (-1h, 0s, true),
  ] {
    mask = Mask { id: "m", from: noon + from, until: noon + until }
    rule = broken_rule("", [mask], state => force_start(edit state, "first"))
    expect if is_allowed { rule == "" } else { rule.contains("masked") }
  }
}

test "only the server ends a running job" {
  expect broken_rule("", state => line.end(edit state, key("busy"), :succeeded)) == ""
  expect broken_rule("ann", state => line.end(edit state, key("busy"), :failed))
    .contains("touches a running job")
}

test "a running job can't be dropped, and an outcome needs a job" {
  expect broken_rule("", state => state.running.remove(key("busy"))).contains("with an outcome")
  expect broken_rule("", state => {
    state.running.remove(key("busy"))
    _ = state.classes.update(reindex, class => { class.started -= 1 })
  }).contains("with an outcome")

  for class in [
    Class { places: 5, started: 1 },
    Class { places: 4, started: 1, failed: 1 },
    Class { places: 4, started: 1, succeeded: 1, failed: -1 },
    Class { places: 5, started: 2, succeeded: 1 },
  ] {
    expect broken_rule("", state => state.classes.put(reindex, class))
      .contains("move with its jobs")
  }
}

test "a held job can't end" {
  var before = busy_state()
  line.hold(edit before, key("busy"))
  expect rule_broken_from(before, "", state => {
    state.running.remove(key("busy"))
    _ = state.classes.update(reindex, class => { class.failed += 1 })
  }).contains("only ends with a worker")
}

fn force_resume(edit state: State, name: Str) {
  _ = state.running.update(key(name), run => { run.is_held = false })
}

test "nothing passes a held job" {
  var before = busy_state()
  force_start(edit before, "first")
  for name in ["first", "busy"] { line.hold(edit before, key(name)) }
  expect rule_broken_from(before, "", state => force_resume(edit state, "busy")) == ""
  expect rule_broken_from(before, "", state => force_resume(edit state, "first"))
    .contains("held jobs")
  expect rule_broken_from(before, "", state => force_start(edit state, "second"))
    .contains("held jobs")
}

fn remove_masks(edit state: State) {
  _ = state.classes.update(reindex, class => class.masks.clear())
}

test "only its team removes a mask before it ends" {
  mask = Mask { id: "m", from: noon - 1h, until: noon + 1ms }
  expect broken_rule("ann", [mask], remove_masks) == ""
  expect broken_rule("", [mask], remove_masks).contains("a mask lasts")
  expect broken_rule("", [Mask { ..mask, until: noon }], remove_masks) == ""
}

test "a request that isn't a lift can't drop a mask" {
  mask = Mask { id: "m", from: noon - 1h, until: none }
  expect broken_rule("ann", [mask], state => {
    submit(edit state, "new")
    remove_masks(edit state)
  }).contains("a mask lasts")

  expect broken_rule("ann", [mask], state => {
    _ = state.classes.update(reindex, class => { class.masks = [Mask { ..mask, id: "another" }] })
  }).contains("a mask lasts")
}

test "a mask that has begun holds, though the clock is set back" {
  mask = Mask { id: "m", from: noon + 1h, until: none, has_begun: true }
  expect broken_rule("", [mask], state => force_start(edit state, "first")).contains("masked")
  expect broken_rule("", [mask], state => {
    _ = state.classes.update(reindex, class => { class.masks[0].has_begun = false })
  }).contains("a mask lasts")
}

// ## Windows

const repair: WindowId = ("team", "repair")
const backup: ClassId = ("team", "backup")

fn window(from: Duration, until: Duration, has_begun: Bool = false) -> Window {
  Window { classes: ["reindex"], reason: "r", from: noon + from, until: noon + until, has_begun }
}

// Returns the rule that's broken by an edit of `busy_state`, where the team has this window.
fn broken_under(planned: Window, user_id: Str, make_edit: fn(edit State)) -> Text {
  var before = busy_state()
  before.classes.insert(backup, Class {})
  before.windows.insert(repair, planned)
  _ = before.classes.update(reindex, class => { class.is_in_window = planned.has_begun })
  rule_broken_from(before, user_id, make_edit)
}

test "only a team plans or changes its windows" {
  expect broken_rule("ann", state => state.windows.insert(repair, window(1h, 2h))) == ""
  expect broken_rule(each("bo", ""), state => state.windows.insert(repair, window(1h, 2h)))
    .contains("a team's windows")
  expect broken_under(window(1h, 2h), "bo", state => state.windows.remove(repair))
    .contains("a team's windows")
}

test "a job can't start from a window's first instant, or once it has begun" {
  expect broken_under(window(1ms, 1h), "", state => force_start(edit state, "first")) == ""
  planned = each(window(0s, 1h), window(1h, 2h, has_begun: true))
  expect broken_under(planned, "", state => force_start(edit state, "first")).contains("a window")
}

test "a window can't change its reason or repeat" {
  begun = window(-1h, 1h, has_begun: true)
  expect broken_under(begun, "ann", state => state.windows.put(repair, Window {
    ..begun,
    until: noon + 2h,
  })) == ""

  changed = each(
    Window { ..begun, reason: "another" },
    Window { ..begun, repeat: Repeat { minutes: 180, length: 2h } },
  )

  expect broken_under(begun, "ann", state => state.windows.put(repair, changed))
    .contains("keeps its reason and repeat")
}

test "only its team has a window lose or gain a class" {
  planned = window(1h, 2h)
  changed =
    each(Window { ..planned, classes: [] }, Window { ..planned, classes: ["reindex", "backup"] })
  expect broken_under(planned, "ann", state => state.windows.put(repair, changed)) == ""
  expect broken_under(planned, "", state => state.windows.put(repair, changed))
    .contains("only its team changes its classes")
}

// Gives the window these classes, and brings only those in `refreshed` up to date.
fn set_classes(edit state: State, names: List<Text>, refreshed: [ClassId]) {
  _ = state.windows.update(repair, planned => { planned.classes = names })
  for id in refreshed { masks.refresh(edit state, id, noon) }
}

test "a window's classes can't be half changed" {
  begun = window(-1h, 1h, has_begun: true)
  expect broken_under(begun, "ann", state => set_classes(edit state, ["backup"], [backup, reindex]))
    == ""
  expect broken_under(
    begun,
    "ann",
    state => set_classes(edit state, ["backup"], [each(backup, reindex)]),
  ).contains("in the same change")
  expect broken_under(window(1h, 2h), "ann", state => set_classes(edit state, ["nope"], []))
    .contains("in the same change")
}

test "a class that a window keeps can't be opened, even for an instant" {
  begun = window(-1h, 1h, has_begun: true)
  expect broken_under(begun, "ann", state => {
    set_classes(edit state, [], [reindex])
    set_classes(edit state, ["backup", "reindex"], [backup, reindex])
  }).contains("no class reopens")

  expect broken_under(begun, "ann", state => {
    set_classes(edit state, ["backup", "reindex"], [backup])
    state.classes.put(reindex, Class { places: 4, started: 1 })
  }).contains("in the same change")
}

test "only its team ends an occurrence early" {
  begun = window(-1h, 1ms, has_begun: true)
  expect broken_under(begun, "ann", state => state.windows.remove(repair)) == ""
  expect broken_under(window(-1h, 0s, has_begun: true), "", state => state.windows.remove(repair))
    == ""
  expect broken_under(begun, "", state => state.windows.remove(repair)).contains("lasts until")
  changed = each(Window { ..begun, has_begun: false }, Window { ..begun, until: noon })
  expect broken_under(begun, "", state => state.windows.put(repair, changed))
    .contains("lasts until")
}
