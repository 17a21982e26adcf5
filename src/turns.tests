import ./state { Class, Mask }

const now = Moment.epoch()

type Platform { state: State = State {}, turns: Turns, turns_taken: Int = 0 }

fn platform(workers: WorkerCount) -> Platform { Platform { turns: Turns { workers } } }

fn Platform.submit(edit self, team: Str, class: Str, count: Int) {
  @state.classes.insert((team, class), Class {})
  for i in 0..count {
    _ = line.submit(edit @state, (team, class, "{i}"), "{i}", "null", now)
  }
}

fn Platform.take_turn(edit self) -> KeyId? {
  @turns_taken += 1
  turn = try @turns.give_worker(edit @state, @turns_taken.zero_pad(9), now)
  @turns.note(turn)
  turn.key
}

// Starts jobs until no more can start, and returns their teams.
fn Platform.fill(edit self) -> Text {
  var teams = ""
  while @take_turn() is some(key) { teams.add(key.0) }
  teams
}

fn Platform.end_newest(edit self, team: Str) {
  key = @state.running.all().under(team).keys().last() else panic("the team has a job running")
  line.end(edit @state, key, :succeeded)
}

// Runs every job, one at a time, and returns the team and the class of each.
fn Platform.drain(edit self) -> List<Text> {
  var classes = List<Text>()
  while @take_turn() is some(key) {
    classes.push("{key.0}{key.1}")
    line.end(edit @state, key, :succeeded)
  }

  classes
}

test "a team gets a quarter of the workers at most, and the teams get no more than there are" {
  var shared = platform(8)
  shared.submit("a", "x", 10)
  shared.submit("a", "y", 10)
  expect shared.fill() == "aa"

  for team in ["b", "c", "d", "e"] { shared.submit(team, "x", 10) }
  expect shared.fill() == "bcdebc"
}

test "a free worker goes to the team that has the fewest" {
  var shared = platform(12)
  shared.submit("a", "x", 2)
  expect shared.fill() == "aa"
  shared.submit("a", "y", 5)
  shared.submit("b", "x", 5)
  expect shared.fill() == "bbab"
}

test "teams take turns however many classes they have, and so do a team's classes" {
  var shared = platform(1)
  shared.submit("a", "x", 3)
  shared.submit("a", "y", 2)
  shared.submit("b", "x", 3)
  expect shared.drain() == ["ax", "bx", "ay", "bx", "ax", "bx", "ay", "ax"]
}

test "a class that waits for a running key holds up no other class" {
  var shared = platform(8)
  shared.submit("a", "x", 1)
  expect shared.fill() == "a"
  shared.submit("a", "y", 2)
  _ = line.submit(edit shared.state, ("a", "x", "0"), "again", "null", now)
  expect shared.drain() == ["ay", "ay"]
}

test "level teams take turns, though a third team has a turn between each of theirs" {
  var shared = platform(8)
  for team in ["d", "e"] { shared.submit(team, "x", 2) }
  expect shared.fill() == "dede"
  for (team, count) in [("a", 10), ("b", 10), ("c", 1)] { shared.submit(team, "x", count) }
  expect shared.fill() == "abca"

  // Teams a and b have a long job each, and share one more worker. Team c repeats one short job.
  var sharers: List<Text> = ["a"]
  for i in 0..3 {
    shared.end_newest("c")
    _ = line.submit(edit shared.state, ("c", "x", "0"), "again", "null", now)
    expect shared.fill() == "c"
    shared.end_newest(sharers[i])
    sharers.push(shared.fill())
  }

  expect sharers == ["a", "b", "a", "b"]
}

// ## Drawn inputs

type TeamName = a | b | c | d | e
type ClassName = x | y
type Pick = Int where 0 <= it < 12

// `end` and `hold` pick one of the jobs that have a worker.
type Step = submit(TeamName, ClassName) | end(Pick) | hold(Pick) | toggle_mask(TeamName, ClassName)

// Every job has a key of its own, so a class can start one whenever it has any and isn't masked.
data PlainClass { id: ClassId, jobs: Int = 0, is_masked: Bool = false }

// `classes` are in the order of their latest turns. `passed` has each team that had to wait, with
// the team that got the worker although the two were level.
data Model {
  workers: Int,
  classes: List<PlainClass>,
  working: List<KeyId> = [],
  passed: List<(Text, Text)> = [],
}

fn Model.busy(self, team: Str) -> Int { @working.count(key => key.0 == team) }

fn Model.class(edit self, id: ClassId) -> edit PlainClass {
  @classes.first_where(class => class.id == id) else panic("every class is there")
}

// The classes that may have a worker, if one is free.
fn Model.wanting(self) -> List<ClassId> {
  @classes
    .filter(class => class.jobs > 0 and not class.is_masked and @busy(class.id.0) * 4 < @workers)
    .map(class => class.id)
}

// A team's wait is over once it wants no worker, or has a different number of them.
fn Model.forget_waits(edit self, changed_team: Str) {
  wanting = @wanting()
  @passed.retain(((team, _)) => team != changed_team and wanting.any(id => id.0 == team))
}

fn Model.check_turn(edit self, started: KeyId?) {
  wanting = @wanting()
  expect (started is not none) == (@working.size < @workers and not wanting.is_empty())
  key = started else return
  team = key.0
  class_id: ClassId = (team, key.1)
  expect wanting.first_where(id => id.0 == team) == some(class_id)
  for other in Set.of(wanting.map(id => id.0)) {
    expect @busy(team) <= @busy(other)
    if other != team and @busy(other) == @busy(team) {
      expect not @passed.has((other, team))
      @passed.push((other, team))
    }
  }

  class = @classes.remove(@classes.find_where(each => each.id == class_id) else panic("it's there"))
  @classes.push(PlainClass { ..class, jobs: class.jobs - 1 })
  @working.push(key)
  @forget_waits(team)
}

fn take_step(edit shared: Platform, edit model: Model, step: Step, new_key: Str) {
  match step {
    :submit(team, class) => {
      _ = line.submit(edit shared.state, (team.name, class.name, new_key), new_key, "null", now)
      model.class((team.name, class.name)).jobs += 1
    }
    :end(pick) | :hold(pick) => if not model.working.is_empty() {
      key = model.working.remove(pick % model.working.size)
      if step is :end(_) {
        line.end(edit shared.state, key, :succeeded)
      } else {
        line.hold(edit shared.state, key)
        model.class((key.0, key.1)).jobs += 1
      }

      model.forget_waits(key.0)
    }
    :toggle_mask(team, name) => {
      edit plain = model.class((team.name, name.name))
      plain.is_masked = not plain.is_masked
      mask = Mask { id: "m", from: now, until: none, has_begun: true }
      masks: List<Mask> = if plain.is_masked { [mask] } else { [] }
      _ = shared.state.classes.update(plain.id, class => { class.masks = masks })
      model.forget_waits("")
    }
  }
}

type FewWorkers = Int where 1 <= it <= 12
type Backlog = Int where 0 <= it <= 6

// After each drawn step there are a few turns, so that the workers are mostly all taken.
test "turns agree with a plain list of classes" (
  workers: FewWorkers,
  backlogs: [Backlog; 5],
  steps: List<Step>,
) {
  var shared = platform(workers), model = Model { workers, classes: [] }
  for team in TeamName.all {
    for class in ClassName.all {
      shared.submit(team.name, class.name, backlogs[Int(team)])
      model.classes.push(PlainClass { id: (team.name, class.name), jobs: backlogs[Int(team)] })
    }
  }

  for i, step in steps {
    take_step(edit shared, edit model, step, "new {i}")
    for _ in 0..3 { model.check_turn(shared.take_turn()) }
  }
}
