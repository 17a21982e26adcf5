import ./state { Class }

const now = Moment.epoch()

type Platform { state: State = State {}, turns: Turns, turns_taken: Int = 0 }

fn platform(workers: WorkerCount) -> Platform { Platform { turns: Turns { workers } } }

fn Platform.submit(edit self, team: Str, class: Str, count: Int) {
  @state.classes.insert((team, class), Class {})
  for i in 0..count {
    _ = line.submit(edit @state, (team, class, "{i}"), "{i}", "null", now)
  }
}

fn Platform.take_turn(edit self) -> KeyId? {
  @turns_taken += 1
  turn = try @turns.give_worker(edit @state, @turns_taken.zero_pad(9), now)
  @turns.note(turn)
  turn.key
}

// Starts jobs until no more can start, and returns their teams.
fn Platform.fill(edit self) -> Text {
  var teams = ""
  while @take_turn() is some(key) { teams.add(key.0) }
  teams
}

fn Platform.end_newest(edit self, team: Str) {
  key = @state.running.all().under(team).keys().last() else panic("the team has a job running")
  line.end(edit @state, key, :succeeded)
}

// Runs every job, one at a time, and returns the team and the class of each.
fn Platform.drain(edit self) -> List<Text> {
  var classes = List<Text>()
  while @take_turn() is some(key) {
    classes.push("{key.0}{key.1}")
    line.end(edit @state, key, :succeeded)
  }

  classes
}

test "a team gets a quarter of the workers at most, and the teams get no more than there are" {
  var shared = platform(8)
  shared.submit("a", "x", 10)
  shared.submit("a", "y", 10)
  expect shared.fill() == "aa"

  for team in ["b", "c", "d", "e"] { shared.submit(team, "x", 10) }
  expect shared.fill() == "bcdebc"
}

test "a free worker goes to the team that has the fewest" {
  var shared = platform(12)
  shared.submit("a", "x", 2)
  expect shared.fill() == "aa"
  shared.submit("a", "y", 5)
  shared.submit("b", "x", 5)
  expect shared.fill() == "bbab"
}

test "teams take turns however many classes they have, and so do a team's classes" {
  var shared = platform(1)
  shared.submit("a", "x", 3)
  shared.submit("a", "y", 2)
  shared.submit("b", "x", 3)
  expect shared.drain() == ["ax", "bx", "ay", "bx", "ax", "bx", "ay", "ax"]
}

test "a class that waits for a running key holds up no other class" {
  var shared = platform(8)
  shared.submit("a", "x", 1)
  expect shared.fill() == "a"
  shared.submit("a", "y", 2)
  _ = line.submit(edit shared.state, ("a", "x", "0"), "again", "null", now)
  expect shared.drain() == ["ay", "ay"]
}

test "level teams take turns, though a third team has a turn between each of theirs" {
  var shared = platform(8)
  for team in ["d", "e"] { shared.submit(team, "x", 2) }
  expect shared.fill() == "dede"
  for (team, count) in [("a", 10), ("b", 10), ("c", 1)] { shared.submit(team, "x", count) }
  expect shared.fill() == "abca"

  // Teams a and b have a long job each, and share one more worker. Team c repeats one short job.
  var sharers: List<Text> = ["a"]
  for i in 0..3 {
    shared.end_newest("c")
    _ = line.submit(edit shared.state, ("c", "x", "0"), "again", "null", now)
    expect shared.fill() == "c"
    shared.end_newest(sharers[i])
    sharers.push(shared.fill())
  }

  expect sharers == ["a", "b", "a", "b"]
}
