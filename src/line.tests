import ./state { Class, Mask, Window }

const reindex: ClassId = ("team", "reindex")
const noon = Moment.from_ms(1_800_000_000_000)

fn key(name: Str) -> KeyId { (reindex.0, reindex.1, name) }

fn state_with(masks: List<Mask>, keys: [Str]) -> State {
  var state = State {}
  state.classes.insert(reindex, Class { masks })
  for name in keys { _ = submit(edit state, key(name), name, "null", noon) }
  state
}

test "a mask stops starts from its first instant, though no timer has marked it" {
  state = state_with([Mask { id: "m", from: noon, until: noon + 1h }], ["a"])
  expect next_to_start(state, reindex, noon - 1ms) == some(key("a"))
  expect next_to_start(state, reindex, noon) is none
  expect next_to_start(state, reindex, noon + 59m) is none
}

test "so does a window, for its own classes and team" {
  for (team, name, is_covered) in [
    ("team", "reindex", true),
    ("team", "b", false),
    ("t", "reindex", false),
  ] {
    var state = state_with([], ["a"])
    window = Window { classes: ["backup", name], reason: "r", from: noon, until: noon + 1h }
    state.windows.insert((team, "w"), window)
    expect next_to_start(state, reindex, noon - 1ms) == some(key("a"))
    expect (next_to_start(state, reindex, noon) is none) == is_covered
  }
}

test "nothing passes a job whose key is still running" {
  var state = state_with([], ["a"])
  expect start(edit state, reindex, noon) == some(key("a"))
  for name in ["a", "b"] { _ = submit(edit state, key(name), name, "null", noon) }
  expect start(edit state, reindex, noon) is none

  end(edit state, key("a"), :failed)
  expect start(edit state, reindex, noon) == some(key("a"))
  expect start(edit state, reindex, noon) == some(key("b"))
  expect start(edit state, reindex, noon) is none
}

type Key = a | b | c
type Step = submit(Key) | start | hold(Key) | end(Key) | mask | unmask

// The model keeps every submission that hasn't started, and merges nothing until it's asked.
// `running` is in the order in which the jobs first started.
test "a class agrees with a plain list of submissions" (steps: List<Step>) {
  var state = state_with([], []), submissions = List<(Key, Text)>(), running = List<Key>()
  var held = Set<Key>(), is_masked = false, merged = 0
  for i, step in steps {
    match step {
      :submit(name) => {
        earlier = submissions.count(each => each.0 == name)
        expect submit(edit state, key(name.name), "id {i}", "{i}", noon).merged == earlier
        submissions.push((name, "{i}"))
        if earlier > 0 { merged += 1 }
      }
      :start => {
        started = start(edit state, reindex, noon)
        if is_masked {
          expect started is none
        } else if running.first_where(name => held.has(name)) is some(name) {
          expect started == some(key(name.name))
          _ = held.swap_remove(name)
        } else if submissions.first()?.0 is some(name) and not running.has(name) {
          expect started == some(key(name.name))
          newest = submissions.last_where(each => each.0 == name)?.1
          expect state.running.get(key(name.name))?.job.input == newest
          submissions.retain(each => each.0 != name)
          running.push(name)
        } else {
          expect started is none
        }
      }
      :hold(name) => if running.has(name) {
        hold(edit state, key(name.name))
        held.add(name)
      }
      :end(name) => if running.has(name) and not held.has(name) {
        end(edit state, key(name.name), :succeeded)
        running.retain(each => each != name)
      }
      :mask | :unmask => {
        is_masked = step is :mask
        masks: List<Mask> = if is_masked { [Mask { id: "m", from: noon, until: none }] } else { [] }
        _ = state.classes.update(reindex, class => { class.masks = masks })
      }
    }

    class = state.classes.get(reindex) else panic("it was added")
    expect class.merged == merged and class.running() == running.size
    expect class.waiting() == Set.of(submissions.map(each => each.0)).size
  }
}
