import tasks
import server/scenarios { Reply, power_loss, start }
import ./scene { TestTeam, refusal, sign_up, team_that_waits, with_server }

with scenarios

test "a job replaces the waiting job with its key, and takes its place" {
  with_server(() => {
    team = team_that_waits("ann")
    for (key, input) in [("users", "1"), ("orders", "2"), ("users", "3")] {
      _ = team.submit("reindex", key, input)
    }

    expect team.submit("reindex", "users", "4").int_at("merged") == 2
    power_loss()
    start([])

    expect team.waiting("reindex") == ["users=4+2", "orders=2+0"]
    class = team.get("/classes/reindex")
    expect ["submitted", "merged", "waiting"].map(count => class.int_at(count)) == [4, 2, 2]
  })
}

test "the same key in another class or another team is another job" {
  with_server(() => {
    (team, other) = (team_that_waits("ann"), team_that_waits("bo"))
    team.add_class("backup")
    _ = team.submit("reindex", "orders", "ours")
    expect team.submit("backup", "orders").int_at("merged") == 0
    expect other.submit("reindex", "orders").int_at("merged") == 0
    expect team.waiting("reindex") == ["orders=ours+0"]
  })
}

test "jobs that arrive at once are each counted, and the last one is kept" {
  with_server(() => {
    team = team_that_waits("ann")
    counts = simulate(only: [], () => {
      tasks.map_index(3, i => team.submit("reindex", "orders", "{i}").int_at("merged"))
    })

    expect counts.sorted() == [0, 1, 2]
    expect counts.find(2) is some(last) and team.waiting("reindex") == ["orders={last}+2"]
  })
}

test "a request that's repeated under its idempotency key isn't a merge" {
  with_server(() => {
    team = team_that_waits("ann")
    careful = team.with_retry_key("k")
    for _ in 0..2 {
      expect careful.submit("reindex", "orders", "1").status() == 202
    }

    expect team.waiting("reindex") == ["orders=1+0"]
  })
}

test "an input is any JSON of up to 8 KiB, and is kept as it was written" {
  with_server(() => {
    team = team_that_waits("ann")
    _ = team.post("/classes/reindex/jobs", `{"key":"a/b","input":{"n":[1.50,1e400]}}`)
    _ = team.post("/classes/reindex/jobs", `{"key":"bare"}`)
    listed = team.get("/classes/reindex/waiting").body
    expect listed.contains(`"key":"a/b","input":{"n":[1.50,1e400]}`)
    expect listed.contains(`"key":"bare","input":null`)

    // The quotes take two bytes.
    expect team.submit("reindex", "large", "x".repeat(8190)).status() == 202
    expect team.submit("reindex", "large", "x".repeat(8191)).status() == 413
    for (size, status) in [(0, 400), (256, 202), (257, 400)] {
      expect team.submit("reindex", "k".repeat(size)).status() == status
    }
  })
}

fn submit_json(team: TestTeam, key: Str, input: Str) -> Reply {
  team.post("/classes/reindex/jobs", "\{\"key\":\"{key}\",\"input\":{input}}")
}

fn nested(depth: Int) -> Text { "[".repeat(depth) + "]".repeat(depth) }

test "an input may nest 60 deep, and a deeper one replaces nothing" {
  with_server(() => {
    team = team_that_waits("ann")
    id = submit_json(team, "k", nested(60)).text_at("id")
    for input in [nested(61), `{"a":[`.repeat(30) + `{}` + `]}`.repeat(30), nested(4096)] {
      expect refusal(submit_json(team, "k", input)) == (400, "input_too_deep")
    }

    expect team.get("/classes/reindex/waiting").text_at("items.0.id") == id
    class = team.get("/classes/reindex")
    expect class.int_at("submitted") == 1 and class.int_at("merged") == 0

    for input in [`"\"` + "[".repeat(100) + `"`, "[" + "[],".repeat(99) + "[]]"] {
      expect submit_json(team, "k", input).status() == 202
    }

    expect submit_json(team, "k", nested(5000)).status() == 413
  })
}

test "an input's size is checked before its team and class are looked up, and its depth after" {
  with_server(() => {
    team = team_that_waits("ann")
    outsider = TestTeam { client: sign_up("bo"), path: team.path }
    for (sender, class) in [(team, "nope"), (outsider, "reindex")] {
      // The quotes bring it to 8,193 bytes.
      expect refusal(sender.submit(class, "k", "x".repeat(8191))) == (413, "input_too_large")
      too_deep = "\{\"key\":\"k\",\"input\":{nested(61)}}"
      expect sender.post("/classes/{class}/jobs", too_deep).status() == 404
    }
  })
}

// What's written around a value to make it one deeper. Most could mislead a count of brackets.
table Layer        | opening: Str     | closing: Str {
  array            | `[`              | `]`
  object           | `{ "a" : `       | ` }`
  between_siblings | `[[],{},`        | `,{},[]]`
  after_openers    | `["[{",`         | `]`
  after_closers    | `{"]}":`         | `}`
  after_quote      | `["\"]]",`       | `]`
  after_backslash  | `["\\",`         | `,"\\\"["]`
  after_escapes    | `["\u0022é\n[",` | `]`
}

test "an input is accepted just if it's at most 60 deep, whatever it's made of" (
  others: List<Layer>,
) {
  layers = others + [each(Layer.all)]
  with_server(() => {
    team = team_that_waits("ann")
    var input: Text = "[]"
    for depth in 2..=62 {
      layer = layers[depth % layers.size]
      input = "{layer.opening}{input}{layer.closing}"
      if depth >= 59 {
        expect submit_json(team, "k", input).status() == if depth <= 60 { 202 } else { 400 }
      }
    }
  })
}
