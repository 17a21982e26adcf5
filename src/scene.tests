// What the tests of the whole server share. They run it on a simulated network, disk and clock.
import fake_net
import json
import net
import server/scenarios { Reply, TestClient, anonymous, as_user, checkpoint, peer_address }
import ./main

pub fn with_server(scene: fn()) { with_workers(8, scene) }

pub fn with_workers(count: Int, scene: fn()) {
  settings: [Str] = [
    "OPERATOR_TOKEN={operator_token}",
    "RUNNER_URL={peer_address("runner")}",
    "RUNNER_TOKEN=token",
    "WORKERS={count}",
  ]

  scenarios.run(main.main, settings: settings, scene)
}

const operator_token = "the-operator-token"

pub fn with_token(name: Str, token: Str) -> TestClient {
  as_user(name).with_header("authorization", "Bearer {token}")
}

pub fn operator() -> TestClient { with_token("operator", operator_token) }

pub fn sign_up(name: Str) -> TestClient {
  as_user(name).with_login(anonymous().post("/join", "name={name}&password={name}+password", :form))
}

// A team, and a client that acts for it. `path` is where its routes begin.
pub data TestTeam { client: TestClient, path: Text }

pub fn new_team(name: Str) -> TestTeam {
  client = sign_up(name)
  body = json.object().put("name", "team of {name}").put("member", name).finish()
  id = operator().post("/teams", body).text_at("id")
  TestTeam { client, path: "/teams/{id}" }
}

pub fn TestTeam.get(self, path: Str) -> Reply { @client.get("{@path}{path}") }
pub fn TestTeam.post(self, path: Str, body: Str) -> Reply { @client.post("{@path}{path}", body) }
pub fn TestTeam.delete(self, path: Str) -> Reply { @client.delete("{@path}{path}") }

// Returns the member's id.
pub fn TestTeam.add_member(self, name: Str) -> Text {
  @post("/members", json.object().put("name", name).finish()).text_at("id")
}

// Returns a team whose jobs stay waiting in the class "reindex".
pub fn team_that_waits(name: Str) -> TestTeam {
  team = new_team(name)
  team.add_class("reindex")
  _ = team.mask("reindex")
  team
}

// Returns the team as a client that sends this idempotency key, so that a retry isn't done twice.
pub fn TestTeam.with_retry_key(self, key: Str) -> TestTeam {
  TestTeam { ..self, client: @client.with_header("idempotency-key", key) }
}

// Runs a scene in which Ann's team has one class.
pub fn with_class(name: Str, scene: fn(TestTeam)) {
  with_server(() => {
    team = new_team("ann")
    team.add_class(name)
    scene(team)
  })
}

// Runs a scene in which Ann's team has the classes backup, reindex and reports.
pub fn with_three_classes(scene: fn(TestTeam)) {
  with_workers(32, () => {
    team = new_team("ann")
    for name in ["backup", "reindex", "reports"] { team.add_class(name) }
    scene(team)
  })
}

pub fn TestTeam.add_class(self, name: Str) {
  expect @post("/classes", json.object().put("name", name).finish()).status() == 201
}

pub fn TestTeam.submit(self, class: Str, key: Str, input: Str = "") -> Reply {
  @post("/classes/{class}/jobs", json.object().put("key", key).put("input", input).finish())
}

// Returns each waiting job as "KEY=INPUT+MERGED", in the order of the line.
pub fn TestTeam.waiting(self, class: Str) -> List<Text> {
  page = @get("/classes/{class}/waiting")
  List.filled_by(page.int_at("items.size"), i => {
    (key, input) = (page.text_at("items.{i}.key"), page.text_at("items.{i}.input"))
    "{key}={input}+{page.int_at("items.{i}.merged")}"
  })
}

// Sets a mask, whose times count from now, and returns its path within the team.
pub fn TestTeam.mask(self, class: Str, from: Duration? = none, until: Duration? = none) -> Text {
  "/classes/{class}/masks/{@send_mask(class, from, until).text_at("id")}"
}

pub fn TestTeam.send_mask(self, class: Str, from: Duration?, until: Duration?) -> Reply {
  now = server_time()
  times = Times { from: from.map(delay => now + delay), until: until.map(delay => now + delay) }
  @post("/classes/{class}/masks", json.encode(times))
}

data Times is json.Json { from: Moment?, until: Moment? }

// Plans a window, whose times count from now, and returns its path within the team.
pub fn TestTeam.window(
  self,
  classes: List<Text>,
  from: Duration? = none,
  until: Duration? = none,
  repeat_minutes: Int? = none,
) -> Text {
  now = server_time()
  plan = Plan {
    classes,
    from: from.map(delay => now + delay),
    until: until.map(delay => now + delay),
    repeat_minutes,
  }

  "/windows/{@post("/windows", json.encode(plan)).text_at("id")}"
}

data Plan is json.Json {
  classes: List<Text>,
  reason: Text = "Repair",
  from: Moment?,
  until: Moment?,
  repeat_minutes: Int?,
}

pub fn TestTeam.move_end(self, window: Str, until: Moment) -> Reply {
  @client.patch("{@path}{window}", json.object().put("until", "{until}").finish())
}

// Gives a window these classes, and moves its end too if there's an `until`.
pub fn TestTeam.cover(self, window: Str, classes: List<Text>, until: Moment? = none) -> Reply {
  @client.patch("{@path}{window}", json.encode(Changes { classes, until }))
}

data Changes is json.Json { classes: List<Text>, until: Moment? }

pub fn TestTeam.end(self, window: Str) -> Reply { @post("{window}/end", "") }

pub fn refusal(reply: Reply) -> (Int, Text) { (reply.status(), reply.text_at("error")) }

pub fn server_time() -> Moment { Moment.from_ms(checkpoint().at) }

pub fn TestTeam.is_masked(self, class: Str) -> Bool {
  @get("/classes/{class}").json_at("is_masked") == "true"
}

// Creates an API key. Returns the team as a script with that key sees it, and the key's id.
pub fn TestTeam.new_script(self, label: Str) -> (TestTeam, Text) {
  key = @post("/keys", json.object().put("label", label).finish())
  client = with_token(label, key.text_at("key"))
  (TestTeam { client, path: @path }, key.text_at("id"))
}

pub data HeardJob is json.Json { id: Text, key: Text, merged: Int }
pub data HeardWindow is json.Json { id: Text, reason: Text }
pub data HeardEvent is json.Json { kind: Text, class: Text?, job: HeardJob?, window: HeardWindow? }

// Returns the team's events that follow this number, and waits if there are none yet.
pub fn TestTeam.events(self, after: Int) -> List<HeardEvent> {
  json.decode<List<HeardEvent>>(@get("/events?after={after}").json_at("items"))
}

pub fn TestTeam.last_event(self) -> Int { @get("/events").int_at("last") }

pub fn TestTeam.event_kinds(self, after: Int) -> List<Text> {
  @events(after).map(event => event.kind)
}

// The kinds of the events of an occurrence that drains.
pub const whole_occurrence: List<Text> = ["window_began", "window_drained", "window_ended"]

// Returns the kinds of the events about the window that has this path.
pub fn TestTeam.event_kinds_of(self, window: Str) -> List<Text> {
  told =
    @events(after: 0).filter(event => event.window is some(it) and window == "/windows/{it.id}")
  told.map(event => event.kind)
}

// Returns a window's `state` and `running`.
pub fn TestTeam.progress(self, window: Str) -> (Text, Int) {
  shown = @get(window)
  (shown.text_at("state"), shown.int_at("running"))
}

// Connections to the runner get no answer, as when its machine is off, until `heal_network`.
pub fn cut_off_runner() {
  runner_port = fake_net.Network.peer_port("runner") else panic("the server has a runner")
  scenarios.main_host().block_port(scenarios.main_host(), net.Port(runner_port))
}
