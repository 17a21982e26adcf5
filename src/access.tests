import server/scenarios {
  Call, TestClient, peer_address, count_files_containing, run_command, served_routes, start,
}
import ./main
import ./scene { TestTeam, new_team, operator, sign_up, with_server, with_token }

with scenarios

// Returns a request for each route that changes a team, each with an idempotency key of its own.
fn every_write(team: TestTeam, sender: TestClient) -> List<Call> {
  team.add_class("reindex")
  for name in ["joiner", "leaver"] { _ = sign_up(name) }
  window = team.window(["reindex"])
  writes: List<(Text, Text, Text)> = [
    ("POST", "/classes", `{"name":"backup"}`),
    ("POST", "/classes/reindex/masks", `{}`),
    ("POST", "/classes/reindex/jobs", `{"key":"orders"}`),
    ("POST", "/windows", `{"classes":["reindex"],"reason":"New disks"}`),
    ("PATCH", window, `{"until":"2030-01-01T00:00:00Z"}`),
    ("POST", "{window}/end", ""),
    ("POST", "/members", `{"name":"joiner"}`),
    ("POST", "/keys", `{"label":"spare"}`),
    ("DELETE", team.mask("reindex"), ""),
    ("DELETE", team.window(["reindex"]), ""),
    ("DELETE", "/members/{team.add_member("leaver")}", ""),
    ("DELETE", "/keys/{team.new_script("nightly").1}", ""),
  ]

  expect writes.size
    == served_routes().count(((method, path)) => method != "GET" and path.starts_with("/teams/"))
  writes.map(((method, path, body)) => {
    sender.with_header("idempotency-key", path).new_request(method, "{team.path}{path}", body)
  })
}

fn send_all(calls: [Call]) -> List<(Int, Text)> {
  calls.map(call => call.send()).map(reply => (reply.status(), copy reply.body))
}

test "what a retry gets depends on its sender's seat in that team, and in no other" {
  with_server(() => {
    (team, other, cy) = (new_team("ann"), new_team("bo"), sign_up("cy"))
    cy_id = team.add_member("cy")
    writes = every_write(team, cy)
    expect send_all(writes).all(((status, _)) => status < 300)
    retries = send_all(writes)

    expect other.delete("/members/{other.add_member("cy")}").status() == 204
    expect send_all(writes) == retries

    expect team.delete("/members/{cy_id}").status() == 204
    expect send_all(writes).all(((status, _)) => status == 404)
  })
}

test "the operator's token opens no other route, and can't tell that a team exists" {
  with_server(() => {
    team = new_team("ann")
    var calls = every_write(team, operator())
    window = team.window(["reindex"])
    for (method, pattern) in served_routes() {
      if method == "GET" and pattern.starts_with("/teams") {
        path = pattern
          .replace("/teams/:team", team.path)
          .replace(":class", "reindex")
          .replace("/windows/:id", window)
        expect team.client.get(path).status() == 200
        calls.push(operator().new_request(method, path, ""))
      }
    }

    calls.push(operator().new_request("POST", "/logout", ""))
    replies = send_all(calls)
    expect replies.all(((status, _)) => status == 401)
    missing = "/teams/{"0".repeat(32)}"
    expect replies
      == send_all(calls.map(call => Call { ..call, path: call.path.replace(team.path, missing) }))
  })
}

test "the server only starts with an operator's token of 16 characters" {
  settings: [Str] = ["RUNNER_URL={peer_address("runner")}", "RUNNER_TOKEN=token"]
  scenarios.run(main.main, autostart: false, settings: settings, () => {
    for setting in ["", "OPERATOR_TOKEN={"x".repeat(15)}", "OPERATOR_TOKEN={"é".repeat(15)}"] {
      refused = run_command(setting)
      expect refused.exit_code == 2 and refused.stderr.contains("OPERATOR_TOKEN")
      expect count_files_containing("") == 0
    }

    token = "x".repeat(16)
    start(["OPERATOR_TOKEN={token}"])
    _ = sign_up("ann")
    founded = with_token("operator", token).post("/teams", `{"name":"Search","member":"ann"}`)
    expect founded.status() == 201
    expect count_files_containing("") > 0
  })
}
