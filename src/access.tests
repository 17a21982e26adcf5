import server/scenarios { Call, TestClient, served_routes }
import ./scene { TestTeam, new_team, sign_up, with_server }

with scenarios

// Returns a request for each route that changes a team, each with an idempotency key of its own.
fn every_write(team: TestTeam, sender: TestClient) -> List<Call> {
  team.add_class("reindex")
  for name in ["joiner", "leaver"] { _ = sign_up(name) }
  writes: List<(Text, Text, Text)> = [
    ("POST", "/classes", `{"name":"backup"}`),
    ("POST", "/classes/reindex/masks", `{}`),
    ("POST", "/classes/reindex/jobs", `{"key":"orders"}`),
    ("POST", "/members", `{"name":"joiner"}`),
    ("POST", "/keys", `{"label":"spare"}`),
    ("DELETE", team.mask("reindex"), ""),
    ("DELETE", "/members/{team.add_member("leaver")}", ""),
    ("DELETE", "/keys/{team.new_script("nightly").1}", ""),
  ]

  expect writes.size
    == served_routes().count(((method, path)) => method != "GET" and path.starts_with("/teams/"))
  writes.map(((method, path, body)) => {
    sender.with_header("idempotency-key", path).new_request(method, "{team.path}{path}", body)
  })
}

fn send_all(calls: [Call]) -> List<(Int, Text)> {
  calls.map(call => call.send()).map(reply => (reply.status(), copy reply.body))
}

test "what a retry gets depends on its sender's seat in that team, and in no other" {
  with_server(() => {
    (team, other, cy) = (new_team("ann"), new_team("bo"), sign_up("cy"))
    cy_id = team.add_member("cy")
    writes = every_write(team, cy)
    expect send_all(writes).all(((status, _)) => status < 300)
    retries = send_all(writes)

    expect other.delete("/members/{other.add_member("cy")}").status() == 204
    expect send_all(writes) == retries

    expect team.delete("/members/{cy_id}").status() == 204
    expect send_all(writes).all(((status, _)) => status == 404)
  })
}
