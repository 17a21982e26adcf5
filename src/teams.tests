import tasks
import server/scenarios { anonymous, kill, start }
import ./scene { TestTeam, new_team, sign_up, with_server }

with scenarios

test "founding a team takes an account and a name" {
  with_server(() => {
    ann = sign_up("ann")
    expect anonymous().post("/teams", `{"name":"Search"}`).status() == 401
    expect ann.post("/teams", `{"name":" "}`).status() == 400
    expect ann.post("/teams", `{"name":"Search"}`).text_at("name") == "Search"
  })
}

test "an account founds at most 20 teams, even across a crash" {
  with_server(() => {
    ann = sign_up("ann")
    for _ in 0..20 {
      expect ann.post("/teams", `{"name":"Search"}`).status() == 201
    }

    kill()
    start([])
    expect ann.post("/teams", `{"name":"Search"}`).status() == 409
    expect sign_up("bo").post("/teams", `{"name":"Search"}`).status() == 201
  })
}

test "a member sees the team from when they're added until they're removed" {
  with_server(() => {
    (team, bo) = (new_team("ann"), sign_up("bo"))
    expect bo.get("{team.path}/members").status() == 404
    expect bo.post("{team.path}/members", `{"name":"bo"}`).status() == 404

    id = team.add_member("bo")
    expect team.post("/members", `{"name":"bo"}`).status() == 409
    expect team.post("/members", `{"name":"nobody"}`).status() == 400
    expect bo.get("/teams").text_at("items.0.name") == "team of ann"
    expect bo.get("{team.path}/members").int_at("items.size") == 2

    expect team.delete("/members/{id}").status() == 204
    expect bo.get("{team.path}/members").status() == 404
    expect bo.get("/teams").int_at("items.size") == 0
  })
}

test "when its two members leave at once, a team keeps one" {
  with_server(() => {
    (team, bo) = (new_team("ann"), sign_up("bo"))
    ann_id = team.get("/members").text_at("items.0.id")
    bo_id = team.add_member("bo")
    (first, second) = simulate(
      only: [],
      () => tasks.all(
        () => team.delete("/members/{ann_id}").status(),
        () => bo.delete("{team.path}/members/{bo_id}").status(),
      ),
    )
    expect [first, second].sorted() == [204, 409]
  })
}

test "a team has at most 1,000 members, and its scripts aren't counted" {
  set_time_limit(5m)
  with_server(() => {
    team = new_team("ann")
    _ = team.new_script("nightly")
    for i in 1..=1000 {
      _ = sign_up("user{i}")

      // Sign-ups from one address have a rate limit, which a restart clears.
      if i == 500 {
        kill()
        start([])
      }
    }

    ids = List.filled_by(999, i => team.add_member("user{i + 1}"))
    body = `{"name":"user1000"}`
    refused = team.post("/members", body)
    expect refused.status() == 409 and refused.contains("too_many_members")
    expect new_team("bo").post("/members", body).status() == 201

    _ = team.delete("/members/{ids[0]}")
    expect team.post("/members", body).status() == 201
  })
}

test "a stranger who adds and removes an account doesn't spoil its retries in another team" {
  with_server(() => {
    (team, stranger) = (new_team("ann"), new_team("bo"))
    team.add_class("reindex")
    careful = TestTeam { ..team, client: team.client.with_header("idempotency-key", "k") }
    first = careful.post("/classes/reindex/masks", `{}`)

    _ = stranger.delete("/members/{stranger.add_member("ann")}")
    again = careful.post("/classes/reindex/masks", `{}`)
    expect again.status() == 201 and again.body == first.body
  })
}
