import tasks
import server/scenarios { anonymous, kill, start, stored_rows }
import ./scene { TestTeam, new_team, operator, sign_up, with_server, with_token }

with scenarios

const search = `{"name":"Search","member":"ann"}`

test "the operator founds a team, whose only member is the account that it names" {
  with_server(() => {
    ann = sign_up("ann")
    founded = operator().post("/teams", search)
    expect founded.status() == 201 and founded.text_at("name") == "Search"
    expect ann.get("/teams").json_at("items") == "[{founded.body}]"

    team = TestTeam { client: ann, path: "/teams/{founded.text_at("id")}" }
    listed = team.get("/members")
    expect listed.int_at("items.size") == 1 and listed.text_at("items.0.name") == "ann"
    expect team.post("/keys", `{"label":"nightly"}`).status() == 201
    team.add_class("reindex")
  })
}

test "nobody else founds a team" {
  with_server(() => {
    (ann, (script, _)) = (sign_up("ann"), new_team("bo").new_script("nightly"))
    guesser = with_token("guesser", "not-the-operator-token")
    for client in [ann, sign_up("operator"), script.client, guesser, anonymous()] {
      for body in [search, `{"name":"Search"}`] {
        expect client.post("/teams", body).status() == 401
      }
    }

    expect ann.get("/teams").int_at("items.size") == 0
    expect stored_rows("teams").size == 1
  })
}

test "founding a team takes a name and an account" {
  with_server(() => {
    _ = sign_up("ann")
    refused = operator().post("/teams", `{"name":"Mail","member":"nobody"}`)
    expect refused.status() == 400 and refused.text_at("error") == "no_such_account"
    expect operator().post("/teams", `{"name":"Mail"}`).status() == 400
    expect operator().post("/teams", `{"name":" ","member":"ann"}`).status() == 400
    expect stored_rows("teams").is_empty()
  })
}

test "a team's name has at most 80 characters" {
  with_server(() => {
    _ = sign_up("ann")
    for (chars, status) in [(80, 201), (81, 400)] {
      body = json.object().put("name", "é".repeat(chars)).put("member", "ann").finish()
      expect operator().post("/teams", body).status() == status
    }
  })
}

test "a retry founds no second team, even across a crash, and an account may have over 20" {
  with_server(() => {
    ann = sign_up("ann")
    careful = operator().with_header("idempotency-key", "k")
    mail = `{"name":"Mail","member":"ann"}`
    (first, twin) =
      tasks.all(() => careful.post("/teams", mail), () => careful.post("/teams", mail))
    kill()
    start([])
    expect twin.body == first.body and careful.post("/teams", mail).body == first.body
    expect ann.get("/teams").json_at("items") == "[{first.body}]"

    for _ in 0..20 { expect operator().post("/teams", search).status() == 201 }
    expect ann.get("/teams").int_at("items.size") == 21
  })
}

test "a member sees the team from when they're added until they're removed" {
  with_server(() => {
    (team, bo) = (new_team("ann"), sign_up("bo"))
    expect bo.get("{team.path}/members").status() == 404
    expect bo.post("{team.path}/members", `{"name":"bo"}`).status() == 404

    id = team.add_member("bo")
    expect team.post("/members", `{"name":"bo"}`).status() == 409
    expect team.post("/members", `{"name":"nobody"}`).status() == 400
    expect bo.get("/teams").text_at("items.0.name") == "team of ann"
    expect bo.get("{team.path}/members").int_at("items.size") == 2

    expect team.delete("/members/{id}").status() == 204
    expect bo.get("{team.path}/members").status() == 404
    expect bo.get("/teams").int_at("items.size") == 0
  })
}

test "when its two members leave at once, a team keeps one" {
  with_server(() => {
    (team, bo) = (new_team("ann"), sign_up("bo"))
    ann_id = team.get("/members").text_at("items.0.id")
    bo_id = team.add_member("bo")
    (first, second) = simulate(
      only: [],
      () => tasks.all(
        () => team.delete("/members/{ann_id}").status(),
        () => bo.delete("{team.path}/members/{bo_id}").status(),
      ),
    )
    expect [first, second].sorted() == [204, 409]
  })
}

test "a team has at most 1,000 members, and its scripts aren't counted" {
  set_time_limit(5m)
  with_server(() => {
    team = new_team("ann")
    _ = team.new_script("nightly")
    for i in 1..=1000 {
      _ = sign_up("user{i}")

      // Sign-ups from one address have a rate limit, which a restart clears.
      if i == 500 {
        kill()
        start([])
      }
    }

    ids = List.filled_by(999, i => team.add_member("user{i + 1}"))
    body = `{"name":"user1000"}`
    refused = team.post("/members", body)
    expect refused.status() == 409 and refused.contains("too_many_members")
    expect new_team("bo").post("/members", body).status() == 201

    _ = team.delete("/members/{ids[0]}")
    expect team.post("/members", body).status() == 201
  })
}

test "a stranger who adds and removes an account doesn't spoil its retries in another team" {
  with_server(() => {
    (team, stranger) = (new_team("ann"), new_team("bo"))
    team.add_class("reindex")
    careful = team.with_retry_key("k")
    first = careful.post("/classes/reindex/masks", `{}`)

    _ = stranger.delete("/members/{stranger.add_member("ann")}")
    again = careful.post("/classes/reindex/masks", `{}`)
    expect again.status() == 201 and again.body == first.body
  })
}
