import tasks
import server/scenarios { wait }
import ./scene { TestTeam, new_team, sign_up, with_server }

with scenarios

test "a script submits jobs, sets masks and listens, until its key is revoked" {
  with_server(() => {
    team = new_team("ann")
    (script, id) = team.new_script("nightly")
    script.add_class("backup")
    _ = script.mask("backup")
    expect script.submit("backup", "orders", "1").status() == 202
    expect team.waiting("backup") == ["orders=1+0"]
    expect script.event_kinds(after: 0) == ["class_masked"]
    expect team.get("/keys").text_at("items.0.label") == "nightly"

    (heard, _) = tasks.all(
      () => script.get("/events?after=1"),
      () => {
        wait(1s)
        expect team.delete("/keys/{id}").status() == 204
      },
    )

    expect heard.status() == 404  // The wait had begun, and ends as the key loses its seat.
    expect script.submit("backup", "orders").status() == 401
  })
}

test "a script can't manage its team, or reach another" {
  with_server(() => {
    (team, other) = (new_team("ann"), new_team("bo"))
    (script, _) = team.new_script("nightly")
    expect script.post("/members", `{"name":"bo"}`).status() == 401
    expect script.post("/keys", `{"label":"spare"}`).status() == 401
    expect script.client.post("/teams", `{"name":"Mine","member":"ann"}`).status() == 401
    expect script.client.get("{other.path}/classes").status() == 404
  })
}

test "a key doesn't count as a member" {
  with_server(() => {
    team = new_team("ann")
    (_, key_id) = team.new_script("nightly")
    listed = team.get("/members")
    expect listed.int_at("items.size") == 1
    expect team.delete("/members/{listed.text_at("items.0.id")}").status() == 409
    expect team.delete("/members/key:{key_id}").status() == 404
  })
}

test "removing a member revokes the keys that they created, and no others" {
  with_server(() => {
    team = new_team("ann")
    as_bo = TestTeam { client: sign_up("bo"), path: team.path }
    bo_id = team.add_member("bo")
    ((anns, _), (bos, _)) = (team.new_script("by-ann"), as_bo.new_script("by-bo"))
    _ = team.delete("/members/{bo_id}")
    expect anns.get("/classes").status() == 200 and bos.get("/classes").status() == 401
  })
}

test "an old session needs the password to create a key" {
  with_server(() => {
    team = new_team("ann")
    wait(11m)
    expect team.post("/keys", `{"label":"nightly"}`).status() == 403
    expect team.post("/keys", `{"label":"nightly","password":"ann password"}`).status() == 201
  })
}

test "a team has at most 100 keys, and revoking one makes room" {
  set_time_limit(2m)
  with_server(() => {
    (team, other) = (new_team("ann"), new_team("bo"))
    ids = List.filled_by(100, i => team.new_script("script-{i}").1)
    body = `{"label":"more"}`
    expect team.post("/keys", body).status() == 409
    expect other.client.post("{team.path}/keys", body).status() == 404
    expect other.post("/keys", body).status() == 201

    _ = team.delete("/keys/{ids[0]}")
    expect team.post("/keys", body).status() == 201
  })
}
