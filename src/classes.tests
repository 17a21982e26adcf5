import server/scenarios
import ./scene { new_team, with_server }

with scenarios

test "a class is added once, under a plain name, before it's used" {
  with_server(() => {
    team = new_team("ann")
    expect team.submit("reindex", "orders").status() == 404
    team.add_class("reindex")
    expect team.post("/classes", `{"name":"reindex"}`).status() == 409
    expect team.post("/classes", `{"name":"Re/index"}`).status() == 400
    expect team.get("/classes").text_at("items.0.name") == "reindex"
    expect team.submit("reindex", "orders").status() == 202
  })
}

test "a class's name has at most 64 letters" {
  with_server(() => {
    team = new_team("ann")
    for (letters, status) in [(64, 201), (65, 400)] {
      body = json.object().put("name", "a".repeat(letters)).finish()
      expect team.post("/classes", body).status() == status
    }
  })
}

test "a team has at most 1,000 classes" {
  set_time_limit(2m)
  with_server(() => {
    team = new_team("ann")
    for i in 0..1000 { team.add_class("{i}") }
    refused = team.post("/classes", `{"name":"more"}`)
    expect refused.status() == 409 and refused.contains("too_many_classes")
    new_team("bo").add_class("more")
  })
}
