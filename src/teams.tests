import server/scenarios { anonymous, kill, start }
import ./scene { sign_up, with_server }

with scenarios

test "founding a team takes an account and a name" {
  with_server(() => {
    ann = sign_up("ann")
    expect anonymous().post("/teams", `{"name":"Search"}`).status() == 401
    expect ann.post("/teams", `{"name":" "}`).status() == 400
    expect ann.post("/teams", `{"name":"Search"}`).text_at("name") == "Search"
  })
}

test "an account founds at most 20 teams, even across a crash" {
  with_server(() => {
    ann = sign_up("ann")
    for _ in 0..20 {
      expect ann.post("/teams", `{"name":"Search"}`).status() == 201
    }

    kill()
    start([])
    expect ann.post("/teams", `{"name":"Search"}`).status() == 409
    expect sign_up("bo").post("/teams", `{"name":"Search"}`).status() == 201
  })
}
