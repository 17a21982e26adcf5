import server/scenarios { anonymous, as_user }
import ./scene { TestTeam, new_team, with_server }

with scenarios

test "logging out ends that session, but not another, or a key that it created" {
  with_server(() => {
    first = new_team("ann")
    login = anonymous().post("/login", "name=ann&password=ann+password", :form)
    second = TestTeam { ..first, client: as_user("ann-again").with_login(login) }
    (script, _) = first.new_script("nightly")

    expect first.client.post("/logout", "").status() == 204
    expect [first, second, script].map(team => team.get("/classes").status()) == [401, 200, 200]
  })
}
