// Tests that find every route by themselves, including any that's added later.
import server/access_test { Customer }
import server/request_search
import server/scenarios { anonymous, wait }
import server/two_worlds
import ./scene { new_team, operator, server_time, sign_up, with_server }

with scenarios

fn set_up_customer(name: Str) -> Customer {
  team = new_team(name)
  spare = sign_up("{name}-spare")
  spare_id = team.add_member("{name}-spare")
  team.add_class("{name}-reindex")
  _ = team.submit("{name}-reindex", "{name}-a", "{name}'s first input")
  wait(1s)
  _ = team.mask("{name}-reindex")
  window = team.window(["{name}-reindex"], until: 1h, repeat_minutes: 120)
  team.add_class("{name}-backup")
  _ = team.cover(window, ["{name}-reindex", "{name}-backup"], until: server_time() + 90m)
  for key in ["a", "b", "b"] {
    _ = team.submit("{name}-reindex", "{name}-{key}", "{name}'s input")
  }

  (script, _) = team.new_script("{name}-script")
  (old_script, old_key_id) = team.new_script("{name}-old-script")

  Customer {
    people: [team.client, script.client],
    staff: [operator()],
    staff_only: ["POST /teams"],
    refused: [(script.client, "/teams/:team/members/*"), (script.client, "/teams/:team/keys/*")],
    leavers: [
      (spare, team.client.new_request("DELETE", "{team.path}/members/{spare_id}", "")),
      (old_script.client, team.client.new_request("DELETE", "{team.path}/keys/{old_key_id}", "")),
    ],
  }
}

test "each route keeps teams apart" {
  set_time_limit(5m)

  // A team may add any account, by its name.
  access_test.run(with_server, set_up_customer, [
    :shared_input("POST /teams/:team/members", "name"),
  ])
}

test "no sequence of requests breaks a rule" (seed: request_search.Seed) {
  request_search.run(with_server, seed, set_up_customer)
}

type Secret = waiting_job | input | mask | window | member | key

// This runs in two worlds, which differ in one thing that Ann does. Then Bo and a guest try every
// route, and the test fails if they're sent anything different.
test "nobody else can tell what jobs, inputs, masks, windows, members or keys a team has" {
  set_time_limit(5m)
  secret = each(Secret.all)
  two_worlds.run(with_server, worlds => {
    (ann, bo) = (new_team("ann"), new_team("bo"))
    for team in [ann, bo] {
      team.add_class("reindex")
      _ = team.mask("reindex")
    }

    ann.add_class("backup")
    _ = sign_up("cy")
    cy_id = bo.add_member("cy")
    outsiders = [bo.client, anonymous()]
    if secret is :input {
      _ = worlds.secretly_either(
        owner: ann.client,
        outsiders: outsiders,
        () => ann.submit("reindex", "orders", "short"),
        () => ann.submit("reindex", "orders", "something longer"),
      )
    } else {
      _ = worlds.secretly(owner: ann.client, outsiders: outsiders, () => match secret {
        :waiting_job | :input => ann.submit("reindex", "orders")
        :mask => ann.post("/classes/backup/masks", "\{}")
        :window => ann.post("/windows", `{"classes":["backup"],"reason":"New disks"}`)
        :member => ann.post("/members", `{"name":"cy"}`)
        :key => ann.post("/keys", `{"label":"nightly"}`)
      })
    }

    // The test can't make up these two requests.
    for client in outsiders {
      for team in [ann, bo] {
        _ = client.delete("{team.path}/members/{cy_id}")
        _ = client.post("{team.path}/keys", `{"label":"nightly"}`)
      }
    }
  })
}
