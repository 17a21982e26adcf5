// Which years the times of masks and windows may be in.
import json
import server/scenarios
import ./scene { TestTeam, refusal, server_time, with_three_classes }

with scenarios

test "a time that's outside the years 0001 to 9999 in UTC is refused" {
  with_three_classes(team => {
    for (name, time) in [
      ("until", "9999-12-31T23:59:59-05:00"),
      ("from", "0001-01-01T00:00:00+01:00"),
    ] {
      mask = json.object().put(name, time).finish()
      expect refusal(team.post("/classes/backup/masks", mask)) == (400, "bad_window")
      plan = json.object().put(name, time).put("classes", ["backup"]).put("reason", "r").finish()
      expect refusal(team.post("/windows", plan)) == (400, "bad_window")
    }

    changes = `{"classes":["backup"],"until":"9999-12-31T23:59:59-05:00"}`
    (begun, scheduled) = (team.window(["reindex"]), team.window(["reindex"], from: 1h))
    expect refusal(team.client.patch("{team.path}{begun}", changes)) == (400, "bad_window")
    expect refusal(team.client.patch("{team.path}{scheduled}", changes)) == (409, "not_in_effect")
    expect team.get(begun).json_at("classes") == `["reindex"]` and not team.is_masked("backup")

    longest = `{"from":"0001-01-01T00:00:00Z","until":"9999-12-31T23:59:59Z"}`
    expect team.post("/classes/backup/masks", longest).status() == 201
    expect team.is_masked("backup")
  })
}
