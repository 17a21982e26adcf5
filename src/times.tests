import json
import time
import server/scenarios { Reply }
import ./scene { TestTeam, refusal, server_time, with_three_classes }

with scenarios

test "a time that's outside the years 0001 to 9999 in UTC is refused" {
  with_three_classes(team => {
    for (name, time) in [
      ("until", "9999-12-31T23:59:59-05:00"),
      ("from", "0001-01-01T00:00:00+01:00"),
    ] {
      mask = json.object().put(name, time).finish()
      expect refusal(team.post("/classes/backup/masks", mask)) == (400, "bad_window")
      plan = json.object().put(name, time).put("classes", ["backup"]).put("reason", "r").finish()
      expect refusal(team.post("/windows", plan)) == (400, "bad_window")
    }

    changes = `{"classes":["backup"],"until":"9999-12-31T23:59:59-05:00"}`
    (begun, scheduled) = (team.window(["reindex"]), team.window(["reindex"], from: 1h))
    expect refusal(team.client.patch("{team.path}{begun}", changes)) == (400, "bad_window")
    expect refusal(team.client.patch("{team.path}{scheduled}", changes)) == (409, "not_in_effect")
    expect team.get(begun).json_at("classes") == `["reindex"]` and not team.is_masked("backup")

    longest = `{"from":"0001-01-01T00:00:00Z","until":"9999-12-31T23:59:59Z"}`
    expect team.post("/classes/backup/masks", longest).status() == 201
    expect team.is_masked("backup")
  })
}

type Field = mask_from | mask_until | window_from | window_until | moved_until

fn send_time(team: TestTeam, field: Field, time: Moment) -> Reply {
  name = if field is :mask_from | :window_from { "from" } else { "until" }
  body = json.object().put(name, "{time}")
  match field {
    :mask_from | :mask_until => team.post("/classes/backup/masks", body.finish())
    :window_from | :window_until => {
      team.post("/windows", body.put("classes", ["backup"]).put("reason", "r").finish())
    }
    :moved_until => team.move_end(team.window(["backup"]), time)
  }
}

test "each field takes a time just if it would come back with a year from 0001 to 9999" (
  drawn: Moment,
) {
  (first, last) = (time.parse("0001-01-01T00:00:00Z"), time.parse("9999-12-31T23:59:59.999999Z"))
  edges = [first, last].map(edge => edge else panic("it's a time"))
  with_three_classes(team => {
    for sent in edges.flat_map(edge => [edge - 1us, edge, edge + 1us]) + [drawn] {
      is_readable = "{sent}".first_bytes(4).to_u64() is some(1..=9999)
      for field in Field.all {
        reply = send_time(team, field, sent)
        if is_readable and (field is :mask_from | :window_from or server_time() < sent) {
          expect reply.status() < 300 and reply.contains("{sent}")
        } else {
          expect refusal(reply) == (400, "bad_window")
        }
      }
    }
  })
}
