import server/scenarios
import ./scene { team_that_waits, with_server }

with scenarios

test "the waiting jobs come in pages" {
  with_server(() => {
    team = team_that_waits("ann")
    for key in ["c", "a", "b"] { _ = team.submit("reindex", key) }
    next = team.get("/classes/reindex/waiting?limit=2").text_at("next")
    last_page = team.get("/classes/reindex/waiting?from={next}")
    expect last_page.text_at("items.0.key") == "b" and last_page.json_at("next") == "null"
  })
}

test "a `from` that was never given out gets the first page, and `limit` is 1 to 200" {
  with_server(() => {
    team = team_that_waits("ann")
    for key in ["p", "q", "r"] { _ = team.submit("reindex", key) }
    page = team.get("/classes/reindex/waiting?from=zzz")
    expect List.filled_by(page.int_at("items.size"), i => page.text_at("items.{i}.key"))
      == ["p", "q", "r"]

    for (limit, status) in [(0, 400), (1, 200), (200, 200), (201, 400)] {
      expect team.get("/classes/reindex/waiting?limit={limit}").status() == status
    }
  })
}
