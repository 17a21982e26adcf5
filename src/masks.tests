import server/scenarios { kill, move_clock, start, wait }
import ./scene { TestTeam, refusal, server_time, with_class }

with scenarios

test "a mask with no times holds at once, until it's lifted" {
  with_class("backup", team => {
    expect not team.is_masked("backup")
    mask = team.mask("backup")
    expect team.is_masked("backup")
    wait(48h)
    expect team.is_masked("backup")
    expect team.delete(mask).status() == 204
    expect not team.is_masked("backup")
    expect team.delete(mask).status() == 404
  })
}

test "a scheduled mask holds between its times, across a crash" {
  with_class("backup", team => {
    _ = team.mask("backup", from: 60s, until: 120s)
    kill()
    start([])
    wait(55s)
    expect not team.is_masked("backup")
    wait(6s)
    expect team.is_masked("backup")
    wait(54s)
    expect team.is_masked("backup")
    wait(6s)
    expect not team.is_masked("backup")
    expect team.get("/classes/backup").int_at("masks.size") == 0
  })
}

test "a class is masked while any of its masks holds" {
  with_class("backup", team => {
    _ = team.mask("backup", until: 10s)
    longer = team.mask("backup", from: 5s, until: 1h)
    wait(20s)
    expect team.is_masked("backup")
    _ = team.delete(longer)
    expect not team.is_masked("backup")
  })
}

test "setting the clock back doesn't undo a mask that has begun" {
  with_class("backup", team => {
    _ = team.mask("backup", until: 1h)
    move_clock(-2h)
    wait(5s)
    expect team.is_masked("backup")
  })
}

test "a mask has to end in the future, after it begins" {
  with_class("backup", team => {
    for (times, status) in [
      (`{"until":"2027-03-01T08:00:00Z"}`, 400),
      (`{"from":"2020-01-01T00:00:00Z","until":"2021-01-01T00:00:00Z"}`, 400),
      (`{"from":"2030-01-01T00:00:00Z","until":"2030-01-01T00:00:00Z"}`, 400),
      (`{"from":"tomorrow"}`, 400),
      (`{"from":"9999-01-01T00:00:00Z"}`, 201),
      (`{"from":"2020-01-01T00:00:00Z","until":"2027-03-01T10:01:00.0005+01:00"}`, 201),
    ] {
      expect team.post("/classes/backup/masks", times).status() == status
    }

    expect team.is_masked("backup")
    wait(62s)
    expect not team.is_masked("backup")
  })
}

test "a class has at most 100 masks, besides urgent ones" {
  with_class("backup", team => {
    for _ in 0..100 { _ = team.mask("backup", from: 1h) }
    expect team.send_mask("backup", from: 1h, until: none).status() == 409
    expect team.post("/classes/backup/masks", `{}`).status() == 201
    expect team.is_masked("backup")
    expect team.post("/classes/backup/masks", `{}`).status() == 409
  })
}

test "a mask can be prolonged on a class that's at its limit" {
  with_class("backup", team => {
    for _ in 0..100 {
      expect team.post("/classes/backup/masks", `{"from":"2030-01-01T00:00:00Z"}`).status() == 201
    }

    expect team.send_mask("backup", from: none, until: 1m).status() == 201
    expect refusal(team.send_mask("backup", from: none, until: 1h)) == (409, "too_many_masks")
    expect team.post("/classes/backup/masks", `{}`).status() == 201
    expect team.get("/classes/backup").int_at("masks.size") == 102
    expect refusal(team.post("/classes/backup/masks", `{}`)) == (409, "too_many_masks")
  })
}

test "a mask is urgent on a class that only a window covers" {
  with_class("backup", team => {
    _ = team.window(["backup"])
    for _ in 0..100 {
      expect team.post("/classes/backup/masks", `{"from":"2030-01-01T00:00:00Z"}`).status() == 201
    }

    expect team.send_mask("backup", from: none, until: 1h).status() == 201
    expect refusal(team.send_mask("backup", from: none, until: 1h)) == (409, "too_many_masks")
    expect team.get("/classes/backup").int_at("masks.size") == 101
  })
}

type Start = at_once | in_the_past | soon | much_later
type Step = set(Start, lasts_briefly: Bool) | lift(Size) | let_time_pass
type Steps = List<Step> where it.size <= 12

table delay(start: Start) -> Duration? {
  :at_once     => none
  :in_the_past => some(-1h)
  :soon        => some(10s)
  :much_later  => some(100h)
}

fn is_masked_until_lifted(team: TestTeam) -> Bool {
  shown = json.decode<List<MaskView>>(team.get("/classes/backup").json_at("masks"))
  shown.any(mask => mask.from <= server_time() and mask.until is none)
}

test "whatever masks a class has, any can be lifted, and it can be masked at once if it's open" (
  steps: Steps,
) {
  set_time_limit(5m)
  with_class("backup", team => {
    for _ in 0..each(98, 100) { _ = team.mask("backup", from: 100h) }
    for step in steps + [:set(:at_once, lasts_briefly: false)] {
      shown = team.get("/classes/backup")
      count = shown.int_at("masks.size")
      match step {
        :set(from, lasts_briefly) => {
          length = if lasts_briefly and from is not :much_later { some(20s) } else { none }
          prolongs = length is none and not is_masked_until_lifted(team)
          is_urgent = (not team.is_masked("backup") or prolongs) and from is :at_once | :in_the_past
          status = team.send_mask("backup", delay(from), length).status()
          expect status == if is_urgent or count < 100 { 201 } else { 409 }
          if is_urgent { expect team.is_masked("backup") }
        }
        :lift(back) => {
          id = shown.text_at("masks.{count - 1 - back % count}.id")
          expect team.delete("/classes/backup/masks/{id}").status() == 204
        }
        :let_time_pass => wait(15s)
      }
    }

    expect team.get("/classes/backup").int_at("masks.size") <= 102
  })
}

test "whatever masks a class has, it can be kept masked until a lift" {
  set_time_limit(5m)
  with_class("backup", team => {
    from = each(Start.all)
    _ = team.mask("backup", delay(from), each(none, some((delay(from) else 0s) + 61m)))
    if each(false, true) { _ = team.window(["backup"], until: 30m) }
    wait(each(1s, 15s))
    while team.send_mask("backup", from: 100h, until: none).status() == 201 {}

    _ = team.post("/classes/backup/masks", `{}`)
    asked = team.last_event()
    wait(2h)
    expect team.is_masked("backup") and not team.event_kinds(after: asked).has("class_reopened")
  })
}
