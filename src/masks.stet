// Setting and lifting masks, and the timer that begins and ends them.
import error
import json { Json }
import server/http { Created, Request, Response, SignedIn }
import server/jobs
import server/saved_state { Tx }
import server/verbs { Verbs }
import ./access
import ./events
import ./room { Need }
import ./state { Class, ClassId, database, Mask, State }
import ./times

const max_masks = 100

pub fn add_routes(edit router: http.Router<Text>) {
  router.write("POST /teams/:team/classes/:class/masks", set_mask)
  router.write("DELETE /teams/:team/classes/:class/masks/:id", lift_mask)
}

pub fn add_timer(edit router: http.Router<Text>) {
  router.background(() => {
    jobs.when_due(database, state => state.classes.times(it => it.mask_changes), follow_the_clock)
  })
}

data NewMask is Json { from: Moment? = none, until: Moment? = none }

pub data MaskView { id: Text, from: Moment, until: Moment? }
pub MaskView is Json { writes_null = true }

pub fn mask_view(mask: Mask) -> MaskView {
  MaskView { id: mask.id, from: mask.from, until: mask.until }
}

fn set_mask(
  caller: SignedIn<Text>,
  request: Request,
  team: Str,
  class: Str,
  new: NewMask,
) -> Response {
  // The new mask has the times that were asked for, and begins at once by default.
  claim before save_masks(_, saved_id, masks, now) {
    saved_id == (team, class)
      and masks.last() is some(added)
      and added.from == (new.from else now)
      and added.until == new.until
  }

  access.write(request, caller, team, (state, tx, insider) => {
    (class_id, found) = insider.class(state, class)
    mask = Mask { id: tx.new_id(), from: new.from else tx.now, until: new.until }
    need = check_new_mask(found, mask, tx.now)
    save_masks(edit state, class_id, found.masks + [mask], tx.now)
    (need, Created(mask_view(mask)).respond())
  })
}

// Fails unless the class may have this mask. Returns what room it needs.
fn check_new_mask(class: Class, mask: Mask, now: Moment) -> Need {
  proved require not mask.has_begun

  // An open class can be masked at once, whatever masks it has.
  claim if not class.is_in_window
      and not class.has_mask_on(now)
      and mask.from <= now
      and times.is_readable(mask.from)
      and not (mask.until is some(end) and (end <= now or not times.is_readable(end))) {
    succeeds and result is :urgent
  }

  // Any class can be kept masked until a lift, unless it already is.
  claim if lasts_until_lifted(mask, now) and times.is_readable(mask.from) {
    (succeeds and result is :urgent) or any other in class.masks { lasts_until_lifted(other, now) }
  }

  // At most two of a class's masks took the room that's kept back: the first to be in effect, and
  // the first of those that has no end.
  claim if succeeds and result is not :new_data {
    mask.from <= now and every other in class.masks {
      (not other.has_begun and now < other.from)
        or (other.until is some(end) and (end <= now or mask.until is none))
    }
  }

  times.check_span("mask", mask.from, mask.until, now)
  if is_urgent(class, mask, now) { return :urgent }
  if class.masks.size >= max_masks {
    fail error.conflict("The class has too many masks.", code: "too_many_masks")
  }

  :new_data
}

// Whether the mask is the only one in effect on its class, or the only one that lasts until a lift.
fn is_urgent(class: Class, mask: Mask, now: Moment) -> Bool {
  is_in_effect(mask, now) and class.masks.all(other => {
    not is_in_effect(other, now) or (mask.until is none and other.until is not none)
  })
}

// Whether the mask covers its class from `now` until it's lifted.
spec fn lasts_until_lifted(mask: Mask, now: Moment) -> Bool {
  (mask.has_begun or mask.from <= now) and mask.until is none
}

fn is_in_effect(mask: Mask, now: Moment) -> Bool {
  (mask.has_begun or mask.from <= now) and not (mask.until is some(until) and until <= now)
}

fn lift_mask(caller: SignedIn<Text>, request: Request, team: Str, class: Str, id: Str) -> Response {
  // It lifts the mask that was named, and no other.
  claim before save_masks(unchanged, saved_id, masks, _) {
    saved_id == (team, class)
      and unchanged.classes.row(saved_id) is some(was)
      and every mask in was.masks { masks.has(mask) == (mask.id != id) }
  }

  access.write(request, caller, team, (state, tx, insider) => {
    (class_id, found) = insider.class(state, class)
    if not found.masks.any(mask => mask.id == id) { fail error.not_found() }

    save_masks(edit state, class_id, found.masks.filter(mask => mask.id != id), tx.now)
    (:urgent, http.empty(204))
  })
}

fn follow_the_clock(edit state: State, edit tx: Tx, class_id: ClassId) {
  tx.allow_when_full()
  refresh(edit state, class_id, tx.now)
}

// Closes or reopens a class, as its masks and windows stand at `now`.
pub fn refresh(edit state: State, class_id: ClassId, now: Moment) {
  claim state.is_refreshed(old state, class_id.0, now)
  claim identical(state.windows, (old state).windows)

  class = state.classes.get(class_id) else panic("a class is never removed")
  save_masks(edit state, class_id, class.masks, now)
}

// Gives a class these masks, and tells the team if they and its windows close or reopen it. Both
// go by `now` and not by their timers, so that it stays closed between two that meet.
fn save_masks(edit state: State, class_id: ClassId, masks: [Mask], now: Moment) {
  // The class has each of the masks that isn't over, with its own times, and no others.
  claim state.classes.row(class_id) is some(saved)
    and every mask in masks {
      (mask.until is some(until) and until <= now)
        or saved.masks.any(kept => is_same_mask(kept, mask))
    }
    and every kept in saved.masks {
      not (kept.until is some(until) and until <= now)
        and masks.any(mask => is_same_mask(kept, mask))
    }

  claim state.classes.row(class_id)?.is_in_window == some(state.has_window_on(class_id, now))

  var class = state.classes.get(class_id) else panic("the caller has found the class")
  was_masked = class.is_closed()
  class.is_in_window = not state.windows_on(class_id, now).is_empty()
  class.masks = masks.map(mask => Mask { ..mask, has_begun: mask.has_begun or mask.from <= now })

  // A mask may have begun and ended while the server was down, and then both events are due.
  becomes_masked = not was_masked and class.is_closed()
  class.masks.retain(mask => not (mask.until is some(until) and until <= now))
  reopens = (was_masked or becomes_masked) and not class.is_closed()

  state.classes.put(class_id, class)
  if becomes_masked {
    events.record_for_class(edit state, :class_masked, class_id, now)
  }

  if reopens {
    events.record_for_class(edit state, :class_reopened, class_id, now)
  }
}

spec fn is_same_mask(a: Mask, b: Mask) -> Bool {
  a.id == b.id and a.from == b.from and a.until == b.until
}
