// The rules on masks.
part of state

// This reads the masks' times itself, so that it would notice a mistake in `is_masked`.
fn starts_unmasked(before: State, after: State, tx: Tx) -> Bool {
  after.running.all_changes(before.running, (key, old_run, new_run) => {
    if not gets_worker(old_run, new_run) { return true }
    class = before.classes.get((key.0, key.1)) else return false
    class.masks.all(mask => {
      (tx.now < mask.from and not mask.has_begun) or mask.has_ended(tx.now)
    })
  })
}

fn runs_undisturbed(before: State, after: State, tx: Tx) -> Bool {
  after.running.all_changes(before.running, (_, _, _) => tx.user_id == "")
}

fn no_mask_ends_early(before: State, after: State, tx: Tx) -> Bool {
  after.classes.all_changes(before.classes, ((team, _), old_class, new_class) => {
    was = old_class else return true
    class = new_class else return false

    // A request that adds a mask or a job isn't a lift.
    is_lift = before.seats.has((team, tx.user_id))
      and class.masks.size < was.masks.size
      and class == Class { ..was, masks: class.masks, is_in_window: class.is_in_window }
    is_lift
      or was.masks.all(
        mask => mask.has_ended(tx.now) or class.masks.any(kept => kept.continues(mask))
      )
  })
}

// Only the rules use these, so that they'd notice a mistake in the code that they check.
fn Mask.has_ended(self, now: Moment) -> Bool { @until is some(end) and end <= now }

fn Mask.continues(self, earlier: Mask) -> Bool {
  self == earlier or self == Mask { ..earlier, has_begun: true }
}
