// The rules that every change to the stored data has to follow. This is the list of them, under the
// numbers that they have in NOTES.md. Each one's function is in rules/.
//
// A `keeps_rule` is proved of every change, by the `proved require` after it. A `guard_rule` is
// checked on every change, and refuses one that breaks it.
part of state

pub State is saved_state.Stored {
  keeps_members = true
  keeps_jobs = true

  fn rules(before: State, after: State, edit tx: Tx) {
    // A new table won't compile until it's listed here.
    State { teams: _, seats: _, classes: _, windows: _, waiting: _, running: _, events: _ } = after

    // ## rules/access.stet
    // Only the operator founds a team (8).
    kept_teams_are_fixed =
      tx.keeps_rule("a team stays as it was founded", teams_are_fixed(before, after))
    proved require kept_teams_are_fixed
    kept_founded_by_operator =
      tx.keeps_rule("only the operator founds a team", founded_by_operator(before, after, tx))
    proved require kept_founded_by_operator

    // Only its members decide who is in it (6).
    tx.guard_rule("the operator has no seat", seats_no_operator(before, after))
    kept_seated_by_insiders =
      tx.keeps_rule("no outsider decides who is in a team", seated_by_insiders(before, after, tx))
    proved require kept_seated_by_insiders
    tx.guard_rule("no script decides who is in its team", seated_by_people(before, after, tx))

    // Only its members and scripts change what it has (6).
    kept_changed_by_insiders =
      tx.keeps_rule("no outsider changes a team's classes", changed_by_insiders(before, after, tx))
    proved require kept_changed_by_insiders
    kept_planned_by_insiders =
      tx.keeps_rule("no outsider changes a team's windows", planned_by_insiders(before, after, tx))
    proved require kept_planned_by_insiders
    kept_told_by_insiders =
      tx.keeps_rule("no outsider changes a team's events", told_by_insiders(before, after, tx))
    proved require kept_told_by_insiders
    kept_submitted_by_insiders =
      tx.keeps_rule("only a team submits its jobs", submitted_by_insiders(before, after, tx))
    proved require kept_submitted_by_insiders

    // ## rules/lines.stet
    // A merge keeps the newest input, and is counted exactly (3).
    kept_newest_is_kept = tx.keeps_rule(
      "the job that waits is the one just submitted",
      newest_is_kept(before, after, tx),
    )
    proved require kept_newest_is_kept
    tx.guard_rule("a job has a later id than the one before it", ids_are_new(before, after))
    kept_merges_are_counted = tx.keeps_rule(
      "the merged counts go up by the number of jobs replaced",
      merges_are_counted(before, after),
    )
    proved require kept_merges_are_counted
    kept_one_at_a_time =
      tx.keeps_rule("a line changes by one job at a time", one_at_a_time(before, after))
    proved require kept_one_at_a_time
    kept_only_merges_count = tx.keeps_rule(
      "only a replacement moves a class's merged count",
      only_merges_count(before, after),
    )
    proved require kept_only_merges_count

    // No job is lost (5).
    kept_none_is_lost =
      tx.keeps_rule("a job only leaves the line by starting", none_is_lost(before, after))
    proved require kept_none_is_lost
    kept_ends_are_counted = tx.keeps_rule(
      "a job only ends with a worker, and with an outcome",
      ends_are_counted(before, after),
    )
    proved require kept_ends_are_counted

    // A key has at most one job running (1). The table allows it only one waiting.
    kept_runs_alone =
      tx.keeps_rule("no job starts while its key has one running", runs_alone(before, after))
    proved require kept_runs_alone

    // Jobs start in order (4).
    kept_places_are_kept = tx.keeps_rule(
      "a new key joins the end of the line, and keeps its place",
      places_are_kept(before, after),
    )
    proved require kept_places_are_kept
    kept_starts_in_order =
      tx.keeps_rule("the job that starts is the next in its line", starts_in_order(before, after))
    proved require kept_starts_in_order
    kept_counts_follow_jobs =
      tx.keeps_rule("a class's counts move with its jobs", counts_follow_jobs(before, after))
    proved require kept_counts_follow_jobs
    tx.guard_rule("held jobs go on in order, ahead of the line", held_go_first(before, after))

    // ## rules/masks.stet
    // No job starts under a mask, and one that has started runs to its end (2).
    kept_starts_unmasked =
      tx.keeps_rule("no job starts while its class is masked", starts_unmasked(before, after, tx))
    proved require kept_starts_unmasked
    kept_runs_undisturbed = tx.keeps_rule(
      "no request, such as for a mask, touches a running job",
      runs_undisturbed(before, after, tx),
    )
    proved require kept_runs_undisturbed
    kept_no_mask_ends_early = tx.keeps_rule(
      "a mask lasts until it ends or its team lifts it",
      no_mask_ends_early(before, after, tx),
    )
    proved require kept_no_mask_ends_early

    // ## rules/windows.stet
    // No job starts in a window (2).
    tx.guard_rule(
      "no job starts while a window covers its class",
      starts_outside_windows(before, after, tx),
    )

    // A window changes whole, and never opens a class that it keeps (10).
    kept_windows_are_fixed = tx.keeps_rule(
      "a window keeps its reason and repeat, and only its team changes its classes",
      windows_are_fixed(before, after, tx),
    )
    proved require kept_windows_are_fixed
    tx.guard_rule(
      "classes close and reopen in the same change as a window's list",
      classes_follow(before, after, tx),
    )
    tx.guard_rule(
      "no class reopens while a window covers it",
      no_covered_class_reopens(before, after, tx),
    )

    // A window doesn't stop covering its classes early (2).
    kept_no_occurrence_ends_early = tx.keeps_rule(
      "an occurrence lasts until its end, unless its team changes it",
      no_occurrence_ends_early(before, after, tx),
    )
    proved require kept_no_occurrence_ends_early

    // These speak of whole tables, so they're proved and never run.
    if not tx.skips_proof {
      // A drained window stays drained, and no job starts in a window (2).
      proved require drained_windows_stay_drained(before, after)
      proved require no_start_in_a_window(before, after, tx.now)

      // No job passes another (4).
      proved require no_held_job_is_passed(before, after)
      proved require if before.has_orderly_lines() { after.has_orderly_lines() }
      proved require if before.has_orderly_lines() { nobody_is_passed(before, after) }
    }
  }
}
