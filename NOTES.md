# Notes

## Open questions
None.

## Rules that must always hold
1. A key has at most one job running and at most one waiting.
2. No job starts while a mask or a window covers its class, though one that started before that runs
   to its end. From when a window is said to be drained until that occurrence ends, no job of its
   classes is at work, or reaches the runner. Within OPERATING.md's limit on late jobs, the end of
   an outage sends the runner no new work under a mask or a drained window, even after a crash.
3. When jobs merge, the newest input is kept, and the merged count goes up by exactly the number
   replaced.
4. A class's waiting jobs start in the order in which their keys were first submitted.
5. A job that was accepted is never lost: it runs, or a newer one with its key does.
6. Only a team's own members and scripts can see or change its jobs, masks and windows, and only its
   members decide who those are, once the operator has named the first. The operator's token can't
   see or change them.
7. One team's backlog doesn't keep the other teams from the workers.
8. Only the operator brings a team into being.
9. However full memory is, and whatever any team has stored, a team can lift a mask, mask an open
   class at once, and keep any class masked from now until a lift, whatever masks it has. Scheduled
   masks still begin and end, and jobs run. Windows begin, drain, end and recur, and can be moved,
   ended, deleted, and given any list of classes that adds none.
10. A window covers all of its classes or none, and a change to it is made whole or not at all.
    Neither moving its end nor changing its list opens a class that it keeps, even for an instant.
11. Each occurrence of a window gives `window_began`, `window_drained` and `window_ended`, once each
    and in that order. There's no `window_drained` if it ends first.
12. While the runner answers, a window whose jobs have ended drains, whatever the jobs of other
    classes are doing.

## Other rules
- Anyone may sign up, and an account may be in any number of teams. Accounts that are in no team
  have no limit. The operator has no seat in any team.
- A team's members are equals. Any of them can add an account by its name, without its consent, and
  remove any member but the last.
- To anyone outside a team, its routes answer 404, even to a retry of a write that they made as a
  member. To the operator's token they answer 401, whether or not the team exists.
- A class has to be added before it's used, so that a mask on a mistyped name is refused.
- Running a job is a call to the runner, and a job *starts* when it gets its worker. The order is
  that of starts, and not of arrivals at the runner. So a job whose call fails may be passed there.
- A key belongs to one class of one team. It's "first submitted" when it begins its present wait, so
  a replacement keeps that place, and a key that comes back after its job has started goes last.
- No job passes one whose key is still running. The rest of that class waits too.
- A replacement has an id of its own. A request that's repeated under its `idempotency-key` isn't a
  second job, and isn't counted as merged.
- A mask covers one class, from its `from` up to but not including its `until`. Masks may overlap,
  and the class reopens when the last one is over. A `from` in the past means at once.
- A window's occurrence covers its classes in the same way. A class doesn't reopen between masks
  and windows that meet. A repeat counts from the `from` that was given, even if that's in the past.
- A window's event follows those of its classes, so that it's among the last 100.
- If the occurrence that was next passes wholly while the server is down, it gives `window_began`
  and `window_ended`, but no `window_drained`. Any others that were missed give nothing.
- While a window is `scheduled`, a `PATCH` with an `until` gets 409 whatever time it names.
- A `PATCH` checks its `until` before it looks up its classes. Neither field may be null.
- When a window's classes change, the added ones give their events before the dropped ones. If it
  drops the last class that it was waiting for, it has drained.
- A mask that's set at once on a class that only a window covers is urgent.
- A mask that isn't urgent is refused once its class has 100, counting any urgent ones.
- If there's no room to store the reply to a lift, an urgent mask or a change to a window that adds
  no class, or its sender has used 100,000 idempotency keys that day, it's done without its key. A
  retry is then taken as a new request.
- A team keeps its last 10,000 events, or only its last 100 if memory has no room for more.
- Setting the server's clock back doesn't undo a mask or an occurrence that has begun.
- A free worker goes to the team that has the fewest, and teams that are level take turns. One team
  gets at most a quarter of the workers, rounded up, even if the rest are idle. Within a team, the
  class that has waited longest for a turn goes first. A restart begins the teams' round again.
- A job that had a worker when a mask or a window began, and that no call then under way brings to
  the runner, is held. It takes 30 seconds to be sure of that, even if the class reopens sooner. The
  job is still listed as running, with `is_held`. When the class reopens, it goes on ahead of the
  line, with a second `job_started`.
- A job is never given up. Until the runner reports its end, it keeps its key and, unless it's held,
  its worker. A call that brings no report is made again within a minute. To clear a job that's
  stuck, the operator has the runner report it as failed. A job that failed isn't run again.
- Removing a member revokes the team's keys that they created, since they've seen them.
- An input's size is checked before its team and class are looked up, and its depth after.
