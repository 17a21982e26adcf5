# Notes

## Open questions
None.

## Rules that must always hold
1. A key has at most one job running and at most one waiting.
2. No job starts while a mask or a window covers its class, though one that started before that runs
   to its end. From when a window is said to be drained until that occurrence ends, no job of its
   classes is at work, or reaches the runner. Within OPERATING.md's limit on late jobs, the end of
   an outage sends the runner no new work under a mask or a drained window, even after a crash.
3. When jobs merge, the newest input is kept, and the merged count goes up by exactly the number
   replaced.
4. A class's waiting jobs start in the order in which their keys were first submitted.
5. A job that was accepted is never lost: it runs, or a newer one with its key does.
6. Only a team's own members and scripts can see or change its jobs, masks and windows, and only its
   members decide who those are, once the operator has named the first. The operator's token can't
   see or change them.
7. One team's backlog doesn't keep the other teams from the workers.
8. Only the operator brings a team into being.
9. However full memory is, and whatever any team has stored, a team can lift a mask, mask an open
   class at once, and keep any class masked from now until a lift, whatever masks it has. Scheduled
   masks still begin and end, and jobs run. Windows begin, drain, end and recur, and can be moved,
   ended, deleted, and given any list of classes that adds none.
10. A window covers all of its classes or none, and a change to it is made whole or not at all.
    Neither moving its end nor changing its list opens a class that it keeps, even for an instant.
11. Each occurrence of a window gives `window_began`, `window_drained` and `window_ended`, once each
    and in that order. There's no `window_drained` if it ends first.
12. While the runner answers, a window whose jobs have ended drains, whatever the jobs of other
    classes are doing.

## Other rules
These are the ones that SPEC.md, README.md and OPERATING.md don't give.

### Teams
- An account may be in any number of teams. The operator has no seat in any.
- A team's members are equals. Any of them can add an account by its name, without its consent, and
  remove any member but the last.
- Removing a member revokes the team's keys that they created, since they've seen them.
- To anyone outside a team, its routes answer 404, even to a retry of a write that they made as a
  member. To the operator's token they answer 401, whether or not the team exists.
- Logging out ends that one session, and not the account's others or the keys that it created.
- A team's name may have 80 characters, and a class's 64.

### Jobs
- A key belongs to one class of one team. It's "first submitted" when it begins its present wait, so
  a key that comes back after its job has started goes last.
- The order is that of starts, and not of arrivals at the runner. So a job may be passed on its way
  there, as when its call fails.
- A replacement has an id of its own. A request that's repeated under its `idempotency-key` isn't
  counted as merged.
- An input's size is checked before its team and class are looked up, and its depth after.
- Within a team, the class that has waited longest for a turn gets the next worker. A team gets no
  more than its quarter even if the rest are idle. A restart begins the teams' round again.
- It takes 30 seconds to be sure that a job has to be held, even if its class reopens sooner. A held
  job is listed as running, with `is_held`, and gives a second `job_started` when it goes on.
- A job is never given up. Until the runner reports its end, it keeps its key and, unless it's held,
  its worker. A call that brings no report is made again within a minute. To clear a job that's
  stuck, the operator has the runner report it as failed. A job that failed isn't run again.

### Masks and windows
- A mask or an occurrence lasts from its `from` up to but not including its `until`. A class doesn't
  reopen between two that meet.
- A `from` in the past means at once, but a repeat still counts from the `from` that was given.
- A mask that isn't urgent is refused once its class has 100, counting any urgent ones.
- A window's event follows those of its classes, so that it's among the last 100.
- If the occurrence that was next passes wholly while the server is down, it gives `window_began`
  and `window_ended`, but no `window_drained`. Any others that were missed give nothing.
- A `PATCH` checks its `until` before it looks up its classes. Neither field may be null.
- When a window's classes change, the added ones give their events before the dropped ones. If it
  drops the last class that it was waiting for, it has drained.
- Once a sender has used 100,000 idempotency keys in a day, its lifts, urgent masks and changes to
  a window that add no class are done without their keys. A retry is then taken as a new request.
