# Notes

## Open questions
- **Who may sign up?** Here anyone who can reach the service, and the limits are for each team. So
  one account can take every worker, with long jobs in four teams. It can also fill memory, with
  10 GB in twenty teams. Then everyone's new jobs get 507, and if it goes on adding masks, so may
  their lifts. The alternative is that the operator admits each team.
- **Must jobs reach the runner in order?** Here they only get their workers in order. Jobs that are
  under way together may arrive in another, by milliseconds as a rule. But a job whose call fails is
  passed by the rest of its line until it's tried again, a second to a minute or two later. The
  alternative is that the runner confirms each job at once, and the next in its class waits for
  that.
- **Does joining a team take the account's consent?** Here it doesn't. So a stranger can put a team
  with a familiar name in someone's list, and can leave them as its last member, who can't leave.
  The alternative is an invitation.
- **What is it to run a job?** The spec doesn't say. Here a worker hands the job to the platform's
  runner, an HTTP service that the operator names, and the job runs until that says how it ended.
  It *starts* when it gets its worker, so one that starts just before a mask may reach the runner
  some seconds into it. The alternative is that the runner asks before it begins each job.
- **Is a key shared between classes?** Here it isn't. A key belongs to one class of one team, so
  that a reindex of `orders` can't replace a backup of `orders`.
- **May a job pass one whose key is still running?** Here it may not, since the spec gives the order
  with no exception. The rest of that class waits too, for as long as the running job takes.
- **When was a key "first submitted"?** Here, when it began its present wait. A replacement keeps
  that place, and a key that comes back after its job has started goes to the end of the line.

## Rules that must always hold
1. A key has at most one job running and at most one waiting.
2. No job starts while its class is masked. A job that started before the mask runs to its end.
3. When jobs merge, the newest input is kept, and the merged count goes up by exactly the number
   replaced.
4. A class's waiting jobs start in the order in which their keys were first submitted.
5. A job that was accepted is never lost: it runs, or a newer one with its key does.
6. Only a team's own members and scripts can see or change its jobs and masks, and only its members
   decide who those are.
7. One team's backlog doesn't keep the other teams from the workers.

## Other rules
- A team's members are equals. Any of them can add an account by its name, and remove any member but
  the last.
- To anyone outside a team, its routes answer 404, even to a retry of a write that they made as a
  member.
- A class has to be added before it's used, so that a mask on a mistyped name is refused.
- A replacement has an id of its own. A request that's repeated under its `idempotency-key` isn't a
  second job, and isn't counted as merged.
- A mask covers one class, from its `from` up to but not including its `until`. Masks may overlap,
  and the class reopens when the last one is over. A `from` in the past means at once.
- Setting the server's clock back doesn't undo a mask that has begun.
- A free worker goes to the team that has the fewest, and teams that are level take turns. One team
  gets at most a quarter of the workers, rounded up, even if the rest are idle. Within a team, the
  class that has waited longest for a turn goes first. A restart begins the teams' round again.
- A job that had a worker when a mask began, and that no call then under way brings to the runner,
  is held. It takes 30 seconds to be sure of that, even if the mask is over sooner. The job is still
  listed as running, with `is_held`. When the class reopens, it goes on ahead of the line, with a
  second `job_started`.
- A job is never given up. Until the runner reports its end, it keeps its key and, unless it's held,
  its worker. A call that brings no report is made again within a minute. To clear a job that's
  stuck, the operator has the runner report it as failed. A job that failed isn't run again.
- Removing a member revokes the team's keys that they created, since they've seen them.
