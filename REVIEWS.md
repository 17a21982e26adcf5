# Reviews

## 2027-01-07, at 6695c5f
**No bug found.** All of this was tried on the built server:
- Odd times, keys, bodies and page marks, retries, outsiders, and a second server on the same data.
- Two teams racing 19,700 submissions, short masks and 5,500 `PATCH`es, through six restarts (three
  by SIGKILL). Each key's newest input ran, the merged counts added up, no key ran twice at once, no
  job was at work under a drained window, and events came once each and in order.
- A full 96 MB server with 100 repeating windows of 100 classes, each class with 100 masks. Windows
  began, dropped classes, ended and recurred after a crash, urgent masks were taken, and all jobs ran.
- All 512 workers in use, and a runner that drops or resets calls, or answers 403, 429 or 503.

### For the owner to decide
Each of these was seen, and could hurt a user. They're all as README.md or NOTES.md describes.
1. **A drained window won't take a class that has a job at work** (NOTES.md's open question). With a
   drained window over `a` and a job of `b` running, `{"classes": ["a", "b"], "until": …}` got 409
   `class_at_work`, and the next `b` job started. The ticket has no such refusal, and it falls on the
   ticket's own example, a repair that turns out to touch one more system.
2. **A full server may not let a mask be prolonged.** With a mask about to end, `POST …/masks {}` got
   507, since the class was already masked. The first mask then ended, and a waiting job ran. A
   window's end can be moved however full the server is.
3. **Jobs can reach the runner out of order,** even before any call fails. After a lift, the second
   job in line arrived ahead of the first. SPEC.md's order is only that of getting a worker.
4. **Four teams' long jobs take every worker.** With the default 32, a fifth team's only job waited
   until those ended.
5. **A job that the runner refuses keeps its worker, and its window never drains.** After a 403, the
   window was still `draining` three minutes later. The team has no way to clear the job.
6. **A long job that's submitted again stalls its class.** With `x` running, `x` and then `z` were
   submitted, and `z` waited beside idle workers.
7. **A stranger can leave you in a team for good.** A team's only member added another account and
   left. That account's attempt to leave got 409 `last_member`.

One more follows from how retries work, though README.md didn't warn of it:

8. **A retry can say `drained` of a window that's gone.** A `PATCH` with an `idempotency-key` got
   `drained`. The window was deleted, and a job of its classes started. The same `PATCH` then got its
   first reply again, with `drained` and `running` 0. README.md's `wait_for_drain` isn't affected.

Not tried: a full disk, a runner over https, setting the clock back, and filling memory by sign-ups.

## 2027-01-07, at 137b162
**One bug found,** by looking where the review above didn't.

### Bug: after a network outage, a job's work begins minutes into a mask
**Input,** on the built server, with a runner that keeps its connections open, as is usual in HTTP/1.1:
1. Run one job of class `a` to its end.
2. Half a second later, have the runner's machine drop all packets, and submit `x` to `a`.
3. After 20 seconds, `POST /classes/a/masks {}`, which gets 201. Never lift it.
4. Seven minutes after the outage began, end it.

**The right answer** is that `x` is held, and the runner doesn't get it until the class reopens.
SPEC.md says that no job starts under a mask. NOTES.md only excuses one that starts just before a
mask and arrives "some seconds into it", and README.md puts that at five seconds, and ten more for
TLS. src/outages.tests has the same rule: "once a mask is five seconds old, the end of an outage sends
the runner no work".

**What happened:** the runner first got `PUT /jobs/:id` for `x` 7 minutes and 14 seconds into the mask,
and ran it. The team heard `job_started`, `class_masked` and `job_succeeded`. After outages of 40, 60
and 180 seconds, `x` arrived 33, 86 and 193 seconds into the mask. Without step 1, it was held. Under a
window it arrived just as late, but the window didn't drain until it had ended.

To drop the packets, I put a filter of one instruction, `ret 0`, on the runner's listening and
accepted sockets (`SO_ATTACH_FILTER`), and later detached it. demo/runner.py won't do as it is, since
it closes each connection. A scene of the same steps with `cut_off_runner` didn't show the bug.

### For the owner to decide
9. **After a crash, a job can reach the runner under a drained window.** As above, but only the open
   connection lost packets, for 45 seconds. Two seconds in, a window was planned, and the server got
   SIGKILL and was restarted. `x` was held and the window drained, and 22 seconds later the runner got
   the killed server's `PUT`. That breaks rule 10. README.md does require that no `PUT` takes over 30
   seconds, but there was no gateway here, and the runner kept its rules. SIGTERM didn't cause it.
10. **A clock that's briefly ahead uses up what's scheduled.** In a scene, it was three days ahead for
    ten seconds. A mask for an hour later was then gone, and a daily window had skipped three days.
    Jobs ran during the hour that both had been planned for.
11. **A full disk may stop lifts and urgent masks.** In a scene, both got 507, and a window that was due
    stayed `scheduled`, while `/healthz` gave 200. All caught up once there was room. The store keeps a
    reserve, so a real disk may do better.
12. **Lowering `WORKERS` can keep a window from draining.** With four long jobs and a short one at the
    runner, the server was restarted with `WORKERS=4`. The short job ended, but its window was still
    `draining` 150 seconds later, and only drained when a long job ended.

### Also tried, with nothing wrong
- An https runner, emptying full servers of 64 and 96 MB while masks were set and lifted. A runner
  under a path, and one that closes or resets a reused connection, or answers 307 or 408, under a mask.
- Sign-ups that take a server's last room. Logins, urgent masks, lifts and waiting jobs went on.
- 1,000 classes whose masks or windows have times in microseconds. No event was early, or 15 ms late.
- Pages of 200 of the deepest and widest inputs.
- A journal that's cut short, damaged, missing or behind a link. Damage stopped the server from
  starting, except that after SIGKILL it took a cut for a torn write, logged that, and went on
  without the lost part.
- In scenes, a failing disk, and a clock set back by up to an hour, with and without a restart.

Not tried: a real disk that's full, and restoring a backup.
