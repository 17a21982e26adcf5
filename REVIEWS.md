# Reviews

## 2027-01-07, at 6695c5f
**No bug found.** All of this was tried on the built server:
- Odd times, keys, bodies and page marks, retries, outsiders, and a second server on the same data.
- Two teams racing 19,700 submissions, short masks and 5,500 `PATCH`es, through six restarts (three
  by SIGKILL). Each key's newest input ran, the merged counts added up, no key ran twice at once, no
  job was at work under a drained window, and events came once each and in order.
- A full 96 MB server with 100 repeating windows of 100 classes, each class with 100 masks. Windows
  began, dropped classes, ended and recurred after a crash, urgent masks were taken, and all jobs ran.
- All 512 workers in use, and a runner that drops or resets calls, or answers 403, 429 or 503.

### For the owner to decide
Each of these was seen, and could hurt a user. They're all as README.md or NOTES.md describes.
1. **A drained window won't take a class that has a job at work** (NOTES.md's open question). With a
   drained window over `a` and a job of `b` running, `{"classes": ["a", "b"], "until": …}` got 409
   `class_at_work`, and the next `b` job started. The ticket has no such refusal, and it falls on the
   ticket's own example, a repair that turns out to touch one more system.
2. **A full server may not let a mask be prolonged.** With a mask about to end, `POST …/masks {}` got
   507, since the class was already masked. The first mask then ended, and a waiting job ran. A
   window's end can be moved however full the server is.
3. **Jobs can reach the runner out of order,** even before any call fails. After a lift, the second
   job in line arrived ahead of the first. SPEC.md's order is only that of getting a worker.
4. **Four teams' long jobs take every worker.** With the default 32, a fifth team's only job waited
   until those ended.
5. **A job that the runner refuses keeps its worker, and its window never drains.** After a 403, the
   window was still `draining` three minutes later. The team has no way to clear the job.
6. **A long job that's submitted again stalls its class.** With `x` running, `x` and then `z` were
   submitted, and `z` waited beside idle workers.
7. **A stranger can leave you in a team for good.** A team's only member added another account and
   left. That account's attempt to leave got 409 `last_member`.

One more follows from how retries work, though README.md didn't warn of it:

8. **A retry can say `drained` of a window that's gone.** A `PATCH` with an `idempotency-key` got
   `drained`. The window was deleted, and a job of its classes started. The same `PATCH` then got its
   first reply again, with `drained` and `running` 0. README.md's `wait_for_drain` isn't affected.

Not tried: a full disk, a runner over https, setting the clock back, and filling memory by sign-ups.
