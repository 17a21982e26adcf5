# Operating the service

This is for whoever runs the server, or writes its runner. README.md says what it's for, and how
teams use it.

## Settings
The server needs `RUNNER_URL`, `RUNNER_TOKEN` and an `OPERATOR_TOKEN` of at least 16 characters. The
other settings are `HOST` (127.0.0.1), `PORT` (8080), `DATA` (the folder `data`), `STET_MEMORY`
(such as `2G`, or else the machine's) and `WORKERS`, which is how many jobs may run at once (32, and
at most 512). After a restart with fewer, the jobs that had workers keep them, and no more start
until the new limits allow it. While the runner answers, each job's end is still recorded within
about a minute.

## Warnings
- **Keep `POST /join` away from the open internet.** Anyone who can reach it may sign up, and
  accounts have no limit, so strangers could slowly fill memory until new jobs and logins get 507.
- **A clock that runs ahead uses up scheduled masks and occurrences for good,** even if it's soon
  set right. Teams then have to plan them again.
- **A full disk can refuse even lifts and urgent masks,** so keep room on the one that holds `DATA`.
- **Don't restart a full server with less memory,** since that takes away the room for masks.
- **Let the server reach the runner directly.** A proxy between them mustn't retry or queue a `PUT`,
  and has to give up on connecting and on resending (`TCP_USER_TIMEOUT`) within 30 seconds in all.
- **Use a system that has `TCP_USER_TIMEOUT`,** such as Linux. If that can't be set, the server logs
  it and doesn't call the runner.
- **Have teams wait for a window to drain,** or set a mask a minute early, since
  [a job can arrive late](#how-late-a-job-can-arrive).

## Memory
The data is kept in memory, so set `STET_MEMORY` to twice what the teams may store. A waiting job
takes about 10 KB at most, so a team's 50,000 take 500 MB, and `96M` holds some 5,500. A team's
events take 7 MB, or 13 MB if they're about windows. An `idempotency-key` takes 500 bytes for a day,
plus any window that its reply shows.

The server keeps 35% of the limit for requests and urgent changes. It also counts as in use 640
bytes for each class, 64 KiB for each team, and 64 KiB for each window until there are as many as
teams.

| In use | What stops |
|-|-|
| 65% | New jobs, larger inputs, masks that aren't urgent, windows, changes that add a class to one, classes, members, keys, teams and sign-ups get 507. If events would take a tenth of the limit at 656 bytes each, each team keeps only its last 100 |
| 67% | So do all other jobs. Each team keeps only its last 100 events. A lift, an urgent mask or a change to a window that adds no class is done without its `idempotency-key`, so a retry may get 404, 409 or 507, or be done again |
| 70% | Logging in gets 507. Sessions and keys go on working |
| 80%, with requests under way | `/events` gets 503 if it would have to wait |

Under 112 MB, a full server's logins may get 503.

With half of the limit in use and more than eight jobs at work, their calls to the runner take
turns. Most calls are dropped after 160 seconds divided by the number of those jobs, and made again
20 seconds later. A job's end is still recorded within about a minute, unless the runner needs more
than a turn to report it. Jobs that are being held add 30 seconds for each eight of them.
README.md's [limits](README.md#limits) show how much the turns can slow jobs.

## The runner
Each call has `RUNNER_TOKEN` as its bearer token. `RUNNER_URL` has to be https, or on this machine.
- `PUT /jobs/:id` has `team`, `class`, `key`, `input` and `merged`. The runner runs the job, and
  answers 200 with `{"outcome": "succeeded"}` or `{"outcome": "failed"}`. It may keep the call open
  for ten minutes, or answer 202 while the job is running.
- After any other answer, or none, the call is made again. So **the runner has to run each id only
  once**, go on if a call is dropped, and remember outcomes.
- While a class is masked, its running jobs get `GET /jobs/:id` instead. The answers are the same,
  or 404 if the job never arrived. A job is held after two of those, 30 seconds apart. So **a `PUT`
  mustn't take longer than that to reach the runner** once its call has failed, as it might through
  a gateway that retries.
- The runner decides what each `team` id may do. **It has to report a job that it can't read or
  won't run as `failed`,** with 200. After a 400 or a 403, the job would keep its worker for good.

### How late a job can arrive
The server looks at a class's masks just before each `PUT`. **If packets are being lost, a `PUT`
that began before a mask can still leave the server's machine 10 seconds into it, or 20 over
https.** It has 5 seconds to connect and 10 for TLS, and what isn't acknowledged is resent for 5.
Those last 5 may begin again whenever more of the job is acknowledged, so a network that lets a
large job through one packet at a time can add 5 seconds for each packet. After ten TLS handshakes
in a row have timed out, a call may also wait 2.5 seconds for its turn to connect.

That holds however long an outage lasts, and after a crash. **But the server can't take back what
has left.** A proxy, a tunnel over TCP or a frozen runner can keep a `PUT` through an outage, and
that time adds to the limit. A window waits for the job's call, and for 30 seconds after that fails
or the server dies. Only a `PUT` that's still on its way by then can arrive under a drained window.
