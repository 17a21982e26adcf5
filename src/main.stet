// A service where teams submit background jobs in classes, and mask those classes for maintenance.
// NOTES.md lists what must always hold, and `State.rules` in rules.stet enforces it.

import cores
import settings
import system
import server/config
import server/http
import server/rules
import server/saved_state
import ./access
import ./accounts
import ./classes
import ./events
import ./job_lists
import ./keys
import ./line
import ./masks
import ./occurrences
import ./runner { Runner }
import ./state { database, Job }
import ./submissions
import ./teams
import ./turns { Turns }
import ./windows
import ./workers { Workers }

// Every job comes from a request to submit it.
claim never uses Job.new except [submissions.submit_job]

// A job only gets a worker by a turn.
claim never uses line.start except [Turns.give_worker]

// A job is only sent to the runner after a look at its class's masks.
claim never uses Runner.run except [workers.call_runner]

// A job only ends, or is held, when the runner's answer is saved.
claim never uses line.end except [workers.save_outcome]
claim never uses line.hold except [workers.save_outcome]

fn add_routes(edit router: http.Router<Text>) {
  // `State.rules` takes a change that has no caller for the server's own, so no route of ours may
  // make one. Signing up and logging in are the library's.
  claim never uses rules.no_caller except [
    accounts.add_routes,
    events.add_trimming,
    masks.add_timer,
    occurrences.add_timer,
    workers.add_background_work,
  ]

  claim never uses rules.caller_or_anonymous

  accounts.add_routes(edit router)
  teams.add_routes(edit router)
  keys.add_routes(edit router)

  // A team's scripts may use these routes as well as its members.
  router.with(http.Options { caller_kinds: ["_", "team_key"] }, group => {
    classes.add_routes(edit group)
    submissions.add_routes(edit group)
    job_lists.add_routes(edit group)
    masks.add_routes(edit group)
    windows.add_routes(edit group)
    events.add_routes(edit group)
  })

  events.add_trimming(edit router)
  masks.add_timer(edit router)
  occurrences.add_timer(edit router)
  workers.add_background_work(edit router)
  router.health("/healthz", () => true)
}

pub fn main() {
  system.private_file_modes()  // so that this machine's other users can't read what it saves
  host = settings.host("HOST") else "127.0.0.1"
  port = settings.port("PORT") else 8080
  http_config = http.Config { max_body: 65_536 }

  // Check the settings first, since opening the data may upgrade it, and that can't be undone.
  http_config.validate(host)
  operator = access.configured_operator()
  pool = Workers { count: workers.configured_count(), runner: runner.configured() }

  with saved_state.Store = database.open() {
    cores.each(config.core_count(port), _ => {
      with settings.Given = settings.give(pool) {
        http.serve(
          host,
          port,
          http_config,
          request => access.sign_in(request, operator),
          http.coded_errors,
          add_routes,
          store: database.upkeep(),
        )
      }
    })
  }
}
