// Has the jobs take turns at calling the runner, when there's no room for them all to at once.
//
// The runner may keep a call open for minutes, so long jobs could otherwise use up the calls, and
// nobody would hear that the other jobs had ended.
import tasks
import ./room
import ./state { database }

// How many calls the library's queue makes at once, however full memory is.
const sure_calls = 8

// Each job gets a turn in about this time.
const round = 20s

// A job that has given way lets all the others have a turn before its next.
pub const wait_after_giving_way = round

// A few turns are long, so that jobs still end if the runner takes more than a turn to answer.
const long_turn = 20s
const turns_per_long_turn = 100

// Returns when a call that begins now has to give way, or when the task is canceled.
pub fn wait_until_turn_ends() {
  while tasks.sleep(turn_length()) is :woke {
    if working_jobs() > sure_calls and not room.can_hold(:every_call) { return }
  }
}

fn turn_length() -> Duration {
  if Random.below(turns_per_long_turn) == 0 { return long_turn }
  round * sure_calls / max(working_jobs(), sure_calls)
}

fn working_jobs() -> Int { database.state().running.count_by(it => it.all_working, 0) }
