// Keeps memory back, so that a full server can still mask and reopen classes and run their jobs.
//
// The store refuses even those changes once 77% of the memory limit is in lasting use, of which
// listeners may take 7%. So other changes stop short of that, and sooner by as much as the urgent
// ones may yet add.
import error
import runtime
import ./state { database }

// For two urgent masks, and for the class's entries in the indexes.
const bytes_per_class = 640

// For the events that a team keeps however full memory is.
const bytes_per_team = 65_536
const max_bytes_per_event = 656

// A window's events have its reason, which can make them twice as large.
const bytes_per_team_with_windows = 65_536

// What a change does to memory. It's refused once this percentage of the limit is used or kept
// back.
pub table Need | percent: Int? {
  new_data     | 65
  replacement  | 67  // of a row, by one that's no larger
  history      | 67  // older events, and the stored reply to an urgent change
  session      | 70  // It may take one to lift a mask.
  removal      | none
  urgent       | none  // a lift, an urgent mask, or a change to a window that adds no class
}

// How full the server was at one moment. A change can't look for itself.
pub type Room { percent_taken: Int, percent_for_events: Int }

pub fn measure() -> Room {
  (some(limit), some(in_use)) = (runtime.read(:memory_limit), runtime.read(:memory_long_lived))
    else return Room { percent_taken: 0, percent_for_events: 0 }  // There's no limit.
  state = database.state()
  kept_back = state.classes.size() * bytes_per_class
    + state.teams.size() * bytes_per_team
    + min(state.windows.size(), state.teams.size()) * bytes_per_team_with_windows
  Room {
    percent_taken: (in_use + kept_back) * 100 / limit,
    percent_for_events: state.events.size() * max_bytes_per_event * 100 / limit,
  }
}

pub fn Room.has(self, need: Need) -> Bool {
  not (need.percent is some(most) and most <= @percent_taken)
}

// Events never go by themselves, so they mustn't be what keeps new jobs out.
pub fn Room.has_too_many_events(self) -> Bool {
  not @has(:history) or (not @has(:new_data) and @percent_for_events >= 10)
}

// Fails as the store does when it's full.
pub fn Room.admit(self, need: Need) {
  if not @has(need) {
    fail error.with_client_message(error.new(507, code: "memory"), "there's no room to save it")
  }
}

// Once 87% of the limit is in use, counting what requests hold, the runtime stops even urgent ones.
pub fn can_hold_listener() -> Bool { is_use_under(80) }

// From about 60%, the library's queue begins only a few calls at a time.
pub fn can_hold_every_call() -> Bool { is_use_under(50) }

fn is_use_under(percent: Int) -> Bool {
  (some(limit), some(in_use)) =
    (runtime.read(:memory_limit), runtime.read(:memory)) else return true
  in_use * 100 / limit < percent
}
