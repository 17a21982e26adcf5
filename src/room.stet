// Keeps memory back, so that a full server can still mask and reopen classes and run their jobs.
//
// The store refuses even those changes once 77% of the memory limit is in lasting use, of which
// listeners may take 7%. So other changes stop short of that, and sooner by as much as the urgent
// ones may yet add.
//
// There are two measures here, each a percentage of the limit. *Lasting* use is the saved data and
// what's kept back, and decides what may be saved. *Momentary* use has nothing kept back, but
// counts what requests and calls hold, and decides how many of those there may be.
import error
import runtime
import ./state { database }

// ## Lasting use

// For two urgent masks, and for the class's entries in the indexes.
const bytes_per_class = 640

// For the events that a team keeps however full memory is.
const bytes_per_team = 65_536
const max_bytes_per_event = 656

// A window's events have its reason, which can make them twice as large.
const bytes_per_team_with_windows = 65_536

// What a change does to memory, and the lasting use from which it's refused.
pub table Need | lasting_percent: Int? {
  new_data     | 65
  replacement  | 67  // of a row, by one that's no larger
  urgent_reply | 67  // the reply that's stored with an urgent change, for a retry
  old_events   | 67  // more than the events that a team always keeps
  session      | 70  // It may take one to lift a mask.
  removal      | none
  urgent       | none  // a lift, an urgent mask, or a change to a window that adds no class
}

// Events that may take this much are trimmed as soon as there's no room for new data.
const large_events_percent = 10

// How full the server was at one moment. A change can't look for itself.
pub type Room { lasting_percent: Int, events_percent: Int }

pub fn measure() -> Room {
  (some(limit), some(long_lived)) = (runtime.read(:memory_limit), runtime.read(:memory_long_lived))
    else return Room { lasting_percent: 0, events_percent: 0 }  // There's no limit.
  state = database.state()
  kept_back = state.classes.size() * bytes_per_class
    + state.teams.size() * bytes_per_team
    + min(state.windows.size(), state.teams.size()) * bytes_per_team_with_windows
  Room {
    lasting_percent: (long_lived + kept_back) * 100 / limit,
    events_percent: state.events.size() * max_bytes_per_event * 100 / limit,
  }
}

pub fn Room.has(self, need: Need) -> Bool {
  not (need.lasting_percent is some(most) and most <= @lasting_percent)
}

// Events never go by themselves, so they mustn't be what keeps new jobs out.
pub fn Room.has_too_many_events(self) -> Bool {
  not @has(:old_events) or (not @has(:new_data) and @events_percent >= large_events_percent)
}

// Fails as the store does when it's full.
pub fn Room.admit(self, need: Need) {
  if not @has(need) {
    fail error.with_client_message(error.new(507, code: "memory"), "there's no room to save it")
  }
}

// ## Momentary use

// What takes memory while it's under way, and the momentary use from which there's no room for it.
pub table Load | momentary_percent: Int {
  every_call   | 50  // From about 60%, the library's queue begins only a few calls at a time.
  listener     | 80  // From 87%, the runtime stops even urgent requests.
}

pub fn can_hold(load: Load) -> Bool {
  (some(limit), some(momentary)) =
    (runtime.read(:memory_limit), runtime.read(:memory)) else return true
  momentary * 100 / limit < load.momentary_percent
}
