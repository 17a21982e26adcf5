// Keeps memory back, so that a full server can still mask and reopen classes and run their jobs.
//
// The store refuses even those changes once 77% of the memory limit is in use. So all else stops
// short of that, and sooner by as much as they may yet add.
import error
import runtime
import ./state { database }

// For a mask that begins at once, and for the class's entries in the indexes.
const bytes_per_class = 512

// For the events that a team keeps however full memory is.
const bytes_per_team = 65_536

// What a change does to memory. It's refused once this percentage of the limit is used or kept
// back.
pub table Need | percent: Int? {
  new_data     | 70
  replacement  | 73  // of a row, by one that's no larger
  history      | 73  // older events, and the stored reply to an urgent change
  session      | 75  // It may take one to lift a mask.
  removal      | none
  urgent       | none  // a lift, or a mask that begins at once on an open class
}

// How full the server was at one moment. A change can't look for itself.
pub type Room { percent_taken: Int }

pub fn measure() -> Room {
  (some(limit), some(in_use)) = (runtime.read(:memory_limit), runtime.read(:memory_long_lived))
    else return Room { percent_taken: 0 }  // There's no limit.
  state = database.state()
  kept_back = state.classes.size() * bytes_per_class + state.teams.size() * bytes_per_team
  Room { percent_taken: (in_use + kept_back) * 100 / limit }
}

pub fn Room.has(self, need: Need) -> Bool {
  not (need.percent is some(most) and most <= @percent_taken)
}

// Fails as the store does when it's full.
pub fn Room.admit(self, need: Need) {
  if not @has(need) {
    fail error.with_client_message(error.new(507, code: "memory"), "there's no room to save it")
  }
}
