// Which times a mask or a window may be given.
import error

const start_of_year_1 = Moment.from_seconds(-62_135_596_800)
const start_of_year_10000 = Moment.from_seconds(253_402_300_800)

// `noun` is what has these times, for the message.
pub fn check_span(noun: Literal, from: Moment, until: Moment?, now: Moment) {
  check_year(from)
  end = until else return
  check_year(end)
  if end <= from or end <= now {
    fail bad_window("A {noun} has to end in the future, after it begins.")
  }
}

pub fn check_year(time: Moment) {
  if not is_readable(time) {
    fail bad_window("A time has to be in the years 1 to 9999, in UTC.")
  }
}

// Whether an ordinary date reader takes the time's year.
pub fn is_readable(time: Moment) -> Bool { start_of_year_1 <= time < start_of_year_10000 }

// The name is that of the code, which a client gets for a mask's times too.
pub fn bad_window(why: error.Sentence) -> error.Error { error.bad_request(why, code: "bad_window") }
