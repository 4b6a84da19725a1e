// A form takes a moment as two fields, for the day and the time in Iceland.
import editing { Draft }
import time

// This is none until both have been filled in.
pub fn moment_in(day: Draft<time.Date>, time_of_day: Draft<time.TimeOfDay>) -> Moment? {
  (try day.value()).at(try time_of_day.value())
}

// Fills in both, to the minute.
pub fn set_moment(edit day: Draft<time.Date>, edit time_of_day: Draft<time.TimeOfDay>, at: Moment) {
  day.set(time.date(at))
  time_of_day.set(time.time_of_day(at.round_down(1m)))
}
