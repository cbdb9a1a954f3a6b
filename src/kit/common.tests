// What every kind of test may need.
import calls { CallError }
import error
import time

// A scene or a timeline starts on March 1, just after 09:00.
pub fn in_march(day_and_time: Str) -> Moment {
  time.parse("2027-03-{day_and_time}:00Z") else panic("that isn't a time")
}

// Returns the message that a call is refused with, or none if it succeeds.
pub fn refusal_of(call: fn() fails CallError | error.Error) -> Text? {
  call() catch CallError(e) { return e.message }
  none
}
