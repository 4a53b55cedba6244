// Setting the server's clock. A scene starts on Monday, March 1, 2027, just after 09:00 UTC.
import time
import server/scenarios { checkpoint, move_clock }

pub fn set_clock(to: Str) {
  move_clock(Duration.from_ms((time.parse(to) else never).ms() - checkpoint().at))
}

pub fn on_tuesday(at: Str) { set_clock("2027-03-02T{at}:00Z") }

pub fn time_at(at: Str) -> time.TimeOfDay { time.TimeOfDay.parse(at) else never }
