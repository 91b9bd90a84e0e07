// The timetable of a search that keeps trying: when it asks again, and when it runs out.

// The claims below spell this figure out in order to check it.
const ticks_per_try = 50

pub data Deadline { began_at: Int, ends_at: Int }

pub fn Deadline.is_time_to_ask_again(self, now: Int) -> Bool {
  claim result == (now - @began_at >= 50 and (now - @began_at) % 50 == 0)

  now > @began_at and (now - @began_at) % ticks_per_try == 0
}

// The next tick on which the search has to ask again or end.
pub fn Deadline.next_alarm(self, now: Int) -> Int {
  require @began_at <= now < @ends_at

  // The alarms can't step over the deadline or a try.
  claim now < result <= @ends_at
  claim result == @ends_at or (result - @began_at) % 50 == 0
  claim every tick in now + 1..result { (tick - @began_at) % 50 != 0 }

  min(now + ticks_per_try - (now - @began_at) % ticks_per_try, @ends_at)
}
