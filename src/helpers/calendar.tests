// The dates and times of a scene. Tests give a date as a day of June 2035.
import time { Date }
import server/scenarios { wait }

fn day_number(date: Str) -> Int { (Date.parse(date) else panic("that's a date")).day_number() }

// The count runs on past both ends of the month, so day 0 is 31 May.
pub fn june(day: Int) -> Text { "{Date.from_day_number(day_number("2035-05-31") + day)}" }

// A far-off date as such a day.
pub fn day_for(date: Str) -> Int { day_number(date) - day_number(june(0)) }

pub fn moment_of(text: Str) -> Moment { time.parse(text) else panic("that's a time") }

pub fn wait_until(moment: Str) {
  target = moment_of(moment)

  // `wait` drops any part of a millisecond, so this rounds up.
  wait(Duration.from_ms((target - Clock.now()).micros().ceil_div(1000)))
  expect target <= Clock.now() < target + 1ms
}
