// Simulated time, in whole minutes since midnight on the first day.

pub const minutes_per_hour = 60
pub const minutes_per_day = 24 * minutes_per_hour

// With the top speed, this keeps the square of any distance sailed within an Int.
pub const max_days = 10_000

pub type Minute = Int where 0 <= it < max_days * minutes_per_day

// Reads a time as a timetable gives it: "05:30" on the first day, and "05:30+1" on the next.
pub fn parse(text: Str) -> Minute? {
  (time_of_day, later_days) = text.cut('+')
  (hour_digits, some(minute_digits)) = time_of_day.cut(':') else return none
  day = try (later_days else "0").parse_digits(10)
  hour = try hour_digits.parse_digits(10)
  minute = try minute_digits.parse_digits(10)
  if day >= max_days or hour >= 24 or minute >= 60 or minute_digits.size != 2 { return none }
  Minute.of(day * minutes_per_day + hour * minutes_per_hour + minute)
}

// The time may be after the last day, as a runner's return can be.
pub fn format(time: Size) -> Text {
  day = time / minutes_per_day
  hour = time % minutes_per_day / minutes_per_hour
  time_of_day = "{hour.zero_pad(2)}:{(time % minutes_per_hour).zero_pad(2)}"
  if day == 0 { time_of_day } else { "{time_of_day}+{day}" }
}

pub fn format_duration(minutes: Size) -> Text {
  "{minutes / minutes_per_hour}h{(minutes % minutes_per_hour).zero_pad(2)}m"
}
