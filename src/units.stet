// Times, counts and names. Each one's range is part of its type, so it's checked where it's read.

pub const minutes_per_day = 24 * 60

// A time in a service day, which runs on past midnight: 24:30 is half past twelve the next morning.
pub type Minute = Int where 0 <= it < 2 * minutes_per_day

// The present on the same scale. It's negative on the day before.
pub type Now = Int where -minutes_per_day <= it < 2 * minutes_per_day

pub type Minutes = Int where 0 <= it < 2 * minutes_per_day  // A length of time.
pub type Turn = Int where 0 <= it <= 1_000  // The minutes that a bus needs between two trips.
pub type Riders = Int where 0 <= it <= 1_000
pub type Name = Text where is_name(it), "must be 1 to 40 letters, digits, - or _"

fn is_name(text: Str) -> Bool {
  1 <= text.size <= 40 and text.bytes.all(c => c is 'a'..='z' | 'A'..='Z' | '0'..='9' | '-' | '_')
}

// Reads HH:MM.
pub fn parse_time(text: Str) -> Minute? {
  (hour_digits, rest) = text.cut(':')
  minute_digits = try rest
  if hour_digits.size != 2 or minute_digits.size != 2 { return none }
  hours = try hour_digits.parse_digits(10)
  minutes = try minute_digits.parse_digits(10)
  if minutes < 60 { Minute.of(hours * 60 + minutes) } else { none }
}

pub fn format_time(time: Int) -> Text { "{(time / 60).zero_pad(2)}:{(time % 60).zero_pad(2)}" }

test "a time reads back as it was written" (time: Minute) {
  expect parse_time(format_time(time)) == time
}

test "only HH:MM within the service day is a time" {
  expect parse_time("24:30") == 1470
  expect parse_time(each("", "9:10", "09:60", "48:00", "-1:00", "09:1x", "09:10:00")) is none
}
