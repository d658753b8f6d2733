// Reads times as a log has them, and prints them as every output does.
import time

// Reads a date, which may be followed by a time of day to the minute or second, and then an offset.
pub fn read(text: Str) -> Moment? {
  (date, some(rest)) = text.cut('T') else return time.Date.parse(text)?.start_of_day()
  clock = rest[..rest.bytes.find_where(c => c is 'Z' | '+' | '-') else rest.size]
  if clock.size is not 5 | 8 { return none }

  seconds = if clock.size == 5 { ":00" } else { "" }
  offset = if clock == rest { "Z" } else { rest[clock.size..] }
  time.parse("{date}T{clock}{seconds}{offset}")
}

pub fn time_text(moment: Moment) -> Text { "{time.Timestamp.of(moment)}" }
