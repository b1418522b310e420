// Times of day, as they're written on the command line and on the sheets.
import ./problem { Minutes }

pub data ClockTime { minutes: Minutes }  // after midnight

pub ClockTime is Shown {
  fn text(self) -> Text {
    "{(@minutes / 60).zero_pad(2)}:{(@minutes % 60).zero_pad(2)}"
  }
}

pub ClockTime is FromText {
  misfit = "must be a time from 00:00 to 24:00"

  fn read(text: Str) -> ClockTime? {
    (hour_digits, some(minute_digits)) = text.cut(':') else return none
    hour = try hour_digits.parse_digits(10)
    minute = try minute_digits.parse_digits(10)
    if hour > 24 or minute > 59 or minute_digits.size != 2 { return none }
    ClockTime { minutes: try Minutes.of(hour * 60 + minute) }
  }
}

test "a time reads back as it was printed" (time: ClockTime) {
  expect ClockTime.read("{time}") == time
}

expect ClockTime.read("6:05") == ClockTime { minutes: 365 }
expect ["24:01", "06:60", "6:5", "6", "-1:00", ":30"].all(text => ClockTime.read(text) is none)
