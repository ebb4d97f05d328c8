// Times as an editor writes them, such as 3:20 or 1:04:00.

const minute = 60
const hour = 60 * minute

// The length of a scene or a slot. It stops at 99:59:59, as a timecode does.
pub type Seconds = Int where 0 <= it < 100 * hour

pub fn write(seconds: Int) -> Text {
  minutes = seconds % hour / minute
  rest = (seconds % minute).zero_pad(2)
  if seconds < hour { "{minutes}:{rest}" } else { "{seconds / hour}:{minutes.zero_pad(2)}:{rest}" }
}

// A number by itself counts minutes.
pub fn parse(text: Str) -> Seconds? {
  total = match text.trim().split(':').list() {
    [minutes] => (try leading(minutes)) * minute
    ["", seconds] => try sixtieths(seconds)
    [minutes, seconds] => (try leading(minutes)) * minute + (try sixtieths(seconds))
    [hours, minutes, seconds] =>
      (try leading(hours)) * hour + (try sixtieths(minutes)) * minute + (try sixtieths(seconds))
    else => return none
  }

  Seconds.of(total)
}

fn leading(digits: Str) -> Seconds? { Seconds.of(try digits.parse_digits(10)) }

// Both digits are needed, since 3:5 could be a slip for either 3:05 or 3:50.
fn sixtieths(digits: Str) -> Int? {
  number = try leading(digits)
  if digits.size == 2 and number < 60 { number } else { none }
}
