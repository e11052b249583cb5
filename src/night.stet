// Times of night. The hub works through midnight, so times are counted from noon, and compare in
// the order in which they happen.
import time

pub const length = 24 * 60
const noon = 12 * 60

// Minutes since noon.
pub type Minute = Int where 0 <= it < length

pub const start: Minute = 0  // 12:00

pub fn from_clock(hour: Int, minute: Int) -> Minute? {
  if not (0 <= hour < 24 and 0 <= minute < 60) { return none }
  (hour * 60 + minute + noon) % length
}

// Returns the hour and the minute that a 24-hour clock shows.
pub fn to_clock(minute: Minute) -> (Int, Int) {
  claim 0 <= result.0 < 24 and 0 <= result.1 < 60
  claim from_clock(result.0, result.1) == minute

  since_midnight = (minute + noon) % length
  (since_midnight / 60, since_midnight % 60)
}

// The evening comes before the morning, and within each of them the clock's order holds.
pub proof fn runs_through_midnight(a: Minute, b: Minute) {
  spec is_a_evening = to_clock(a).0 >= 12
  spec is_b_evening = to_clock(b).0 >= 12
  claim (a < b)
    == if is_a_evening == is_b_evening { to_clock(a) < to_clock(b) } else { is_a_evening }
}

// Whether `text` is what a 24-hour clock shows at `minute`, as HH:MM.
spec fn spells(text: [u8], minute: Minute) -> Bool {
  (hour, past) = to_clock(minute)
  text is [a, b, ':', c, d]
    and Int(a) - '0' == hour / 10
    and Int(b) - '0' == hour % 10
    and Int(c) - '0' == past / 10
    and Int(d) - '0' == past % 10
}

// Reads HH:MM.
pub fn parse(text: [u8]) -> Minute? {
  claim every minute: Minute { (result == minute) == spells(text, minute) }

  if text.size != "HH:MM".size { return none }
  clock = try time.TimeOfDay.parse(text)
  from_clock(clock.hour, clock.minute)
}

pub fn text(minute: Minute) -> Text {
  (hour, past) = to_clock(minute)
  "{hour.zero_pad(2)}:{past.zero_pad(2)}"
}
