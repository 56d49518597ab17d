// Knows the dates that `ls -l` writes in English, and in its ISO styles.

import ./words { next_word, starts_with_digit }

const months: List<Text> = [
  "Jan", "Feb", "Mar", "Apr", "May", "Jun", "Jul", "Aug", "Sep", "Oct", "Nov", "Dec",
]

// Skips a date and the blank after it.
pub fn after_date(text: [u8]) -> [u8]? { after_english_date(text) else after_iso_date(text) }

// Skips "Jan 6 05:58", "6 Jan 2024" or "Jan 6 05:58:49 2027".
fn after_english_date(text: [u8]) -> [u8]? {
  (first, after_first) = next_word(text)
  (second, after_second) = next_word(after_first)
  if not (is_day(second) and is_month(first) or is_day(first) and is_month(second)) { return none }

  (third, rest) = next_word(after_second)
  if has_shape(third, "9999") or has_shape(third, "99:99") { return rest }
  if not has_seconds(third) { return none }

  (year, after_year) = next_word(rest)
  if has_shape(year, "9999") { after_year } else { rest }
}

// Skips "2027-01-06 05:58", which may go on with seconds and a zone. Or skips "01-06 05:58" or
// "2024-01-06 ", which `ls --time-style=iso` pads to the same width.
fn after_iso_date(text: [u8]) -> [u8]? {
  (date, after_day) = next_word(text)
  has_year = has_shape(date, "9999-99-99")
  if has_year and after_day.strip_prefix(" ") is some(name) { return name }
  if not has_year and not has_shape(date, "99-99") { return none }

  (time, rest) = next_word(after_day)
  if has_shape(time, "99:99") { return rest }
  if not has_seconds(time) { return none }

  (zone, after_zone) = next_word(rest)
  if has_shape(zone, "+9999") or has_shape(zone, "-9999") { after_zone } else { rest }
}

fn is_month(word: [u8]) -> Bool { months.any(month => month == word) }

// Some languages put a period after the day.
fn is_day(word: [u8]) -> Bool {
  starts_with_digit(word) and (word.strip_suffix(".") else word).size <= 2
}

// Whether `word` is a time such as 05:58:49 or 05:58:49.123.
fn has_seconds(word: [u8]) -> Bool { has_shape(word.cut('.').0, "99:99:99") }

// In `shape`, a 9 stands for any digit.
fn has_shape(word: [u8], shape: Str) -> Bool {
  if word.size != shape.size { return false }

  for at, wanted in shape.bytes {
    fits = if wanted == '9' { word[at].is_digit() } else { word[at] == wanted }
    if not fits { return false }
  }

  true
}
