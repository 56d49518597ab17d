// Finds the name in a line of `ls -l`.

import ../mode_field { Kind }
import ./dates { after_date }
import ./words { next_word, starts_with_digit }

// Skips what `ls -l` has between the mode and the name: a count of links, the owners, a size and a
// date. Returns none if that isn't there.
pub fn name_in(details: [u8], kind: Kind) -> [u8]? {
  (links, after_links) = next_word(details)
  if links.parse_digits(10) is none { return none }

  var rest = after_links, skipped = 0
  while not rest.is_empty() {
    (size, after_size) = next_word(rest)
    if starts_with_digit(size) {
      if after_date(after_size) is some(name) and not name.is_empty() { return name }

      // Past the owner and the group, the size is the last number in a row. So unless this number
      // is in the owners, the date is an unknown one, and any later one is a part of the name.
      if skipped >= 2 and not is_size(next_word(after_size).0) {
        return after_numbered_owners(after_links, kind)
      }
    }

    rest = after_size
    skipped += 1
  }

  none
}

// Skips owners such as "ann tier 1 admins" or "0 0 0", a size and a date. Their number may really
// be a size, as in "837 janv. 6 2024". So this doesn't search, but takes each part only in its
// place.
fn after_numbered_owners(text: [u8], kind: Kind) -> [u8]? {
  (owner, after_owner) = next_word(text)
  (group, after_group) = next_word(after_owner)
  (number, after_number) = next_word(after_plain_words(after_group))
  if number.parse_digits(10) is none { return none }

  rest = if starts_with_digit(group) { after_number } else { after_plain_words(after_number) }
  if after_size_and_date(rest, kind) is some(name) { return name }

  // `ls --author` repeats the owner, which may be a number.
  (author, after_author) = next_word(rest)
  if author == owner { after_size_and_date(after_author, kind) } else { none }
}

// Skips to the first word that begins with a digit.
fn after_plain_words(text: [u8]) -> [u8] {
  var rest = text
  while not rest.is_empty() and not starts_with_digit(rest.trim_start()) {
    rest = next_word(rest).1
  }

  rest
}

fn after_size_and_date(text: [u8], kind: Kind) -> [u8]? {
  (first, after_first) = next_word(text)
  has_two_numbers = kind is :block_device | :character_device and first.ends_with(",")
  (size, rest) = next_word(if has_two_numbers { after_first } else { text })

  // `ls --si` writes a small k.
  if not is_size(size.strip_suffix("k") else size) { return none }

  name = try after_date(rest)
  if name.is_empty() { none } else { name }
}

const size_endings = ascii_set("BKMGT,")

// As in 837 and 1.2M, or either half of a device's "1, 3".
fn is_size(word: [u8]) -> Bool {
  starts_with_digit(word) and word.trim_chars(size_endings).to_float() is not none
}
