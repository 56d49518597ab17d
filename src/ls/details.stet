// Finds the name in a line of `ls -l`, which comes after a count of links, the owners, a size and a
// date. Nothing marks where the owners end, so these layouts are tried, from left to right, and the
// first that leads to a known date and a name wins.
//
//      Links  Owners                       Size
//   1. 1                                   837   No owners, as from -lgo.
//   2. 1      ann                          837   One word, as from -lo.
//   3. 1      ann domain users 0           837   Two words, then any plain words, then any numbers.
//   4. 1      ann tier 1 admins            2.0k  A group with a number in it, or a numbered author.
//   5. 1      1000 tier 1 admins 1000      2.0k  The same, and then an author who's the owner.
//
// A plain word is one that doesn't begin with a digit.

import ../mode_field { Kind }
import ./dates { after_date }
import ./words { next_word, starts_with_digit }

// `details` is all that follows the mode. Returns none if it has none of the layouts.
pub fn name_in(details: [u8], kind: Kind) -> [u8]? {
  (links, after_links) = next_word(details)
  if not is_integer(links) { return none }

  // Layout 1.
  (owner, after_owner) = next_word(after_links)
  if starts_with_digit(owner) and name_after_date(after_owner) is some(name) { return name }

  // Layout 2.
  (group, after_group) = next_word(after_owner)
  if starts_with_digit(group) and name_after_date(after_group) is some(name) { return name }

  // Layout 3.
  (number, after_number) = next_word(after_plain_words(after_group))
  if name_after_numbers(after_number) is some(name) { return name }

  // Layout 4. The number may really be a size before an unknown date, as in "837 janv. 6 2024", and
  // then any later date is a part of the name. So from here on, a size is only taken in its place.
  if not is_integer(number) { return none }

  rest = if starts_with_digit(group) { after_number } else { after_plain_words(after_number) }
  if name_after_size(rest, kind) is some(name) { return name }

  // Layout 5.
  (author, after_author) = next_word(rest)
  if author == owner { name_after_size(after_author, kind) } else { none }
}

fn after_plain_words(text: [u8]) -> [u8] {
  var rest = text
  while not rest.is_empty() and not starts_with_digit(rest.trim_start()) {
    rest = next_word(rest).1
  }

  rest
}

// Passes over numbers until a date comes. The last of them was then the size.
fn name_after_numbers(text: [u8]) -> [u8]? {
  var rest = text
  loop {
    if name_after_date(rest) is some(name) { return name }

    // This also passes over an unknown date that's all numbers, and can run on into the name. It
    // stops at a small k, so that "837 1 6 2024 10k 6 May 2024 results" isn't cut down to
    // "results".
    (number, after_number) = next_word(rest)
    if not is_size(number) or number.ends_with("k") { return none }
    rest = after_number
  }
}

// `text` has to begin with the size, or with the two numbers that a device has in its place.
fn name_after_size(text: [u8], kind: Kind) -> [u8]? {
  (first, after_first) = next_word(text)
  has_two_numbers = kind is :block_device | :character_device and first.ends_with(",")
  (size, rest) = next_word(if has_two_numbers { after_first } else { text })
  if is_size(size) { name_after_date(rest) } else { none }
}

// `text` has to begin with the date.
fn name_after_date(text: [u8]) -> [u8]? {
  name = try after_date(text)
  if name.is_empty() { none } else { name }
}

fn is_integer(word: [u8]) -> Bool { word.parse_digits(10) is not none }

const size_endings = ascii_set("BKMGT,")

// As in 837, 1.2M, the 2.0k of `ls --si`, or either half of a device's "1, 3".
fn is_size(word: [u8]) -> Bool {
  number = (word.strip_suffix("k") else word).trim_chars(size_endings)
  starts_with_digit(word) and number.to_float() is not none
}
