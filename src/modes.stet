// A file's twelve mode bits, and their octal and listing forms.

pub type Mode = u16 where it <= 0o7777

// The three classes of user. `bits` is all that belongs to a class: its read, write and execute
// bits, which are `shift` bits up, and its one special bit. A listing shows the special bit in the
// place of execute, as `with_execute` or `without_execute`.
pub table Class | letter: Str | bits: Mode | shift: Shift | with_execute: u8 | without_execute: u8 {
  owner         | "u"         | 0o4700     | 6            | 's'              | 'S'
  group         | "g"         | 0o2070     | 3            | 's'              | 'S'
  others        | "o"         | 0o1007     | 0            | 't'              | 'T'
}

pub type Shift = Int where 0 <= it <= 6

// Each of these has one kind of permission, for all three classes.
pub const read_bits: Mode = 0o444
pub const write_bits: Mode = 0o222
pub const execute_bits: Mode = 0o111
pub const special_bits: Mode = 0o7000

// The mode that `text` stands for as a number in base 8, if it's one and is at most 7777.
pub spec fn octal_mode(text: [u8]) -> Mode? {
  if text.size == 0 or any digit in text { digit is not '0'..='7' } { return none }

  value = value_of_digits(text, 8)
  if 0 <= value <= 0o7777 { u16(value) } else { none }
}

// Writes four octal digits, as in 0644.
pub fn to_octal(mode: Mode) -> Text {
  claim result.size == 4 and octal_mode(result) == mode

  var text = ""
  text.push('0' + u8(mode >> 9))
  text.push('0' + u8((mode >> 6) & 7))
  text.push('0' + u8((mode >> 3) & 7))
  text.push('0' + u8(mode & 7))
  text
}

// Writes three octal digits, or four if there's a special bit, as in 644 and 2755.
pub fn to_short_octal(mode: Mode) -> Text {
  claim result.size == if mode <= 0o777 { 3 } else { 4 }
  claim octal_mode(result) == mode

  to_octal(mode).trim_prefix("0")
}

// Reads one or more octal digits, up to 7777. There may be any number of leading zeros.
pub fn from_octal(text: Str) -> Mode? {
  claim result == octal_mode(text)

  if text.is_empty() { return none }

  var mode: Mode = 0
  for at, digit in text.bytes {
    invariant mode == value_of_digits(text.bytes[..at], 8)

    if digit is not '0'..='7' { return none }
    proof more_digits_are_no_less(text.bytes, at + 1)
    mode = try Mode.of(mode * 8 + u16(digit - '0'))
  }

  mode
}

proof fn more_digits_are_no_less(text: [u8], size: Int) {
  require 0 <= size <= text.size

  claim if every digit in text { digit is '0'..='7' } {
    0 <= value_of_digits(text[..size], 8) <= value_of_digits(text, 8)
  }
}

// Writes the nine letters that `ls -l` shows after the file's kind, as in rwxr-sr-x.
pub fn to_listing(mode: Mode) -> Text {
  var text = ""
  add_letters(edit text, mode, :owner)
  add_letters(edit text, mode, :group)
  add_letters(edit text, mode, :others)
  text
}

fn add_letters(edit text: Text, mode: Mode, class: Class) {
  own = mode & class.bits
  can_execute = (own & execute_bits) != 0
  text.push(if (own & read_bits) != 0 { 'r' } else { '-' })
  text.push(if (own & write_bits) != 0 { 'w' } else { '-' })
  if (own & special_bits) != 0 {
    text.push(if can_execute { class.with_execute } else { class.without_execute })
  } else {
    text.push(if can_execute { 'x' } else { '-' })
  }
}

// Reads the nine letters that `to_listing` writes.
pub fn from_listing(text: Str) -> Mode? {
  if text.size != 9 { return none }

  owner = try read_letters(text[0], text[1], text[2], :owner)
  group = try read_letters(text[3], text[4], text[5], :group)
  others = try read_letters(text[6], text[7], text[8], :others)
  owner | group | others
}

fn read_letters(first: u8, second: u8, third: u8, class: Class) -> Mode? {
  var bits: Mode = 0
  if first == 'r' { bits |= read_bits } else if first != '-' { return none }
  if second == 'w' { bits |= write_bits } else if second != '-' { return none }
  if third == 'x' or third == class.with_execute { bits |= execute_bits }
  if third == class.with_execute or third == class.without_execute {
    bits |= special_bits
  } else if third != 'x' and third != '-' {
    return none
  }

  bits & class.bits
}

pub proof fn every_mode_survives_both_forms(mode: Mode) {
  claim from_octal(to_octal(mode)) == mode
  claim from_listing(to_listing(mode)) == mode

  spec text = to_listing(mode)
  prove read_letters(text[0], text[1], text[2], :owner) == (mode & 0o4700)
  prove read_letters(text[3], text[4], text[5], :group) == (mode & 0o2070)
  prove read_letters(text[6], text[7], text[8], :others) == (mode & 0o1007)
}

// No text is taken for a mode that's written another way, such as rwtr-xr-x.
pub proof fn only_true_listings_are_read(text: Str) {
  claim if from_listing(text) is some(mode) { to_listing(mode) == text }
}
