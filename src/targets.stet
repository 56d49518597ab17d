// A path as a script writes it, which may have wildcards in it.

import ./shell { Word }

// `text` has no quotes left. The parts are what's between its slashes, and none is empty.
pub data Target { text: List<u8>, parts: List<Part> }

// A name may be `.` or `..`. A pattern has the text on each side of each of its stars.
pub type Part = name(List<u8>) | pattern(Pieces)

pub type Pieces = List<List<u8>> where it.size >= 2

pub fn Target.new(word: Word) -> Target {
  var parts = List<Part>(), start = 0, star = 0
  for name in word.text.split('/') {
    end = start + name.size
    var pieces = List<List<u8>>()
    while word.stars.get(star) is some(at) and at < end {
      pieces.push(copy word.text[start..at])
      start = at + 1
      star += 1
    }

    pieces.push(copy word.text[start..end])
    if pieces.size > 1 {
      parts.push(:pattern(pieces))
    } else if not name.is_empty() {
      parts.push(:name(copy name))
    }

    start = end + 1
  }

  Target { text: word.text, parts }
}

pub fn Target.is_absolute(self) -> Bool { @text.starts_with("/") }

pub fn Target.is_only_for_directories(self) -> Bool { @text.ends_with("/") }

// Whether the pattern matches all of `name`. Only a dot of its own matches a leading dot.
pub fn fits(pieces: Pieces, name: [u8]) -> Bool {
  if name.starts_with(".") and pieces[0].is_empty() { return false }

  after_first = name.strip_prefix(pieces[0]) else return false
  var rest = after_first.strip_suffix(pieces[pieces.size - 1]) else return false
  for piece in pieces[1..pieces.size - 1] {
    at = rest.find_bytes(piece) else return false
    rest = rest[at + piece.size..]
  }

  true
}
