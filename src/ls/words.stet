// Takes a line of a listing apart a word at a time, so that the name at its end keeps its blanks.

const blanks = ascii_set(" \t")

// Returns the first word, and all that follows the one blank after it.
pub fn next_word(text: [u8]) -> ([u8], [u8]) {
  trimmed = text.trim_start()
  end = trimmed.find_in(blanks) else return (trimmed, "")
  (trimmed[..end], trimmed[end + 1..])
}

pub fn starts_with_digit(word: [u8]) -> Bool { word.get(0) is some(byte) and byte.is_digit() }
