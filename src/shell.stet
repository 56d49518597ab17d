// Splits a line into words as sh does, as far as that takes only blanks, quotes and comments.

// `text` has no quotes left. `stars` has the position in it of each `*` that wasn't quoted.
pub data Word { text: List<u8>, stars: List<Int> = [] }

pub type Problem = special(u8) | open_quote | braces

// `rest` is the end of the line, from the start of the word that has the problem.
pub data Stop { problem: Problem, rest: List<u8> }

// The words of a line, up to the first that sh would do more with than take out its quotes.
pub data Split { words: List<Word>, stop: Stop? }

pub const blanks = ascii_set(" \t")
const special_anywhere = ascii_set("\u{0}")
const special_in_double_quotes = ascii_set("\u{0}$`\\")
const special_unquoted = ascii_set("\u{0}$`\\|&;<>()?[")

// Whether sh would find no word in `text`, because it's blank or a comment.
pub fn has_no_words(text: [u8]) -> Bool {
  text.trim_start_chars(blanks).first() is none | some('#')
}

pub fn split(line: [u8]) -> Split {
  var words = List<Word>(), rest = line
  while not has_no_words(rest) {
    rest = rest.trim_start_chars(blanks)
    (word, size) = read_word(rest) catch problem {
      return Split { words, stop: Stop { problem, rest: copy rest } }
    }

    words.push(word)
    rest = rest[size..]
  }

  Split { words, stop: none }
}

// Returns the word that `text` begins with, and how many bytes it takes up there.
fn read_word(text: [u8]) -> (Word, Int) {
  if text.starts_with("~") { fail Problem.special('~') }

  var word = Word { text: [] }, unquoted = List<u8>(), at = 0
  while text.get(at) is some(byte) and not blanks.has(byte) {
    if byte is '\'' | '"' {
      (quoted, some(_)) = text[at + 1..].cut(byte) else fail Problem.open_quote
      specials = if byte == '"' { special_in_double_quotes } else { special_anywhere }
      if quoted.find_in(specials) is some(found) { fail Problem.special(quoted[found]) }
      word.text.extend(quoted)
      at += quoted.size + 2
    } else {
      if special_unquoted.has(byte) { fail Problem.special(byte) }
      if byte == '*' { word.stars.push(word.text.size) }
      word.text.push(byte)
      unquoted.push(byte)
      at += 1
    }
  }

  if has_brace_list(unquoted) { fail Problem.braces }
  (word, at)
}

// Where sh is bash, it expands {a,b} and {1..3}. Other braces, such as find's {}, stay as they are.
fn has_brace_list(unquoted: [u8]) -> Bool {
  (_, some(opened)) = unquoted.cut('{') else return false
  (inside, some(_)) = opened.cut_last('}') else return false
  inside.has(',') or inside.contains("..")
}
