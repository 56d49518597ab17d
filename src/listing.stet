// Reads a text listing of files: the output of `ls -l`, or lines with just a mode and a name.

import ./modes { Mode }

// The letter is the one that `ls -l` puts in front of a mode.
pub table Kind     | letter: Str {
  file             | "-"
  directory        | "d"
  link             | "l"
  block_device     | "b"
  character_device | "c"
  pipe             | "p"
  socket           | "s"
}

// A mode as a listing gives it. The octal form and the nine letters alone don't say the kind.
pub data ModeField { kind: Kind?, mode: Mode }

// Reads 0755, rwxr-xr-x or drwxr-xr-x. The last may end with one of the marks that `ls` adds for an
// access list, a security context or extended attributes.
pub fn read_mode_field(text: Str) -> ModeField? {
  if (modes.from_octal(text) else modes.from_listing(text)) is some(mode) {
    return ModeField { kind: none, mode }
  }

  kind = try Kind.all.first_where(kind => text.starts_with(kind.letter))
  rest = text.trim_prefix(kind.letter)
  letters = rest.strip_suffix("+") else rest.strip_suffix(".") else rest.strip_suffix("@") else rest
  ModeField { kind, mode: try modes.from_listing(letters) }
}

pub data Entry { name: Text, kind: Kind, mode: Mode }

pub data BadLine { number: Int, problem: Problem }

pub table Problem | message: LogLine {
  no_mode         | "expected a mode first, such as 644 or -rw-r--r--"
  no_name         | "expected a file's name after the mode"
  number_first    | "there's a number in front of the mode, as from ls -s or ls -i. Leave it out"
}

pub BadLine is Shown {
  fn text(self) -> LogLine { "line {@number} of the listing: {@problem.message}" }
}

pub fn parse(text: Str) -> List<Entry> {
  lines = text.trim_prefix("\u{feff}").lines()
  var entries = List<Entry>(), folder = ""
  for at, line in lines {
    if line.is_blank() or is_total(line) { continue }

    // `ls -lR` puts a heading and a total above the files of each folder.
    if line.strip_suffix(":") is some(heading)
        and lines.get(at + 1) is some(next)
        and is_total(next)
        and not starts_like_ls(line) {
      folder = heading.trim_suffix("/") + "/"
      continue
    }

    entries.push(read_entry(line, folder) catch problem {
      fail BadLine { number: at + 1, problem }
    })
  }

  entries
}

fn is_total(line: Str) -> Bool {
  (word, rest) = next_word(line)
  word == "total" and starts_with_digit(rest) and not rest.trim().has(' ')
}

// Whether the first word is a kind and a mode, as in drwxr-xr-x.
fn starts_like_ls(line: Str) -> Bool {
  read_mode_field(next_word(line).0) is some(field) and field.kind is not none
}

// `ls -ls`, `ls -li` and `find -ls` put numbers in front of the mode, and the first could pass for
// an octal one. If nothing follows, as in "644 -rw-r--r--", the letters are a file's name.
fn has_number_before_mode(line: Str) -> Bool {
  var rest = line.trim_start()
  if not starts_with_digit(rest) { return false }
  while starts_with_digit(rest) { rest = next_word(rest).1.trim_start() }

  starts_like_ls(rest) and not next_word(rest).1.is_blank()
}

fn read_entry(line: Str, folder: Str) -> Entry {
  if has_number_before_mode(line) { fail Problem.number_first }

  (first, rest) = next_word(line)
  field = read_mode_field(first) else fail Problem.no_mode
  if rest.is_blank() { fail Problem.no_name }

  // Only the name that's shown depends on finding the date, so an unknown layout does no harm.
  name = after_details(rest) else rest.trim_start()
  if field.kind is some(kind) { return Entry { name: folder + name, kind, mode: field.mode } }

  // A stray blank after the slash can't be seen, so it mustn't decide the kind.
  kind: Kind = if name.trim_end().ends_with("/") { :directory } else { :file }
  Entry { name: folder + name.trim_end(), kind, mode: field.mode }
}

const blanks = ascii_set(" \t")

// Returns the first word, and all that follows the one blank after it.
fn next_word(text: Str) -> (Str, Str) {
  trimmed = text.trim_start()
  end = trimmed.find_in(blanks) else return (trimmed, "")
  (trimmed[..end], trimmed[end + 1..])
}

fn starts_with_digit(word: Str) -> Bool { word.get(0) is some(byte) and byte.is_digit() }

// Skips what `ls -l` has between the mode and the name: a count of links, the owners, a size and a
// date. Returns none if that isn't there.
fn after_details(details: Str) -> Str? {
  (links, after_links) = next_word(details)
  if links.parse_digits(10) is none { return none }

  var rest = after_links
  while not rest.is_empty() {
    (size, after_size) = next_word(rest)
    if starts_with_digit(size) and after_date(after_size) is some(name) and not name.is_empty() {
      return name
    }

    rest = after_size
  }

  none
}

const months: List<Text> = [
  "Jan", "Feb", "Mar", "Apr", "May", "Jun", "Jul", "Aug", "Sep", "Oct", "Nov", "Dec",
]

// Skips "Jan 6 05:58", "6 Jan 2024", "2027-01-06 05:58" or "2027-01-06 05:58:49.123 +0000".
fn after_date(text: Str) -> Str? {
  (first, after_first) = next_word(text)
  (second, after_second) = next_word(after_first)
  (third, after_third) = next_word(after_second)

  // Without the test of its size, a day could pass for a year, as in the "12 Jan 6" of a 12-byte
  // file.
  is_time_or_year = starts_with_digit(third) and third.size >= 4
  if months.any(month => month == first or month == second) and is_time_or_year {
    return after_third
  }

  if not starts_with_digit(first) or first.count("-") != 2 { return none }
  match second.count(":") {
    1 => after_second
    2 => after_third
    else => none
  }
}
