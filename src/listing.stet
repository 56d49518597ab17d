// Reads a text listing of files: the output of `ls -l`, or lines with just a mode and a name.

import ./modes { Mode }

// The letter is the one that `ls -l` puts in front of a mode.
pub table Kind     | letter: Str {
  file             | "-"
  directory        | "d"
  link             | "l"
  block_device     | "b"
  character_device | "c"
  pipe             | "p"
  socket           | "s"
}

// A mode as a listing gives it. The octal form and the nine letters alone don't say the kind.
pub data ModeField { kind: Kind?, mode: Mode }

// Reads 0755, rwxr-xr-x or drwxr-xr-x. The last may end with one of the marks that `ls` adds for an
// access list, a security context or extended attributes.
pub fn read_mode_field(text: Str) -> ModeField? {
  if (modes.from_octal(text) else modes.from_listing(text)) is some(mode) {
    return ModeField { kind: none, mode }
  }

  kind = try Kind.all.first_where(kind => text.starts_with(kind.letter))
  rest = text.trim_prefix(kind.letter)
  letters = rest.strip_suffix("+") else rest.strip_suffix(".") else rest.strip_suffix("@") else rest
  ModeField { kind, mode: try modes.from_listing(letters) }
}

pub data Entry { name: Text, kind: Kind, mode: Mode }

pub data BadLine { number: Int, problem: Problem }

pub table Problem | message: LogLine {
  no_mode         | "expected a mode first, such as 644 or -rw-r--r--"
  no_name         | "expected a file's name after the mode"
  number_first    | "there's a number in front of the mode, as from ls -s or ls -i. Leave it out"
}

pub BadLine is Shown {
  fn text(self) -> LogLine { "line {@number} of the listing: {@problem.message}" }
}

// What a line says of its file. The name has any heading's folder in front. It's kept as bytes,
// since different names that aren't UTF-8 can be shown as the same text. Its last `arrow_size`
// bytes say where a link leads.
data Listed { name: List<u8>, kind: Kind?, mode: Mode, arrow_size: Size = 0 }

pub fn parse(text: [u8]) -> List<Entry> { entries_of(read_files(text)) }

// Each entry has a path, which is its name as bytes, without a link's ` -> target`. Its given kind
// is the one that its own line says, if any.
pub data Listing { entries: List<Entry>, paths: List<List<u8>>, given_kinds: List<Kind?> }

pub fn parse_with_paths(text: [u8]) -> Listing {
  files = read_files(text)
  paths = files.map(file => copy file.name[..file.name.size - file.arrow_size])
  Listing { entries: entries_of(files), paths, given_kinds: files.map(file => file.kind) }
}

// Whether `name` is that of something in `folder`, any number of levels down.
spec fn is_under(name: [u8], folder: [u8]) -> Bool { name.starts_with(folder + "/") }

// Settles each file's kind.
fn entries_of(files: [Listed]) -> List<Entry> {
  claim result.size == files.size
  claim every at, file in files {
    result[at].mode == file.mode and result[at].name == file.name.utf8_lossy()
  }

  // A line that says its kind is never taken for another kind.
  claim every at, file in files {
    if file.kind is some(kind) { result[at].kind == kind }
  }

  // Any other is a directory if the listing shows that it's one, and otherwise a regular file.
  claim every at, file in files {
    if file.kind is none {
      has_contents = any other in files { is_under(other.name, file.name) }
      result[at].kind == if has_contents or file.name.ends_with("/") { :directory } else { :file }
    }
  }

  // Sorting is the slow part, and a listing from `ls` doesn't need it.
  var names = List<[u8]>()
  if files.any(file => file.kind is none) { names = files.map(file => file.name[..]) }
  names.sort()

  files.map(file => {
    kind = file.kind else kind_by_name(file.name, names)
    Entry { name: file.name.utf8_lossy(), kind, mode: file.mode }
  })
}

fn kind_by_name(name: [u8], sorted_names: [[u8]]) -> Kind {
  proved require sorted_names.is_sorted()

  if name.ends_with("/") or any_starts_with(sorted_names, concat([name, "/"])) {
    :directory
  } else {
    :file
  }
}

// If any name starts with `prefix`, so does the first that doesn't sort before it.
fn any_starts_with(names: [[u8]], prefix: [u8]) -> Bool {
  proved require names.is_sorted()
  claim result == any name in names { name.starts_with(prefix) }

  at = names.partition_point(name => name < prefix)
  names.get(at) is some(first) and first.starts_with(prefix)
}

fn read_files(text: [u8]) -> List<Listed> {
  lines = without_byte_order_marks(text).lines()
  var files = List<Listed>(), folder = List<u8>()
  for at, line in lines {
    if is_blank(line) or heading_at(lines, at) is not none { continue }

    // Each total starts a folder. One that has no heading is from another run of `ls`.
    if is_total(line) {
      folder = if heading_at(lines, at - 1) is some(name) {
        concat([name.strip_suffix("/") else name, "/"])
      } else {
        []
      }

      continue
    }

    files.push(read_file(line, folder) catch problem { fail BadLine { number: at + 1, problem } })
  }

  files
}

// `ls -lR` puts a heading and a total above the files of each folder. Returns the folder's name.
fn heading_at(lines: [[u8]], at: Int) -> [u8]? {
  line = try lines.get(at)
  name = try line.strip_suffix(":")
  if is_total(try lines.get(at + 1)) and not starts_like_ls(line) { name } else { none }
}

fn is_total(line: [u8]) -> Bool {
  (word, rest) = next_word(line)
  word == "total" and starts_with_digit(rest) and not rest.trim().has(' ') and not rest.has(':')
}

// Whether the first word is a kind and a mode, as in drwxr-xr-x.
fn starts_like_ls(line: [u8]) -> Bool {
  mode_field_in(next_word(line).0) is some(field) and field.kind is not none
}

// `ls -ls`, `ls -li` and `find -ls` put numbers in front of the mode, and the first could pass for
// an octal one. If nothing follows, as in "644 -rw-r--r--", the letters are a file's name.
fn has_number_before_mode(line: [u8]) -> Bool {
  var rest = line.trim_start()
  if not starts_with_digit(rest) { return false }
  while starts_with_digit(rest) { rest = next_word(rest).1.trim_start() }

  starts_like_ls(rest) and not is_blank(next_word(rest).1)
}

fn read_file(line: [u8], folder: [u8]) -> Listed {
  if has_number_before_mode(line) { fail Problem.number_first }

  (first, rest) = next_word(line)
  field = mode_field_in(first) else fail Problem.no_mode
  if is_blank(rest) { fail Problem.no_name }

  // The line's own kind and mode don't depend on finding the date, so any layout is taken.
  if field.kind is some(kind) {
    name = after_details(rest, kind) else rest.trim_start()
    arrow_size = if kind is :link and name.find_bytes(" -> ") is some(at) {
      name.size - at
    } else {
      0
    }

    return Listed { name: concat([folder, name]), kind, mode: field.mode, arrow_size }
  }

  // `ls` always gives the kind, so the rest is just a name. A stray blank after its slash can't be
  // seen, and mustn't decide the kind.
  Listed { name: concat([folder, rest.trim()]), kind: none, mode: field.mode }
}

fn mode_field_in(word: [u8]) -> ModeField? { read_mode_field(try word.utf8()) }

fn without_byte_order_marks(text: [u8]) -> [u8] {
  var rest = text
  while rest.strip_prefix("\u{feff}") is some(after) { rest = after }
  rest
}

fn is_blank(bytes: [u8]) -> Bool { bytes.utf8() is some(text) and text.is_blank() }

const blanks = ascii_set(" \t")

// Returns the first word, and all that follows the one blank after it.
fn next_word(text: [u8]) -> ([u8], [u8]) {
  trimmed = text.trim_start()
  end = trimmed.find_in(blanks) else return (trimmed, "")
  (trimmed[..end], trimmed[end + 1..])
}

fn starts_with_digit(word: [u8]) -> Bool { word.get(0) is some(byte) and byte.is_digit() }

// Skips what `ls -l` has between the mode and the name: a count of links, the owners, a size and a
// date. Returns none if that isn't there.
fn after_details(details: [u8], kind: Kind) -> [u8]? {
  (links, after_links) = next_word(details)
  if links.parse_digits(10) is none { return none }

  var rest = after_links, skipped = 0
  while not rest.is_empty() {
    (size, after_size) = next_word(rest)
    if starts_with_digit(size) {
      if after_date(after_size) is some(name) and not name.is_empty() { return name }

      // Past the owner and the group, the size is the last number in a row. So unless this number
      // is in the owners, the date is an unknown one, and any later one is a part of the name.
      if skipped >= 2 and not is_size(next_word(after_size).0) {
        return after_numbered_owners(after_links, kind)
      }
    }

    rest = after_size
    skipped += 1
  }

  none
}

// Skips owners such as "ann tier 1 admins" or "0 0 0", a size and a date. Their number may really
// be a size, as in "837 janv. 6 2024". So this doesn't search, but takes each part only in its
// place.
fn after_numbered_owners(text: [u8], kind: Kind) -> [u8]? {
  (owner, after_owner) = next_word(text)
  (group, after_group) = next_word(after_owner)
  (number, after_number) = next_word(after_plain_words(after_group))
  if number.parse_digits(10) is none { return none }

  rest = if starts_with_digit(group) { after_number } else { after_plain_words(after_number) }
  if after_size_and_date(rest, kind) is some(name) { return name }

  // `ls --author` repeats the owner, which may be a number.
  (author, after_author) = next_word(rest)
  if author == owner { after_size_and_date(after_author, kind) } else { none }
}

// Skips to the first word that begins with a digit.
fn after_plain_words(text: [u8]) -> [u8] {
  var rest = text
  while not rest.is_empty() and not starts_with_digit(rest.trim_start()) {
    rest = next_word(rest).1
  }

  rest
}

fn after_size_and_date(text: [u8], kind: Kind) -> [u8]? {
  (first, after_first) = next_word(text)
  has_two_numbers = kind is :block_device | :character_device and first.ends_with(",")
  (size, rest) = next_word(if has_two_numbers { after_first } else { text })

  // `ls --si` writes a small k.
  if not is_size(size.strip_suffix("k") else size) { return none }

  name = try after_date(rest)
  if name.is_empty() { none } else { name }
}

const size_endings = ascii_set("BKMGT,")

// As in 837 and 1.2M, or either half of a device's "1, 3".
fn is_size(word: [u8]) -> Bool {
  starts_with_digit(word) and word.trim_chars(size_endings).to_float() is not none
}

const months: List<Text> = [
  "Jan", "Feb", "Mar", "Apr", "May", "Jun", "Jul", "Aug", "Sep", "Oct", "Nov", "Dec",
]

// Skips a date and the blank after it.
fn after_date(text: [u8]) -> [u8]? { after_english_date(text) else after_iso_date(text) }

// Skips "Jan 6 05:58", "6 Jan 2024" or "Jan 6 05:58:49 2027".
fn after_english_date(text: [u8]) -> [u8]? {
  (first, after_first) = next_word(text)
  (second, after_second) = next_word(after_first)
  if not (is_day(second) and is_month(first) or is_day(first) and is_month(second)) { return none }

  (third, rest) = next_word(after_second)
  if has_shape(third, "9999") or has_shape(third, "99:99") { return rest }
  if not has_seconds(third) { return none }

  (year, after_year) = next_word(rest)
  if has_shape(year, "9999") { after_year } else { rest }
}

// Skips "2027-01-06 05:58", which may go on with seconds and a zone. Or skips "01-06 05:58" or
// "2024-01-06 ", which `ls --time-style=iso` pads to the same width.
fn after_iso_date(text: [u8]) -> [u8]? {
  (date, after_day) = next_word(text)
  has_year = has_shape(date, "9999-99-99")
  if has_year and after_day.strip_prefix(" ") is some(name) { return name }
  if not has_year and not has_shape(date, "99-99") { return none }

  (time, rest) = next_word(after_day)
  if has_shape(time, "99:99") { return rest }
  if not has_seconds(time) { return none }

  (zone, after_zone) = next_word(rest)
  if has_shape(zone, "+9999") or has_shape(zone, "-9999") { after_zone } else { rest }
}

fn is_month(word: [u8]) -> Bool { months.any(month => month == word) }

// Some languages put a period after the day.
fn is_day(word: [u8]) -> Bool {
  starts_with_digit(word) and (word.strip_suffix(".") else word).size <= 2
}

// Whether `word` is a time such as 05:58:49 or 05:58:49.123.
fn has_seconds(word: [u8]) -> Bool { has_shape(word.cut('.').0, "99:99:99") }

// In `shape`, a 9 stands for any digit.
fn has_shape(word: [u8], shape: Str) -> Bool {
  if word.size != shape.size { return false }

  for at, wanted in shape.bytes {
    fits = if wanted == '9' { word[at].is_digit() } else { word[at] == wanted }
    if not fits { return false }
  }

  true
}
