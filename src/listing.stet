// Reads a text listing of files: the output of `ls -l`, or lines with just a mode and a name.

import ./ls/details
import ./ls/words { next_word, starts_with_digit }
import ./mode_field { Kind, ModeField }
import ./modes { Mode }

pub data Entry { name: Text, kind: Kind, mode: Mode }

pub data BadLine { number: Int, problem: Problem }

pub table Problem | message: LogLine {
  no_mode         | "expected a mode first, such as 644 or -rw-r--r--"
  no_name         | "expected a file's name after the mode"
  number_first    | "there's a number in front of the mode, as from ls -s or ls -i. Leave it out"
}

pub BadLine is Shown {
  fn text(self) -> LogLine { "line {@number} of the listing: {@problem.message}" }
}

// What a line says of its file. The name has any heading's folder in front. It's kept as bytes,
// since different names that aren't UTF-8 can be shown as the same text. Its last `arrow_size`
// bytes say where a link leads.
data Listed { name: List<u8>, kind: Kind?, mode: Mode, arrow_size: Size = 0 }

pub fn parse(text: [u8]) -> List<Entry> { entries_of(read_files(text)) }

// Each entry has a path, which is its name as bytes, without a link's ` -> target`. Its given kind
// is the one that its own line says, if any.
pub data Listing { entries: List<Entry>, paths: List<List<u8>>, given_kinds: List<Kind?> }

pub fn parse_with_paths(text: [u8]) -> Listing {
  files = read_files(text)
  paths = files.map(file => copy file.name[..file.name.size - file.arrow_size])
  Listing { entries: entries_of(files), paths, given_kinds: files.map(file => file.kind) }
}

// Whether `name` is that of something in `folder`, any number of levels down.
spec fn is_under(name: [u8], folder: [u8]) -> Bool { name.starts_with(folder + "/") }

// Settles each file's kind.
fn entries_of(files: [Listed]) -> List<Entry> {
  claim result.size == files.size
  claim every at, file in files {
    result[at].mode == file.mode and result[at].name == file.name.utf8_lossy()
  }

  // A line that says its kind is never taken for another kind.
  claim every at, file in files {
    if file.kind is some(kind) { result[at].kind == kind }
  }

  // Any other is a directory if the listing shows that it's one, and otherwise a regular file.
  claim every at, file in files {
    if file.kind is none {
      has_contents = any other in files { is_under(other.name, file.name) }
      result[at].kind == if has_contents or file.name.ends_with("/") { :directory } else { :file }
    }
  }

  // Sorting is the slow part, and a listing from `ls` doesn't need it.
  var names = List<[u8]>()
  if files.any(file => file.kind is none) { names = files.map(file => file.name[..]) }
  names.sort()

  files.map(file => {
    kind = file.kind else kind_by_name(file.name, names)
    Entry { name: file.name.utf8_lossy(), kind, mode: file.mode }
  })
}

fn kind_by_name(name: [u8], sorted_names: [[u8]]) -> Kind {
  proved require sorted_names.is_sorted()

  if name.ends_with("/") or any_starts_with(sorted_names, concat([name, "/"])) {
    :directory
  } else {
    :file
  }
}

// If any name starts with `prefix`, so does the first that doesn't sort before it.
fn any_starts_with(names: [[u8]], prefix: [u8]) -> Bool {
  proved require names.is_sorted()
  claim result == any name in names { name.starts_with(prefix) }

  at = names.partition_point(name => name < prefix)
  names.get(at) is some(first) and first.starts_with(prefix)
}

fn read_files(text: [u8]) -> List<Listed> {
  lines = without_byte_order_marks(text).lines()
  var files = List<Listed>(), folder = List<u8>()
  for at, line in lines {
    if is_blank(line) or heading_at(lines, at) is not none { continue }

    // Each total starts a folder. One that has no heading is from another run of `ls`.
    if is_total(line) {
      folder = if heading_at(lines, at - 1) is some(name) {
        concat([name.strip_suffix("/") else name, "/"])
      } else {
        []
      }

      continue
    }

    files.push(read_file(line, folder) catch problem { fail BadLine { number: at + 1, problem } })
  }

  files
}

// `ls -lR` puts a heading and a total above the files of each folder. Returns the folder's name.
fn heading_at(lines: [[u8]], at: Int) -> [u8]? {
  line = try lines.get(at)
  name = try line.strip_suffix(":")
  if is_total(try lines.get(at + 1)) and not starts_like_ls(line) { name } else { none }
}

fn is_total(line: [u8]) -> Bool {
  (word, rest) = next_word(line)
  word == "total" and starts_with_digit(rest) and not rest.trim().has(' ') and not rest.has(':')
}

// Whether the first word is a kind and a mode, as in drwxr-xr-x.
fn starts_like_ls(line: [u8]) -> Bool {
  mode_field_in(next_word(line).0) is some(field) and field.kind is not none
}

// `ls -ls`, `ls -li` and `find -ls` put numbers in front of the mode, and the first could pass for
// an octal one. If nothing follows, as in "644 -rw-r--r--", the letters are a file's name.
fn has_number_before_mode(line: [u8]) -> Bool {
  var rest = line.trim_start()
  if not starts_with_digit(rest) { return false }
  while starts_with_digit(rest) { rest = next_word(rest).1.trim_start() }

  starts_like_ls(rest) and not is_blank(next_word(rest).1)
}

fn read_file(line: [u8], folder: [u8]) -> Listed {
  if has_number_before_mode(line) { fail Problem.number_first }

  (first, rest) = next_word(line)
  field = mode_field_in(first) else fail Problem.no_mode
  if is_blank(rest) { fail Problem.no_name }

  // The line's own kind and mode don't depend on finding the date, so any layout is taken.
  if field.kind is some(kind) {
    name = details.name_in(rest, kind) else rest.trim_start()
    arrow_size = if kind is :link and name.find_bytes(" -> ") is some(at) {
      name.size - at
    } else {
      0
    }

    return Listed { name: concat([folder, name]), kind, mode: field.mode, arrow_size }
  }

  // `ls` always gives the kind, so the rest is just a name. A stray blank after its slash can't be
  // seen, and mustn't decide the kind.
  Listed { name: concat([folder, rest.trim()]), kind: none, mode: field.mode }
}

fn mode_field_in(word: [u8]) -> ModeField? { mode_field.read(try word.utf8()) }

fn without_byte_order_marks(text: [u8]) -> [u8] {
  var rest = text
  while rest.strip_prefix("\u{feff}") is some(after) { rest = after }
  rest
}

fn is_blank(bytes: [u8]) -> Bool { bytes.utf8() is some(text) and text.is_blank() }
