// Reads a text listing of files: the output of `ls -l`, or lines with just a mode and a name.

import ./entry { Entry }
import ./ls/details
import ./ls/words { next_word, starts_with_digit }
import ./mode_field { ModeField }

pub data BadLine { number: Int, problem: Problem }

pub table Problem | message: LogLine {
  no_mode         | "expected a mode first, such as 644 or -rw-r--r--"
  no_name         | "expected a file's name after the mode"
  number_first    | "there's a number in front of the mode, as from ls -s or ls -i. Leave it out"
}

pub BadLine is Shown {
  fn text(self) -> LogLine { "line {@number} of the listing: {@problem.message}" }
}

pub fn parse(text: [u8]) -> List<Entry> {
  var entries = read_lines(text)
  entry.settle_kinds(edit entries)
  entries
}

fn read_lines(text: [u8]) -> List<Entry> {
  lines = without_byte_order_marks(text).lines()
  var entries = List<Entry>(), folder = List<u8>()
  for at, line in lines {
    if is_blank(line) or heading_at(lines, at) is not none { continue }

    // Each total starts a folder. One that has no heading is from another run of `ls`.
    if is_total(line) {
      folder = if heading_at(lines, at - 1) is some(name) {
        concat([name.strip_suffix("/") else name, "/"])
      } else {
        []
      }

      continue
    }

    entries.push(read_entry(line, folder) catch problem {
      fail BadLine { number: at + 1, problem }
    })
  }

  entries
}

// `ls -lR` puts a heading and a total above the files of each folder. Returns the folder's name.
fn heading_at(lines: [[u8]], at: Int) -> [u8]? {
  line = try lines.get(at)
  name = try line.strip_suffix(":")
  if is_total(try lines.get(at + 1)) and not starts_like_ls(line) { name } else { none }
}

fn is_total(line: [u8]) -> Bool {
  (word, rest) = next_word(line)
  word == "total" and starts_with_digit(rest) and not rest.trim().has(' ') and not rest.has(':')
}

// Whether the first word is a kind and a mode, as in drwxr-xr-x.
fn starts_like_ls(line: [u8]) -> Bool {
  mode_field_in(next_word(line).0) is some(field) and field.kind is not none
}

// `ls -ls`, `ls -li` and `find -ls` put numbers in front of the mode, and the first could pass for
// an octal one. If nothing follows, as in "644 -rw-r--r--", the letters are a file's name.
fn has_number_before_mode(line: [u8]) -> Bool {
  var rest = line.trim_start()
  if not starts_with_digit(rest) { return false }
  while starts_with_digit(rest) { rest = next_word(rest).1.trim_start() }

  starts_like_ls(rest) and not is_blank(next_word(rest).1)
}

fn read_entry(line: [u8], folder: [u8]) -> Entry {
  if has_number_before_mode(line) { fail Problem.number_first }

  (first, rest) = next_word(line)
  field = mode_field_in(first) else fail Problem.no_mode
  if is_blank(rest) { fail Problem.no_name }

  // The line's own kind and mode don't depend on finding the date, so any layout is taken.
  if field.kind is some(kind) {
    name = details.name_in(rest, kind) else rest.trim_start()
    arrow = if kind is :link { name.find_bytes(" -> ") } else { none }
    return Entry {
      name: concat([folder, name]),
      link_path: arrow.map(at => concat([folder, name[..at]])),
      kind,
      is_kind_given: true,
      mode: field.mode,
    }
  }

  // `ls` always gives the kind, so the rest is just a name. A stray blank after its slash can't be
  // seen, and mustn't decide the kind. That's only settled once all of the names are known.
  Entry { name: concat([folder, rest.trim()]), kind: :file, is_kind_given: false, mode: field.mode }
}

fn mode_field_in(word: [u8]) -> ModeField? { mode_field.read(try word.utf8()) }

fn without_byte_order_marks(text: [u8]) -> [u8] {
  var rest = text
  while rest.strip_prefix("\u{feff}") is some(after) { rest = after }
  rest
}

fn is_blank(bytes: [u8]) -> Bool { bytes.utf8() is some(text) and text.is_blank() }
