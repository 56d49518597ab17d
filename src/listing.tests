import ./mode_field { Kind }
import ./modes { Mode }

// Each entry's name, kind and mode.
fn rows_in(text: [u8]) -> List<(Text, Kind, Mode)> {
  parse(text).map(entry => (entry.shown_name(), entry.kind, entry.mode))
}

pub fn names_in(lines: [Str]) -> List<Text> {
  parse(lines.join("\n")).map(entry => entry.shown_name())
}

test "a line may have just a mode and a name, with a slash for a directory" {
  expect rows_in("\u{feff}644 a b\r\n\n 2755\tsite/\nrwx------  c/\nprw-r--r-- 12 monkeys") == [
    ("a b", :file, 0o644),
    ("site/", :directory, 0o2755),
    ("c/", :directory, 0o700),
    ("12 monkeys", :pipe, 0o644),
  ]
  expect parse("") == []
}

test "a heading gives its folder to the names below it" {
  expect names_in(["/:", "total 0", "644 a:", "", "2024 photos:", "total 0", "644 b"])
    == ["/a:", "2024 photos/b"]
}

test "a line that can't be read is never skipped" {
  expect names_in(["644 a", "", each("648 b", "-rw-r--r b", "b:", "total eclipse")]) fails BadLine {
    number: 3,
    problem: :no_mode,
  }

  expect parse(each("644", "-rw-r--r--  ")) fails BadLine { number: 1, problem: :no_name }
}

test "a total in another language is refused" {
  expect names_in([each("insgesamt 4", "totale 4", "合計 4"), "644 a"]) fails BadLine {
    number: 1,
    problem: :no_mode,
  }
}

test "a count of blocks with no mode after it, or a year with no total below it, is read as a mode" {
  expect rows_in("4 notes\n2024 photos:") == [("notes", :file, 0o4), ("photos:", :file, 0o2024)]
}

test "whatever follows a mode, the mode is read and the name is the end of the line" (rest: Text) {
  line = "drwxr-sr-x 2 {rest.replace("\n", " ")}z"
  [entry] = parse(line) else panic("expected one entry")
  expect entry.kind == :directory and entry.mode == 0o2755 and line.ends_with(entry.name)
}

table Layout | details: Str {
  bare       | ""
  english    | "1 ann staff 837 Jan  6 05:58 "
  british    | "12 ann domain users 1.2M  6 Jan  2024 "
  iso        | "1 root root 1, 3 2027-01-06 05:58 "
  full_iso   | "1 7 2027-01-06 05:58:49.000000000 +0000 "
}

// Each of these could be taken for some other part of a listing.
const odd_names: List<Text> = ["a", "b:", "total 5", "644 c", "-rw-r--r--", "Jan 6 2020", "d -> e/"]

data LsLine { kind: Kind, mode: Mode, layout: Layout, name: u8, is_after_a_total: Bool }

test "each line of ls gives one entry, with its own kind and mode" (lines: List<LsLine>) {
  var text = "", wanted = List<(Text, Kind, Mode)>()
  for line in lines {
    name = odd_names[Int(line.name) % odd_names.size]
    if line.is_after_a_total { text.add("total 8\n") }
    text.add("{line.kind.letter}{modes.to_listing(line.mode)} {line.layout.details}{name}\n")
    wanted.push((name, line.kind, line.mode))
  }

  expect rows_in(text) == wanted
}

test "a file whose name ends with a colon isn't a heading, even just above a total" {
  expect names_in(["-rw-r--r-- 1 ann ann 0 Jan  6 06:35 x:", "total 0", "644 y"]) == ["x:", "y"]
}

test "a count of blocks or an inode in front of a line of ls isn't taken for its mode" {
  line = "{each("4", "8", "1234")} drwxr-xr-x 2 ann ann 4096 Jan  6 06:35 a"
  expect parse(line) fails BadLine { number: 1, problem: :number_first }
  expect rows_in("644 -rw-r--r--") == [("-rw-r--r--", :file, 0o644)]
}

test "nor is it taken for the mode if the date is unknown, or if there are two numbers" {
  line = each(
    "4 drwxr-xr-x 2 ann ann 4096 janv.  6 06:35 a",
    "  12  4 drwxr-xr-x   2 ann ann 4096 Jan  6 06:35 ./a",
    "755 drwxr-xr-x a",
  )

  expect parse(line) fails BadLine { number: 1, problem: :number_first }
}

// `details` stands for any layout, known or not.
test "a line of ls with numbers in front is refused, whatever they are and whatever follows" (
  first: Mode,
  more: List<u16>,
  line: LsLine,
  details: Text,
) {
  numbers = first.to_radix(8) + more.map(number => " {number}").join("") + each(" ", "  4.0K ")
  rest = each(line.layout.details, details.replace("\n", " "))
  text = "{numbers}{line.kind.letter}{modes.to_listing(line.mode)} {rest}z"
  expect parse(text) fails BadLine { number: 1, problem: :number_first }
}

test "a blank after a directory's slash doesn't make it a regular file" {
  expect rows_in("600 site/ \n") == [("site/", :directory, 0o600)]
}

table Gap | text: Str {
  space   | " "
  tab     | "\t"
}

fn spacing(gaps: [Gap]) -> Text { gaps.map(gap => gap.text).join("") }

test "the blanks around a mode and a name don't change a file's kind or mode" (
  mode: Mode,
  is_directory: Bool,
  before: List<Gap>,
  between: List<Gap>,
  after: List<Gap>,
) {
  field = each(modes.to_octal(mode), modes.to_listing(mode))
  name = if is_directory { "a b/" } else { "a/ b" }
  line = spacing(before) + field + spacing(between) + " " + name + spacing(after)
  kind: Kind = if is_directory { :directory } else { :file }
  expect parse(line + each("", "\n", "\r\n")).map(entry => (entry.kind, entry.mode))
    == [(kind, mode)]
}

// Each of these could be taken for a part of a line of ls.
const odd_words: List<Text> = ["a", "1", "12", "May", "2024", "12:30", "2024-05-06", "05-06"]

pub type Picks = List<u8> where it.size > 0

pub fn odd_name(picks: Picks) -> Text {
  picks.map(pick => odd_words[Int(pick) % odd_words.size]).join(" ")
}

test "a line with just an octal mode and a name keeps the whole name" (picks: Picks) {
  name = odd_name(picks) + each("", " 12 May 6 2024 a")
  expect names_in(["644 {name}"]) == [name]
}

test "a folder named like a total still has its heading" {
  expect names_in(["a:", "total 0", "", "total 2024:", "total 0", "-rw-r--r-- b"])
    == ["total 2024/b"]
}

test "a heading doesn't reach into a later run of ls -l" {
  expect names_in(["a:", "total 0", "-rw-r--r-- b", "total 0", "-rw-r--r-- c"]) == ["a/b", "c"]
}

// Each of these could be taken for some other part of a listing.
const odd_folders: List<Text> = ["a", ".", "b:", "total 5", "total 5/c", "644 d", "2024 photos"]

// What ls prints for one folder. It has no heading if that's the only folder in its run.
data Block { folder: u8?, is_after_a_blank: Bool, files: List<Picks> }

test "each file is in the folder of its own heading, or in none" (blocks: List<Block>) {
  var text = "", wanted = List<Text>()
  for block in blocks {
    if block.is_after_a_blank { text.add("\n") }

    var start = ""
    if block.folder is some(pick) {
      folder = odd_folders[Int(pick) % odd_folders.size]
      text.add("{folder}:\n")
      start = "{folder}/"
    }

    text.add("total 8\n")
    for picks in block.files {
      text.add("-rw-r--r-- 1 ann ann 837 Jan  6 05:58 {odd_name(picks)}\n")
      wanted.push(start + odd_name(picks))
    }
  }

  expect parse(text).map(entry => entry.shown_name()) == wanted
}

test "bytes that aren't UTF-8 may be in a heading, an owner or a name, but not in a mode" {
  odd = [u8(0xe9)]
  text =
    concat([odd, ":\ntotal 0\n-rw-r--r-- 1 ", odd, " ann 0 Jan  6 05:58 a", odd, "\n644 ", odd])
  expect parse(text).map(entry => entry.shown_name()) == ["\u{fffd}/a\u{fffd}", "\u{fffd}/\u{fffd}"]
  expect parse(concat(["644", odd, " a"])) fails BadLine { number: 1, problem: :no_mode }
}

// These sort on both sides of a slash, and the last two are both shown as U+FFFD.
table Segment | bytes: [u8] {
  a           | "a"
  a_dot       | "a."
  a_zero      | "a0"
  e_acute     | [0xe9]
  e_grave     | [0xe8]
}

type Segments = List<Segment> where 1 <= it.size <= 3

data DrawnFile { path: Segments, kind: Kind?, has_slash: Bool, is_under_a_heading: Bool }

fn DrawnFile.text(self) -> List<u8> {
  field = if @kind is some(kind) { "{kind.letter}rw-------" } else { "600" }
  names = @path.map(segment => copy segment.bytes)
  end = if @has_slash { "/\n" } else { "\n" }
  if @is_under_a_heading and names.size > 1 {
    concat([names[0], ":\ntotal 0\n{field} ", names[1..].join("/"), end, "total 0\n"])
  } else {
    concat(["{field} ", names.join("/"), end])
  }
}

// This goes by the paths that the listing was written from, and never looks at its text.
fn DrawnFile.wanted_kind(self, files: [DrawnFile]) -> Kind {
  if @kind is some(kind) { return kind }

  is_directory = @has_slash or files.any(other => {
    other.path.starts_with(@path) and (other.path.size > @path.size or other.has_slash)
  })

  if is_directory { :directory } else { :file }
}

test "each line of a tree, in any order, has the kind that it gives or that the tree shows" (
  files: List<DrawnFile>,
) {
  expect parse(files.flat_map(file => file.text())).map(entry => entry.kind)
    == files.map(file => file.wanted_kind(files))
}

test "a file isn't made a directory by another name that's only shown alike" {
  (acute, grave) = ([u8(0xe9)], [u8(0xe8)])
  text = concat(["600 caf", acute, "\n600 caf", grave, "\n600 caf", grave, "/menu"])
  expect parse(text).map(entry => entry.kind) == [:file, :directory, :file]
}

test "a heading with no files below it doesn't make a directory" {
  expect rows_in("600 a\na:\ntotal 0") == [("a", :file, 0o600)]
}

test "a link's path ends before its own first arrow, and no other path is cut" {
  text =
    "lrwxrwxrwx a -> b -> c\n-rw------- d -> e\n644 f -> g\nh -> i:\ntotal 0\nlrwxrwxrwx j -> k"
  expect parse(text).map(entry => entry.path().utf8_lossy())
    == ["a", "d -> e", "f -> g", "h -> i/j"]
  expect names_in([text]) == ["a -> b -> c", "d -> e", "f -> g", "h -> i/j -> k"]
}
