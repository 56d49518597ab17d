import ./listing
import ./shell

// The names of the rows that the last line reaches, after any lines of cd. They're sorted.
fn reached(files: [Str], lines: Str) -> List<Text> {
  entries = listing.parse(files.join("\n"))
  tree = Tree(entries)
  var folder = Place.start(), rows = List<Int>()
  for line in lines.lines() {
    match script.read_line(line) {
      :followed(:cd(target)) => folder = tree.enter(folder, target)
      :followed(:chmod(chmod)) =>
        rows = chmod.operands.flat_map(operand => tree.reach(folder, operand, chmod.scope))
      else => panic("expected cd, chmod or find")
    }
  }

  rows.map(row => entries[row].shown_name()).sorted()
}

test "targets and names are compared as paths" {
  name = each("site", "./site/", "site//css/..")
  target = each("site", "./site/", "site//css/..", "gone/../site/.", "s*e")
  files = "drwx------ {name}\n700 /site\n700 ../site\n700 site.old"
  expect reached(files.lines(), "chmod 0 {target}") == [name]
}

test "an absolute path never matches a relative one" {
  expect reached(["600 /a", "600 a"], "chmod -R 0 {each("/", "//a", "/../a", "/*")}") == ["/a"]
  expect reached(["600 /a", "600 a"], "chmod -R 0 {each(".", "../../..")}") == ["a"]
}

test "cd sets where relative paths start, listed or not" {
  files = ["600 a/b", "600 b", "600 /b", "600 ../b"]
  expect reached(files, "cd a\nchmod 0 b /b") == ["/b", "a/b"]
  expect reached(files, "cd gone/too\ncd ''\nchmod 0 b ../b ../../b") == ["b"]
  expect reached(files, "cd ../..\nchmod 0 b gone/b") == []
  expect reached(files, "cd ..\nchmod 0 b") == ["../b"]
}

test "a star stays within one part, and finds folders that aren't listed" {
  files = ["600 a/b/c", "600 a/d", "600 a/.e", "600 f"]
  expect reached(files, "chmod 0 */*") == ["a/d"]
  expect reached(files, "chmod -R 0 a/*") == ["a/b/c", "a/d"]
  expect reached(files, "chmod -R 0 *") == ["a/.e", "a/b/c", "a/d", "f"]
}

test "a row is reached once for each path that a star expands to" {
  files = ["600 a/b/", "600 c/", "600 f"]
  expect reached(files, "chmod 0 */../f") == ["f", "f"]
  expect reached(files, "chmod 0 */b/../../f") == ["f"]
}

test "a dot and a star match the folder itself and the one above it, as in dash" {
  expect reached(["700 ./", "700 a", "600 a/.b", "600 a/c"], "chmod 0 a/.*") == ["./", "a", "a/.b"]
}

test "only a bare star matches the folder that the script starts in" {
  files = each(["600 a", "600 b"], ["600 a", "600 ../b"])
  expect reached(files, "chmod 0 ../*/a ../../*/*/a") == ["a", "a"]
  expect reached(files, "chmod 0 ../s*/a ../../*/a") == []
}

test "a slash matches only directories, and no path passes through a file" {
  expect reached(["600 a", "600 b/"], "chmod -R 0 */") == ["b/"]
  expect reached(["600 a", "600 b/"], "chmod -R 0 a/ a/. a/../b ''") == []
  expect reached(["600 a"], "cd {each("a", "a/..")}") fails Problem.not_a_folder(_)
}

test "-R and find reach no link, and nothing that's listed through one" {
  files = ["700 a", "600 a/f", "prw------- a/p", "lrwxrwxrwx a/l -> ../x", "600 a/l/f"]
  expect reached(files, "chmod -R 0 a") == ["a", "a/f", "a/p"]
  expect reached(files, `find a a/f -type f -exec chmod 0 {} +`) == ["a/f", "a/f"]
  expect reached(files, `find a a/f -type d -exec chmod 0 {} +`) == ["a"]
}

test "a target or a folder that matches a link or passes through one is refused" {
  line =
    each("chmod 0 {each("l", "l/", "l/a", "l/..", "*", "*/a", "gone/../l")}", "cd l", "cd l/..")
  expect reached(["lrwxrwxrwx ./l -> a/b"], line) fails Problem.link("./l -> a/b")
}

test "it's refused even if a directory has the link's name" {
  line = each("chmod -R 0 {each("l", "l/", "l/a", "*")}", "cd l")
  files = ["lrwxrwxrwx l -> m", "drwx------ l", "600 l/a"]
  expect reached(files, line) fails Problem.link("l -> m")
  expect reached(files.reversed(), line) fails Problem.link("l -> m")
}

// With so few names, drawn rows often have the same path.
type Name = a | b
type Names = List<Name> where 1 <= it.size <= 3

table Given | field: Str {
  no_kind   | "600"
  file      | "-rw-------"
  pipe      | "prw-------"
  directory | "drwx------"
  link      | "lrwxrwxrwx"
}

data Row { path: Names, given: Given, has_dot: Bool }

fn Row.line(self) -> Text {
  start = if @has_dot { "./" } else { "" }
  end = if @given is :link { " -> a/b" } else { "" }
  "{@given.field} {start}{@path.map(name => name.name).join("/")}{end}"
}

// Whether the row is at or under a link's name, and no line shows that it's another file's.
fn Row.is_behind_a_link(self, rows: [Row]) -> Bool {
  @given is :link or rows.any(link => {
    link.given is :link
      and @path.starts_with(link.path)
      and if link.path == @path {
        @given is :no_kind
      } else {
        not rows.any(other => other.given is :directory and other.path == link.path)
      }
  })
}

test "-R and find reach each row of their kind once, unless it's behind a link" (rows: List<Row>) {
  files = rows.map(row => row.line())
  entries = listing.parse(files.join("\n"))
  (line, kind) = each(
    ("chmod -R 0 {each(".", "..")}", none),
    ("find . -type f -exec chmod 0 \{} +", some(Kind.file)),
    ("find . -type d -exec chmod 0 \{} +", some(Kind.directory)),
  )

  var wanted = List<Text>()
  for at, entry in entries {
    is_of_kind = kind is none or kind == entry.kind
    if is_of_kind and not rows[at].is_behind_a_link(rows) { wanted.push(entry.shown_name()) }
  }

  expect reached(files.map(file => file[..]), line) == wanted.sorted()
}

test "a star mustn't put a name where it would be taken for an option" {
  expect reached(["600 -w", "600 a"], "chmod 0 *") fails Problem.option("-w")
  expect reached(["600 -/a"], "chmod 0 {each("*/a", "*/")}") fails Problem.option("-/")
  expect reached(["600 !"], `find * -type f -exec chmod 0 {} +`) fails Problem.option("!")
  expect reached(["600 -w"], "chmod 0 {each("./*", "-- *")}") == ["-w"]
  expect reached(["600 -w", "600 -x/b", "600 a/c", "600 -"], "chmod 0 */c") == ["a/c"]
}

test "names that are only shown alike are different paths" {
  entries = listing.parse(concat(["600 a", [u8(0xe8)], "\n600 a", [u8(0xe9)]]))
  target = Target(shell.Word { text: ['a', 0xe9] })
  expect Tree(entries).reach(Place.start(), Operand { target, position: :in_chmod }, :everything)
    == [1]
}
