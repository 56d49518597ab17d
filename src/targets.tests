import glob

fn target(written: Str) -> Target { Target(shell.split(written).words[0]) }

fn matches(pattern: Str, name: Str) -> Bool {
  [:pattern(pieces)] = target(pattern).parts else panic("expected one pattern")
  fits(pieces, name)
}

test "a target is split at its slashes, quoted or not, and at its unquoted stars" {
  expect target(`/a//'*/'b*c*/../`).parts
    == [:name(['a']), :name(['*']), :pattern([['b'], ['c'], []]), :name(['.', '.'])]
}

test matches {
  "*.sh", "run.sh"   => true
  "*.sh", "run.shx"  => false
  "*.sh", ".old.sh"  => false
  "*.sh", ".sh"      => false
  ".*.sh", ".old.sh" => true
  "'.'*", ".."       => true
  "a*a", "a"         => false
  "a**", "a"         => true
  "*'*'", "a"        => false
  "*'*'", "a*"       => true
}

table Letter | text: Str {
  a          | "a"
  b          | "b"
  dot        | "."
  star       | "*"
}

type Letters = List<Letter> where it.size <= 4

fn spelled(letters: Letters) -> Text { letters.map(letter => letter.text).join("") }

test "a pattern matches what fnmatch says" (before: Letters, after: Letters, letters: Letters) {
  pattern = spelled(before) + "*" + spelled(after)
  name = each(spelled(letters), spelled(before) + spelled(letters) + spelled(after))
  expect matches(pattern, name)
    == glob.fnmatch(pattern, name, glob.Options { literal_leading_dot: true })
}
