// A line's change, its scope and its targets.
fn chmod_in(line: Str) -> (Text, Scope, List<Text>) {
  :followed(:chmod(chmod)) = read_line(line) else panic("expected a line of chmod or find")
  change = chmod.clauses.map(clause => clause.text).join(",")
  (change, chmod.scope, chmod.operands.map(operand => operand.target.text.utf8_lossy()))
}

test chmod_in {
  "chmod u+x,g-w a 'b c' # d"                 => ("u+x,g-w", :only_matches, ["a", "b c"])
  " sudo\tch'mod' -w a -"                     => ("-w", :only_matches, ["a", "-"])
  "chmod -R 644 a"                            => ("644", :everything, ["a"])
  "chmod -755 a '-R' b -R"                    => ("-755", :everything, ["a", "b"])
  "chmod -R -- --w -R --"                     => ("--w", :everything, ["-R", "--"])
  "chmod 644 a -- -R"                         => ("644", :only_matches, ["a", "-R"])
  `find a b* -type f -exec chmod -w {} +`     => ("-w", :regular_files, ["a", "b*"])
  `sudo find . -type d -exec chmod 7 {} \; #` => ("7", :directories, ["."])
  `find chmod -type d -exec chmod 7 '{}' ';'` => ("7", :directories, ["chmod"])
}

expect read_line(each("umask 27", "umask '0027' # a")) == :followed(:umask(0o027))
expect read_line("cd 'a *'/b") is :followed(:cd(folder)) and folder.text == "a */b"
expect read_line(each("", " \t", "# chmod 777 a", "\t#!/bin/sh")) == :ignored

test "any other line is skipped, whatever is in it" {
  line = each(
    `mkdir -p "$HOME/abcd"`,
    "echo it's",
    "sudo",
    "sudo cp a b",
    `find $DIR -name '*.pyc' -exec rm {} \;`,
    "fchmod cdrom umask2 2cd écd cdé",
    "pushdown 2popd popdé",
  )

  expect read_line(line) == :skipped
}

test "any other line with chmod, umask or cd is refused" {
  line = each(
    "test -f a && /bin/chmod +x a",
    "(cd a)",
    "chmod;",
    "X=1 chmod 644 a",
    "sudo -u ann chmod 644 a",
    "sudo cd a",
    "sudo umask 0",
    "echo a # chmod",
    "old_umask=1",
    "abcd cd",
    "pushd a && cd b",
    "echo «cd»",
    "\u{feff}chmod 644 a",
  )

  expect read_line(line) fails Problem.not_followed
}

test "any other line with pushd or popd is refused" {
  word = each("pushd", "popd")
  line = each(word, "sudo {word} a", "a && {word}>b", "echo a # «{word}»", "find . -name {word}")
  expect read_line(line) fails Problem.folder_stack
}

expect read_line(each("cd pushd", "chmod 644 popd", "umask 0 # pushd")) is :followed(_)

test "an option other than -R is refused, wherever it is" {
  option = each("-v", "-Rf", "--recursive", "--reference=b", "--w")
  line = each("chmod {option} 644 a", "chmod 644 a {option}", "chmod 644 {option} -- a")
  expect read_line(line) fails Problem.option(option)
}

test "what chmod or find wouldn't take for a file is refused" {
  expect read_line(each("chmod 644 -w a", "chmod -x -w a")) fails Problem.option("-w")

  word = each("-L", "!", "(")
  expect read_line("find '{word}' a -type f -exec chmod 644 \{} +") fails Problem.option(word)
  expect read_line(`find a -type f -exec chmod --w {} +`) fails Problem.option("--w")
}

expect read_line(
  each("chmod u+q a", "chmod * a", "chmod '' a", "chmod -- -R a")
) fails Problem.change(_)

expect read_line(each("chmod", "chmod -R", "chmod 644", "chmod 644 -R --")) fails Problem.form(
  :chmod
)

expect read_line(
  each("umask", "umask 8", "umask 1000", "umask u=r", "umask 2 2")
) fails Problem.form(:umask)

expect read_line(each("cd", "cd -", "cd -P a", "cd a b", "cd a*")) fails Problem.form(:cd)

test "find is followed in just one form" {
  line = each(
    `find -type f -exec chmod 644 {} +`,
    `find a -exec chmod 644 {} +`,
    `find a -type l -exec chmod 644 {} +`,
    `find a -type f -name b -exec chmod 644 {} +`,
    `find a -type f -exec chmod -R 644 {} +`,
    `find a -type f -exec /bin/chmod 644 {} +`,
    `find a -type f -exec chmod 644 {}`,
    `find a -type f -exec chmod 644 {} + -print`,
    `find a -type f -exec chmod 644 {} + \;`,
  )

  expect read_line(line) fails Problem.form(:find)
}

test "a find is read as one to follow if it has chmod, umask or cd, even in quotes" {
  line = each(`find a -exec ch'mod' 644 {} +`, "find a -name cd", "find a -name umask # pushd")
  expect read_line(line) fails Problem.form(:find)
}

test "what sh treats specially is refused in each line that's followed" {
  line = each(
    "chmod 644 a && b",
    `chmod 644 a \;`,
    `c"hmod" 644 $A`,
    "cd ~",
    "umask $A",
    `find $A -type f -exec chmod 644 {} +`,
    `find a -type f -exec chmod 644 {} ;`,
    `find a -type f -exec chmod 644 {} \;#`,
    `find a -type f -exec chmod 644 {} \; -print`,
  )

  expect read_line(line) fails Problem.shell(_)
}
