fn texts_in(line: Str) -> List<Text> {
  whole = split(line)
  expect whole.stop is none
  whole.words.map(word => word.text.utf8_lossy())
}

test "blanks part the words, and quotes hold them together" {
  expect texts_in(" \ta  'b c'\t\"d 'e'\"f '' \"\"") == ["a", "b c", "d 'e'f", "", ""]
  expect texts_in("a\r") == ["a\r"]
}

test "a comment begins only where a word would" {
  expect texts_in("a#1 '#b' \"\"#c # it's $5") == ["a#1", "#b", "#c"]
  expect texts_in(each("", " \t", "#!/bin/sh", "  # a")) == []
}

test "only an unquoted star is a wildcard" {
  expect split(`'a*'*"*"b*`).words == [Word { text: copy "a***b*".bytes, stars: [2, 5] }]
}

test "the words stop at the first that has something special in it" {
  special = each("$", "`", "\\", "|", "&", ";", "<", ">", "(", ")", "?", "[", "\u{0}")
  expect split("a b{special}c d") == Split {
    words: [Word { text: ['a'] }],
    stop: Stop { problem: :special(special[0]), rest: copy "b{special}c d".bytes },
  }
}

test "double quotes don't hide a dollar, a backtick or a backslash" {
  special = each("$", "`", "\\")
  expect split("\"a{special}b\"").stop?.problem == :special(special[0])
  expect texts_in("'a{special}b' \"|&;<>()?[~\"") == ["a{special}b", "|&;<>()?[~"]
}

expect split(each("'a", "a\"b", `"a" 'b"`)).stop?.problem == :open_quote
expect split(each("~", "a ~/b", "~ann")).stop?.problem == :special('~')
expect split(each(`{a,b}`, `a{1..3}b`, `{'a',{b}}`)).stop?.problem == :braces

test "what sh leaves alone is a part of the word" {
  expect texts_in(`a~ ''~ {} {a} '{a,b}' a,{b} !a a=b ] 5%`)
    == ["a~", "~", `{}`, `{a}`, `{a,b}`, `a,{b}`, "!a", "a=b", "]", "5%"]
}

test "any words come back from between single quotes" (texts: List<Text>) {
  wanted = texts.map(text => text.replace("\u{0}", ""))
  expect texts_in(wanted.map(text => "'" + text.replace("'", `'"'"'`) + "'").join(" ")) == wanted
}
