import ./english

fn explained(change: Str, mask: Mask = 0o022) -> List<Text> {
  syntax.parse(change).flat_map(clause => explain(clause, mask))
}

expect explained("u+rwX") == [
  "owner: add read, write and conditional execute",
  "(conditional execute is only for directories, and files that already have an execute bit)",
]

expect explained("go-w+xX") == ["group and others: remove write", "group and others: add execute"]

expect explained("a+rst") == [
  "owner: add read and set-user-ID",
  "group: add read and set-group-ID",
  "others: add read and the sticky bit",
]

expect explained(each("o+s", "u-t", "a+", "+0")) == ["change nothing"]
expect explained("u+o") == ["owner: add the permissions that others now have"]
expect explained("-111") == ["everyone: remove execute"]

test "= says which special bits it clears" {
  expect explained("o=") == ["others: set to no permissions", "clear the sticky bit"]
  expect explained("g=rs") == ["group: set to read and set-group-ID"]
  expect explained("g=u") == [
    "group: set to the permissions that the owner now has",
    "clear set-group-ID, except on a directory",
  ]
  expect explained("01444") == [
    "owner and group: set to read",
    "others: set to read and the sticky bit",
    "clear set-user-ID and set-group-ID, even on a directory",
  ]
}

test "a clause that names no class is explained within the mask" {
  note = "(no class is named, so the creation mask holds back write for group and others)"
  expect explained("+w") == ["owner: add write", note]
  expect explained("+w", 0) == ["everyone: add write"]
  expect explained("+u") == [
    "owner: add the permissions that the owner now has",
    "group and others: add read and execute, as far as the owner now has that",
    note,
  ]
  expect explained("-X", 0o317) == [
    "change nothing",
    "(no class is named, so the creation mask holds back write and execute for owner; execute for group; read, write and execute for others)",
  ]
}

test "an action that's said to change nothing does change nothing" (
  action: Action,
  context: actions.Context,
) {
  if explain_action(action, context.mask)[0] != "change nothing" { return }
  for mode in u16(0)..4096 { expect actions.apply(action, mode, context) == mode }
}

// Between them, these give each of read, write, execute and special every one of its values.
const samples: List<Mode> = [0o0000, 0o7777, 0o4700, 0o2070, 0o1007, 0o6770, 0o5707, 0o3077]

// Doing what the words say has to leave each of `starts` as the clause does.
fn check_words(change: Str, mask: Mask, starts: [Mode] = samples) {
  [clause] = syntax.parse(change) else panic("expected one clause")
  reading = english.read_lines(explain(clause, mask))
  chain = clause.actions()
  for is_directory in [false, true] {
    for mode in starts {
      after = actions.apply_all(chain, mode, actions.Context { is_directory, mask })
      expect (change, mask, mode, reading.mode_after(mode, is_directory))
        == (change, mask, mode, after)
    }
  }

  is_masked = change[0] is '+' | '-' | '=' and not change.bytes.any(byte => byte.is_digit())
  expect reading.held_back == if is_masked { mask } else { 0 }
  expect reading.deeds.all(deed => (deed.bits & reading.cleared_on_files) == 0)
  expect reading.says_nothing_changes == reading.deeds.is_empty()
  expect reading.defines_conditional == reading.deeds.any(deed => deed.is_conditional)
}

// All that can follow an operator, apart from digits.
fn operands() -> List<Text> {
  var sets: List<Text> = [""]
  for letter in ["r", "w", "x", "X", "s", "t"] { sets.append(sets.map(set => set + letter)) }
  sets + ["u", "g", "o"]
}

test "the words for every action that names classes say what it does" {
  start = each("u", "g", "o", "ug", "uo", "go", "a") + each("+", "-", "=")
  for operand in operands() {
    for mask in [u16(0), 0o022, 0o777] { check_words(start + operand, mask) }
  }
}

test "the words for every action that names no class say what it does, under every mask" {
  sign = each("+", "-", "=")
  for operand in operands() {
    for mask in u16(0)..512 { check_words(sign + operand, mask) }
  }
}

test "the words for every octal change say what it does" {
  start = each("", "0", "+", "-", "=")
  for number in 0..4096 { check_words(start + number.to_radix(8, 4), 0o022) }
}

test "the words hold for modes other than the samples" (action: Action, mask: Mask, mode: Mode) {
  check_words(syntax.spell([action]), mask, [mode])
}

test "a clause with several operators is explained one operator at a time" (
  first: Action,
  rest: List<Action>,
  mask: Mask,
) {
  chain = [first] + rest
  expect explained(syntax.spell(chain), mask)
    == chain.flat_map(action => explained(syntax.spell([action]), mask))
}
