fn explained(change: Str, mask: Mask = 0o022) -> List<Text> {
  syntax.parse(change).flat_map(clause => explain(clause, mask))
}

expect explained("u+rwX") == [
  "owner: add read, write and conditional execute",
  "(conditional execute is only for directories, and files that already have an execute bit)",
]

expect explained("go-w+xX") == ["group and others: remove write", "group and others: add execute"]

expect explained("a+rst") == [
  "owner: add read and set-user-ID",
  "group: add read and set-group-ID",
  "others: add read and the sticky bit",
]

expect explained(each("o+s", "u-t", "a+", "+0")) == ["change nothing"]
expect explained("u+o") == ["owner: add the permissions that others now have"]
expect explained("-111") == ["everyone: remove execute"]

test "= says which special bits it clears" {
  expect explained("o=") == ["others: set to no permissions", "clear the sticky bit"]
  expect explained("g=rs") == ["group: set to read and set-group-ID"]
  expect explained("g=u") == [
    "group: set to the permissions that the owner now has",
    "clear set-group-ID, except on a directory",
  ]
  expect explained("01444") == [
    "owner and group: set to read",
    "others: set to read and the sticky bit",
    "clear set-user-ID and set-group-ID, even on a directory",
  ]
}

test "a clause that names no class is explained within the mask" {
  note = "(no class is named, so the creation mask holds back write for group and others)"
  expect explained("+w") == ["owner: add write", note]
  expect explained("+w", 0) == ["everyone: add write"]
  expect explained("+u") == [
    "owner: add the permissions that the owner now has",
    "group and others: add read and execute, as far as the owner now has that",
    note,
  ]
  expect explained("-X", 0o317) == [
    "change nothing",
    "(no class is named, so the creation mask holds back write and execute for owner; execute for group; read, write and execute for others)",
  ]
}

test "an action that's said to change nothing does change nothing" (
  action: Action,
  context: actions.Context,
) {
  if explain_action(action, context.mask)[0] != "change nothing" { return }
  for mode in u16(0)..4096 { expect actions.apply(action, mode, context) == mode }
}
