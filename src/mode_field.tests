expect read(each("755", "rwxr-xr-x")) == ModeField { kind: none, mode: 0o755 }

expect read(each("drwxr-sr-x", "drwxr-sr-x+", "drwxr-sr-x.", "drwxr-sr-x@"))
  == ModeField { kind: :directory, mode: 0o2755 }

expect read(each("", "d", "d755", "?rwxr-xr-x", "-rwxr-xr-x++", "érwxr-xr-x")) is none

test "every kind and mode is read" (kind: Kind, mode: Mode) {
  expect read(kind.letter + modes.to_listing(mode)) == ModeField { kind, mode }
}
