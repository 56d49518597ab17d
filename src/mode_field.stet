// Reads the first word of a line in a listing, which gives a file's mode and may give its kind.

import ./modes { Mode }

// The letter is the one that `ls -l` puts in front of a mode.
pub table Kind     | letter: Str {
  file             | "-"
  directory        | "d"
  link             | "l"
  block_device     | "b"
  character_device | "c"
  pipe             | "p"
  socket           | "s"
}

// A mode as a listing gives it. The octal form and the nine letters alone don't say the kind.
pub data ModeField { kind: Kind?, mode: Mode }

// Reads 0755, rwxr-xr-x or drwxr-xr-x. The last may end with one of the marks that `ls` adds for an
// access list, a security context or extended attributes.
pub fn read(text: Str) -> ModeField? {
  if (modes.from_octal(text) else modes.from_listing(text)) is some(mode) {
    return ModeField { kind: none, mode }
  }

  kind = try Kind.all.first_where(kind => text.starts_with(kind.letter))
  rest = text.trim_prefix(kind.letter)
  letters = rest.strip_suffix("+") else rest.strip_suffix(".") else rest.strip_suffix("@") else rest
  ModeField { kind, mode: try modes.from_listing(letters) }
}
