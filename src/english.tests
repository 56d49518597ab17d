// Does what an explanation says, going by its words alone. It shares no code with the program, so
// that a slip in either one shows as a different mode. It panics at any words that it doesn't know.

// What the lines for one operator say. They happen at once, so each looks at the mode from before.
pub data Reading {
  deeds: List<Deed> = [],
  cleared_on_files: u16 = 0,
  cleared_on_directories: u16 = 0,
  held_back: u16 = 0,
  says_nothing_changes: Bool = false,
  defines_conditional: Bool = false,
}

pub type Verb = add | remove | set

// `shift` is where the class's read, write and execute are, and `copied` has some of 4, 2 and 1.
pub data Deed {
  shift: Int,
  verb: Verb,
  bits: u16 = 0,
  is_conditional: Bool = false,
  copied: u16 = 0,
  source_shift: Int = 0,
}

const conditional_note =
  "(conditional execute is only for directories, and files that already have an execute bit)"

pub fn read_lines(lines: [Text]) -> Reading {
  var reading = Reading {}
  for line in lines {
    if line == "change nothing" {
      reading.says_nothing_changes = true
    } else if line == conditional_note {
      reading.defines_conditional = true
    } else if line.strip_prefix("(no class is named, so the creation mask holds back ")
        is some(rest) {
      reading.held_back = read_mask(rest.trim_suffix(")"))
    } else if line.strip_prefix("clear ") is some(rest) {
      names = rest.trim_suffix(", except on a directory").trim_suffix(", even on a directory")
      for name in items(names) {
        reading.cleared_on_files |= special_bit(name)
        if not rest.ends_with(", except on a directory") {
          reading.cleared_on_directories |= special_bit(name)
        }
      }
    } else {
      (classes, some(deed)) = line.cut_text(": ") else panic("unknown line: {line}")
      for shift in shifts(classes) { reading.deeds.push(read_deed(deed, shift)) }
    }
  }

  reading
}

pub fn Reading.mode_after(self, before: u16, is_directory: Bool) -> u16 {
  var mode = before & ~(if is_directory { @cleared_on_directories } else { @cleared_on_files })
  for deed in @deeds {
    var bits = deed.bits | (((before >> deed.source_shift) & deed.copied) << deed.shift)
    if deed.is_conditional and (is_directory or (before & 0o111) != 0) {
      bits |= u16(1) << deed.shift
    }

    mode = match deed.verb {
      :add => mode | bits
      :remove => mode & ~bits
      :set => (mode & ~(u16(7) << deed.shift)) | bits
    }
  }

  mode
}

fn read_deed(words: Str, shift: Int) -> Deed {
  if words == "set to no permissions" { return Deed { shift, verb: :set } }
  if words.strip_prefix("set to ") is some(what) { return read_permissions(what, shift, :set) }
  if words.strip_prefix("add ") is some(what) { return read_permissions(what, shift, :add) }
  read_permissions(
    words.strip_prefix("remove ") else panic("unknown deed: {words}"),
    shift,
    :remove,
  )
}

fn read_permissions(words: Str, shift: Int, verb: Verb) -> Deed {
  var deed = Deed { shift, verb }
  if words.strip_prefix("the permissions that ") is some(holder) {
    deed.copied = 7
    deed.source_shift = holder_shift(holder)
  } else if words.cut_text(", as far as ") is (names, some(holder)) {
    for name in items(names) { deed.copied |= permission(name, 0) }
    deed.source_shift = holder_shift(holder.trim_suffix(" that"))
  } else {
    for name in items(words) {
      if name == "conditional execute" {
        deed.is_conditional = true
      } else {
        deed.bits |= permission(name, shift)
      }
    }
  }

  deed
}

// Reads "write for group; read and write for others".
fn read_mask(words: Str) -> u16 {
  var mask = u16(0)
  for phrase in words.split_text("; ") {
    (names, some(classes)) = phrase.cut_text(" for ") else panic("unknown mask: {words}")
    for shift in shifts(classes) {
      for name in items(names) { mask |= permission(name, shift) }
    }
  }

  mask
}

fn items(words: Str) -> List<Text> {
  words.replace(" and ", ", ").split_text(", ").map(item => "{item}")
}

fn shifts(classes: Str) -> List<Int> {
  if classes == "everyone" { return [6, 3, 0] }

  items(classes).map(class => match class {
    "owner" => 6
    "group" => 3
    "others" => 0
    else => panic("unknown class: {class}")
  })
}

fn holder_shift(holder: Str) -> Int {
  match holder {
    "the owner now has" => 6
    "the group now has" => 3
    "others now have" => 0
    else => panic("unknown holder: {holder}")
  }
}

// A special bit may only be named for the class that it belongs to.
fn permission(name: Str, shift: Int) -> u16 {
  match (name, shift) {
    ("read", _) => u16(4) << shift
    ("write", _) => u16(2) << shift
    ("execute", _) => u16(1) << shift
    ("set-user-ID", 6) | ("set-group-ID", 3) | ("the sticky bit", 0) => special_bit(name)
    else => panic("unknown permission: {name}")
  }
}

fn special_bit(name: Str) -> u16 {
  match name {
    "set-user-ID" => 0o4000
    "set-group-ID" => 0o2000
    "the sticky bit" => 0o1000
    else => panic("unknown special bit: {name}")
  }
}
