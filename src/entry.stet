// One listed file, and how its kind is worked out if its line doesn't give one.

import ./mode_field { Kind }
import ./modes { Mode }

// The name has any heading's folder in front. It's kept as bytes, since different names that aren't
// UTF-8 can be shown as the same text.
pub data Entry {
  name: List<u8>,
  link_path: List<u8>? = none,  // A link's name without its ` -> target`, if it has that.
  kind: Kind,
  is_kind_given: Bool,
  mode: Mode,
}

pub fn Entry.path(self) -> [u8] {
  if @link_path is some(path) { path } else { @name }
}

pub fn Entry.given_kind(self) -> Kind? {
  if @is_kind_given { @kind } else { none }
}

pub fn Entry.shown_name(self) -> Text {
  // It's the whole name, and not the path, so a link's target is shown too.
  claim result == @name.utf8_lossy()

  @name.utf8_lossy()
}

// Whether `name` is that of something in `folder`, any number of levels down.
spec fn is_under(name: [u8], folder: [u8]) -> Bool { name.starts_with(folder + "/") }

// Settles the kind of each entry whose line doesn't give one.
pub fn settle_kinds(edit entries: List<Entry>) {
  claim entries.size == (old entries).size
  claim every at, listed in old entries {
    entries[at] == Entry { ..listed, kind: entries[at].kind }
  }

  // A line that says its kind is never taken for another kind.
  claim every at, listed in old entries {
    if listed.is_kind_given { entries[at].kind == listed.kind }
  }

  // Any other is a directory if the listing shows that it's one, and otherwise a regular file.
  claim every at, listed in old entries {
    if not listed.is_kind_given {
      has_contents = any other in old entries { is_under(other.name, listed.name) }
      entries[at].kind
        == if has_contents or listed.name.ends_with("/") { :directory } else { :file }
    }
  }

  // Sorting is the slow part, and a listing from `ls` doesn't need it.
  if entries.all(entry => entry.is_kind_given) { return }

  var names = entries.map(entry => entry.name[..])
  names.sort()

  kinds = entries.map(entry => entry.given_kind() else kind_by_name(entry.name, names))
  prove every entry in entries {
    (any name in names { is_under(name, entry.name) })
      == any other in entries { is_under(other.name, entry.name) }
  }

  for at, kind in kinds { entries[at].kind = kind }
}

fn kind_by_name(name: [u8], sorted_names: [[u8]]) -> Kind {
  proved require sorted_names.is_sorted()

  if name.ends_with("/") or any_starts_with(sorted_names, concat([name, "/"])) {
    :directory
  } else {
    :file
  }
}

// If any name starts with `prefix`, so does the first that doesn't sort before it.
fn any_starts_with(names: [[u8]], prefix: [u8]) -> Bool {
  proved require names.is_sorted()
  claim result == any name in names { name.starts_with(prefix) }

  at = names.partition_point(name => name < prefix)
  names.get(at) is some(first) and first.starts_with(prefix)
}
