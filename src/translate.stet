// Shows one mode in each of its forms.

import ./effects
import ./grammar
import ./mode_field
import ./modes { Mode }
import ./syntax

pub data NotAMode { text: Text, reason: Reason }

pub table Reason | message: LogLine {
  unreadable     | "isn't a mode. Write one as 2755, rwxr-sr-x or u=rwx,g=rxs,o=rx"
  relative       | "is a change, whose result depends on the file's mode or the creation mask. Try explain"
}

pub NotAMode is Shown {
  fn text(self) -> LogLine { "{@text} {@reason.message}" }
}

// Returns a line with every form of the mode that `text` gives in any one of them.
pub fn all_forms(text: Str) -> Text {
  mode = read_mode(text)
  "{modes.to_octal(mode)}  {modes.to_listing(mode)}  {syntax.spell(syntax.octal_actions(mode))}\n"
}

fn read_mode(text: Str) -> Mode {
  claim if (modes.octal_mode(text) else modes.from_listing(text)) is some(mode) {
    succeeds and result == mode
  }

  // Anything but a listing is taken just if it's a change that leaves all files with the same mode.
  claim if mode_field.read(text) is none {
    if grammar.meaning(text) is some(chain) {
      if succeeds {
        effects.always_leaves(chain, result)
      } else {
        every mode: Mode { not effects.always_leaves(chain, mode) }
      }
    } else {
      fails
    }
  }

  // The listing form comes first, since -rw-r--r-- is a valid change too.
  if mode_field.read(text) is some(field) { return field.mode }

  clauses = syntax.parse(text) catch _ { fail NotAMode { text, reason: :unreadable } }
  effects.fixed_mode(syntax.actions_in(clauses)) else fail NotAMode { text, reason: :relative }
}
