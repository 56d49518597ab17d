// Shows one mode in each of its forms.

import ./listing
import ./modes { Mode }

pub type NotAMode { text: Text }

pub NotAMode is Shown {
  fn text(self) -> LogLine { "{@text} isn't a mode. Write one as 2755 or rwxr-sr-x" }
}

// Returns a line with every form of the mode that `text` gives in any one of them.
pub fn all_forms(text: Str) -> Text {
  mode = read_mode(text)
  "{modes.to_octal(mode)}  {modes.to_listing(mode)}\n"
}

fn read_mode(text: Str) -> Mode {
  field = listing.read_mode_field(text) else fail NotAMode { text }
  field.mode
}
