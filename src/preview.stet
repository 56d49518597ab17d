// Follows a script line by line, on the modes of a listing, and reports what each line does.

import printf
import ./actions { Action, Context, Mask }
import ./collapse
import ./effects { Masks }
import ./listing { Entry, Listing }
import ./modes { Mode }
import ./report
import ./script { Chmod, Command }
import ./syntax
import ./tree { Place, Tree }
import ./shell

pub data Preview { text: Text, has_unlisted_target: Bool }

pub data Refusal { number: Int, reason: LogLine }

pub Refusal is Shown {
  fn text(self) -> LogLine { "line {@number} of the script: {@reason}" }
}

// How things stand between two lines. There's a mode for each row of the listing.
data Run { modes: List<Mode>, mask: Mask, folder: Place, has_unlisted_target: Bool = false }

pub fn preview(script_text: [u8], listed: Listing, masks: Masks) -> Preview {
  files = Tree(listed)
  var run = Run {
    modes: listed.entries.map(entry => entry.mode),
    mask: report.mask_in(masks),
    folder: tree.start(),
  }

  var text = report.mask_line(masks) + "\n"

  // As in sh, a carriage return doesn't end a line.
  for at, line in script_text.split('\n').list() {
    notes = run.take_line(line, files, listed.entries) catch problem {
      fail Refusal { number: at + 1, reason: "{problem}" }
    }

    if notes is some(below) {
      text.add("Line {at + 1}: {shown(line.trim_chars(shell.blanks))}\n{below}")
    }
  }

  text.add("\n" + report.mode_table(listed.entries, run.modes))
  Preview { text, has_unlisted_target: run.has_unlisted_target }
}

// Returns what the report has under the line, or none if it leaves the line out.
fn Run.take_line(edit self, line: [u8], files: Tree, entries: [Entry]) -> Text? {
  match script.read_line(line) {
    :ignored => none
    :skipped => "  skipped\n"
    :followed(command) => @follow(command, files, entries)
  }
}

fn Run.follow(edit self, command: Command, files: Tree, entries: [Entry]) -> Text {
  match command {
    :chmod(chmod) => return @change(chmod, files, entries)
    :umask(mask) => @mask = mask
    :cd(target) => @folder = files.enter(@folder, target)
  }

  ""
}

fn Run.change(edit self, chmod: Chmod, files: Tree, entries: [Entry]) -> Text {
  var notes = report.clause_lines(chmod.clauses, @mask).map(line => "  {line}\n").join("")
  var rows = List<Int>()
  for operand in chmod.operands {
    reached = files.reach(@folder, operand, chmod.scope)
    if reached.is_empty() {
      notes.add("  nothing listed for {shown(operand.target.text)}\n")
      @has_unlisted_target = true
    }

    rows.append(reached)
  }

  // The collapsed chain has the same effect, and is far quicker if the chain is long.
  chain = collapse.collapse(syntax.actions_in(chmod.clauses), :only(@mask))

  var distinct = copy rows
  distinct.sort_by_int(row => row)
  distinct.dedup()
  before = distinct.map(row => (row, @modes[row]))
  change_rows(edit @modes, rows, entries, chain, @mask)
  changed = before.count(((row, mode)) => @modes[row] != mode)
  notes + "  " + report.count_line(changed, distinct.size)
}

// Runs `chain` on a row once for each time that it's in `rows`.
fn change_rows(
  edit current: List<Mode>,
  rows: [Int],
  entries: [Entry],
  chain: [Action],
  mask: Mask,
) {
  for row in rows {
    context = Context { is_directory: entries[row].kind is :directory, mask }
    current[row] = actions.apply_all(chain, current[row], context)
  }
}

// A tab is harmless, and is often between a script's words.
fn shown(text: [u8]) -> Text {
  text.split('\t').map(part => printf.replace_control_chars(part.utf8_lossy())).join("\t")
}
