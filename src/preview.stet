// Follows a script line by line, on the modes of a listing, and reports what each line does.

part proofs/preview

import printf
import ./actions { Action, Context, Mask, Step }
import ./collapse
import ./entry { Entry }
import ./grammar
import ./history { History }
import ./modes { Mode }
import ./report
import ./script { Chmod, Command }
import ./shell
import ./syntax { Clause }
import ./tree { Place, Tree }
import ./unfinished { Unfinished }

pub data Preview { text: Text, has_unlisted_target: Bool }

pub data Refusal { number: Int, reason: LogLine }

pub Refusal is Shown {
  fn text(self) -> LogLine { "line {@number} of the script: {@reason}" }
}

// How things stand between two lines. There's a mode for each row of the listing.
data Run {
  modes: List<Mode>,
  history: History?,  // This is only kept for --combined.
  mask: Mask,
  folder: Place,
  unfinished: Unfinished = Unfinished(),
  has_unlisted_target: Bool = false,
}

// The mode that `times` runs of `chain` leave.
spec fn outcome_of_runs(chain: [Action], times: Int, mode: Mode, context: Context) -> Mode {
  if times <= 0 { return mode }
  actions.outcome(chain, outcome_of_runs(chain, times - 1, mode, context), context)
}

// Each row's steps take it from its listed mode to its current one.
spec fn leads_to(rows: [[Step]], entries: [Entry], current: [Mode]) -> Bool {
  rows.size == entries.size and current.size == entries.size and every row, entry in entries {
    current[row] == actions.outcome_of_steps(rows[row], entry.mode, entry.kind is :directory)
  }
}

pub fn preview(
  script_text: [u8],
  listed: [Entry],
  given_mask: Mask?,
  is_combined: Bool,
) -> Preview {
  // The report ends with a table in which a row that no target reached has kept its mode.
  claim if succeeds {
    last report.mode_table(entries, finals, _) returned shown_table
      and entries == listed
      and finals.size == entries.size
      and result.text.bytes.ends_with(shown_table)
      and every row, entry in entries {
        finals[row] == entry.mode or any Tree.reach(_, _, _, _) returned rows { rows.has(row) }
      }
  }

  // Only --combined adds expressions to that table. Under the first line's mask, each takes its row
  // from the one mode to the other.
  claim if succeeds {
    last report.mode_table(entries, finals, expressions) returned _
      and expressions.size == (if is_combined { entries.size } else { 0 })
      and every row, expression in expressions {
        context = Context {
          is_directory: entries[row].kind is :directory,
          mask: report.starting_mask(given_mask),
        }

        if expression is some(change) {
          grammar.meaning(change) is some(meant)
            and actions.outcome(meant, entries[row].mode, context) == finals[row]
        }
      }
  }

  // They're all that the history gave for that mask.
  claim if succeeds and is_combined {
    last History.expressions(_, mask) returned found
      and mask == report.starting_mask(given_mask)
      and last report.mode_table(_, _, expressions) returned _
      and expressions == found
  }

  tree = Tree(listed)
  var run = Run {
    modes: listed.map(entry => entry.mode),
    history: if is_combined { History(listed.size) } else { none },
    mask: report.starting_mask(given_mask),
    folder: Place.start(),
  }

  var text = report.mask_line(given_mask) + "\n"

  // As in sh, a carriage return doesn't end a line.
  for at, line in script_text.split('\n').list() {
    invariant every row, entry in listed {
      run.modes[row] == entry.mode or any Tree.reach(_, _, _, _) returned rows { rows.has(row) }
    }

    invariant (run.history is not none) == is_combined
    invariant if run.history is some(kept) { leads_to(kept.rows(), listed, run.modes) }

    notes = run.take_line(line, tree) catch problem {
      fail Refusal { number: at + 1, reason: "{problem}" }
    }

    if notes is some(below) {
      text.add("Line {at + 1}: {shown(line.trim_chars(shell.blanks))}\n{below}")
    }
  }

  expressions = run.history.map(kept => kept.expressions(report.starting_mask(given_mask))) else []
  text.add("\n" + report.mode_table(listed, run.modes, expressions))
  Preview { text, has_unlisted_target: run.has_unlisted_target }
}

// Returns what the report has under the line, or none if it leaves the line out.
fn Run.take_line(edit self, line: [u8], tree: Tree) -> Text? {
  match script.read_line(line) {
    :ignored => none
    :skipped => {
      @unfinished.add_skipped(line)
      "  skipped\n"
    }
    :followed(command) => {
      @unfinished.check(command)
      @follow(command, tree)
    }
  }
}

fn Run.follow(edit self, command: Command, tree: Tree) -> Text {
  match command {
    :chmod(chmod) => return @change(chmod, tree)
    :umask(mask) => @mask = mask
    :cd(target) => @folder = tree.enter(@folder, target)
  }

  ""
}

fn Run.change(edit self, chmod: Chmod, tree: Tree) -> Text {
  require @modes.size == tree.entries.size
  claim @modes.size == tree.entries.size and @mask == old @mask and @folder == old @folder

  // Each target is looked for once, from the current folder.
  claim before Tree.reach(_, folder, operand, scope) {
    folder == old @folder
      and scope == chmod.scope
      and chmod.operands.get(Tree.reach.calls.size) == operand
  }

  claim if succeeds { Tree.reach.calls.size == chmod.operands.size }

  // A row is changed once for each time that it's reached, under the mask that's in force.
  claim if succeeds {
    every row, entry in tree.entries {
      times = Tree.reach.calls.flat_map(call => call.result else []).count(each => each == row)
      context = Context { is_directory: entry.kind is :directory, mask: @mask }
      @modes[row]
        == outcome_of_runs(syntax.chain_of(chmod.clauses), times, (old @modes)[row], context)
    }
  }

  // It's remembered as many times, with that mask.
  claim (@history is none) == (old @history is none)
  claim if succeeds and old @history is some(earlier) and @history is some(kept) {
    steps = syntax.chain_of(chmod.clauses).map(action => Step { action, mask: @mask })
    kept.rows().size == earlier.rows().size and every row, before in earlier.rows() {
      times = Tree.reach.calls.flat_map(call => call.result else []).count(each => each == row)
      kept.rows()[row] == before + history.repeated(steps, times)
    }
  }

  claim if succeeds and old @history is some(earlier) and @history is some(kept) {
    if leads_to(earlier.rows(), tree.entries, old @modes) {
      leads_to(kept.rows(), tree.entries, @modes)
    }
  }

  // So a row that isn't reached keeps its mode.
  claim every row in 0..tree.entries.size {
    @modes[row] == (old @modes)[row] or any Tree.reach(_, _, _, _) returned rows { rows.has(row) }
  }

  found = find_rows(chmod, tree, @folder)
  if not found.unlisted.is_empty() { @has_unlisted_target = true }
  if edit @history is some(kept) { kept.record(found.rows, steps_in(chmod.clauses, @mask)) }

  count = change_rows(edit @modes, found.rows, tree.entries, chmod.clauses, @mask)
  proof if old @history is some(earlier) and leads_to(earlier.rows(), tree.entries, old @modes) {
    history_keeps_up(old self, self, tree.entries, found.rows, syntax.chain_of(chmod.clauses))
  }

  change_notes(chmod.clauses, @mask, found.unlisted, count)
}

// A row is in `rows` once for each time that it was reached. `unlisted` has the text of each target
// that reached none.
data Found { rows: List<Int> = [], unlisted: List<List<u8>> = [] }

fn find_rows(chmod: Chmod, tree: Tree, folder: Place) -> Found {
  var found = Found {}
  for operand in chmod.operands {
    invariant found.rows == Tree.reach.calls.flat_map(call => call.result else [])

    reached = tree.reach(folder, operand, chmod.scope)
    if reached.is_empty() { found.unlisted.push(operand.target.text) }
    found.rows.append(reached)
  }

  found
}

fn steps_in(clauses: [Clause], mask: Mask) -> List<Step> {
  syntax.actions_in(clauses).map(action => Step { action, mask })
}

data Count { changed: Int, reached: Int }

// Changes a row once for each time that it's in `rows`.
fn change_rows(
  edit current: List<Mode>,
  rows: [Int],
  entries: [Entry],
  clauses: [Clause],
  mask: Mask,
) -> Count {
  require current.size == entries.size
  claim current.size == entries.size
  claim every row, entry in entries {
    context = Context { is_directory: entry.kind is :directory, mask }
    current[row] == outcome_of_runs(
      syntax.chain_of(clauses),
      rows.count(each => each == row),
      (old current)[row],
      context,
    )
  }

  // Each row is counted once.
  tested claim result.reached == range_list(0, entries.size).count(row => rows.has(row))
  tested claim result.changed
    == range_list(0, entries.size).count(row => current[row] != (old current)[row])

  // The collapsed chain has the same effect, and is far quicker if the chain is long.
  chain = collapse.collapse(syntax.actions_in(clauses), :only(mask))

  var distinct = copy rows
  distinct.sort_by_int(row => row)
  distinct.dedup()
  before = distinct.map(row => (row, current[row]))
  for row in rows {
    invariant current.size == entries.size

    context = Context { is_directory: entries[row].kind is :directory, mask }
    current[row] = actions.apply_all(chain, current[row], context)
  }

  Count { changed: before.count(((row, mode)) => current[row] != mode), reached: distinct.size }
}

// What the report has under a line of chmod or find.
fn change_notes(clauses: [Clause], mask: Mask, unlisted: [List<u8>], count: Count) -> Text {
  var notes = report.clause_lines(clauses, mask).map(line => "  {line}\n").join("")
  for target in unlisted { notes.add("  nothing listed for {shown(target)}\n") }

  notes + "  " + report.count_line(count.changed, count.reached)
}

// A tab is harmless, and is often between a script's words.
fn shown(text: [u8]) -> Text {
  text.split('\t').map(part => printf.replace_control_chars(part.utf8_lossy())).join("\t")
}
