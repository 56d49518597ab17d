// Reads the command line and prints the answer. No other module reaches the outside world.

import cli
import io
import ./actions { Action, Mask }
import ./collapse
import ./effects { Masks }
import ./entry { Entry }
import ./grammar
import ./listing
import ./modes
import ./preview
import ./report
import ./syntax { Clause }
import ./translate

// Files are only ever read, and no other program is run.
claim never uses files except [files.read]
claim never uses programs

// Translates, explains, collapses and previews Unix file modes, without touching any file.
type Command =
  | translate(modes: Words)  // show each mode in octal, listing and symbolic form
  // say what each clause does, and show modes before and after
  | explain(changes: Words, ExplainOptions)
  | collapse(changes: Words, CollapseOptions)  // write a chain of changes as one expression
  // show what a deployment script's lines of chmod would do
  | preview(script: cli.FileOrDash, PreviewOptions)

data ExplainOptions {
  umask: Umask?,             // the creation mask. Without it, 022 is assumed
  listing: cli.FileOrDash?,  // lines from ls -l, or with a mode and a name
}

data CollapseOptions {
  umask: Umask?,  // the creation mask. Without it, the expression holds under every mask
}

data PreviewOptions {
  umask: Umask?,            // the creation mask at the start. Without it, 022 is assumed
  listing: cli.FileOrDash,  // lines from ls -l, or with a mode and a name
  combined: Bool,           // end each row with one expression for all the changes that reached it
}

// These are AnyText because a mode or a change may begin with a dash.
type Words = List<cli.AnyText> where it.size > 0

type Umask { mask: Mask }

Umask is Shown {
  fn text(self) -> Text { modes.to_short_octal(@mask) }
}

Umask is FromText {
  misfit = "must be an octal mask, from 000 to 777"

  fn read(text: Str) -> Umask? { Umask { mask: try Mask.of(try modes.from_octal(text)) } }
}

Command is cli.Cli
ExplainOptions is cli.Cli { umask as "--umask MASK", listing as "--listing FILE" }
CollapseOptions is cli.Cli { umask as "--umask MASK" }
PreviewOptions is cli.Cli { umask as "--umask MASK", listing as "--listing FILE" }

data Answer { text: Text, exit_code: u8 = 0 }

type OneInput {}

OneInput is Shown {
  fn text(self) -> LogLine { "the script and the listing can't both be -" }
}

spec fn are_valid(changes: [cli.AnyText]) -> Bool {
  every change in changes { grammar.meaning(Text(change)) is not none }
}

// All that the changes on the command line do, in order.
spec fn chain_in(changes: [cli.AnyText]) -> [Action] {
  changes.flat_map(change => grammar.meaning(Text(change)) else [])
}

fn clauses_of(changes: Words) -> List<Clause> {
  claim succeeds == are_valid(changes)
  claim if succeeds { syntax.chain_of(result) == chain_in(changes) }

  var clauses = List<Clause>()
  for change in changes { clauses.append(syntax.parse(change.text())) }

  clauses
}

fn read_input(file: cli.FileOrDash) -> List<u8> { io.reader_or_stdin(file.path()).read_all() }

fn read_listing(file: cli.FileOrDash) -> List<Entry> { listing.parse(read_input(file)) }

fn preview_script(script: cli.FileOrDash, options: PreviewOptions) -> Answer {
  if script.path() is none and options.listing.path() is none { fail OneInput {} }

  script_text = read_input(script)
  entries = read_listing(options.listing)
  shown = preview.preview(script_text, entries, options.umask?.mask, options.combined)
  Answer { text: shown.text, exit_code: if shown.has_unlisted_target { 1 } else { 0 } }
}

fn answer(command: Command) -> Answer {
  // collapse takes any valid changes, and answers with one line that does the same as them all.
  claim if command is :collapse(changes, _) { succeeds == are_valid(changes) }
  claim if command is :collapse(changes, options) and succeeds {
    masks: Masks = if options.umask is some(given) { :only(given.mask) } else { :every_mask }
    result.text.bytes.strip_suffix("\n") is some(line)
      and collapse.does_the_same(line, chain_in(changes), masks)
      and collapse.has_no_useless_clause(line, masks)
  }

  // explain ends with the table for those changes, if it's given a listing.
  claim if command is :explain(changes, options) and options.listing is not none and succeeds {
    mask = if options.umask is some(given) { given.mask } else { 0o022 }
    last read_listing(_) returned entries
      and result.text.bytes.ends_with(report.table_of(entries, chain_in(changes), mask))
  }

  text = match command {
    :translate(words) => words.map(word => translate.all_forms(word.text())).join("")
    :explain(changes, options) => {
      clauses = clauses_of(changes)
      entries = options.listing.map(file => read_listing(file))
      report.report(clauses, options.umask?.mask, entries)
    }
    :collapse(changes, options) => {
      masks = effects.masks_for(options.umask?.mask)
      collapsed = collapse.collapse(syntax.actions_in(clauses_of(changes)), masks)
      collapse.expression(collapsed, masks) + "\n"
    }
    :preview(script, options) => return preview_script(script, options)
  }

  Answer { text }
}

fn main() -> u8 {
  command = cli.read<Command>("filemode") catch e { return cli.report(e) }

  // The whole answer is worked out first, so that a mistake leaves no partial output.
  answered = answer(command) catch e { return io.report(2, "filemode: {e}") }
  io.write_stdout(answered.text) catch e { return io.report(3, "filemode: output was lost: {e}") }

  answered.exit_code
}
