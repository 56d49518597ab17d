// Reads the command line and prints the answer. No other module reaches the outside world.

import cli
import io
import ./translate

// Translates, explains and collapses Unix file modes, without touching any file.
type Command =
  | translate(modes: Words)  // show each mode in octal, listing and symbolic form

// These are AnyText because a mode or a change may begin with a dash.
type Words = List<cli.AnyText> where it.size > 0

Command is cli.Cli

fn answer(command: Command) -> Text {
  match command {
    :translate(words) => words.map(word => translate.all_forms(word.text())).join("")
  }
}

fn main() -> u8 {
  command = cli.read<Command>("filemode") catch e { return cli.report(e) }

  // The whole answer is worked out first, so that a mistake leaves no partial output.
  text = answer(command) catch e { return io.report(2, "filemode: {e}") }
  io.write_stdout(text) catch e { return io.report(3, "filemode: output was lost: {e}") }

  0
}
