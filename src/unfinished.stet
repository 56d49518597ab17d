// Keeps track of a command that spans several lines of a script, since each line is read by itself.

import ./script { Command }
import ./shell

pub table Problem | message: LogLine {
  continued       | "it continues a skipped line that ends with \\, | or &&"
  in_subshell     | "can't follow cd or umask while an earlier ( is open"
}

pub Problem is Shown {
  fn text(self) -> LogLine { @message }
}

// What the skipped lines so far have begun, and not ended.
pub type Unfinished { open_parentheses: Size, is_continued: Bool }

pub fn Unfinished.new() -> Unfinished { Unfinished { open_parentheses: 0, is_continued: false } }

// A skipped line isn't split into words, so what's in its quotes and its comment counts too.
pub fn Unfinished.add_skipped(edit self, line: [u8]) {
  for byte in line {
    if byte == '(' { @open_parentheses += 1 }
    if byte == ')' and @open_parentheses > 0 { @open_parentheses -= 1 }
  }

  trimmed = line.trim_chars(shell.blanks)
  @is_continued = [`\`, "|", "&&"].any(ending => trimmed.ends_with(ending))
}

// Fails if sh may not run the command that comes next, or may forget it when a subshell ends.
pub fn Unfinished.check(self, command: Command) {
  if @is_continued { fail Problem.continued }
  if @open_parentheses > 0 and command is :cd(_) | :umask(_) { fail Problem.in_subshell }
}
