// Reads a deployment script, a line at a time.

import system
import unicode
import ./actions { Mask }
import ./modes
import ./shell { Stop, Word }
import ./syntax { BadChange, Clause }
import ./targets { Target }

pub type Line = ignored | skipped | followed(Command)

pub type Command = chmod(Chmod) | umask(Mask) | cd(Target)

// A line of chmod, or of find that runs it.
pub data Chmod { clauses: List<Clause>, scope: Scope, operands: List<Operand> }

// What's reached, of the files that a target matches and all that's under them.
pub type Scope = only_matches | everything | regular_files | directories

pub data Operand { target: Target, position: Position }

// Where a word stands decides whether it can be taken for an option.
pub type Position = in_chmod | after_dashes | in_find

pub type Problem =
  | shell(Stop)
  | change(BadChange)
  | option(Text)
  | form(Form)
  | not_followed
  | folder_stack

// The lines that are followed.
pub table Form | usage: LogLine {
  chmod        | "chmod [-R] [--] CHANGE TARGET..."
  find         | "find TARGET... -type f -exec chmod CHANGE \{} +, where f may be d and + may be \\;"
  umask        | "umask and an octal mask, from 000 to 777"
  cd           | "cd and one folder, with no option and no *"
}

// A line that has one of these words is followed or refused, never skipped. If it has several, the
// highest in this table decides the reason for a refusal.
table GuardedWord | has_a_form: Bool {
  chmod           | true
  umask           | true
  cd              | true
  pushd           | false
  popd            | false
}

pub Problem is Shown {
  fn text(self) -> LogLine {
    match self {
      :shell(stop) => {
        rest = system.unquoted_line(stop.rest.utf8_lossy())
        match stop.problem {
          :special(byte) =>
            "sh treats {system.unquoted_line([byte].utf8_lossy())} specially, at {rest}"
          :open_quote => "a quote isn't closed, at {rest}"
          :braces => "sh may expand the braces, at {rest}"
        }
      }
      :change(bad) => "{bad}"
      :option(word) => "can't follow the option {word}"
      :form(form) => "expected {form.usage}"
      :not_followed => "it has chmod, umask or cd, but not in a form that can be followed"
      :folder_stack => "can't follow pushd or popd. Use cd"
    }
  }
}

pub fn Position.takes_for_option(self, word: [u8]) -> Bool {
  has_dash = word.starts_with("-") and word != "-"
  match self {
    :in_chmod => has_dash
    :after_dashes => false
    :in_find => has_dash or word == "!" or word == "("
  }
}

// Whether `word` is somewhere in the line, with nothing beside it but ASCII signs and blanks.
spec fn stands_alone(word: [u8], line: [u8]) -> Bool {
  any at in 0..line.size {
    line[at..].starts_with(word)
      and (at == 0 or is_sign(line[at - 1]))
      and (at + word.size == line.size or is_sign(line[at + word.size]))
  }
}

spec fn is_sign(byte: u8) -> Bool {
  byte < 0x80 and byte is not '0'..='9' | 'A'..='Z' | 'a'..='z'
}

pub fn read_line(line: [u8]) -> Line {
  // A line with chmod, umask, cd, pushd or popd is followed or refused, never skipped.
  claim if succeeds and result is :skipped {
    not stands_alone("chmod", line)
      and not stands_alone("umask", line)
      and not stands_alone("cd", line)
      and not stands_alone("pushd", line)
      and not stands_alone("popd", line)
  }

  // Nor is it ignored, since only blank lines and comment lines are.
  spec start = line.skip(0, ascii_set(" \t"))
  claim (succeeds and result is :ignored) == (start == line.size or line[start] == '#')

  if shell.has_no_words(line) { return :ignored }
  if read_command(line) is some(command) { return :followed(command) }

  guarded = GuardedWord.all.first_where(word => has_word(line, word.name)) else return :skipped
  fail if guarded.has_a_form { Problem.not_followed } else { Problem.folder_stack }
}

// Returns none if the line doesn't begin as one that's followed.
fn read_command(line: [u8]) -> Command? {
  split = shell.split(line)
  has_sudo = split.words.first() is some(first) and first.text == "sudo"
  words = if has_sudo { split.words[1..] } else { split.words[..] }
  form = try Form.from_name(try (try words.first()).text.utf8())
  if has_sudo and form is :umask | :cd { fail Problem.not_followed }
  if form is :find and not find_needs_reading(line, words) { return none }

  var arguments = copy words[1..]
  if split.stop is some(stop) {
    if form is not :find or not is_closing_semicolon(stop.rest) { fail Problem.shell(stop) }
    arguments.push(Word { text: [';'] })
  }

  match form {
    :chmod => :chmod(read_chmod(arguments))
    :find => :chmod(read_find(arguments))
    :umask => :umask(read_mask(arguments) else fail Problem.form(:umask))
    :cd => :cd(read_folder(arguments) else fail Problem.form(:cd))
  }
}

// Most lines of find have nothing to do with modes, and are skipped. It takes two tests to tell.
// The words end at anything that sh treats specially, and the line's text misses a chmod that's
// written with quotes in it, as ch'mod' is.
fn find_needs_reading(line: [u8], words: [Word]) -> Bool {
  GuardedWord.all.any(guarded => guarded.has_a_form and has_word(line, guarded.name))
    or words.any(word => word.text == "chmod")
}

// Whether `rest` is find's `\;` and at most a comment. A # only begins a comment after a blank, so
// to sh, `\;#` is one word that isn't a semicolon.
fn is_closing_semicolon(rest: [u8]) -> Bool {
  rest.strip_prefix(`\;`) is some(after)
    and shell.has_no_words(after)
    and not after.starts_with("#")
}

fn read_chmod(arguments: [Word]) -> Chmod {
  var clauses: List<Clause>? = none, operands = List<Operand>()
  var scope = Scope.only_matches, position = Position.in_chmod
  for word in arguments {
    if position is :in_chmod and word.text == "--" {
      position = :after_dashes
    } else if position is :in_chmod and word.text == "-R" {
      scope = :everything
    } else if clauses is none {
      clauses = read_change(word.text.utf8_lossy(), position)
    } else {
      operands.push(read_operand(word, position))
    }
  }

  if operands.is_empty() { fail Problem.form(:chmod) }
  Chmod { clauses: clauses else fail Problem.form(:chmod), scope, operands }
}

fn read_find(arguments: [Word]) -> Chmod {
  target_count = arguments.find_where(word => word.text == "-type") else fail Problem.form(:find)
  if target_count == 0 { fail Problem.form(:find) }

  rest = arguments[target_count..].map(word => word.text.utf8_lossy())
  ["-type", letter, "-exec", "chmod", change, `{}`, "+" | ";"] =
    rest[..] else fail Problem.form(:find)
  scope: Scope = match letter {
    "f" => :regular_files
    "d" => :directories
    else => fail Problem.form(:find)
  }

  operands = arguments[..target_count].map(word => read_operand(word, :in_find))
  Chmod { clauses: read_change(change, :in_chmod), scope, operands }
}

// chmod takes -w for a change, but --w and -v for options.
fn read_change(text: Str, position: Position) -> List<Clause> {
  if position.takes_for_option(text) and not change_signs.has(text[1]) { fail Problem.option(text) }
  syntax.parse(text) catch bad { fail Problem.change(bad) }
}

// What chmod lets follow the dash that a change begins with.
const change_signs = ascii_set("rwxXstugoa,+=01234567")

fn read_operand(word: Word, position: Position) -> Operand {
  if position.takes_for_option(word.text) { fail Problem.option(word.text.utf8_lossy()) }
  Operand { target: Target(word), position }
}

fn read_mask(arguments: [Word]) -> Mask? {
  [word] = arguments else return none
  Mask.of(try modes.from_octal(try word.text.utf8()))
}

fn read_folder(arguments: [Word]) -> Target? {
  [word] = arguments else return none
  if word.text.starts_with("-") or not word.stars.is_empty() { none } else { Target(word) }
}

// Whether `word` is in the line, with no letter or digit beside it.
fn has_word(line: [u8], word: [u8]) -> Bool {
  claim if stands_alone(word, line) { result }

  for at in 0..line.size {
    if line[at..].starts_with(word)
        and not ends_with_letter_or_digit(line[..at])
        and not starts_with_letter_or_digit(line[at + word.size..]) {
      return true
    }
  }

  false
}

fn starts_with_letter_or_digit(text: [u8]) -> Bool {
  first = text.first() else return false
  if first < 0x80 { return first.is_letter() or first.is_digit() }
  text.decode_char(0) is some((char, _)) and is_letter_or_digit(char)
}

fn ends_with_letter_or_digit(text: [u8]) -> Bool {
  last = text.last() else return false
  if last < 0x80 { return last.is_letter() or last.is_digit() }
  [2, 3, 4].any(size => {
    text.decode_char(text.size - size) is some((char, used))
      and used == size
      and is_letter_or_digit(char)
  })
}

fn is_letter_or_digit(char: Char) -> Bool { unicode.is_letter(char) or unicode.is_digit(char) }
