// Reads a change as chmod takes it, and writes actions back in that form.

part proofs/reading, proofs/spelling

import scan { Scanner }
import ./actions { Action, Context, Letters, Operator, Who }
import ./grammar
import ./modes { Class, Mode }

// What stands between two commas, with the text that it was read from.
pub data Clause { text: Text, form: Form }

pub type Form =
  | octal(Mode)  // Up to four digits, which can only be a whole change.
  | actions(List<Action>)

// `rest` is the end of the change, from where the mistake is.
pub data BadChange { change: Text, rest: Text, problem: Problem }

pub table Problem  | message: LogLine {
  no_operator      | "expected u, g, o or a, and then +, - or ="
  bad_letter       | "after +, - or = come letters from rwxXst, or just one of u, g and o"
  bad_octal        | "an octal mode has digits from 0 to 7, and is at most 7777"
  octal_in_list    | "an octal mode can't be joined to other clauses, so give it as a change of its own"
  misplaced_digits | "digits can't follow u, g, o or a, and have to end their clause"
}

pub BadChange is Shown {
  fn text(self) -> LogLine {
    if @rest.is_empty() {
      return "can't read the change {@change} at its end: {@problem.message}"
    }

    "can't read the change {@change} at {@rest}: {@problem.message}"
  }
}

const decimal_digits = ascii_set("0123456789")
const class_letters = ascii_set("ugoa")
const permission_letters = ascii_set("rwxXst")

pub fn Clause.actions(self) -> List<Action> {
  match @form {
    :octal(mode) => octal_actions(mode)
    :actions(list) => list
  }
}

// The actions of all the clauses, in order.
pub spec fn chain_of(clauses: [Clause]) -> [Action] {
  clauses.flat_map(clause => match clause.form {
    :octal(mode) => octal_actions(mode)
    :actions(list) => list
  })
}

pub fn actions_in(clauses: [Clause]) -> List<Action> {
  claim result == chain_of(clauses)

  clauses.flat_map(clause => clause.actions())
}

// What an octal mode of up to four digits does: 2755 is u=rwx,g=rxs,o=rx.
pub fn octal_actions(mode: Mode) -> List<Action> {
  [set_class(:owner, mode), set_class(:group, mode), set_class(:others, mode)]
}

fn set_class(class: Class, mode: Mode) -> Action {
  :letters(Who.only(class), :set, Letters.of_bits(mode & class.bits))
}

// An octal mode replaces all twelve bits, except that a directory keeps its set-ID bits.
pub proof fn octal_sets_the_mode(wanted: Mode, mode: Mode, context: Context) {
  claim actions.outcome(octal_actions(wanted), mode, context)
    == if context.is_directory { wanted | (mode & 0o6000) } else { wanted }
}

// Reads one change, such as u+rwX,go-w or 2755.
pub fn parse(change: Str) -> List<Clause> {
  claim fails == (grammar.meaning(change) is none)
  claim if succeeds { grammar.meaning(change) == chain_of(result) }
  claim if succeeds { result.map(clause => clause.text) == change.bytes.parts(',') }

  proof only_octal_starts_with_a_digit(change)
  var scanner = scan.new(change)
  if starts_with_digit(scanner) { return [read_octal_change(edit scanner)] }

  spec texts = change.bytes.parts(',')
  proof first_clause_splits_off(change)
  prove texts[0] == up_to_comma(change)
  var clauses: List<Clause> = [read_clause(edit scanner)]
  while scanner.eat(",") {
    invariant is_at_clause_end(scanner) and scanner.text.ends_with(scanner.rest)
    invariant clauses.size <= texts.size and texts[clauses.size..] == later_clauses(scanner.rest)
    invariant are_read_from(clauses, texts[..clauses.size])

    proof first_clause_splits_off(scanner.rest)
    prove clauses.size < texts.size and texts[clauses.size] == up_to_comma(scanner.rest)
    clauses.push(read_clause(edit scanner))
  }

  proof clauses_add_up(clauses, texts)
  clauses
}

fn mistake(scanner: Scanner, problem: Problem) -> BadChange {
  BadChange { change: scanner.text, rest: scanner.rest, problem }
}

fn starts_with_digit(scanner: Scanner) -> Bool {
  scanner.peek_byte() is some(byte) and byte.is_digit()
}

fn is_at_clause_end(scanner: Scanner) -> Bool { scanner.peek_byte() is none | some(',') }

fn read_digits(edit scanner: Scanner) -> Mode {
  spec rest = (old scanner).rest.bytes
  spec size = rest.skip(0, decimal_digits)
  claim fails == (modes.octal_mode(rest[..size]) is none)
  claim if succeeds {
    modes.octal_mode(rest[..size]) == result and scanner.rest == rest[size..]
  }

  start = scanner
  modes.from_octal(scanner.eat_while(decimal_digits)) else fail mistake(start, :bad_octal)
}

fn read_octal_change(edit scanner: Scanner) -> Clause {
  proved require scanner.rest == scanner.text
  spec change = (old scanner).text.bytes
  claim fails == (modes.octal_mode(change) is none)
  claim if succeeds {
    result.text == change and grammar.meaning(change) == result.actions() and not change.has(',')
  }

  mode = read_digits(edit scanner)
  if not is_at_clause_end(scanner) { fail mistake(scanner, :bad_octal) }
  if not scanner.is_at_end() { fail mistake(scanner, :octal_in_list) }

  // A fifth digit tells chmod to clear a directory's set-ID bits too.
  form: Form = if scanner.text.size > 4 { :actions([:digits(:set, mode)]) } else { :octal(mode) }
  Clause { text: scanner.text, form }
}

fn read_clause(edit scanner: Scanner) -> Clause {
  proved require scanner.text.ends_with(scanner.rest)
  claim scanner.text == (old scanner).text

  spec rest = (old scanner).rest.bytes
  spec clause = up_to_comma(rest)
  claim fails == (grammar.meaning_of_clause(clause) is none)
  claim if succeeds {
    result.form is :actions(list) and grammar.meaning_of_clause(clause) == list
  }

  claim if succeeds {
    result.text == clause and scanner.rest == rest[clause.size..]
  }

  if starts_with_digit(scanner) { fail mistake(scanner, :octal_in_list) }

  start = scanner.offset()
  named = scanner.eat_while(class_letters)
  who = Who {
    owner: named.has('u') or named.has('a'),
    group: named.has('g') or named.has('a'),
    others: named.has('o') or named.has('a'),
  }

  proof run_stops_at_a_comma(rest, class_letters)
  proof reading_within_a_clause(rest, named.size)
  spec whole = grammar.meaning_of_actions(who, clause[named.size..])
  var list = List<Action>()
  while read_operator(edit scanner) is some(operator) {
    invariant scanner.rest.bytes[up_to_comma(scanner.rest).size..] == rest[clause.size..]
    invariant list.is_empty() == (up_to_comma(scanner.rest).size == clause.size - named.size)
    invariant up_to_comma(scanner.rest).size <= clause.size - named.size
    invariant if grammar.meaning_of_actions(who, up_to_comma(scanner.rest)) is some(later) {
      whole == list + later
    } else {
      whole is none
    }

    list.push(read_action(edit scanner, who, operator))
  }

  if list.is_empty() { fail mistake(scanner, :no_operator) }
  if not is_at_clause_end(scanner) { fail mistake(scanner, :bad_letter) }
  Clause { text: scanner.text_since(start), form: :actions(list) }
}

fn read_operator(edit scanner: Scanner) -> Operator? {
  spec rest = (old scanner).rest.bytes
  claim result == if rest.size > 0 { grammar.operator_for(rest[0]) } else { none }
  claim scanner.rest == if result is none { rest } else { rest[1..] }
  claim if result is not none {
    up_to_comma(rest).size > 0 and up_to_comma(scanner.rest) == up_to_comma(rest)[1..]
  }

  for operator in Operator.all {
    if scanner.eat(operator.sign) { return operator }
  }

  none
}

// Reads what follows an operator.
fn read_action(edit scanner: Scanner, who: Who, operator: Operator) -> Action {
  spec rest = (old scanner).rest.bytes
  spec clause = up_to_comma(rest)
  spec size = grammar.operand_size(clause)
  claim fails == (grammar.meaning_of_action(who, operator, clause[..size]) is none)
  claim if succeeds {
    grammar.meaning_of_action(who, operator, clause[..size]) == result
  }

  claim if succeeds {
    scanner.rest == rest[size..] and up_to_comma(scanner.rest) == clause[size..]
  }

  proof run_stops_at_a_comma(rest, permission_letters)
  proof reading_within_a_clause(rest, size)
  if starts_with_digit(scanner) {
    if not who.is_empty() { fail mistake(scanner, :misplaced_digits) }
    bits = read_digits(edit scanner)
    if not is_at_clause_end(scanner) { fail mistake(scanner, :misplaced_digits) }
    return :digits(operator, bits)
  }

  for at, source in Class.all {
    invariant scanner.rest == rest
    invariant every earlier in Class.all[..at] { not rest.starts_with(earlier.letter) }

    if scanner.eat(source.letter) { return :like(who, operator, source) }
  }

  prove clause.first() is not some('0'..='9' | 'u' | 'g' | 'o')
  given = scanner.eat_while(permission_letters)
  prove given == clause[..size]
  :letters(who, operator, Letters {
    read: given.has('r'),
    write: given.has('w'),
    execute: given.has('x'),
    capital_x: given.has('X'),
    set_id: given.has('s'),
    sticky: given.has('t'),
  })
}

// Writes a chain as one change. Neighbors that name the same classes share a clause.
pub fn spell(chain: [Action]) -> Text {
  claim if chain.is_empty() {
    result == "a+"
  } else {
    grammar.meaning_of_clauses(result.bytes.parts(',')) == chain
  }

  // chmod refuses an empty change, but takes this one, which adds nothing.
  if chain.is_empty() { return "a+" }

  var text = ""
  for at, action in chain {
    invariant if at == 0 { text == "" } else { spells_chain(text, chain[..at]) }

    who = action.who()
    piece = spell_action(action)
    if at > 0 and who is not none and who == chain[at - 1].who() {
      proof action_joins_a_clause(text, chain[..at], piece, action)
    } else {
      named = spell_who(who else Who {})
      proof if at == 0 {
        action_starts_a_change(named, piece, action)
      } else {
        action_starts_a_clause(text, chain[..at], named, piece, action)
      }

      if at > 0 { text.add(",") }
      text.add(named)
    }

    text.add(piece)
  }

  text
}

fn spell_action(action: Action) -> Text {
  claim spells_action(result, action)

  match action {
    :letters(_, operator, letters) => operator.sign + spell_letters(letters)
    :like(_, operator, source) => operator.sign + source.letter
    :digits(operator, bits) => operator.sign + modes.to_short_octal(bits)
  }
}

fn spell_who(who: Who) -> Text {
  claim spells_who(result, who)

  if who.is_everyone() { return "a" }
  Class.all.filter(class => who.has(class)).map(class => class.letter).join("")
}

fn spell_letters(letters: Letters) -> Text {
  claim every letter in result.bytes { grammar.permission_set.has(letter) }
  claim grammar.letters_in(result) == letters

  var text = ""
  if letters.read { text.add("r") }
  if letters.write { text.add("w") }
  if letters.execute { text.add("x") }
  if letters.capital_x { text.add("X") }
  if letters.set_id { text.add("s") }
  if letters.sticky { text.add("t") }
  text
}
