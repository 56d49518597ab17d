// Why the reader follows the grammar.

part of syntax

// The part of the current clause that hasn't been read.
spec fn up_to_comma(rest: [u8]) -> [u8] { rest[..rest.find_or_end(',')] }

proof fn reading_within_a_clause(rest: [u8], size: Int) {
  require 0 <= size <= up_to_comma(rest).size

  claim up_to_comma(rest[size..]) == up_to_comma(rest)[size..]
}

proof fn run_stops_at_a_comma(rest: [u8], set: AsciiSet) {
  require not set.has(',')

  claim up_to_comma(rest).skip(0, set) == rest.skip(0, set)
}

// The clauses after the one that ends where `rest` begins.
spec fn later_clauses(rest: [u8]) -> [[u8]] {
  if rest.size == 0 { [] } else { rest[1..].parts(',') }
}

proof fn first_clause_splits_off(rest: [u8]) {
  claim rest.parts(',') == [up_to_comma(rest)] + later_clauses(rest[up_to_comma(rest).size..])
}

// `clauses` were read from `texts`, one from each.
spec fn are_read_from(clauses: [Clause], texts: [[u8]]) -> Bool {
  clauses.size == texts.size and every at, clause in clauses {
    clause.text == texts[at]
      and clause.form is :actions(list)
      and grammar.meaning_of_clause(texts[at]) == list
  }
}

proof fn clauses_add_up(clauses: [Clause], texts: [[u8]]) {
  require are_read_from(clauses, texts)

  claim grammar.meaning_of_clauses(texts) == chain_of(clauses)

  if clauses.size > 0 {
    clauses_add_up(clauses[..clauses.size - 1], texts[..texts.size - 1])
  }
}

pub proof fn only_octal_starts_with_a_digit(change: [u8]) {
  claim if change.first() is some('0'..='9') {
    grammar.meaning_of_clauses(change.parts(',')) is none
  } else {
    modes.octal_mode(change) is none
  }
}
