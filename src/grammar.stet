// What the text of a change means, written as plainly as it can be. This is never built. It's what
// the reader and the writer in syntax.stet are each proved to follow, so keep it apart from them.
//
//     change  = octal | clause ("," clause)*
//     clause  = [ugoa]* action+
//     action  = [+-=] ([rwxXst]* | [ugo] | octal)

import ./actions { Action, Letters, Operator, Who }
import ./modes { octal_mode }
import ./syntax

pub const class_set = ascii_set("ugoa")
pub const permission_set = ascii_set("rwxXst")

// The actions that a change stands for, or none if it isn't a change.
pub spec fn meaning(change: [u8]) -> [Action]? {
  mode = octal_mode(change) else return meaning_of_clauses(change.parts(','))
  if change.size > 4 { [:digits(:set, mode)] } else { syntax.octal_actions(mode) }
}

pub spec fn meaning_of_clauses(clauses: [[u8]]) -> [Action]? {
  if any clause in clauses { meaning_of_clause(clause) is none } { return none }
  clauses.flat_map(clause => meaning_of_clause(clause) else [])
}

pub spec fn meaning_of_clause(clause: [u8]) -> [Action]? {
  claim if result is some(list) { list.size > 0 }

  start = clause.skip(0, class_set)
  if start == clause.size { return none }
  meaning_of_actions(who_in(clause[..start]), clause[start..])
}

pub spec fn who_in(named: [u8]) -> Who {
  Who {
    owner: named.has('u') or named.has('a'),
    group: named.has('g') or named.has('a'),
    others: named.has('o') or named.has('a'),
  }
}

// `text` is the rest of a clause, from one of its operators.
pub spec fn meaning_of_actions(who: Who, text: [u8]) -> [Action]? {
  decreases text.size

  if text.size == 0 { return [] }
  operator = try operator_for(text[0])
  end = 1 + operand_size(text[1..])
  first = try meaning_of_action(who, operator, text[1..end])
  later = try meaning_of_actions(who, text[end..])
  [first] + later
}

pub spec fn operator_for(sign: u8) -> Operator? {
  match sign {
    '+' => :add
    '-' => :remove
    '=' => :set
    else => none
  }
}

// How much of `text`, which follows an operator, belongs to it. Digits have to end their clause.
pub spec fn operand_size(text: [u8]) -> Int {
  claim 0 <= result <= text.size

  match text.first() {
    some('0'..='9') => text.size
    some('u' | 'g' | 'o') => 1
    else => text.skip(0, permission_set)
  }
}

pub spec fn meaning_of_action(who: Who, operator: Operator, operand: [u8]) -> Action? {
  match operand.first() {
    some('0'..='9') => if who == Who {} { :digits(operator, try octal_mode(operand)) } else { none }
    some('u') => :like(who, operator, :owner)
    some('g') => :like(who, operator, :group)
    some('o') => :like(who, operator, :others)
    else => :letters(who, operator, letters_in(operand))
  }
}

pub spec fn letters_in(operand: [u8]) -> Letters {
  Letters {
    read: operand.has('r'),
    write: operand.has('w'),
    execute: operand.has('x'),
    capital_x: operand.has('X'),
    set_id: operand.has('s'),
    sticky: operand.has('t'),
  }
}
