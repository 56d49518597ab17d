// Why the writer follows the grammar.

part of syntax

// The classes that are written in front of `action`.
spec fn named_by(action: Action) -> Who { action.who() else Who {} }

spec fn named_in(clause: [u8]) -> Who {
  grammar.who_in(clause[..clause.skip(0, grammar.class_set)])
}

// `text` is the letters that name `who` at the start of a clause.
spec fn spells_who(text: [u8], who: Who) -> Bool {
  grammar.who_in(text) == who and every letter in text { grammar.class_set.has(letter) }
}

// `text` is the operator of `action`, and what follows that.
spec fn spells_action(text: [u8], action: Action) -> Bool {
  grammar.meaning_of_actions(named_by(action), text) == [action] and not text.has(',')
}

// `text` means `chain`, and its last clause names the classes of the last action.
spec fn spells_chain(text: [u8], chain: [Action]) -> Bool {
  clauses = text.parts(',')
  grammar.meaning_of_clauses(clauses) == chain
    and chain.last() is some(last)
    and named_in(clauses[clauses.size - 1]) == named_by(last)
}

proof fn clauses_join(a: [[u8]], b: [[u8]]) {
  claim if grammar.meaning_of_clauses(a) is some(first)
      and grammar.meaning_of_clauses(b) is some(second) {
    grammar.meaning_of_clauses(a + b) == first + second
  } else {
    grammar.meaning_of_clauses(a + b) is none
  }
}

proof fn action_starts_a_change(named: [u8], piece: [u8], action: Action) {
  require spells_who(named, named_by(action)), spells_action(piece, action)

  claim spells_chain(named + piece, [action])

  skip_is(named + piece, 0, grammar.class_set, named.size)
  parts_one(named + piece, ',')
}

proof fn action_starts_a_clause(
  text: [u8],
  chain: [Action],
  named: [u8],
  piece: [u8],
  action: Action,
) {
  require spells_chain(text, chain)
  require spells_who(named, named_by(action)), spells_action(piece, action)

  claim spells_chain(text + [','] + (named + piece), chain + [action])

  action_starts_a_change(named, piece, action)
  parts_join(text, ',', named + piece)
}

// An operator ends whatever is before it, unless that's digits.
proof fn actions_join(who: Who, a: [u8], first: [Action], b: [u8], second: [Action]) {
  require grammar.meaning_of_actions(who, a) == first, first.last() is not some(:digits(_, _))
  require grammar.meaning_of_actions(who, b) == second
  decreases a.size

  claim grammar.meaning_of_actions(who, a + b) == first + second

  if a.size > 0 and b.size > 0 {
    spec end = 1 + grammar.operand_size(a[1..])
    prove b[0] is '+' | '-' | '='
    prove grammar.operand_size((a + b)[1..]) == end - 1
    actions_join(who, a[end..], first[1..], b, second)
  }
}

proof fn last_part_grows(text: [u8], piece: [u8]) {
  require not piece.has(',')
  decreases text.size

  spec clauses = text.parts(',')
  spec last = clauses.size - 1
  claim (text + piece).parts(',') == clauses[..last] + [clauses[last] + piece]

  spec end = text.find_or_end(',')
  if end < text.size {
    last_part_grows(text[end + 1..], piece)
    parts_join(text[..end], ',', text[end + 1..] + piece)
  }
}

proof fn clause_grows(clause: [u8], list: [Action], piece: [u8], action: Action) {
  require grammar.meaning_of_clause(clause) == list, list.last() is not some(:digits(_, _))
  require named_in(clause) == named_by(action), spells_action(piece, action)

  claim grammar.meaning_of_clause(clause + piece) == list + [action]
  claim named_in(clause + piece) == named_in(clause)

  spec start = clause.skip(0, grammar.class_set)
  actions_join(named_in(clause), clause[start..], list, piece, [action])
}

proof fn action_joins_a_clause(text: [u8], chain: [Action], piece: [u8], action: Action) {
  require spells_chain(text, chain), spells_action(piece, action)
  require action.who() is not none, chain[chain.size - 1].who() == action.who()

  claim spells_chain(text + piece, chain + [action])

  spec clauses = text.parts(',')
  spec earlier = clauses[..clauses.size - 1]
  spec clause = clauses[clauses.size - 1]
  clause_grows(clause, grammar.meaning_of_clause(clause) else [], piece, action)
  last_part_grows(text, piece)
  clauses_join(earlier, [clause + piece])
}
