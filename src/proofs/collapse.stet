// Why what's proved of a collapsed chain is true of its text too.

part of collapse

// Leaving clauses out of the text leaves a run of actions out of the chain.
proof fn clauses_are_needed(clauses: [[u8]], chain: [Action], masks: Masks, start: Int, end: Int) {
  require grammar.meaning_of_clauses(clauses) == chain, has_nothing_useless(chain, masks)
  require 0 <= start < end <= clauses.size, every clause in clauses { not clause.has(',') }

  spec kept = clauses[..start] + clauses[end..]
  claim not does_the_same(kept.join(","), chain, masks)

  if kept.size > 0 {
    spec before = grammar.meaning_of_clauses(clauses[..start]) else []
    spec dropped = grammar.meaning_of_clauses(clauses[start..end]) else []
    spec after = grammar.meaning_of_clauses(clauses[end..]) else []

    // Each clause has at least one action, so the dropped ones are a run that the chain needs.
    prove chain == before + dropped + after
    prove dropped.size > 0
    prove chain[..before.size] + chain[before.size + dropped.size..] == before + after

    syntax.only_octal_starts_with_a_digit(kept.join(","))
  }
}

proof fn spelling_keeps_the_rules(change: [u8], chain: [Action], masks: Masks) {
  require grammar.meaning_of_clauses(change.parts(',')) == chain, has_nothing_useless(chain, masks)

  claim does_the_same(change, chain, masks) and has_no_useless_clause(change, masks)

  spec clauses = change.parts(',')
  syntax.only_octal_starts_with_a_digit(change)
  prove every start in 0..clauses.size {
    every end in start + 1..clauses.size + 1 {
      not does_the_same((clauses[..start] + clauses[end..]).join(","), chain, masks)
    }
  } by {
    clauses_are_needed(clauses, chain, masks, start, end)
  }
}

// Without its only clause, it wouldn't be a change.
proof fn a_lone_clause_is_needed(change: [u8], masks: Masks) {
  require not change.has(',')

  claim has_no_useless_clause(change, masks)
}

proof fn a_plus_does_nothing(masks: Masks) {
  claim does_the_same("a+", [], masks)

  prove grammar.meaning("a+") == [
    Action.letters(
      actions.Who { owner: true, group: true, others: true },
      :add,
      actions.Letters {},
    ),
  ]
}

proof fn an_octal_mode_does_something(mode: Mode, masks: Masks) {
  claim not are_equivalent(syntax.octal_actions(mode), [], masks)

  spec file = Context { is_directory: false, mask: if masks is :only(given) { given } else { 0 } }
  syntax.octal_sets_the_mode(mode, mode ^ 1, file)
  prove actions.outcome([], mode ^ 1, file) != mode
}
