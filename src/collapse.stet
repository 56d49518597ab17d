// Collapses a chain of actions into a shorter one that has the same effect.

part proofs/collapse

import ./actions { Action, Context }
import ./effects { Masks, are_equivalent, have_same_effect }
import ./grammar
import ./modes { Mode }
import ./rewrites
import ./syntax

// Leaving out any action, or any run of neighbors, would change the effect. It's runs that count,
// because a clause can hold several actions, and some are only useless together.
pub spec fn has_nothing_useless(chain: [Action], masks: Masks) -> Bool {
  every start in 0..chain.size {
    every end in start + 1..chain.size + 1 {
      not are_equivalent(chain[..start] + chain[end..], chain, masks)
    }
  }
}

// `change` is the text of a valid change, and has the effect of `chain`.
pub spec fn does_the_same(change: [u8], chain: [Action], masks: Masks) -> Bool {
  grammar.meaning(change) is some(meant) and are_equivalent(meant, chain, masks)
}

// Deleting any clause from the text, or any run of neighbors, would change what it does.
pub spec fn has_no_useless_clause(change: [u8], masks: Masks) -> Bool {
  clauses = change.parts(',')
  whole = grammar.meaning(change) else []
  every start in 0..clauses.size {
    every end in start + 1..clauses.size + 1 {
      not does_the_same((clauses[..start] + clauses[end..]).join(","), whole, masks)
    }
  }
}

// Writes a collapsed chain as one change for chmod. That's an octal mode, if one does the same.
pub fn expression(collapsed: [Action], masks: Masks) -> Text {
  proved require has_nothing_useless(collapsed, masks)
  claim does_the_same(result, collapsed, masks)
  claim has_no_useless_clause(result, masks)

  // chmod has no empty change, so a chain that does nothing still gets one clause.
  claim if are_equivalent([], collapsed, masks) { result == "a+" }

  prove if collapsed.size > 0 {
    not are_equivalent(collapsed[..0] + collapsed[collapsed.size..], collapsed, masks)
  }

  if as_octal(collapsed, masks) is some(mode) {
    digits = modes.to_short_octal(mode)
    proof a_lone_clause_is_needed(digits, masks)
    proof an_octal_mode_does_something(mode, masks)
    return digits
  }

  text = syntax.spell(collapsed)
  proof if collapsed.is_empty() {
    a_plus_does_nothing(masks)
  } else {
    spelling_keeps_the_rules(text, collapsed, masks)
  }

  text
}

fn as_octal(chain: [Action], masks: Masks) -> Mode? {
  claim if result is some(mode) { are_equivalent(syntax.octal_actions(mode), chain, masks) }

  mask = if masks is :only(given) { given } else { 0 }
  mode = actions.apply_all(chain, 0, Context { is_directory: false, mask })
  if have_same_effect(syntax.octal_actions(mode), chain, masks) { mode } else { none }
}

pub fn collapse(chain: [Action], masks: Masks) -> List<Action> {
  claim are_equivalent(result, chain, masks)
  claim has_nothing_useless(result, masks)
  claim result.size <= chain.size
  claim terminates

  // The search is cubic in the length of what it's given. Taking one action at a time keeps that
  // short, however long the chain is.
  var kept = List<Action>()
  for at, action in chain {
    invariant are_equivalent(kept, chain[..at], masks)

    // An action that adds nothing needs no search, and it's the one to go, not an earlier twin.
    longer = (copy kept) + [action]
    if not have_same_effect(longer, kept, masks) { kept = drop_useless(longer, masks) }
  }

  while tidied(kept, masks) is some(tidier) {
    decreases (kept.size, letter_count(kept))

    kept = drop_useless(tidier, masks)
  }

  kept
}

fn drop_useless(chain: [Action], masks: Masks) -> List<Action> {
  claim are_equivalent(result, chain, masks)
  claim has_nothing_useless(result, masks)
  claim result.size < chain.size or result == chain

  var kept = copy chain
  while without_a_useless_run(kept, masks) is some(shorter) {
    decreases kept.size

    kept = shorter
  }

  kept
}

fn without_a_useless_run(chain: [Action], masks: Masks) -> List<Action>? {
  claim if result is some(shorter) {
    are_equivalent(shorter, chain, masks) and shorter.size < chain.size
  }

  claim if result is none { has_nothing_useless(chain, masks) }

  for start in 0..chain.size {
    for end in start + 1..chain.size + 1 {
      shorter = chain[..start] + chain[end..]
      if have_same_effect(shorter, chain, masks) { return shorter }
    }
  }

  none
}

spec fn letter_count(chain: [Action]) -> Int { chain.sum(action => rewrites.letter_count(action)) }

// Returns `chain` with two actions merged or a letter left out, if that can be done. The rewrites
// are only proposals, and each is checked here.
fn tidied(chain: [Action], masks: Masks) -> List<Action>? {
  claim if result is some(tidier) {
    are_equivalent(tidier, chain, masks)
      and tidier.size <= chain.size
      and (tidier.size < chain.size or letter_count(tidier) < letter_count(chain))
  }

  for first in 0..chain.size {
    for second in first + 1..chain.size {
      between = chain[first + 1..second]
      for merged in rewrites.merges(chain[first], chain[second]) {
        early = chain[..first] + [merged] + between + chain[second + 1..]
        if have_same_effect(early, chain, masks) { return early }

        late = chain[..first] + between + [merged] + chain[second + 1..]
        if have_same_effect(late, chain, masks) { return late }
      }
    }
  }

  for at, action in chain {
    for trimmed in rewrites.trims(action) {
      tidier = chain[..at] + [trimmed] + chain[at + 1..]
      if have_same_effect(tidier, chain, masks) { return tidier }
    }
  }

  none
}
