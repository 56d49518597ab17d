// Proposes simpler actions. A proposal needn't be right, since collapse checks each one. But it has
// to have fewer actions or fewer letters than what it replaces, so that collapsing comes to an end.

import ./actions { Action, Letters, Who }

// Single actions that might do the work of `first` and then `second`.
pub fn merges(first: Action, second: Action) -> List<Action> {
  match (first, second) {
    (:letters(who, operator, letters), :letters(next_who, _, next_letters)) => [
      :letters(who, operator, either(letters, next_letters)),
      :letters(who, operator, without(letters, next_letters)),
      :letters(both(who, next_who), operator, letters),
    ]
    (:like(who, operator, source), :like(next_who, _, _)) => [
      :like(both(who, next_who), operator, source),
    ]
    (:digits(operator, bits), :digits(_, next_bits)) => [
      :digits(operator, bits | next_bits),
      :digits(operator, bits & ~next_bits),
    ]
    else => []
  }
}

// How many classes and permissions an action names.
pub spec fn letter_count(action: Action) -> Int {
  claim result >= 0

  match action {
    :letters(who, _, letters) => class_count(who) + permission_count(letters)
    :like(who, _, _) => class_count(who)
    :digits(_, _) => 0
  }
}

spec fn one_if(condition: Bool) -> Int {
  if condition { 1 } else { 0 }
}

spec fn class_count(who: Who) -> Int { one_if(who.owner) + one_if(who.group) + one_if(who.others) }

spec fn permission_count(letters: Letters) -> Int {
  one_if(letters.read)
    + one_if(letters.write)
    + one_if(letters.execute)
    + one_if(letters.capital_x)
    + one_if(letters.set_id)
    + one_if(letters.sticky)
}

// `action`, each time with one letter left out.
pub fn trims(action: Action) -> List<Action> {
  claim every trimmed in result { letter_count(trimmed) < letter_count(action) }

  match action {
    :letters(who, operator, letters) => with_one_letter_less(letters)
        .map(fewer => Action.letters(who, operator, fewer))
      + with_one_class_less(who).map(fewer => Action.letters(fewer, operator, letters))
    :like(who, operator, source) =>
      with_one_class_less(who).map(fewer => Action.like(fewer, operator, source))
    :digits(_, _) => []
  }
}

fn both(a: Who, b: Who) -> Who {
  Who { owner: a.owner or b.owner, group: a.group or b.group, others: a.others or b.others }
}

fn either(a: Letters, b: Letters) -> Letters {
  Letters { ..Letters.of_bits(a.bits() | b.bits()), capital_x: a.capital_x or b.capital_x }
}

pub fn without(a: Letters, b: Letters) -> Letters {
  Letters { ..Letters.of_bits(a.bits() & ~b.bits()), capital_x: a.capital_x and not b.capital_x }
}

fn with_one_letter_less(letters: Letters) -> List<Letters> {
  claim every fewer in result { permission_count(fewer) < permission_count(letters) }

  [
    Letters { ..letters, read: false },
    Letters { ..letters, write: false },
    Letters { ..letters, execute: false },
    Letters { ..letters, capital_x: false },
    Letters { ..letters, set_id: false },
    Letters { ..letters, sticky: false },
  ].filter(fewer => fewer != letters)
}

// All three classes are left together, since `a` is shorter than any two. The last class stays too,
// since naming none would bring in the mask.
fn with_one_class_less(who: Who) -> List<Who> {
  claim every fewer in result { class_count(fewer) < class_count(who) }

  if who.is_everyone() { return [] }

  [Who { ..who, owner: false }, Who { ..who, group: false }, Who { ..who, others: false }].filter(
    fewer => fewer != who and not fewer.is_empty()
  )
}
