// Says in English what a clause does.

import ./actions { Action, Letters, Mask, Operator, Who, all_bits, set_id_bits, sticky_bit }
import ./modes { Class, Mode, execute_bits, read_bits, special_bits, write_bits }
import ./syntax { Clause }

const capital_x_note =
  "(conditional execute is only for directories, and files that already have an execute bit)"

// Returns one or more lines, in the order that the clause acts. One action's lines happen at once.
pub fn explain(clause: Clause, mask: Mask) -> List<Text> {
  match clause.form {
    :octal(mode) => digit_lines(:set, mode) + clearing_lines(~mode & all_bits, "except")
    :actions(list) => list.flat_map(action => explain_action(action, mask))
  }
}

fn explain_action(action: Action, mask: Mask) -> List<Text> {
  var lines: List<Text> = match action {
    :letters(who, operator, letters) =>
      symbolic_lines(who, operator, letters.bits(), mask, open => letter_names(letters, open))
    :like(who, operator, source) =>
      symbolic_lines(who, operator, 0, mask, open => copy_names(source, open))
    :digits(:set, mode) => digit_lines(:set, mode) + clearing_lines(~mode & all_bits, "even")
    :digits(operator, bits) => digit_lines(operator, bits)
  }

  if lines.is_empty() { lines.push("change nothing") }
  if action is :letters(who, _, letters)
      and has_conditional_execute(letters, open_bits(who, mask)) {
    lines.push(capital_x_note)
  }

  if action.who() == Who {} and mask != 0 {
    lines.push("(no class is named, so the creation mask holds back {held_back(mask)})")
  }

  lines
}

// `names` says what the action asks for, out of the bits that are open to it in one class. `given`
// has the special bits that it asks for.
fn symbolic_lines(
  who: Who,
  operator: Operator,
  given: Mode,
  mask: Mask,
  names: fn(Mode) -> List<Text>,
) -> List<Text> {
  named = who.reach()
  open = open_bits(who, mask)
  lines = class_lines(named, class => deed(operator, names(open & class.bits)))
  if operator is :set { lines + clearing_lines(named & ~given, "except") } else { lines }
}

fn open_bits(who: Who, mask: Mask) -> Mode { who.reach() & ~who.held_back(mask) }

fn digit_lines(operator: Operator, bits: Mode) -> List<Text> {
  class_lines(all_bits, class => deed(operator, bit_names(bits & class.bits)))
}

// What `=` does to the special bits among `cleared`.
fn clearing_lines(cleared: Mode, except_or_even: Str) -> List<Text> {
  var lines = List<Text>()
  if (cleared & set_id_bits) != 0 {
    lines.push(
      "clear {in_a_list(bit_names(cleared & set_id_bits))}, {except_or_even} on a directory"
    )
  }

  if (cleared & sticky_bit) != 0 { lines.push("clear the sticky bit") }
  lines
}

// A line for each class in `named` that has something done to it. Classes that fare alike share
// one.
fn class_lines(named: Mode, deed_for: fn(Class) -> Text?) -> List<Text> {
  group_classes(named, deed_for).map((what, classes) => "{classes}: {what}")
}

// Maps each description to the words for the classes that have it.
fn group_classes(named: Mode, describe: fn(Class) -> Text?) -> Map<Text, Text> {
  var titles = Map<Text, List<Text>>()
  for class in Class.all {
    if (named & class.bits) != 0 and describe(class) is some(description) {
      titles.get_or_insert(description, []).push(class.name)
    }
  }

  Map.of_pairs(titles.map((description, names) => {
    (description, if names.size == Class.all.size { "everyone" } else { in_a_list(names) })
  }))
}

fn held_back(mask: Mask) -> Text {
  groups = group_classes(mask, class => in_a_list(bit_names(mask & class.bits)))
  groups.map((permissions, classes) => "{permissions} for {classes}").join("; ")
}

// Returns none if there's nothing to do.
fn deed(operator: Operator, names: [Text]) -> Text? {
  if names.is_empty() {
    return if operator is :set { "set to no permissions" } else { none }
  }

  match operator {
    :add => "add {in_a_list(names)}"
    :remove => "remove {in_a_list(names)}"
    :set => "set to {in_a_list(names)}"
  }
}

fn has_conditional_execute(letters: Letters, open: Mode) -> Bool {
  letters.capital_x and not letters.execute and (open & execute_bits) != 0
}

fn letter_names(letters: Letters, open: Mode) -> List<Text> {
  var names = bit_names(letters.bits() & open)
  if has_conditional_execute(letters, open) { names.push("conditional execute") }

  names
}

fn copy_names(source: Class, open: Mode) -> List<Text> {
  copied = bit_names(open & ~special_bits)
  if copied.is_empty() { return [] }

  holder = if source is :others { "others now have" } else { "the {source.name} now has" }
  if copied.size == 3 {
    ["the permissions that {holder}"]
  } else {
    ["{in_a_list(copied)}, as far as {holder} that"]
  }
}

const named_bits: List<(Mode, Text)> = [
  (read_bits, "read"),
  (write_bits, "write"),
  (execute_bits, "execute"),
  (0o4000, "set-user-ID"),
  (0o2000, "set-group-ID"),
  (sticky_bit, "the sticky bit"),
]

fn bit_names(bits: Mode) -> List<Text> {
  named_bits.filter(((named, _)) => (bits & named) != 0).map(((_, name)) => name)
}

// Joins words as in "read, write and execute".
fn in_a_list(words: [Text]) -> Text {
  if words.size < 2 { return words.join("") }
  "{words[..words.size - 1].join(", ")} and {words[words.size - 1]}"
}
