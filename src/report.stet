// Lays out what the explain command prints. The preview command shares its parts.

import printf
import ./actions { Action, Context, Mask }
import ./collapse
import ./effects { Masks }
import ./entry { Entry }
import ./explain
import ./modes { Mode }
import ./syntax { Clause }

// This is what most systems start with. The report says so when it has to assume a mask.
const usual_mask: Mask = 0o022

// The mode that a listed file is left with.
pub spec fn mode_left(entry: Entry, chain: [Action], mask: Mask) -> Mode {
  if entry.kind is :link { return entry.mode }
  actions.outcome(chain, entry.mode, Context { is_directory: entry.kind is :directory, mask })
}

// A row for each entry, in order, and then a count of those whose mode `chain` changes.
pub spec fn table_of(entries: [Entry], chain: [Action], mask: Mask) -> [u8] {
  table_from(entries, entries.map(entry => mode_left(entry, chain, mask)), [])
}

// The same, where each entry has the mode and any expression at its own position in these lists.
pub spec fn table_from(entries: [Entry], finals: [Mode], expressions: [Text?]) -> [u8] {
  positions = range_list(0, min(entries.size, finals.size))
  "Before               After            Name\n"
    + positions.flat_map(
      at => row_with(entries[at], finals[at], expression_at(expressions, at)).bytes
    )
    + "\n"
    + count_of(positions.count(at => finals[at] != entries[at].mode), entries.size)
}

pub spec fn count_of(changed: Int, total: Int) -> [u8] {
  noun = if total == 1 { " mode" } else { " modes" }
  decimal_with_commas(changed) + " of " + decimal_with_commas(total) + noun + " would change.\n"
}

// `entries` is none if no listing was given.
pub fn report(clauses: [Clause], given_mask: Mask?, entries: List<Entry>?) -> Text {
  spec stated_mask = given_mask else 0o022
  claim result.size > 18
    and result.bytes[..15] == "Creation mask: "
    and modes.octal_mode(result.bytes[15..18]) == stated_mask

  // The table is that of the clauses as they were given, under the mask on the first line.
  claim if entries is some(listed) {
    result.bytes.ends_with(table_of(listed, syntax.chain_of(clauses), stated_mask))
  }

  mask = starting_mask(given_mask)
  var text = mask_line(given_mask) + "\n"
  for line in clause_lines(clauses, mask) { text.add("{line}\n") }

  masks = effects.masks_for(given_mask)
  collapsed = collapse.collapse(syntax.actions_in(clauses), masks)
  if clauses.size > 1 { text.add("\n" + collapsed_line(collapsed, masks)) }

  // The collapsed chain has the same effect, and is far quicker if the chain is long.
  if entries is some(listed) { text.add("\n" + before_and_after(listed, collapsed, mask)) }
  text
}

pub fn starting_mask(given_mask: Mask?) -> Mask { given_mask else usual_mask }

pub fn mask_line(given_mask: Mask?) -> Text {
  remark = if given_mask is none { " (assumed)" } else { "" }
  "Creation mask: {modes.to_short_octal(starting_mask(given_mask))}{remark}\n"
}

// Each clause, with its explanation under it.
pub fn clause_lines(clauses: [Clause], mask: Mask) -> List<Text> {
  var lines = List<Text>()
  for clause in clauses {
    lines.push(clause.text)
    for line in explain.explain(clause, mask) { lines.push("  {line}") }
  }

  lines
}

fn collapsed_line(collapsed: [Action], masks: Masks) -> Text {
  proved require collapse.has_nothing_useless(collapsed, masks)

  scope = if masks is :every_mask { "any mask" } else { "this mask" }
  remark = if collapsed.is_empty() { " (which changes nothing)" } else { "" }
  "As one expression, under {scope}: {collapse.expression(collapsed, masks)}{remark}\n"
}

fn before_and_after(entries: [Entry], chain: [Action], mask: Mask) -> Text {
  claim result == table_of(entries, chain, mask)

  mode_table(entries, entries.map(entry => mode_after(entry, chain, mask)), [])
}

// `expressions` is empty if none were asked for.
pub fn mode_table(entries: [Entry], finals: [Mode], expressions: [Text?]) -> Text {
  require finals.size == entries.size
  claim result == table_from(entries, finals, expressions)

  var text = "Before               After            Name\n", changed = 0
  for at, entry in entries {
    invariant text
      == "Before               After            Name\n" + range_list(0, at).flat_map(
        done => row_with(entries[done], finals[done], expression_at(expressions, done)).bytes
      )

    if finals[at] != entry.mode { changed += 1 }
    text.add(row_with(entry, finals[at], expression_at(expressions, at)))
  }

  text + "\n" + count_line(changed, entries.size)
}

pub fn count_line(changed: Int, total: Int) -> Text {
  "{changed.with_commas()} of {total.with_noun("mode", "modes")} would change.\n"
}

fn expression_at(expressions: [Text?], at: Int) -> Text? {
  if expressions.get(at) is some(found) { found } else { none }
}

fn row_with(entry: Entry, after: Mode, expression: Text?) -> Text {
  // An expression only adds to the end of the row.
  claim if expression is some(text) {
    row(entry, after).bytes.strip_suffix("\n") is some(start)
      and result == start + "  [" + text + "]\n"
  } else {
    result == row(entry, after)
  }

  plain = row(entry, after)
  if expression is some(text) { "{plain.trim_suffix("\n")}  [{text}]\n" } else { plain }
}

fn row(entry: Entry, after: Mode) -> Text {
  // Each column holds the mode that its heading says.
  claim result.size > 38
  claim result.bytes[..4] == modes.to_octal(entry.mode)
    and result.bytes[6..15] == modes.to_listing(entry.mode)
  claim result.bytes[17..19] == if after == entry.mode { "==" } else { "->" }
  claim result.bytes[21..25] == modes.to_octal(after)
    and result.bytes[27..36] == modes.to_listing(after)

  // No name can add a row of its own.
  claim result.bytes.find('\n') == result.size - 1

  arrow = if after == entry.mode { "==" } else { "->" }
  name = printf.replace_control_chars(entry.shown_name())
  remark = if entry.kind is :link { "  (a link's own mode never changes)" } else { "" }
  "{both_forms(entry, entry.mode)}  {arrow}  {both_forms(entry, after)}  {name}{remark}\n"
}

fn mode_after(entry: Entry, chain: [Action], mask: Mask) -> Mode {
  claim result == mode_left(entry, chain, mask)

  if entry.kind is :link { return entry.mode }
  actions.apply_all(chain, entry.mode, Context { is_directory: entry.kind is :directory, mask })
}

fn both_forms(entry: Entry, mode: Mode) -> Text {
  "{modes.to_octal(mode)} {entry.kind.letter}{modes.to_listing(mode)}"
}
