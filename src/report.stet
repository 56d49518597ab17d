// Lays out what the explain command prints.

import printf
import ./actions { Action, Context, Mask }
import ./collapse
import ./effects { Masks }
import ./explain
import ./listing { Entry }
import ./modes { Mode }
import ./syntax { Clause }

// This is what most systems start with. The report says so when it has to assume a mask.
const usual_mask: Mask = 0o022

// `entries` is none if no listing was given.
pub fn report(clauses: [Clause], masks: Masks, entries: List<Entry>?) -> Text {
  mask = if masks is :only(given) { given } else { usual_mask }
  var text = "Creation mask: {Int(mask).to_radix(8, 3)}"
  text.add(if masks is :every_mask { " (assumed)\n\n" } else { "\n\n" })

  for clause in clauses {
    text.add("{clause.text}\n")
    for line in explain.explain(clause, mask) { text.add("  {line}\n") }
  }

  collapsed = collapse.collapse(syntax.actions_in(clauses), masks)
  if clauses.size > 1 { text.add("\n" + collapsed_line(collapsed, masks)) }

  // The collapsed chain has the same effect, and is far quicker if the chain is long.
  if entries is some(files) { text.add("\n" + before_and_after(files, collapsed, mask)) }
  text
}

fn collapsed_line(collapsed: [Action], masks: Masks) -> Text {
  scope = if masks is :every_mask { "any mask" } else { "this mask" }
  remark = if collapsed.is_empty() { " (which changes nothing)" } else { "" }
  "As one expression, under {scope}: {collapse.expression(collapsed, masks)}{remark}\n"
}

fn before_and_after(entries: [Entry], chain: [Action], mask: Mask) -> Text {
  var text = "Before               After            Name\n", changed = 0
  for entry in entries {
    after = mode_after(entry, chain, mask)
    if after != entry.mode { changed += 1 }

    arrow = if after == entry.mode { "==" } else { "->" }
    name = printf.replace_control_chars(entry.name)
    remark = if entry.kind is :link { "  (a link's own mode never changes)" } else { "" }
    text.add(
      "{both_forms(entry, entry.mode)}  {arrow}  {both_forms(entry, after)}  {name}{remark}\n"
    )
  }

  text + "\n{changed.with_commas()} of {entries.size.with_noun("mode", "modes")} would change.\n"
}

fn mode_after(entry: Entry, chain: [Action], mask: Mask) -> Mode {
  if entry.kind is :link { return entry.mode }
  actions.apply_all(chain, entry.mode, Context { is_directory: entry.kind is :directory, mask })
}

fn both_forms(entry: Entry, mode: Mode) -> Text {
  "{modes.to_octal(mode)} {entry.kind.letter}{modes.to_listing(mode)}"
}
