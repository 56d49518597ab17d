// Lays out what the explain command prints.

import ./actions { Mask }
import ./collapse
import ./effects { Masks }
import ./explain
import ./syntax { Clause }

// This is what most systems start with. The report says so when it has to assume a mask.
const usual_mask: Mask = 0o022

pub fn report(clauses: [Clause], masks: Masks) -> Text {
  mask = if masks is :only(given) { given } else { usual_mask }
  var text = "Creation mask: {Int(mask).to_radix(8, 3)}"
  text.add(if masks is :every_mask { " (assumed)\n\n" } else { "\n\n" })

  for clause in clauses {
    text.add("{clause.text}\n")
    for line in explain.explain(clause, mask) { text.add("  {line}\n") }
  }

  collapsed = collapse.collapse(syntax.actions_in(clauses), masks)
  if clauses.size > 1 {
    scope = if masks is :every_mask { "any mask" } else { "this mask" }
    remark = if collapsed.is_empty() { " (which changes nothing)" } else { "" }
    text.add(
      "\nAs one expression, under {scope}: {collapse.expression(collapsed, masks)}{remark}\n"
    )
  }

  text
}
