// A chain's actions, each given as a change of its own.
fn one_by_one(chain: [Action]) -> List<Clause> {
  chain.flat_map(action => syntax.parse(syntax.spell([action])))
}

test "the report explains each clause under the stated mask, and then collapses them" (
  chain: List<Action>,
  given: Mask?,
) {
  clauses = one_by_one(chain)
  masks: Masks = if given is some(mask) { :only(mask) } else { :every_mask }
  var wanted = List<Text>()
  for clause in clauses {
    wanted.push(clause.text)
    for line in explain.explain(clause, given else 0o022) { wanted.push("  {line}") }
  }

  if chain.size > 1 {
    expression = collapse.expression(collapse.collapse(chain, masks), masks)
    scope = if given is none { "any" } else { "this" }
    remark = if effects.have_same_effect(chain, [], masks) {
      " (which changes nothing)"
    } else {
      ""
    }

    wanted.append(["", "As one expression, under {scope} mask: {expression}{remark}"])
  }

  lines = report(clauses, given, none).lines().map(line => "{line}")
  expect lines[0].ends_with(" (assumed)") == (given is none)
  expect lines[2..] == wanted
}
