import ./actions { Context, Operator }
import ./helpers { actions_of, under }

test "a change stays as it's written if the mask makes no difference to it" {
  expect expression(under(0o077, "go-w,u+x"), 0o022) == "go-w,u+x"
  expect expression(under(0o002, "+x"), 0o022) == "+x"
  expect expression(under(0o077, "+111"), 0o022) == "+111"
  expect expression(under(0o022, "+w") + under(0o077, "g+s"), 0o022) == "+w,g+s"
}

test "otherwise it names the classes that its own mask let it reach" {
  expect expression(under(0o077, "+x"), 0o022) == "u+x"
  expect expression(under(0o027, "+x"), 0o022) == "ug+x"
  expect expression(under(0o002, "-w"), 0o022) == "ug-w"
  expect expression(under(0o000, "+w"), 0o022) == "a+w"
  expect expression(under(0o027, "+rwX"), 0o022) == "u+rwX,g+rX"
  expect expression(under(0o077, "=rwX"), 0o022) == "u=rwX,go="
  expect expression(under(0o177, "=rX"), 0o022) == "400"
  expect expression(under(0o100, "=X"), 0o022) == "go=X,u="
  expect expression(under(0o027, "=rw"), 0o022) == "640"
  expect expression(under(0o222, "+w"), 0o022) == "a+"
  expect expression(under(0o022, "+w") + under(0o077, "+x"), 0o022) == "+w,u+x"
}

test "so does a copy" {
  expect expression(under(0o007, "+u"), 0o022) == "g+u"
  expect expression(under(0o000, "-u"), 0o022) == "a-u"
  expect expression(under(0o207, "-u"), 0o022) == "g-u,u-rx"
  expect expression(under(0o027, "=u"), 0o022) == "ug=u,g-w,o="
}

// The group gains the owner's read and execute, and keeps its own write.
test "a copy that's added or removed within a part of a class may have no expression" {
  expect expression(under(0o027, "+u"), each(0o000, 0o022, 0o077)) is none
}

test "it has one if the expression's own mask can hold back the same bits" {
  expect expression(under(0o002, "+u"), 0o022) == "g+u,+u"
  expect expression(under(0o002, "-u"), 0o022) == "g-u,-u"
}

test "it has one if the steps around it settle what the mask held back, or what's copied" {
  partial = under(0o027, "+u")
  expect expression(partial + under(0o027, "600"), 0o022) == "600"
  expect expression(partial + under(0o027, "g=o"), 0o022) == "g=o"
  expect expression(partial + under(0o027, "g-w"), 0o022) == "g+u-w"
  expect expression(partial + under(0o027, "g-rx"), 0o022) == "g-rx"
  expect expression(under(0o022, "g-w") + partial, 0o022) == "g+u-w"
  expect expression(under(0o022, "600") + partial, 0o022) == "640"
  expect expression(under(0o022, "u=rw") + partial, 0o022) == "u=rw,g+r"
  expect expression(under(0o022, "u+w") + partial, 0o022) == "u-w,g+u,u+w"

  // This one settles the owner's bits by itself.
  expect expression(under(0o027, "-u"), 0o022) == "u-w,ug-u"
}

test "an octal mode after any steps gives them one, and so does one before steps with no X" (
  steps: List<Step>,
  mode: Mode,
  mask: Mask,
) {
  octal = under(mask, modes.to_octal(mode))
  expect expression(steps + octal, mask) is not none

  plain = steps.filter(step => step.action is not :letters(_, _, Letters { capital_x: true, .. }))
  expect expression(octal + plain, mask) is not none
}

test "any action but such a copy has one, under every mask" {
  operator = each(Operator.all)
  for mask in u16(0)..512 {
    for choice in u16(0)..64 {
      letters = Letters {
        ..Letters.of_bits((choice & 7) | ((choice & 0o30) << 6)),
        capital_x: choice >= 32,
      }

      expect restated([Step { action: :letters(Who {}, operator, letters), mask }], 0o022)
        is not none
    }

    for source in Class.all {
      splits_a_class =
        Class.all.any(class => class != source and ((mask >> class.shift) & 7) is 1..=6)
      if operator is :set or not splits_a_class {
        expect restated([Step { action: :like(Who {}, operator, source), mask }], 0o022) is not none
      }
    }
  }
}

test "under the steps' own mask, it's just what collapse writes" (chain: List<Action>, mask: Mask) {
  expect expression(chain.map(action => Step { action, mask }), mask)
    == collapse.expression(collapse.collapse(chain, :only(mask)), :only(mask))
}

// This reads the expression back and tries every mode, so it doesn't rely on the samples.
test "the expression leaves every mode as the steps do" (steps: List<Step>, context: Context) {
  chain = actions_of(expression(steps, context.mask) else return)
  for mode in u16(0)..4096 {
    expect actions.apply_all(chain, mode, context)
      == actions.apply_steps(steps, mode, context.is_directory)
  }
}
