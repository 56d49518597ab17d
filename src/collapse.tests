import ./helpers { actions_of }

fn collapsed(changes: Str, masks: Masks = :every_mask) -> Text {
  chain = changes.words().list().flat_map(change => actions_of(change))
  expression(collapse(chain, masks), masks)
}

test "a clause goes if it's repeated, overridden or empty" {
  expect collapsed("u+x u+x") == "u+x"
  expect collapsed("u+x go-w u-x") == "go-w,u-x"
  expect collapsed("a+x u+X") == "a+x"
  expect collapsed("u+rwX,go-w a=r") == "444"
  expect collapsed("o+s u+t g+") == "a+"
}

test "an overridden clause stays if a later one has used its work" {
  expect collapsed("u+x g=u u-x") == "u+x,g=u,u-x"
  expect collapsed("u+w g=u u-w") == "u+w,g=u,u-w"
}

test "a clause stays if it matters only to directories" {
  expect collapsed("g-s a=r") == "g-s,a=r"
  expect collapsed("a-x a+X") == "a-x+X"
}

test "a clause that's useless under one mask goes only if that mask is given" {
  expect collapsed("u+w +w") == "u+w,+w"
  expect collapsed("u+w +w", :only(0o022)) == "u+w"
  expect collapsed("ug+w +w", :only(0o022)) == "ug+w"
}

test "clauses go that are only useless together" {
  swap = "o=u,u=g,g=o "
  expect collapsed(swap.repeat(101)) == "o=u,u=g,g=o"
}

test "clauses are merged where they can be" {
  expect collapsed("u+r u+w u+X") == "u+rwX"
  expect collapsed("g-w u+x o-w") == "go-w,u+x"
  expect collapsed("u=rwx u-w") == "u=rx"
  expect collapsed("u-w o=g u=r g+s u+x") == "o=g,u=rx,g+s"
  expect collapsed("u+x g+X u-x") == "g+x,u-x"
  expect collapsed("g=u o=u") == "go=u"
  expect collapsed("+111 +444") == "+555"
  expect collapsed("=777 -022") == "=755"
}

test "clauses aren't merged across one that depends on them" {
  expect collapsed("u+r g=u u+w") == "u+r,g=u,u+w"
}

test "useless letters and classes go" {
  expect collapsed("u+rw u-w") == "u+r-w"
  expect collapsed("u+xXt") == "u+x"
  expect collapsed("go+w g=r") == "o+w,g=r"
  expect collapsed("a+x o-x") == "a+x,o-x"
}

test "a chain is written in octal only if that does the same to directories too" {
  expect collapsed("644 u+x") == "744"
  expect collapsed("u+rwX,go-w 2755") == "2755"
  expect collapsed("a= u+r") == "400"
  expect collapsed("=rw", :only(0o027)) == "640"
  expect collapsed("=rw") == "=rw"
  expect collapsed("00755") == "=755"
  expect collapsed("755 g-s") == "u=rwx,go=rx,g-s"
  expect collapsed("644 a+X") == "u=rw,go=r,a+X"
}

// This reads the written expression back and tries every mode, so it doesn't rely on the samples.
test "the expression leaves every mode as the chain does" (chain: List<Action>, context: Context) {
  masks = each(Masks.every_mask, Masks.only(context.mask))
  short = actions_of(expression(collapse(chain, masks), masks))
  for mode in u16(0)..4096 {
    expect actions.apply_all(short, mode, context) == actions.apply_all(chain, mode, context)
  }
}

test "no clause can be deleted from the printed text" (chain: List<Action>, mask: actions.Mask) {
  masks = each(Masks.every_mask, Masks.only(mask))
  clauses = expression(collapse(chain, masks), masks).split(',').map(clause => "{clause}")
  if clauses.size == 1 {
    expect (clauses[0] == "a+") == have_same_effect(chain, [], masks)
    return
  }

  for start in 0..clauses.size {
    for end in start + 1..clauses.size + 1 {
      kept = clauses[..start] + clauses[end..]
      shorter = kept.flat_map(clause => actions_of(clause))
      expect not have_same_effect(shorter, chain, masks)
    }
  }
}
