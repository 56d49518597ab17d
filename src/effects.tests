import ./helpers { actions_of, under }

fn same(a: Str, b: Str, masks: Masks = :every_mask) -> Bool {
  have_same_effect(actions_of(a), actions_of(b), masks)
}

expect same("u+r,u+w", "u+rw")
expect same("a+x,a+X", "a+x")
expect same("o+s,u+t,g+g", "a+")

test "chains that differ in just one odd case are told apart" {
  expect not same("755", "00755")                // a directory with a set-ID bit
  expect not same("a-x,a+X", "a-x")              // any directory
  expect not same("u=u", "a+")                   // a file that's set-user-ID
  expect not same("u+X,u-x,g+X", "u-x,g+X,o+X")  // a file that others can't execute
}

test "chains may agree under one mask and not under another" {
  expect same("+w", "u+w", :only(0o022))
  expect not same("+w", "u+w", :only(0o002))
  expect not same("+w", "u+w")
}

test "each step acts under its own mask" {
  steps = under(0o077, "+x") + under(0o002, "+w")
  expect has_effect_of(actions_of("u+wx,g+w"), 0o022, steps)
  expect has_effect_of(actions_of("+wx,g+w"), 0o077, steps)
  expect not has_effect_of(actions_of("+x,+w"), each(0o022, 0o077, 0o002), steps)
  expect not has_effect_of(actions_of("00755"), 0o022, under(0o077, "755"))
}

expect fixed_mode(actions_of("a=rx,u+w,g+s")) == 0o2755
expect fixed_mode(actions_of("u=rw,go=u,a+X")) == 0o666
expect fixed_mode(actions_of(each("u+x", "u=rw,g=r", "=rw", "a=rX", "ug=rw,o+rwx"))) is none
