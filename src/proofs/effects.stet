// Why eight samples decide whether two chains are equivalent, and whether one has a fixed mode.

part of effects

spec fn samples_agree(a: [Action], b: [Action], mask: Mask) -> Bool {
  spec file = Context { is_directory: false, mask }
  spec directory = Context { is_directory: true, mask }
  every mode in sample_modes {
    outcome(a, mode, file) == outcome(b, mode, file)
      and outcome(a, mode, directory) == outcome(b, mode, directory)
  }
}

spec fn is_column(bits: Mode) -> Bool { bits is 0o444 | 0o222 | 0o111 | 0o7000 }

spec fn agree_in(column: Mode, a: Mode, b: Mode) -> Bool { (a & column) == (b & column) }

// Two starting points that can't be told apart by looking at `column`.
spec fn look_alike(column: Mode, mode: Mode, context: Context, twin: Mode, other: Context) -> Bool {
  is_column(column)
    and agree_in(column, mode, twin)
    and agree_in(column, context.mask, other.mask)
    and context.is_directory == other.is_directory
}

proof fn action_keeps_columns_apart(
  action: Action,
  column: Mode,
  mode: Mode,
  context: Context,
  twin: Mode,
  other: Context,
) {
  require look_alike(column, mode, context, twin, other)

  claim agree_in(
    column,
    actions.apply(action, mode, context),
    actions.apply(action, twin, other),
  ) by {
    cases action
  }

  if action is :like(_, _, source) {
    prove agree_in(column, actions.spread(mode, source), actions.spread(twin, source))
  }
}

proof fn chain_keeps_columns_apart(
  chain: [Action],
  column: Mode,
  mode: Mode,
  context: Context,
  twin: Mode,
  other: Context,
) {
  require look_alike(column, mode, context, twin, other)

  claim agree_in(column, outcome(chain, mode, context), outcome(chain, twin, other))

  if chain.last() is some(last) {
    spec before = chain[..chain.size - 1]
    chain_keeps_columns_apart(before, column, mode, context, twin, other)
    action_keeps_columns_apart(
      last,
      column,
      outcome(before, mode, context),
      context,
      outcome(before, twin, other),
      other,
    )
  }
}

// The sample that has the same bits as `mode` in `column`.
spec fn sample_like(mode: Mode, column: Mode) -> Mode {
  claim sample_modes.has(result)
  claim if is_column(column) { agree_in(column, mode, result) }

  actions.Who {
    owner: (mode & column & 0o4700) != 0,
    group: (mode & column & 0o2070) != 0,
    others: (mode & column & 0o1007) != 0,
  }.bits()
}

spec fn all_samples_agree(a: [Action], b: [Action], masks: Masks) -> Bool {
  match masks {
    :every_mask => every sample in sample_modes { samples_agree(a, b, sample & 0o777) }
    :only(mask) => samples_agree(a, b, mask)
  }
}

proof fn samples_decide_a_column(
  a: [Action],
  b: [Action],
  masks: Masks,
  column: Mode,
  mode: Mode,
  context: Context,
) {
  require all_samples_agree(a, b, masks), masks.include(context.mask), is_column(column)

  claim agree_in(column, outcome(a, mode, context), outcome(b, mode, context))

  spec twin = sample_like(mode, column)
  spec mask: Mask = if masks is :every_mask {
    sample_like(context.mask, column) & 0o777
  } else {
    context.mask
  }

  spec other = Context { ..context, mask }
  prove samples_agree(a, b, mask)
  chain_keeps_columns_apart(a, column, mode, context, twin, other)
  chain_keeps_columns_apart(b, column, mode, context, twin, other)
}

proof fn samples_decide_a_mode(
  a: [Action],
  b: [Action],
  masks: Masks,
  mode: Mode,
  context: Context,
) {
  require all_samples_agree(a, b, masks), masks.include(context.mask)

  claim outcome(a, mode, context) == outcome(b, mode, context)

  samples_decide_a_column(a, b, masks, 0o444, mode, context)
  samples_decide_a_column(a, b, masks, 0o222, mode, context)
  samples_decide_a_column(a, b, masks, 0o111, mode, context)
  samples_decide_a_column(a, b, masks, 0o7000, mode, context)
}

proof fn samples_decide(a: [Action], b: [Action], masks: Masks) {
  claim all_samples_agree(a, b, masks) == are_equivalent(a, b, masks)

  if all_samples_agree(a, b, masks) {
    prove every mode: Mode {
      every context: Context {
        if masks.include(context.mask) { outcome(a, mode, context) == outcome(b, mode, context) }
      }
    } by {
      samples_decide_a_mode(a, b, masks, mode, context)
    }
  }
}

proof fn steps_keep_columns_apart(
  steps: [Step],
  column: Mode,
  mode: Mode,
  twin: Mode,
  is_directory: Bool,
) {
  require is_column(column), agree_in(column, mode, twin)

  claim agree_in(
    column,
    outcome_of_steps(steps, mode, is_directory),
    outcome_of_steps(steps, twin, is_directory),
  )

  if steps.last() is some(last) {
    spec before = steps[..steps.size - 1]
    spec context = Context { is_directory, mask: last.mask }
    steps_keep_columns_apart(before, column, mode, twin, is_directory)
    action_keeps_columns_apart(
      last.action,
      column,
      outcome_of_steps(before, mode, is_directory),
      context,
      outcome_of_steps(before, twin, is_directory),
      context,
    )
  }
}

spec fn samples_match(chain: [Action], mask: Mask, steps: [Step]) -> Bool {
  every mode in sample_modes {
    outcome(chain, mode, Context { is_directory: false, mask })
        == outcome_of_steps(steps, mode, false)
      and outcome(chain, mode, Context { is_directory: true, mask })
        == outcome_of_steps(steps, mode, true)
  }
}

proof fn samples_match_a_column(
  chain: [Action],
  steps: [Step],
  column: Mode,
  mode: Mode,
  context: Context,
) {
  require samples_match(chain, context.mask, steps), is_column(column)

  claim agree_in(
    column,
    outcome(chain, mode, context),
    outcome_of_steps(steps, mode, context.is_directory),
  )

  spec twin = sample_like(mode, column)
  chain_keeps_columns_apart(chain, column, mode, context, twin, context)
  steps_keep_columns_apart(steps, column, mode, twin, context.is_directory)
}

proof fn samples_decide_for_steps(chain: [Action], mask: Mask, steps: [Step]) {
  claim samples_match(chain, mask, steps) == stands_for(chain, mask, steps)

  if samples_match(chain, mask, steps) {
    prove every mode: Mode {
      every is_directory: Bool {
        outcome(chain, mode, Context { is_directory, mask })
          == outcome_of_steps(steps, mode, is_directory)
      }
    } by {
      samples_match_a_column(chain, steps, 0o444, mode, Context { is_directory, mask })
      samples_match_a_column(chain, steps, 0o222, mode, Context { is_directory, mask })
      samples_match_a_column(chain, steps, 0o111, mode, Context { is_directory, mask })
      samples_match_a_column(chain, steps, 0o7000, mode, Context { is_directory, mask })
    }
  }
}

spec fn samples_end_as(chain: [Action], fixed: Mode) -> Bool {
  every sample in sample_modes {
    every mode in sample_modes {
      outcome(chain, mode, Context { is_directory: false, mask: sample & 0o777 }) == fixed
    }
  }
}

proof fn samples_fix_a_column(chain: [Action], fixed: Mode, column: Mode, mode: Mode, mask: Mask) {
  require samples_end_as(chain, fixed), is_column(column)

  spec context = Context { is_directory: false, mask }
  claim agree_in(column, outcome(chain, mode, context), fixed)

  spec other = Context { is_directory: false, mask: sample_like(mask, column) & 0o777 }
  chain_keeps_columns_apart(chain, column, mode, context, sample_like(mode, column), other)
}

proof fn samples_decide_a_fixed_mode(chain: [Action], fixed: Mode) {
  require samples_end_as(chain, fixed)

  claim always_leaves(chain, fixed)

  prove every mode: Mode {
    every mask: Mask {
      outcome(chain, mode, Context { is_directory: false, mask }) == fixed
    }
  } by {
    samples_fix_a_column(chain, fixed, 0o444, mode, mask)
    samples_fix_a_column(chain, fixed, 0o222, mode, mask)
    samples_fix_a_column(chain, fixed, 0o111, mode, mask)
    samples_fix_a_column(chain, fixed, 0o7000, mode, mask)
  }
}
