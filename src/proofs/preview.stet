// Why the steps that are remembered for a row lead to its mode.

part of preview

proof fn steps_go_on(earlier: [Step], chain: [Action], mode: Mode, context: Context) {
  spec steps = chain.map(action => Step { action, mask: context.mask })
  spec start = actions.outcome_of_steps(earlier, mode, context.is_directory)
  claim actions.outcome_of_steps(earlier + steps, mode, context.is_directory)
    == actions.outcome(chain, start, context)

  if chain.size > 0 { steps_go_on(earlier, chain[..chain.size - 1], mode, context) }
}

proof fn steps_repeat(earlier: [Step], chain: [Action], times: Int, mode: Mode, context: Context) {
  spec steps = chain.map(action => Step { action, mask: context.mask })
  spec start = actions.outcome_of_steps(earlier, mode, context.is_directory)
  claim actions.outcome_of_steps(
    earlier + history.repeated(steps, times),
    mode,
    context.is_directory,
  ) == outcome_of_runs(chain, times, start, context)

  if times > 0 {
    steps_repeat(earlier, chain, times - 1, mode, context)
    steps_go_on(earlier + history.repeated(steps, times - 1), chain, mode, context)
  }
}
