// Why the steps that are remembered for a row lead to its mode.

part of preview

proof fn steps_go_on(earlier: [Step], chain: [Action], mode: Mode, context: Context) {
  spec steps = chain.map(action => Step { action, mask: context.mask })
  spec start = actions.outcome_of_steps(earlier, mode, context.is_directory)
  claim actions.outcome_of_steps(earlier + steps, mode, context.is_directory)
    == actions.outcome(chain, start, context)

  if chain.size > 0 { steps_go_on(earlier, chain[..chain.size - 1], mode, context) }
}

proof fn steps_repeat(earlier: [Step], chain: [Action], times: Int, mode: Mode, context: Context) {
  spec steps = chain.map(action => Step { action, mask: context.mask })
  spec start = actions.outcome_of_steps(earlier, mode, context.is_directory)
  claim actions.outcome_of_steps(
    earlier + history.repeated(steps, times),
    mode,
    context.is_directory,
  ) == outcome_of_runs(chain, times, start, context)

  if times > 0 {
    steps_repeat(earlier, chain, times - 1, mode, context)
    steps_go_on(earlier + history.repeated(steps, times - 1), chain, mode, context)
  }
}

// A line adds its steps to each of `rows`, and changes their modes by them. So if the history led
// to the modes before that line, it still does.
proof fn history_keeps_up(before: Run, after: Run, entries: [Entry], rows: [Int], chain: [Action]) {
  spec steps = chain.map(action => Step { action, mask: after.mask })
  spec earlier = before.history?.rows() else []
  spec later = after.history?.rows() else []

  require leads_to(earlier, entries, before.modes)
  require later.size == entries.size and after.modes.size == entries.size
  require every row, entry in entries {
    times = rows.count(each => each == row)
    context = Context { is_directory: entry.kind is :directory, mask: after.mask }
    later[row] == earlier[row] + history.repeated(steps, times)
      and after.modes[row] == outcome_of_runs(chain, times, before.modes[row], context)
  }

  claim leads_to(later, entries, after.modes)

  prove every row, entry in entries {
    after.modes[row] == actions.outcome_of_steps(later[row], entry.mode, entry.kind is :directory)
  } by {
    spec context = Context { is_directory: entry.kind is :directory, mask: after.mask }
    steps_repeat(earlier[row], chain, rows.count(each => each == row), entry.mode, context)
  }
}
