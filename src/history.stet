// Remembers the steps that have reached each row of a listing.
//
// Most rows are reached by just the same lines, so they share one record of those, and their
// expression is only worked out once.

import ./actions { Mask, Step }
import ./combine

// `latest` has an index into `stages` for each row. The first stage stands for no change at all.
pub type History {
  changes: List<List<Step>>,
  stages: List<Stage>,
  latest: List<Size>,
  chains: ProofOnly<List<List<Step>>>,  // All the steps that each stage stands for.
}
  claim are_chained(@stages, @changes, @chains)
  claim every stage in @latest { stage < @stages.size }

// One of the changes, after all those that an earlier stage stands for.
data Stage { earlier: Size, change: Size }

const unreached = 0

spec fn are_chained(stages: [Stage], changes: [List<Step>], chains: [List<Step>]) -> Bool {
  chains.size == stages.size
    and stages.size > 0
    and chains[unreached].is_empty()
    and every at in 1..stages.size {
      stages[at].earlier < at
        and stages[at].change < changes.size
        and chains[at] == chains[stages[at].earlier] + changes[stages[at].change]
    }
}

// The steps that have reached each row, in order.
pub spec fn History.rows(self) -> [[Step]] { @latest.map(stage => @chains.get(stage) else []) }

pub spec fn repeated(steps: [Step], times: Int) -> [Step] {
  if times <= 0 { [] } else { repeated(steps, times - 1) + steps }
}

pub fn History.new(row_count: Size) -> History {
  claim result.rows().size == row_count and every steps in result.rows() { steps.is_empty() }

  History {
    changes: [],
    stages: [Stage { earlier: unreached, change: 0 }],
    latest: List.filled(row_count, Size(unreached)),
    chains: proof_only([[]]),
  }
}

// Adds `steps` to a row's once for each time that it's in `rows`.
pub fn History.record(edit self, rows: [Int], steps: [Step]) {
  claim @rows().size == (old self).rows().size
  claim every row, before in (old self).rows() {
    @rows()[row] == before + repeated(steps, rows.count(each => each == row))
  }

  change = @changes.size
  @changes.push(copy steps)

  var next_stages = Map<Size, Size>()
  for row in rows {
    invariant are_chained(@stages, @changes, @chains)
    invariant every stage, next in next_stages {
      stage < @stages.size and next < @stages.size and @chains[next] == @chains[stage] + steps
    }

    earlier = @latest[row]
    if not next_stages.has(earlier) {
      next_stages[earlier] = @stages.size
      @stages.push(Stage { earlier, change })
      @chains = proof_only(@chains + [@chains[earlier] + steps])
    }

    @latest[row] = next_stages[earlier]
  }
}

spec fn are_all_under(steps: [Step], mask: Mask) -> Bool {
  steps.size > 0 and every step in steps { step.mask == mask }
}

// Each row's expression under `mask`, or none if it wasn't reached or none was found.
pub fn History.expressions(self, mask: Mask) -> List<Text?> {
  claim result.size == @rows().size
  claim every row, steps in @rows() {
    if result[row] is some(text) { combine.is_expression_for(text, mask, steps) }
  }

  // A row that was reached has one, if the mask never changed.
  claim every row, steps in @rows() {
    if are_all_under(steps, mask) { result[row] is not none }
  }

  var known = Map<Size, Text?>(), found = List<Text?>()
  known[unreached] = none
  for at, stage in @latest {
    invariant found.size == at
    invariant every done, expression in known {
      done < @stages.size
        and if expression is some(text) { combine.is_expression_for(text, mask, @chains[done]) }
    }

    invariant every done in 0..at {
      if found[done] is some(text) {
        combine.is_expression_for(text, mask, @chains[@latest[done]])
      }
    }

    invariant every done, expression in known {
      if are_all_under(@chains[done], mask) { expression is not none }
    }

    invariant every done in 0..at {
      if are_all_under(@chains[@latest[done]], mask) { found[done] is not none }
    }

    if not known.has(stage) { known[stage] = combine.expression(@steps_up_to(stage), mask) }
    found.push(copy known[stage])
  }

  found
}

fn History.steps_up_to(self, last: Size) -> List<Step> {
  require last < @stages.size
  claim result == @chains[last]

  var backward = List<Step>(), at = last
  while at != unreached {
    invariant at < @stages.size and @chains[at] + backward.reversed() == @chains[last]

    backward.append((copy @changes[@stages[at].change]).reversed())
    at = @stages[at].earlier
  }

  backward.reversed()
}
