const file = Context { is_directory: false, mask: 0o022 }
const directory = Context { is_directory: true, mask: 0o022 }
const everyone = Who { owner: true, group: true, others: true }
const group = Who { group: true }

test "a capital X is for directories and for files that anyone may already execute" {
  action: Action = :letters(everyone, :add, Letters { capital_x: true })
  expect apply(action, 0o644, file) == 0o644
  expect apply(action, 0o7666, file) == 0o7666
  expect apply(action, 0o645, file) == 0o755
  expect apply(action, 0o644, directory) == 0o755
}

test "a capital X sees what the actions before it did" {
  clear: Action = :letters(everyone, :remove, Letters { execute: true })
  restore: Action = :letters(everyone, :add, Letters { capital_x: true })
  expect apply_all([clear, restore], 0o755, file) == 0o644
  expect apply_all([clear, restore], 0o700, directory) == 0o711
}

test "the mask only counts when no class is named" {
  write = Letters { write: true }
  expect apply(:letters(Who {}, :add, write), 0o444, file) == 0o644
  expect apply(:letters(Who {}, :remove, write), 0o666, file) == 0o466
  expect apply(:letters(Who {}, :set, write), 0o777, file) == 0o200
  expect apply(:letters(everyone, :add, write), 0o444, file) == 0o666
  expect apply(:digits(:add, 0o222), 0o444, file) == 0o666
}

test "a directory keeps its set-ID bits unless they're named" {
  read = Letters { read: true }
  expect apply(:letters(everyone, :set, read), 0o7777, file) == 0o444
  expect apply(:letters(everyone, :set, read), 0o7777, directory) == 0o6444
  expect apply(:letters(group, :remove, Letters { set_id: true }), 0o7777, directory) == 0o5777
  expect apply(:digits(:set, 0o755), 0o7777, directory) == 0o755
}

test "a copy takes read, write and execute, but no special bit" {
  expect apply(:like(group, :set, :owner), 0o4520, file) == 0o4550
  expect apply(:like(everyone, :remove, :others), 0o1775, file) == 0o1220
}
