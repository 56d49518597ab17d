import ./helpers { under }

test "a row has the changes that reached it, in order, as often as they did" {
  var history = History(5)
  history.record([0, 1, 2, 1], under(0o022, "o=g,g=u"))
  history.record([3], under(0o022, "o+"))
  history.record([2], under(0o022, "600"))
  expect history.expressions(0o022) == [some("o=g,g=u"), "go=u", "600", "a+", none]
}

test "rows that the same lines reached share their stages" {
  var history = History(1000)
  for _ in 0..20 {
    history.record(List.filled_by(1000, row => Int(row)), under(0o022, "go-w"))
  }

  expect history.stages.size == 21
}

type Row = Int where 0 <= it < 4

test "it matches a list of steps for each row" (lines: List<(List<Row>, Step)>, mask: Mask) {
  var history = History(4), lists = List.filled(4, List<Step>())
  for (rows, step) in lines {
    history.record(rows.map(row => Int(row)), [step])
    for row in rows { lists[row].push(step) }
  }

  expect history.expressions(mask)
    == lists.map(steps => if steps.is_empty() { none } else { combine.expression(steps, mask) })
}
