import ./helpers { actions_of }

fn respell(change: Str) -> Text { spell(actions_of(change)) }

expect parse("u+rwX,go-w+r").map(clause => clause.text) == ["u+rwX", "go-w+r"]

expect actions_of("go-w=u") == [
  :letters(Who { group: true, others: true }, :remove, Letters { write: true }),
  :like(Who { group: true, others: true }, :set, :owner),
]

expect respell("ogu+tsXxwrr") == "a+rwxXst"
expect respell("u+r,u-w,=,+x") == "u+r-w,=+x"
expect respell("+r=7,-0111,+w") == "+r,=007,-111,+w"
expect respell("2755") == "u=rwx,g=rxs,o=rx"
expect respell("1") == "u=,g=,o=x"
expect respell("00755") == "=755"
expect spell([]) == "a+"

test "what's written reads back the same" (first: Action, rest: List<Action>) {
  chain = [first] + rest
  expect actions_of(spell(chain)) == chain
}

test "a mistake is reported with its place" {
  expect parse(each("", "u", "u+r,")) fails BadChange { rest: "", problem: :no_operator, .. }
  expect parse("rwx") fails BadChange { rest: "rwx", problem: :no_operator, .. }
  expect parse("u+r,,g+r") fails BadChange { rest: ",g+r", problem: :no_operator, .. }
  expect parse("u+ré") fails BadChange { rest: "é", problem: :bad_letter, .. }
  expect parse(each("g=uo", "g=ro")) fails BadChange { rest: "o", problem: :bad_letter, .. }
  expect parse(each("758", "10000", "=8", "75x")) fails BadChange { problem: :bad_octal, .. }
  expect parse(each("755,u+s", "u+s,755")) fails BadChange { problem: :octal_in_list, .. }
  expect parse(each("u+7", "+7-x")) fails BadChange { problem: :misplaced_digits, .. }
}

test "any text is refused, or is read to its end" (change: Text) {
  clauses = parse(change) catch _ { return }
  expect clauses.map(clause => clause.text).join(",") == change
}
