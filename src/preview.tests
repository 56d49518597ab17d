type Role = ignored | skipped | changes_modes | changes_the_shell

// A skipped line closes `closes` earlier parentheses, and then leaves `opens` of its own open.
table Sample | line: Str                             | role: Role         | closes: Int | opens: Int | goes_on: Bool {
  blank      | " \t"                                 | :ignored           | 0           | 0          | false
  comment    | ` # ( \`                              | :ignored           | 0           | 0          | false
  smile      | "# :)"                                | :ignored           | 0           | 0          | false
  echo       | "echo a | b && c &"                   | :skipped           | 0           | 0          | false
  open       | "("                                   | :skipped           | 0           | 1          | false
  open_two   | `echo "(" $(a) # (`                   | :skipped           | 0           | 2          | false
  close      | "echo ')'"                            | :skipped           | 1           | 0          | false
  reopen     | ")) || ("                             | :skipped           | 2           | 1          | false
  backslash  | `echo \\ `                            | :skipped           | 0           | 0          | true
  pipe       | ") |"                                 | :skipped           | 1           | 0          | true
  either     | "test -f a || \t"                     | :skipped           | 0           | 0          | true
  both       | "true # &&"                           | :skipped           | 0           | 0          | true
  remark     | "true && # a"                         | :skipped           | 0           | 0          | false
  chmod      | "chmod 600 '(' # |"                   | :changes_modes     | 0           | 0          | false
  find       | `find ')' -type f -exec chmod 0 {} +` | :changes_modes     | 0           | 0          | false
  cd         | "cd a"                                | :changes_the_shell | 0           | 0          | false
  umask      | `umask 027 # \`                       | :changes_the_shell | 0           | 0          | false
}

fn first_to_refuse(samples: [Sample]) -> Int? {
  var open = 0
  for at, sample in samples {
    goes_on = samples[..at].last_where(other => other.role is not :ignored)?.goes_on else false
    if sample.role is :changes_modes | :changes_the_shell and goes_on { return at + 1 }
    if sample.role is :changes_the_shell and open > 0 { return at + 1 }
    open = max(open - sample.closes, 0) + sample.opens
  }

  none
}

fn refused_line(samples: [Sample]) -> Int? {
  text = samples.map(sample => sample.line).join("\n")
  _ = preview(text, [], none, false) catch refusal { return refusal.number }
  none
}

test "just the lines that continue a command, or change a subshell, are refused" (
  samples: List<Sample>,
) {
  set_time_limit(120s)

  // A long script is mostly refused early, so its later lines are tried by themselves too.
  for start in 0..samples.size {
    expect refused_line(samples[start..]) == first_to_refuse(samples[start..])
  }
}

test "a cd is refused or not, as it should be, after any three lines" {
  for first in Sample.all {
    for second in Sample.all {
      for third in Sample.all {
        samples = [first, second, third, Sample.cd]
        expect refused_line(samples) == first_to_refuse(samples)
      }
    }
  }
}
