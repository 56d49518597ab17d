test "each of a mode's three forms gives the same line, for all 4,096 modes" {
  for number in 0..4096 {
    line = all_forms(number.to_radix(8))
    expect line.starts_with(number.to_radix(8, 4))
    expect line.words().count() == 3
    for form in line.words() { expect all_forms(form) == line }
  }
}

expect all_forms(each("go-w", "u=rwx", "=rw")) fails NotAMode { reason: :relative, .. }
expect all_forms(each("", "17777", "rwxr-x")) fails NotAMode { reason: :unreadable, .. }
