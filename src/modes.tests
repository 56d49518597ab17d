const known: List<(Text, Text)> = [
  ("0000", "---------"),
  ("0644", "rw-r--r--"),
  ("0421", "r---w---x"),
  ("4755", "rwsr-xr-x"),
  ("2755", "rwxr-sr-x"),
  ("1777", "rwxrwxrwt"),
  ("7000", "--S--S--T"),
  ("7777", "rwsrwsrwt"),
]

test "known modes are translated both ways" {
  for (octal, listing) in known {
    expect from_octal(octal).map(mode => to_listing(mode)) == listing
    expect from_listing(listing).map(mode => to_octal(mode)) == octal
  }
}

test "all 4,096 modes go from octal to listing form and back" {
  for number in 0..4096 {
    octal = number.to_radix(8, 4)
    mode = from_octal(octal) else panic("{octal} was refused")
    expect Int(mode) == number
    expect from_listing(to_listing(mode)).map(back => to_octal(back)) == octal
  }
}

expect from_octal("7") == 7
expect from_octal("0000000000000000000000755") == 0o755
expect from_octal(each("", "8", "759", "10000", "77777777777777777777777", "+7", " 7", "٧")) is none
expect from_listing(each("", "rwxr-xr-", "rwtr-xr-x", "rwxr-xr-s", "wrxr-xr-x", "rwxr-xré")) is none

test "the short octal form has three digits, or four if it needs them" {
  for mode in u16(0)..4096 { expect to_short_octal(mode) == Int(mode).to_radix(8, 3) }
}
