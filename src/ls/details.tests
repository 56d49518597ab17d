import ../listing { Picks, names_in, odd_name }

fn found_in(details: Str) -> Text? { name_in(details, :file).map(name => name.utf8_lossy()) }

test "each of the five layouts is taken" {
  owners_and_size = each(
    "837",
    "ann 837",
    "ann domain users 0 837",
    "ann tier 1 admins 2.0k",
    "1000 tier 1 admins 1000 2.0k",
  )

  expect found_in("1 {owners_and_size} Jan  6 05:58 notes") == "notes"
}

test "the name is found in each layout of ls -l" {
  expect names_in([
    "total 4.0K",
    "-rw-r--r--  1 ann staff  837 Jan  6 05:58 two  spaces",
    "-rw-r--r--. 1 root 0 4096 Jan  6  2024 3 May 4 2020 notes",
    "-rw-r--r--@ 1 ann domain users 1.2M  6 Jan 05:58 british",
    "crw-rw-rw-  1 root root 1, 3 2027-01-06 05:58 null",
    "lrwxrwxrwx  1 7 2027-01-06 05:58:49.000000000 +0000 bin -> usr/bin",
    "-rw-r--r--  1 ann ann 837 janv.  6 05:58 unknown",
  ])
    == [
      "two  spaces",
      "3 May 4 2020 notes",
      "british",
      "null",
      "bin -> usr/bin",
      "1 ann ann 837 janv.  6 05:58 unknown",
    ]
}

test "a name that has a number or a date in it is kept whole" {
  (start, name) = each(
    ("644 ", "01 Track 5 12 May 2024 live.mp3"),
    ("644 ", "2024 01 2024-05-06 12:30 backup.tar"),
    ("-rw-r--r-- 1 ann ann 837 2020-03-04  ", "9:30 meeting"),
    ("-rw-r--r-- 1 ann ann 837 2027-01-06 05:58:49 ", "tax return"),
  )

  expect names_in([start + name]) == [name]
}

test "no part of a date is taken for a part of the name" {
  details = each(
    "1 ann staff 837 Jan  6 05:58:49 2027",
    "1 1000 May 4096 2027-01-06 05:58",
    "1 ann ann 837 01-06 05:58",
  )

  expect names_in(["-rw-r--r-- {details} notes"]) == ["notes"]
}

test "a date in a name doesn't stand in for a date that's unknown" {
  rest = "1 ann ann 837 janv.  6 05:58 6 May 2024 notes"
  expect names_in(["-rw-r--r-- {rest}"]) == [rest]
}

const known_dates = [
  "Jan  6 05:58",
  "Jan 16  2024",
  " 6 Jan 05:58",
  "16. Jan 2024",
  "Jan  6 05:58:49 2027",
  "01-06 05:58",
  "2024-01-06 ",
  "2027-01-06 05:58",
  "2027-01-06 05:58:49",
  "2027-01-06 05:58:49.000000000 -0500",
]

test "the whole name and no more is found, with any owners, size and known date" (picks: Picks) {
  owners = each("", "ann", "ann ann", "0 0", "0 0 0", "1000 May", "Jan 12", "ann domain users")
  size = each("0", "12", "4096", "1.2M", "2.0k", "1,   3")
  date = each(known_dates)

  name = odd_name(picks)
  expect names_in(["-rw-r--r-- 1 {owners} {size} {date} {name}"]) == [name]
}

test "the name is found with a number anywhere in the group, and with an author" (picks: Picks) {
  owner = each("ann", "1000")
  group = each("1", "tier 1", "1 admins", "tier 1 admins", "help desk 12 May staff")
  author = each("", owner)
  (kind, size) = each(("-", "5"), ("-", "1000"), ("d", "1.2M"), ("-", "2.0k"), ("c", "1,   3"))
  name = odd_name(picks)
  for date in known_dates {
    expect names_in(["{kind}rw-r--r-- 1 {owner} {group} {author} {size} {date} {name}"]) == [name]
  }
}

test "after an unknown date, no name makes a part of the line go missing" (picks: Picks) {
  owners = each("ann ann", "0 0", "ann domain users", "ann tier 1 admins")
  date = each(
    "janv.  6 05:58",
    "janv.  6  2024",
    " 6 janv.  2024",
    "January 6, 2024",
    "6. Mär 05:58",
    "06.01.2027",
    "Wed 06.01.2027",
    "1月  6 05:58",
  )
  name = each("", "May 6 2024 ") + odd_name(picks) + each("", " May 6 2024 a")
  rest = "1 {owners} 837 {date} {name}"
  expect names_in(["-rw-r--r-- {rest}"]) == [rest]
}

test "no more is guessed about a group or a size" {
  rest = each(
    "1 ann tier 1 level 2 admins 5 Jan  6 16:08 key",
    "1 ann tier 1 2 admins 5 Jan  6 16:08 key",
    "1 ann the 2nd floor 5 Jan  6 16:08 key",
    "1 0 0 0 2.0m Jan  6 16:08 key",
    "1 ann 837  6 janv.  2024 6 May 2024 notes",
    "1 ann staff 837  1  6  2024 10k 6 May 2024 results",
  )

  expect names_in(["-rw-r--r-- {rest}"]) == [rest]
}
