# Notes

## Rules that must always hold
1. A capital X grants execute only to directories and to files that already have an execute bit.
2. All 4,096 modes survive the trip between octal and listing form.
3. A collapsed expression has the same effect as the chain it replaces, and has no useless clause.
4. The mode that I'm shown after a change is the one that GNU chmod would leave. In a preview, that's
   the mode that sh and chmod would leave if root ran the followed lines, so a row that no target
   reaches keeps its mode.
5. A symbolic clause that names classes leaves the others alone. One that names none never grants
   what the creation mask holds back.
6. My real files are never touched.
7. An explanation names just the classes and permissions that its clause acts on.
8. `translate` reads a symbolic mode as it would act on a regular file, and shows it as a number only if
   every regular file would end up with it.
9. A line that says its kind is never shown or changed as another kind. Any other name with something
   listed under it is always changed as a directory, whatever the order of the lines.
10. A line with chmod, umask, cd, pushd or popd is followed or refused, never skipped.
11. A link never keeps `-R` or find from a row of the same name whose line gives another kind, nor from
    what's under such a directory, whatever the order of the lines.
12. `--combined` changes nothing in a report but the ends of the table's rows. Under the mask on the
    report's first line, a row's expression has the same effect as all the changes that reached the row,
    each under the mask that was in force for it.

## Other rules
- `-rw-r--r--` is both a listing and a valid change. `translate` reads it as a listing. `explain` and
  `collapse` read it as chmod would, as a change that removes permissions.
- An octal mode can't be joined to other clauses by a comma, as in chmod. Digits after an operator,
  as in `+111`, can, and they ignore the creation mask.
- A symbolic link's own mode never changes. What chmod would do to its target isn't shown, unless the
  target is listed too. Devices, pipes and sockets change as regular files do.
- Each line of a listing has its own row and mode, even if a name is repeated or two names are hard
  links.
- Blank lines and the `total` lines of `ls` are skipped. A heading from `ls -lR` is put in front of
  the names below it, up to the next `total`.
- Any other line without a mode and a name is an error. So is a line with numbers in front of a mode
  such as `-rw-r--r--`, as from `ls -ls`, `ls -li` or `find -ls`.
- If a line's mode doesn't say the file's kind, blanks around the name are ignored.
- To find what's listed under a name, names are compared byte for byte, with any heading's folder in
  front. So two that are shown alike, with a U+FFFD, may still differ. The name in a line of `ls` is
  all that its row shows, with a link's `-> target` or the details before an unknown date. A heading
  with no files below it doesn't make a directory.
- The dates that are known in an `ls -l` line are English ones, with or without seconds, and those of
  `--time-style=iso`, `long-iso` and `full-iso`. With any other, all that follows the mode is shown as
  the name.
- A number between a group's words is all digits. An author after those words may be a number only if
  it's the same as the owner.
- Control characters and bytes that aren't UTF-8 in a name are shown as U+FFFD.
- The lines that explain one operator happen at once. In them, "now" and "already" mean just before
  that operator, and after any that came before it.
- A clause that names no class gets a note of all that the creation mask holds back, even permissions
  that the clause doesn't act on.
- `explain` leaves out the collapsed expression if there's only one clause.
- In a script, only spaces and tabs are blanks, and only a line feed ends a line. So a carriage
  return is a part of the last word, as in sh. Lines and targets are shown as names are, except that
  tabs are kept.
- An unquoted `[`, a `~` that begins a word, and a backslash between double quotes are always
  refused. So are a `umask` above 777, and a `cd` with an option, a `*` or no folder.
- `chmod`, `umask`, `cd`, `pushd` or `popd` in the trailing comment of any other line gets that line
  refused too. A letter beside one of them may be from any alphabet.
- chmod's change may begin with one dash, as in `chmod -w a`, and `--` may also come after it.
- A folder that a script names is taken to exist, even if it isn't listed. But from a target's first
  `*` on, only listed names and the folders that they're in are found.
- A target that passes through a listed file that isn't a folder, as `notes.txt/..` does, reaches no
  row.
- A `*` that matches a listed link is refused, even if more of the target follows it.
- A target such as `*/..`, which sh expands to several paths for one file, changes it once for each.
- `..` holds the folder that the script starts in. That folder's name isn't known, so only a bare `*`
  matches it.
- With `--combined`, a change that names no class is kept as it's written if it does the same under
  the first line's mask as under its own. Otherwise its classes are named.
