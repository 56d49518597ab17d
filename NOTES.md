# Notes

## Rules that must always hold
1. A capital X grants execute only to directories and to files that already have an execute bit.
2. All 4,096 modes survive the trip between octal and listing form.
3. A collapsed expression has the same effect as the chain it replaces, and has no useless clause.
4. The mode that I'm shown after a change is the one that GNU chmod would leave. In a preview, that's
   the mode that sh and chmod would leave if root ran the followed lines, so a row that no target
   reaches keeps its mode.
5. A symbolic clause that names classes leaves the others alone. One that names none never grants
   what the creation mask holds back.
6. My real files are never touched.
7. An explanation names just the classes and permissions that its clause acts on.
8. `translate` reads a symbolic mode as it would act on a regular file, and shows it as a number only if
   every regular file would end up with it.
9. A line that says its kind is never shown or changed as another kind. Any other name with something
   listed under it is always changed as a directory, whatever the order of the lines.
10. A line with chmod, umask, cd, pushd or popd is followed or refused, never skipped.
11. A link never keeps `-R` or find from a row of the same name whose line gives another kind, nor from
    what's under such a directory, whatever the order of the lines.
12. `--combined` changes nothing in a report but the ends of the table's rows. Under the mask on the
    report's first line, a row's expression has the same effect as all the changes that reached the row,
    each under the mask that was in force for it.

## Other rules
These are the ones that neither SPEC.md nor README.md gives.

### Changes and their explanations
- An octal mode can't be joined to other clauses by a comma, as in chmod. Digits after an operator,
  as in `+111`, can, and they ignore the creation mask.
- The lines that explain one operator happen at once. In them, "now" and "already" mean just before
  that operator, and after any that came before it.
- A clause that names no class gets a note of all that the creation mask holds back, even permissions
  that the clause doesn't act on.
- `explain` leaves out the collapsed expression if there's only one clause.
- With `--combined`, a change that names no class is kept as it's written if it does the same under
  the first line's mask as under its own. Otherwise its classes are named.

### Listings
- Each line of a listing has its own row and mode, even if a name is repeated or two names are hard
  links.
- Devices, pipes and sockets change as regular files do.
- Blank lines and the `total` lines of `ls` are skipped. A heading from `ls -lR` is put in front of
  the names below it, up to the next `total`.
- Any other line without a mode and a name is an error. So is a line with numbers in front of a mode
  such as `-rw-r--r--`, as from `ls -ls`, `ls -li` or `find -ls`.
- If a line's mode doesn't say the file's kind, blanks after the name are ignored.
- The names that show whether a file is a directory are all that their rows show, with any heading's
  folder, a link's `-> target` or the details before an unknown date. Two that are shown alike, with a
  U+FFFD, may still differ. A heading with no files below it doesn't make a directory.
- A number between a group's words is all digits. An author after those words may be a number only if
  it's the same as the owner.
- Control characters and bytes that aren't UTF-8 in a name are shown as U+FFFD. A script's lines and
  targets are shown in the same way, except that tabs are kept.

### Scripts
- Only spaces and tabs are blanks, and only a line feed ends a line. So a carriage return is a part of
  the last word, as in sh.
- An unquoted `[`, a `~` that begins a word, and a backslash between double quotes are always
  refused. So are a `umask` above 777, and a `cd` with an option, a `*` or no folder.
- `chmod`, `umask`, `cd`, `pushd` or `popd` in the trailing comment of a line that isn't followed gets
  that line refused too. A letter beside one of them may be from any alphabet.
- chmod's change may begin with one dash, as in `chmod -w a`, and `--` may also come after it.
- From a target's first `*` on, only listed names and the folders that they're in are found.
- A target that passes through a listed file that isn't a folder, as `notes.txt/..` does, reaches no
  row.
- A target such as `*/..`, which sh expands to several paths for one file, changes it once for each.
- `..` holds the folder that the script starts in, so `-R` and find go down into that from there.
