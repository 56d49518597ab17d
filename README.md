# filemode

filemode shows what a chmod command or a whole deployment script would do to your files, before you
run it. It explains changes such as `u+rwX,go-w` in plain words, collapses a chain of them into one
expression, and translates among the octal, symbolic and listing forms of a mode. It follows GNU chmod.
It works from a text listing, so it never touches the files that it talks about.

- [Using it](#using-it) has an example of each command.
- [What it reads](#what-it-reads) describes listings, scripts and arguments.
- [Limits](#limits) says where an answer can differ from what would really happen.
- [What's proved](#whats-proved) and [what's only tested](#whats-only-tested) say how far to trust it.

## Using it

Run `stet build`, which writes the program to tmp/main, and copy that to a folder on your PATH under
the name `filemode`. You can then run the examples below, in order, in an empty folder.

### Explain changes, and see what they would do

Give `explain` one or more changes, and a listing if you want to see each mode before and after.

```console
$ printf '466 notes.txt\n577 deploy.sh\n2600 site/\n644 index.html\n' > files
$ filemode explain u+rwX,go-w g-w --umask 022 --listing files
Creation mask: 022

u+rwX
  owner: add read, write and conditional execute
  (conditional execute is only for directories, and files that already have an execute bit)
go-w
  group and others: remove write
g-w
  group: remove write

As one expression, under this mask: u+rwX,go-w

Before               After            Name
0466 -r--rw-rw-  ->  0644 -rw-r--r--  notes.txt
0577 -r-xrwxrwx  ->  0755 -rwxr-xr-x  deploy.sh
2600 drw---S---  ->  2700 drwx--S---  site/
0644 -rw-r--r--  ==  0644 -rw-r--r--  index.html

3 of 4 modes would change.
```

Each change stands for one run of chmod, in order. The creation mask is octal. If you give none,
`explain` assumes 022 and says so.

The best way to list real files is `find . -printf '%M %p\n'`, and the output of `ls -l` works too. With
`--listing -`, the listing is read from standard input.

### Preview a deployment script

`preview` follows a script's lines of chmod, find, umask and cd, and skips the others. It takes a
listing and `--umask` as `explain` does.

```console
$ cat > deploy.sh <<'END'
#!/bin/sh
set -e
chmod -R go-w site
umask 027
cd site
sudo chmod +x bin/*.sh logs   # make them runnable
END
$ cat > site-files <<'END'
drwxrwxrwx site
-rw-rw-rw- site/index.html
drwxr-xr-x site/bin
-rw-r--r-- site/bin/run.sh
END
$ filemode preview deploy.sh --listing site-files
Creation mask: 022 (assumed)

Line 2: set -e
  skipped
Line 3: chmod -R go-w site
  go-w
    group and others: remove write
  2 of 4 modes would change.
Line 4: umask 027
Line 5: cd site
Line 6: sudo chmod +x bin/*.sh logs   # make them runnable
  +x
    owner and group: add execute
    (no class is named, so the creation mask holds back write for group; read, write and execute for others)
  nothing listed for logs
  1 of 1 mode would change.

Before               After            Name
0777 drwxrwxrwx  ->  0755 drwxr-xr-x  site
0666 -rw-rw-rw-  ->  0644 -rw-r--r--  site/index.html
0755 drwxr-xr-x  ==  0755 drwxr-xr-x  site/bin
0644 -rw-r--r--  ->  0754 -rwxr-xr--  site/bin/run.sh

3 of 4 modes would change.
```

This run exits with 1, because the target `logs` reached no row. If a script has a line that may matter
and can't be followed, `preview` refuses the script, names the first such line and says why.

With `--combined`, each row ends with one expression for all the changes that reached it, in order. The
rest of the report is the same.

```console
$ filemode preview deploy.sh --listing site-files --combined | tail -n 7
Before               After            Name
0777 drwxrwxrwx  ->  0755 drwxr-xr-x  site  [go-w]
0666 -rw-rw-rw-  ->  0644 -rw-r--r--  site/index.html  [go-w]
0755 drwxr-xr-x  ==  0755 drwxr-xr-x  site/bin  [go-w]
0644 -rw-r--r--  ->  0754 -rwxr-xr--  site/bin/run.sh  [go-w,ug+x]

3 of 4 modes would change.
```

The expression is for the mask on the report's first line, and is written as `collapse --umask` writes
one. So a change after a `umask` line is reworded, as `+x` under 027 became `ug+x` here. The expression
doesn't depend on the row's mode or kind. A link, or a row that no target reached, has none.

### Collapse a chain

`collapse` writes several changes as one, without the useless clauses.

```console
$ filemode collapse a+x u+r u+w go-w a-x
u+rw,go-w,a-x
$ filemode collapse 644 u+x g+s
2744
$ filemode collapse u+w +w
u+w,+w
$ filemode collapse u+w +w --umask 022
u+w
```

The expression has the chain's effect on every file and directory, under every creation mask. With
`--umask` it only has to hold under that mask, so more may go. It's a plain octal mode if one of up to
four digits does the same, and `a+` if the chain does nothing.

### Translate a mode

`translate` takes a mode in any form, and shows it in all three.

```console
$ filemode translate 2755 drwxrwxrwt u=rw,go=r
2755  rwxr-sr-x  u=rwx,g=rxs,o=rx
1777  rwxrwxrwt  u=rwx,g=rwx,o=rwxt
0644  rw-r--r--  u=rw,g=r,o=r
```

A change such as `go-w` isn't a mode, since its result depends on the file. Use `explain` for that.

## What it reads

### Listings

A listing can be the output of `ls -l` or `ls -lR`, or have a mode and a name on each line. It may join
several runs of `ls`, and lines of your own.

If a line's mode doesn't say what kind of file it is, it's a directory if its name ends with `/`, or if
any other line's name begins with that name and a `/`. Otherwise it's a regular file. For this, names
are compared byte for byte, so `site/a/b` makes `site` a directory, and `./site/a` doesn't.

### Scripts

Blank lines and comment lines are ignored, and lines of these four forms are followed, in order:

```text
chmod [-R] [--] CHANGE TARGET...
find TARGET... -type f -exec chmod CHANGE {} +
umask OCTAL
cd FOLDER
```

- `-R` may come anywhere before `--`, and other options are refused. find may have `-type d`, and may
  end with `\;`. A `sudo` before chmod or find is ignored.
- Blanks, quotes and a trailing comment work as in sh. Anything else that sh treats specially, such as
  `$DIR`, `?`, `&&` or a backslash, is refused, except `*` in a target. So is a brace list, such as
  `{a,b}` or `{1..3}`, since bash expands it and dash doesn't.
- Any other line is skipped, but is refused if it has `chmod`, `umask`, `cd`, `pushd` or `popd` with no
  letter or digit beside it.
- A `cd` or `umask` is refused while a `(` in an earlier skipped line is still open. Each `)` in a
  skipped line closes one, if any is open. chmod and find are still followed there.
- A line that would be followed is refused if the line before it was skipped and ends with `\`, `|` or
  `&&`. Trailing blanks, blank lines and comment lines are passed over.

### A script's targets

- Targets and listed names are compared as paths, so `site`, `./site/` and `site//css/..` are the
  same. A target that ends with `/` matches only directories.
- An unquoted `*` matches any characters within one part of a path, but not a leading dot. `.*` matches
  `.` and `..`, as in dash and in bash before 5.2. So `chmod -R 700 .*` reaches the folder above.
- A `*` is refused if it yields a name such as `-w` where chmod or find would take that for an option.
  Writing `./*` avoids that.
- `-R` and find also reach all that's under a matching folder, listed or not, apart from
  [links](#links). A row that two targets reach is changed twice.
- A `cd` to a listed file that isn't a folder is refused. sh would stay where it was, and run the later
  lines there.

### Arguments and exit codes

Whatever chmod takes as a change is a change, even `-u` or `--u`, and `--umask` has no short form. So
`filemode collapse -u 022 u+x` collapses three changes, and prints `122`. Even `-rw-r--r--` is a change
that removes permissions, except to `translate`, which reads it as a listing.

For `preview`, either the script or the listing may be `-` for standard input, but not both.

The exit code is 0 for success, 1 if a target in a previewed script reached no row, 2 for a wrong
argument or listing or a refused script, and 3 if output was lost. With 2, nothing goes to standard
output.

## Limits

Most of these give no warning, so a file can look safer than it will be.

### Listings without kinds

A listing without kinds, as from `stat -c '%a %n'` or `find . -printf '%m %p\n'`, can't show that an
empty directory, one whose contents are left out, or a link isn't a regular file. Even `.` is taken for a
regular file, unless another name begins with `./`. So list real files with their kinds, as `ls -lq` and
`find . -printf '%M %p\n'` do.

### The layout of ls

- Run `ls` with `LC_ALL=C.UTF-8`. A `total` line in another language is refused, and its dates aren't
  known. Under `LC_ALL=C`, `ls -q` prints a name that isn't ASCII as `??????`, which no target spells.
- The known dates are English ones, with or without seconds, and those of `--time-style=iso`, `long-iso`
  and `full-iso`. After any other, all that follows the mode is taken as the name. A target then misses
  that file, and a `*` matches it even if its real name begins with a dot.
- A group may have one number between its words, as `tier 1 admins` does, and a size may end with `k`,
  as from `ls --si`. If a group has more numbers, or a word such as `2nd`, all that follows the mode may
  be taken as the name.
- A line with an unknown date can be misread if its name has a known one, and what comes before that
  fits the layout. `ann staff 837 today 5 May 6 2024 notes` is given the group `staff 837 today`.
- `ls -s` or `ls -i` without `-l` gives lines such as `4 notes`, which is read as mode 0004.
- `644 a:` just above a `total` is taken for a heading, and gets no row. `2024 photos:` with no `total`
  below it is taken for a file with mode 2024.
- Files that follow an `ls -lR` with no `total` of their own, as from `ls -ld`, are taken to be in its
  last folder.

### Names

- A name loses its leading blanks, and its start too if that looks like the details of `ls -l`, as in
  `2024 1040 Apr 15 2025 filed.pdf`. Listing with `find .` avoids both.
- Marks from `ls -F` and quotes from ls become part of a name, so `*.sh` misses `a.sh*`.
- A name with a line break in it is read as two lines. `ls -q` prevents that.
- A NUL byte ends no line, so `find . -printf '%M %p\0'` gives one row for the whole tree.

### Links

- A symbolic link's own mode never changes. What chmod would do to its target isn't shown, unless the
  target is listed too.
- chmod follows a link that it's given. So a preview refuses a target or a `cd` that matches a listed
  link or passes through one, even by a `*`, and even if another row has the link's name.
- `-R` and find reach a row with the same name as a link only if its line gives another kind. They reach
  what's under that name only if a line gives it as a directory.
- A link that's listed as a directory too, as by `ls -la current/` or `find current/`, looks like two
  files with one name. So `-R` and find reach that directory and what was listed through it. chmod only
  changes those if it also comes to the folder that the link leads to.
- A link's name ends before its first ` -> `. So a link that find lists in a folder `v1 -> v2` is taken
  to be called `v1`, and `chmod 600 v1/key` is refused.
- Hard links and unlisted links can't be seen. Nor can it be seen that a name that's listed through a
  link is the same file as another.

### Folders and rights in a preview

- Relative names in the listing start where the script starts. That folder's own path isn't known, so
  `a` is never the same as `/srv/app/a` or `../app/a`. From `..`, only a bare `*` matches that folder,
  and `../a*` doesn't. If the script begins with `cd /srv/app`, list absolute paths.
- Every folder that the script names is taken to exist, even if it isn't listed. So a mistyped `cd` is
  followed, and `chmod 600 missing/../key` is shown changing `key`, though both would fail.
- Every chmod is taken to be allowed, as it is for root. A real `sudo` may also add to the creation mask.

### What a preview doesn't follow

- Skipped lines, such as `if` or `cp`, are taken to do nothing, so `exit` and `set -e` stop nothing.
- A line that's inside an `if`, a loop, a function or a here-document is followed just once, where it's
  written. So both branches of an `if` are followed, and a function's chmod isn't followed where it's
  called.
- `$CHMOD 600 key` is skipped, since the word is in capitals.
- A quote that spans lines isn't seen, so a line inside it may be followed.
- The rules for `(` and for a line's end don't treat quotes or a trailing comment specially. So a `cd`
  after `echo "("` is refused, and a chmod after `test -f key || # why` is followed. A `)` that's
  quoted, or ends a pattern of `case`, closes a subshell's `(` too early.
- A line's end only bears on the next line. So a chmod in a block that begins with `test -f key || {`
  is followed.

### Collapsed and combined expressions

- An expression isn't always the shortest there is. A plain octal mode is only written if up to four
  digits will do. So `collapse 755 ug-s` prints `u=rwx,go=rx,ug-s`, though `00755` does the same, and
  `00755` itself is written as `=755`.
- If an expression begins with `-`, write `chmod -- EXPRESSION`. Without the `--`, GNU chmod leaves the
  same modes, but exits with 1 whenever the mask has made a difference.
- With `--combined`, a row has no expression if none is found that does just the same. It isn't marked,
  so it ends like a row that no target reached. That takes a copy such as `+u` or `-g`, with no class in
  front, under a later mask that holds back a part of a class. Under 027, `+u` gives the group the
  owner's read and execute but not write, which nothing does under 022.
- Such a row still gets an expression if, say, `g-w` or an octal mode follows, but a more roundabout one
  may be missed. `u+rX` and then `+u` under 027 gets none, though `ug+rX` would do.
- `--combined` is quick when many rows are reached by the same lines, since those share the work. It's
  slower when most rows have lines of their own, or when many overlapping `*` targets give them chains of
  their own. On 500,000 rows, that has taken over half a minute, against a few seconds without it.

### Other versions of chmod

The answers are for GNU chmod, and another may act differently. Two of its rules matter most:
- Whether a file already has an execute bit is judged when the X is reached, so `a-x,a+X` leaves a
  regular file without execute. BSD and macOS look at the mode from before the whole expression, so
  a collapsed expression with an X may act differently there.
- A directory keeps set-user-ID and set-group-ID under `755` or `g=rx`. It loses them only to `g-s`
  and the like, to five digits (`00755`) or to an operator with digits (`=755`).

## What's proved

`stet prove` has the compiler prove what follows. The end of this section says where the proofs stop.

### Modes

- All 4,096 modes read back unchanged from their octal digits, and from their nine listing letters.
  The digits are the mode in base 8.
- `translate` takes a symbolic mode if, and only if, it leaves every regular file with the same mode
  under every mask, and reads it as that mode. Text that's also a listing, such as `-rw-r--r--`, is
  read as a listing instead.

### Changes

- A change is accepted if, and only if, it fits the grammar in src/grammar.stet, and it's read as
  that grammar says.
- Each operator sets or clears each of the twelve bits as chmod's rules say. Those are written out
  in src/actions.stet, as `is_set_after`.
- A capital X acts as x on a directory or a file with an execute bit, and as nothing on any other
  file. A file with no execute bit gets none from any chain, unless a small x or a digit asks for one.
- A symbolic clause that names classes leaves the others alone. One that names none grants nothing
  that's in the creation mask.
- An octal change of up to four digits leaves just that mode, except that a directory also keeps its
  set-user-ID and set-group-ID bits.

### Collapsing

- `collapse` refuses no valid changes, and its search always ends.
- The text that it prints is a valid change, with the same effect as the changes that it was given:
  on every mode, for files and directories, under every mask or the one given.
- No clause, nor any run of neighboring clauses, can be deleted from that text and leave a change
  with the same effect. A chain that does nothing is written as `a+`.

### A file's kind

These hold once each line's name, mode and any kind have been read.

- Working out the kinds keeps the entry for each of those lines, in order, with its name and mode.
- A line that gives its kind keeps it, whatever is listed under it.
- Any other is a directory if its name ends with `/`, or if a name anywhere in the listing begins with
  it and a `/`. Otherwise it's a regular file.

### The before-and-after table of `explain`

- It has one line for each entry that was read from the listing, in order.
- A row shows, in octal and in letters, the entry's mode and the one that the changes as given would
  leave. That's under the mask on the report's first line, which is the one given, or else 022.
- The arrow is `==` just where those two are equal, and the count at the end is of the other rows.

### Previewing a script

- A line is read as one to ignore only if it's blank or a comment.
- A line with the word `chmod`, `umask`, `cd`, `pushd` or `popd` is never read as one to skip. That's
  only tested where the word touches a character that isn't ASCII.
- When a line of chmod or find is followed, it looks for each of its targets once, from the current
  folder. It changes a row once for each time that the row is found, under the current mask. Finding
  the rows is only tested.
- The report ends with a table of every row, in which a row that no target found has its listed mode.

### Combined expressions

- With `--combined`, each time that a line finds a row, its change and the current mask are added to
  the row's chain.
- An expression that's shown is a valid change with no useless clause. Under the mask that the script
  starts with, it has the effect of that chain on every mode, for files and directories. So it takes the
  row from its listed mode to its final one. Where a change was reworded after a `umask` line, that
  effect is checked on every call, and nothing is shown if the check fails.
- A row that was found has an expression if all of its changes ran under the starting mask.
- An expression only adds two spaces and itself, in brackets, to the end of its row. Without the
  option, no row has one.

### Your files

The program only reads files, and runs no other program.

### Where the proofs stop

- They start once the command line has been split into changes and options, and each line of the
  listing has been read. They end at the text that main is about to print.
- They cover the parts of a preview, and not the whole. It's only tested that every line is carried
  out once and in order, that `umask` and `cd` take effect, and that a good script isn't refused. So is
  that `preview` heeds `--umask` and `--combined`, and prints the mask that it really starts with.
- They go by this project's own statement of chmod's grammar and rules. That those are GNU's is only
  tested.
- They don't rule out a panic, such as for lack of memory, and set no limit on time.

## What's only tested

`stet test --scripts` runs all of the tests. A script in test/ is skipped if the machine lacks a tool
that it needs, such as dash, bash or GNU chmod.

### Against the real tools

- test/against_chmod.py runs GNU chmod on real files. It checks that the table is what chmod leaves, and
  that the two accept the same changes. It also checks that chmod does the same with a printed expression
  as with its chain, and needs each of its clauses.
- test/against_sh.py has dash run 300 drawn scripts on real trees, and checks that a preview's final modes
  are the ones that they leave. That takes in reading a script's words and commands, following `umask`
  and `cd`, finding a target's rows and refusing links. It also has chmod apply each combined expression,
  and checks that `--combined` leaves the rest of the report alone.
- test/against_bash.py draws 400 scripts with commands of several lines. Each has to be refused, or show
  the modes that bash leaves. That tests the refusal of a line that continues a skipped one, and of a `cd`
  or `umask` after an open `(`.
- test/against_ls.py checks each line's kind, mode and name, in what GNU ls prints for oddly named files
  in each style of date. test/against_find.py expects the same table for a real tree that's listed with
  kinds and without.

### The rest

- A test checks that an explanation is true. It reads the English, does what that says, and compares the
  mode. It tries every symbolic action, under all 512 masks if it names no class, and every octal one,
  each on eight modes as a file and as a directory.
- A test draws listings in which rows have a link's name, in any order, and checks which of them `-R` and
  find reach.
- Tests check that `explain` and `--combined` show the very text that `collapse` writes, and that a row
  that wasn't reached has no expression. To see that one is found after a `umask` line, a test tries each
  action that names no class, under all 512 masks.
- Tests check that the nine letters are the ones that `ls` shows for a mode, and that a row has its file's
  name and kind.
- Tests check the line that `translate` prints for all 4,096 modes, and that it reads a mode with a kind
  in front, such as `drwxr-xr-x`.
- What a preview says under each line, with its count, is only tested. So are which clauses are merged,
  the reading of options, the messages and exit codes, and the rest of the layout.
- test/size.sh tries the speed. It runs 50,000 clauses on 500,000 files, and reads a shuffled tree of
  500,000 names with no kinds. It previews 1,000 lines for single files and 20 for the whole of that tree,
  with `--combined` and without.
- test/readme.py runs the examples on this page.

## What's checked as it runs

package.stet lets the program read only the listing and its first operand, which is `preview`'s
script, and write no file. Indexes and sums that the compiler hasn't proved safe are checked too, and
a failed check stops the program.
