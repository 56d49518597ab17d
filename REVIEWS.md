# Reviews

## 2027-01-06, after `preview --combined`

Two bugs, both with unusual names in a listing. Each gives a wrong final mode with no warning.
`--combined` gave no wrong expression.

### What was tried
- 40,000 drawn chains with `umask` lines, under five starting masks, against a separate model of chmod.
  Every expression had its chain's effect on the modes tried, and the rest of the report was unchanged.
  Of those under one mask, 1,500 were compared with `collapse`, and had its very text.
- 10,092 chains of one or two changes, with a copy such as `+u` under 027 or 002. Where a row had no
  expression, a search looked for one of up to two clauses. It found two, which are below.
- 35 small scripts, previewed and then run on real trees: odd names, links, `..`, CR LF, and listings
  from `ls`, `find` and `stat` with various options.
- Options in several orders, inputs that are links, pipes or empty, and changes that look like options.
- 500,000 rows in one folder and in a deep tree, with up to 1,020 lines of chmod and find, and a script
  of 100,000 lines on one row. Each took under 4 s, with `--combined` and without.

### Bugs

**1. A name that begins with a number and has a date in it can lose its start, and be taken for
another file.** This listing is from `find * -printf '%M %p\n'`:

    -rw-r--r-- 2024 Acme Ltd sales invoice 1042 15 Apr 2024 paid.pdf
    -rw-r--r-- paid.pdf

- The script is `chmod 600 paid.pdf`.
- The first row should have its whole name and stay 0644, with `1 of 2 modes would change.` README.md
  allows a mode and a name on each line, and recommends this format. No target reaches that row
  (NOTES.md, rules 12 and 13).
- `preview` prints `0644 -rw-r--r--  ->  0600 -rw-------  paid.pdf` twice, and `2 of 2 modes would
  change.` `explain` shows the same wrong name.
- It also goes wrong the other way. From `stat -c '%A %n' *`, with `2024.txt` and
  `2024 1040 Apr 15 2025 filed.pdf`, `chmod 600 2024*` shows `filed.pdf` staying 0644, and exits with 0.
  dash and chmod leave that file 0600.

**2. A link in a folder named `v1 -> v2` makes the real folder `v1` count as a link.** This listing is
in the same format:

    drwxr-xr-x v1
    -rw-r--r-- v1/key
    drwxr-xr-x v1 -> v2
    lrwxrwxrwx v1 -> v2/old

- The script is `chmod -R go= .`
- `v1` should end as 0700 and `v1/key` as 0600, as dash and chmod leave them (rule 12). The ticket for
  `preview` does end a link's name before ` -> `, but `v1` has a line of its own that says it's a
  directory (rule 11).
- `preview` shows both unchanged, at 0755 and 0644, and exits with 0. `chmod 600 v1/key` is refused,
  with `can't follow the link "v1 -> v2/old"`. With `ls -lR`, the same tree gets the right modes.

### For the owner to decide
Each was seen. Most follow from a limit that README.md or NOTES.md already gives.

- **Should `pushd` and `popd` be refused?** `pushd site` and then `chmod 600 key` shows `./key` changed
  and `site/key` left alone, and exits with 0. bash does the opposite. The only sign is `skipped`.
- **Should a script that stops early be flagged?** Lines after `exit 0` are followed. So are those after
  `set -e` and `chmod -w a`, where `a` is 0666, though that chmod exits with 1 and ends the script.
- **Should a listing whose names are decorated be refused, or warned of?** Each of these exits with 0:
  - `chmod 600 *.sh` misses `a.sh*` from `ls -lF`, and `'b c.sh'` as ls quotes it on a terminal, if
    another row matches. README.md mentions neither.
  - After a French date, `chmod 600 *` is shown changing `.env`, since the name now begins with the
    count of links.
- **Should a blank at the start of a name be kept?** From `find * -printf '%M %p\n'`, the file ` a` is
  read as `a`, and `chmod 700 a` is shown changing it.
- **Should a path that leans on an unlisted folder be flagged?** `chmod 600 missing/../key` shows `key`
  changed, where chmod fails. Run in a folder `w` beside a listed `../w2`, `chmod -R go= ../w*` shows
  nothing in `w` changed, where chmod changes it all. Both exit with 0.
- **Is a missed expression acceptable?** `chmod u+rX a`, `umask 027`, `chmod +u a` gets none, and so
  looks unreached (the open question in NOTES.md). Yet with GNU chmod, `ug+rX` does the same on all 4,096
  modes, for files and directories. The other miss has `o-u` as its first change, and `+u,o-u` would do.
- **Do five digits count as "an octal mode"?** `collapse 755 ug-s` prints `u=rwx,go=rx,ug-s`, though
  `00755` does the same. `chmod 00755 a` is combined as `[=755]`.

## 2027-01-06, a second look

Two more bugs, both with listings from `ls -l`. Each gives a wrong final mode in a preview, and exits
with 0. `translate` and `collapse` gave no wrong answer, and `explain` gave no wrong mode.

### What was tried
- `ls -l` of 8,192 real files and directories, one of each for every mode. Under 199 drawn chains and
  masks, the table of `explain` was what GNU chmod left, and chmod did the same with the text from
  `collapse`. Collapsing that text again didn't change it. A chain of 20,000 copies and X's took 1 s.
- `translate` on all of those modes, then on each column of its own output, and on 31 odd spellings.
  The explanations of 17 odd clauses, such as `o+s`, `=u` and `-X`, were read by eye.
- About 40 small scripts, previewed and then run on real trees: commands that span lines, branches,
  `ls -q`, joined listings, folders named like a `total` or a row, and listings from `tar` and `stat`.
- Piping each report back in. The reports of `explain` and `preview` are refused.
- 500,000 rows under a line for each row, 1,000 `*` targets, and `*` targets that overlap. Each took
  under 5 s without `--combined`. The times with it are below.

### Bugs

**1. With `LC_ALL=C ls -lqR`, a link whose name isn't ASCII can hide a folder beside it from `-R`.**
README.md recommends both `LC_ALL=C` and `-q`. Together they print each such byte as `?`, so any two
Chinese names of one length look alike. This is a folder `发布` and a link `最新` to it:

    .:
    total 4
    -rw-r--r-- 1 root root    0 Jan  6 16:10 index.html
    drwxr-xr-x 2 root root 4096 Jan  6 16:10 ??????
    lrwxrwxrwx 1 root root    6 Jan  6 16:10 ?????? -> ??????

    ./??????:
    total 0
    -rw-r--r-- 1 root root 0 Jan  6 16:10 key

- The script is `chmod -R go= .`
- The folder should end as 0700 and `key` as 0600, as dash and chmod leave them (NOTES.md, rule 12). The
  folder's line says its kind (rule 11), and each line has its own row and mode, even if a name is
  repeated. The script needs neither of the lost names.
- `preview` shows both unchanged, at 0755 and 0644, and says `1 of 4 modes would change.` A regular file
  is hidden in the same way. Without `-q`, the modes are right.
- It looks like the first review's second bug, but no name has an arrow in it.

**2. A line of `ls -l` can lose its file's name if the group has a number among its words.** Groups from
a Windows domain often have blanks. These lines were written by hand, in the layout of `ls -l`:

    -rw-r--r-- 1 ann staff         5 Jan  6 16:08 key1
    -rw-r--r-- 1 ann tier 1 admins 5 Jan  6 16:08 key2
    -rw-r--r-- 1 ann domain users  5 Jan  6 16:08 key3

- The script is `chmod 600 key*`.
- All three should end as 0600 (rule 12). README.md takes the output of `ls -l`, and NOTES.md gives up on
  the name only after an unknown date. This date is English.
- `preview` names the second row `1 ann tier 1 admins 5 Jan  6 16:08 key2`, leaves it at 0644, and says
  `2 of 3 modes would change.` `explain` shows the same wrong name, with the right mode.
- Real output of `ls -ln --author --si` goes wrong in the same way, for a file whose size is `2.0k`.

### For the owner to decide
Each was seen, and exits with 0 unless it says otherwise.

- **Should README.md still recommend `-q` with `LC_ALL=C`?** Apart from the first bug, no target can then
  spell a name that isn't ASCII. `chmod 600 résumé.txt` shows `r??sum??.txt` unchanged, with `nothing
  listed` and exit code 1.
- **Should a line be refused if it's part of a larger command?** README.md says that each line is read by
  itself, but doesn't name these:
  - A `cd s` between a line `(` and a line `)` stays in force. A later `chmod 600 key` shows `s/key`
    changed and `key` left alone, and dash does the opposite.
  - `chmod 600 key` is followed after `echo run \`, after `test -f key ||`, and inside a quoted message of
    several lines. dash runs none of them.
- **Should branches and functions be flagged?** README.md gives this limit, but a file can look safer than
  it will be. With `chmod 666 key` under `if true` and `chmod 600 key` under `else`, `key` is shown as 0600,
  and dash leaves 0666. A function's chmod is followed where it's defined, and not where it's called.
- **Should `$CHMOD 666 key` be refused?** It's skipped, since the word is in capitals.
- **Should a `cd` to an unlisted folder be flagged?** After `cd site`, a mistyped `cd lgos` and `cd ..`,
  `chmod 600 key` shows `site/key` changed. dash changes `./key`. The listing was a whole `ls -laR`.
- **Should `.` count as a directory in a listing without kinds?** From `stat -c '%a %n' . *`, it's shown as
  a regular file, going from 2775 to 2664 under `a-x+X`. That follows README.md, but `.` is never a file.
- **Should a listing with NUL bytes be refused?** `find . -printf '%M %p\0'` gives one row for the whole tree.
- **Is `--combined` fast enough when most rows have lines of their own?** With `chmod 644` for each of
  500,000 rows and 20 lines for the whole tree, it takes 33 s, against 4 s without the option. With 574
  lines whose `*` targets overlap, it takes 22 s against 0.5 s. In each run, all rows got one and the same
  expression. README.md warns only of the second case, and the ticket's own size took under 3 s.
