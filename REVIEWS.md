# Reviews

## 2027-01-06, after `preview --combined`

Two bugs, both with unusual names in a listing. Each gives a wrong final mode with no warning.
`--combined` gave no wrong expression.

### What was tried
- 40,000 drawn chains with `umask` lines, under five starting masks, against a separate model of chmod.
  Every expression had its chain's effect on the modes tried, and the rest of the report was unchanged.
  Of those under one mask, 1,500 were compared with `collapse`, and had its very text.
- 10,092 chains of one or two changes, with a copy such as `+u` under 027 or 002. Where a row had no
  expression, a search looked for one of up to two clauses. It found two, which are below.
- 35 small scripts, previewed and then run on real trees: odd names, links, `..`, CR LF, and listings
  from `ls`, `find` and `stat` with various options.
- Options in several orders, inputs that are links, pipes or empty, and changes that look like options.
- 500,000 rows in one folder and in a deep tree, with up to 1,020 lines of chmod and find, and a script
  of 100,000 lines on one row. Each took under 4 s, with `--combined` and without.

### Bugs

**1. A name that begins with a number and has a date in it can lose its start, and be taken for
another file.** This listing is from `find * -printf '%M %p\n'`:

    -rw-r--r-- 2024 Acme Ltd sales invoice 1042 15 Apr 2024 paid.pdf
    -rw-r--r-- paid.pdf

- The script is `chmod 600 paid.pdf`.
- The first row should have its whole name and stay 0644, with `1 of 2 modes would change.` README.md
  allows a mode and a name on each line, and recommends this format. No target reaches that row
  (NOTES.md, rules 12 and 13).
- `preview` prints `0644 -rw-r--r--  ->  0600 -rw-------  paid.pdf` twice, and `2 of 2 modes would
  change.` `explain` shows the same wrong name.
- It also goes wrong the other way. From `stat -c '%A %n' *`, with `2024.txt` and
  `2024 1040 Apr 15 2025 filed.pdf`, `chmod 600 2024*` shows `filed.pdf` staying 0644, and exits with 0.
  dash and chmod leave that file 0600.

**2. A link in a folder named `v1 -> v2` makes the real folder `v1` count as a link.** This listing is
in the same format:

    drwxr-xr-x v1
    -rw-r--r-- v1/key
    drwxr-xr-x v1 -> v2
    lrwxrwxrwx v1 -> v2/old

- The script is `chmod -R go= .`
- `v1` should end as 0700 and `v1/key` as 0600, as dash and chmod leave them (rule 12). The ticket for
  `preview` does end a link's name before ` -> `, but `v1` has a line of its own that says it's a
  directory (rule 11).
- `preview` shows both unchanged, at 0755 and 0644, and exits with 0. `chmod 600 v1/key` is refused,
  with `can't follow the link "v1 -> v2/old"`. With `ls -lR`, the same tree gets the right modes.

### For the owner to decide
Each was seen. Most follow from a limit that README.md or NOTES.md already gives.

- **Should `pushd` and `popd` be refused?** `pushd site` and then `chmod 600 key` shows `./key` changed
  and `site/key` left alone, and exits with 0. bash does the opposite. The only sign is `skipped`.
- **Should a script that stops early be flagged?** Lines after `exit 0` are followed. So are those after
  `set -e` and `chmod -w a`, where `a` is 0666, though that chmod exits with 1 and ends the script.
- **Should a listing whose names are decorated be refused, or warned of?** Each of these exits with 0:
  - `chmod 600 *.sh` misses `a.sh*` from `ls -lF`, and `'b c.sh'` as ls quotes it on a terminal, if
    another row matches. README.md mentions neither.
  - After a French date, `chmod 600 *` is shown changing `.env`, since the name now begins with the
    count of links.
- **Should a blank at the start of a name be kept?** From `find * -printf '%M %p\n'`, the file ` a` is
  read as `a`, and `chmod 700 a` is shown changing it.
- **Should a path that leans on an unlisted folder be flagged?** `chmod 600 missing/../key` shows `key`
  changed, where chmod fails. Run in a folder `w` beside a listed `../w2`, `chmod -R go= ../w*` shows
  nothing in `w` changed, where chmod changes it all. Both exit with 0.
- **Is a missed expression acceptable?** `chmod u+rX a`, `umask 027`, `chmod +u a` gets none, and so
  looks unreached (the open question in NOTES.md). Yet with GNU chmod, `ug+rX` does the same on all 4,096
  modes, for files and directories. The other miss has `o-u` as its first change, and `+u,o-u` would do.
- **Do five digits count as "an octal mode"?** `collapse 755 ug-s` prints `u=rwx,go=rx,ug-s`, though
  `00755` does the same. `chmod 00755 a` is combined as `[=755]`.
