# filemode

Translates among the octal, symbolic and listing forms of Unix file modes, explains chmod changes,
and collapses a chain of them into one expression. It follows GNU chmod, and never touches the files
that it talks about.

Build it with `stet build`, which writes tmp/main. The examples call that `filemode`.

## Translate a mode

    $ filemode translate 2755 drwxrwxrwt u=rw,go=r
    2755  rwxr-sr-x  u=rwx,g=rxs,o=rx
    1777  rwxrwxrwt  u=rwx,g=rwx,o=rwxt
    0644  rw-r--r--  u=rw,g=r,o=r

A change such as `go-w` isn't a mode, since its result depends on the file. Use `explain` for that.

## Explain changes, and see what they would do

    $ printf '466 notes.txt\n577 deploy.sh\n2600 site/\n644 index.html\n' > files
    $ filemode explain u+rwX,go-w g-w --umask 022 --listing files
    Creation mask: 022

    u+rwX
      owner: add read, write and conditional execute
      (conditional execute is only for directories, and files that already have an execute bit)
    go-w
      group and others: remove write
    g-w
      group: remove write

    As one expression, under this mask: u+rwX,go-w

    Before               After            Name
    0466 -r--rw-rw-  ->  0644 -rw-r--r--  notes.txt
    0577 -r-xrwxrwx  ->  0755 -rwxr-xr-x  deploy.sh
    2600 drw---S---  ->  2700 drwx--S---  site/
    0644 -rw-r--r--  ==  0644 -rw-r--r--  index.html

    3 of 4 modes would change.

Each argument is one run of chmod, in order. The creation mask is octal, and is 022 if you give none.

The listing is optional, and `--listing -` reads it from standard input. It can be the output of
`ls -l` or `ls -lR`, or have a mode and a name on each line. If a line's mode doesn't say what kind of
file it is, a name that ends with `/` is a directory, and any other is a regular file.

## Collapse a chain

    $ filemode collapse a+x u+r u+w go-w a-x
    u+rw,go-w,a-x
    $ filemode collapse 644 u+x g+s
    2744
    $ filemode collapse u+w +w
    u+w,+w
    $ filemode collapse u+w +w --umask 022
    u+w

The expression has the chain's effect on every file and directory, under every creation mask. With
`--umask` it only has to hold under that mask, so more may go. It's written in octal if an octal mode
does the same, and as `a+` if the chain does nothing. It isn't always the shortest there is.

The exit code is 0 for success, 2 for a wrong argument or listing, and 3 if output was lost. After a
wrong argument or listing, nothing goes to standard output.

## What's proved

- All 4,096 modes read back unchanged from their octal digits, and from their nine listing letters.
- A capital X acts as x on a directory or a file with an execute bit, and as nothing on any other
  file. A file with no execute bit gets none from any chain, unless a small x or a digit asks for one.
- A symbolic clause that names classes leaves the others alone. One that names none grants nothing
  that's in the creation mask.
- An octal change of up to four digits leaves just that mode, except that a directory also keeps its
  set-user-ID and set-group-ID bits.
- A collapsed chain has the same effect as the original, on every mode, for files and directories,
  under every mask or the one given. So does an octal mode that's written in its place.
- No clause, nor any run of neighboring clauses, can be left out of a collapsed chain without changing
  its effect.

Those about changes begin once a change has been read, and end before it's written as text.

## What's only tested

- That the modes after a change are the ones that GNU chmod leaves, that the two accept the same
  changes, and that chmod does the same with a printed expression as with its chain.
  test/against_chmod.py compares them on real files.
- Reading and writing changes, the symbolic form of a mode, reading listings, and the wording and
  layout of what's printed.
- That collapsing ends, and which clauses it merges. test/size.sh runs 50,000 clauses on 500,000 files.

package.stet lets the program read only the listing and write no file, which is enforced as it runs.
