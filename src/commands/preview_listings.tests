// The rows that preview reaches in listings that have repeated names, links or odd lines of ls.

import server/scenarios { CommandResult }
import ./helpers { explanation_of_600, preview_of, prints, text_of, with_tool }

test "preview reaches each row that ls -laR has for a directory" with scenarios {
  with_tool(() => {
    script = ["chmod o-rx -R site/", "chmod g+w site", "chmod g+s site/css"]

    files = [
      "site:",
      "total 16",
      "drwxr-xr-x 1 ann staff 12 Jan  6 05:58 .",
      "drwxr-xr-x 1 ann staff 12 Jan  6 05:58 ..",
      "drwxr-xr-x 1 ann staff 12 Jan  6 05:58 css",
      "lrwxrwxrwx 1 ann staff 12 Jan  6 05:58 home -> index.html",
      "-rw-r--r-- 1 ann staff 12 Jan  6 05:58 index.html",
      "",
      "site/css:",
      "total 12",
      "drwxr-xr-x 1 ann staff 12 Jan  6 05:58 .",
      "drwxr-xr-x 1 ann staff 12 Jan  6 05:58 ..",
      "-rw-r--r-- 1 ann staff 12 Jan  6 05:58 a.css",
    ]

    stdout = text_of([
      "Creation mask: 022 (assumed)",
      "",
      "Line 1: chmod o-rx -R site/",
      "  o-rx",
      "    others: remove read and execute",
      "  6 of 6 modes would change.",
      "Line 2: chmod g+w site",
      "  g+w",
      "    group: add write",
      "  2 of 2 modes would change.",
      "Line 3: chmod g+s site/css",
      "  g+s",
      "    group: add set-group-ID",
      "  2 of 2 modes would change.",
      "",
      "Before               After            Name",
      "0755 drwxr-xr-x  ->  0770 drwxrwx---  site/.",
      "0755 drwxr-xr-x  ==  0755 drwxr-xr-x  site/..",
      "0755 drwxr-xr-x  ->  2750 drwxr-s---  site/css",
      "0777 lrwxrwxrwx  ==  0777 lrwxrwxrwx  site/home -> index.html  (a link's own mode never changes)",
      "0644 -rw-r--r--  ->  0640 -rw-r-----  site/index.html",
      "0755 drwxr-xr-x  ->  2750 drwxr-s---  site/css/.",
      "0755 drwxr-xr-x  ->  0770 drwxrwx---  site/css/..",
      "0644 -rw-r--r--  ->  0640 -rw-r-----  site/css/a.css",
      "",
      "6 of 8 modes would change.",
    ])

    expect preview_of(script, files) == CommandResult { stdout }
  })
}

test "a row keeps its name after a group with a number in it, or a size with a k" with scenarios {
  with_tool(() => {
    script = ["chmod 600 key*"]
    files = [
      "-rw-r--r-- 1 ann domain users  5 Jan  6 16:08 key1",
      "-rw-r--r-- 1 ann tier 1 admins 5 Jan  6 16:08 key2",
      "-rw-r--r-- 1 0 0 0 2.0k Jan  6 16:08 key3",
      "-rw-r--r-- 1 ann level 2 help desk 1.2M 2027-01-06 16:08 key4",
      "-rw-r--r-- 1 ann staff 837 janv.  6 05:58 6 May 2024 notes",
    ]

    expect preview_of(script, files) == prints([
      "Creation mask: 022 (assumed)",
      "",
      "Line 1: chmod 600 key*",
      explanation_of_600,
      "  4 of 4 modes would change.",
      "",
      "Before               After            Name",
      "0644 -rw-r--r--  ->  0600 -rw-------  key1",
      "0644 -rw-r--r--  ->  0600 -rw-------  key2",
      "0644 -rw-r--r--  ->  0600 -rw-------  key3",
      "0644 -rw-r--r--  ->  0600 -rw-------  key4",
      "0644 -rw-r--r--  ==  0644 -rw-r--r--  1 ann staff 837 janv.  6 05:58 6 May 2024 notes",
      "",
      "4 of 5 modes would change.",
    ])
  })
}

test "-R reaches a folder and a file that ls -q prints as it does a link" with scenarios {
  with_tool(() => {
    script = ["chmod -R go= ."]
    files = [
      ".:",
      "total 4",
      "-rw-r--r-- 1 root root    0 Jan  6 16:10 index.html",
      "drwxr-xr-x 2 root root 4096 Jan  6 16:10 ??????",
      "lrwxrwxrwx 1 root root    6 Jan  6 16:10 ?????? -> ??????",
      "lrwxrwxrwx 1 root root   10 Jan  6 16:10 ??? -> index.html",
      "-rw-rw-r-- 1 root root    0 Jan  6 16:10 ???",
      "",
      "./??????:",
      "total 0",
      "-rw-r--r-- 1 root root 0 Jan  6 16:10 key",
    ]

    expect preview_of(script, files) == prints([
      "Creation mask: 022 (assumed)",
      "",
      "Line 1: chmod -R go= .",
      "  go=",
      "    group and others: set to no permissions",
      "    clear set-group-ID, except on a directory",
      "    clear the sticky bit",
      "  4 of 4 modes would change.",
      "",
      "Before               After            Name",
      "0644 -rw-r--r--  ->  0600 -rw-------  ./index.html",
      "0755 drwxr-xr-x  ->  0700 drwx------  ./??????",
      "0777 lrwxrwxrwx  ==  0777 lrwxrwxrwx  ./?????? -> ??????  (a link's own mode never changes)",
      "0777 lrwxrwxrwx  ==  0777 lrwxrwxrwx  ./??? -> index.html  (a link's own mode never changes)",
      "0664 -rw-rw-r--  ->  0600 -rw-------  ./???",
      "0644 -rw-r--r--  ->  0600 -rw-------  ./??????/key",
      "",
      "4 of 6 modes would change.",
    ])
  })
}

test "-R and find reach a folder whose name a link has before its first arrow" with scenarios {
  with_tool(() => {
    script = ["chmod -R go= .", `find . -type f -exec chmod g+r {} +`]
    files = [
      "drwxr-xr-x v1 -> v2",
      "lrwxrwxrwx v1 -> v2/old",
      "drwxr-xr-x v1",
      "-rw-r--r-- v1/key",
      "lrwxrwxrwx current",
      "-rw-r--r-- current/key",
    ]

    expect preview_of(script, files) == prints([
      "Creation mask: 022 (assumed)",
      "",
      "Line 1: chmod -R go= .",
      "  go=",
      "    group and others: set to no permissions",
      "    clear set-group-ID, except on a directory",
      "    clear the sticky bit",
      "  3 of 3 modes would change.",
      `Line 2: find . -type f -exec chmod g+r {} +`,
      "  g+r",
      "    group: add read",
      "  1 of 1 mode would change.",
      "",
      "Before               After            Name",
      "0755 drwxr-xr-x  ->  0700 drwx------  v1 -> v2",
      "0777 lrwxrwxrwx  ==  0777 lrwxrwxrwx  v1 -> v2/old  (a link's own mode never changes)",
      "0755 drwxr-xr-x  ->  0700 drwx------  v1",
      "0644 -rw-r--r--  ->  0640 -rw-r-----  v1/key",
      "0777 lrwxrwxrwx  ==  0777 lrwxrwxrwx  current  (a link's own mode never changes)",
      "0644 -rw-r--r--  ==  0644 -rw-r--r--  current/key",
      "",
      "3 of 6 modes would change.",
    ])
  })
}

test "-R and find reach what's listed through a link, if a line gives its name as a directory"
    with scenarios {
  with_tool(() => {
    script = [
      `find . -name '*.pyc' -exec rm {} \;`,
      `find . -type f -exec chmod o-r {} \; # no peeking`,
      "chmod -R g+w .",
    ]
    files = [
      "drwxr-xr-x .",
      "lrwxrwxrwx ./current",
      "drwxr-xr-x current/",
      "-rw-r--r-- current/key",
      "lrwxrwxrwx ./old -> v1",
      "755 old",
      "644 old/key",
    ]

    expect preview_of(script, files) == prints([
      "Creation mask: 022 (assumed)",
      "",
      `Line 1: find . -name '*.pyc' -exec rm {} \;`,
      "  skipped",
      `Line 2: find . -type f -exec chmod o-r {} \; # no peeking`,
      "  o-r",
      "    others: remove read",
      "  1 of 1 mode would change.",
      "Line 3: chmod -R g+w .",
      "  g+w",
      "    group: add write",
      "  3 of 3 modes would change.",
      "",
      "Before               After            Name",
      "0755 drwxr-xr-x  ->  0775 drwxrwxr-x  .",
      "0777 lrwxrwxrwx  ==  0777 lrwxrwxrwx  ./current  (a link's own mode never changes)",
      "0755 drwxr-xr-x  ->  0775 drwxrwxr-x  current/",
      "0644 -rw-r--r--  ->  0660 -rw-rw----  current/key",
      "0777 lrwxrwxrwx  ==  0777 lrwxrwxrwx  ./old -> v1  (a link's own mode never changes)",
      "0755 drwxr-xr-x  ==  0755 drwxr-xr-x  old",
      "0644 -rw-r--r--  ==  0644 -rw-r--r--  old/key",
      "",
      "3 of 7 modes would change.",
    ])
  })
}
