// These tests run the real main on a simulated machine.
import server/scenarios { CommandResult, run_command }
import ./commands/helpers {
  explanation_of_600, explanation_of_755, preview_of, prints, refuses, text_of, with_tool,
}

const two_keys = ["-rw-r--r-- key", "drwxr-xr-x site", "-rw-r--r-- site/key"]

test "preview gives each line its own targets, under the mask then in force" with scenarios {
  with_tool(() => {
    script = [
      "#!/bin/sh",
      "set -e",
      "",
      "chmod -R u+rwX,go-w site",
      "sudo chmod 600 ./site/private/key   # keep it secret",
      "umask 027",
      "chmod +x site/bin/*.sh",
    ]

    files = [
      "drwxrwxrwx site",
      "-rw-rw-rw- site/index.html",
      "drwxrwsr-x site/private",
      "-rw-r--r-- site/private/key",
      "drwxr-xr-x site/bin",
      "-rw-r--r-- site/bin/run.sh",
      "-rw-r--r-- site/bin/.old.sh",
      "-rw-rw-rw- site.old/index.html",
    ]

    stdout = text_of([
      "Creation mask: 022 (assumed)",
      "",
      "Line 2: set -e",
      "  skipped",
      "Line 4: chmod -R u+rwX,go-w site",
      "  u+rwX",
      "    owner: add read, write and conditional execute",
      "    (conditional execute is only for directories, and files that already have an execute bit)",
      "  go-w",
      "    group and others: remove write",
      "  3 of 7 modes would change.",
      "Line 5: sudo chmod 600 ./site/private/key   # keep it secret",
      explanation_of_600,
      "  1 of 1 mode would change.",
      "Line 6: umask 027",
      "Line 7: chmod +x site/bin/*.sh",
      "  +x",
      "    owner and group: add execute",
      "    (no class is named, so the creation mask holds back write for group; read, write and execute for others)",
      "  1 of 1 mode would change.",
      "",
      "Before               After            Name",
      "0777 drwxrwxrwx  ->  0755 drwxr-xr-x  site",
      "0666 -rw-rw-rw-  ->  0644 -rw-r--r--  site/index.html",
      "2775 drwxrwsr-x  ->  2755 drwxr-sr-x  site/private",
      "0644 -rw-r--r--  ->  0600 -rw-------  site/private/key",
      "0755 drwxr-xr-x  ==  0755 drwxr-xr-x  site/bin",
      "0644 -rw-r--r--  ->  0754 -rwxr-xr--  site/bin/run.sh",
      "0644 -rw-r--r--  ==  0644 -rw-r--r--  site/bin/.old.sh",
      "0666 -rw-rw-rw-  ==  0666 -rw-rw-rw-  site.old/index.html",
      "",
      "5 of 8 modes would change.",
    ])

    expect preview_of(script, files) == CommandResult { stdout }
  })
}

test "preview follows cd and find, on a listing from standard input" with scenarios {
  with_tool(() => {
    script = [
      "cd /srv/app",
      `find . -type d -exec chmod 755 {} +`,
      `sudo find . -type f -exec chmod go-w {} \;`,
      "cd data",
      "chmod g+w ../log*/",
    ]

    files = [
      "drwxrws--- /srv/app",
      "drwx------ /srv/app/data",
      "-rw-rw-rw- /srv/app/data/a.csv",
      "prw-rw-rw- /srv/app/pipe",
      "lrwxrwxrwx /srv/app/latest",
      "drwxr-xr-x /srv/app/logs",
      "-rw-r--r-- /srv/app/login.php",
      "-rw-rw-rw- srv/app/other",
    ]

    stdout = text_of([
      "Creation mask: 022 (assumed)",
      "",
      "Line 1: cd /srv/app",
      `Line 2: find . -type d -exec chmod 755 {} +`,
      explanation_of_755,
      "  2 of 3 modes would change.",
      `Line 3: sudo find . -type f -exec chmod go-w {} \;`,
      "  go-w",
      "    group and others: remove write",
      "  1 of 2 modes would change.",
      "Line 4: cd data",
      "Line 5: chmod g+w ../log*/",
      "  g+w",
      "    group: add write",
      "  1 of 1 mode would change.",
      "",
      "Before               After            Name",
      "2770 drwxrws---  ->  2755 drwxr-sr-x  /srv/app",
      "0700 drwx------  ->  0755 drwxr-xr-x  /srv/app/data",
      "0666 -rw-rw-rw-  ->  0644 -rw-r--r--  /srv/app/data/a.csv",
      "0666 prw-rw-rw-  ==  0666 prw-rw-rw-  /srv/app/pipe",
      "0777 lrwxrwxrwx  ==  0777 lrwxrwxrwx  /srv/app/latest  (a link's own mode never changes)",
      "0755 drwxr-xr-x  ->  0775 drwxrwxr-x  /srv/app/logs",
      "0644 -rw-r--r--  ==  0644 -rw-r--r--  /srv/app/login.php",
      "0666 -rw-rw-rw-  ==  0666 -rw-rw-rw-  srv/app/other",
      "",
      "4 of 8 modes would change.",
    ])

    expect preview_of(script, files, "deploy.sh --listing -") == CommandResult { stdout }
  })
}

test "preview reaches each row that ls -laR has for a directory" with scenarios {
  with_tool(() => {
    script = ["chmod o-rx -R site/", "chmod g+w site", "chmod g+s site/css"]

    files = [
      "site:",
      "total 16",
      "drwxr-xr-x 1 ann staff 12 Jan  6 05:58 .",
      "drwxr-xr-x 1 ann staff 12 Jan  6 05:58 ..",
      "drwxr-xr-x 1 ann staff 12 Jan  6 05:58 css",
      "lrwxrwxrwx 1 ann staff 12 Jan  6 05:58 home -> index.html",
      "-rw-r--r-- 1 ann staff 12 Jan  6 05:58 index.html",
      "",
      "site/css:",
      "total 12",
      "drwxr-xr-x 1 ann staff 12 Jan  6 05:58 .",
      "drwxr-xr-x 1 ann staff 12 Jan  6 05:58 ..",
      "-rw-r--r-- 1 ann staff 12 Jan  6 05:58 a.css",
    ]

    stdout = text_of([
      "Creation mask: 022 (assumed)",
      "",
      "Line 1: chmod o-rx -R site/",
      "  o-rx",
      "    others: remove read and execute",
      "  6 of 6 modes would change.",
      "Line 2: chmod g+w site",
      "  g+w",
      "    group: add write",
      "  2 of 2 modes would change.",
      "Line 3: chmod g+s site/css",
      "  g+s",
      "    group: add set-group-ID",
      "  2 of 2 modes would change.",
      "",
      "Before               After            Name",
      "0755 drwxr-xr-x  ->  0770 drwxrwx---  site/.",
      "0755 drwxr-xr-x  ==  0755 drwxr-xr-x  site/..",
      "0755 drwxr-xr-x  ->  2750 drwxr-s---  site/css",
      "0777 lrwxrwxrwx  ==  0777 lrwxrwxrwx  site/home -> index.html  (a link's own mode never changes)",
      "0644 -rw-r--r--  ->  0640 -rw-r-----  site/index.html",
      "0755 drwxr-xr-x  ->  2750 drwxr-s---  site/css/.",
      "0755 drwxr-xr-x  ->  0770 drwxrwx---  site/css/..",
      "0644 -rw-r--r--  ->  0640 -rw-r-----  site/css/a.css",
      "",
      "6 of 8 modes would change.",
    ])

    expect preview_of(script, files) == CommandResult { stdout }
  })
}

test "preview names the targets that reach no row, and changes a row once for each that does"
    with scenarios {
  with_tool(() => {
    files = [
      "775 my docs",
      "666 my docs/cv.txt",
      "666 my docs/old/cv.txt",
      "666 a*",
      "666 ab",
      "640 web/a#1",
      "640 web/b",
    ]

    script = [
      `mkdir -p "$HOME/abcd"`,
      `  chmod -w 'my docs'/* "a*" "web" logs/*.log`,
      "chmod -R -- o=g,g=u web web/a#1",
    ]

    stdout = text_of([
      "Creation mask: 002",
      "",
      `Line 1: mkdir -p "$HOME/abcd"`,
      "  skipped",
      `Line 2: chmod -w 'my docs'/* "a*" "web" logs/*.log`,
      "  -w",
      "    owner and group: remove write",
      "    (no class is named, so the creation mask holds back write for others)",
      "  nothing listed for web",
      "  nothing listed for logs/*.log",
      "  2 of 2 modes would change.",
      "Line 3: chmod -R -- o=g,g=u web web/a#1",
      "  o=g",
      "    others: set to the permissions that the group now has",
      "    clear the sticky bit",
      "  g=u",
      "    group: set to the permissions that the owner now has",
      "    clear set-group-ID, except on a directory",
      "  2 of 2 modes would change.",
      "",
      "Before               After            Name",
      "0775 drwxrwxr-x  ==  0775 drwxrwxr-x  my docs",
      "0666 -rw-rw-rw-  ->  0446 -r--r--rw-  my docs/cv.txt",
      "0666 -rw-rw-rw-  ==  0666 -rw-rw-rw-  my docs/old/cv.txt",
      "0666 -rw-rw-rw-  ->  0446 -r--r--rw-  a*",
      "0666 -rw-rw-rw-  ==  0666 -rw-rw-rw-  ab",
      "0640 -rw-r-----  ->  0666 -rw-rw-rw-  web/a#1",
      "0640 -rw-r-----  ->  0664 -rw-rw-r--  web/b",
      "",
      "4 of 7 modes would change.",
    ])

    expect preview_of(script, files, "- --listing files --umask 002")
      == CommandResult { exit_code: 1, stdout }
  })
}

test "preview refuses the first line that it can't follow, and says why" with scenarios {
  with_tool(() => {
    files = [
      "drwxr-xr-x 1 ann staff 12 Jan  6 05:58 bin",
      "lrwxrwxrwx 1 ann staff 12 Jan  6 05:58 current -> releases/5",
      "drwxrwxrwx 1 ann staff 12 Jan  6 05:58 releases/5/uploads",
    ]
    through_link = refuses(`line 2 of the script: can't follow the link "current -> releases/5"`)
    expect preview_of(["chmod 700 bin", "chmod -R go-w current/uploads"], files) == through_link
    expect preview_of(["", "cd current", "chmod u+q bin"], files) == through_link

    expect preview_of(
      ["# chmod 777 is never right", "chmod 700 bin", `chmod 600 "$KEYS/id"`, "chmod u+q bin"],
      ["drwxr-xr-x bin"],
    ) == refuses(`line 3 of the script: sh treats $ specially, at "$KEYS/id"`)

    run = ["-rw-r--r-- bin/run"]
    expect preview_of(["echo start", "test -f bin/run && /bin/chmod +x bin/run"], run) == refuses(
      "line 2 of the script: it has chmod, umask or cd, but not in a form that can be followed"
    )
    expect preview_of(["umask 077", "chmod -R u+w bin", "chmod 644 -v bin/run"], run)
      == refuses("line 3 of the script: can't follow the option -v")
  })
}

test "preview needs a script and a listing, and only one may be standard input" with scenarios {
  with_tool(() => {
    expect run_command("preview - --listing -")
      == refuses("the script and the listing can't both be -")
    expect run_command("preview gone --listing -") == refuses(`"gone": no such file or folder`)
    expect run_command("preview -").exit_code == 2
    expect preview_of(["cd a"], ["644"])
      == refuses("line 1 of the listing: expected a file's name after the mode")
  })
}

test "a line's count leaves out a row that its second change puts back" with scenarios {
  with_tool(() => {
    expect preview_of(["chmod o=u,u=g,g=o,o= a a b"], ["640 a", "640 b"]).stdout
      .contains("\n  1 of 2 modes would change.\n")
  })
}

test "a script keeps its tabs, and can't send control codes to the terminal" with scenarios {
  with_tool(() => {
    run = preview_of(["\tchmod\t+x a\u{1b}\r \t"], ["640 a"])
    expect run.exit_code == 1
    expect run.stdout.contains("\nLine 1: chmod\t+x a\u{fffd}\u{fffd}\n")
    expect run.stdout.contains("\n  nothing listed for a\u{fffd}\u{fffd}\n  0 of 0 modes would")
  })
}

test "preview refuses pushd and popd" with scenarios {
  with_tool(() => {
    expect preview_of(["echo pushdown", "pushd site", "chmod 600 key", "popd"], two_keys)
      == refuses("line 2 of the script: can't follow pushd or popd. Use cd")
    expect preview_of(["cd site", "popd >/dev/null", "chmod 600 key"], two_keys)
      == refuses("line 2 of the script: can't follow pushd or popd. Use cd")
  })
}

test "preview refuses a cd in a subshell of several lines" with scenarios {
  with_tool(() => {
    script = [
      `case "$1" in`,
      "  live) echo live ;;",
      "esac",
      "(",
      `  echo "$(date)"`,
      "  cd site",
      ")",
      "chmod 600 key",
    ]

    expect preview_of(script, two_keys)
      == refuses("line 6 of the script: can't follow cd or umask while an earlier ( is open")
  })
}

test "preview refuses a chmod that continues a skipped line" with scenarios {
  with_tool(() => {
    reason = `it continues a skipped line that ends with \, | or &&`
    script = [
      "chmod 700 site",
      "test -f key ||  ",
      "",
      "  # only if it is missing",
      "  chmod 600 key",
    ]
    expect preview_of(script, two_keys) == refuses("line 5 of the script: {reason}")
    expect preview_of([`echo run \`, "chmod 600 key"], two_keys)
      == refuses("line 2 of the script: {reason}")
  })
}

test "preview follows a chmod in a subshell, and any line once a command has ended" with scenarios {
  with_tool(() => {
    script = [
      "# step one (of two",
      "(",
      "  chmod 600 key",
      ")",
      `echo one \`,
      "  two",
      "cd site",
      "chmod 640 key",
    ]

    expect preview_of(script, two_keys) == prints([
      "Creation mask: 022 (assumed)",
      "",
      "Line 2: (",
      "  skipped",
      "Line 3: chmod 600 key",
      explanation_of_600,
      "  1 of 1 mode would change.",
      "Line 4: )",
      "  skipped",
      `Line 5: echo one \`,
      "  skipped",
      "Line 6: two",
      "  skipped",
      "Line 7: cd site",
      "Line 8: chmod 640 key",
      "  640",
      "    owner: set to read and write",
      "    group: set to read",
      "    others: set to no permissions",
      "    clear set-user-ID and set-group-ID, except on a directory",
      "    clear the sticky bit",
      "  1 of 1 mode would change.",
      "",
      "Before               After            Name",
      "0644 -rw-r--r--  ->  0600 -rw-------  key",
      "0755 drwxr-xr-x  ==  0755 drwxr-xr-x  site",
      "0644 -rw-r--r--  ->  0640 -rw-r-----  site/key",
      "",
      "2 of 3 modes would change.",
    ])
  })
}

test "-R reaches a folder and a file that ls -q prints as it does a link" with scenarios {
  with_tool(() => {
    script = ["chmod -R go= ."]
    files = [
      ".:",
      "total 4",
      "-rw-r--r-- 1 root root    0 Jan  6 16:10 index.html",
      "drwxr-xr-x 2 root root 4096 Jan  6 16:10 ??????",
      "lrwxrwxrwx 1 root root    6 Jan  6 16:10 ?????? -> ??????",
      "lrwxrwxrwx 1 root root   10 Jan  6 16:10 ??? -> index.html",
      "-rw-rw-r-- 1 root root    0 Jan  6 16:10 ???",
      "",
      "./??????:",
      "total 0",
      "-rw-r--r-- 1 root root 0 Jan  6 16:10 key",
    ]

    expect preview_of(script, files) == prints([
      "Creation mask: 022 (assumed)",
      "",
      "Line 1: chmod -R go= .",
      "  go=",
      "    group and others: set to no permissions",
      "    clear set-group-ID, except on a directory",
      "    clear the sticky bit",
      "  4 of 4 modes would change.",
      "",
      "Before               After            Name",
      "0644 -rw-r--r--  ->  0600 -rw-------  ./index.html",
      "0755 drwxr-xr-x  ->  0700 drwx------  ./??????",
      "0777 lrwxrwxrwx  ==  0777 lrwxrwxrwx  ./?????? -> ??????  (a link's own mode never changes)",
      "0777 lrwxrwxrwx  ==  0777 lrwxrwxrwx  ./??? -> index.html  (a link's own mode never changes)",
      "0664 -rw-rw-r--  ->  0600 -rw-------  ./???",
      "0644 -rw-r--r--  ->  0600 -rw-------  ./??????/key",
      "",
      "4 of 6 modes would change.",
    ])
  })
}

test "-R and find reach a folder whose name a link has before its first arrow" with scenarios {
  with_tool(() => {
    script = ["chmod -R go= .", `find . -type f -exec chmod g+r {} +`]
    files = [
      "drwxr-xr-x v1 -> v2",
      "lrwxrwxrwx v1 -> v2/old",
      "drwxr-xr-x v1",
      "-rw-r--r-- v1/key",
      "lrwxrwxrwx current",
      "-rw-r--r-- current/key",
    ]

    expect preview_of(script, files) == prints([
      "Creation mask: 022 (assumed)",
      "",
      "Line 1: chmod -R go= .",
      "  go=",
      "    group and others: set to no permissions",
      "    clear set-group-ID, except on a directory",
      "    clear the sticky bit",
      "  3 of 3 modes would change.",
      `Line 2: find . -type f -exec chmod g+r {} +`,
      "  g+r",
      "    group: add read",
      "  1 of 1 mode would change.",
      "",
      "Before               After            Name",
      "0755 drwxr-xr-x  ->  0700 drwx------  v1 -> v2",
      "0777 lrwxrwxrwx  ==  0777 lrwxrwxrwx  v1 -> v2/old  (a link's own mode never changes)",
      "0755 drwxr-xr-x  ->  0700 drwx------  v1",
      "0644 -rw-r--r--  ->  0640 -rw-r-----  v1/key",
      "0777 lrwxrwxrwx  ==  0777 lrwxrwxrwx  current  (a link's own mode never changes)",
      "0644 -rw-r--r--  ==  0644 -rw-r--r--  current/key",
      "",
      "3 of 6 modes would change.",
    ])
  })
}

test "a row keeps its name after a group with a number in it, or a size with a k" with scenarios {
  with_tool(() => {
    script = ["chmod 600 key*"]
    files = [
      "-rw-r--r-- 1 ann domain users  5 Jan  6 16:08 key1",
      "-rw-r--r-- 1 ann tier 1 admins 5 Jan  6 16:08 key2",
      "-rw-r--r-- 1 0 0 0 2.0k Jan  6 16:08 key3",
      "-rw-r--r-- 1 ann level 2 help desk 1.2M 2027-01-06 16:08 key4",
      "-rw-r--r-- 1 ann staff 837 janv.  6 05:58 6 May 2024 notes",
    ]

    expect preview_of(script, files) == prints([
      "Creation mask: 022 (assumed)",
      "",
      "Line 1: chmod 600 key*",
      explanation_of_600,
      "  4 of 4 modes would change.",
      "",
      "Before               After            Name",
      "0644 -rw-r--r--  ->  0600 -rw-------  key1",
      "0644 -rw-r--r--  ->  0600 -rw-------  key2",
      "0644 -rw-r--r--  ->  0600 -rw-------  key3",
      "0644 -rw-r--r--  ->  0600 -rw-------  key4",
      "0644 -rw-r--r--  ==  0644 -rw-r--r--  1 ann staff 837 janv.  6 05:58 6 May 2024 notes",
      "",
      "4 of 5 modes would change.",
    ])
  })
}
