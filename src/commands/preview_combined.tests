// The expressions that preview adds to its table with --combined.

import server/scenarios { CommandResult, run_command }
import ./helpers {
  explanation_of_600, explanation_of_755, preview_of, prints, refuses, text_of, with_tool,
}

test "--combined ends each row that's reached with one expression" with scenarios {
  with_tool(() => {
    script = ["set -e", "chmod -R go-w site", "chmod u+x site/*.sh", "chmod 600 site/key"]

    files = [
      "drwxrwxrwx site",
      "-rw-rw-rw- site/run.sh",
      "-rw-r--r-- site/index.html",
      "-rw-rw-r-- site/key",
      "lrwxrwxrwx site/home -> index.html",
      "-rw-rw-rw- notes.txt",
    ]

    stdout = text_of([
      "Creation mask: 022 (assumed)",
      "",
      "Line 1: set -e",
      "  skipped",
      "Line 2: chmod -R go-w site",
      "  go-w",
      "    group and others: remove write",
      "  3 of 4 modes would change.",
      "Line 3: chmod u+x site/*.sh",
      "  u+x",
      "    owner: add execute",
      "  1 of 1 mode would change.",
      "Line 4: chmod 600 site/key",
      explanation_of_600,
      "  1 of 1 mode would change.",
      "",
      "Before               After            Name",
      "0777 drwxrwxrwx  ->  0755 drwxr-xr-x  site  [go-w]",
      "0666 -rw-rw-rw-  ->  0744 -rwxr--r--  site/run.sh  [go-w,u+x]",
      "0644 -rw-r--r--  ==  0644 -rw-r--r--  site/index.html  [go-w]",
      "0664 -rw-rw-r--  ->  0600 -rw-------  site/key  [600]",
      "0777 lrwxrwxrwx  ==  0777 lrwxrwxrwx  site/home -> index.html  (a link's own mode never changes)",
      "0666 -rw-rw-rw-  ==  0666 -rw-rw-rw-  notes.txt",
      "",
      "3 of 6 modes would change.",
    ])

    expect preview_of(script, files, "deploy.sh --listing files --combined")
      == CommandResult { stdout }
  })
}

test "a combined expression is octal if an octal mode does the same" with scenarios {
  with_tool(() => {
    script = [
      "cd /srv/app",
      `find . -type d -exec chmod 755 {} +`,
      `find . -type f -exec chmod 644 {} +`,
      "chmod g+ws data",
      "chmod a+x bin/run",
    ]

    files = [
      "drwx------ /srv/app",
      "drwx------ /srv/app/data",
      "-rw------- /srv/app/data/a.csv",
      "-rw------- /srv/app/bin/run",
      "prw-rw-rw- /srv/app/pipe",
    ]

    stdout = text_of([
      "Creation mask: 022 (assumed)",
      "",
      "Line 1: cd /srv/app",
      `Line 2: find . -type d -exec chmod 755 {} +`,
      explanation_of_755,
      "  2 of 2 modes would change.",
      `Line 3: find . -type f -exec chmod 644 {} +`,
      "  644",
      "    owner: set to read and write",
      "    group and others: set to read",
      "    clear set-user-ID and set-group-ID, except on a directory",
      "    clear the sticky bit",
      "  2 of 2 modes would change.",
      "Line 4: chmod g+ws data",
      "  g+ws",
      "    group: add write and set-group-ID",
      "  1 of 1 mode would change.",
      "Line 5: chmod a+x bin/run",
      "  a+x",
      "    everyone: add execute",
      "  1 of 1 mode would change.",
      "",
      "Before               After            Name",
      "0700 drwx------  ->  0755 drwxr-xr-x  /srv/app  [755]",
      "0700 drwx------  ->  2775 drwxrwsr-x  /srv/app/data  [2775]",
      "0600 -rw-------  ->  0644 -rw-r--r--  /srv/app/data/a.csv  [644]",
      "0600 -rw-------  ->  0755 -rwxr-xr-x  /srv/app/bin/run  [755]",
      "0666 prw-rw-rw-  ==  0666 prw-rw-rw-  /srv/app/pipe",
      "",
      "4 of 5 modes would change.",
    ])

    expect preview_of(script, files, "--combined deploy.sh --listing -") == CommandResult { stdout }
  })
}

test "a row that's reached has an expression even if it stays the same" with scenarios {
  with_tool(() => {
    script = [
      "chmod a+x a",
      "chmod u+r a b",
      "chmod u+w a b",
      "chmod go-w a",
      "chmod a-x a",
      "chmod u+u c",
      "chmod o+ d",
    ]

    files = [
      "466 a",
      "644 b",
      "640 c",
      "755 d/",
    ]

    stdout = text_of([
      "Creation mask: 022 (assumed)",
      "",
      "Line 1: chmod a+x a",
      "  a+x",
      "    everyone: add execute",
      "  1 of 1 mode would change.",
      "Line 2: chmod u+r a b",
      "  u+r",
      "    owner: add read",
      "  0 of 2 modes would change.",
      "Line 3: chmod u+w a b",
      "  u+w",
      "    owner: add write",
      "  1 of 2 modes would change.",
      "Line 4: chmod go-w a",
      "  go-w",
      "    group and others: remove write",
      "  1 of 1 mode would change.",
      "Line 5: chmod a-x a",
      "  a-x",
      "    everyone: remove execute",
      "  1 of 1 mode would change.",
      "Line 6: chmod u+u c",
      "  u+u",
      "    owner: add the permissions that the owner now has",
      "  0 of 1 mode would change.",
      "Line 7: chmod o+ d",
      "  o+",
      "    change nothing",
      "  0 of 1 mode would change.",
      "",
      "Before               After            Name",
      "0466 -r--rw-rw-  ->  0644 -rw-r--r--  a  [u+rw,go-w,a-x]",
      "0644 -rw-r--r--  ==  0644 -rw-r--r--  b  [u+rw]",
      "0640 -rw-r-----  ==  0640 -rw-r-----  c  [a+]",
      "0755 drwxr-xr-x  ==  0755 drwxr-xr-x  d/  [a+]",
      "",
      "1 of 4 modes would change.",
    ])

    expect preview_of(script, files, "deploy.sh --listing files --combined")
      == CommandResult { stdout }
  })
}

test "a change that reaches a row twice is combined twice" with scenarios {
  with_tool(() => {
    files = [
      "750 web",
      "640 web/a",
      "640 web/b",
    ]

    script = ["chmod -R o=g,g=u web web/a logs"]

    stdout = text_of([
      "Creation mask: 022 (assumed)",
      "",
      "Line 1: chmod -R o=g,g=u web web/a logs",
      "  o=g",
      "    others: set to the permissions that the group now has",
      "    clear the sticky bit",
      "  g=u",
      "    group: set to the permissions that the owner now has",
      "    clear set-group-ID, except on a directory",
      "  nothing listed for logs",
      "  3 of 3 modes would change.",
      "",
      "Before               After            Name",
      "0750 drwxr-x---  ->  0775 drwxrwxr-x  web  [o=g,g=u]",
      "0640 -rw-r-----  ->  0666 -rw-rw-rw-  web/a  [go=u]",
      "0640 -rw-r-----  ->  0664 -rw-rw-r--  web/b  [o=g,g=u]",
      "",
      "3 of 3 modes would change.",
    ])

    expect preview_of(script, files, "- --combined --listing files")
      == CommandResult { exit_code: 1, stdout }
  })
}

test "a combined expression is for the mask that's given" with scenarios {
  with_tool(() => {
    script = [
      "chmod u+x a b",
      "chmod +x a",
      "chmod =rw c",
      "chmod g+r c",
    ]

    files = [
      "-rw-r--r-- a",
      "-rw-r--r-- b",
      "-rwxrwxrwx c",
    ]

    stdout = text_of([
      "Creation mask: 077",
      "",
      "Line 1: chmod u+x a b",
      "  u+x",
      "    owner: add execute",
      "  2 of 2 modes would change.",
      "Line 2: chmod +x a",
      "  +x",
      "    owner: add execute",
      "    (no class is named, so the creation mask holds back read, write and execute for group and others)",
      "  0 of 1 mode would change.",
      "Line 3: chmod =rw c",
      "  =rw",
      "    owner: set to read and write",
      "    group and others: set to no permissions",
      "    clear set-user-ID and set-group-ID, except on a directory",
      "    clear the sticky bit",
      "    (no class is named, so the creation mask holds back read, write and execute for group and others)",
      "  1 of 1 mode would change.",
      "Line 4: chmod g+r c",
      "  g+r",
      "    group: add read",
      "  1 of 1 mode would change.",
      "",
      "Before               After            Name",
      "0644 -rw-r--r--  ->  0744 -rwxr--r--  a  [u+x]",
      "0644 -rw-r--r--  ->  0744 -rwxr--r--  b  [u+x]",
      "0777 -rwxrwxrwx  ->  0640 -rw-r-----  c  [640]",
      "",
      "3 of 3 modes would change.",
    ])

    expect preview_of(script, files, "deploy.sh --listing files --combined --umask 077")
      == CommandResult { stdout }
  })
}

test "after a umask line, a combined expression is still for the first mask" with scenarios {
  with_tool(() => {
    files = ["644 a", "644 b", "600 c", "600 d"]
    script = [
      "chmod +w a",
      "umask 027",
      "chmod +x a b",
      "chmod +u c d",
      "chmod 400 d",
    ]

    expect preview_of(script, files, "- --listing files --combined").stdout.ends_with(text_of([
      "0644 -rw-r--r--  ->  0754 -rwxr-xr--  a  [+w,ug+x]",
      "0644 -rw-r--r--  ->  0754 -rwxr-xr--  b  [ug+x]",
      "0600 -rw-------  ->  0640 -rw-r-----  c",
      "0600 -rw-------  ->  0400 -r--------  d  [400]",
      "",
      "4 of 4 modes would change.",
    ]))
  })
}

test "a row for which no expression is found ends like one that wasn't reached" with scenarios {
  with_tool(() => {
    script = [
      "chmod +w a",
      "umask 027",
      "chmod +x a b",
      "chmod +u c",
    ]
    files = [
      "-r--r--r-- a",
      "-rw-r--r-- b",
      "-rwx------ c",
      "-rw-r--r-- d",
    ]

    expect preview_of(script, files, "deploy.sh --listing files --combined") == prints([
      "Creation mask: 022 (assumed)",
      "",
      "Line 1: chmod +w a",
      "  +w",
      "    owner: add write",
      "    (no class is named, so the creation mask holds back write for group and others)",
      "  1 of 1 mode would change.",
      "Line 2: umask 027",
      "Line 3: chmod +x a b",
      "  +x",
      "    owner and group: add execute",
      "    (no class is named, so the creation mask holds back write for group; read, write and execute for others)",
      "  2 of 2 modes would change.",
      "Line 4: chmod +u c",
      "  +u",
      "    owner: add the permissions that the owner now has",
      "    group: add read and execute, as far as the owner now has that",
      "    (no class is named, so the creation mask holds back write for group; read, write and execute for others)",
      "  1 of 1 mode would change.",
      "",
      "Before               After            Name",
      "0444 -r--r--r--  ->  0754 -rwxr-xr--  a  [+w,ug+x]",
      "0644 -rw-r--r--  ->  0754 -rwxr-xr--  b  [ug+x]",
      "0700 -rwx------  ->  0750 -rwxr-x---  c",
      "0644 -rw-r--r--  ==  0644 -rw-r--r--  d",
      "",
      "3 of 4 modes would change.",
    ])
  })
}

test "--combined is only for preview, and a refused script still prints nothing" with scenarios {
  with_tool(() => {
    script = ["chmod u+x a", "chmod 600 $KEY"]
    files = ["-rw-r--r-- a"]
    expect preview_of(script, files, "deploy.sh --listing files --combined")
      == refuses(`line 2 of the script: sh treats $ specially, at $KEY`)

    run = run_command("explain u+x --combined")
    expect run.exit_code == 2 and run.stdout == ""
  })
}
