// The report that preview gives for a script that it follows.

import server/scenarios { CommandResult }
import ./helpers { explanation_of_600, explanation_of_755, preview_of, text_of, with_tool }

test "preview gives each line its own targets, under the mask then in force" with scenarios {
  with_tool(() => {
    script = [
      "#!/bin/sh",
      "set -e",
      "",
      "chmod -R u+rwX,go-w site",
      "sudo chmod 600 ./site/private/key   # keep it secret",
      "umask 027",
      "chmod +x site/bin/*.sh",
    ]

    files = [
      "drwxrwxrwx site",
      "-rw-rw-rw- site/index.html",
      "drwxrwsr-x site/private",
      "-rw-r--r-- site/private/key",
      "drwxr-xr-x site/bin",
      "-rw-r--r-- site/bin/run.sh",
      "-rw-r--r-- site/bin/.old.sh",
      "-rw-rw-rw- site.old/index.html",
    ]

    stdout = text_of([
      "Creation mask: 022 (assumed)",
      "",
      "Line 2: set -e",
      "  skipped",
      "Line 4: chmod -R u+rwX,go-w site",
      "  u+rwX",
      "    owner: add read, write and conditional execute",
      "    (conditional execute is only for directories, and files that already have an execute bit)",
      "  go-w",
      "    group and others: remove write",
      "  3 of 7 modes would change.",
      "Line 5: sudo chmod 600 ./site/private/key   # keep it secret",
      explanation_of_600,
      "  1 of 1 mode would change.",
      "Line 6: umask 027",
      "Line 7: chmod +x site/bin/*.sh",
      "  +x",
      "    owner and group: add execute",
      "    (no class is named, so the creation mask holds back write for group; read, write and execute for others)",
      "  1 of 1 mode would change.",
      "",
      "Before               After            Name",
      "0777 drwxrwxrwx  ->  0755 drwxr-xr-x  site",
      "0666 -rw-rw-rw-  ->  0644 -rw-r--r--  site/index.html",
      "2775 drwxrwsr-x  ->  2755 drwxr-sr-x  site/private",
      "0644 -rw-r--r--  ->  0600 -rw-------  site/private/key",
      "0755 drwxr-xr-x  ==  0755 drwxr-xr-x  site/bin",
      "0644 -rw-r--r--  ->  0754 -rwxr-xr--  site/bin/run.sh",
      "0644 -rw-r--r--  ==  0644 -rw-r--r--  site/bin/.old.sh",
      "0666 -rw-rw-rw-  ==  0666 -rw-rw-rw-  site.old/index.html",
      "",
      "5 of 8 modes would change.",
    ])

    expect preview_of(script, files) == CommandResult { stdout }
  })
}

test "preview follows cd and find, on a listing from standard input" with scenarios {
  with_tool(() => {
    script = [
      "cd /srv/app",
      `find . -type d -exec chmod 755 {} +`,
      `sudo find . -type f -exec chmod go-w {} \;`,
      "cd data",
      "chmod g+w ../log*/",
    ]

    files = [
      "drwxrws--- /srv/app",
      "drwx------ /srv/app/data",
      "-rw-rw-rw- /srv/app/data/a.csv",
      "prw-rw-rw- /srv/app/pipe",
      "lrwxrwxrwx /srv/app/latest",
      "drwxr-xr-x /srv/app/logs",
      "-rw-r--r-- /srv/app/login.php",
      "-rw-rw-rw- srv/app/other",
    ]

    stdout = text_of([
      "Creation mask: 022 (assumed)",
      "",
      "Line 1: cd /srv/app",
      `Line 2: find . -type d -exec chmod 755 {} +`,
      explanation_of_755,
      "  2 of 3 modes would change.",
      `Line 3: sudo find . -type f -exec chmod go-w {} \;`,
      "  go-w",
      "    group and others: remove write",
      "  1 of 2 modes would change.",
      "Line 4: cd data",
      "Line 5: chmod g+w ../log*/",
      "  g+w",
      "    group: add write",
      "  1 of 1 mode would change.",
      "",
      "Before               After            Name",
      "2770 drwxrws---  ->  2755 drwxr-sr-x  /srv/app",
      "0700 drwx------  ->  0755 drwxr-xr-x  /srv/app/data",
      "0666 -rw-rw-rw-  ->  0644 -rw-r--r--  /srv/app/data/a.csv",
      "0666 prw-rw-rw-  ==  0666 prw-rw-rw-  /srv/app/pipe",
      "0777 lrwxrwxrwx  ==  0777 lrwxrwxrwx  /srv/app/latest  (a link's own mode never changes)",
      "0755 drwxr-xr-x  ->  0775 drwxrwxr-x  /srv/app/logs",
      "0644 -rw-r--r--  ==  0644 -rw-r--r--  /srv/app/login.php",
      "0666 -rw-rw-rw-  ==  0666 -rw-rw-rw-  srv/app/other",
      "",
      "4 of 8 modes would change.",
    ])

    expect preview_of(script, files, "deploy.sh --listing -") == CommandResult { stdout }
  })
}

test "preview names the targets that reach no row, and changes a row once for each that does"
    with scenarios {
  with_tool(() => {
    files = [
      "775 my docs",
      "666 my docs/cv.txt",
      "666 my docs/old/cv.txt",
      "666 a*",
      "666 ab",
      "640 web/a#1",
      "640 web/b",
    ]

    script = [
      `mkdir -p "$HOME/abcd"`,
      `  chmod -w 'my docs'/* "a*" "web" logs/*.log`,
      "chmod -R -- o=g,g=u web web/a#1",
    ]

    stdout = text_of([
      "Creation mask: 002",
      "",
      `Line 1: mkdir -p "$HOME/abcd"`,
      "  skipped",
      `Line 2: chmod -w 'my docs'/* "a*" "web" logs/*.log`,
      "  -w",
      "    owner and group: remove write",
      "    (no class is named, so the creation mask holds back write for others)",
      "  nothing listed for web",
      "  nothing listed for logs/*.log",
      "  2 of 2 modes would change.",
      "Line 3: chmod -R -- o=g,g=u web web/a#1",
      "  o=g",
      "    others: set to the permissions that the group now has",
      "    clear the sticky bit",
      "  g=u",
      "    group: set to the permissions that the owner now has",
      "    clear set-group-ID, except on a directory",
      "  2 of 2 modes would change.",
      "",
      "Before               After            Name",
      "0775 drwxrwxr-x  ==  0775 drwxrwxr-x  my docs",
      "0666 -rw-rw-rw-  ->  0446 -r--r--rw-  my docs/cv.txt",
      "0666 -rw-rw-rw-  ==  0666 -rw-rw-rw-  my docs/old/cv.txt",
      "0666 -rw-rw-rw-  ->  0446 -r--r--rw-  a*",
      "0666 -rw-rw-rw-  ==  0666 -rw-rw-rw-  ab",
      "0640 -rw-r-----  ->  0666 -rw-rw-rw-  web/a#1",
      "0640 -rw-r-----  ->  0664 -rw-rw-r--  web/b",
      "",
      "4 of 7 modes would change.",
    ])

    expect preview_of(script, files, "- --listing files --umask 002")
      == CommandResult { exit_code: 1, stdout }
  })
}

test "a line's count leaves out a row that its second change puts back" with scenarios {
  with_tool(() => {
    expect preview_of(["chmod o=u,u=g,g=o,o= a a b"], ["640 a", "640 b"]).stdout
      .contains("\n  1 of 2 modes would change.\n")
  })
}

test "a script keeps its tabs, and can't send control codes to the terminal" with scenarios {
  with_tool(() => {
    run = preview_of(["\tchmod\t+x a\u{1b}\r \t"], ["640 a"])
    expect run.exit_code == 1
    expect run.stdout.contains("\nLine 1: chmod\t+x a\u{fffd}\u{fffd}\n")
    expect run.stdout.contains("\n  nothing listed for a\u{fffd}\u{fffd}\n  0 of 0 modes would")
  })
}
