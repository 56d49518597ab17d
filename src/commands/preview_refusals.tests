// The scripts and arguments that preview refuses, and those that it only just takes.

import server/scenarios { run_command }
import ./helpers { explanation_of_600, preview_of, prints, refuses, with_tool }

const two_keys = ["-rw-r--r-- key", "drwxr-xr-x site", "-rw-r--r-- site/key"]

test "preview needs a script and a listing, and only one may be standard input" with scenarios {
  with_tool(() => {
    expect run_command("preview - --listing -")
      == refuses("the script and the listing can't both be -")
    expect run_command("preview gone --listing -") == refuses(`"gone": no such file or folder`)
    expect run_command("preview -").exit_code == 2
    expect preview_of(["cd a"], ["644"])
      == refuses("line 1 of the listing: expected a file's name after the mode")
  })
}

test "preview refuses the first line that it can't follow, and says why" with scenarios {
  with_tool(() => {
    files = [
      "drwxr-xr-x 1 ann staff 12 Jan  6 05:58 bin",
      "lrwxrwxrwx 1 ann staff 12 Jan  6 05:58 current -> releases/5",
      "drwxrwxrwx 1 ann staff 12 Jan  6 05:58 releases/5/uploads",
    ]
    through_link = refuses(`line 2 of the script: can't follow the link "current -> releases/5"`)
    expect preview_of(["chmod 700 bin", "chmod -R go-w current/uploads"], files) == through_link
    expect preview_of(["", "cd current", "chmod u+q bin"], files) == through_link

    expect preview_of(
      ["# chmod 777 is never right", "chmod 700 bin", `chmod 600 "$KEYS/id"`, "chmod u+q bin"],
      ["drwxr-xr-x bin"],
    ) == refuses(`line 3 of the script: sh treats $ specially, at "$KEYS/id"`)

    run = ["-rw-r--r-- bin/run"]
    expect preview_of(["echo start", "test -f bin/run && /bin/chmod +x bin/run"], run) == refuses(
      "line 2 of the script: it has chmod, umask or cd, but not in a form that can be followed"
    )
    expect preview_of(["umask 077", "chmod -R u+w bin", "chmod 644 -v bin/run"], run)
      == refuses("line 3 of the script: can't follow the option -v")
  })
}

test "a # that touches find's last semicolon begins no comment" with scenarios {
  with_tool(() => {
    script = ["chmod 600 key", `find . -type f -exec chmod 644 {} \;# all`]
    expect preview_of(script, ["-rw-r--r-- key"])
      == refuses(`line 2 of the script: sh treats \ specially, at \;# all`)
  })
}

test "preview refuses pushd and popd" with scenarios {
  with_tool(() => {
    expect preview_of(["echo pushdown", "pushd site", "chmod 600 key", "popd"], two_keys)
      == refuses("line 2 of the script: can't follow pushd or popd. Use cd")
    expect preview_of(["cd site", "popd >/dev/null", "chmod 600 key"], two_keys)
      == refuses("line 2 of the script: can't follow pushd or popd. Use cd")
  })
}

test "preview refuses a cd in a subshell of several lines" with scenarios {
  with_tool(() => {
    script = [
      `case "$1" in`,
      "  live) echo live ;;",
      "esac",
      "(",
      `  echo "$(date)"`,
      "  cd site",
      ")",
      "chmod 600 key",
    ]

    expect preview_of(script, two_keys)
      == refuses("line 6 of the script: can't follow cd or umask while an earlier ( is open")
  })
}

test "preview refuses a chmod that continues a skipped line" with scenarios {
  with_tool(() => {
    reason = `it continues a skipped line that ends with \, | or &&`
    script = [
      "chmod 700 site",
      "test -f key ||  ",
      "",
      "  # only if it is missing",
      "  chmod 600 key",
    ]
    expect preview_of(script, two_keys) == refuses("line 5 of the script: {reason}")
    expect preview_of([`echo run \`, "chmod 600 key"], two_keys)
      == refuses("line 2 of the script: {reason}")
  })
}

test "preview follows a chmod in a subshell, and any line once a command has ended" with scenarios {
  with_tool(() => {
    script = [
      "# step one (of two",
      "(",
      "  chmod 600 key",
      ")",
      `echo one \`,
      "  two",
      "cd site",
      "chmod 640 key",
    ]

    expect preview_of(script, two_keys) == prints([
      "Creation mask: 022 (assumed)",
      "",
      "Line 2: (",
      "  skipped",
      "Line 3: chmod 600 key",
      explanation_of_600,
      "  1 of 1 mode would change.",
      "Line 4: )",
      "  skipped",
      `Line 5: echo one \`,
      "  skipped",
      "Line 6: two",
      "  skipped",
      "Line 7: cd site",
      "Line 8: chmod 640 key",
      "  640",
      "    owner: set to read and write",
      "    group: set to read",
      "    others: set to no permissions",
      "    clear set-user-ID and set-group-ID, except on a directory",
      "    clear the sticky bit",
      "  1 of 1 mode would change.",
      "",
      "Before               After            Name",
      "0644 -rw-r--r--  ->  0600 -rw-------  key",
      "0755 drwxr-xr-x  ==  0755 drwxr-xr-x  site",
      "0644 -rw-r--r--  ->  0640 -rw-r-----  site/key",
      "",
      "2 of 3 modes would change.",
    ])
  })
}
