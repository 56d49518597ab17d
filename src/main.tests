// These tests run the real main on a simulated machine.
import server/scenarios { CommandResult, run_command, write_file }

fn with_tool(scene: fn()) { scenarios.run(main, autostart: false, scene) }

fn prints(lines: [Str]) -> CommandResult { CommandResult { stdout: lines.join("\n") + "\n" } }

fn refuses(message: Str) -> CommandResult {
  CommandResult { exit_code: 2, stderr: "filemode: {message}\n" }
}

test "translate takes a mode in any form, even one that looks like an option" with scenarios {
  with_tool(() => {
    expect run_command("translate 2755 -rw-r--r-- ---------- --x--x--x drwxrwxrwt") == prints([
      "2755  rwxr-sr-x  u=rwx,g=rxs,o=rx",
      "0644  rw-r--r--  u=rw,g=r,o=r",
      "0000  ---------  u=,g=,o=",
      "0111  --x--x--x  u=x,g=x,o=x",
      "1777  rwxrwxrwt  u=rwx,g=rwx,o=rwxt",
    ])

    expect run_command("translate u=rw,go=r") == prints(["0644  rw-r--r--  u=rw,g=r,o=r"])
  })
}

test "translate prints nothing if any mode is wrong" with scenarios {
  with_tool(() => {
    expect run_command("translate 644 789")
      == refuses(`"789" isn't a mode. Write one as 2755, rwxr-sr-x or u=rwx,g=rxs,o=rx`)
    expect run_command("translate").exit_code == 2
  })
}

test "collapse prints just the expression" with scenarios {
  with_tool(() => {
    expect run_command("collapse a+x u+rw,go-w a-x") == prints(["u+rw,go-w,a-x"])
    expect run_command("collapse -x -w") == prints(["-wx"])
    expect run_command("collapse ug+w +w") == prints(["ug+w,+w"])
    expect run_command("collapse ug+w +w --umask 0022") == prints(["ug+w"])
  })
}

test "a wrong change or mask is refused" with scenarios {
  with_tool(() => {
    expect run_command("collapse u+x g+rq") == refuses(
      "can't read the change \"g+rq\" at q: after +, - or = come letters from rwxXst, or just one of u, g and o"
    )
    expect run_command("collapse u+x,") == refuses(
      "can't read the change \"u+x,\" at its end: expected u, g, o or a, and then +, - or ="
    )
    expect run_command("collapse u+x --umask {each("1000", "8", "u=r")}").exit_code == 2
  })
}

test "explain goes through the clauses, and then collapses them" with scenarios {
  with_tool(() => {
    expect run_command("explain u+rw,go-w 2755") == prints([
      "Creation mask: 022 (assumed)",
      "",
      "u+rw",
      "  owner: add read and write",
      "go-w",
      "  group and others: remove write",
      "2755",
      "  owner: set to read, write and execute",
      "  group: set to read, execute and set-group-ID",
      "  others: set to read and execute",
      "  clear set-user-ID, except on a directory",
      "  clear the sticky bit",
      "",
      "As one expression, under any mask: 2755",
    ])

    expect run_command("explain --umask 0 -w")
      == prints(["Creation mask: 000", "", "-w", "  everyone: remove write"])
    expect run_command("explain --umask 222 +w o+s").stdout
      .ends_with("\nAs one expression, under this mask: a+ (which changes nothing)\n")
  })
}

test "explain shows every mode in a listing before and after" with scenarios {
  with_tool(() => {
    write_file("files", "400 notes\n577 run\n2600 site/\nlrwxrwxrwx here -> site\n644 fine\n")
    expect run_command("explain u+rwX,go-w --listing files").stdout.ends_with(
      prints([
        "As one expression, under any mask: u+rwX,go-w",
        "",
        "Before               After            Name",
        "0400 -r--------  ->  0600 -rw-------  notes",
        "0577 -r-xrwxrwx  ->  0755 -rwxr-xr-x  run",
        "2600 drw---S---  ->  2700 drwx--S---  site/",
        "0777 lrwxrwxrwx  ==  0777 lrwxrwxrwx  here -> site  (a link's own mode never changes)",
        "0644 -rw-r--r--  ==  0644 -rw-r--r--  fine",
        "",
        "3 of 5 modes would change.",
      ]).stdout
    )
  })
}

test "the listing can come from standard input, and the mask applies to it" with scenarios {
  with_tool(() => {
    expect run_command("explain +w --listing -", input: "0 a").stdout.contains("->  0200 ")
    expect run_command("explain +w --listing - --umask 2", input: "0 a").stdout
      .contains("->  0220 ")
    expect run_command("explain +w --listing -").stdout.ends_with("0 of 0 modes would change.\n")
  })
}

test "a name can't send control codes to the terminal" with scenarios {
  with_tool(() => {
    expect run_command("explain +w --listing -", input: concat(["0 a\u{1b}[2J", [u8(255)]])).stdout
      .contains("  a\u{fffd}[2J\u{fffd}\n")
  })
}

test "a listing that's missing or wrong is refused" with scenarios {
  with_tool(() => {
    expect run_command("explain +w --listing gone") == refuses(`"gone": no such file or folder`)
    expect run_command("explain +w --listing -", input: "644 a\n644")
      == refuses("line 2 of the listing: expected a file's name after the mode")
  })
}
