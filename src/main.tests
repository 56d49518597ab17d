// These tests run the real main on a simulated machine.
import server/scenarios { CommandResult, run_command }

fn with_tool(scene: fn()) { scenarios.run(main, autostart: false, scene) }

fn prints(lines: [Str]) -> CommandResult { CommandResult { stdout: lines.join("\n") + "\n" } }

fn refuses(message: Str) -> CommandResult {
  CommandResult { exit_code: 2, stderr: "filemode: {message}\n" }
}

test "translate takes a mode in any form, even one that looks like an option" with scenarios {
  with_tool(() => {
    expect run_command("translate 2755 -rw-r--r-- ---------- --x--x--x drwxrwxrwt") == prints([
      "2755  rwxr-sr-x  u=rwx,g=rxs,o=rx",
      "0644  rw-r--r--  u=rw,g=r,o=r",
      "0000  ---------  u=,g=,o=",
      "0111  --x--x--x  u=x,g=x,o=x",
      "1777  rwxrwxrwt  u=rwx,g=rwx,o=rwxt",
    ])

    expect run_command("translate u=rw,go=r") == prints(["0644  rw-r--r--  u=rw,g=r,o=r"])
  })
}

test "translate prints nothing if any mode is wrong" with scenarios {
  with_tool(() => {
    expect run_command("translate 644 789")
      == refuses(`"789" isn't a mode. Write one as 2755, rwxr-sr-x or u=rwx,g=rxs,o=rx`)
    expect run_command("translate").exit_code == 2
  })
}

test "collapse prints just the expression" with scenarios {
  with_tool(() => {
    expect run_command("collapse a+x u+rw,go-w a-x") == prints(["u+rw,go-w,a-x"])
    expect run_command("collapse -x -w") == prints(["-wx"])
    expect run_command("collapse ug+w +w") == prints(["ug+w,+w"])
    expect run_command("collapse ug+w +w --umask 0022") == prints(["ug+w"])
  })
}

test "a wrong change or mask is refused" with scenarios {
  with_tool(() => {
    expect run_command("collapse u+x g+rq") == refuses(
      "can't read the change \"g+rq\" at q: after +, - or = come letters from rwxXst, or just one of u, g and o"
    )
    expect run_command("collapse u+x --umask {each("1000", "8", "u=r")}").exit_code == 2
  })
}
