// The translate command, from its arguments to its output.

import server/scenarios { run_command }
import ./helpers { prints, refuses, with_tool }

test "translate takes a mode in any form, even one that looks like an option" with scenarios {
  with_tool(() => {
    expect run_command("translate 2755 -rw-r--r-- ---------- --x--x--x drwxrwxrwt") == prints([
      "2755  rwxr-sr-x  u=rwx,g=rxs,o=rx",
      "0644  rw-r--r--  u=rw,g=r,o=r",
      "0000  ---------  u=,g=,o=",
      "0111  --x--x--x  u=x,g=x,o=x",
      "1777  rwxrwxrwt  u=rwx,g=rwx,o=rwxt",
    ])

    expect run_command("translate u=rw,go=r") == prints(["0644  rw-r--r--  u=rw,g=r,o=r"])
  })
}

test "translate prints nothing if any mode is wrong" with scenarios {
  with_tool(() => {
    expect run_command("translate 644 789")
      == refuses(`"789" isn't a mode. Write one as 2755, rwxr-sr-x or u=rwx,g=rxs,o=rx`)
    expect run_command("translate").exit_code == 2
  })
}

test "translate takes a mark after a listing, and refuses a change" with scenarios {
  with_tool(() => {
    expect run_command("translate 4644 drwxrwx--T+ -rw-r--r-- a=rx,u+w,g+s") == prints([
      "4644  rwSr--r--  u=rws,g=r,o=r",
      "1770  rwxrwx--T  u=rwx,g=rwx,o=t",
      "0644  rw-r--r--  u=rw,g=r,o=r",
      "2755  rwxr-sr-x  u=rwx,g=rxs,o=rx",
    ])

    expect run_command("translate 644 go-w") == refuses(
      `"go-w" is a change, whose result depends on the file's mode or the creation mask. Try explain`
    )
  })
}
