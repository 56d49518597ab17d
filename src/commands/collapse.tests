// The collapse command, from its arguments to its output.

import server/scenarios { run_command }
import ./helpers { prints, refuses, with_tool }

test "collapse prints just the expression" with scenarios {
  with_tool(() => {
    expect run_command("collapse a+x u+rw,go-w a-x") == prints(["u+rw,go-w,a-x"])
    expect run_command("collapse -x -w") == prints(["-wx"])
    expect run_command("collapse ug+w +w") == prints(["ug+w,+w"])
    expect run_command("collapse ug+w +w --umask 0022") == prints(["ug+w"])
    expect run_command("collapse u+x go-w u+w +w u-x --umask 022") == prints(["go-w,u+w-x"])
  })
}

test "-u is a change, and not short for --umask" with scenarios {
  with_tool(() => {
    expect run_command("collapse {each("-u", "--u")} 022 u+x") == prints(["122"])
  })
}

test "a wrong change or mask is refused" with scenarios {
  with_tool(() => {
    expect run_command("collapse u+x g+rq") == refuses(
      "can't read the change \"g+rq\" at q: after +, - or = come letters from rwxXst, or just one of u, g and o"
    )
    expect run_command("collapse u+x,") == refuses(
      "can't read the change \"u+x,\" at its end: expected u, g, o or a, and then +, - or ="
    )
    expect run_command("collapse u+x --umask {each("1000", "8", "u=r")}").exit_code == 2
  })
}
