// The explain command, from its arguments and its listing to its report.

import server/scenarios { run_command, write_file }
import ./helpers { prints, refuses, text_of, with_tool }

// Runs explain on a listing, and returns the lines below the table's heading.
fn table_for(arguments: Str, files: [Str]) -> List<Text> {
  write_file("files", text_of(files))
  run = run_command("explain {arguments} --listing files")
  expect run.exit_code == 0 and run.stderr == ""
  (run.stdout.cut_text(" Name\n").1 else "").lines().map(line => "{line}")
}

test "explain goes through the clauses, and then collapses them" with scenarios {
  with_tool(() => {
    expect run_command("explain u+rw,go-w 2755") == prints([
      "Creation mask: 022 (assumed)",
      "",
      "u+rw",
      "  owner: add read and write",
      "go-w",
      "  group and others: remove write",
      "2755",
      "  owner: set to read, write and execute",
      "  group: set to read, execute and set-group-ID",
      "  others: set to read and execute",
      "  clear set-user-ID, except on a directory",
      "  clear the sticky bit",
      "",
      "As one expression, under any mask: 2755",
    ])

    expect run_command("explain --umask 0 -w")
      == prints(["Creation mask: 000", "", "-w", "  everyone: remove write"])
    expect run_command("explain --umask 222 +w o+s").stdout
      .ends_with("\nAs one expression, under this mask: a+ (which changes nothing)\n")
  })
}

test "explain shows every mode in a listing before and after" with scenarios {
  with_tool(() => {
    write_file("files", "400 notes\n577 run\n2600 site/\nlrwxrwxrwx here -> site\n644 fine\n")
    expect run_command("explain u+rwX,go-w --listing files").stdout.ends_with(text_of([
      "As one expression, under any mask: u+rwX,go-w",
      "",
      "Before               After            Name",
      "0400 -r--------  ->  0600 -rw-------  notes",
      "0577 -r-xrwxrwx  ->  0755 -rwxr-xr-x  run",
      "2600 drw---S---  ->  2700 drwx--S---  site/",
      "0777 lrwxrwxrwx  ==  0777 lrwxrwxrwx  here -> site  (a link's own mode never changes)",
      "0644 -rw-r--r--  ==  0644 -rw-r--r--  fine",
      "",
      "3 of 5 modes would change.",
    ]))
  })
}

test "the listing can come from standard input, and the mask applies to it" with scenarios {
  with_tool(() => {
    expect run_command("explain +w --listing -", input: "0 a").stdout.contains("->  0200 ")
    expect run_command("explain +w --listing - --umask 2", input: "0 a").stdout
      .contains("->  0220 ")
    expect run_command("explain +w --listing -").stdout.ends_with("0 of 0 modes would change.\n")
  })
}

test "a name can't send control codes to the terminal" with scenarios {
  with_tool(() => {
    expect run_command("explain +w --listing -", input: concat(["0 a\u{1b}[2J", [u8(255)]])).stdout
      .contains("  a\u{fffd}[2J\u{fffd}\n")
  })
}

test "a listing that's missing or wrong is refused" with scenarios {
  with_tool(() => {
    expect run_command("explain +w --listing gone") == refuses(`"gone": no such file or folder`)
    expect run_command("explain +w --listing -", input: "644 a\n644")
      == refuses("line 2 of the listing: expected a file's name after the mode")

    input = "644 -rw-r--r--\n4 -rw-r--r-- 1 ann staff 837 Jan  6 16:08 key\n"
    expect run_command("explain u+x --listing -", input: input) == refuses(
      "line 2 of the listing: there's a number in front of the mode, as from ls -s or ls -i. Leave it out"
    )
  })
}

test "an odd line of ls gives its name, or else all that follows its mode" with scenarios {
  with_tool(() => {
    input = text_of([
      "total 12",
      "crw-rw---- 1 root tier 1 admins 4,  64 Jan  6 16:08 tty",
      "-rw-rw-r-- 1 1000 help desk 12 staff 1000 2.0k 2027-01-06 16:08 2024 tax",
      "-rw-rw-r-- 1 ann tier 1 level 2 admins 5 Jan  6 16:08 key",
      "-rw-r--r-- 1 ann staff 837 today 5 May 6 2024 notes",
      "-rw-rw-r-- 1 ann staff 837  1  6  2024 10k 6 May 2024 results",
      "drwxrwsr-x 2 4096 Jan  6 16:08:49 2027 site",
    ])

    expect run_command("explain g-w go-w --listing -", input: input) == prints([
      "Creation mask: 022 (assumed)",
      "",
      "g-w",
      "  group: remove write",
      "go-w",
      "  group and others: remove write",
      "",
      "As one expression, under any mask: go-w",
      "",
      "Before               After            Name",
      "0660 crw-rw----  ->  0640 crw-r-----  tty",
      "0664 -rw-rw-r--  ->  0644 -rw-r--r--  2024 tax",
      "0664 -rw-rw-r--  ->  0644 -rw-r--r--  1 ann tier 1 level 2 admins 5 Jan  6 16:08 key",
      "0644 -rw-r--r--  ==  0644 -rw-r--r--  notes",
      "0664 -rw-rw-r--  ->  0644 -rw-r--r--  1 ann staff 837  1  6  2024 10k 6 May 2024 results",
      "2775 drwxrwsr-x  ->  2755 drwxr-sr-x  site",
      "",
      "5 of 6 modes would change.",
    ])
  })
}

// Which names are directories, where a listing gives no kinds.

test "the directories that find lists without kinds are changed as directories" with scenarios {
  with_tool(() => {
    lines = [
      "755 site",
      "644 site/index.html",
      "2775 site/uploads",
      "644 site/uploads/p.jpg",
      "755 site/css",
      "755 site/css/a.css",
    ]
    expect table_for("a-x+X", lines) == [
      "0755 drwxr-xr-x  ==  0755 drwxr-xr-x  site",
      "0644 -rw-r--r--  ==  0644 -rw-r--r--  site/index.html",
      "2775 drwxrwsr-x  ==  2775 drwxrwsr-x  site/uploads",
      "0644 -rw-r--r--  ==  0644 -rw-r--r--  site/uploads/p.jpg",
      "0755 drwxr-xr-x  ==  0755 drwxr-xr-x  site/css",
      "0755 -rwxr-xr-x  ->  0644 -rw-r--r--  site/css/a.css",
      "",
      "1 of 6 modes would change.",
    ]
  })
}

test "a directory may come after its contents, and any number of levels above them" with scenarios {
  with_tool(() => {
    lines = ["644 srv/data/2027/01/a.csv", "2770 srv/data", "4755 srv/tool", "2775 srv"]
    expect table_for("755", lines) == [
      "0644 -rw-r--r--  ->  0755 -rwxr-xr-x  srv/data/2027/01/a.csv",
      "2770 drwxrws---  ->  2755 drwxr-sr-x  srv/data",
      "4755 -rwsr-xr-x  ->  0755 -rwxr-xr-x  srv/tool",
      "2775 drwxrwsr-x  ->  2755 drwxr-sr-x  srv",
      "",
      "4 of 4 modes would change.",
    ]
  })
}

test "only a name and a slash at the very start of another name make a directory" with scenarios {
  with_tool(() => {
    lines = [
      "600 site", "600 site.old/a", "600 old/site/a", "600 ./site/a", "600 lib", "600 lib-x",
      "600 lib.d", "600 lib/a", "600 old",
    ]
    expect table_for("a+X", lines) == [
      "0600 -rw-------  ==  0600 -rw-------  site",
      "0600 -rw-------  ==  0600 -rw-------  site.old/a",
      "0600 -rw-------  ==  0600 -rw-------  old/site/a",
      "0600 -rw-------  ==  0600 -rw-------  ./site/a",
      "0600 drw-------  ->  0711 drwx--x--x  lib",
      "0600 -rw-------  ==  0600 -rw-------  lib-x",
      "0600 -rw-------  ==  0600 -rw-------  lib.d",
      "0600 -rw-------  ==  0600 -rw-------  lib/a",
      "0600 drw-------  ->  0711 drwx--x--x  old",
      "",
      "2 of 9 modes would change.",
    ]
  })
}

test "a line that gives its kind keeps it, and can show that another is a directory"
    with scenarios {
  with_tool(() => {
    lines = [
      "lrwxrwxrwx current",
      "600 current/a",
      "-rw------- odd",
      "600 odd/b",
      "rw------- conf",
      "-rw------- 1 ann staff 12 Jan  6 05:58 conf/key",
    ]
    expect table_for("u+X", lines) == [
      "0777 lrwxrwxrwx  ==  0777 lrwxrwxrwx  current  (a link's own mode never changes)",
      "0600 -rw-------  ==  0600 -rw-------  current/a",
      "0600 -rw-------  ==  0600 -rw-------  odd",
      "0600 -rw-------  ==  0600 -rw-------  odd/b",
      "0600 drw-------  ->  0700 drwx------  conf",
      "0600 -rw-------  ==  0600 -rw-------  conf/key",
      "",
      "1 of 6 modes would change.",
    ]
  })
}

test "each line of a repeated name is a directory, whatever blanks are around it" with scenarios {
  with_tool(() => {
    lines = [
      "600 .", "600 ./my docs ", "600 ./my docs/a b", "640 ./my docs", "600 ./logs", "600 ./logs/",
      "600 ./twice", "600 ./twice",
    ]
    expect table_for("+X --umask 027", lines) == [
      "0600 drw-------  ->  0710 drwx--x---  .",
      "0600 drw-------  ->  0710 drwx--x---  ./my docs",
      "0600 -rw-------  ==  0600 -rw-------  ./my docs/a b",
      "0640 drw-r-----  ->  0750 drwxr-x---  ./my docs",
      "0600 drw-------  ->  0710 drwx--x---  ./logs",
      "0600 drw-------  ->  0710 drwx--x---  ./logs/",
      "0600 -rw-------  ==  0600 -rw-------  ./twice",
      "0600 -rw-------  ==  0600 -rw-------  ./twice",
      "",
      "5 of 8 modes would change.",
    ]
  })
}

test "names are compared with their headings' folders in front" with scenarios {
  with_tool(() => {
    lines = [
      "2750 site",
      "2750 css",
      "site:",
      "total 4",
      "2750 css",
      "",
      "site/css:",
      "total 4",
      "-rw-r----- 1 ann staff 12 Jan  6 05:58 a.css",
    ]
    expect table_for("g=rX", lines) == [
      "2750 drwxr-s---  ==  2750 drwxr-s---  site",
      "2750 -rwxr-s---  ->  0750 -rwxr-x---  css",
      "2750 drwxr-s---  ==  2750 drwxr-s---  site/css",
      "0640 -rw-r-----  ==  0640 -rw-r-----  site/css/a.css",
      "",
      "1 of 4 modes would change.",
    ]
  })
}
