// The tests in this folder run the real main on a simulated machine, and share these helpers.

import server/scenarios { CommandResult, run_command, write_file }
import ../main

pub fn with_tool(scene: fn()) { scenarios.run(main.main, autostart: false, scene) }

pub fn text_of(lines: [Str]) -> Text { lines.join("\n") + "\n" }

pub fn prints(lines: [Str]) -> CommandResult { CommandResult { stdout: text_of(lines) } }

pub fn refuses(message: Str) -> CommandResult {
  CommandResult { exit_code: 2, stderr: "filemode: {message}\n" }
}

// Runs preview with the script in deploy.sh and the listing in files. If `arguments` has a dash in
// place of one of those names, that one comes from standard input.
pub fn preview_of(
  script: [Str],
  files: [Str],
  arguments: Str = "deploy.sh --listing files",
) -> CommandResult {
  var input = ""
  for (name, text) in [("deploy.sh", text_of(script)), ("files", text_of(files))] {
    if arguments.words().has(name) { write_file(name, text) } else { input = text }
  }

  run_command("preview {arguments}", input: input)
}

// What a preview has under a line with one of these changes.
pub const explanation_of_600 = """
    600
      owner: set to read and write
      group and others: set to no permissions
      clear set-user-ID and set-group-ID, except on a directory
      clear the sticky bit
  """

pub const explanation_of_755 = """
    755
      owner: set to read, write and execute
      group and others: set to read and execute
      clear set-user-ID and set-group-ID, except on a directory
      clear the sticky bit
  """
