// Helpers for the tests that run the real main on a simulated machine.
import server/scenarios { CommandResult, run_command }
import ./main

// The mailboxes that a machine starts with, by name, and whether they've been indexed.
pub data Setup { mailboxes: List<(Text, Text)>, is_indexed: Bool = false }

pub fn with_mailboxes(setup: Setup, scene: fn()) {
  files = setup.mailboxes.map(((name, contents)) => (name[..], contents.bytes))
  scenarios.run(main.main, autostart: false, files: files, () => {
    if setup.is_indexed {
      _ = run_command("index {files.map(((name, _)) => name).join(" ")}")
    }

    scene()
  })
}

// Returns each file that has `part` in its path. That includes hidden ones, and those of an index.
pub fn files_named(part: Str) -> List<Text> {
  scenarios.main_host().edit_disk(disk => disk.files.keys()).filter(name => name.contains(part))
}

pub fn printed(stdout: Str) -> CommandResult { CommandResult { stdout } }

pub fn refused(message: Str) -> CommandResult {
  CommandResult { exit_code: 2, stderr: "mailindex: {message}\n" }
}
