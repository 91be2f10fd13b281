// Helpers for the tests that run the real main on a simulated machine.
import sim
import server/scenarios { CommandResult, run_command, write_file }
import ./main

// The mailboxes that a machine starts with, by name, and whether they've been indexed.
pub data Setup { mailboxes: List<(Text, Text)>, is_indexed: Bool = false }

fn Setup.index_if_asked(self) {
  if @is_indexed {
    _ = run_command("index {@mailboxes.map(((name, _)) => name).join(" ")}")
  }
}

pub fn with_mailboxes(setup: Setup, scene: fn()) {
  files = setup.mailboxes.map(((name, contents)) => (name[..], contents.bytes))
  scenarios.run(main.main, autostart: false, files: files, () => {
    setup.index_if_asked()
    scene()
  })
}

// A point in a command: just before its nth file operation, or after its end if it has fewer.
pub type Pause { operation: Int, is_after_end: Bool = false }

// Runs a command, and calls `meanwhile` at this point in it. Returns both results.
pub fn Pause.run<T>(
  edit self,
  command: Str,
  meanwhile: concurrent fn() -> T,
) -> (CommandResult, T) {
  (result, done) =
    sim.pause_at_file_operation(@operation, 1m, () => run_command(command), _ => meanwhile())
  @is_after_end = done is none
  (result, done else meanwhile())
}

// Runs `scene` for each point in the command that it gives to `Pause.run`. Each run begins with
// just the files of `setup`, newly written.
pub fn at_every_pause(setup: Setup, scene: fn(edit Pause)) {
  // The runs share a machine. On a test's later ones, a file that was just written can look old.
  with_mailboxes(setup, () => {
    for operation in 1..1000 {
      var pause = Pause { operation }
      scene(edit pause)
      if pause.is_after_end { return }

      for name in files_named("") { scenarios.remove_file(name) }
      for (name, contents) in setup.mailboxes { write_file(name, contents) }
      setup.index_if_asked()
    }

    panic("the command ends")
  })
}

// Returns each file that has `part` in its path. That includes hidden ones, and those of an index.
pub fn files_named(part: Str) -> List<Text> {
  scenarios.main_host().edit_disk(disk => disk.files.keys()).filter(name => name.contains(part))
}

pub fn printed(stdout: Str) -> CommandResult { CommandResult { stdout } }

pub fn refused(message: Str) -> CommandResult {
  CommandResult { exit_code: 2, stderr: "mailindex: {message}\n" }
}
