// Says on standard error what happened, and turns trouble into an exit code.
import cli
import io
import system
import ./command_line { Mailboxes, name_of, without_indexes }
import ./index

// The exit codes are grep's.
pub const exit_no_match: u8 = 1
pub const exit_trouble: u8 = 2
pub const exit_closed_pipe: u8 = 141

pub fn report(message: Str) -> u8 {
  io.report(exit_trouble, "mailindex: {system.unquoted_line(message)}")
}

pub fn report_io(failure: io.Error) -> u8 {
  if failure.reason is :closed { exit_closed_pipe } else { report(failure.unquoted()) }
}

pub fn report_update(name: Str, update: index.Update) {
  if update is not :kept { io.print_error("mailindex: {name}: {update.description}") }
}

// Does some work on a mailbox, and reports it if it fails. Returns the exit code.
pub fn attempt<E: Shown>(mailbox: cli.File, work: fn() fails io.Error | E) -> u8 {
  work() catch failure {
    return match failure {
      io.Error(e) => report_io(e)
      else => report("{name_of(mailbox)}: {failure}")
    }
  }

  0
}

// Reports each mailbox that fails, and goes on to the next. Returns the exit code.
pub fn for_each_mailbox<E: Shown>(named: Mailboxes, handle: fn(cli.File) fails io.Error | E) -> u8 {
  var exit_code: u8 = 0
  for mailbox in without_indexes(named) {
    exit_code = max(exit_code, attempt(mailbox, () => handle(mailbox)))
    if exit_code == exit_closed_pipe { break }
  }

  exit_code
}
