// The command line, and what's printed.
import cli
import io
import printf
import system
import ./index
import ./store

const exit_trouble: u8 = 2

// Searches mbox files, through an index that it keeps beside each one.
type Command =
  | index(mailboxes: Mailboxes)  // build each mailbox's index, or bring it up to date

Command is cli.Cli

type Mailboxes = List<cli.File> where it.size > 0

// A pattern such as mail/* names the indexes as well as their mailboxes.
fn without_indexes(named: Mailboxes) -> List<cli.File> {
  indexes = Set.of(named.map(mailbox => "{mailbox.text()}{store.folder_suffix}"))
  named.filter(mailbox => not indexes.has(mailbox.text()))
}

fn name_of(mailbox: cli.File) -> Text { printf.replace_control_chars(mailbox.text()) }

fn report(message: Str) -> u8 {
  io.report(exit_trouble, "mailindex: {system.unquoted_line(message)}")
}

// Reports each mailbox that fails, and goes on to the next. Returns whether none did.
fn for_each_mailbox<E: Shown>(named: Mailboxes, handle: fn(cli.File) fails io.Error | E) -> Bool {
  var succeeded = true
  for mailbox in without_indexes(named) {
    handle(mailbox) catch failure {
      succeeded = false
      _ = match failure {
        io.Error(e) => report(e.unquoted())
        else => report("{name_of(mailbox)}: {failure}")
      }
    }
  }

  succeeded
}

fn index_mailbox(mailbox: cli.File) {
  done = index.with_index(mailbox.path(), use: (fresh, folder, _) => {
    folder.check_segments(fresh.manifest)
    "{fresh.update.description} ({fresh.manifest.message_count().with_noun("message", "messages")})"
  })

  Console.print("{name_of(mailbox)}: {done}")
}

fn main() -> u8 {
  command = cli.read<Command>("mailindex") catch e { return cli.report(e) }
  match command {
    :index(mailboxes) => if for_each_mailbox(mailboxes, index_mailbox) { 0 } else { exit_trouble }
  }
}
