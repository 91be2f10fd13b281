// The command line, and what's printed.
import cli
import io
import printf
import system
import zone
import ./display
import ./index
import ./search
import ./store
import ./syntax

// The exit codes are grep's.
const exit_no_match: u8 = 1
const exit_trouble: u8 = 2

// Searches mbox files, through an index that it keeps beside each one.
type Command =
  | index(mailboxes: Mailboxes)  // build each mailbox's index, or bring it up to date
  // list the messages that match, as in 'from:ann "red fox" not (lunch or tea)'
  | search(query: Text, mailboxes: Mailboxes)

Command is cli.Cli

type Mailboxes = List<cli.File> where it.size > 0

// A pattern such as mail/* names the indexes as well as their mailboxes.
fn without_indexes(named: Mailboxes) -> List<cli.File> {
  indexes = Set.of(named.map(mailbox => "{mailbox.text()}{store.folder_suffix}"))
  named.filter(mailbox => not indexes.has(mailbox.text()))
}

fn name_of(mailbox: cli.File) -> Text { printf.replace_control_chars(mailbox.text()) }

fn report(message: Str) -> u8 {
  io.report(exit_trouble, "mailindex: {system.unquoted_line(message)}")
}

// Reports each mailbox that fails, and goes on to the next. Returns whether none did.
fn for_each_mailbox<E: Shown>(named: Mailboxes, handle: fn(cli.File) fails io.Error | E) -> Bool {
  var succeeded = true
  for mailbox in without_indexes(named) {
    handle(mailbox) catch failure {
      succeeded = false
      _ = match failure {
        io.Error(e) => report(e.unquoted())
        else => report("{name_of(mailbox)}: {failure}")
      }
    }
  }

  succeeded
}

fn index_mailbox(mailbox: cli.File) {
  done = index.with_index(mailbox.path(), use: (fresh, folder, _) => {
    folder.check_segments(fresh.manifest)
    "{fresh.update.description} ({fresh.manifest.message_count().with_noun("message", "messages")})"
  })

  Console.print("{name_of(mailbox)}: {done}")
}

fn search_mailboxes(text: Str, mailboxes: Mailboxes) -> u8 {
  wanted = syntax.parse(text) catch e { return report("can't read the query: {e.reason}") }
  local = zone.local(system.time_zone()) catch e { return report("{e}") }
  var has_match = false
  succeeded = for_each_mailbox(mailboxes, mailbox => {
    name = name_of(mailbox)
    (update, hits) = index.with_index(mailbox.path(), use: (fresh, folder, _) => {
      (fresh.update, search.find(wanted, fresh.manifest, folder))
    })

    if update is not :kept { io.print_error("mailindex: {name}: {update.description}") }
    for hit in hits { Console.print(display.result_line(name, hit, local)) }
    if not hits.is_empty() { has_match = true }
  })

  if not succeeded { exit_trouble } else if has_match { 0 } else { exit_no_match }
}

fn main() -> u8 {
  command = cli.read<Command>("mailindex") catch e { return cli.report(e) }
  match command {
    :index(mailboxes) => if for_each_mailbox(mailboxes, index_mailbox) { 0 } else { exit_trouble }
    :search(text, mailboxes) => search_mailboxes(text, mailboxes)
  }
}
