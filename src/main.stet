// The command line, and what's printed.
import cli
import file_changes
import io
import system
import zone
import ./answer { Question }
import ./command_line { Command, Mailboxes, name_of, Search, Show }
import ./dates
import ./display
import ./draft
import ./index
import ./listing { Row }
import ./mail
import ./mailbox { Rewritten, unpack }
import ./permissions
import ./reports { exit_trouble, for_each_mailbox, report, report_update }
import ./saving { Outdated, Selection }
import ./search
import ./store
import ./syntax

// Files are only changed through these calls, so a mailbox is never opened for writing.
claim never uses files except [
  files.read,
  store.open,
  io.Folder.save,
  io.Folder.remove,
  draft.save,
  draft.Draft.add,
]

// A save can only replace a file if the command line has --replace.
claim before file_changes.save_by_writer(_, _, _) {
  any cli.read<Command>(_, _, _, _, _) returned command {
    command is :search(_, _, options) and options.replace
  }
}

// The other way to save never does, even if the file appears at the last moment.
claim before file_changes.with_uncommitted_file_in(_, _, options, _) {
  options.overwrite == :nothing
}

// Mail is only saved once, after a whole answer with no trouble, and never over a mailbox.
claim before draft.save(_, _, _) {
  not draft.save called and last Question.list returned 0 and last is_one_of returned false
}

// Results are only printed by the call that reports a failure, so the exit code can reflect it.
claim never uses Stdout except [io.write_stdout, cli.read, cli.report]

const results_per_write = 1000

fn index_mailbox(mailbox: cli.File) {
  done = index.with_index(mailbox.path(), use: (fresh, folder, _) => {
    folder.check_segments(fresh.manifest)
    "{fresh.update.description} ({fresh.manifest.message_count().with_noun("message", "messages")})"
  })

  io.write_stdout("{name_of(mailbox)}: {done}\n")
}

fn search_mailboxes(text: Str, mailboxes: Mailboxes, options: Search) -> u8 {
  wanted = syntax.parse(text) catch e { return report("can't read the query: {e.reason}") }
  local = zone.local(system.time_zone()) catch e { return report("{e}") }
  question = Question { mailboxes, wanted, local }
  if options.save is some(target) {
    list_and_save(question, options, target)
  } else if options.count is some(unit) {
    question.count(unit, counts => print_counts(counts, unit))
  } else {
    question.list(options.sort, options.limit, rows => print_rows(rows, question.local))
  }
}

// Returns the exit code.
fn list_and_save(question: Question, options: Search, target: cli.File) -> u8 {
  // A name that can't be looked up is reported later, when it's searched or saved.
  is_mailbox = question.mailboxes.any(
    mailbox => io.is_same_file(target.path(), mailbox.path()) catch _ { false }
  )
  is_there = io.exists(target.path()) catch _ { false }
  if is_mailbox { return refuse_mailbox(target) }
  if is_there and not options.replace { return refuse_to_replace(target) }

  var listed = Selection.new(target)
  var exit_code = question.list(options.sort, options.limit, rows => {
    listed.add(rows)
    print_rows(rows, question.local)
  })

  if exit_code == 0 {
    exit_code = save(listed, question.mailboxes, options.replace) catch e { report(e.unquoted()) }
  }

  if exit_code == exit_trouble { _ = report("nothing was saved in {name_of(target)}") }
  exit_code
}

fn is_one_of(target: cli.File, mailboxes: Mailboxes) -> Bool {
  mailboxes.any(mailbox => io.is_same_file(target.path(), mailbox.path()))
}

fn refuse_mailbox(target: cli.File) -> u8 {
  report("{name_of(target)}: it's one of the mailboxes, so mail can't be saved in it")
}

fn refuse_to_replace(target: cli.File) -> u8 {
  report("{name_of(target)}: it's there already, and --replace would replace it")
}

// Returns the exit code.
fn save(listed: Selection, mailboxes: Mailboxes, may_replace: Bool) -> u8 {
  // This is asked again, since a mailbox may have been made or moved during the search.
  if is_one_of(listed.target, mailboxes) { return refuse_mailbox(listed.target) }
  saved = listed.save(may_replace) catch failure {
    return match failure {
      Outdated(e) => report("{e.mailbox}: {Rewritten {}}")
      io.Error(e) if e.reason is :exists => refuse_to_replace(listed.target)
      io.Error(e) => report(e.unquoted())
    }
  }

  if saved is :unsynced(e) {
    io.print_error("mailindex: the mail was saved, but a power cut could undo that: {e.unquoted()}")
  }

  0
}

fn print_rows(rows: [Row], local: zone.Zone) {
  for run in rows.chunks(results_per_write) {
    io.write_stdout(
      run.map(row => "{display.result_line(row.origin.name, row.hit, local)}\n").join("")
    )
  }
}

fn print_counts(counts: [dates.Count], unit: dates.Unit) {
  for run in counts.chunks(results_per_write) {
    io.write_stdout(run.map(count => "{unit.name_of(count.period)}\t{count.matches}\n").join(""))
  }
}

type ShowError = renumbered | no_such_message(Int)

ShowError is Shown {
  fn text(self) -> LogLine {
    match self {
      :renumbered => "the mailbox has changed, and its numbers may have too, so search again"
      :no_such_message(count) => "there's no such message, as the mailbox has {count}"
    }
  }
}

fn show_message(named: cli.File, number: Int, options: Show) {
  (update, count, stored) = index.with_index(named.path(), use: (fresh, folder, file) => {
    found = search.read_message(number, fresh.manifest, folder, file)
    (fresh.update, fresh.manifest.message_count(), found)
  })

  if update is :rebuilt { fail ShowError.renumbered }
  report_update(name_of(named), update)
  message = stored else fail ShowError.no_such_message(count)
  if options.raw {
    io.write_stdout(message)
  } else {
    io.write_stdout(display.message_text(mail.readable(unpack(message))) + "\n")
  }
}

fn main() -> u8 {
  permissions.make_private_by_default()
  command = cli.read<Command>("mailindex") catch e { return cli.report(e) }
  match command {
    :index(mailboxes) => for_each_mailbox(mailboxes, index_mailbox)
    :search(text, mailboxes, options) => search_mailboxes(text, mailboxes, options)
    :show(named, number, options) =>
      for_each_mailbox([named], each => show_message(each, number, options))
  }
}
