// Runs the command that was typed, and claims what the whole program may do.
import cli
import file_changes
import io
import ./answer { Question }
import ./command_line { Command, name_of, Show }
import ./display
import ./draft
import ./index
import ./mail
import ./mailbox { unpack }
import ./permissions
import ./reports { for_each_mailbox, report_update }
import ./search
import ./search_command
import ./store

// Files are only changed through these calls, so a mailbox is never opened for writing.
claim never uses files except [
  files.read,
  store.open,
  io.Folder.save,
  io.Folder.remove,
  draft.save,
  draft.Draft.add,
]

// A save can only replace a file if the command line has --replace.
claim before file_changes.save_by_writer(_, _, _) {
  any cli.read<Command>(_, _, _, _, _) returned command {
    command is :search(_, _, options) and options.replace
  }
}

// The other way to save never does, even if the file appears at the last moment.
claim before file_changes.with_uncommitted_file_in(_, _, options, _) {
  options.overwrite == :nothing
}

// Mail is only saved once, after a whole answer with no trouble, and never over a mailbox.
claim before draft.save(_, _, _) {
  not draft.save called
    and last Question.list returned 0
    and last search_command.is_one_of returned false
}

// Results are only printed by the call that reports a failure, so the exit code can reflect it.
claim never uses Stdout except [io.write_stdout, cli.read, cli.report]

fn index_mailbox(mailbox: cli.File) {
  done = index.with_index(mailbox.path(), use: (fresh, folder, _) => {
    folder.check_segments(fresh.manifest)
    "{fresh.update.description} ({fresh.manifest.message_count().with_noun("message", "messages")})"
  })

  io.write_stdout("{name_of(mailbox)}: {done}\n")
}

type ShowError = renumbered | no_such_message(Int)

ShowError is Shown {
  fn text(self) -> LogLine {
    match self {
      :renumbered => "the mailbox has changed, and its numbers may have too, so search again"
      :no_such_message(count) => "there's no such message, as the mailbox has {count}"
    }
  }
}

fn show_message(named: cli.File, number: Int, options: Show) {
  (update, count, stored) = index.with_index(named.path(), use: (fresh, folder, file) => {
    found = search.read_message(number, fresh.manifest, folder, file)
    (fresh.update, fresh.manifest.message_count(), found)
  })

  if update is :rebuilt { fail ShowError.renumbered }
  report_update(name_of(named), update)
  message = stored else fail ShowError.no_such_message(count)
  if options.raw {
    io.write_stdout(message)
  } else {
    io.write_stdout(display.message_text(mail.readable(unpack(message))) + "\n")
  }
}

fn main() -> u8 {
  permissions.make_private_by_default()
  command = cli.read<Command>("mailindex") catch e { return cli.report(e) }
  match command {
    :index(mailboxes) => for_each_mailbox(mailboxes, index_mailbox)
    :search(text, mailboxes, options) => search_command.run(text, mailboxes, options)
    :show(named, number, options) =>
      for_each_mailbox([named], each => show_message(each, number, options))
  }
}
