// The command line, and what's printed.
import cli
import file_changes
import io
import system
import zone
import ./command_line { Command, Mailboxes, name_of, Search, Show }
import ./dates
import ./display
import ./draft
import ./index
import ./listing { Limit, Origin, Row }
import ./mail
import ./mailbox { Rewritten, stamp_of, unpack }
import ./permissions
import ./query { Query }
import ./reports {
  attempt, exit_no_match, exit_trouble, for_each_mailbox, report, report_io, report_update,
}
import ./saving { Outdated, Selection }
import ./search
import ./store
import ./syntax

// Files are only changed through these calls, so a mailbox is never opened for writing.
claim never uses files except [
  files.read,
  store.open,
  io.Folder.save,
  io.Folder.remove,
  draft.save,
  draft.Draft.add,
]

// A save can only replace a file if the command line has --replace.
claim before file_changes.save_by_writer(_, _, _) {
  any cli.read<Command>(_, _, _, _, _) returned command {
    command is :search(_, _, options) and options.replace
  }
}

// The other way to save never does, even if the file appears at the last moment.
claim before file_changes.with_uncommitted_file_in(_, _, options, _) {
  options.overwrite == :nothing
}

// Mail is only saved once, after a whole answer with no trouble, and never over a mailbox.
claim before draft.save(_, _, _) {
  not draft.save called and last print_answer returned 0 and last is_one_of returned false
}

// Results are only printed by the call that reports a failure, so the exit code can reflect it.
claim never uses Stdout except [io.write_stdout, cli.read, cli.report]

const results_per_write = 1000

fn index_mailbox(mailbox: cli.File) {
  done = index.with_index(mailbox.path(), use: (fresh, folder, _) => {
    folder.check_segments(fresh.manifest)
    "{fresh.update.description} ({fresh.manifest.message_count().with_noun("message", "messages")})"
  })

  io.write_stdout("{name_of(mailbox)}: {done}\n")
}

// What a search found in one mailbox.
data Found { origin: Origin, hits: List<search.Hit> }

fn Found.check(self) {
  index.check_unchanged(@origin.file.path(), @origin.indexed, @origin.stamp)
}

fn Found.rows(self) -> List<Row> { @hits.map(hit => Row { origin: @origin, hit }) }

fn search_mailbox(mailbox: cli.File, place: Size, wanted: Query, local: zone.Zone) -> Found {
  name = name_of(mailbox)
  (update, found) = index.with_index(mailbox.path(), use: (fresh, folder, file) => {
    hits = search.find(wanted, local, fresh.manifest, folder)

    // This is taken before `with_index` makes its last check, which vouches for it.
    stamp = stamp_of(file)
    origin = Origin { place, file: mailbox, name, indexed: fresh.manifest.fingerprint, stamp }
    (fresh.update, Found { origin, hits })
  })

  report_update(name, update)
  found
}

fn search_mailboxes(text: Str, mailboxes: Mailboxes, options: Search) -> u8 {
  wanted = syntax.parse(text) catch e { return report("can't read the query: {e.reason}") }
  local = zone.local(system.time_zone()) catch e { return report("{e}") }
  var listed: Selection? = none
  if options.save is some(target) {
    // A name that can't be looked up is reported later, when it's searched or saved.
    is_mailbox = mailboxes.any(mailbox => is_one_of(target, [mailbox]) catch _ { false })
    is_there = io.exists(target.path()) catch _ { false }
    if is_mailbox { return refuse_mailbox(target) }
    if is_there and not options.replace { return refuse_to_replace(target) }
    listed = Selection.new(target)
  }

  var exit_code = print_answer(mailboxes, wanted, local, options, edit listed)
  if listed is some(selection) {
    if exit_code == 0 {
      exit_code = save(selection, mailboxes, options.replace) catch e { report(e.unquoted()) }
    }

    if exit_code == exit_trouble {
      _ = report("nothing was saved in {name_of(selection.target)}")
    }
  }

  exit_code
}

fn is_one_of(target: cli.File, mailboxes: Mailboxes) -> Bool {
  mailboxes.any(mailbox => io.is_same_file(target.path(), mailbox.path()))
}

fn refuse_mailbox(target: cli.File) -> u8 {
  report("{name_of(target)}: it's one of the mailboxes, so mail can't be saved in it")
}

fn refuse_to_replace(target: cli.File) -> u8 {
  report("{name_of(target)}: it's there already, and --replace would replace it")
}

// Returns the exit code.
fn save(listed: Selection, mailboxes: Mailboxes, may_replace: Bool) -> u8 {
  // This is asked again, since a mailbox may have been made or moved during the search.
  if is_one_of(listed.target, mailboxes) { return refuse_mailbox(listed.target) }
  saved = listed.save(may_replace) catch failure {
    return match failure {
      Outdated(e) => report("{e.mailbox}: {Rewritten {}}")
      io.Error(e) if e.reason is :exists => refuse_to_replace(listed.target)
      io.Error(e) => report(e.unquoted())
    }
  }

  if saved is :unsynced(e) {
    io.print_error("mailindex: the mail was saved, but a power cut could undo that: {e.unquoted()}")
  }

  0
}

// Adds the messages that it lists to `listed`, unless that's none. Returns the exit code.
fn print_answer(
  mailboxes: Mailboxes,
  wanted: Query,
  local: zone.Zone,
  options: Search,
  edit listed: Selection?,
) -> u8 {
  (exit_code, match_count) = if options.count is some(unit) {
    answer_at_end(mailboxes, wanted, local, (edit rows) => print_counts(rows, unit, local))
  } else if options.sort is some(order) {
    answer_at_end(mailboxes, wanted, local, (edit rows) => {
      listing.sort(edit rows, order)
      print_rows(listing.within_limit(rows, 0, options.limit), local, edit listed)
    })
  } else {
    list_in_turn(mailboxes, wanted, local, options.limit, edit listed)
  }

  if exit_code == 0 and match_count == 0 { exit_no_match } else { exit_code }
}

// Prints each mailbox's results before it searches the next. Returns the exit code, and the number
// of matches.
fn list_in_turn(
  mailboxes: Mailboxes,
  wanted: Query,
  local: zone.Zone,
  limit: Limit?,
  edit listed: Selection?,
) -> (u8, Size) {
  var match_count: Size = 0, place: Size = 0
  exit_code = for_each_mailbox(mailboxes, mailbox => {
    found = search_mailbox(mailbox, place, wanted, local)
    place += 1
    print_rows(listing.within_limit(found.rows(), match_count, limit), local, edit listed)
    match_count += found.hits.size
  })

  (exit_code, match_count)
}

// Searches all the mailboxes, and then has `answer` print what it makes of their results. Returns
// the exit code, and the number of matches.
fn answer_at_end(
  mailboxes: Mailboxes,
  wanted: Query,
  local: zone.Zone,
  answer: fn(edit List<Row>) fails io.Error,
) -> (u8, Size) {
  var searched = List<Found>()
  var exit_code = for_each_mailbox(mailboxes, mailbox => {
    searched.push(search_mailbox(mailbox, searched.size, wanted, local))
  })

  // One may have been rewritten while a later one was being searched.
  var rows = List<Row>()
  for found in searched {
    code = attempt(found.origin.file, () => found.check())
    if code == 0 { rows.append(found.rows()) } else { exit_code = code }
  }

  answer(edit rows) catch e { exit_code = report_io(e) }
  (exit_code, rows.size)
}

fn print_rows(rows: [Row], local: zone.Zone, edit listed: Selection?) {
  if edit listed is some(selection) { selection.add(rows) }
  for run in rows.chunks(results_per_write) {
    io.write_stdout(
      run.map(row => "{display.result_line(row.origin.name, row.hit, local)}\n").join("")
    )
  }
}

fn print_counts(rows: [Row], unit: dates.Unit, local: zone.Zone) {
  days = rows.map(row => dates.day_of(row.hit.entry.summary.date, local))
  for run in dates.count_by(unit, days).chunks(results_per_write) {
    io.write_stdout(run.map(count => "{unit.name_of(count.period)}\t{count.matches}\n").join(""))
  }
}

type ShowError = renumbered | no_such_message(Int)

ShowError is Shown {
  fn text(self) -> LogLine {
    match self {
      :renumbered => "the mailbox has changed, and its numbers may have too, so search again"
      :no_such_message(count) => "there's no such message, as the mailbox has {count}"
    }
  }
}

fn show_message(named: cli.File, number: Int, options: Show) {
  (update, count, stored) = index.with_index(named.path(), use: (fresh, folder, file) => {
    found = search.read_message(number, fresh.manifest, folder, file)
    (fresh.update, fresh.manifest.message_count(), found)
  })

  if update is :rebuilt { fail ShowError.renumbered }
  report_update(name_of(named), update)
  message = stored else fail ShowError.no_such_message(count)
  if options.raw {
    io.write_stdout(message)
  } else {
    io.write_stdout(display.message_text(mail.readable(unpack(message))) + "\n")
  }
}

fn main() -> u8 {
  permissions.make_private_by_default()
  command = cli.read<Command>("mailindex") catch e { return cli.report(e) }
  match command {
    :index(mailboxes) => for_each_mailbox(mailboxes, index_mailbox)
    :search(text, mailboxes, options) => search_mailboxes(text, mailboxes, options)
    :show(named, number, options) =>
      for_each_mailbox([named], each => show_message(each, number, options))
  }
}
