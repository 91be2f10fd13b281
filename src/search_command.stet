// Runs `search`: prints its answer, and decides whether to save what it listed.
import cli
import io
import system
import zone
import ./answer { Question }
import ./command_line { Mailboxes, name_of, Search }
import ./dates
import ./display
import ./listing { Row }
import ./mailbox { Rewritten }
import ./reports { exit_trouble, report }
import ./saving { Outdated, Selection }
import ./syntax

const results_per_write = 1000

// Returns the exit code.
pub fn run(text: Str, mailboxes: Mailboxes, options: Search) -> u8 {
  wanted = syntax.parse(text) catch e { return report("can't read the query: {e.reason}") }
  local = zone.local(system.time_zone()) catch e { return report("{e}") }
  question = Question { mailboxes, wanted, local }
  if options.save is some(target) {
    list_and_save(question, options, target)
  } else if options.count is some(unit) {
    question.count(unit, counts => print_counts(counts, unit))
  } else {
    question.list(options.sort, options.limit, rows => print_rows(rows, question.local))
  }
}

// Returns the exit code.
fn list_and_save(question: Question, options: Search, target: cli.File) -> u8 {
  // A name that can't be looked up is reported later, when it's searched or saved.
  is_mailbox = question.mailboxes.any(
    mailbox => io.is_same_file(target.path(), mailbox.path()) catch _ { false }
  )
  is_there = io.exists(target.path()) catch _ { false }
  if is_mailbox { return refuse_mailbox(target) }
  if is_there and not options.replace { return refuse_to_replace(target) }

  var listed = Selection.new(target)
  var exit_code = question.list(options.sort, options.limit, rows => {
    listed.add(rows)
    print_rows(rows, question.local)
  })

  if exit_code == 0 {
    exit_code = save(listed, question.mailboxes, options.replace) catch e { report(e.unquoted()) }
  }

  if exit_code == exit_trouble { _ = report("nothing was saved in {name_of(target)}") }
  exit_code
}

fn is_one_of(target: cli.File, mailboxes: Mailboxes) -> Bool {
  mailboxes.any(mailbox => io.is_same_file(target.path(), mailbox.path()))
}

fn refuse_mailbox(target: cli.File) -> u8 {
  report("{name_of(target)}: it's one of the mailboxes, so mail can't be saved in it")
}

fn refuse_to_replace(target: cli.File) -> u8 {
  report("{name_of(target)}: it's there already, and --replace would replace it")
}

// Returns the exit code.
fn save(listed: Selection, mailboxes: Mailboxes, may_replace: Bool) -> u8 {
  // This is asked again, since a mailbox may have been made or moved during the search.
  if is_one_of(listed.target, mailboxes) { return refuse_mailbox(listed.target) }
  saved = listed.save(may_replace) catch failure {
    return match failure {
      Outdated(e) => report("{e.mailbox}: {Rewritten {}}")
      io.Error(e) if e.reason is :exists => refuse_to_replace(listed.target)
      io.Error(e) => report(e.unquoted())
    }
  }

  if saved is :unsynced(e) {
    io.print_error("mailindex: the mail was saved, but a power cut could undo that: {e.unquoted()}")
  }

  0
}

fn print_rows(rows: [Row], local: zone.Zone) {
  for run in rows.chunks(results_per_write) {
    io.write_stdout(
      run.map(row => "{display.result_line(row.origin.name, row.hit, local)}\n").join("")
    )
  }
}

fn print_counts(counts: [dates.Count], unit: dates.Unit) {
  for run in counts.chunks(results_per_write) {
    io.write_stdout(run.map(count => "{unit.name_of(count.period)}\t{count.matches}\n").join(""))
  }
}
