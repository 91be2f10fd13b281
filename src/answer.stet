// Searches several mailboxes, and makes one answer of their results. The caller prints it.
import cli
import io
import zone
import ./command_line { Mailboxes, name_of }
import ./dates
import ./index
import ./listing { Limit, Order, Origin, Row }
import ./mailbox { stamp_of }
import ./query { Query }
import ./reports { attempt, exit_no_match, for_each_mailbox, report_io, report_update }
import ./search

pub data Question { mailboxes: Mailboxes, wanted: Query, local: zone.Zone }

// Passes the rows that are to be listed to `handle`, in order and perhaps in several calls. Returns
// the exit code, which covers a failure of `handle` too.
pub fn Question.list(self, sort: Order?, limit: Limit?, handle: fn([Row]) fails io.Error) -> u8 {
  order = sort else return @list_in_turn(limit, handle)
  @answer_at_end((edit rows) => {
    listing.sort(edit rows, order)
    handle(listing.within_limit(rows, 0, limit))
  })
}

// Passes the number of matches in each period to `handle`. Returns the exit code, as `list` does.
pub fn Question.count(self, unit: dates.Unit, handle: fn([dates.Count]) fails io.Error) -> u8 {
  @answer_at_end((edit rows) => {
    days = rows.map(row => dates.day_of(row.hit.entry.summary.date, @local))
    handle(dates.count_by(unit, days))
  })
}

// Hands over each mailbox's results before it searches the next.
fn Question.list_in_turn(self, limit: Limit?, handle: fn([Row]) fails io.Error) -> u8 {
  var match_count: Size = 0, place: Size = 0
  exit_code = for_each_mailbox(@mailboxes, mailbox => {
    found = @search(mailbox, place)
    place += 1
    handle(listing.within_limit(found.rows(), match_count, limit))
    match_count += found.hits.size
  })

  final_exit_code(exit_code, match_count)
}

// Searches all the mailboxes, and then gives all their results to `answer`.
fn Question.answer_at_end(self, answer: fn(edit List<Row>) fails io.Error) -> u8 {
  var searched = List<Found>()
  var exit_code =
    for_each_mailbox(@mailboxes, mailbox => { searched.push(@search(mailbox, searched.size)) })

  // One may have been rewritten while a later one was being searched.
  var rows = List<Row>()
  for found in searched {
    code = attempt(found.origin.file, () => found.check())
    if code == 0 { rows.append(found.rows()) } else { exit_code = code }
  }

  answer(edit rows) catch e { exit_code = report_io(e) }
  final_exit_code(exit_code, rows.size)
}

// Trouble is never passed off as no match.
fn final_exit_code(so_far: u8, match_count: Size) -> u8 {
  if so_far == 0 and match_count == 0 { exit_no_match } else { so_far }
}

// What a search found in one mailbox.
data Found { origin: Origin, hits: List<search.Hit> }

fn Found.check(self) {
  index.check_unchanged(@origin.file.path(), @origin.indexed, @origin.stamp)
}

fn Found.rows(self) -> List<Row> { @hits.map(hit => Row { origin: @origin, hit }) }

fn Question.search(self, mailbox: cli.File, place: Size) -> Found {
  name = name_of(mailbox)
  (update, found) = index.with_index(mailbox.path(), use: (fresh, folder, file) => {
    hits = search.find(@wanted, @local, fresh.manifest, folder)

    // This is taken before `with_index` makes its last check, which vouches for it.
    stamp = stamp_of(file)
    origin = Origin { place, file: mailbox, name, indexed: fresh.manifest.fingerprint, stamp }
    (fresh.update, Found { origin, hits })
  })

  report_update(name, update)
  found
}
