// Decides which of a search's results are printed, and in what order.
import cli
import ./mailbox { Fingerprint, Stamp }
import ./search { Hit }

// A mailbox that was searched, and what it takes to tell whether its results still hold.
pub data Origin {
  place: Size,  // how many were searched before it, which tells two of the same name apart
  file: cli.File,
  name: Text,
  indexed: Fingerprint,
  stamp: Stamp?,
}

// One line of the answer.
pub data Row { origin: read Origin, hit: read Hit }

pub type Order = newest | oldest

// Whether `row` has to be listed before `other`.
spec fn precedes(row: Row, other: Row, order: Order) -> Bool {
  match (row.hit.entry.summary.date, other.hit.entry.summary.date, order) {
    (none, _, _) => false
    (some(_), none, _) => true
    (some(own), some(theirs), :newest) => own.seconds() > theirs.seconds()
    (some(own), some(theirs), :oldest) => own.seconds() < theirs.seconds()
  }
}

pub fn sort(edit rows: List<Row>, order: Order) {
  claim is_permutation(rows, old rows)
  claim every j in 0..rows.size, i in 0..j { not precedes(rows[j], rows[i], order) }
  claim keeps_ties(rows, old rows, (row, other) => precedes(row, other, order))

  rows.sort_by_int(row => rank(row, order))
}

fn rank(row: Row, order: Order) -> Int {
  moment = row.hit.entry.summary.date else return Int.max_value()
  match order {
    :newest => -moment.seconds()
    :oldest => moment.seconds()
  }
}

// The most lines to print. A number that's too large for a Size is as good as no limit.
pub data Limit { lines: Size } where lines >= 1

pub Limit is Shown {
  fn text(self) -> Text { "{@lines}" }
}

pub Limit is FromText {
  misfit = "must be a whole number from 1 up"

  fn read(text: Str) -> Limit? {
    lines = try text.bytes.parse_size_clamped()
    if lines >= 1 { Limit { lines } } else { none }
  }
}

spec fn first_lines(rows: [Row], limit: Limit?) -> [Row] {
  if limit is some(most) and most.lines < rows.size { rows[..most.lines] } else { rows }
}

// Returns the rows to print, if the unlimited answer has `earlier` lines before these.
pub fn within_limit(rows: [Row], earlier: Size, limit: Limit?) -> [Row] {
  // Printing these after what the limit let through before gives the first lines of them all.
  claim every before: List<Row> {
    if before.size == earlier {
      first_lines(before, limit) + result == first_lines(before + rows, limit)
    }
  }

  lines = limit?.lines else return rows
  rows.first_items(max(lines - earlier, 0))
}
