// Decides which of a search's results are printed, and in what order.
import ./search { Hit }

// One line of the answer.
pub data Row { mailbox: Str, hit: read Hit }

pub type Order = newest | oldest

// Rows that tie stay in the order that they came in.
pub fn sort(edit rows: List<Row>, order: Order) { rows.sort_by_int(row => rank(row, order)) }

fn rank(row: Row, order: Order) -> Int {
  moment = row.hit.entry.summary.date else return Int.max_value()
  match order {
    :newest => -moment.seconds()
    :oldest => moment.seconds()
  }
}

// The most lines to print. A number that's too large for a Size is as good as no limit.
pub data Limit { lines: Size } where lines >= 1

pub Limit is Shown {
  fn text(self) -> Text { "{@lines}" }
}

pub Limit is FromText {
  misfit = "must be a whole number from 1 up"

  fn read(text: Str) -> Limit? {
    lines = try text.bytes.parse_size_clamped()
    if lines >= 1 { Limit { lines } } else { none }
  }
}

// Returns the rows to print, if the unlimited answer has `earlier` lines before these.
pub fn within_limit(rows: [Row], earlier: Size, limit: Limit?) -> [Row] {
  lines = limit?.lines else return rows
  rows.first_items(max(lines - earlier, 0))
}
