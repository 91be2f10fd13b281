// Lays mail out for a terminal. Senders choose this text, so its control characters are replaced.
import printf
import unicode
import zone
import ./search { Hit }

// Returns the mailbox, number, date, sender and subject, with tabs between them.
pub fn result_line(mailbox: Str, hit: Hit, local: zone.Zone) -> Text {
  summary = hit.entry.summary
  date = summary.date.map(moment => local.format("%Y-%m-%d %H:%M", moment)) else "-"
  "{mailbox}\t{hit.number}\t{date}\t{one_line(summary.sender)}\t{one_line(summary.subject)}"
}

fn one_line(text: Str) -> Text { printf.replace_control_chars(unicode.words(text).join(" ")) }

expect one_line(" a\r\n\tb \u{1b}[2J") == "a b \u{fffd}[2J"
