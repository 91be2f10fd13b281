// Lays mail out for a terminal. Senders choose this text, so its control characters are replaced.
import printf
import unicode
import zone
import ./mail
import ./search { Hit }

const line_ends = ascii_set("\r\n")

// Returns the mailbox, number, date, sender and subject, with tabs between them.
pub fn result_line(mailbox: Str, hit: Hit, local: zone.Zone) -> Text {
  summary = hit.entry.summary
  date = summary.date.map(moment => local.format("%Y-%m-%d %H:%M", moment)) else "-"
  "{mailbox}\t{hit.number}\t{date}\t{one_line(summary.sender)}\t{one_line(summary.subject)}"
}

pub fn message_text(message: mail.Readable) -> Text {
  var lines = message.headers.map(((name, value)) => "{name}: {one_line(value)}")
  for text in message.texts {
    lines.push("")
    for line in text.trim_chars(line_ends).lines() {
      // The tags of an HTML part leave long runs of blank lines.
      if line.is_blank() and lines.last() == "" { continue }
      lines.push(
        line.trim_end().split('\t').map(piece => printf.replace_control_chars(piece)).join("\t")
      )
    }
  }

  lines.join("\n")
}

fn one_line(text: Str) -> Text { printf.replace_control_chars(unicode.words(text).join(" ")) }

expect one_line(" a\r\n\tb \u{1b}[2J") == "a b \u{fffd}[2J"
