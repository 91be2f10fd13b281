# Notes

## Open questions
None.

## Rules that must always hold
1. A phrase finds a message only if its words stand one after another, in one header or one text
   part of that message. It finds the same mail in curly quotes as in straight ones.
2. `and`, `or` and `not` find the intersection, the union and the difference of what their sides find.
3. Every byte from the first separator on belongs to exactly one message, and the offset stored for
   a message is exactly where its separator line begins.
4. If the mailbox has changed anywhere before the index's last offset, the index is refused and
   rebuilt. It is never extended, and never answers a search. If the change comes during a command,
   even by the mailbox's being replaced or removed, the command fails and says to try again. The
   exceptions are the two kinds of rewrite in README.md's limits.
5. An index that was extended finds exactly what a newly built one would, wherever the mailbox was
   cut off, even just after a line that only the next one settles.
6. A crash, a second run or a damaged index never gives a wrong answer.
7. A mailbox that a command reads is never written to.
8. A date or range finds exactly the messages whose result lines show a day within it, in any time
   zone, even where the clocks change at midnight.
9. Sorting never loses or repeats a line, and a limit gives exactly the first lines of the unlimited
   answer.
10. Each count is the number of lines that the same search lists when it's narrowed to that period.
11. A save is whole or doesn't happen, even if it fails or is killed. The file is only made or
    replaced when the exit code is 0, and only replaced with `--replace`. It holds exactly the bytes
    from each listed message's separator to the next, in the order listed, and the line feeds that
    end each with an empty line. README.md's limits say when that's more or less than one message.
12. A message whose Date has a readable day and time is never dated by its separator.
13. If a version of a message's own text has words, `show` never prints a blank one instead.

## Other rules

### Mailboxes and indexes
- A mailbox has to be a regular file whose first line that isn't blank is a separator, with nothing
  before "From ". An empty one has no messages. One that fails doesn't stop `index` from handling
  the others.
- `MAILBOX.index` is skipped on a command line that also names `MAILBOX`, so `mail/*` works.
- The index's folder is made for its owner alone, and runs on one mailbox take turns. If it's there
  already, its `manifest` and `*.segment` files are taken to be the index's, and may be replaced.
- The index's last offset is the mailbox's size when it was indexed, so an edit to the last message
  is a change too. Extending reads the last two messages again, in case one was half delivered.
- A separator's time with seconds counts wherever it stands in the line, even among more digits.
- Lines that begin with "From " before a message's header are skipped, as its old separators. If it
  has no header, such a first line is text, unless it has a time with seconds.

### Words and queries
- A word is a run of letters and digits, and is matched whole. Accents count, so `cafe` doesn't find
  `café`. Each character of Chinese, Japanese, Thai, Lao, Khmer and Burmese is a word, so a run of
  them in a query is a phrase. The Turkish İ and ı count as i.
- `body` covers every part that's labelled as text, including each alternative and attached files,
  and the subject, addresses and text of each part that's labelled as a message.
- HTML is searched without its tags, scripts and styles. Its words are parted by blocks, pictures and
  buttons, as its tags and `style` attributes make them. README.md's limits have the exceptions.
- For its headers, a message's charset is the first `charset` parameter in any of its parts, leaving
  out attached messages. If that's `unknown-8bit` or its like, the message names none. An encoded word
  that's labelled so, or as US-ASCII, is guessed along with the rest of its header.
- A query is refused if it has an unknown field, a word or phrase with no letters or digits, or
  parentheses nested about 500 deep.
- A `*` is straight after a letter even if that letter's accents or invisible characters are between.
- `--limit` takes plain digits, however many.

### Dates
- `date:none` may be written in any case. Years run from 0000 to 9999. Quotes around a date change
  nothing, so a space inside them is refused.
- A message with no readable Date has its separator line's date, if that can be read, or else none.
- A Date with no known zone is taken as UTC. A known zone counts even with no space before it, after
  a fraction of a second, or with other words after it. But a name before other words has to be in
  capitals, so `West Africa Standard Time` is an unknown zone, and not WEST. After `GMT` or `UTC` and a
  sign, one digit of hours counts as two, so `GMT+1` is `GMT+01` and `GMT+530` is `GMT+0530`.

### Showing
- If a message has a plain or HTML part, `show` prints one version of its own text, plain if there is
  one. It passes over one with only white space or invisible characters, or HTML with no text, if
  another has text. Enriched text, rich text and Markdown are printed as they're written, in their
  place among the plain and HTML parts. Other text with no file name, such as a calendar, is only
  printed there if it's the only version that isn't blank.
- Attached files and messages are only named, even if a search found words in them.
- Control characters in mail are printed as U+FFFD, except by `show --raw`.

### Saving
- FILE is refused before the search if it's one of the named mailboxes by any name or link, and that
  refusal doesn't suggest `--replace`. Without `--replace`, anything else that has its name is refused
  alike, even a folder or a link to nothing. With it, a folder, a pipe, a device or a file that the
  user may not write can't be saved.
- A FILE that's replaced keeps its permissions. If it's a symbolic link, the file that it leads to is
  saved.
- While a save without `--replace` is copying, another save of that FILE may be refused as busy.
- A message that ends in a line of just a carriage return, with no line feed, is saved with one.
- If FILE is in place but its folder can't be synced, that's a warning and the exit code is 0.
