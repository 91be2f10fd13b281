# Notes

## Open questions
None.

## Rules that must always hold
1. A phrase finds a message only if its words stand one after another, in one field of that message.
2. `and`, `or` and `not` find the intersection, the union and the difference of what their sides find.
3. Every byte from the first separator on belongs to exactly one message, and the offset stored for
   a message is exactly where its separator line begins.
4. If the mailbox has changed anywhere before the index's last offset, the index is refused and
   rebuilt. It is never extended, and never answers a search.
5. An index that was extended finds exactly what a newly built one would, wherever the mailbox was
   cut off, even just after a line that only the next one settles.
6. A crash, a second run or a damaged index never gives a wrong answer.
7. A mailbox that a command reads is never written to, and a save replaces no file unless I give
   `--replace`.
8. A phrase finds the same mail in curly quotes as in straight ones.
9. A date or range finds exactly the messages whose result lines show a day within it, in any time
   zone, even where the clocks change at midnight.
10. Sorting never loses or repeats a line, and a limit gives exactly the first lines of the unlimited
    answer.
11. Each count is the number of lines that the same search lists when it's narrowed to that period.
12. A saved file holds exactly the messages that were listed, in that order, byte for byte but for
    the line feeds that end each with an empty line.
13. A search that fails or is killed never leaves the saved file half written. It's only made or
    replaced when the exit code is 0.
14. A message whose Date has a readable day and time is never dated by its separator.
15. If a version of a message's own text has words, `show` never prints a blank one instead.

## Other rules
- The index's last offset is the mailbox's size when it was indexed, so an edit to the last message
  is a change too. Extending reads the last two messages again, in case one was half delivered.
- A separator's time with seconds counts wherever it stands in the line, even among more digits.
- Lines that begin with "From " before a message's header are skipped, as its old separators. If it
  has no header, such a first line is text, unless it has a time with seconds.
- Messages are numbered from 1 in each mailbox, and come in that order unless they're sorted.
- If `show` finds that the mailbox has changed, it rebuilds the index and prints no message, since
  the number may now stand for another one.
- A command fails, and says to try again, if the indexed bytes have changed by the time that it
  answers, even by the mailbox's being replaced or removed. The exception is a rewrite that moves
  neither its size nor its times. With `--sort` or `--count`, that goes for each mailbox once the
  last has been searched, even one that had no match. With `--save`, it also goes for each mailbox
  that a message was listed from, once all of them have been copied.
- A word is a run of letters and digits, and is matched whole. Accents count, so `cafe` doesn't find
  `café`. Each character of Chinese, Japanese, Thai, Lao, Khmer and Burmese is a word, so a run of
  them in a query is a phrase. The Turkish İ and ı count as i.
- `body` covers every text part, including each alternative, attached text files, and the subject,
  addresses and text of attached messages. HTML is searched without its tags, scripts and styles.
  Its words are parted by blocks, pictures and buttons, as its tags and `style` attributes make them.
- For its headers, a message's charset is the first that any of its parts names, leaving out attached
  messages. `unknown-8bit` and its like name none. An encoded word that's labelled so, or as US-ASCII,
  is guessed along with the rest of its header.
- A phrase doesn't run from one text part into the next, or between two headers of the same name.
- A query is refused if it has an unknown field, a word or phrase with no letters or digits, or
  parentheses nested about 500 deep.
- `date:none` may be written in any case. Years run from 0000 to 9999. Quotes around a date change
  nothing, so a space inside them is refused.
- `--limit` takes plain digits, however many.
- A `*` is straight after a letter even if that letter's accents or invisible characters are between.
- A message with no readable Date shows its separator line's date, or else `-`. A date with no known
  zone is taken as UTC. After `GMT` or `UTC` and a sign, one digit of hours counts as two, so
  `GMT+1` is `GMT+01` and `GMT+530` is `GMT+0530`.
- A known zone still counts with no space before it, after a fraction of a second, or with other
  words after it. But a name before other words has to be in capitals, so `West Africa Standard Time`
  is an unknown zone, and not WEST.
- `show` prints one version of a message's own text, plain if there is one. It passes over one with
  only white space or invisible characters, or HTML with no text, if another has text. Attached files
  and messages are only named, even if a search found words in them.
- A letter in enriched text, rich text or Markdown is printed as it's written, in its place among the
  plain and HTML parts. Other text with no file name, such as a calendar, is only printed if there's no
  plain or HTML part, or it's the only version that isn't blank.
- Control characters in mail are printed as U+FFFD, except by `show --raw`.
- A mailbox has to be a regular file whose first line that isn't blank is a separator, with nothing
  before "From ". An empty one has no messages. If one mailbox fails, the others are still handled,
  and it takes up none of a limit and adds to no count.
- `MAILBOX.index` is skipped on a command line that also names `MAILBOX`, so `mail/*` works.
- The index's folder is made for its owner alone, and runs on one mailbox take turns. If it's there
  already, its `manifest` and `*.segment` files are taken to be the index's, and may be replaced.
- `--save` refuses a FILE that's one of the named mailboxes, by any name or link, before it searches.
  That refusal doesn't suggest `--replace`.
- Without `--replace`, anything that has FILE's name is refused alike, even a folder or a link to
  nothing. A file that appears during a search with no match is kept, and the exit code is still 1.
- While a save without `--replace` is copying, another save of that FILE may be refused as busy.
- A FILE that's replaced keeps its permissions. If it's a symbolic link, the file that it leads to is
  saved. A folder, a pipe, a device or a file that I may not write can't be saved.
- A message that ends in a line of just a carriage return, with no line feed, is saved with one.
- If FILE has been replaced but its folder can't be synced, that's a warning and the exit code is 0.
