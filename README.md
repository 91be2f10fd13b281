# mailindex

mailindex searches years of mail in large mbox files, without importing it anywhere. It keeps an index
of each mailbox's words beside it, and answers queries for words, phrases, senders and dates. It can
also print a message, or save what it finds as a new mailbox. It never changes the mailboxes that it
searches.

## Getting started
Build the program from this folder, and put it on your PATH:

```
$ stet build -o out/mailindex
$ export PATH="$PWD/out:$PATH"
```

Then, in an empty folder, make a small mailbox, index it, search it and read the result:

```
$ printf 'From ann@a.org Tue Mar  5 10:00:00 2024\nFrom: Ann <ann@a.org>\nSubject: Lunch\n\nTry the Red Fox?\n' > inbox
$ mailindex index inbox
inbox: built the index (1 message)
$ TZ=UTC mailindex search 'from:ann "red fox" not (tea or invoice)' inbox
inbox	1	2024-03-05 10:00	Ann <ann@a.org>	Lunch
$ mailindex show inbox 1
Subject: Lunch
From: Ann <ann@a.org>

Try the Red Fox?
```

`index` and `search` take any number of mailboxes. Each line of a search's answer has the mailbox, the
message's number, its date in local time, its sender and its subject, with tabs between them. Messages
are numbered from 1 in each mailbox. `show` prints the message with that number as a person would read
it, and `show --raw` prints its exact bytes.

The index is the folder `MAILBOX.index`, which is safe to delete. You don't have to run `index`
yourself, since every command first checks the mailbox against a fingerprint in its index. If mail was
appended, the index is extended. If anything else changed, or the index is missing or damaged, it's
built anew.

The exit code is 1 if a search finds nothing, and 2 for any trouble. A closed pipe, as with `| head`,
ends a command quietly with 141.

## Queries
A query looks in each message's subject, addresses and text, unless it names a field.

| Write | To find messages with |
|-|-|
| `red fox` or `red and fox` | both words |
| `red or fox` | either word |
| `red not fox`, `not fox` | one word but not the other, or all that lack a word |
| `"red fox"`, `ann@a.org` | those words one after another, in one field |
| `subject:fox`, `to:(ann or bob)` | a match in `subject`, `from`, `sender`, `reply-to`, `to`, `cc`, `bcc` or `body` |
| `date:2024`, `date:2024-03`, `date:2024-03-05` | a date in that year, month or day |
| `date:2019-06..2021`, `date:2022..`, `date:..2019` | a date in that range, including both ends |
| `date:none` | no date, which shows as `-` |

`not` binds tightest, then `and`, then `or`, and parentheses group. Case and punctuation are ignored.
To search for the word and, or or not, put it in quotes.

Curly quotes work too: each of `“`, `”` and `„` opens a phrase, which ends at the next of those or
`"`. Inside straight quotes they're punctuation. A phrase that isn't closed is refused.

There are no wildcards, so an unquoted word with `*` straight after a letter or digit is refused. So
is one that begins with `!` or a dash: write `not`. A dash is `-`, U+2010 to U+2015, U+2212 or U+FF0D.
In quotes, these marks are punctuation, and so is a dash inside a word.

A message's day is the one that its result line shows, in your time zone, and another zone needs no
new index. A `date:` value is refused if it has any other form, isn't in the calendar, or ends before
it begins. `2024` with no field is just a word.

## Order and counts
Results come mailbox after mailbox, by number. These options of `search` change that:

| Write | To print |
|-|-|
| `--sort newest`, `--sort oldest` | one list for all the mailboxes, by date to the second. Undated mail comes last, and ties keep the usual order |
| `--limit N` | only the first N lines of the whole answer, sorted or not |
| `--count year`, `month` or `day` | each period that has a match, a tab and its number of matches, from the oldest to `none` |

`--count` can't go with the other two. Every mailbox is checked and indexed even once the limit is
reached. One that fails is reported, takes up none of the limit and adds to no count, and the exit code
is 2. With `--sort` or `--count`, each is checked again after the last has been searched, even if it had
no match, and fails if its indexed mail was rewritten.

## Saving what's found
`search --save FILE QUERY MAILBOXES...` prints the same lines, and also saves the messages that it
lists in FILE, as an mbox, in the order listed. It works with `--sort` and `--limit`, but not with
`--count`. Each message is saved as `show --raw` prints it, with one or two line feeds added if it
doesn't end in an empty line. FILE gets no index until you search it.

If FILE is there already, even empty, it's refused before any index is touched, and one that appears
during the search is kept too, which is only trouble if there's mail to save. To replace it, add
`--replace`. One of the mailboxes named is refused even then.

A new FILE is for its owner alone. It's only made or replaced when the exit code is 0, all at once. So
with no match, a closed pipe or any trouble, even in just one mailbox, it's left as it was. Each
mailbox that a message came from is checked again after the copying, and fails if it was rewritten.

## How mail is read
### Where a message starts
A separator is a line that begins with `From `, and whose rest has a time and a year, is just an
address, is empty, or has a dash as its first word. It also has to be one of these:
- the mailbox's first;
- a line that has a time with seconds, such as `9:00:00`;
- a line whose next begins like a header, with ASCII letters, digits or hyphens and then a colon.

Any other line is part of the message that it stands in, such as `From 9:00 to 17:00 in 2024` in the
middle of a letter. Content-Length is ignored. So where a program such as mutt or Dovecot stores a
body unquoted, a line of it that passes, such as a git patch's first, still splits the message, with
no warning. And `From root` is always text, so mail after it is part of the message before.

### Text with no charset
The charset of an unencoded header has to be guessed, and so does that of a text part which names
none, US-ASCII or an unknown one. It's taken for UTF-8 if it has at least as many whole UTF-8
characters beyond ASCII as bad bytes, and what's bad is shown as U+FFFD. Otherwise it's taken for
Windows-1252. But if a message names a charset other than UTF-8 or US-ASCII, a header that isn't valid
UTF-8 is read in that one, or as Windows-1252 if it can't be.

## Limits
### Finding
- Text that's labelled `application/...` isn't searched, even if it's a text file or a signed letter.
- In HTML, `<input>`, `<svg>`, `<sup>`, margins and style sheets don't part words. Tags are searched in
  `<noframes>`, in `<iframe>` and after `<title/>`.
- Words are missed with `<ruby>`, beside ℹ or º, in ISO-2022-JP that names no charset, and in the
  charsets UTF-32 and HZ. So is a list's plain footer after a base64 body. ² and ₂ aren't digits.
- Calendars, contact cards and rich text are indexed as they're written, so a word that a calendar
  folds across two lines is missed.
- A guessed charset can be wrong. UTF-8 with more bad bytes than whole characters, such as `café` with
  a Latin-1 `©` and `®`, loses its words that aren't ASCII, and a character that's cut can leave up to
  three bad bytes. Text in another charset loses its own if enough of it happens to be valid UTF-8.
  The count isn't made for an attachment's name in RFC 2231's form, `name*=`.
- A separator's date isn't read if it names a zone or has no seconds.
- A separator that comes after a cut line, zero bytes or a byte order mark is text, as `From root` is.
  So its message is part of the one before.
- Mail that's marked as deleted is found until the mail program compacts it away.

### Showing
- If no part of a message is plain or HTML, `show` prints every version that has text.
- A message's number is only good until the mailbox is rewritten. If `show` itself finds the change, it
  rebuilds the index and prints no message. But if another command has rebuilt the index since your
  search, or the index is missing, unreadable or from another version, it prints whichever message has
  that number now.

### Saving
- Where a separator is taken for text, as `From root` is, a saved file can hold a message that wasn't
  listed. It can also hold just part of a message that was split or half delivered.
- A separator that only counts as its mailbox's first is saved as it is. So further on in FILE, it's
  read as a line of the message before.
- A save needs room for the new file beside the old. One that's killed, even by Ctrl-C, leaves a
  hidden file there, whose name ends in `.saving~`. The next save of that FILE usually removes it, but
  it can stay for good if another save was running when it was made.
- On a disk with neither hard links nor a rename that can refuse a name, such as some shared folders,
  a file that appears in the instant before the mail is put in place can be replaced without `--replace`.

### Mailboxes and indexes
- A command fails, and says to try again, if the indexed mail has changed when it makes its last
  check, just before it answers. But a rewrite that moves neither the mailbox's size nor its times,
  as one through a memory map may, is only noticed by the next command, so one answer may mix old
  mail and new.
- `--save` doesn't notice a rewrite that's made and then exactly undone while it's copying.
- An index outlives its mailbox, and still holds its words. Delete the folder along with the mailbox.
- Mail with very many different words, such as tables of numbers, takes gigabytes of memory to index.
  A hostile message of 10 MB, with millions of parts or 100 encoded layers, takes 1 GB.

## Speed
On four cores, a generated mailbox of 4.5 GB and 525,000 messages, mostly text, took 33 s and 420 MB
of memory to index, and its index took 1 GB. A search took about 2 s with the file in the disk
cache. Most of that is the fingerprint, which reads the whole mailbox each time, since an edit can
keep its size and time. It's read twice if it's written to during the command or in the 3 s before,
and with `--sort` or `--count` up to three times.

A query with a date reads every message's date from the index. `--sort` and `--count` hold all the
matches in memory, even with `--limit`. On five million tiny messages, `date:2024` took 2 s, counting
them all took 2 s, and sorting and printing them all took 4.5 s and 700 MB.

`--save` copies mail in pieces, and holds just the place of each message. Saving 2.3 GB, with one
message of 300 MB, took 2.4 s and no more memory than listing it. Saving five million tiny messages
took 4 to 9 s. A mailbox that has just been written to is read once more, for the check.

## What's proved, and what's tested
The proofs say that an answer is right if there is one. That a command succeeds when it should is
only tested. `stet prove` checks the proofs, and `stet test --scripts` runs the tests.

### Proved
Each item also says where its proof stops. A *segment* is a file of the index, which covers a run of
messages.
- **Phrases.** A phrase finds a message exactly if its words stand one after another in one header
  or text part of that field. No run crosses into the next header, part or message. The proof begins
  from the words that were found in each, so decoding mail, finding its words and passing all of
  them to the index are only tested.
- **Operators.** `and`, `or` and `not` give exactly the intersection, union and difference. Turning
  what you type into a query is only tested.
- **Dates.** A range of days finds exactly the messages whose day is within it, including both ends,
  and only `none` finds undated mail. Reading the range that you type, and that a message's day is the
  one on its result line, are only tested.
- **Order and limits.** Sorting keeps each result once, in order of its second, with undated mail last
  and ties as they were. A limit lets through exactly the first lines, if it's told how many came
  before. That the command passes in the right results and that number is only tested.
- **Counts.** Each count is the number of the matches' days that a search for its period finds. Every
  match is in exactly one period, and they run from the oldest to `none`. Passing in the matches' days,
  and that a period is printed as `date:` takes it, are only tested.
- **Results.** A search asks each segment of the index for every word that could change its answer.
  It lists just the messages that match, once each and in order, with their own numbers and saved
  details. `show` reads the bytes at the offset that's saved for that number. These proofs suppose
  that a segment reads back as it was saved, which is only tested, as is printing.
- **Offsets.** As mail is indexed, each message begins where the one before it ends, within a segment
  and across two, and none that was read is dropped. The segments add up to the fingerprint's size,
  unless they hold no mail. That these boundaries are the separator lines is only tested. The proof
  also relies on the first check below.
- **Fingerprints.** If the mailbox holds still during a command, an undamaged index is kept or
  extended exactly when all the bytes up to its last offset still have the hash that it recorded, and
  the new fingerprint covers the whole mailbox. Even if it doesn't hold still, an index is only
  extended over bytes that had that hash as they were read. The proof ends with the index that's
  chosen, so that commands answer from that one is only tested. The hash is a 64-bit xxHash, which
  detects accidents but not a deliberate forgery.
- **Saving.** If the mailboxes hold still, the copying gives the exact bytes between each message's
  offsets, in order, with the fewest line feeds that end them in an empty line. That it's given the
  listed messages, and that FILE gets that copy once and nothing else, are only tested.
- **When to save.** A save only begins if the search's exit code is 0, and a check found that FILE
  isn't a named mailbox. The copying only succeeds if each mailbox that it read passes a check
  afterward. That the exit code and those checks are right, and that FILE is left as it was when the
  copying fails, are only tested.
- **Replacing.** Unless the command line has `--replace`, a save only puts its file in place by a call
  that refuses a name that's taken. That it's refused before the search is only tested.
- **Files.** Apart from `--save`, the program only makes and locks a folder for each index, and saves
  and removes files in it. Tidying up never removes a segment that it's told to keep. That it's the
  right folder, and that the mailbox is left as it was, are only tested.

### Checked as the program runs
- Splitting a mailbox reads all of its input, each message ends after it begins, and the last one ends
  where the input does. Otherwise the program panics, before it saves the index.
- Each page that's read from an index has the right checksum, its positions and messages are in
  order, and its segments add up. Otherwise the index is rebuilt.
- A message that's shown begins with `From `.
- If the mailbox's size or either of its times changed during a command, or it was written to in the
  3 s before, the file that has its name by then is fingerprinted again before anything is printed.

### Only tested
- **Reading mail.** Tests cover which lines are separators, that each offset is where one begins, and
  how a message is decoded: its charset, its date and zone, its words, and the version that `show`
  prints. `test/reference.py` compares searches with Python's, on mail that Python's libraries wrote.
- **Queries and answers.** Tests cover how a query is read or refused, and compare whole searches with
  reading each message. `test/dates.py` compares dates, order, limits and counts with Python's, in
  several zones, including some whose clocks change at midnight.
- **The index.** Tests check that it reads back as it was saved, and that an extended one finds what a
  new one does, wherever the mailbox was cut off. One fails if a sample's saved bytes change without a
  new format number. `slow/large.py` tries offsets past 4 GiB.
- **Saved files.** Tests check that FILE is whole or as it was, that it has the right permissions, and
  that a file which appears during a search is kept. `test/saving.py` compares its bytes with Python's.
- **Things going wrong.** Simulations try kills, power cuts, failing disks, closed pipes, damage to any
  byte of an index, two runs at once, and a mailbox that changes at any point of a run.
