# mailindex

Searches mbox files where they are. Each mailbox gets an index beside it, in the folder
`MAILBOX.index`, which holds the words of each message's subject, addresses and decoded text parts,
their positions, and the offset where the message starts. The folder is safe to delete.

Build it with `stet build -o out/mailindex`, and put `out/mailindex` on your PATH.

```
$ printf 'From ann@a.org Tue Mar  5 10:00:00 2024\nFrom: Ann <ann@a.org>\nSubject: Lunch\n\nTry the Red Fox?\n' > inbox
$ mailindex index inbox
inbox: built the index (1 message)
$ TZ=UTC mailindex search 'from:ann "red fox" not (tea or invoice)' inbox
inbox	1	2024-03-05 10:00	Ann <ann@a.org>	Lunch
$ mailindex show inbox 1
Subject: Lunch
From: Ann <ann@a.org>

Try the Red Fox?
```

`index` and `search` take any number of mailboxes. A result is the mailbox, the message's number,
its date in local time, its sender and its subject, with tabs between them. `show` reads a message
from its offset and decodes it, and `show --raw` prints its exact bytes. The exit code is 1 if a
search finds nothing, and 2 for any trouble.

Every command first checks the mailbox against the index's fingerprint. If mail was appended, the
index is extended. If anything else changed, or the index is missing or damaged, it's built anew.

## Queries
| Write | To find messages with |
|-|-|
| `red fox` or `red and fox` | both words |
| `red or fox` | either word |
| `red not fox`, `not fox` | one word but not the other, or all that lack a word |
| `"red fox"`, `ann@a.org` | those words one after another, in one field |
| `subject:fox`, `to:(ann or bob)` | a match in `subject`, `from`, `sender`, `reply-to`, `to`, `cc`, `bcc` or `body` |

`not` binds tightest, then `and`, then `or`, and parentheses group. Case and punctuation are ignored.
To search for the word and, or or not, put it in quotes.

## Speed
On four cores, a generated mailbox of 4.5 GB and 525,000 messages, mostly text, took 33 s and 420 MB
of memory to index, and its index took 1 GB. A search took about 2 s with the file in the disk
cache. Most of that is the fingerprint, which reads the whole mailbox each time.

## What's proved, and what's tested
Proved:
- Given the words' positions, a phrase finds exactly the messages in which a run of consecutive
  positions with its words begins. That the positions are right, and that no run crosses from one
  field, part or message to another, is only tested.
- `and`, `or` and `not` give exactly the intersection, union and difference of a segment's message
  numbers. Parsing a query, and joining the segments' results, are only tested.
- A saved index is only used or extended if the fingerprint just taken equals the one that it
  recorded. That this fingerprint covers the right bytes is only tested. It's a 64-bit xxHash, which
  detects accidents but not a deliberate forgery.
- Apart from making and locking the index's folder, the program only changes files by saving and
  removing them inside an open folder. That the mailbox is left as it was is tested.

Checked on every call: each page that's read from an index has the right checksum, and a message
that's shown begins with `From `.

Only tested:
- Each offset is where its separator line begins, including past 4 GiB (`slow/large.py`).
- An extended index finds what a new one does, even if the mailbox was cut off at any byte.
- Decoding, splitting into words, and saving and reading the index. `test/reference.py` checks these
  on mail that Python's libraries wrote.
- Kills, power cuts, failing disks, two runs at once, and a mailbox that changes during a run.
