# Reviews

## 2027-01-07, after `--save`
I ran the built program on:
- `--save` with links, odd names, a mailbox named twice, closed output and a limit on file size. On
  400,000 messages in two mailboxes, I compared the saved bytes, and tried kills, two saves at once,
  and a delivery or a rewrite during the copying.
- About 100 odd messages (22 charsets, broken MIME, HTML, several scripts), and odd queries, dates
  and separators, including the ends of the calendar in four zones.
- 28 messages made to be slow, of up to 100 MB, which each took under 2 s, and a query of 500 addresses.

I found four bugs, none of which loses or damages mail. Below, TZ is UTC, and S is the line
`From a@b Tue Mar  5 10:00:00 2024`.

### Bugs
1. **A Date with some unknown zones is dropped, so mail is put on the wrong day, with no warning.**
   - Input: S, `Date: Wed, 6 Mar 2019 10:00:00 Eastern Standard Time`, an empty line and `fox`.
   - Right: it shows 2019-03-06 10:00, and `date:2019` finds it, as with the zone `IST`. NOTES.md says
     "A date with no known zone is taken as UTC".
   - Seen: it shows the separator's 2024-03-05 10:00, which in exported mail may be the day of the
     export. `date:2019` finds nothing, and `--count year` says 2024. The zones `GMT+1`, `UTC+2`,
     `"GMT"`, `GMT Standard Time` and `Europe/Berlin` are also shown with the separator's date.
2. **A separator's date is lost if it names a zone, or has no seconds.**
   - Input: `From a@b Tue Mar  5 10:00:00 GMT 2024`, `Subject: s`, an empty line and `fox`.
   - Right: it shows 2024-03-05 10:00. NOTES.md says "A message with no readable Date shows its
     separator line's date".
   - Seen: it shows `-`, and `date:2024` doesn't find it. So too with `10:00:00 UTC 2024`,
     `10:00:00 PST 2024`, `10:00:00 2024 GMT` and `10:00 2024`.
3. **A killed save's hidden copy of the mail stays for good, if another save was running.**
   - Input: start `search --save f 'not zz' a` on a mailbox of 200 MB. While it's copying (I paused it
     there), start the same command again, and stop that one with Ctrl-C as it copies. Let the first
     finish, and then run the command again.
   - Right: no hidden file is left. README.md says "The next save of that FILE removes it".
   - Seen: `.f.af63db4c8601ead9-2.saving~` was still there after three more saves. It can be as large
     as the mail that was listed.
4. **A button or picture that's written as `<input>` doesn't part words.**
   - Input: S, `Content-Type: text/html`, an empty line and `red<input type=submit value=Go>fox`.
   - Right: `fox` finds it, as it does with `<button>` or `<img>`. NOTES.md says that words "are parted
     by blocks, pictures and buttons".
   - Seen: `fox` finds nothing, and `redfox` finds it. `<input type=image src=x>` hides `fox` too.

### Gaps for the owner to decide
These look deliberate, and README.md or NOTES.md names most of them. I saw each one, worst first.
None gives a warning.
1. **`--save` destroys a mailbox that the command doesn't name** (open question 1). One slip does it:
   `search fox --save mail/*`, with FILE forgotten, replaced `mail/2023` with the matches from
   `mail/2024`, and exited with 0. It only fails if `mail/2023` already has an index. Should a FILE that
   `--save` didn't make be refused, or kept as a backup?
2. **A saved file can hold mail that wasn't meant to be handed on.** A message after a bare `From root`
   line is saved with the match before it, though its own subject is never listed. Mail that's marked
   as deleted (`X-Mozilla-Status: 0009`) is listed and saved like any other.
3. **A saved file can hold just part of a message.** With an unquoted git patch in a body, as mutt
   stores it, the letter was saved without its patch. A last message that's only half delivered is
   saved as far as it goes, and its added line feeds make it look whole.
4. **`show` can print another message than the one that was listed,** if the mailbox was compacted
   and any command has rebuilt the index since.
5. **Two rare rewrites put wrong bytes in FILE, with exit 0:** one that's undone during the copying,
   and one through a memory map whose page was already written to.
6. **A message can vanish into the one before it in FILE** (open question 2). With `From a@b`, an empty
   line and text as the second mailbox, two messages were listed, and a search of FILE listed one.
7. **Some words that a reader sees are missed.** `4711` doesn't find
   `<span style="margin-right:20px">Invoice</span>4711`, nor the same with `display:inline-block` or
   `float`, and README.md's limits don't say so. `red` doesn't find `red<sup>1</sup>`, and a word that a
   calendar folds is missed. So is a list's plain footer after a base64 body, which `show` garbles.

### What's called proved
README.md said more about saving than the claims do. In a scratch copy, `stet prove` still passed when
`Selection.save` copied every message twice with junk between, and `save_mail` emptied FILE before it
began. The program does neither. README.md now says that those parts are only tested.

## 2027-01-07, a second look
The code hasn't changed since the review above, so its findings stand. I ran the built program on:
- A mailbox that grew in 40 steps to 415 MB, with kills, lost or shortened segments and three searches
  at once. All 120 random queries agreed with a model in Python.
- 1,500 mailboxes of odd separators and line endings, in four steps each. An extended index always
  listed what a new one did, and `show` succeeded on every message.
- Odd file names and values of TZ, refused permissions, an index that's deleted while it's being built,
  and 3,000 mailboxes with a limit of 24 open files. Each gave the right answer or an error.
- About 180 more odd messages, very long queries, and 200 MB each of several kinds of text.

I found four more bugs, all in how a message is read or shown. None loses or damages mail, and none
gives a warning. S is as above, and `\xc3` stands for one byte.

### Bugs
1. **One bad byte hides every word that isn't ASCII in an unencoded UTF-8 subject.** That happens when a
   sender cuts or folds a long subject in the middle of a character.
   - Input: S, `Subject: caf\xc3\xa9 th\xc3`, `Content-Type: text/plain; charset=utf-8`, an empty line
     and `x`.
   - Right: `café` finds it. That word is whole, and the message says that it's UTF-8. Such a cut in an
     encoded subject, or in this message's body, only spoils its own word.
   - Seen: `café` finds nothing, and the subject shows as `cafÃ© thÃ`. A Russian subject loses all its
     words. So does a UTF-8 body that names no charset or `us-ascii`, if it's cut in the same way.
     A footer with one Latin-1 `©` also hides `café` in a body that names no charset.
2. **`show` can print none of a message's own text.**
   - Input: S and a `multipart/alternative` of an empty `text/plain` part and the `text/html` part
     `<p>fox`, as some senders of HTML mail write.
   - Right: `show` prints `fox`, the only text there is. NOTES.md prefers plain text "if there is one",
     but no reader would want a blank one.
   - Seen: a search for `fox` lists it, and `show` prints just the headers, with exit 0. Likewise, for
     a `multipart/mixed` of a `text/enriched` letter and a list's plain footer, it prints the footer
     and `Attachment: text/enriched`, though it prints that letter if it has no footer.
3. **Some HTML is searched and shown with its tags.**
   - Input: S, `Content-Type: text/html`, an empty line and
     `<noframes><p class=red>caf&eacute;</p></noframes>`.
   - Right: `red` finds nothing, and `café` finds it. NOTES.md says "HTML is searched without its tags,
     scripts and styles".
   - Seen: `red` finds it, `café` doesn't, and `show` prints the tags. Tags are also searched inside
     `<iframe>`, and in all of the page after XHTML's `<title/>`, where a style's `color:red` is found
     and `"big fox"` misses `big <b>fox</b>`.
4. **A picture that's written as `<svg>` doesn't part words,** much as in bug 4 above.
   - Input: S, `Content-Type: text/html`, an empty line and
     `red<svg width=9 height=9><circle r=4 /></svg>fox`.
   - Right: `fox` finds it. NOTES.md says that words "are parted by blocks, pictures and buttons".
   - Seen: `fox` finds nothing, and `show` prints `redfox`.

### Gaps for the owner to decide
I saw each one, worst first. README.md's limits name none of them.
1. **Text is missed if its sender labels it `application/…`.** NOTES.md says that `body` covers
   "attached text files" and attached messages. But `notes.txt` or `fwd.eml` sent as
   `application/octet-stream` isn't searched, nor a CSV sent as `application/vnd.ms-excel`, nor JSON or
   XML. A letter that's signed but not encrypted can't be found by its text or shown, if it's
   `application/pgp` or from `openssl smime -sign -nodetach`. Should these be read, or named as limits?
2. **A dash that's been autocorrected finds the opposite.** `red -fox` is refused, but `red –fox` and
   `red −fox` list the mail that has `fox`, with exit 0.
3. **A message vanishes if the one before it was cut off in mid-line,** or zero bytes or a byte order
   mark stand before its separator, as after a crash or `cat`. It's listed under the earlier subject.
4. **A few more words that a reader sees are missed:** `東京` with a `<ruby>` reading after each
   character, `important` in `ℹ️Important`, `25` in `25ºC`, ISO-2022-JP mail that names no charset, and
   an encoded subject in a bounce's `text/rfc822-headers`.
5. **Ordinary mail can take far more memory than README.md's 420 MB.** Ten CSV files of random numbers,
   199 MB in all, took 2.6 GB to index. 270 MB of base64 pasted into plain text took 1.6 GB.
6. **An index outlives its mailbox.** Once the mailbox is deleted or renamed, the folder still holds its
   words in order, and a search of `mail/*` exits with 2, saying only "it's a folder".
