// These tests run the real main on a simulated machine.
import file_details
import tasks
import server/scenarios {
  check_all_or_nothing, check_concurrent, CommandResult, read_file, read_file_bytes, run_command,
  write_file,
}
import ./sample_mail { multipart, stored_message }
import ./scene { at_every_pause, files_named, printed, refused, Setup, with_mailboxes }

const lunch = """
  From ann@a.org Tue Mar  5 10:00:00 2024
  From: Ann Lee <ann@a.org>
  To: bob@b.org
  Date: Tue, 5 Mar 2024 11:30:00 +0200
  Subject: Lunch plans

  Shall we try the red fox?
  >From noon on, I'm free.


  """

const reply = """
  From bob@b.org Wed Mar  6 08:00:00 2024
  From: bob@b.org
  To: Ann Lee <ann@a.org>
  Subject: Re: Lunch plans

  The fox is red, but fine.


  """

const invoice = """
  From shop@c.org Thu Mar  7 09:00:00 2024
  From: =?utf-8?Q?Caf=C3=A9?= <shop@c.org>
  Subject: Invoice
  Content-Transfer-Encoding: base64

  VHdvIHNvdXBzLCBwYWlkLg==


  """

const inbox = lunch + reply + invoice

const inbox_and_old = Setup { mailboxes: [("inbox", inbox), ("old", reply)] }

const rebuilt = "inbox: the mailbox has changed, so the index was rebuilt"
const repaired = "inbox: the index was damaged or from another version, so it was rebuilt"

fn index_files() -> List<Text> { files_named("inbox.index/") }

test "an index is built once, and then kept" with scenarios {
  with_mailboxes(inbox_and_old, () => {
    expect run_command("index inbox") == printed("inbox: built the index (3 messages)\n")
    expect run_command("index inbox inbox.index old")
      == printed("inbox: the index is up to date (3 messages)\nold: built the index (1 message)\n")
    expect read_file("inbox") == inbox
  })
}

test "a changed mailbox's index is rebuilt" with scenarios {
  with_mailboxes(inbox_and_old, () => {
    _ = run_command("index inbox")
    write_file("inbox", inbox.replace("noon", "nine"))
    expect run_command("index inbox") == printed("{rebuilt} (3 messages)\n")
    write_file("inbox", "")
    expect run_command("index inbox") == printed("{rebuilt} (0 messages)\n")
    expect index_files().size == 1
  })
}

test "damage to any of the index's files is repaired" with scenarios {
  with_mailboxes(inbox_and_old, () => {
    _ = run_command("index inbox")
    expect index_files().size > 1
    for name in index_files() {
      write_file(name, "junk")
      expect run_command("index inbox") == printed("{repaired} (3 messages)\n")
    }
  })
}

test "what isn't a mailbox is reported, and the others are still indexed" with scenarios {
  with_mailboxes(inbox_and_old, () => {
    write_file("notes/a", "Dear Fred,\n")
    expect run_command("index notes") == refused("notes: it's a folder")
    expect run_command("index notes/a").stderr
      .starts_with("mailindex: notes/a: the file isn't an mbox")
    expect run_command("index gone old") == CommandResult {
      ..refused("gone: no such file or folder"),
      stdout: "old: built the index (1 message)\n",
    }
  })
}

test "each mailbox's index is built, extended, kept or rebuilt by itself" with scenarios {
  with_mailboxes(Setup { mailboxes: [("inbox", lunch + reply), ("empty", "")] }, () => {
    expect run_command("index inbox inbox.index empty")
      == printed("inbox: built the index (2 messages)\nempty: built the index (0 messages)\n")

    write_file("inbox", inbox)
    expect run_command("index inbox gone empty") == CommandResult {
      ..refused("gone: no such file or folder"),
      stdout: "inbox: added the new mail to the index (3 messages)\n"
        + "empty: the index is up to date (0 messages)\n",
    }

    write_file("inbox", reply + invoice)
    expect run_command("show inbox 2")
      == refused("inbox: the mailbox has changed, and its numbers may have too, so search again")
  })
}

const lunch_line = "inbox\t1\t2024-03-05 09:30\tAnn Lee <ann@a.org>\tLunch plans\n"
const reply_line = "inbox\t2\t2024-03-06 08:00\tbob@b.org\tRe: Lunch plans\n"
const invoice_line = "inbox\t3\t2024-03-07 09:00\tCafé <shop@c.org>\tInvoice\n"

test "a search lists each match's date, sender and subject" with scenarios {
  with_mailboxes(inbox_and_old, () => {
    _ = run_command("index inbox old")
    expect run_command("search 'red fox' inbox") == printed(lunch_line + reply_line)
    expect run_command(`search '"red fox" or soups' inbox`) == printed(lunch_line + invoice_line)
    expect run_command("search 'lunch not from:ann' inbox old")
      == printed(reply_line + reply_line.replace("inbox\t2", "old\t1"))
    expect run_command("search 'not lunch' inbox") == printed(invoice_line)
    expect run_command("TZ=JST-9 search from:CAFÉ inbox")
      == printed(invoice_line.replace("09:00", "18:00"))
    expect run_command(`search '"plans shall"' inbox`) == CommandResult { exit_code: 1 }
  })
}

test "a result is one line of five columns, whatever its message has or lacks" with scenarios {
  with_mailboxes(inbox_and_old, () => {
    write_file("inbox", "From a@b\nDate: soon\nSubject: =?utf-8?Q?a=09b=0Ac=1B[2J?=\n\nfox\n")
    expect run_command("search fox inbox").stdout == "inbox\t1\t-\t\ta b c\u{fffd}[2J\n"
  })
}

test "a subject that's cut in mid-character keeps its other words" with scenarios {
  with_mailboxes(inbox_and_old, () => {
    write_file("m", concat(["From a@b\nSubject: café th", [u8(0xc3)], "\n\n"]))
    expect run_command("search café m").stdout == "m\t1\t-\t\tcafé th\u{fffd}\n"
    expect run_command("show m 1").stdout.starts_with("Subject: café th\u{fffd}\n")
  })
}

test "an encoded subject's charset is only guessed if it names none" with scenarios {
  subjects = [
    "=?us-ascii?Q?caf=C3=A9_th=C3?=", "=?unknown-8bit?Q?caf=E9?=", "=?iso-8859-1?Q?caf=C3=A9?=",
  ]
  with_mailboxes(inbox_and_old, () => {
    write_file("m", subjects.map(subject => stored_message("", subject, "x")).join(""))
    expect run_command("search subject:café m").stdout
      == "m\t1\t2024-03-05 10:00\t\tcafé th\u{fffd}\nm\t2\t2024-03-05 10:00\t\tcafé\n"
  })
}

test "a body with no charset is UTF-8 unless its bad bytes outnumber its whole characters"
    with scenarios {
  letters = [
    ("Cut", "", "caf=C3=A9 th=C3"),
    ("Footer", "; charset=us-ascii", "caf=C3=A9\n=A9 the list"),
    ("Latin", "", "caf=E9"),
    ("French", "", "=AB=A0caf=E9=A0=BB"),
    ("Outnumbered", "", "caf=C3=A9 =A9 =AE the list"),
  ].map(((subject, charset, body)) => {
    "From a@b\nSubject: {subject}\nContent-Type: text/plain{charset}\n"
      + "Content-Transfer-Encoding: quoted-printable\n\n{body}\n\n"
  })

  with_mailboxes(inbox_and_old, () => {
    write_file("m", letters.join(""))
    expect run_command("search café m").stdout
      == "m\t1\t-\t\tCut\nm\t2\t-\t\tFooter\nm\t3\t-\t\tLatin\nm\t4\t-\t\tFrench\n"
  })
}

test "a date long ago or far ahead is saved and shown" with scenarios {
  year = each(1900, 1969, 2038, 9999)
  with_mailboxes(inbox_and_old, () => {
    write_file("inbox", "From a@b\nDate: 30 Dec {year} 23:59 -0100\n\nfox\n")
    expect run_command("search fox inbox") == CommandResult {
      stdout: "inbox\t1\t{year}-12-31 00:59\t\t\n",
      stderr: "mailindex: inbox: built the index\n",
    }
  })
}

test "a search never answers from a missing, stale or damaged index" with scenarios {
  with_mailboxes(inbox_and_old, () => {
    expect run_command("search noon inbox")
      == CommandResult { stdout: lunch_line, stderr: "mailindex: inbox: built the index\n" }

    write_file("inbox", inbox.replace("noon", "nine"))
    expect run_command("search noon inbox")
      == CommandResult { exit_code: 1, stderr: "mailindex: {rebuilt}\n" }

    for name in index_files() {
      write_file(name, "junk")
      expect run_command("search nine inbox")
        == CommandResult { stdout: lunch_line, stderr: "mailindex: {repaired}\n" }
    }
  })
}

test "a bad query or mailbox isn't mistaken for no match" with scenarios {
  with_mailboxes(inbox_and_old, () => {
    expect run_command("search '(fox' inbox") == refused("can't read the query: a ( has no )")
    expect run_command("search fox gone") == refused("gone: no such file or folder")
  })
}

const ann = "Ann <ann@a.org>"
const bob = "Bob <bob@b.org>"
const cy = "Cy <cy@c.org>"

const mail_from_ann = stored_message(ann, "Red alert", "The fox is red, and the tea is green.")
  + stored_message(ann, "Red fox", "Two invoices.")
  + stored_message(ann, "Lunch", "She said green tea twice.")
  + stored_message(ann, "Supper", "She said twice that green tea is off.")

test "curly quotes make a phrase, except inside straight ones" with scenarios {
  lines = [(2, "Red fox"), (3, "Lunch"), (4, "Supper")].map(
    ((number, subject)) => "box\t{number}\t2024-03-05 10:00\t{ann}\t{subject}\n"
  )
  with_mailboxes(inbox_and_old, () => {
    write_file("box", mail_from_ann)
    _ = run_command("index box")
    expect run_command("search 'subject:“red fox” or „green tea“' box") == printed(lines.join(""))
    expect run_command(`search 'from:*@a.org "said “green tea” twice*"' box`) == printed(lines[1])
  })
}

test "another program's not or wildcard is refused, and nothing is listed" with scenarios {
  with_mailboxes(inbox_and_old, () => {
    write_file("box", mail_from_ann)
    expect run_command("search '!fox' box")
      == refused(`can't read the query: write "not" in place of the ! in !fox`)
    expect run_command("search 'invoi*' box") == refused(
      "can't read the query: there are no wildcards, so write whole words in place of invoi*"
    )
  })
}

test "a pasted dash is refused as a typed one is" with scenarios {
  with_mailboxes(inbox_and_old, () => {
    expect run_command("search 'red –fox' inbox")
      == refused(`can't read the query: write "not" in place of the dash in –fox`)
  })
}

test "appended mail is added to the index" with scenarios {
  with_mailboxes(inbox_and_old, () => {
    _ = run_command("index inbox")
    write_file("inbox", inbox + lunch)
    expect run_command("index inbox")
      == printed("inbox: added the new mail to the index (4 messages)\n")
    expect run_command("search from:ann inbox")
      == printed(lunch_line + lunch_line.replace("\t1\t", "\t4\t"))
  })
}

test "a message is printed as it's stored, or decoded" with scenarios {
  with_mailboxes(inbox_and_old, () => {
    _ = run_command("index inbox")
    for i, stored in [lunch, reply, invoice] {
      expect run_command("show inbox {i + 1} --raw") == printed(stored)
    }

    expect run_command("show inbox 1").stdout.ends_with("red fox?\nFrom noon on, I'm free.\n")
    expect run_command("show inbox 3")
      == printed("Subject: Invoice\nFrom: Café <shop@c.org>\n\nTwo soups, paid.\n")
    expect run_command("show inbox {each(0, 4, -1, Int.min_value())}")
      == refused("inbox: there's no such message, as the mailbox has 3")
  })
}

test "a decoded message has no markup or control characters, and names its attachments"
    with scenarios {
  with_mailboxes(inbox_and_old, () => {
    write_file(
      "inbox",
      """
        From a@b
        Content-Type: multipart/mixed; boundary=x

        --x
        Content-Type: text/html

        <div><p>One&#27;[2J</p></div><div><p>Two</p></div>
        --x
        Content-Type: image/png; name=fox.png

        --x--
        """,
    )
    expect run_command("show inbox 1").stdout == "Attachment: fox.png\n\nOne\u{fffd}[2J\n\nTwo\n"
  })
}

test "a message whose text isn't plain or HTML, or can't be taken apart, is still shown"
    with scenarios {
  kind = each("text/enriched", "multipart/mixed; boundary=lost")
  with_mailboxes(inbox_and_old, () => {
    write_file("inbox", "From a@b\nSubject: Hi\nContent-Type: {kind}\n\nred fox\n")
    expect run_command("show inbox 1").stdout == "Subject: Hi\n\nred fox\n"
  })
}

test "a blank plain version doesn't hide the HTML one" with scenarios {
  versions: List<Text> = [
    "Content-Type: text/plain\n\n \n",
    "Content-Type: text/html\n\n<p>The fox is in.</p>",
  ]
  with_mailboxes(inbox_and_old, () => {
    write_file("m", stored_message("ann@a.org", "Offer", multipart("alternative", versions)))
    expect run_command("show m 1").stdout == "Subject: Offer\nFrom: ann@a.org\n\nThe fox is in.\n"
  })
}

test "a list's footer doesn't hide an enriched letter" with scenarios {
  parts: List<Text> = [
    "Content-Type: text/enriched\n\nA fox got in.",
    "Content-Type: text/plain\n\nThe hens list",
  ]
  with_mailboxes(inbox_and_old, () => {
    write_file("m", stored_message("ann@a.org", "Hens", multipart("mixed", parts)))
    expect run_command("show m 1").stdout
      == "Subject: Hens\nFrom: ann@a.org\n\nA fox got in.\n\nThe hens list\n"
  })
}

test "an invitation is shown if its other versions are blank" with scenarios {
  versions = multipart("alternative", [
    "Content-Type: text/plain\n\n ",
    "Content-Type: text/html\n\n<p>&nbsp;</p>",
    "Content-Type: text/calendar\n\nSUMMARY:Fox hunt",
  ])
  with_mailboxes(inbox_and_old, () => {
    write_file("m", stored_message("ann@a.org", "Meeting", versions))
    expect run_command("show m 1").stdout
      == "Subject: Meeting\nFrom: ann@a.org\n\nSUMMARY:Fox hunt\n"
  })
}

test "attached text and messages are searched, but only named when they're shown" with scenarios {
  parts = multipart("mixed", [
    "Content-Type: text/plain\n\nSee the red",
    "Content-Type: text/csv; name=count.csv\n\nfox,2",
    "Content-Type: message/rfc822\n\nFrom: eve@d.org\nSubject: Old news\n\nThe gate was open.",
  ])
  with_mailboxes(inbox_and_old, () => {
    write_file("m", stored_message("ann@a.org", "Fwd: hens", parts) + lunch)
    query = `body:"old news" gate fox not "red fox" not from:eve`
    expect run_command("search '{query}' m").stdout
      == "m\t1\t2024-03-05 10:00\tann@a.org\tFwd: hens\n"
    expect run_command("show m 1") == printed(
      "Subject: Fwd: hens\nFrom: ann@a.org\nAttachment: count.csv\nAttachment: message/rfc822\n\n"
        + "See the red\n"
    )
  })
}

test "a message keeps its header after a quoted copy of its separator line" with scenarios {
  with_mailboxes(inbox_and_old, () => {
    (separator, some(rest)) = invoice.cut('\n') else panic("it has several lines")
    write_file("inbox", "{lunch}{reply}{separator}\n>>{separator}\n{rest}")
    expect run_command("search 'subject:invoice soups' inbox").stdout == invoice_line
  })
}

const hours = """
  From ann@a.org Tue Mar  5 10:00:00 2024
  From: Ann <ann@a.org>
  Subject: Hours
  Content-Length: 53

  Our hours:

  From 9:00 to 17:00 in 2024
  the fox is in


  """

const tea = """
  From bob@b.org Tue Mar  5 11:00:00 2024
  From: Bob <bob@b.org>
  Subject: Tea

  Green, please.


  """

test "a sentence that begins with From doesn't cut a message in two" with scenarios {
  with_mailboxes(inbox_and_old, () => {
    write_file("box", hours + tea)
    expect run_command("search 'from:ann fox' box").stdout
      == "box\t1\t2024-03-05 10:00\tAnn <ann@a.org>\tHours\n"
    expect run_command("show box 1") == printed(
      "Subject: Hours\nFrom: Ann <ann@a.org>\n\n"
        + "Our hours:\n\nFrom 9:00 to 17:00 in 2024\nthe fox is in\n"
    )
    expect run_command("show --raw box 2") == printed(tea)
  })
}

test "a separator is the first, or has a time with seconds, or has a header after it"
    with scenarios {
  with_mailboxes(inbox_and_old, () => {
    write_file(
      "box",
      """
        From ann@a.org
        Subject: One

        Thanks.

        From - the team

        From bob@b.org
        came this: a fox

        From bob@b.org
        Subject: Two

        A fox.

        From cy@c.org Tue Mar  5 12:00:00 2024

        A fox with no header.

        From 10:30 on 5 March 2024 we are free

        """,
    )
    query = `"thanks from the team from bob b org came this" or subject:two or "header from 10 30"`
    expect run_command("search '{query}' box").stdout
      == "box\t1\t-\t\tOne\nbox\t2\t-\t\tTwo\nbox\t3\t2024-03-05 12:00\t\t\n"
  })
}

test "a sentence that begins with From is kept as the first line of a message" with scenarios {
  with_mailboxes(inbox_and_old, () => {
    write_file("box", "From a@b\nFrom 9:00 to 17:00 in 2024\nthe fox is in\n")
    expect run_command("search '\"2024 the fox\"' box").stdout == "box\t1\t-\t\t\n"
    expect run_command("show box 1") == printed("\nFrom 9:00 to 17:00 in 2024\nthe fox is in\n")
  })
}

test "a number from before the mailbox changed isn't trusted" with scenarios {
  with_mailboxes(inbox_and_old, () => {
    _ = run_command("index inbox")
    write_file("inbox", reply + invoice)
    expect run_command("show inbox 2 --raw")
      == refused("inbox: the mailbox has changed, and its numbers may have too, so search again")
    expect run_command("show inbox 2 --raw") == printed(invoice)
  })
}

// What has happened to the mailbox since it was indexed.
table History | contents: Str {
  unindexed   | inbox
  appended    | inbox + lunch
  rewritten   | reply + invoice + lunch
}

fn prepare(history: History) {
  if history is not :unindexed { _ = run_command("index inbox") }
  write_file("inbox", history.contents)
}

const list_all = "search 'not nothing' inbox"

test "a kill, a power loss or a failing disk never changes what's found" with scenarios {
  history = each(History.all)
  with_mailboxes(inbox_and_old, () => {
    prepare(history)
    check_all_or_nothing("index inbox", reads: [list_all, "search fox inbox"])
  })
}

test "two commands at once act as if one ran after the other" with scenarios {
  history = each(History.all)
  second = each("index inbox", "show inbox 2")
  with_mailboxes(inbox_and_old, () => {
    prepare(history)
    check_concurrent("search fox inbox", second, reads: [list_all])
  })
}

test "mail that arrives during a search is found then, or else the next time" with scenarios {
  at_every_pause(inbox_and_old, (edit pause) => {
    _ = run_command("index inbox")
    write_file("inbox", inbox + reply)
    both = lunch_line + lunch_line.replace("\t1\t", "\t5\t")
    (result, _) = pause.run("search noon inbox", () => write_file("inbox", inbox + reply + lunch))
    expect result.exit_code == 0 and [lunch_line, both].has(result.stdout)
    expect run_command("search noon inbox").stdout == both
  })
}

test "a mailbox that's rewritten during a search doesn't mix old mail with new" with scenarios {
  age = each(0s, 1m)  // An older mailbox's times are trusted, and a newer one's aren't.
  at_every_pause(inbox_and_old, (edit pause) => {
    _ = run_command("index inbox")
    write_file("inbox", inbox + lunch)
    _ = tasks.sleep(age)

    // The messages keep their offsets, so only the fingerprint can tell.
    after = (inbox + lunch).replace("noon", "nine") + "\n"
    both = lunch_line + lunch_line.replace("\t1\t", "\t4\t")
    (result, _) = pause.run("search nine inbox", () => write_file("inbox", after))
    try_again = refused("inbox: the mailbox was rewritten while it was being read, so try again")
    expect result == try_again or [(1, ""), (0, both)].has((result.exit_code, result.stdout))
    expect run_command("search nine inbox").stdout == both
  })
}

// Extending reads the last two messages again, after the fingerprint has vouched for them.
test "an index isn't extended over mail that changed just after it was checked" with scenarios {
  (first, rest) = each(
    (lunch + "\n", reply + invoice + lunch),  // The first message gains a blank line.
    (lunch, reply.replace("fine", "dear") + invoice + lunch),
    (lunch, ""),
  )

  at_every_pause(inbox_and_old, (edit pause) => {
    _ = run_command("index inbox")
    write_file("inbox", inbox + lunch)
    (result, _) = pause.run("search dear inbox", () => write_file("inbox", first + rest))
    if result.stderr.contains("added the new mail") { expect result.stdout == "" }

    _ = run_command("index inbox")
    expect run_command("show inbox 1 --raw") == printed(first)
  })
}

// ## Dates, order and counts

const old_mail = stored_message(
  ann,
  "Rent",
  "The rent for 2024.",
  date: "31 Dec 2023 23:59:59 +0000",
)
  + stored_message(bob, "Party", "Come early.", date: "31 Dec 2023 20:00:00 -0500")
  + stored_message(ann, "Draft", "Not sent.", received: "")
  + stored_message(ann, "Leap", "One more day.", date: "29 Feb 2024 12:00:30 +0000")
  + stored_message(cy, "Keys", "Under the mat.", received: "Sat Jun  1 09:00:00 2019")

const new_mail = stored_message(bob, "Late", "Still up?", date: "1 Mar 2024 00:30:00 +0100")
  + stored_message(ann, "Tie", "The same second.", date: "29 Feb 2024 13:00:30 +0100")
  + stored_message(cy, "Soon", "The same minute.", date: "29 Feb 2024 12:00:45 +0000")
  + stored_message(ann, "March", "At midnight.", date: "1 Mar 2024 00:00:00 +0000")

table Mail | line: Str {
  rent     | "old\t1\t2023-12-31 23:59\tAnn <ann@a.org>\tRent\n"
  party    | "old\t2\t2024-01-01 01:00\tBob <bob@b.org>\tParty\n"
  draft    | "old\t3\t-\tAnn <ann@a.org>\tDraft\n"
  leap     | "old\t4\t2024-02-29 12:00\tAnn <ann@a.org>\tLeap\n"
  keys     | "old\t5\t2019-06-01 09:00\tCy <cy@c.org>\tKeys\n"
  late     | "new\t1\t2024-02-29 23:30\tBob <bob@b.org>\tLate\n"
  tie      | "new\t2\t2024-02-29 12:00\tAnn <ann@a.org>\tTie\n"
  soon     | "new\t3\t2024-02-29 12:00\tCy <cy@c.org>\tSoon\n"
  march    | "new\t4\t2024-03-01 00:00\tAnn <ann@a.org>\tMarch\n"
}

fn listed(found: [Mail]) -> CommandResult { printed(found.map(each => each.line).join("")) }

const old_and_new = Setup { mailboxes: [("old", old_mail), ("new", new_mail)], is_indexed: true }

test "a search finds mail by its date" with scenarios {
  with_mailboxes(old_and_new, () => {
    expect run_command("search date:2024..2024-02-29 old new")
      == listed([:party, :leap, :late, :tie, :soon])
    query = "from:(ann not date:2024) or date:(..2019-06 or 2024-03-01..)"
    expect run_command("search '{query}' old new") == listed([:rent, :draft, :keys, :march])
    expect run_command("search 'rent or date:2023-02-29' old new")
      == refused(`can't read the query: "2023-02-29" isn't in the calendar`)
  })
}

test "a message's day is the local one, and another zone needs no new index" with scenarios {
  with_mailboxes(old_and_new, () => {
    expect run_command("TZ=PST8 search date:2024-03 new") == CommandResult { exit_code: 1 }
    expect run_command("TZ=JST-9 search date:2024-03 new") == printed(
      Mail.late.line.replace("02-29 23:30", "03-01 08:30")
        + Mail.march.line.replace("00:00", "09:00")
    )
  })
}

test "mail is put on its Date's day, whatever its zone" with scenarios {
  letters = [
    ("Wed, 6 Mar 2019 10:00:00 Eastern Standard Time", "Eastern"),
    ("Wed, 6 Mar 2019 00:30:00 GMT+1", "Ahead"),
    ("Wed, 6 Mar 2019 21:00:00 UTC-5", "Behind"),
    ("Wed, 6 Mar 2019 11:00:00 Europe/Berlin", "Berlin"),
    (`Wed, 6 Mar 2019 12:00:00 "GMT"`, "Quoted"),
    ("Wed, 6 Mar 2019 10:00:00 EST", "Known"),
    ("some day in 2019", "Unreadable"),
  ].map(((date, subject)) => stored_message("ann@a.org", subject, "fox", date: date))
  with_mailboxes(inbox_and_old, () => {
    write_file("m", letters.join(""))
    expect run_command("search --sort oldest date:2019 m").stdout.lines() == [
      "m\t2\t2019-03-05 23:30\tann@a.org\tAhead",
      "m\t1\t2019-03-06 10:00\tann@a.org\tEastern",
      "m\t4\t2019-03-06 11:00\tann@a.org\tBerlin",
      "m\t5\t2019-03-06 12:00\tann@a.org\tQuoted",
      "m\t6\t2019-03-06 15:00\tann@a.org\tKnown",
      "m\t3\t2019-03-07 02:00\tann@a.org\tBehind",
    ]
  })
}

test "a limit gives the first lines of the whole answer" with scenarios {
  with_mailboxes(old_and_new, () => {
    for limit in 1..=10 {
      expect run_command("search --limit {limit} 'not nothing' old new")
        == listed(Mail.all.first_items(limit))
    }

    expect run_command("search --limit {"9".repeat(30)} 'not nothing' old new") == listed(Mail.all)
    query = "2024 or date:none or date:2024-02-29 not from:ann"
    expect run_command("search --limit 3 '{query}' old new") == listed([:rent, :draft, :late])
    expect run_command("search --limit 1 nothing old new") == CommandResult { exit_code: 1 }
  })
}

test "every mailbox is still checked and indexed once the limit is reached" with scenarios {
  with_mailboxes(old_and_new, () => {
    write_file("new", new_mail + lunch)
    expect run_command("search --limit 1 from:ann old gone new") == CommandResult {
      exit_code: 2,
      stdout: Mail.rent.line,
      stderr: "mailindex: gone: no such file or folder\n"
        + "mailindex: new: added the new mail to the index\n",
    }
  })
}

test "a bad option is refused before any index is touched" with scenarios {
  options = each(
    "--limit 0",
    "--limit -1",
    "--limit 1.5",
    "--limit ten",
    "--limit=",
    "--sort new",
    "--sort=",
    "--count week",
    "--count=",
    "--count year --limit 1",
    "--count day --sort newest",
    "--count year --save found",
    "--save=",
    "--replace",
    "--replace=yes --save found",
  )
  with_mailboxes(inbox_and_old, () => {
    result = run_command("search {options} fox inbox")
    expect result.exit_code == 2 and result.stdout == "" and result.stderr.contains(options[..6])
    expect index_files().is_empty()
  })
}

test "a sorted search gives one list, with ties as named and undated mail last" with scenarios {
  with_mailboxes(old_and_new, () => {
    expect run_command("search --sort newest 'not subject:late' old new")
      == listed([:march, :soon, :leap, :tie, :party, :rent, :keys, :draft])
    expect run_command("search --sort oldest 'not subject:late' old new")
      == listed([:keys, :rent, :party, :leap, :tie, :soon, :march, :draft])
    expect run_command("search --sort oldest --limit 4 'date:(2024 or none)' new old gone")
      == CommandResult {
        ..refused("gone: no such file or folder"),
        stdout: listed([:party, :tie, :leap, :soon]).stdout,
      }

    expect run_command("search --sort newest nothing old new") == CommandResult { exit_code: 1 }
  })
}

test "the order is by instant, even where the clocks go back" with scenarios {
  with_mailboxes(inbox_and_old, () => {
    write_file(
      "box",
      stored_message("", "Later", "fox", date: "3 Nov 2024 01:10 -0800")
        + stored_message("", "Earlier", "fox", date: "3 Nov 2024 01:50 -0700"),
    )
    expect run_command("TZ=PST8PDT,M3.2.0,M11.1.0 search --sort oldest fox box").stdout
      == "box\t2\t2024-11-03 01:50\t\tEarlier\nbox\t1\t2024-11-03 01:10\t\tLater\n"
  })
}

// Whether new's first index is half built, which shows that new is being searched.
fn is_indexing_new() -> Bool {
  names = files_named("new.index/")
  names.any(name => name.ends_with(".segment"))
    and not names.any(name => name.ends_with("/manifest"))
}

// Searches old and then new, with `change` at each point where new's index is half built. Gives
// `check` each result, less the line which says that it was built.
fn search_while_old_changes(
  options: Str,
  age: Duration,
  change: concurrent fn(),
  check: fn(CommandResult),
) {
  var changes = 0
  at_every_pause(Setup { ..old_and_new, is_indexed: false }, (edit pause) => {
    _ = run_command("index old")
    _ = tasks.sleep(age)
    (result, is_changed) = pause.run("search {options} old new", () => {
      if not is_indexing_new() { return false }
      change()
      true
    })

    if not is_changed { return }
    changes += 1
    check(CommandResult {
      ..result,
      stderr: result.stderr.replace("mailindex: new: built the index\n", ""),
    })
  })

  expect changes > 0
}

test "a mailbox that's rewritten while a later one is searched is left out of the whole answer"
    with scenarios {
  options = each(
    "--sort oldest from:ann",
    "--sort oldest --limit 1 from:ann",
    "--sort newest late",
    "--count year from:ann",
  )
  age = each(0s, 1m)  // An older mailbox's times are trusted, and a newer one's aren't.
  contents: Text? = each(old_mail.replace("mat", "cat"), old_mail[..100], none)
  search_while_old_changes(
    options,
    age,
    change: () => {
      if contents is some(text) { write_file("old", text) } else { scenarios.remove_file("old") }
    },
    check: result => {
      expect result == CommandResult {
        ..refused("old: the mailbox was rewritten while it was being read, so try again"),
        stdout: run_command("search {options} new").stdout,
      }
    },
  )
}

test "a mailbox that only gains mail while a later one is searched is still listed" with scenarios {
  age = each(0s, 1m)
  search_while_old_changes(
    "--sort oldest from:ann",
    age,
    change: () => write_file("old", old_mail + lunch),
    check: result => {
      expect result == listed([:rent, :leap, :tie, :march, :draft])
    },
  )
}

test "two sorted searches at once don't wait for each other, whichever mailbox each names first"
    with scenarios {
  with_mailboxes(old_and_new, () => {
    check_concurrent("search --sort newest ann old new", "search --sort oldest ann new old")
  })
}

test "a count covers all the mailboxes, from the oldest period to none" with scenarios {
  with_mailboxes(old_and_new, () => {
    expect run_command("search --count month 'not party' old new")
      == printed("2019-06\t1\n2023-12\t1\n2024-02\t4\n2024-03\t1\nnone\t1\n")
    expect run_command("TZ=JST-9 search --count day date:2024 old new")
      == printed("2024-01-01\t2\n2024-02-29\t3\n2024-03-01\t2\n")
    expect run_command("search --count year from:ann old gone new") == CommandResult {
      ..refused("gone: no such file or folder"),
      stdout: "2023\t1\n2024\t3\nnone\t1\n",
    }

    expect run_command("search --count year nothing old new") == CommandResult { exit_code: 1 }
    expect run_command("search --count year --limit 1 rent old new")
      == refused("--count can't go with --sort or --limit (see --help)")
  })
}

test "a count is in plain digits" with scenarios {
  with_mailboxes(inbox_and_old, () => {
    write_file("box", "From a@b Tue Mar  5 10:00:00 2024\n\n".repeat(1000))
    expect run_command("search --count year date:2024 box").stdout == "2024\t1000\n"
  })
}

// ## Saving

const red_fox = stored_message("ann@a.org", "Lunch", "Try the Red Fox?")
const at_four = stored_message("bob@a.org", "Tea", "At four.", received: "Wed Mar  6 09:00:00 2024")

const hens = stored_message(
  "cy@a.org",
  "Hens",
  "A fox got in.\n>From the wood, I think.",
  received: "Fri Mar  8 12:30:00 2024",
  ending: "",
)

const photo =
  stored_message("dee@a.org", "Photo", "The fox again.", received: "Thu Mar  7 08:15:00 2024")

const earlier =
  stored_message("eve@a.org", "Invoice", "Please pay.", received: "Mon Jan  2 07:00:00 2023")

const red_fox_columns = "2024-03-05 10:00\tann@a.org\tLunch\n"
const hens_columns = "2024-03-08 12:30\tcy@a.org\tHens\n"
const photo_columns = "2024-03-07 08:15\tdee@a.org\tPhoto\n"

const mail_in_a = red_fox + at_four + hens
const fox_lines = "a\t1\t{red_fox_columns}a\t3\t{hens_columns}b\t1\t{photo_columns}"
const fox_mail = red_fox + hens + "\n\n" + photo
const nothing_saved = "mailindex: nothing was saved in found\n"

const a_and_b = Setup { mailboxes: [("a", mail_in_a), ("b", photo)], is_indexed: true }

// A save makes its file in one way with --replace, and in another without.
table Target | before: Str? | options: Str {
  new        | none         | "--save found"
  missing    | none         | "--save found --replace"
  replaced   | earlier      | "--save found --replace"
}

fn Target.prepare(self) {
  if @before is some(text) { write_file("found", text) } else { scenarios.remove_file("found") }
}

// Whether found is as it was prepared, with no unfinished copy beside it.
fn Target.is_untouched(self) -> Bool {
  read_file("found") == @before and files_named("found").size == if @before is none { 0 } else { 1 }
}

test "a search saves the messages that it lists, as a mailbox" with scenarios {
  with_mailboxes(a_and_b, () => {
    expect run_command("search --save found fox a b") == printed(fox_lines)
    expect read_file("found") == fox_mail and files_named("found").size == 1
    expect run_command("search 'not zebra' found").stdout
      == "found\t1\t{red_fox_columns}found\t2\t{hens_columns}found\t3\t{photo_columns}"
    expect run_command("show --raw found 2") == printed(hens + "\n\n")
  })
}

test "saving follows the order and the limit, and replaces what was saved before" with scenarios {
  with_mailboxes(a_and_b, () => {
    write_file("found", earlier)
    _ = run_command("index found")
    expect run_command("search --sort newest --limit 2 --save found --replace fox a b")
      == printed("a\t3\t{hens_columns}b\t1\t{photo_columns}")
    expect run_command("search 'not zebra' found").stdout
      == "found\t1\t{hens_columns}found\t2\t{photo_columns}"

    for (arguments, saved) in [
      ("--sort oldest fox a b", red_fox + photo + hens + "\n\n"),
      ("--limit 2 fox b a", photo + red_fox),
      ("fox b b", photo + photo),
    ] {
      expect run_command("search --save found --replace {arguments}")
        == run_command("search {arguments}")
      expect read_file("found") == saved
    }
  })
}

test "new saved mail is for its owner alone" with scenarios {
  target = each(Target.new, :missing)
  with_mailboxes(a_and_b, () => {
    expect run_command("search {target.options} fox a b") == printed(fox_lines)
    expect file_details.metadata("found", follow: true)?.mode == 0o600
  })
}

fn already_there(name: Str) -> Text {
  "mailindex: {name}: it's there already, and --replace would replace it\n"
}

test "forgetting FILE doesn't lose the first mailbox" with scenarios {
  with_mailboxes(inbox_and_old, () => {
    write_file("mail/2023", earlier)
    write_file("mail/2024", red_fox + at_four)
    expect run_command("search fox --save mail/2023 mail/2024")
      == CommandResult { exit_code: 2, stderr: already_there("mail/2023") }
    expect read_file("mail/2023") == earlier
  })
}

test "a file that's there is refused before any index is touched, even if it's empty"
    with scenarios {
  before = each(earlier, "")
  arguments =
    each("fox inbox", "--sort newest --limit 2 fox inbox", "zebra inbox", "fox gone inbox")
  with_mailboxes(inbox_and_old, () => {
    write_file("found", before)
    expect run_command("search --save found {arguments}")
      == CommandResult { exit_code: 2, stderr: already_there("found") }
    expect read_file("found") == before and index_files().is_empty()
    expect run_command("search --save found --replace soups inbox").stdout == invoice_line
    expect read_file("found") == invoice
  })
}

test "a file that appears at any point before the mail is in place is kept" with scenarios {
  var late_refusals = 0
  at_every_pause(a_and_b, (edit pause) => {
    (result, appeared) = pause.run("search --save found fox a b", () => {
      if read_file("found") is not none { return false }
      write_file("found", earlier)
      true
    })

    if not appeared {
      expect result == printed(fox_lines) and read_file("found") == fox_mail
      return
    }

    expect read_file("found") == earlier and files_named("found").size == 1
    is_late = result.stdout == fox_lines
    if is_late { late_refusals += 1 }
    expect result == CommandResult {
      exit_code: 2,
      stdout: if is_late { fox_lines } else { "" },
      stderr: already_there("found") + if is_late { nothing_saved } else { "" },
    }
  })

  expect late_refusals > 0
}

test "with no match, or if a mailbox fails, nothing is saved" with scenarios {
  target = each(Target.all)
  options = each("", "--sort newest", "--limit 1")
  with_mailboxes(a_and_b, () => {
    target.prepare()
    expect run_command("search {options} {target.options} zebra a b")
      == CommandResult { exit_code: 1 }
    expect run_command("search {options} {target.options} fox {each("gone b", "b gone")}")
      == CommandResult {
        exit_code: 2,
        stdout: "b\t1\t{photo_columns}",
        stderr: "mailindex: gone: no such file or folder\n{nothing_saved}",
      }

    expect target.is_untouched()
  })
}

test "a file that can't be saved is named" with scenarios {
  (target, option, reason) = each(
    ("gone/found", "", "no such file or folder"),
    ("gone/found", "--replace", "no such file or folder"),
    ("a.index", "--replace", "it's a folder"),
  )
  with_mailboxes(a_and_b, () => {
    expect run_command("search --save {target} {option} fox a b") == CommandResult {
      exit_code: 2,
      stdout: fox_lines,
      stderr: "mailindex: {target}: {reason}\nmailindex: nothing was saved in {target}\n",
    }
  })
}

test "mail is never saved over a mailbox that's being searched" with scenarios {
  target = each("a", "./a", "b.index/../a", "./b")
  query = each("fox", "photo", "zebra")
  option = each("", "--replace")
  with_mailboxes(a_and_b, () => {
    expect run_command("search --save {target} {option} {query} b a")
      == refused("{target}: it's one of the mailboxes, so mail can't be saved in it")
    expect read_file("a") == mail_in_a and read_file("b") == photo
  })
}

test "nothing is saved once the pipe is closed" with scenarios {
  target = each(Target.all)
  options = each("", "--sort newest")
  with_mailboxes(a_and_b, () => {
    target.prepare()
    search = scenarios.start_command("search {options} {target.options} fox a b")
    search.close_output()
    expect search.wait_for_exit(1m) == 141 and search.stderr() == ""
    expect target.is_untouched()
  })
}

// This check can't try a failing disk, since it would have a failed sync of the folder give exit 2
// with the file already replaced. The next test does that.
test "a kill or a power loss never leaves mail half saved" with scenarios {
  target = each(Target.all)
  with_mailboxes(a_and_b, () => {
    target.prepare()
    check_all_or_nothing("search {target.options} fox a b", except: [:error])
  })
}

test "whichever call to the disk fails, the exit code says whether mail was saved" with scenarios {
  target = each(Target.new, :replaced)
  with_mailboxes(a_and_b, () => {
    var warnings = 0
    for call in 0..1000 {
      target.prepare()
      scenarios.main_host().edit_disk(disk => { disk.failing_calls = [call] })
      result = run_command("search {target.options} fox a b")
      unused = scenarios.main_host().edit_disk(disk => replace(edit disk.failing_calls, []))
      saved: Str? = if result.exit_code == 0 { fox_mail } else { target.before }
      expect read_file("found") == saved
      if result.exit_code == 0 {
        expect result.stdout == fox_lines
      } else {
        expect result.exit_code == 2
        expect result.stdout == "" or result.stderr.ends_with(nothing_saved)
      }

      is_warned = result.stderr.contains("a power cut could undo that")
      if is_warned { warnings += 1 }
      scenarios.power_loss()
      expect read_file("found") == saved or (is_warned and read_file("found") == target.before)
      if not unused.is_empty() { break }
      expect call < 999
    }

    expect warnings > 0
  })
}

test "a full disk leaves the file as it was, and no part of the new one" with scenarios {
  target = each(Target.all)
  room = each(0, 1, fox_mail.size - 1)
  with_mailboxes(a_and_b, () => {
    target.prepare()
    scenarios.main_host().edit_disk(disk => { disk.free_bytes = room })
    expect run_command("search {target.options} fox a b") == CommandResult {
      exit_code: 2,
      stdout: fox_lines,
      stderr: "mailindex: found: the disk is full\n{nothing_saved}",
    }

    expect target.is_untouched()
  })
}

test "two searches that save in one file leave all the mail of one of them" with scenarios {
  with_mailboxes(a_and_b, () => {
    save = "search --save found --replace"
    check_concurrent("{save} fox a b", "{save} 'not hens' b a")
  })
}

test "of two searches that save in one new file, just one succeeds, and its mail is kept"
    with scenarios {
  at_every_pause(a_and_b, (edit pause) => {
    (first, second) =
      pause.run("search --save found fox a", () => run_command("search --save found fox b"))
    expect [first.exit_code, second.exit_code].sorted() == [0, 2]
    expect read_file("found") == if first.exit_code == 0 { red_fox + hens + "\n\n" } else { photo }
    expect files_named("found").size == 1
  })
}

test "if a mailbox is rewritten at any point, what's saved is what was listed, or nothing"
    with scenarios {
  age = each(0s, 1m)  // An older mailbox's times are trusted, and a newer one's aren't.

  // In the first, the messages keep their offsets, so only the fingerprint can tell.
  after: Text = each(mail_in_a.replace("Hens", "Pigs"), red_fox)
  target = each(Target.new, :replaced)
  try_again = "mailindex: a: the mailbox was rewritten while it was being read, so try again\n"
  var is_caught_after_listing = false
  at_every_pause(a_and_b, (edit pause) => {
    target.prepare()
    _ = tasks.sleep(age)
    (result, _) = pause.run("search {target.options} fox a b", () => write_file("a", after))
    if result.exit_code != 0 {
      expect result.exit_code == 2 and result.stderr == try_again + nothing_saved
      expect target.is_untouched()
      if result.stdout == fox_lines { is_caught_after_listing = true }
    } else if result.stdout == fox_lines {
      expect read_file("found") == fox_mail
    } else if result.stdout == fox_lines.replace("Hens", "Pigs") {
      expect read_file("found") == fox_mail.replace("Hens", "Pigs")
    } else {
      expect result.stdout == "a\t1\t{red_fox_columns}b\t1\t{photo_columns}"
      expect read_file("found") == red_fox + photo
    }
  })

  expect is_caught_after_listing
}

test "mail that's delivered at any point doesn't stop a save" with scenarios {
  target = each(Target.new, :replaced)
  delivered = mail_in_a + "\n\n" + at_four
  at_every_pause(a_and_b, (edit pause) => {
    target.prepare()
    _ = tasks.sleep(1m)
    (result, _) = pause.run("search {target.options} fox a b", () => write_file("a", delivered))
    expect result.exit_code == 0 and result.stdout == fox_lines
    expect read_file("found") == fox_mail
  })
}
