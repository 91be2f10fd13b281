// These tests run the real main on a simulated machine. Those of dates, order and counts are in
// answer.tests, and those of --save are in search_command.tests.
import tasks
import server/scenarios {
  check_all_or_nothing, check_concurrent, CommandResult, read_file, run_command, write_file,
}
import ./sample_inbox {
  inbox, inbox_and_old, index_files, invoice, invoice_line, lunch, lunch_line, reply, reply_line,
}
import ./sample_mail { multipart, stored_message }
import ./scene { at_every_pause, printed, refused, Setup, with_mailboxes }

const rebuilt = "inbox: the mailbox has changed, so the index was rebuilt"
const repaired = "inbox: the index was damaged or from another version, so it was rebuilt"

test "an index is built once, and then kept" with scenarios {
  with_mailboxes(inbox_and_old, () => {
    expect run_command("index inbox") == printed("inbox: built the index (3 messages)\n")
    expect run_command("index inbox inbox.index old")
      == printed("inbox: the index is up to date (3 messages)\nold: built the index (1 message)\n")
    expect read_file("inbox") == inbox
  })
}

test "a changed mailbox's index is rebuilt" with scenarios {
  with_mailboxes(inbox_and_old, () => {
    _ = run_command("index inbox")
    write_file("inbox", inbox.replace("noon", "nine"))
    expect run_command("index inbox") == printed("{rebuilt} (3 messages)\n")
    write_file("inbox", "")
    expect run_command("index inbox") == printed("{rebuilt} (0 messages)\n")
    expect index_files().size == 1
  })
}

test "damage to any of the index's files is repaired" with scenarios {
  with_mailboxes(inbox_and_old, () => {
    _ = run_command("index inbox")
    expect index_files().size > 1
    for name in index_files() {
      write_file(name, "junk")
      expect run_command("index inbox") == printed("{repaired} (3 messages)\n")
    }
  })
}

test "what isn't a mailbox is reported, and the others are still indexed" with scenarios {
  with_mailboxes(inbox_and_old, () => {
    write_file("notes/a", "Dear Fred,\n")
    expect run_command("index notes") == refused("notes: it's a folder")
    expect run_command("index notes/a").stderr
      .starts_with("mailindex: notes/a: the file isn't an mbox")
    expect run_command("index gone old") == CommandResult {
      ..refused("gone: no such file or folder"),
      stdout: "old: built the index (1 message)\n",
    }
  })
}

test "each mailbox's index is built, extended, kept or rebuilt by itself" with scenarios {
  with_mailboxes(Setup { mailboxes: [("inbox", lunch + reply), ("empty", "")] }, () => {
    expect run_command("index inbox inbox.index empty")
      == printed("inbox: built the index (2 messages)\nempty: built the index (0 messages)\n")

    write_file("inbox", inbox)
    expect run_command("index inbox gone empty") == CommandResult {
      ..refused("gone: no such file or folder"),
      stdout: "inbox: added the new mail to the index (3 messages)\n"
        + "empty: the index is up to date (0 messages)\n",
    }

    write_file("inbox", reply + invoice)
    expect run_command("show inbox 2")
      == refused("inbox: the mailbox has changed, and its numbers may have too, so search again")
  })
}

test "a search lists each match's date, sender and subject" with scenarios {
  with_mailboxes(inbox_and_old, () => {
    _ = run_command("index inbox old")
    expect run_command("search 'red fox' inbox") == printed(lunch_line + reply_line)
    expect run_command(`search '"red fox" or soups' inbox`) == printed(lunch_line + invoice_line)
    expect run_command("search 'lunch not from:ann' inbox old")
      == printed(reply_line + reply_line.replace("inbox\t2", "old\t1"))
    expect run_command("search 'not lunch' inbox") == printed(invoice_line)
    expect run_command("TZ=JST-9 search from:CAFÉ inbox")
      == printed(invoice_line.replace("09:00", "18:00"))
    expect run_command(`search '"plans shall"' inbox`) == CommandResult { exit_code: 1 }
  })
}

test "a result is one line of five columns, whatever its message has or lacks" with scenarios {
  with_mailboxes(inbox_and_old, () => {
    write_file("inbox", "From a@b\nDate: soon\nSubject: =?utf-8?Q?a=09b=0Ac=1B[2J?=\n\nfox\n")
    expect run_command("search fox inbox").stdout == "inbox\t1\t-\t\ta b c\u{fffd}[2J\n"
  })
}

test "a subject that's cut in mid-character keeps its other words" with scenarios {
  with_mailboxes(inbox_and_old, () => {
    write_file("m", concat(["From a@b\nSubject: café th", [u8(0xc3)], "\n\n"]))
    expect run_command("search café m").stdout == "m\t1\t-\t\tcafé th\u{fffd}\n"
    expect run_command("show m 1").stdout.starts_with("Subject: café th\u{fffd}\n")
  })
}

test "an encoded subject's charset is only guessed if it names none" with scenarios {
  subjects = [
    "=?us-ascii?Q?caf=C3=A9_th=C3?=", "=?unknown-8bit?Q?caf=E9?=", "=?iso-8859-1?Q?caf=C3=A9?=",
  ]
  with_mailboxes(inbox_and_old, () => {
    write_file("m", subjects.map(subject => stored_message("", subject, "x")).join(""))
    expect run_command("search subject:café m").stdout
      == "m\t1\t2024-03-05 10:00\t\tcafé th\u{fffd}\nm\t2\t2024-03-05 10:00\t\tcafé\n"
  })
}

test "a body with no charset is UTF-8 unless its bad bytes outnumber its whole characters"
    with scenarios {
  letters = [
    ("Cut", "", "caf=C3=A9 th=C3"),
    ("Footer", "; charset=us-ascii", "caf=C3=A9\n=A9 the list"),
    ("Latin", "", "caf=E9"),
    ("French", "", "=AB=A0caf=E9=A0=BB"),
    ("Outnumbered", "", "caf=C3=A9 =A9 =AE the list"),
  ].map(((subject, charset, body)) => {
    "From a@b\nSubject: {subject}\nContent-Type: text/plain{charset}\n"
      + "Content-Transfer-Encoding: quoted-printable\n\n{body}\n\n"
  })

  with_mailboxes(inbox_and_old, () => {
    write_file("m", letters.join(""))
    expect run_command("search café m").stdout
      == "m\t1\t-\t\tCut\nm\t2\t-\t\tFooter\nm\t3\t-\t\tLatin\nm\t4\t-\t\tFrench\n"
  })
}

test "a date long ago or far ahead is saved and shown" with scenarios {
  year = each(1900, 1969, 2038, 9999)
  with_mailboxes(inbox_and_old, () => {
    write_file("inbox", "From a@b\nDate: 30 Dec {year} 23:59 -0100\n\nfox\n")
    expect run_command("search fox inbox") == CommandResult {
      stdout: "inbox\t1\t{year}-12-31 00:59\t\t\n",
      stderr: "mailindex: inbox: built the index\n",
    }
  })
}

test "a search never answers from a missing, stale or damaged index" with scenarios {
  with_mailboxes(inbox_and_old, () => {
    expect run_command("search noon inbox")
      == CommandResult { stdout: lunch_line, stderr: "mailindex: inbox: built the index\n" }

    write_file("inbox", inbox.replace("noon", "nine"))
    expect run_command("search noon inbox")
      == CommandResult { exit_code: 1, stderr: "mailindex: {rebuilt}\n" }

    for name in index_files() {
      write_file(name, "junk")
      expect run_command("search nine inbox")
        == CommandResult { stdout: lunch_line, stderr: "mailindex: {repaired}\n" }
    }
  })
}

test "a bad query or mailbox isn't mistaken for no match" with scenarios {
  with_mailboxes(inbox_and_old, () => {
    expect run_command("search '(fox' inbox") == refused("can't read the query: a ( has no )")
    expect run_command("search fox gone") == refused("gone: no such file or folder")
  })
}

const ann = "Ann <ann@a.org>"

const mail_from_ann = stored_message(ann, "Red alert", "The fox is red, and the tea is green.")
  + stored_message(ann, "Red fox", "Two invoices.")
  + stored_message(ann, "Lunch", "She said green tea twice.")
  + stored_message(ann, "Supper", "She said twice that green tea is off.")

test "curly quotes make a phrase, except inside straight ones" with scenarios {
  lines = [(2, "Red fox"), (3, "Lunch"), (4, "Supper")].map(
    ((number, subject)) => "box\t{number}\t2024-03-05 10:00\t{ann}\t{subject}\n"
  )
  with_mailboxes(inbox_and_old, () => {
    write_file("box", mail_from_ann)
    _ = run_command("index box")
    expect run_command("search 'subject:“red fox” or „green tea“' box") == printed(lines.join(""))
    expect run_command(`search 'from:*@a.org "said “green tea” twice*"' box`) == printed(lines[1])
  })
}

test "another program's not or wildcard is refused, and nothing is listed" with scenarios {
  with_mailboxes(inbox_and_old, () => {
    write_file("box", mail_from_ann)
    expect run_command("search '!fox' box")
      == refused(`can't read the query: write "not" in place of the ! in !fox`)
    expect run_command("search 'invoi*' box") == refused(
      "can't read the query: there are no wildcards, so write whole words in place of invoi*"
    )
  })
}

test "a pasted dash is refused as a typed one is" with scenarios {
  with_mailboxes(inbox_and_old, () => {
    expect run_command("search 'red –fox' inbox")
      == refused(`can't read the query: write "not" in place of the dash in –fox`)
  })
}

test "appended mail is added to the index" with scenarios {
  with_mailboxes(inbox_and_old, () => {
    _ = run_command("index inbox")
    write_file("inbox", inbox + lunch)
    expect run_command("index inbox")
      == printed("inbox: added the new mail to the index (4 messages)\n")
    expect run_command("search from:ann inbox")
      == printed(lunch_line + lunch_line.replace("\t1\t", "\t4\t"))
  })
}

test "a message is printed as it's stored, or decoded" with scenarios {
  with_mailboxes(inbox_and_old, () => {
    _ = run_command("index inbox")
    for i, stored in [lunch, reply, invoice] {
      expect run_command("show inbox {i + 1} --raw") == printed(stored)
    }

    expect run_command("show inbox 1").stdout.ends_with("red fox?\nFrom noon on, I'm free.\n")
    expect run_command("show inbox 3")
      == printed("Subject: Invoice\nFrom: Café <shop@c.org>\n\nTwo soups, paid.\n")
    expect run_command("show inbox {each(0, 4, -1, Int.min_value())}")
      == refused("inbox: there's no such message, as the mailbox has 3")
  })
}

test "a decoded message has no markup or control characters, and names its attachments"
    with scenarios {
  with_mailboxes(inbox_and_old, () => {
    write_file(
      "inbox",
      """
        From a@b
        Content-Type: multipart/mixed; boundary=x

        --x
        Content-Type: text/html

        <div><p>One&#27;[2J</p></div><div><p>Two</p></div>
        --x
        Content-Type: image/png; name=fox.png

        --x--
        """,
    )
    expect run_command("show inbox 1").stdout == "Attachment: fox.png\n\nOne\u{fffd}[2J\n\nTwo\n"
  })
}

test "a message whose text isn't plain or HTML, or can't be taken apart, is still shown"
    with scenarios {
  kind = each("text/enriched", "multipart/mixed; boundary=lost")
  with_mailboxes(inbox_and_old, () => {
    write_file("inbox", "From a@b\nSubject: Hi\nContent-Type: {kind}\n\nred fox\n")
    expect run_command("show inbox 1").stdout == "Subject: Hi\n\nred fox\n"
  })
}

test "a blank plain version doesn't hide the HTML one" with scenarios {
  versions: List<Text> = [
    "Content-Type: text/plain\n\n \n",
    "Content-Type: text/html\n\n<p>The fox is in.</p>",
  ]
  with_mailboxes(inbox_and_old, () => {
    write_file("m", stored_message("ann@a.org", "Offer", multipart("alternative", versions)))
    expect run_command("show m 1").stdout == "Subject: Offer\nFrom: ann@a.org\n\nThe fox is in.\n"
  })
}

test "a list's footer doesn't hide an enriched letter" with scenarios {
  parts: List<Text> = [
    "Content-Type: text/enriched\n\nA fox got in.",
    "Content-Type: text/plain\n\nThe hens list",
  ]
  with_mailboxes(inbox_and_old, () => {
    write_file("m", stored_message("ann@a.org", "Hens", multipart("mixed", parts)))
    expect run_command("show m 1").stdout
      == "Subject: Hens\nFrom: ann@a.org\n\nA fox got in.\n\nThe hens list\n"
  })
}

test "an invitation is shown if its other versions are blank" with scenarios {
  versions = multipart("alternative", [
    "Content-Type: text/plain\n\n ",
    "Content-Type: text/html\n\n<p>&nbsp;</p>",
    "Content-Type: text/calendar\n\nSUMMARY:Fox hunt",
  ])
  with_mailboxes(inbox_and_old, () => {
    write_file("m", stored_message("ann@a.org", "Meeting", versions))
    expect run_command("show m 1").stdout
      == "Subject: Meeting\nFrom: ann@a.org\n\nSUMMARY:Fox hunt\n"
  })
}

test "attached text and messages are searched, but only named when they're shown" with scenarios {
  parts = multipart("mixed", [
    "Content-Type: text/plain\n\nSee the red",
    "Content-Type: text/csv; name=count.csv\n\nfox,2",
    "Content-Type: message/rfc822\n\nFrom: eve@d.org\nSubject: Old news\n\nThe gate was open.",
  ])
  with_mailboxes(inbox_and_old, () => {
    write_file("m", stored_message("ann@a.org", "Fwd: hens", parts) + lunch)
    query = `body:"old news" gate fox not "red fox" not from:eve`
    expect run_command("search '{query}' m").stdout
      == "m\t1\t2024-03-05 10:00\tann@a.org\tFwd: hens\n"
    expect run_command("show m 1") == printed(
      "Subject: Fwd: hens\nFrom: ann@a.org\nAttachment: count.csv\nAttachment: message/rfc822\n\n"
        + "See the red\n"
    )
  })
}

test "a message keeps its header after a quoted copy of its separator line" with scenarios {
  with_mailboxes(inbox_and_old, () => {
    (separator, some(rest)) = invoice.cut('\n') else panic("it has several lines")
    write_file("inbox", "{lunch}{reply}{separator}\n>>{separator}\n{rest}")
    expect run_command("search 'subject:invoice soups' inbox").stdout == invoice_line
  })
}

const hours = """
  From ann@a.org Tue Mar  5 10:00:00 2024
  From: Ann <ann@a.org>
  Subject: Hours
  Content-Length: 53

  Our hours:

  From 9:00 to 17:00 in 2024
  the fox is in


  """

const tea = """
  From bob@b.org Tue Mar  5 11:00:00 2024
  From: Bob <bob@b.org>
  Subject: Tea

  Green, please.


  """

test "a sentence that begins with From doesn't cut a message in two" with scenarios {
  with_mailboxes(inbox_and_old, () => {
    write_file("box", hours + tea)
    expect run_command("search 'from:ann fox' box").stdout
      == "box\t1\t2024-03-05 10:00\tAnn <ann@a.org>\tHours\n"
    expect run_command("show box 1") == printed(
      "Subject: Hours\nFrom: Ann <ann@a.org>\n\n"
        + "Our hours:\n\nFrom 9:00 to 17:00 in 2024\nthe fox is in\n"
    )
    expect run_command("show --raw box 2") == printed(tea)
  })
}

test "a separator is the first, or has a time with seconds, or has a header after it"
    with scenarios {
  with_mailboxes(inbox_and_old, () => {
    write_file(
      "box",
      """
        From ann@a.org
        Subject: One

        Thanks.

        From - the team

        From bob@b.org
        came this: a fox

        From bob@b.org
        Subject: Two

        A fox.

        From cy@c.org Tue Mar  5 12:00:00 2024

        A fox with no header.

        From 10:30 on 5 March 2024 we are free

        """,
    )
    query = `"thanks from the team from bob b org came this" or subject:two or "header from 10 30"`
    expect run_command("search '{query}' box").stdout
      == "box\t1\t-\t\tOne\nbox\t2\t-\t\tTwo\nbox\t3\t2024-03-05 12:00\t\t\n"
  })
}

test "a sentence that begins with From is kept as the first line of a message" with scenarios {
  with_mailboxes(inbox_and_old, () => {
    write_file("box", "From a@b\nFrom 9:00 to 17:00 in 2024\nthe fox is in\n")
    expect run_command("search '\"2024 the fox\"' box").stdout == "box\t1\t-\t\t\n"
    expect run_command("show box 1") == printed("\nFrom 9:00 to 17:00 in 2024\nthe fox is in\n")
  })
}

test "a number from before the mailbox changed isn't trusted" with scenarios {
  with_mailboxes(inbox_and_old, () => {
    _ = run_command("index inbox")
    write_file("inbox", reply + invoice)
    expect run_command("show inbox 2 --raw")
      == refused("inbox: the mailbox has changed, and its numbers may have too, so search again")
    expect run_command("show inbox 2 --raw") == printed(invoice)
  })
}

// What has happened to the mailbox since it was indexed.
table History | contents: Str {
  unindexed   | inbox
  appended    | inbox + lunch
  rewritten   | reply + invoice + lunch
}

fn prepare(history: History) {
  if history is not :unindexed { _ = run_command("index inbox") }
  write_file("inbox", history.contents)
}

const list_all = "search 'not nothing' inbox"

test "a kill, a power loss or a failing disk never changes what's found" with scenarios {
  history = each(History.all)
  with_mailboxes(inbox_and_old, () => {
    prepare(history)
    check_all_or_nothing("index inbox", reads: [list_all, "search fox inbox"])
  })
}

test "two commands at once act as if one ran after the other" with scenarios {
  history = each(History.all)
  second = each("index inbox", "show inbox 2")
  with_mailboxes(inbox_and_old, () => {
    prepare(history)
    check_concurrent("search fox inbox", second, reads: [list_all])
  })
}

test "mail that arrives during a search is found then, or else the next time" with scenarios {
  at_every_pause(inbox_and_old, (edit pause) => {
    _ = run_command("index inbox")
    write_file("inbox", inbox + reply)
    both = lunch_line + lunch_line.replace("\t1\t", "\t5\t")
    (result, _) = pause.run("search noon inbox", () => write_file("inbox", inbox + reply + lunch))
    expect result.exit_code == 0 and [lunch_line, both].has(result.stdout)
    expect run_command("search noon inbox").stdout == both
  })
}

test "a mailbox that's rewritten during a search doesn't mix old mail with new" with scenarios {
  age = each(0s, 1m)  // An older mailbox's times are trusted, and a newer one's aren't.
  at_every_pause(inbox_and_old, (edit pause) => {
    _ = run_command("index inbox")
    write_file("inbox", inbox + lunch)
    _ = tasks.sleep(age)

    // The messages keep their offsets, so only the fingerprint can tell.
    after = (inbox + lunch).replace("noon", "nine") + "\n"
    both = lunch_line + lunch_line.replace("\t1\t", "\t4\t")
    (result, _) = pause.run("search nine inbox", () => write_file("inbox", after))
    try_again = refused("inbox: the mailbox was rewritten while it was being read, so try again")
    expect result == try_again or [(1, ""), (0, both)].has((result.exit_code, result.stdout))
    expect run_command("search nine inbox").stdout == both
  })
}

// Extending reads the last two messages again, after the fingerprint has vouched for them.
test "an index isn't extended over mail that changed just after it was checked" with scenarios {
  (first, rest) = each(
    (lunch + "\n", reply + invoice + lunch),  // The first message gains a blank line.
    (lunch, reply.replace("fine", "dear") + invoice + lunch),
    (lunch, ""),
  )

  at_every_pause(inbox_and_old, (edit pause) => {
    _ = run_command("index inbox")
    write_file("inbox", inbox + lunch)
    (result, _) = pause.run("search dear inbox", () => write_file("inbox", first + rest))
    if result.stderr.contains("added the new mail") { expect result.stdout == "" }

    _ = run_command("index inbox")
    expect run_command("show inbox 1 --raw") == printed(first)
  })
}

test "a bad option is refused before any index is touched" with scenarios {
  options = each(
    "--limit 0",
    "--limit -1",
    "--limit 1.5",
    "--limit ten",
    "--limit=",
    "--sort new",
    "--sort=",
    "--count week",
    "--count=",
    "--count year --limit 1",
    "--count day --sort newest",
    "--count year --save found",
    "--save=",
    "--replace",
    "--replace=yes --save found",
  )
  with_mailboxes(inbox_and_old, () => {
    result = run_command("search {options} fox inbox")
    expect result.exit_code == 2 and result.stdout == "" and result.stderr.contains(options[..6])
    expect index_files().is_empty()
  })
}
