// These tests of dates, order, limits and counts run the real main on a simulated machine.
import tasks
import server/scenarios { check_concurrent, CommandResult, run_command, write_file }
import ./sample_inbox { inbox_and_old, lunch }
import ./sample_mail { stored_message }
import ./scene { at_every_pause, files_named, printed, refused, Setup, with_mailboxes }

const ann = "Ann <ann@a.org>"
const bob = "Bob <bob@b.org>"
const cy = "Cy <cy@c.org>"

const old_mail = stored_message(
  ann,
  "Rent",
  "The rent for 2024.",
  date: "31 Dec 2023 23:59:59 +0000",
)
  + stored_message(bob, "Party", "Come early.", date: "31 Dec 2023 20:00:00 -0500")
  + stored_message(ann, "Draft", "Not sent.", received: "")
  + stored_message(ann, "Leap", "One more day.", date: "29 Feb 2024 12:00:30 +0000")
  + stored_message(cy, "Keys", "Under the mat.", received: "Sat Jun  1 09:00:00 2019")

const new_mail = stored_message(bob, "Late", "Still up?", date: "1 Mar 2024 00:30:00 +0100")
  + stored_message(ann, "Tie", "The same second.", date: "29 Feb 2024 13:00:30 +0100")
  + stored_message(cy, "Soon", "The same minute.", date: "29 Feb 2024 12:00:45 +0000")
  + stored_message(ann, "March", "At midnight.", date: "1 Mar 2024 00:00:00 +0000")

table Mail | line: Str {
  rent     | "old\t1\t2023-12-31 23:59\tAnn <ann@a.org>\tRent\n"
  party    | "old\t2\t2024-01-01 01:00\tBob <bob@b.org>\tParty\n"
  draft    | "old\t3\t-\tAnn <ann@a.org>\tDraft\n"
  leap     | "old\t4\t2024-02-29 12:00\tAnn <ann@a.org>\tLeap\n"
  keys     | "old\t5\t2019-06-01 09:00\tCy <cy@c.org>\tKeys\n"
  late     | "new\t1\t2024-02-29 23:30\tBob <bob@b.org>\tLate\n"
  tie      | "new\t2\t2024-02-29 12:00\tAnn <ann@a.org>\tTie\n"
  soon     | "new\t3\t2024-02-29 12:00\tCy <cy@c.org>\tSoon\n"
  march    | "new\t4\t2024-03-01 00:00\tAnn <ann@a.org>\tMarch\n"
}

fn listed(found: [Mail]) -> CommandResult { printed(found.map(each => each.line).join("")) }

const old_and_new = Setup { mailboxes: [("old", old_mail), ("new", new_mail)], is_indexed: true }

test "a search finds mail by its date" with scenarios {
  with_mailboxes(old_and_new, () => {
    expect run_command("search date:2024..2024-02-29 old new")
      == listed([:party, :leap, :late, :tie, :soon])
    query = "from:(ann not date:2024) or date:(..2019-06 or 2024-03-01..)"
    expect run_command("search '{query}' old new") == listed([:rent, :draft, :keys, :march])
    expect run_command("search 'rent or date:2023-02-29' old new")
      == refused(`can't read the query: "2023-02-29" isn't in the calendar`)
  })
}

test "a message's day is the local one, and another zone needs no new index" with scenarios {
  with_mailboxes(old_and_new, () => {
    expect run_command("TZ=PST8 search date:2024-03 new") == CommandResult { exit_code: 1 }
    expect run_command("TZ=JST-9 search date:2024-03 new") == printed(
      Mail.late.line.replace("02-29 23:30", "03-01 08:30")
        + Mail.march.line.replace("00:00", "09:00")
    )
  })
}

test "mail is put on its Date's day, whatever its zone" with scenarios {
  letters = [
    ("Wed, 6 Mar 2019 10:00:00 Eastern Standard Time", "Eastern"),
    ("Wed, 6 Mar 2019 00:30:00 GMT+1", "Ahead"),
    ("Wed, 6 Mar 2019 21:00:00 UTC-5", "Behind"),
    ("Wed, 6 Mar 2019 11:00:00 Europe/Berlin", "Berlin"),
    (`Wed, 6 Mar 2019 12:00:00 "GMT"`, "Quoted"),
    ("Wed, 6 Mar 2019 10:00:00 EST", "Known"),
    ("some day in 2019", "Unreadable"),
  ].map(((date, subject)) => stored_message("ann@a.org", subject, "fox", date: date))
  with_mailboxes(inbox_and_old, () => {
    write_file("m", letters.join(""))
    expect run_command("search --sort oldest date:2019 m").stdout.lines() == [
      "m\t2\t2019-03-05 23:30\tann@a.org\tAhead",
      "m\t1\t2019-03-06 10:00\tann@a.org\tEastern",
      "m\t4\t2019-03-06 11:00\tann@a.org\tBerlin",
      "m\t5\t2019-03-06 12:00\tann@a.org\tQuoted",
      "m\t6\t2019-03-06 15:00\tann@a.org\tKnown",
      "m\t3\t2019-03-07 02:00\tann@a.org\tBehind",
    ]
  })
}

test "a limit gives the first lines of the whole answer" with scenarios {
  with_mailboxes(old_and_new, () => {
    for limit in 1..=10 {
      expect run_command("search --limit {limit} 'not nothing' old new")
        == listed(Mail.all.first_items(limit))
    }

    expect run_command("search --limit {"9".repeat(30)} 'not nothing' old new") == listed(Mail.all)
    query = "2024 or date:none or date:2024-02-29 not from:ann"
    expect run_command("search --limit 3 '{query}' old new") == listed([:rent, :draft, :late])
    expect run_command("search --limit 1 nothing old new") == CommandResult { exit_code: 1 }
  })
}

test "every mailbox is still checked and indexed once the limit is reached" with scenarios {
  with_mailboxes(old_and_new, () => {
    write_file("new", new_mail + lunch)
    expect run_command("search --limit 1 from:ann old gone new") == CommandResult {
      exit_code: 2,
      stdout: Mail.rent.line,
      stderr: "mailindex: gone: no such file or folder\n"
        + "mailindex: new: added the new mail to the index\n",
    }
  })
}

test "a sorted search gives one list, with ties as named and undated mail last" with scenarios {
  with_mailboxes(old_and_new, () => {
    expect run_command("search --sort newest 'not subject:late' old new")
      == listed([:march, :soon, :leap, :tie, :party, :rent, :keys, :draft])
    expect run_command("search --sort oldest 'not subject:late' old new")
      == listed([:keys, :rent, :party, :leap, :tie, :soon, :march, :draft])
    expect run_command("search --sort oldest --limit 4 'date:(2024 or none)' new old gone")
      == CommandResult {
        ..refused("gone: no such file or folder"),
        stdout: listed([:party, :tie, :leap, :soon]).stdout,
      }

    expect run_command("search --sort newest nothing old new") == CommandResult { exit_code: 1 }
  })
}

test "the order is by instant, even where the clocks go back" with scenarios {
  with_mailboxes(inbox_and_old, () => {
    write_file(
      "box",
      stored_message("", "Later", "fox", date: "3 Nov 2024 01:10 -0800")
        + stored_message("", "Earlier", "fox", date: "3 Nov 2024 01:50 -0700"),
    )
    expect run_command("TZ=PST8PDT,M3.2.0,M11.1.0 search --sort oldest fox box").stdout
      == "box\t2\t2024-11-03 01:50\t\tEarlier\nbox\t1\t2024-11-03 01:10\t\tLater\n"
  })
}

// Whether new's first index is half built, which shows that new is being searched.
fn is_indexing_new() -> Bool {
  names = files_named("new.index/")
  names.any(name => name.ends_with(".segment"))
    and not names.any(name => name.ends_with("/manifest"))
}

// Searches old and then new, with `change` at each point where new's index is half built. Gives
// `check` each result, less the line which says that it was built.
fn search_while_old_changes(
  options: Str,
  age: Duration,
  change: concurrent fn(),
  check: fn(CommandResult),
) {
  var changes = 0
  at_every_pause(Setup { ..old_and_new, is_indexed: false }, (edit pause) => {
    _ = run_command("index old")
    _ = tasks.sleep(age)
    (result, is_changed) = pause.run("search {options} old new", () => {
      if not is_indexing_new() { return false }
      change()
      true
    })

    if not is_changed { return }
    changes += 1
    check(CommandResult {
      ..result,
      stderr: result.stderr.replace("mailindex: new: built the index\n", ""),
    })
  })

  expect changes > 0
}

test "a mailbox that's rewritten while a later one is searched is left out of the whole answer"
    with scenarios {
  options = each(
    "--sort oldest from:ann",
    "--sort oldest --limit 1 from:ann",
    "--sort newest late",
    "--count year from:ann",
  )
  age = each(0s, 1m)  // An older mailbox's times are trusted, and a newer one's aren't.
  contents: Text? = each(old_mail.replace("mat", "cat"), old_mail[..100], none)
  search_while_old_changes(
    options,
    age,
    change: () => {
      if contents is some(text) { write_file("old", text) } else { scenarios.remove_file("old") }
    },
    check: result => {
      expect result == CommandResult {
        ..refused("old: the mailbox was rewritten while it was being read, so try again"),
        stdout: run_command("search {options} new").stdout,
      }
    },
  )
}

test "a mailbox that only gains mail while a later one is searched is still listed" with scenarios {
  age = each(0s, 1m)
  search_while_old_changes(
    "--sort oldest from:ann",
    age,
    change: () => write_file("old", old_mail + lunch),
    check: result => {
      expect result == listed([:rent, :leap, :tie, :march, :draft])
    },
  )
}

test "two sorted searches at once don't wait for each other, whichever mailbox each names first"
    with scenarios {
  with_mailboxes(old_and_new, () => {
    check_concurrent("search --sort newest ann old new", "search --sort oldest ann new old")
  })
}

test "a count covers all the mailboxes, from the oldest period to none" with scenarios {
  with_mailboxes(old_and_new, () => {
    expect run_command("search --count month 'not party' old new")
      == printed("2019-06\t1\n2023-12\t1\n2024-02\t4\n2024-03\t1\nnone\t1\n")
    expect run_command("TZ=JST-9 search --count day date:2024 old new")
      == printed("2024-01-01\t2\n2024-02-29\t3\n2024-03-01\t2\n")
    expect run_command("search --count year from:ann old gone new") == CommandResult {
      ..refused("gone: no such file or folder"),
      stdout: "2023\t1\n2024\t3\nnone\t1\n",
    }

    expect run_command("search --count year nothing old new") == CommandResult { exit_code: 1 }
    expect run_command("search --count year --limit 1 rent old new")
      == refused("--count can't go with --sort or --limit (see --help)")
  })
}

test "a count is in plain digits" with scenarios {
  with_mailboxes(inbox_and_old, () => {
    write_file("box", "From a@b Tue Mar  5 10:00:00 2024\n\n".repeat(1000))
    expect run_command("search --count year date:2024 box").stdout == "2024\t1000\n"
  })
}
