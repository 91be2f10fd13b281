// These tests of --save run the real main on a simulated machine.
import file_details
import tasks
import server/scenarios {
  check_all_or_nothing, check_concurrent, CommandResult, read_file, run_command, write_file,
}
import ./sample_inbox { inbox_and_old, index_files, invoice, invoice_line }
import ./sample_mail { stored_message }
import ./scene { at_every_pause, files_named, printed, refused, Setup, with_mailboxes }

const red_fox = stored_message("ann@a.org", "Lunch", "Try the Red Fox?")
const at_four = stored_message("bob@a.org", "Tea", "At four.", received: "Wed Mar  6 09:00:00 2024")

const hens = stored_message(
  "cy@a.org",
  "Hens",
  "A fox got in.\n>From the wood, I think.",
  received: "Fri Mar  8 12:30:00 2024",
  ending: "",
)

const photo =
  stored_message("dee@a.org", "Photo", "The fox again.", received: "Thu Mar  7 08:15:00 2024")

const earlier =
  stored_message("eve@a.org", "Invoice", "Please pay.", received: "Mon Jan  2 07:00:00 2023")

const red_fox_columns = "2024-03-05 10:00\tann@a.org\tLunch\n"
const hens_columns = "2024-03-08 12:30\tcy@a.org\tHens\n"
const photo_columns = "2024-03-07 08:15\tdee@a.org\tPhoto\n"

const mail_in_a = red_fox + at_four + hens
const fox_lines = "a\t1\t{red_fox_columns}a\t3\t{hens_columns}b\t1\t{photo_columns}"
const fox_mail = red_fox + hens + "\n\n" + photo
const nothing_saved = "mailindex: nothing was saved in found\n"

const a_and_b = Setup { mailboxes: [("a", mail_in_a), ("b", photo)], is_indexed: true }

// A save makes its file in one way with --replace, and in another without.
table Target | before: Str? | options: Str {
  new        | none         | "--save found"
  missing    | none         | "--save found --replace"
  replaced   | earlier      | "--save found --replace"
}

fn Target.prepare(self) {
  if @before is some(text) { write_file("found", text) } else { scenarios.remove_file("found") }
}

// Whether found is as it was prepared, with no unfinished copy beside it.
fn Target.is_untouched(self) -> Bool {
  read_file("found") == @before and files_named("found").size == if @before is none { 0 } else { 1 }
}

test "a search saves the messages that it lists, as a mailbox" with scenarios {
  with_mailboxes(a_and_b, () => {
    expect run_command("search --save found fox a b") == printed(fox_lines)
    expect read_file("found") == fox_mail and files_named("found").size == 1
    expect run_command("search 'not zebra' found").stdout
      == "found\t1\t{red_fox_columns}found\t2\t{hens_columns}found\t3\t{photo_columns}"
    expect run_command("show --raw found 2") == printed(hens + "\n\n")
  })
}

test "saving follows the order and the limit, and replaces what was saved before" with scenarios {
  with_mailboxes(a_and_b, () => {
    write_file("found", earlier)
    _ = run_command("index found")
    expect run_command("search --sort newest --limit 2 --save found --replace fox a b")
      == printed("a\t3\t{hens_columns}b\t1\t{photo_columns}")
    expect run_command("search 'not zebra' found").stdout
      == "found\t1\t{hens_columns}found\t2\t{photo_columns}"

    for (arguments, saved) in [
      ("--sort oldest fox a b", red_fox + photo + hens + "\n\n"),
      ("--limit 2 fox b a", photo + red_fox),
      ("fox b b", photo + photo),
    ] {
      expect run_command("search --save found --replace {arguments}")
        == run_command("search {arguments}")
      expect read_file("found") == saved
    }
  })
}

test "new saved mail is for its owner alone" with scenarios {
  target = each(Target.new, :missing)
  with_mailboxes(a_and_b, () => {
    expect run_command("search {target.options} fox a b") == printed(fox_lines)
    expect file_details.metadata("found", follow: true)?.mode == 0o600
  })
}

fn already_there(name: Str) -> Text {
  "mailindex: {name}: it's there already, and --replace would replace it\n"
}

test "forgetting FILE doesn't lose the first mailbox" with scenarios {
  with_mailboxes(inbox_and_old, () => {
    write_file("mail/2023", earlier)
    write_file("mail/2024", red_fox + at_four)
    expect run_command("search fox --save mail/2023 mail/2024")
      == CommandResult { exit_code: 2, stderr: already_there("mail/2023") }
    expect read_file("mail/2023") == earlier
  })
}

test "a file that's there is refused before any index is touched, even if it's empty"
    with scenarios {
  before = each(earlier, "")
  arguments =
    each("fox inbox", "--sort newest --limit 2 fox inbox", "zebra inbox", "fox gone inbox")
  with_mailboxes(inbox_and_old, () => {
    write_file("found", before)
    expect run_command("search --save found {arguments}")
      == CommandResult { exit_code: 2, stderr: already_there("found") }
    expect read_file("found") == before and index_files().is_empty()
    expect run_command("search --save found --replace soups inbox").stdout == invoice_line
    expect read_file("found") == invoice
  })
}

test "a file that appears at any point before the mail is in place is kept" with scenarios {
  var late_refusals = 0
  at_every_pause(a_and_b, (edit pause) => {
    (result, appeared) = pause.run("search --save found fox a b", () => {
      if read_file("found") is not none { return false }
      write_file("found", earlier)
      true
    })

    if not appeared {
      expect result == printed(fox_lines) and read_file("found") == fox_mail
      return
    }

    expect read_file("found") == earlier and files_named("found").size == 1
    is_late = result.stdout == fox_lines
    if is_late { late_refusals += 1 }
    expect result == CommandResult {
      exit_code: 2,
      stdout: if is_late { fox_lines } else { "" },
      stderr: already_there("found") + if is_late { nothing_saved } else { "" },
    }
  })

  expect late_refusals > 0
}

test "with no match, or if a mailbox fails, nothing is saved" with scenarios {
  target = each(Target.all)
  options = each("", "--sort newest", "--limit 1")
  with_mailboxes(a_and_b, () => {
    target.prepare()
    expect run_command("search {options} {target.options} zebra a b")
      == CommandResult { exit_code: 1 }
    expect run_command("search {options} {target.options} fox {each("gone b", "b gone")}")
      == CommandResult {
        exit_code: 2,
        stdout: "b\t1\t{photo_columns}",
        stderr: "mailindex: gone: no such file or folder\n{nothing_saved}",
      }

    expect target.is_untouched()
  })
}

test "a file that can't be saved is named" with scenarios {
  (target, option, reason) = each(
    ("gone/found", "", "no such file or folder"),
    ("gone/found", "--replace", "no such file or folder"),
    ("a.index", "--replace", "it's a folder"),
  )
  with_mailboxes(a_and_b, () => {
    expect run_command("search --save {target} {option} fox a b") == CommandResult {
      exit_code: 2,
      stdout: fox_lines,
      stderr: "mailindex: {target}: {reason}\nmailindex: nothing was saved in {target}\n",
    }
  })
}

test "mail is never saved over a mailbox that's being searched" with scenarios {
  target = each("a", "./a", "b.index/../a", "./b")
  query = each("fox", "photo", "zebra")
  option = each("", "--replace")
  with_mailboxes(a_and_b, () => {
    expect run_command("search --save {target} {option} {query} b a")
      == refused("{target}: it's one of the mailboxes, so mail can't be saved in it")
    expect read_file("a") == mail_in_a and read_file("b") == photo
  })
}

test "nothing is saved once the pipe is closed" with scenarios {
  target = each(Target.all)
  options = each("", "--sort newest")
  with_mailboxes(a_and_b, () => {
    target.prepare()
    search = scenarios.start_command("search {options} {target.options} fox a b")
    search.close_output()
    expect search.wait_for_exit(1m) == 141 and search.stderr() == ""
    expect target.is_untouched()
  })
}

// This check can't try a failing disk, since it would have a failed sync of the folder give exit 2
// with the file already replaced. The next test does that.
test "a kill or a power loss never leaves mail half saved" with scenarios {
  target = each(Target.all)
  with_mailboxes(a_and_b, () => {
    target.prepare()
    check_all_or_nothing("search {target.options} fox a b", except: [:error])
  })
}

test "whichever call to the disk fails, the exit code says whether mail was saved" with scenarios {
  target = each(Target.new, :replaced)
  with_mailboxes(a_and_b, () => {
    var warnings = 0
    for call in 0..1000 {
      target.prepare()
      scenarios.main_host().edit_disk(disk => { disk.failing_calls = [call] })
      result = run_command("search {target.options} fox a b")
      unused = scenarios.main_host().edit_disk(disk => replace(edit disk.failing_calls, []))
      saved: Str? = if result.exit_code == 0 { fox_mail } else { target.before }
      expect read_file("found") == saved
      if result.exit_code == 0 {
        expect result.stdout == fox_lines
      } else {
        expect result.exit_code == 2
        expect result.stdout == "" or result.stderr.ends_with(nothing_saved)
      }

      is_warned = result.stderr.contains("a power cut could undo that")
      if is_warned { warnings += 1 }
      scenarios.power_loss()
      expect read_file("found") == saved or (is_warned and read_file("found") == target.before)
      if not unused.is_empty() { break }
      expect call < 999
    }

    expect warnings > 0
  })
}

test "a full disk leaves the file as it was, and no part of the new one" with scenarios {
  target = each(Target.all)
  room = each(0, 1, fox_mail.size - 1)
  with_mailboxes(a_and_b, () => {
    target.prepare()
    scenarios.main_host().edit_disk(disk => { disk.free_bytes = room })
    expect run_command("search {target.options} fox a b") == CommandResult {
      exit_code: 2,
      stdout: fox_lines,
      stderr: "mailindex: found: the disk is full\n{nothing_saved}",
    }

    expect target.is_untouched()
  })
}

test "two searches that save in one file leave all the mail of one of them" with scenarios {
  with_mailboxes(a_and_b, () => {
    save = "search --save found --replace"
    check_concurrent("{save} fox a b", "{save} 'not hens' b a")
  })
}

test "of two searches that save in one new file, just one succeeds, and its mail is kept"
    with scenarios {
  at_every_pause(a_and_b, (edit pause) => {
    (first, second) =
      pause.run("search --save found fox a", () => run_command("search --save found fox b"))
    expect [first.exit_code, second.exit_code].sorted() == [0, 2]
    expect read_file("found") == if first.exit_code == 0 { red_fox + hens + "\n\n" } else { photo }
    expect files_named("found").size == 1
  })
}

test "if a mailbox is rewritten at any point, what's saved is what was listed, or nothing"
    with scenarios {
  age = each(0s, 1m)  // An older mailbox's times are trusted, and a newer one's aren't.

  // In the first, the messages keep their offsets, so only the fingerprint can tell.
  after: Text = each(mail_in_a.replace("Hens", "Pigs"), red_fox)
  target = each(Target.new, :replaced)
  try_again = "mailindex: a: the mailbox was rewritten while it was being read, so try again\n"
  var is_caught_after_listing = false
  at_every_pause(a_and_b, (edit pause) => {
    target.prepare()
    _ = tasks.sleep(age)
    (result, _) = pause.run("search {target.options} fox a b", () => write_file("a", after))
    if result.exit_code != 0 {
      expect result.exit_code == 2 and result.stderr == try_again + nothing_saved
      expect target.is_untouched()
      if result.stdout == fox_lines { is_caught_after_listing = true }
    } else if result.stdout == fox_lines {
      expect read_file("found") == fox_mail
    } else if result.stdout == fox_lines.replace("Hens", "Pigs") {
      expect read_file("found") == fox_mail.replace("Hens", "Pigs")
    } else {
      expect result.stdout == "a\t1\t{red_fox_columns}b\t1\t{photo_columns}"
      expect read_file("found") == red_fox + photo
    }
  })

  expect is_caught_after_listing
}

test "mail that's delivered at any point doesn't stop a save" with scenarios {
  target = each(Target.new, :replaced)
  delivered = mail_in_a + "\n\n" + at_four
  at_every_pause(a_and_b, (edit pause) => {
    target.prepare()
    _ = tasks.sleep(1m)
    (result, _) = pause.run("search {target.options} fox a b", () => write_file("a", delivered))
    expect result.exit_code == 0 and result.stdout == fox_lines
    expect read_file("found") == fox_mail
  })
}
