// These tests run the real main on a simulated machine.
import server/scenarios { CommandResult, read_file, read_file_bytes, run_command, write_file }

const lunch = """
  From ann@a.org Tue Mar  5 10:00:00 2024
  From: Ann Lee <ann@a.org>
  To: bob@b.org
  Date: Tue, 5 Mar 2024 11:30:00 +0200
  Subject: Lunch plans

  Shall we try the red fox?
  >From noon on, I'm free.


  """

const reply = """
  From bob@b.org Wed Mar  6 08:00:00 2024
  From: bob@b.org
  To: Ann Lee <ann@a.org>
  Subject: Re: Lunch plans

  The fox is red, but fine.


  """

const invoice = """
  From shop@c.org Thu Mar  7 09:00:00 2024
  From: =?utf-8?Q?Caf=C3=A9?= <shop@c.org>
  Subject: Invoice
  Content-Transfer-Encoding: base64

  VHdvIHNvdXBzLCBwYWlkLg==


  """

const inbox = lunch + reply + invoice

fn with_tool(scene: fn()) {
  scenarios.run(main, autostart: false, files: [("inbox", inbox), ("old", reply)], scene)
}

fn printed(stdout: Str) -> CommandResult { CommandResult { stdout } }

fn refused(message: Str) -> CommandResult {
  CommandResult { exit_code: 2, stderr: "mailindex: {message}\n" }
}

const rebuilt = "inbox: the mailbox has changed, so the index was rebuilt"
const repaired = "inbox: the index was damaged or from another version, so it was rebuilt"

fn index_files() -> List<Text> {
  scenarios.main_host()
    .edit_disk(disk => disk.files.keys())
    .filter(name => name.contains("inbox.index/"))
}

test "an index is built once, and then kept" with scenarios {
  with_tool(() => {
    expect run_command("index inbox") == printed("inbox: built the index (3 messages)\n")
    expect run_command("index inbox inbox.index old")
      == printed("inbox: the index is up to date (3 messages)\nold: built the index (1 message)\n")
    expect read_file("inbox") == inbox
  })
}

test "a changed mailbox's index is rebuilt" with scenarios {
  with_tool(() => {
    _ = run_command("index inbox")
    write_file("inbox", inbox.replace("noon", "nine"))
    expect run_command("index inbox") == printed("{rebuilt} (3 messages)\n")
    write_file("inbox", "")
    expect run_command("index inbox") == printed("{rebuilt} (0 messages)\n")
    expect index_files().size == 1
  })
}

test "damage to any of the index's files is repaired" with scenarios {
  with_tool(() => {
    _ = run_command("index inbox")
    expect index_files().size > 1
    for name in index_files() {
      write_file(name, "junk")
      expect run_command("index inbox") == printed("{repaired} (3 messages)\n")
    }
  })
}

test "what isn't a mailbox is reported, and the others are still indexed" with scenarios {
  with_tool(() => {
    write_file("notes/a", "Dear Fred,\n")
    expect run_command("index notes") == refused("notes: it's a folder")
    expect run_command("index notes/a").stderr
      .starts_with("mailindex: notes/a: the file isn't an mbox")
    expect run_command("index gone old") == CommandResult {
      ..refused("gone: no such file or folder"),
      stdout: "old: built the index (1 message)\n",
    }
  })
}
