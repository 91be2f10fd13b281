import file_details
import system { FakeDisk }
import tasks
import zone { Zone }
import ./search { Hit }
import ./syntax

with Fs, Disk, FileInfo, FileControl = FakeDisk.new()

// Two or three messages fill a segment, so that small mailboxes have several.
const small_segment = 100

const queries: List<Text> = [
  "not nothing",
  "red",
  `"red fox"`,
  "subject:fox",
  "now not red",
  "date:2024",
]

data Answers { update: Update, hits: List<List<Hit>> }

fn search_all(path: Path, contents: Str, segment_bytes: Size = small_segment) -> Answers {
  Fs.files[path.display()] = copy contents.bytes
  parsed = queries.map(text => syntax.parse(text))
  with_index(path, segment_bytes, (fresh, folder, _) => Answers {
    update: fresh.update,
    hits: parsed.map(wanted => search.find(wanted, Zone.new_utc(), fresh.manifest, folder)),
  })
}

fn hits_of_new_index(contents: Str) -> List<List<Hit>> {
  io.remove_tree("new.index")
  search_all("new", contents, indexer.usual_segment_bytes).hits
}

const separator = "From a@b Tue Mar  5 10:00:00 2024\n"
const message = separator + "Subject: fox\n\nred fox\n\n"

test "an index can be extended from a mailbox that was cut off at any byte" {
  start = each("", "\n" + message.repeat(4))
  more = separator + "\nred\nFrom now on\n\n" + separator + separator + "\nred fox"
  _ = search_all("box", start + message)
  for size in 1..=more.size {
    contents = start + message + more[..size]
    expect search_all("box", contents)
      == Answers { update: :extended, hits: hits_of_new_index(contents) }
  }
}

// With a segment for each message, all but the last two are settled.
test "an index can be extended from any byte of lines that only the next line settles" {
  start = each("From a@b\n", message.repeat(3))
  more = "From a@b\nTo: red\n\nFrom - red\nfox\nFrom a@b\nFrom a@b\nFrom: now\n"
    + "From - 10:00:00\nFrom 9:00:00 20245\nFrom - 10:00:00\n"
  _ = search_all("box", start, 1)
  for size in 1..=more.size {
    contents = start + more[..size]
    expect search_all("box", contents, 1)
      == Answers { update: :extended, hits: hits_of_new_index(contents) }
  }

  expect hits_of_new_index(more)[0].map(hit => more[hit.entry.offset..hit.entry.end]) == [
    "From a@b\nTo: red\n\nFrom - red\nfox\nFrom a@b\n",
    "From a@b\nFrom: now\n",
    "From - 10:00:00\nFrom 9:00:00 20245\n",
    "From - 10:00:00\n",
  ]
}

test "a change to any byte has the index rebuilt, even if mail was appended too" {
  before = "\n" + message.repeat(4)
  appended = each("", message)
  for at in separator.size + 1..before.size {
    _ = search_all("box", before)
    after = before[..at] + "#" + before[at + 1..] + appended
    expect search_all("box", after) == Answers { update: :rebuilt, hits: hits_of_new_index(after) }
  }
}

test "a mailbox that's cut short at any byte has its index rebuilt" {
  before = message.repeat(5)
  for size in separator.size..before.size {
    _ = search_all("box", before)
    expect search_all("box", before[..size])
      == Answers { update: :rebuilt, hits: hits_of_new_index(before[..size]) }
  }
}

// Writes over part of the mailbox, and puts its time back, as some mail programs do.
fn overwrite_quietly(at: Size, text: Str) {
  was = file_details.metadata_of(io.open("box"))
  _ = tasks.sleep(1s)
  io.open_to_write("box").write_at(at, text)
  file_details.set_times("box", was.modified, was.accessed)
}

test "a rewrite during a command is noticed even if it keeps the size and the time" {
  _ = search_all("box", message)
  age = each(0s, 1m)  // An older mailbox's times are trusted, and a newer one's aren't.
  _ = tasks.sleep(age)
  expect with_index("box", small_segment, (_, _, _) => overwrite_quietly(0, "From a")) succeeds
  _ = tasks.sleep(age)
  expect with_index(
    "box",
    small_segment,
    (_, _, _) => overwrite_quietly(0, "From z"),
  ) fails Rewritten {}
}

// Writes over the mailbox's start, on a disk whose clock hasn't ticked since the last write.
fn overwrite_within_tick(text: Str) {
  was = file_details.metadata_of(io.open("box"))
  io.open_to_write("box").write_at(0, text)
  FileInfo.stat_of.answer_next(:ok(was))
}

test "a rewrite during a command is noticed even if it comes just after a delivery" {
  io.save("box", message)
  expect with_index(
    "box",
    small_segment,
    (_, _, _) => overwrite_within_tick("From z"),
  ) fails Rewritten {}
}

// The coarsest times are FAT's, which are two seconds apart.
test "at any point in a tick, a command fails exactly if the mail that it read has changed" {
  age = each(0ms, 3ms, 999ms, 1999ms)
  indexed = each("", message, message.repeat(2), separator + "\nfox\n")
  is_changed = each(true, false)
  _ = search_all("box", indexed)
  io.save("box", message.repeat(2))
  _ = tasks.sleep(age)

  var is_refused = false
  with_index("box", small_segment, (_, _, _) => {
    overwrite_within_tick(if is_changed { "From z" } else { "From a" })
  }) catch Rewritten {} {
    is_refused = true
  }

  expect is_refused == is_changed
}

// Mail programs often compact a mailbox into a new file, and rename that over it.
test "a command fails if another file takes the mailbox's place" {
  io.save("box", message.repeat(2))
  expect with_index("box", small_segment, (_, _, _) => io.save("box", message)) fails Rewritten {}
}

type Rewrite = in_place | renamed_over | moved_away | removed

fn rewrite(how: Rewrite, contents: Str) {
  match how {
    :in_place => io.open_to_write("box").resize(0)
    :renamed_over => io.save("box", "")
    :moved_away => io.rename("box", "box.old")
    :removed => io.remove("box")
  }

  if not contents.is_empty() { io.open_to_write("box").add(contents) }
}

test "however it's rewritten, a command fails exactly if the mailbox lacks the indexed bytes" {
  (how, age) = (each(Rewrite.all), each(0s, 1m))
  indexed = message.repeat(2)
  contents = each("", message, indexed, indexed + message, indexed.replace("red", "now"))
  io.save("box", indexed)
  _ = tasks.sleep(age)

  var is_refused = false
  with_index("box", small_segment, (_, _, _) => rewrite(how, contents)) catch Rewritten {} {
    is_refused = true
  }

  expect is_refused == not contents.starts_with(indexed)
}

test "a mailbox that's empty for a moment, as it's copied over, isn't indexed twice" {
  _ = search_all("box", message.repeat(5))
  Fs.files["box"] = copy message.repeat(6).bytes
  file = mailbox.open("box")
  folder = store.open("box")
  Disk.read_at.answer_next(:ok(0))
  expect refresh(folder, file, small_segment).manifest.message_count() == 6
}

fn segments_of(path: Path) -> List<manifest.SavedSegment> {
  with_index(path, small_segment, (fresh, _, _) => fresh.manifest.segments)
}

test "extending an index leaves its full segments alone" {
  _ = search_all("box", message.repeat(8))
  before = segments_of("box")[..3]

  // A segment that was built again would be saved again.
  name: Path = "box.index/{before[0].checksum.hex(16)}.segment"
  saved = io.stat(name)
  expect saved is not none
  expect search_all("box", message.repeat(9)).update == :extended
  expect segments_of("box")[..3] == before
  expect io.stat(name) == saved
}

test "mail that comes a message at a time shares a segment" {
  for count in 1..=20 {
    contents = message.repeat(count)
    expect search_all("box", contents, indexer.usual_segment_bytes).hits
      == hits_of_new_index(contents)
  }

  expect segments_of("box").map(saved => saved.layout.message_count) == [18, 2]
  expect io.list_names("box.index").size == 3
}

table Line  | text: Str {
  separator | separator
  subject   | "Subject: fox\n"
  blank     | "\n"
  red       | "red\n"
  fox       | "fox\n"
  prose     | "From now on\n"
  length    | "Content-Length: 39\n"
}

type Step = append(List<Line>) | replace(u8, Line) | remove(u8)
type Steps = List<Step> where it.size <= 12

test "after any changes, an index finds what a new one does" (steps: Steps, is_roomy: Bool) {
  segment_bytes = if is_roomy { 8 * small_segment } else { small_segment }
  var lines: List<Line> = [:separator, :red], indexed = ""
  _ = search_all("box", indexed)
  for step in steps {
    match step {
      :append(more) => lines.extend(more)
      :replace(at, line) => if 0 < at < lines.size { lines[at] = line }
      :remove(at) => if 0 < at < lines.size { _ = lines.remove(at) }
    }

    var contents = "", offsets = List<Size>()
    for line in lines {
      if line is :separator { offsets.push(contents.size) }
      contents.add(line.text)
    }

    update: Update = if contents == indexed {
      :kept
    } else if contents.starts_with(indexed) {
      :extended
    } else {
      :rebuilt
    }

    answers = search_all("box", contents, segment_bytes)
    expect answers == Answers { update, hits: hits_of_new_index(contents) }
    expect answers.hits[0].map(hit => hit.entry.offset) == offsets
    expect answers.hits[0].map(hit => hit.number) == List.filled_by(offsets.size, n => n + 1)
    indexed = contents
  }
}

// Pieces that make separators of every form, whole or broken, and lines that only look like them.
table Scrap | text: Str {
  separator | separator
  unended   | "From a@b Tue Mar  5 10:00:00 2024"
  bare      | "From "
  address   | "From a@b"
  dash      | "From -"
  quote     | ">"
  space     | " "
  lf        | "\n"
  cr        | "\r"
  red       | "red"
  colon     | ":"
  time      | " 10:00:00"
}

type Deliveries = List<List<Scrap>> where it.size <= 6

test "however mail is broken up, messages begin on a From line and fill the mailbox" (
  deliveries: Deliveries,
) {
  var contents = "" + separator
  for scraps in deliveries {
    for scrap in scraps { contents.add(scrap.text) }
    hits = search_all("box", contents).hits
    expect hits == hits_of_new_index(contents)

    var reached = 0
    for hit in hits[0] {
      expect hit.entry.offset == reached and (reached == 0 or contents[reached - 1] == '\n')
      reached = hit.entry.end
      stored = mailbox.read_stored(io.open("box"), hit.entry.offset, hit.entry.end)
      expect mailbox.unpack(stored) succeeds
    }

    expect reached == contents.size
  }
}

// Puts back the index's files, and no others.
fn restore_index(files: [(Text, List<u8>)]) {
  io.remove_tree("box.index")
  for (name, contents) in files { Fs.files["box.index/{name}"] = contents }
}

fn index_files() -> List<(Text, List<u8>)> {
  io.list_names("box.index").map(name => (name, io.read("box.index/{name}")))
}

test "damage to any byte of an index, or the loss of a file, never changes what's found" {
  before = message + separator + "\nnow\n\n" + message
  after = before + each("", message)
  _ = search_all("box", before, indexer.usual_segment_bytes)
  files = index_files()
  expected = hits_of_new_index(after)
  for (name, contents) in files {
    for at in 0..=contents.size {
      restore_index(files)
      if at < contents.size {
        var changed = copy contents
        changed[at] ^= 1
        Fs.files["box.index/{name}"] = changed
      } else {
        io.remove("box.index/{name}")
      }

      expect search_all("box", after, indexer.usual_segment_bytes).hits == expected
    }
  }
}

test "a segment of an earlier index doesn't pass for one of this index" {
  _ = search_all("box", message.replace("red", "now").repeat(2))
  [(_, stale)] = index_files().filter(((name, _)) => name != "manifest") else panic("one segment")
  _ = search_all("box", message.repeat(2))
  Fs.files["box.index/{segments_of("box")[0].checksum.hex(16)}.segment"] = stale
  expect search_all("box", message.repeat(2))
    == Answers { update: :repaired, hits: hits_of_new_index(message.repeat(2)) }
}

// A run that's cut off leaves segments of two versions of the mailbox, and either may come back.
test "a power cut while several segments are saved never changes what's found" {
  before = message.repeat(6)
  after = each(message.repeat(12), message.replace("red", "now").repeat(9))
  _ = search_all("box", before)

  last_change = 60
  changes = each(0..=last_change)
  Disk.power_loss_after = changes
  var is_cut_off = false
  _ = search_all("box", after) catch io.Error(_) { is_cut_off = true }
  if changes == 0 or changes == last_change { expect is_cut_off == (changes == 0) }

  Disk.restart(each(0..3))
  contents = each(before, after)
  answers = search_all("box", contents)
  expect answers.hits == hits_of_new_index(contents)
}
