import file_details
import system { FakeDisk }
import ./mailbox { Fingerprint }

with Fs, Disk, FileInfo, FileControl = FakeDisk.new()

fn index_of(segments: List<SavedSegment>) -> Manifest {
  Manifest { fingerprint: Fingerprint { size: 0, hash: 0 }, segments }
}

test "a manifest is missing, as it was saved, or damaged" {
  store = open("box")
  expect store.read_manifest() is none
  store.save_manifest(index_of([]))
  expect store.read_manifest() == index_of([])
  io.save("box.index/manifest", "junk")
  expect store.read_manifest() fails Damaged {}
}

test "only unused segments are removed" {
  store = open("box")
  var segments = List<SavedSegment>()
  store.save_segment(segment.Segment.at(0).encode(), edit segments)
  index = index_of(segments)
  io.save("box.index/notes.txt", "mine")
  store.remove_leftovers(index)
  store.check_segments(index)

  store.remove_leftovers(index_of([]))
  expect store.check_segments(index) fails Damaged {}
  expect io.list_names("box.index") == ["notes.txt"]
}

fn mode_of(path: Path) -> Int? { file_details.metadata(path, follow: true)?.mode }

test "new saved mail is private, and other files' permissions are as usual" {
  save_mail("found", may_replace: each(true, false), (edit out) => out.add("old"))
  expect mode_of("found") == 0o600

  file_details.chmod("found", 0o640)
  save_mail("found", may_replace: true, (edit out) => out.add("new"))
  expect mode_of("found") == 0o640 and io.read_text("found") == "new"

  open("box").save_manifest(index_of([]))
  expect mode_of("box.index") == 0o700 and mode_of("box.index/manifest") == 0o644
}

const last_call = 40

test "whichever call to the disk fails, mail is saved exactly if the save succeeds" {
  before: Text? = each("old", none)
  may_replace = each(true, false)
  if before is some(text) { io.save("found", text) }
  call = each(0..=last_call)
  Fs.failing_calls = [call]
  is_saved = {
    save_mail("found", may_replace, (edit out) => out.add("new"))
    true
  } catch _ {
    false
  }

  if call == last_call {
    expect not Fs.failing_calls.is_empty()  // So no call was left out.
    expect is_saved == (may_replace or before is none)
  }

  expect Fs.files.get("found")?.utf8() == if is_saved { "new" } else { before }
}

test "a power cut leaves the old mail or the new, and the new once the save is over" {
  before: Text? = each("old", none)
  if before is some(text) { io.save("found", text) }
  cut_after: Int? = each(none, 0, 1, 2, 3, 4, 5)
  if cut_after is some(changes) { Disk.power_loss_after = changes }
  save_mail("found", may_replace: before is not none, (edit out) => out.add("new")) catch _ {}
  Disk.restart(each(0..10))
  saved = Fs.files.get("found")?.utf8()
  expect saved == "new" or (saved == before and cut_after is not none)
}
