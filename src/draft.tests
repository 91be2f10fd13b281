import system { FakeDisk }
import ./permissions

with Fs, Disk, FileInfo, FileControl = FakeDisk.new()

fn mode_of(path: Path) -> Int? { file_details.metadata(path, follow: true)?.mode }

test "new saved mail is private, and a file that's replaced keeps its permissions" {
  permissions.make_private_by_default()
  _ = save("found", may_replace: each(true, false), (edit out) => out.add("old"))
  expect mode_of("found") == 0o600

  file_details.chmod("found", 0o640)
  _ = save("found", may_replace: true, (edit out) => out.add("new"))
  expect mode_of("found") == 0o640 and io.read_text("found") == "new"
}

const last_call = 40

test "whichever call to the disk fails, mail is saved exactly if the save succeeds" {
  before: Text? = each("old", none)
  may_replace = each(true, false)
  if before is some(text) { io.save("found", text) }
  call = each(0..=last_call)
  Fs.failing_calls = [call]
  is_saved = {
    _ = save("found", may_replace, (edit out) => out.add("new"))
    true
  } catch _ {
    false
  }

  if call == last_call {
    expect not Fs.failing_calls.is_empty()  // So no call was left out.
    expect is_saved == (may_replace or before is none)
  }

  expect Fs.files.get("found")?.utf8() == if is_saved { "new" } else { before }
}

test "a power cut leaves the old mail or the new, and the new once the save is over" {
  before: Text? = each("old", none)
  if before is some(text) { io.save("found", text) }
  cut_after: Int? = each(none, 0, 1, 2, 3, 4, 5)
  if cut_after is some(changes) { Disk.power_loss_after = changes }
  _ = save("found", may_replace: before is not none, (edit out) => out.add("new")) catch _ {}
  Disk.restart(each(0..10))
  saved = Fs.files.get("found")?.utf8()
  expect saved == "new" or (saved == before and cut_after is not none)
}
