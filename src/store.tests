import file_details
import system { FakeDisk }
import ./mailbox { Fingerprint }

with Fs, Disk, FileInfo, FileControl = FakeDisk.new()

fn index_of(segments: List<SavedSegment>) -> Manifest {
  Manifest { fingerprint: Fingerprint { size: 0, hash: 0 }, segments }
}

test "a manifest is missing, as it was saved, or damaged" {
  store = open("box")
  expect store.read_manifest() is none
  store.save_manifest(index_of([]))
  expect store.read_manifest() == index_of([])
  io.save("box.index/manifest", "junk")
  expect store.read_manifest() fails Damaged {}
}

test "only unused segments are removed" {
  store = open("box")
  var segments = List<SavedSegment>()
  store.save_segment(segment.Segment.at(0).encode(), edit segments)
  index = index_of(segments)
  io.save("box.index/notes.txt", "mine")
  store.remove_leftovers(index)
  store.check_segments(index)

  store.remove_leftovers(index_of([]))
  expect store.check_segments(index) fails Damaged {}
  expect io.list_names("box.index") == ["notes.txt"]
}

test "an index's folder is private, and its files have the usual permissions" {
  permissions.make_private_by_default()
  open("box").save_manifest(index_of([]))
  expect file_details.metadata("box.index", follow: true)?.mode == 0o700
  expect file_details.metadata("box.index/manifest", follow: true)?.mode == 0o644
}
