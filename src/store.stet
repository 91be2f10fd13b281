// Keeps an index's files in the folder MAILBOX.index. Only this module and `draft` write to the
// disk.
//
// A segment's file is named for its contents, so saving one never disturbs the index that's there.
// Saving the manifest then switches from the old index to the new one in a single step.
import file_trees
import io
import xxh
import ./manifest { Manifest, SavedSegment }
import ./permissions
import ./segment { Damaged }

pub const folder_suffix: Literal = ".index"
const manifest_name = "manifest"
const segment_suffix = ".segment"

// Other runs wait for as long as this is kept.
pub type Store { folder: io.Folder, lock: io.Lock }

pub fn open(mailbox: Path) -> Store {
  claim never uses files except [
    files.read,
    io.make_private_folders,
    io.Folder.open_to_edit,
    io.Folder.lock,
  ]
  claim if succeeds { io.Folder.lock returned _ }

  // The index gives away what the mail says, so only its owner may look inside.
  path: Path = "{mailbox}{folder_suffix}"
  io.make_private_folders(path)
  folder = io.Folder.open_to_edit(path)
  lock = folder.lock()
  Store { folder, lock }
}

// Returns none if no index has been finished yet.
pub fn Store.read_manifest(self) -> Manifest? {
  saved = @folder.read(manifest_name) catch io.Error { reason: :missing, .. } { return none }
  manifest.decode(saved) else fail Damaged {}
}

pub fn Store.save_manifest(self, index: Manifest) {
  proved require index.adds_up()

  @folder.save(manifest_name, index.encode(), mode: permissions.for_index_files)
}

fn segment_name(checksum: u64) -> Text { checksum.hex(16) + segment_suffix }

// Saves a segment, and adds it to the list of those before it.
pub fn Store.save_segment(self, encoded: segment.Encoded, edit segments: List<SavedSegment>) {
  // No mail is left out between two segments, and none is in both.
  proved require encoded.start == manifest.end_of(segments) and encoded.start <= encoded.end
  claim if succeeds {
    manifest.end_of(segments) == encoded.end
      and manifest.count_in(segments)
        == manifest.count_in(old segments) + encoded.layout.message_count
  }

  checksum = xxh.xxh64(encoded.contents)
  @folder.save(segment_name(checksum), encoded.contents, mode: permissions.for_index_files)
  mail_bytes = encoded.end - encoded.start
  segments.push(SavedSegment { checksum, mail_bytes, layout: encoded.layout })
}

pub fn Store.open_segment(self, saved: SavedSegment) -> io.File {
  @folder.open(segment_name(saved.checksum)) catch io.Error { reason: :missing, .. } {
    fail Damaged {}
  }
}

// Fails with `Damaged` unless every byte of every segment is as it was saved.
pub fn Store.check_segments(self, index: Manifest) {
  for saved in index.segments {
    if xxh.xxh64(@open_segment(saved).read_all()) != saved.checksum { fail Damaged {} }
  }
}

// Removes the segments of earlier indexes, and whatever a run that was killed left behind.
pub fn Store.remove_leftovers(self, index: Manifest) {
  claim before io.Folder.remove(_, name) {
    every saved in index.segments { name != segment_name(saved.checksum) }
  }

  in_use = Set.of(index.segments.map(saved => segment_name(saved.checksum)))
  for name in @folder.list_names() {
    is_ours = name.ends_with(segment_suffix) or file_trees.is_unfinished(name)
    if is_ours and not in_use.has(name) { @folder.remove(name, durable: false) }
  }
}
