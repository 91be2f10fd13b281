// Keeps an index's files in the folder MAILBOX.index, and saves the file that `--save` names. No
// other module writes to the disk.
//
// A segment's file is named for its contents, so saving one never disturbs the index that's there.
// Saving the manifest then switches from the old index to the new one in a single step.
import file_changes { Writer }
import file_details
import file_trees
import io
import system
import xxh
import ./manifest { Manifest, SavedSegment }
import ./segment { Damaged }

pub const folder_suffix: Literal = ".index"
const manifest_name = "manifest"
const segment_suffix = ".segment"

// `save_mail` has the whole program make private files unless it gives a mode. The index's files
// get the usual one, 666 less the umask, so that their folder alone decides who can read them.
const usual_mode = 0o666

// Other runs wait for as long as this is kept.
pub type Store { folder: io.Folder, lock: io.Lock }

pub fn open(mailbox: Path) -> Store {
  claim never uses files except [
    files.read,
    io.make_private_folders,
    io.Folder.open_to_edit,
    io.Folder.lock,
  ]
  claim if succeeds { io.Folder.lock returned _ }

  // The index gives away what the mail says, so only its owner may look inside.
  path: Path = "{mailbox}{folder_suffix}"
  io.make_private_folders(path)
  folder = io.Folder.open_to_edit(path)
  lock = folder.lock()
  Store { folder, lock }
}

// Returns none if no index has been finished yet.
pub fn Store.read_manifest(self) -> Manifest? {
  saved = @folder.read(manifest_name) catch io.Error { reason: :missing, .. } { return none }
  manifest.decode(saved) else fail Damaged {}
}

pub fn Store.save_manifest(self, index: Manifest) {
  proved require index.adds_up()

  @folder.save(manifest_name, index.encode(), mode: usual_mode)
}

fn segment_name(checksum: u64) -> Text { checksum.hex(16) + segment_suffix }

// Saves a segment, and adds it to the list of those before it.
pub fn Store.save_segment(self, encoded: segment.Encoded, edit segments: List<SavedSegment>) {
  // No mail is left out between two segments, and none is in both.
  proved require encoded.start == manifest.end_of(segments) and encoded.start <= encoded.end
  claim if succeeds {
    manifest.end_of(segments) == encoded.end
      and manifest.count_in(segments)
        == manifest.count_in(old segments) + encoded.layout.message_count
  }

  checksum = xxh.xxh64(encoded.contents)
  @folder.save(segment_name(checksum), encoded.contents, mode: usual_mode)
  mail_bytes = encoded.end - encoded.start
  segments.push(SavedSegment { checksum, mail_bytes, layout: encoded.layout })
}

pub fn Store.open_segment(self, saved: SavedSegment) -> io.File {
  @folder.open(segment_name(saved.checksum)) catch io.Error { reason: :missing, .. } {
    fail Damaged {}
  }
}

// Fails with `Damaged` unless every byte of every segment is as it was saved.
pub fn Store.check_segments(self, index: Manifest) {
  for saved in index.segments {
    if xxh.xxh64(@open_segment(saved).read_all()) != saved.checksum { fail Damaged {} }
  }
}

// Removes the segments of earlier indexes, and whatever a run that was killed left behind.
pub fn Store.remove_leftovers(self, index: Manifest) {
  claim before io.Folder.remove(_, name) {
    every saved in index.segments { name != segment_name(saved.checksum) }
  }

  in_use = Set.of(index.segments.map(saved => segment_name(saved.checksum)))
  for name in @folder.list_names() {
    is_ours = name.ends_with(segment_suffix) or file_trees.is_unfinished(name)
    if is_ours and not in_use.has(name) { @folder.remove(name, durable: false) }
  }
}

// Mail that's being saved, which nobody sees until it's complete.
pub type Draft { writer: Writer, pub readonly bytes: ProofOnly<List<u8>> = proof_only([]) }

pub fn Draft.add(edit self, bytes: [u8]) {
  claim if succeeds { @bytes == old @bytes + bytes }

  @writer.add(bytes)
  @bytes = proof_only(@bytes + bytes)
}

// Saves all that `fill` writes. If this fails, the file is as it was. A new one is for its owner
// alone. Unless it `may_replace` one, it fails with `exists` if the name is taken by then.
pub fn save_mail<E>(path: Path, may_replace: Bool, fill: fn(edit Draft) fails E | io.Error) {
  // Just two of these can put a file in place, and main's claims say when each may.
  claim never uses files except [
    files.read,
    file_changes.save_by_writer,
    file_details.with_parent,
    file_changes.with_uncommitted_file_in,
    file_changes.write_from,
    file_changes.PendingFile.commit_unsynced,
    file_changes.Writer.add,
    file_changes.Writer.sync,
    io.sync_parent,
    system.private_file_modes,
  ]

  system.private_file_modes()

  // A durable save can fail after it has replaced the file, so its two syncs are made apart.
  if may_replace {
    file_changes.save_by_writer(path, durable: false, (edit out) => fill_and_sync(edit out, fill))
  } else {
    save_new(path, (edit out) => fill_and_sync(edit out, fill))
  }

  io.sync_parent(path) catch e {
    io.print_error("mailindex: the mail was saved, but a power cut could undo that: {e.unquoted()}")
  }
}

fn fill_and_sync<E>(edit out: Writer, fill: fn(edit Draft) fails E | io.Error) {
  var draft = Draft { writer: out.take() }
  fill(edit draft)
  out = take draft.writer
  out.sync()
}

// Like `save_by_writer` with no syncs, but the rename itself refuses a name that's taken.
fn save_new<E>(path: Path, write: fn(edit Writer) fails E | io.Error) {
  options = file_changes.SaveOptions { overwrite: :nothing }
  file_details.with_parent(path, (folder, name) => {
    file_changes.with_uncommitted_file_in(folder, name, options, pending => {
      // A Writer needs a File, which would close the pending one unless it were given back.
      file = io.File.of(pending.file.into_owner(), path.display())
      file_changes.write_from(file, 0, write) catch e {
        _ = file.into_handle().into_id()
        fail e
      }

      _ = file.into_handle().into_id()
      pending.commit_unsynced()
    })
  })
}
