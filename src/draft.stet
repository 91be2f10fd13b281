// Puts the file that `--save` names on the disk, whole or not at all. It's apart from `saving`,
// which reads the mailboxes, so that as little code as possible is allowed to write.
import file_changes { Writer }
import file_details
import io

// Mail that's being saved, which nobody sees until it's complete.
pub type Draft { writer: Writer, pub readonly bytes: ProofOnly<List<u8>> = proof_only([]) }

pub fn Draft.add(edit self, bytes: [u8]) {
  claim if succeeds { @bytes == old @bytes + bytes }

  @writer.add(bytes)
  @bytes = proof_only(@bytes + bytes)
}

// The file is in place either way. `unsynced` has the reason why a power cut could still undo that.
pub type Saved = durable | unsynced(io.Error)

// Saves all that `fill` writes. If this fails, the file is as it was. Unless it `may_replace` one,
// it fails with `exists` if the name is taken by then.
pub fn save<E>(path: Path, may_replace: Bool, fill: fn(edit Draft) fails E | io.Error) -> Saved {
  // Just two of these can put a file in place, and main's claims say when each may.
  claim never uses files except [
    files.read,
    file_changes.save_by_writer,
    file_details.with_parent,
    file_changes.with_uncommitted_file_in,
    file_changes.write_from,
    file_changes.PendingFile.commit_unsynced,
    file_changes.Writer.add,
    file_changes.Writer.sync,
    io.sync_parent,
  ]

  // A durable save can fail after it has replaced the file, so its two syncs are made apart.
  if may_replace {
    file_changes.save_by_writer(path, durable: false, (edit out) => fill_and_sync(edit out, fill))
  } else {
    save_new(path, (edit out) => fill_and_sync(edit out, fill))
  }

  io.sync_parent(path) catch e { return :unsynced(e) }
  :durable
}

fn fill_and_sync<E>(edit out: Writer, fill: fn(edit Draft) fails E | io.Error) {
  var filled = Draft { writer: out.take() }
  fill(edit filled)
  out = take filled.writer
  out.sync()
}

// Like `save_by_writer` with no syncs, but the rename itself refuses a name that's taken.
fn save_new<E>(path: Path, write: fn(edit Writer) fails E | io.Error) {
  options = file_changes.SaveOptions { overwrite: :nothing }
  file_details.with_parent(path, (folder, name) => {
    file_changes.with_uncommitted_file_in(folder, name, options, pending => {
      lend_as_file(pending, path.display(), file => file_changes.write_from(file, 0, write))
      pending.commit_unsynced()
    })
  })
}

// A Writer needs a File, and that closes when it's dropped. But the pending file has to stay open
// for its owner, even if `use` fails.
fn lend_as_file<E>(pending: file_changes.PendingFile, name: Str, use: fn(io.File) fails E) {
  file = io.File.of(pending.file.into_owner(), name)
  var failure: E? = none
  use(file) catch e { failure = e }
  drop_without_closing(file)
  if take failure is some(e) { fail e }
}

fn drop_without_closing(take file: io.File) { _ = file.into_handle().into_id() }
