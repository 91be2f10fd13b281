// Puts the file that `--save` names on the disk, whole or not at all. It's apart from `saving`,
// which reads the mailboxes, so that as little code as possible is allowed to write.
import file_changes { Writer }
import file_details
import io
import system

// Mail that's being saved, which nobody sees until it's complete.
pub type Draft { writer: Writer, pub readonly bytes: ProofOnly<List<u8>> = proof_only([]) }

pub fn Draft.add(edit self, bytes: [u8]) {
  claim if succeeds { @bytes == old @bytes + bytes }

  @writer.add(bytes)
  @bytes = proof_only(@bytes + bytes)
}

// Saves all that `fill` writes. If this fails, the file is as it was. A new one is for its owner
// alone. Unless it `may_replace` one, it fails with `exists` if the name is taken by then.
pub fn save<E>(path: Path, may_replace: Bool, fill: fn(edit Draft) fails E | io.Error) {
  // Just two of these can put a file in place, and main's claims say when each may.
  claim never uses files except [
    files.read,
    file_changes.save_by_writer,
    file_details.with_parent,
    file_changes.with_uncommitted_file_in,
    file_changes.write_from,
    file_changes.PendingFile.commit_unsynced,
    file_changes.Writer.add,
    file_changes.Writer.sync,
    io.sync_parent,
    system.private_file_modes,
  ]

  system.private_file_modes()

  // A durable save can fail after it has replaced the file, so its two syncs are made apart.
  if may_replace {
    file_changes.save_by_writer(path, durable: false, (edit out) => fill_and_sync(edit out, fill))
  } else {
    save_new(path, (edit out) => fill_and_sync(edit out, fill))
  }

  io.sync_parent(path) catch e {
    io.print_error("mailindex: the mail was saved, but a power cut could undo that: {e.unquoted()}")
  }
}

fn fill_and_sync<E>(edit out: Writer, fill: fn(edit Draft) fails E | io.Error) {
  var filled = Draft { writer: out.take() }
  fill(edit filled)
  out = take filled.writer
  out.sync()
}

// Like `save_by_writer` with no syncs, but the rename itself refuses a name that's taken.
fn save_new<E>(path: Path, write: fn(edit Writer) fails E | io.Error) {
  options = file_changes.SaveOptions { overwrite: :nothing }
  file_details.with_parent(path, (folder, name) => {
    file_changes.with_uncommitted_file_in(folder, name, options, pending => {
      // A Writer needs a File, which would close the pending one unless it were given back.
      file = io.File.of(pending.file.into_owner(), path.display())
      file_changes.write_from(file, 0, write) catch e {
        _ = file.into_handle().into_id()
        fail e
      }

      _ = file.into_handle().into_id()
      pending.commit_unsynced()
    })
  })
}
