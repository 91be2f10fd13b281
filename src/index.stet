// Decides whether a saved index can still be trusted, and lends out one that matches the mailbox.
import io
import ./indexer
import ./mailbox { Fingerprint, Prefix, Rewritten, Stamp }
import ./manifest { Manifest }
import ./segment { Damaged }
import ./store { Store }

// What had to be done to bring an index up to date.
pub table Update | description: Str {
  kept           | "the index is up to date"
  built          | "built the index"
  extended       | "added the new mail to the index"
  rebuilt        | "the mailbox has changed, so the index was rebuilt"
  repaired       | "the index was damaged or from another version, so it was rebuilt"
}

pub data Index { manifest: Manifest, update: Update }

// Brings a mailbox's index up to date, and returns what `use` makes of it. If that finds the index
// damaged, it's called again with a new one.
pub fn with_index<T: Owned>(
  path: Path,
  segment_bytes: Size = indexer.usual_segment_bytes,
  use: fn(Index, Store, io.File) -> T fails io.Error | Damaged | Rewritten,
) -> T {
  file = mailbox.open(path)
  folder = store.open(path)
  at_start = mailbox.stamp_of(file)
  (index, answer) = {
    refreshed = refresh(folder, file, segment_bytes)
    (refreshed, use(refreshed, folder, file))
  } catch Damaged {} {
    repaired = Index { manifest: indexer.build(folder, file, segment_bytes), update: :repaired }
    (repaired, use(repaired, folder, file))
  }

  folder.remove_leftovers(index.manifest)

  // Mail programs don't wait for this one. Appending does no harm, but after a rewrite the answer
  // could be a mix of old mail and new. The next run will refuse the index, for the same reason.
  check_unchanged(path, index.manifest.fingerprint, at_start)
  answer
}

// Fails unless the mailbox still begins with the `indexed` bytes. It has to have been found to do
// so after `stamp` was taken, because it isn't read if it still has that stamp.
pub fn check_unchanged(path: Path, indexed: Fingerprint, stamp: Stamp?) {
  current = mailbox.reopen(path)
  if mailbox.stamp_of(current) != stamp or stamp is none {
    var prefix = Prefix.new()
    prefix.read_to(current, indexed.size)
    if prefix.fingerprint() != indexed { fail Rewritten {} }
  }
}

fn refresh(folder: Store, file: io.File, segment_bytes: Size) -> Index {
  // An index is only extended if the mailbox still has the fingerprint that it recorded.
  claim before indexer.extend(saved: recorded) {
    last Prefix.fingerprint(_) returned found and found == recorded.fingerprint
  }

  // Nor is it used as it stands, otherwise: what's returned matched, or was just made.
  claim if succeeds {
    match result.update {
      :kept => Prefix.fingerprint(_) returned result.manifest.fingerprint
      :extended => any indexer.extend returned made { made == result.manifest }
      else => any indexer.build returned made { made == result.manifest }
    }
  }

  // An index is only reused if all the mailbox's bytes up to its last offset still have its hash.
  claim every contents: List<u8> {
    if succeeds and io.holds(file.name, contents) and result.update is :kept | :extended {
      last Store.read_manifest(_) returned some(recorded) and recorded.fingerprint.begins(contents)
    }
  }

  // Nor is one thrown away while they do, so appended mail never has it rebuilt.
  claim every contents: List<u8> {
    if succeeds and io.holds(file.name, contents) and result.update is not :kept | :extended {
      last Store.read_manifest(_) returned found
        and not (found is some(recorded) and recorded.fingerprint.begins(contents))
    }
  }

  // No byte is left out of the fingerprint that's recorded for the next run.
  claim every contents: List<u8> {
    if succeeds and io.holds(file.name, contents) { result.manifest.fingerprint.covers(contents) }
  }

  saved = folder.read_manifest()
    else return Index { manifest: indexer.build(folder, file, segment_bytes), update: :built }

  settled_prefix = check_mailbox(file, saved)
    else return Index { manifest: indexer.build(folder, file, segment_bytes), update: :rebuilt }

  if file.size() == saved.fingerprint.size { return Index { manifest: saved, update: :kept } }

  extended = indexer.extend(folder, file, saved, settled_prefix, segment_bytes)
  Index { manifest: extended, update: :extended }
}

// Returns the mail of the settled segments, or none unless the mailbox still begins as it did.
fn check_mailbox(file: io.File, saved: Manifest) -> Prefix? {
  proved require saved.adds_up()
  claim never uses files except [files.read]
  claim if succeeds and result is some(settled) {
    (last Prefix.fingerprint(_) returned found and found == saved.fingerprint)
      and settled.size == manifest.end_of(saved.settled())
      and (settled.size < saved.fingerprint.size or saved.fingerprint.begins(settled.bytes))
  }

  claim every contents: List<u8> {
    if succeeds and io.holds(file.name, contents) {
      (result is not none) == saved.fingerprint.begins(contents)
        and if result is some(settled) { settled.bytes.is_prefix_of(contents) }
    }
  }

  var prefix = Prefix.new()
  settled_bytes = saved.settled().sum(each => each.mail_bytes)
  prove settled_bytes <= saved.fingerprint.size
  prefix.read_to(file, settled_bytes)

  // A mailbox that's being copied over can be too short now, and yet match a moment later.
  if prefix.size < settled_bytes { return none }

  settled = prefix
  prefix.read_to(file, saved.fingerprint.size)
  if prefix.fingerprint() == saved.fingerprint { settled } else { none }
}
