// Looks messages up in a saved index, by a query or by number.
import io
import ./mailbox
import ./manifest { Manifest }
import ./query { Query }
import ./segment { Entry }
import ./store { Store }

// A mailbox's messages are numbered from 1.
pub data Hit { number: Int, entry: Entry }

// Returns the messages that match, in the mailbox's order. Whether one does depends on no other
// message, so each segment is searched by itself.
pub fn find(wanted: Query, index: Manifest, folder: Store) -> List<Hit> {
  terms = wanted.terms()
  var hits = List<Hit>(), first_number = 1
  for saved in index.segments {
    file = folder.open_segment(saved)
    messages = wanted.find(saved.layout.read_postings(file, terms)).keys().sorted()
    for i, entry in take saved.layout.read_entries(file, messages) {
      hits.push(Hit { number: first_number + messages[i], entry })
    }

    first_number += saved.layout.message_count
  }

  hits
}

// Returns a message as it's stored in the mailbox `file`, or none if no message has this number.
pub fn read_message(number: Int, index: Manifest, folder: Store, file: io.File) -> List<u8>? {
  var first_number = 1
  for saved in index.segments {
    if first_number <= number < first_number + saved.layout.message_count {
      entry = saved.layout.read_entries(folder.open_segment(saved), [number - first_number])[0]
      return mailbox.read_stored(file, entry.offset, entry.end)
    }

    first_number += saved.layout.message_count
  }

  none
}
