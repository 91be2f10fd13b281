// Answers a query from a saved index.
import ./manifest { Manifest }
import ./query { Query }
import ./segment { Entry }
import ./store { Store }

// A mailbox's messages are numbered from 1.
pub data Hit { number: Int, entry: Entry }

// Returns the messages that match, in the mailbox's order. Whether one does depends on no other
// message, so each segment is searched by itself.
pub fn find(wanted: Query, index: Manifest, folder: Store) -> List<Hit> {
  terms = wanted.terms()
  var hits = List<Hit>(), first_number = 1
  for saved in index.segments {
    file = folder.open_segment(saved)
    messages = wanted.find(saved.layout.read_postings(file, terms)).keys().sorted()
    for i, entry in take saved.layout.read_entries(file, messages) {
      hits.push(Hit { number: first_number + messages[i], entry })
    }

    first_number += saved.layout.message_count
  }

  hits
}
