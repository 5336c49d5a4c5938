// Rules about several calls. This file is only here for its proofs, and can't be imported.
import ./playqueue { Entry, PlayQueue }

// The upcoming list is exactly what repeated presses of Next play.
pub fn plays_as_listed(edit queue: PlayQueue<Text>, presses: Size) -> Bool {
  claim result

  listed = queue.upcoming(presses)
  var heard = List<Entry<Text>>()
  for press in 0..presses {
    invariant heard.size == press
    invariant every row in 0..press { identical(heard.get(row), (old queue).entry_at(row)) }
    invariant every row in 0..presses - press {
      identical(queue.entry_at(row), (old queue).entry_at(row + press))
    }

    if not queue.next() { break }
    if queue.current() is some(entry) { heard.push(entry) }
  }

  prove every row in 0..heard.size { identical(heard.get(row), listed.get(row)) }
  prove listed.get(heard.size) is none
  prove heard.get(listed.size) is none
  prove heard.size == listed.size
  heard == listed
}
