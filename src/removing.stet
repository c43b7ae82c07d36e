// Removes one version on request, whatever its age or size, unless it's current, pinned or held.
import io
import ./history { History }
import ./holds
import ./report { KeptFor, Refusal }
import ./space
import ./store
import ./versions { Version }

// A version that has left the list, and what went wrong after that.
pub data Removed { version: Version, freed: Int, failures: List<io.Error> }

// If this fails, the version has stayed.
pub fn remove(store_path: Path, word: Str) -> Removed {
  writer = store.Writer.open(store_path)
  version = writer.find(word)
  writer.settle()
  unused = lock_unused(writer, version)
  unsaved = record_history(writer)
  trash = writer.retire(unused)

  var failures = List<io.Error>()
  freed = delete(writer, trash) catch e {
    failures.push(e)
    0
  }

  if unsaved is some(history) {
    writer.save_history(history) catch e { failures.push(e) }
  }

  Removed { version, freed, failures }
}

fn lock_unused(writer: store.Writer, version: Version) -> store.Unused {
  held = writer.holds()
  kept_for: KeptFor = match writer.use_of(version, held) {
    :unused(unused) => return unused
    :current => :current(writer.holders_of(version, is_pinned: false))
    :pinned => :pinned(writer.holders_of(version, is_pinned: true))
    :held => :held
  }

  fail Refusal { version, kept_for, labels: holds.labels_of(version, held) }
}

// Returns the history if the disk has no room for it until the version has gone.
fn record_history(writer: store.Writer) -> History? {
  unsaved = writer.unsaved_history(writer.list())
  writer.save_history(try unsaved) catch io.Error { reason: :full, .. } { return unsaved }
  none
}

// Returns the bytes that were freed.
fn delete(writer: store.Writer, trash: store.Trash) -> Int {
  links = writer.links_in_trash(trash)
  writer.delete(trash)
  space.freed_by(links)
}
