// Removes one version on request, whatever its age or size, unless it's current, pinned or held.
import io
import ./history { History }
import ./holds
import ./report { KeptFor, Refusal }
import ./space
import ./store
import ./versions { Version }

// A version that has left the list, and what went wrong after that.
pub data Removed { version: Version, freed: Int, failures: List<io.Error> }

pub fn remove(store_path: Path, word: Str) -> Removed {
  // Only the version that was asked for goes, under the lock with which it was found to be unused,
  // and only if it's not among the holds that were read during this turn.
  claim store.Writer.retire.calls.size <= 1
  claim before store.Writer.holds(_) { store.Writer.open(store_path) returned _ }
  claim before store.Writer.retire(_, unused) {
    store.Writer.find(word: word) returned unused.version
      and any store.Writer.use_of(_, _, _) returned :unused(found) { found.is_same_as(unused) }
      and any store.Writer.holds(_) returned held {
        every hold in held { hold.version != unused.version }
      }
  }

  // A power cut mustn't make a version current or held again after it has been removed.
  claim before store.Writer.retire(_, _) { store.Writer.settle returned _ }

  // No other version is touched: it deletes only what it moved out, and writes only the history.
  claim before store.Writer.delete(_, trash) {
    any store.Writer.retire(_, _) returned moved { moved.place == trash.place }
  }

  claim never uses files except [
    files.read,
    store.Writer.retire,
    store.Writer.delete,
    store.Writer.save_history,
    io.Folder.open_to_edit,
    io.Folder.lock,
    io.Folder.sync,
  ]

  // If it fails, the version has stayed. Otherwise that has been deleted, and the bytes are for
  // its links, or else there are no bytes, and a failure to report.
  claim if fails { store.Writer.retire never returned _ }
  claim if succeeds {
    any store.Writer.retire(_, unused) returned trash {
      unused.version == result.version
        and (store.is_freed_at(trash.place, result.freed)
          or (result.freed == 0 and not result.failures.is_empty()))
    }
  }

  writer = store.Writer.open(store_path)
  version = writer.find(word)
  writer.settle()
  unused = lock_unused(writer, version)
  unsaved = record_history(writer)
  trash = writer.retire(unused)

  var failures = List<io.Error>()
  freed = delete(writer, trash) catch e {
    failures.push(e)
    0
  }

  if unsaved is some(history) {
    writer.save_history(history) catch e { failures.push(e) }
  }

  Removed { version, freed, failures }
}

fn lock_unused(writer: store.Writer, version: Version) -> store.Unused {
  held = writer.holds()
  kept_for: KeptFor = match writer.use_of(version, held) {
    :unused(unused) => return unused
    :current => :current(writer.holders_of(version, is_pinned: false))
    :pinned => :pinned(writer.holders_of(version, is_pinned: true))
    :held => :held
  }

  fail Refusal { version, kept_for, labels: holds.labels_of(version, held) }
}

// Returns the history if the disk has no room for it until the version has gone.
fn record_history(writer: store.Writer) -> History? {
  unsaved = writer.unsaved_history(writer.list())
  writer.save_history(try unsaved) catch io.Error { reason: :full, .. } { return unsaved }
  none
}

// Returns the bytes that were freed.
fn delete(writer: store.Writer, trash: store.Trash) -> Int {
  links = writer.links_in_trash(trash)
  writer.delete(trash)
  space.freed_by(links)
}
