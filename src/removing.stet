// Removes one version on request, whatever its age or size, unless it's current, pinned or held.
import io
import ./holds
import ./report { KeptFor, Refusal }
import ./store
import ./versions { Version }

// A version that has left the list, and what went wrong after that.
pub data Removed { version: Version, freed: Int, failures: List<io.Error> }

pub fn remove(store_path: Path, word: Str) -> Removed {
  // Only the version that was asked for goes, under the lock with which it was found to be unused,
  // and only if it's not among the holds that were read during this turn.
  claim store.Writer.retire.calls.size <= 1
  claim before store.Writer.holds(_) { store.Writer.open(store_path) returned _ }
  claim before store.Writer.retire(_, unused) {
    store.Writer.find(word: word) returned unused.version
      and any store.Writer.use_of(_, _, _) returned :unused(found) { found.is_same_as(unused) }
      and any store.Writer.holds(_) returned held {
        every hold in held { hold.version != unused.version }
      }
  }

  // A power cut mustn't make a version current or held again after it has been removed.
  claim before store.Writer.retire(_, _) { store.Writer.settle returned _ }

  // No other version is touched: it deletes only what it moved out, and writes only the history.
  claim before store.Writer.delete(_, trash) {
    any store.Writer.retire(_, _) returned moved { moved.place == trash.place }
  }

  claim never uses files except [
    files.read,
    store.Writer.retire,
    store.Writer.delete,
    store.Writer.save_history,
    io.Folder.open_to_edit,
    io.Folder.lock,
    io.Folder.sync,
  ]

  // If it fails, the version has stayed. Otherwise that has been deleted, and the bytes are for
  // its links, or else there are no bytes, and a failure to report.
  claim if fails { store.Writer.retire never returned _ }
  claim if succeeds {
    any store.Writer.retire(_, unused) returned trash {
      unused.version == result.version
        and (store.is_freed_at(trash.place, result.freed)
          or (result.freed == 0 and not result.failures.is_empty()))
    }
  }

  writer = store.Writer.open(store_path)
  version = writer.find(word)
  writer.settle()
  unused = lock_unused(writer, version)

  // A prune goes on whatever is wrong with the history, or the disk could fill up. Nothing forces a
  // removal to, so it only goes on if room is all that the history lacks.
  unsaved = writer.record_history(writer.list())
  if unsaved?.failure is some(failure) and failure.reason is not :full { fail failure }

  trash = writer.retire(unused)
  var failures = List<io.Error>()
  freed = writer.reclaim(trash, writer.links_in_trash(trash)) catch e {
    failures.push(e)
    0
  }

  if unsaved?.history is some(history) {
    writer.save_history(history) catch e { failures.push(e) }
  }

  Removed { version, freed, failures }
}

fn lock_unused(writer: store.Writer, version: Version) -> store.Unused {
  held = writer.holds()
  match writer.use_of(version, held) {
    :unused(unused) => unused
    use => fail Refusal {
      version,
      kept_for: KeptFor.of_use(writer, version, use),
      labels: holds.labels_of(version, held),
    }
  }
}
