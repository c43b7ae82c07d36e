// The saved history is written before a version is listed or removed, so it lags by the current
// version, and the link says whether the publish that followed it got to its end.
part of store

import json
import ./history { History }

fn saved_history(top: io.Folder) -> History? {
  saved = top.read(history_file) catch io.Error { reason: :missing, .. } { return none }
  if json.try_decode<History>(saved.utf8_lossy()) is some(whole) and whole.is_intact() {
    return whole
  }

  fail error.other("{top.name_of(history_file)} is damaged")
}

// With no turn, the order matters. Any version that went before the listing, or that was passed
// over before the link was read, is in the file by the time that's read.
fn history_in(top: io.Folder) -> History {
  current = current_in(top)
  listed = versions_in(top)
  history.up_to_date(saved_history(top), listed, current)
}

// Names the next version, and records that any between the current one and it were never current.
fn Writer.name_next(self, current: Version?) -> Version {
  listed = @list()
  so_far = history.up_to_date(saved_history(@top), listed, current)
  version = versions.next(listed + so_far.versions, Clock.now())
    else fail error.other("{@top.name} has a version with the highest possible number")
  @save_history(History { ..so_far, last_number: version.number - 1 })
  version
}

// A history that couldn't be written, and why.
pub data Unsaved { history: History, failure: io.Error }

// Saves the history if the file lacks a version that might be removed, and fails if it can't be
// read. One that can't be written is returned, since removing a version may make room for it. Until
// it's saved, a reader who asks for a time around a removed version is refused.
pub fn Writer.record_history(self, listed: [Version]) -> Unsaved? {
  (saved, current) = (saved_history(@top), current_in(@top))
  whole = history.up_to_date(saved, listed, current)
  added = whole.versions[(saved?.versions.size else 0)..]
  if added.all(version => version == current) { return none }

  @save_history(whole) catch failure { return Unsaved { history: whole, failure } }
  none
}

pub fn Writer.save_history(self, whole: History) {
  // It changes only its own draft, and replaces only the history.
  claim before io.Folder.remove(_, place, _) { place == draft_history }
  claim before io.Folder.create_new(_, place, _, _, _) { place == draft_history }
  claim before io.Folder.rename(_, from, to, is_durable, _) {
    from == draft_history and to == history_file and is_durable
  }

  claim never uses files except [
    files.read,
    io.Folder.remove,
    io.Folder.create_new,
    io.File.add,
    file_details.set_metadata,
    io.Folder.rename,
  ]

  @top.remove(draft_history, durable: false)
  {
    file = @top.create_new(draft_history, replacing: none)
    file.add(json.encode(whole))
    file_details.set_metadata(file, mode: 0o644)  // Readers need it, whatever the umask.
    @hand_over(file)
    @top.rename(draft_history, history_file)
  } catch e {
    @top.remove(draft_history, durable: false) catch _ {}  // A prune clears it otherwise.
    fail e
  }
}
