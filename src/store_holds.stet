// Each hold is a symbolic link, so it comes and goes in one step, and a release needs no free
// space.
part of store

import ./holds { Hold, Label }

fn place_of_hold(label: Str) -> Text { "{holds_folder}/{label}" }

fn hold_target(version: Version) -> Text { "../{place_of(version)}" }

// Returns the version that has this label, if one does.
fn held_as(top: io.Folder, label: Str) -> Version? {
  linked_version(top, place_of_hold(label), "../{versions_folder}/")
}

// Fails at anything that it doesn't understand, since that may have been a hold.
fn holds_in(top: io.Folder) -> List<Hold> {
  names = top.list_names(holds_folder) catch io.Error { reason: :missing, .. } { return [] }
  var found = List<Hold>()
  for name in names {
    label = Label.of(name) else fail error.other("{top.name_of(place_of_hold(name))} isn't a hold")
    if held_as(top, label) is some(version) { found.push(Hold { label, version }) }
  }

  found
}

pub fn Writer.holds(self) -> List<Hold> { holds_in(@top) }

// Returns the version that `word` names, once its hold would survive a power cut.
pub fn Writer.hold(self, word: Str, label: Label) -> Version {
  // The label was found on that version or given to it, and was then synced.
  claim if succeeds {
    Writer.find(word: word) returned result
      and (held_as(label: label) returned some(result)
        or any file_details.make_symlink_below(_, place, target) returned _ {
          place == place_of_hold(label) and target == hold_target(result)
        })
  }

  claim if succeeds { is_synced("") and is_synced(holds_folder) }
  claim if succeeds {
    after file_details.make_symlink_below(_, _, _) returned _ { is_synced(holds_folder) }
  }

  version = @find(word)
  earlier = held_as(@top, label)
  if earlier is some(other) and other != version {
    fail error.other("the label {label} already holds {other.name()}")
  }

  // A run that was killed may have left the version, the folder or this very hold unsynced.
  @settle()
  if earlier is none {
    if not @top.exists(holds_folder) { @make_holds_folder() }
    file_details.make_symlink_below(@top, place_of_hold(label), hold_target(version))
  }

  @top.sync(holds_folder)
  version
}

// It gets its owner and mode before it's in place, so that no umask or kill can shut anyone out.
// Until then it's the draft, like a new version, so the next publish or prune clears it if need be.
fn Writer.make_holds_folder(self) {
  @start_draft()
  (folder, owner) = (@top.subfolder(draft_folder), @other_owner())
  file_details.set_metadata(folder, mode: 0o755, user: owner?.0, group: owner?.1)
  @top.sync(draft_folder)
  @top.rename_new(draft_folder, holds_folder)
}

pub fn Writer.release(self, label: Label) {
  claim before io.Folder.remove(_, place, _) { place == place_of_hold(label) }
  claim never uses files except [files.read, io.Folder.remove]

  if @top.stat(place_of_hold(label)) is none {
    fail error.other("no such hold in {@top.name}: {label}")
  }

  @top.remove(place_of_hold(label))
}
