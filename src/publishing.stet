// Copies a source folder into a store, as its next version. A file that hasn't changed since the
// current version is hard linked to that version's, and never to the source, which may be edited.
import error
import file_details
import file_trees
import io
import system
import unix
import ./permissions { Leak, Publisher, file_mode }
import ./store
import ./versions { Version }

const compared_bytes = 1 << 18  // at a time

pub fn publish(store_path: Path, source_path: Path, allows_empty: Bool) -> Version {
  // A version is listed only when it has all been copied, and then synced.
  claim before io.Folder.rename_new(_, draft, _, is_durable, _) {
    is_durable
      and copy_tree returned _
      and after copy_tree(_, _, _) returned _ { io.Folder.sync_tree(path: draft) returned _ }
  }

  // It becomes current only when it's listed.
  claim before io.Folder.rename(_, from, to, is_durable, _) {
    is_durable and store.is_ready_to_replace(from, to)
  }

  // Unless that's allowed, what's copied is more than folders.
  claim before copy_tree(_, entries, _) {
    allows_empty or any entry in entries { entry.details.kind is not :folder }
  }

  // A source that's mistyped or empty mustn't leave a new store behind.
  first_look = io.Folder.open_to_read(source_path)
  if io.is_within(store_path, source_path) {
    fail error.other("the store can't be inside the folder that's published")
  }

  if not allows_empty and not has_files(first_look) { fail no_files_in(first_look) }

  writer = store.Writer.open_or_create(store_path)
  writer.publish(draft => {
    source = io.Folder.open_to_read(source_path)
    listing = list_source(source)
    entries = listing[1..]

    // Its disk may have been unmounted during the wait for a turn.
    if not allows_empty and entries.all(entry => entry.details.kind is :folder) {
      fail no_files_in(source)
    }

    copy_tree(source, entries, draft)

    // Otherwise the version could mix old files with new ones. The source is opened again, in case
    // it was moved aside and is being emptied.
    if has_changed(listing, list_source(io.Folder.open_to_read(source_path))) {
      fail error.other("{source.name} changed while it was being copied")
    }
  })
}

// Anything but a folder counts, and the walk stops at the first.
fn has_files(top: io.Folder) -> Bool {
  var is_found = false
  file_trees.walk_in(top, entry => {
    match entry.event {
      :found(:folder) | :leaving(..) => {}
      :found(_) => is_found = true
      :failed(reason) => fail file_trees.error_at(entry, reason)
    }

    if is_found { :stop } else { :enter }
  })

  is_found
}

fn no_files_in(source: io.Folder) -> error.Error {
  error.other("{source.name} has no files, so it takes --allow-empty to publish it")
}

// Enough about a name in the source to copy it, and to notice any edit. `acl` is only read for a
// file that's read-only, since its change time may be ignored.
data SourceEntry { name: Text, details: unix.Metadata, acl: List<permissions.AclEntry> = [] }

// Each folder comes before what's in it, so the first entry is `top` itself.
fn list_source(top: io.Folder) -> List<SourceEntry> {
  var entries: List<SourceEntry> = [
    SourceEntry { name: "", details: file_details.metadata_of(top) },
  ]
  file_trees.walk_in(top, entry => {
    match entry.event {
      :found(_) => if file_trees.metadata_of(entry) is some(details) {
        file = if is_read_only(details) { file_trees.open_entry(entry) } else { none }
        acl = if file is some(opened) { permissions.acl_of(opened.handle) } else { [] }
        entries.push(SourceEntry {
          name: system.decode_file_name(entry.relative_path),
          details,
          acl,
        })
      }
      :failed(reason) => fail file_trees.error_at(entry, reason)
      :leaving(..) => {}
    }

    :enter
  })

  entries
}

fn has_changed(before: [SourceEntry], after: [SourceEntry]) -> Bool {
  if before.size != after.size { return true }
  for at, entry in before {
    if entry.name != after[at].name or entry.acl != after[at].acl { return true }
    if was_edited(entry.details, after[at].details) { return true }
  }

  false
}

// A job can put a file's modification time back, but not its change time. That also moves when the
// file gains or loses a link, which is all that it means if the source is itself a version.
fn was_edited(before: unix.Metadata, after: unix.Metadata) -> Bool {
  not before.is_same_file(after)
    or (before.size, before.mode, before.modified) != (after.size, after.mode, after.modified)
    or (before.user, before.group) != (after.user, after.group)
    or (before.changed != after.changed
      and not looks_published(before)
      and not looks_published(after))
}

// A rollback shares symbolic links too, and those can't be edited in place.
fn looks_published(details: unix.Metadata) -> Bool {
  details.links > 1 and (is_read_only(details) or details.kind is :link)
}

// Says whether it's a file with a mode that a publish would have given it.
fn is_read_only(details: unix.Metadata) -> Bool {
  details.kind is :file and details.mode == file_mode(details.mode)
}

fn copy_tree(source: io.Folder, entries: [SourceEntry], draft: store.Draft) {
  groups = Set.of(entries.map(entry => entry.details.group))
  publisher = naming(source, "", () => permissions.find_publisher(draft.folder.handle, groups))
  naming(source, "", () => permissions.carry_over(source.handle, draft.folder.handle))
  for entry in entries {
    naming(source, entry.name, () => match entry.details.kind {
      :folder => add_folder(source.subfolder(entry.name), draft, entry.name)
      :file => add_file(source.open(entry.name), draft, entry.name, publisher)
      :link => copy_link(source, draft.folder, entry.name)
      :pipe | :socket | :char_device | :block_device | :unknown => {
        fail source.error(entry.name, :not_file)
      }
    })
  }
}

// Says which file it was, if `step` can't keep its permissions.
fn naming<T: Owned>(
  source: io.Folder,
  name: Str,
  step: fn() -> T fails Leak | system.FsError | io.Error | error.Error,
) -> T {
  step() catch e {
    match e {
      Leak(leak) => fail error.other("{source.name_of(name)} can't be published: {leak.message}")
      system.FsError(reason) =>
        fail error.other("{source.name_of(name)} can't keep its permissions: {reason}")
      io.Error(other) => fail other
      error.Error(other) => fail other
    }
  }
}

fn add_folder(original: io.Folder, draft: store.Draft, name: Str) {
  duplicate = draft.add_folder(name)
  permissions.carry_over(original.handle, duplicate.handle)
}

// A file is copied if anything is wrong with the previous version's. Only the source's errors
// count.
fn add_file(original: io.File, draft: store.Draft, name: Str, publisher: Publisher) {
  if draft.open_previous(name) is some(previous)
      and has_fit_permissions(original, previous, publisher)
      and has_same_bytes(original, previous) {
    if draft.link_previous(name) { return }
  }

  copy_file(original, draft.folder, name)
}

fn has_fit_permissions(original: io.File, previous: io.File, publisher: Publisher) -> Bool {
  found = permissions.of(previous.handle) catch _ { return false }
  publisher.can_share(permissions.of(original.handle), found)
}

// Times aren't compared. A job that rewrites every file gives the same bytes a new time, and one
// that unpacks an archive may give new bytes the same time.
fn has_same_bytes(original: io.File, previous: io.File) -> Bool {
  length = original.size()
  previous_length = previous.size() catch _ { return false }
  if previous_length != length { return false }

  for at in 0..length by compared_bytes {
    size = min(length - at, compared_bytes)
    piece = original.read_exact(at, size) else return false
    previous_piece = previous.read_exact(at, size) catch _ { return false }
    if previous_piece != piece { return false }
  }

  true
}

fn copy_file(original: io.File, draft: io.Folder, name: Str) {
  details = file_details.metadata_of(original)
  duplicate = draft.create_new(name, replacing: none, mode: 0o600)
  original.read_with(chunk => duplicate.add(chunk))
  permissions.carry_over(original.handle, duplicate.handle)
  file_details.set_metadata(duplicate, modified: details.modified)
  duplicate.close()
}

// A link has to stay inside the version, since no pin could protect what's outside.
fn copy_link(source: io.Folder, draft: io.Folder, name: Str) {
  target = system.decode_file_name(file_details.link_target_in(source, name))
  file_details.make_symlink_below(
    draft,
    name,
    tidy_target(target),
  ) catch io.Error { reason: :invalid, .. } {
    fail error.other("{source.name_of(name)} is a link that may lead out of the folder")
  }
}

// Drops the parts of a link's target that lead nowhere, which `make_symlink_below` refuses.
fn tidy_target(target: Str) -> Text {
  if target.starts_with("/") { return target }
  steps = target.split('/').filter(step => step != "" and step != ".")
  if steps.is_empty() { "." } else { steps.join("/") }
}
