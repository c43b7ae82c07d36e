// The store's layout, and the order of the steps that keep it whole.
//
//     current         a symbolic link to the current version
//     versions/NAME   a complete version, which never changes. Its readers share a lock on it.
//     holds/LABEL     a symbolic link to a version that's held
//     history.json    the versions that have been current, for readers who ask for a time
//     .pinprune/      what's on its way in or out. All who change the store take turns by locking
//                     this folder.
part store_history, store_holds, store_lookup, store_removal

import error
import file_details
import io
import unix
import ./versions { Version }

const current_link = "current"
const versions_folder = "versions"
const holds_folder = "holds"
const history_file = "history.json"
const work_folder = ".pinprune"
const draft_folder = ".pinprune/draft"
const draft_link = ".pinprune/current"
const draft_history = ".pinprune/history.json"

const sticky_bit = 0o1000

fn place_of(version: Version) -> Text { "{versions_folder}/{version.name()}" }

fn folder_path(store_path: Str, version: Version) -> Text { "{store_path}/{place_of(version)}" }

// Returns none if nothing has been published yet.
fn current_in(top: io.Folder) -> Version? {
  linked_version(top, current_link, "{versions_folder}/")
}

// Returns none if there's no such link. Its target has to be `prefix` and a version's name.
fn linked_version(top: io.Folder, link: Str, prefix: Str) -> Version? {
  target = file_details.link_target_in(top, link) catch io.Error { reason: :missing, .. } {
    return none
  }

  name = target.utf8()?.strip_prefix(prefix)
  versions.parse(name else "")
    else fail error.other("{top.name_of(link)} doesn't lead to a version")
}

fn nothing_published(top: io.Folder) -> error.Error {
  error.other("nothing has been published in {top.name}")
}

fn not_a_store(top: io.Folder) -> error.Error { error.other("{top.name} isn't a store") }

// Says that `lock` was won on the folder that was opened as `name`.
spec fn is_lock_on(top: io.Folder, name: Str, lock: io.Lock, is_shared: Bool) -> Bool {
  any io.Folder.subfolder(parent, place) returned folder {
    parent.handle == top.handle
      and place == name
      and any io.Folder.lock(locked, _, shared) returned won {
        locked.handle == folder.handle and shared == is_shared and won.file == lock.file
      }
  }
}

// Says that the version's name was seen to lead to this open folder.
spec fn is_seen_in_place(top: io.Folder, version: Version, folder: io.Folder) -> Bool {
  any io.Folder.stat(parent, place) returned some(named) {
    parent.handle == top.handle
      and place == place_of(version)
      and any io.Folder.stat(opened, below) returned some(own) {
        opened.handle == folder.handle
          and below == ""
          and own.device == named.device
          and own.inode == named.inode
      }
  }
}

spec fn is_synced(place: Str) -> Bool { io.Folder.sync(path: place) returned _ }

// A version that can't be removed while this lock, or a child's copy of it, is open.
pub type Pin { pub readonly version: Version, pub readonly path: Text, pub readonly lock: io.Lock }

// Pins the wanted version, or else the current one. It writes nothing, and never waits for a
// publisher's or pruner's turn.
pub fn pin(path: Path, wanted: Wanted?) -> Pin {
  claim if succeeds and wanted is none { current_in returned some(result.version) }
  claim if succeeds and wanted is some(asked) {
    any Wanted.look_up(sought, _) returned found { sought == asked and found == result.version }
  }

  // The lock is on that version in this store, and the path is that version's.
  claim if succeeds {
    any io.Folder.open_to_read(opened) returned store {
      opened == path and any try_pin(top, version) returned some(lock) {
        top.handle == store.handle and version == result.version and lock.file == result.lock.file
      }
    }
  }

  claim if succeeds {
    any io.Folder.open_to_read(_) returned store {
      any real_path_of(top, _) returned real_path {
        top.handle == store.handle and result.path == folder_path(real_path, result.version)
      }
    }
  }

  // It can't keep another reader out, and it can't unlock what it has locked.
  claim before io.Folder.lock(_, wait, shared) { shared and wait < 1s }
  claim never uses files except [files.read, io.Folder.lock]
  claim io.Folder.open_to_read.calls.size <= 1

  top = io.Folder.open_to_read(path)
  real_path = real_path_of(top, path)
  loop {
    version = wanted?.find(top) else current_in(top) else fail nothing_published(top)
    if try_pin(top, version) is some(lock) {
      return Pin { version, path: folder_path(real_path, version), lock }
    }

    // Usually the version has just been replaced and pruned, and there's a newer one to try.
    if not top.exists(place_of(version)) and current_in(top) == version {
      fail top.error(place_of(version), :missing)
    }
  }
}

// Asks the open store where it is, since a link in `path` may have been repointed. With no /proc
// this goes by `path`, but `read` still fails there, since it can't start the pin's keeper.
fn real_path_of(top: io.Folder, path: Path) -> Text {
  claim if succeeds {
    any FileInfo.real_path_of(handle) returned answer {
      handle == top.handle and (answer == :ok(result) or answer is :failed(:unsupported))
    }
  }

  match FileInfo.real_path_of(top.handle) {
    :ok(real_path) => real_path
    :failed(:unsupported) => io.real_path(path)
    :failed(reason) => fail top.error("", reason)
  }
}

// Returns none if the version has been removed, or a pruner is deciding on it.
fn try_pin(top: io.Folder, version: Version) -> io.Lock? {
  claim if succeeds and result is some(lock) {
    is_lock_on(top, place_of(version), lock, is_shared: true)
  }

  claim if succeeds and result is not none {
    after io.Folder.lock(locked, _, _) returned _ { is_seen_in_place(top, version, locked) }
  }

  folder = top.subfolder(place_of(version)) catch io.Error { reason: :missing, .. } { return none }
  lock = folder.lock(wait: 20ms, shared: true) catch io.Error { reason: :busy, .. } { return none }

  // A pruner may have come and gone between the open and the lock, so look again.
  in_place = try top.stat(place_of(version))
  if in_place.is_same_file(try folder.stat()) { lock } else { none }
}

// The right to change a store. Only one process has it at a time, until it drops this or ends.
pub type Writer { top: io.Folder, turn: io.Lock }

// Waits for a turn at the store, and first creates it if `path` is missing or empty.
pub fn Writer.open_or_create(path: Path) -> Writer {
  claim if succeeds {
    is_lock_on(result.top, work_folder, result.turn, is_shared: false)
  }

  top = io.Folder.open_or_create(path)

  // The work folder marks a store, so it's made first. Another first publisher may be just ahead.
  names = top.list_names()
  if not names.has(work_folder) and names.any(name => name != "lost+found") {
    fail error.other("{top.name} isn't empty, and isn't a store")
  }

  // It's private, since anyone who could open it could hold the lock and stop every publisher.
  top.make_folders(work_folder, mode: 0o700)
  top.make_folders(versions_folder)
  turn = top.subfolder(work_folder).lock()
  Writer { top, turn }
}

// Waits for a turn at a store that exists.
pub fn Writer.open(path: Path) -> Writer {
  claim if succeeds {
    is_lock_on(result.top, work_folder, result.turn, is_shared: false)
  }

  top = io.Folder.open_to_edit(path)
  if not top.exists(work_folder) { fail not_a_store(top) }
  turn = top.subfolder(work_folder).lock()
  Writer { top, turn }
}

// Fails unless there's a current version, and makes sure that a power cut can't undo what this turn
// sees. A run that was killed may have renamed something without syncing it. If that came undone
// later, an older version would be current, listed or held again, with its files gone.
pub fn Writer.settle(self) {
  claim if succeeds { current_in returned some(_) and is_synced("") }

  current = current_in(@top) else fail nothing_published(@top)
  place = place_of(current)
  if @details_of(place).kind is not :folder { fail @top.error(place, :not_folder) }
  for folder in [work_folder, versions_folder, holds_folder, ""] { @top.sync(folder) }
}

fn Writer.details_of(self, place: Str) -> unix.Metadata {
  file_details.metadata_in(@top, place) else fail @top.error(place, :missing)
}

// Returns the user and group that the store belongs to, unless it's this process's own.
fn Writer.other_owner(self) -> (Int, Int)? {
  work = @details_of(work_folder)
  if work.user == Process.user() { none } else { (work.user, work.group) }
}

// In a sticky folder, the store's owner couldn't replace a file or a link of root's. Elsewhere that
// makes no difference, so it's no error if this process can't give things away.
fn Writer.hand_over(self, file: any file_details.Opened, place: Str = "") {
  claim never uses files except [files.read, file_details.set_metadata]

  (user, group) = @other_owner() else return
  file_details.set_metadata(file, place, user: user, group: group) catch e {
    if e.reason is not :denied | :invalid | :unsupported { fail e }
  }
}

// Returns the versions, oldest first.
pub fn Writer.list(self) -> List<Version> { versions_in(@top) }

pub fn Writer.find(self, word: Str) -> Version { Wanted.named(word).find(@top) }

// Says that what's renamed is the history, or else a link to a version that has been listed.
pub spec fn is_ready_to_replace(from: Str, to: Str) -> Bool {
  to == history_file or any io.Folder.rename_new(_, _, place, _, _) returned _ {
    any file_details.make_symlink_below(_, link, target) returned _ {
      link == from and target == place
    }
  }
}

// Has `fill` write a new version where no reader looks, and then makes it the current one.
pub fn Writer.publish<E>(self, fill: fn(Draft) fails E) -> Version {
  // It removes only its own drafts, and replaces only the history and the link to the current
  // version.
  claim before io.Folder.remove_tree(_, place, _) { place == draft_folder }
  claim before io.Folder.remove(_, place, _) { place == draft_link or place == draft_history }
  claim before io.Folder.rename_new(_, from, _, _, _) { from == draft_folder }
  claim before io.Folder.rename(_, from, to, _, _) {
    (from == draft_link and to == current_link) or (from == draft_history and to == history_file)
  }

  claim never uses files except [
    fill,
    Writer.save_history,
    Writer.hand_over,
    files.read,
    io.Folder.make_folders,
    io.Folder.sync_tree,
    io.Folder.remove_tree,
    io.Folder.remove,
    io.Folder.rename_new,
    io.Folder.rename,
    file_details.make_symlink_below,
  ]

  claim if succeeds { io.Folder.rename(to: current_link) returned _ }

  // Otherwise a kill could leave a version that would be taken to have been current.
  claim before io.Folder.rename_new(_, _, _, _, _) { Writer.save_history returned _ }

  previous = current_in(@top)
  @start_draft()
  version = {
    fill(Draft { folder: @top.subfolder(draft_folder), top: @top, previous })
    @top.sync_tree(draft_folder)
    @name_next(previous)
  } catch e {
    @clear_draft() catch _ {}  // The first failure is the one to report. The next run tries again.
    fail e
  }

  file_details.make_symlink_below(@top, draft_link, place_of(version))

  // A link can only be given by its name, where something else may be put, so it's rarely done.
  if (file_details.metadata_of(@top).mode & sticky_bit) != 0 { @hand_over(@top, draft_link) }
  @top.rename_new(draft_folder, place_of(version))
  @top.rename(draft_link, current_link)
  version
}

// Makes the empty folder in which a new version, or the holds folder, is prepared. One name does
// for both, since a turn prepares one thing at a time, and whatever an earlier turn left is of no
// use.
fn Writer.start_draft(self) {
  @clear_draft()
  @top.make_folders(draft_folder, durable: false)
}

fn Writer.clear_draft(self) {
  @top.remove_tree(draft_folder, durable: false)
  @top.remove(draft_link, durable: false)
}

// A version that's being written, which may share files with the one that it will replace, or an
// older one.
pub type Draft { pub readonly folder: io.Folder, top: read io.Folder, previous: Version? }

// Given a whole path, `make_folders` would visit every folder above it, which is slow in a deep
// tree.
pub fn Draft.add_folder(self, name: Str) -> io.Folder {
  @folder.with_parent(name, (parent, last_name) => {
    parent.make_folders(last_name, durable: false)
    parent.subfolder(last_name)
  })
}

pub fn Draft.open_version(self, version: Version) -> io.Folder { @top.subfolder(place_of(version)) }

// Gives the draft a hard link to this version's file or symbolic link.
pub fn Draft.link_from(self, version: Version, name: Str) {
  file_details.make_hard_link_in(@top, "{place_of(version)}/{name}", "{draft_folder}/{name}")
}

// Opens the previous version's file of this name. Returns none if there's no such regular file, or
// it can't be opened. Sharing only saves space, so it's never a reason to fail.
pub fn Draft.open_previous(self, name: Str) -> io.File? {
  @top.open("{place_of(try @previous)}/{name}") catch _ { none }
}

// Gives the draft a hard link to the previous version's file. Returns false if the system won't
// make one, as when the file has as many links as it can, or belongs to another user.
pub fn Draft.link_previous(self, name: Str) -> Bool {
  previous = @previous else return false
  @link_from(previous, name) catch _ { return false }
  true
}
