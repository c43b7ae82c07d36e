// The store's layout, and the order of the steps that keep it whole.
//
//     current         a symbolic link to the current version
//     versions/NAME   a complete version, which never changes
//     .pinprune/      work in progress. Publishers take turns by locking this folder.
import error
import file_details
import io
import ./versions { Version }

const current_link = "current"
const versions_folder = "versions"
const work_folder = ".pinprune"
const draft_folder = ".pinprune/draft"
const draft_link = ".pinprune/current"

fn place_of(version: Version) -> Text { "{versions_folder}/{version.name()}" }

// The right to change a store. Only one process has it at a time, until it drops this or ends.
pub type Writer { top: io.Folder, turn: io.Lock }

// Waits for a turn at the store, and first creates it if `path` is missing or empty.
pub fn Writer.open_or_create(path: Path) -> Writer {
  top = io.Folder.open_or_create(path)

  // The work folder marks a store, so it's made first. Another first publisher may be just ahead.
  names = top.list_names()
  if not names.has(work_folder) and names.any(name => name != "lost+found") {
    fail error.other("{top.name} isn't empty, and isn't a store")
  }

  // It's private, since anyone who could open it could hold the lock and stop every publisher.
  top.make_folders(work_folder, mode: 0o700)
  top.make_folders(versions_folder)
  turn = top.subfolder(work_folder).lock()
  Writer { top, turn }
}

// Returns the versions, oldest first.
pub fn Writer.list(self) -> List<Version> {
  names = @top.list_names(versions_folder)
  names.filter_map(name => versions.parse(name)).sorted_by(version => version.number)
}

// Has `fill` write a new version where no reader looks, and then makes it the current one.
pub fn Writer.publish<E>(self, fill: fn(io.Folder) fails E) -> Version {
  @clear_draft()
  @top.make_folders(draft_folder, durable: false)
  {
    fill(@top.subfolder(draft_folder))
    @top.sync_tree(draft_folder)
  } catch e {
    @clear_draft() catch _ {}  // The first failure is the one to report. The next run tries again.
    fail e
  }

  version = versions.next(@list(), Clock.now())
  file_details.make_symlink_below(@top, draft_link, place_of(version))
  @top.rename_new(draft_folder, place_of(version))
  @top.rename(draft_link, current_link)
  version
}

fn Writer.clear_draft(self) {
  @top.remove_tree(draft_folder, durable: false)
  @top.remove(draft_link, durable: false)
}
