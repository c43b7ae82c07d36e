// How a version leaves the store. It's locked against readers, moved to the work folder in one
// step, and only then taken apart.
part of store

import file_trees
import unix
import ./holders
import ./space

// A version that isn't current, pinned or held. Nobody can pin it until this is dropped.
pub type Unused { pub readonly version: Version, lock: io.Lock }

pub spec fn Unused.is_same_as(self, other: Unused) -> Bool {
  @version == other.version and @lock.file == other.lock.file
}

pub type Use = current | pinned | held | unused(Unused)

pub fn Writer.use_of(self, version: Version, held: [Hold]) -> Use {
  claim if succeeds and result is :unused(unused) {
    unused.version == version
      and (last current_in returned some(current) and current != version)
      and is_lock_on(@top, place_of(version), unused.lock, is_shared: false)
      and every hold in held { hold.version != version }
  }

  // Nothing else keeps a version from going.
  claim if succeeds and result is :current { current_in returned some(version) }
  claim if succeeds and result is :pinned { io.Folder.lock failed io.Error { reason: :busy, .. } }
  claim if succeeds and result is :held {
    any hold in held { hold.version == version }
  }

  // The current version is never locked, since that would hold up its new readers.
  current = current_in(@top) else fail nothing_published(@top)
  if version == current { return :current }

  folder = @top.subfolder(place_of(version))
  lock = folder.lock(wait: 0s) catch io.Error { reason: :busy, .. } { return :pinned }
  if held.any(hold => hold.version == version) { :held } else { :unused(Unused { version, lock }) }
}

pub fn Writer.holders_of(self, version: Version, is_pinned: Bool) -> holders.Holders {
  holders.find(@details_of(place_of(version)).inode, @details_of(work_folder).inode, is_pinned)
}

// Something in the work folder, which no reader can be using.
pub type Trash { pub readonly place: Text }
  claim @place.starts_with("{work_folder}/")

// `unused` is borrowed, so its lock can't be dropped until the move is over. The sync is left to
// `delete`, so that a failure here means that the version has stayed.
pub fn Writer.retire(self, unused: Unused) -> Trash {
  claim before io.Folder.rename_new(_, from, _, _, _) { from == place_of(unused.version) }
  claim if succeeds { io.Folder.rename_new(to: result.place) returned _ }
  claim never uses files except [io.Folder.rename_new]

  place = "{work_folder}/{unused.version.name()}"
  @top.rename_new(place_of(unused.version), place, durable: false)
  Trash { place }
}

// Returns what earlier runs didn't finish. Call `settle` first.
pub fn Writer.leftovers(self) -> List<Trash> {
  @top.list_names(work_folder).map(name => Trash { place: "{work_folder}/{name}" })
}

pub fn Writer.delete(self, trash: Trash) {
  claim before io.Folder.remove_tree(_, place, _) { place == trash.place }
  claim never uses files except [io.Folder.sync, io.Folder.remove_tree]

  // A power cut mustn't put a version back in the list with some of its files gone.
  claim before io.Folder.remove_tree(_, _, _) {
    is_synced(work_folder) and is_synced(versions_folder)
  }

  @top.sync(work_folder)
  @top.sync(versions_folder)
  @top.remove_tree(trash.place)
}

// Deletes `trash`, whose links these are, and returns the bytes that were freed. If it fails, any
// link may be left, so no bytes may be reported.
pub fn Writer.reclaim(self, trash: Trash, links: [space.Link]) -> Int {
  @delete(trash)
  space.freed_by(links)
}

// Says that the latest deletion was of `place` and succeeded, and that `freed` is for its links.
pub spec fn is_freed_at(place: Str, freed: Int) -> Bool {
  last Writer.delete(_, deleted) returned _
    and deleted.place == place
    and last Writer.links_in_trash(_, counted) returned links
    and counted.place == place
    and any space.freed_by(given) returned bytes { given == links and bytes == freed }
}

pub fn Writer.links_in_version(self, version: Version) -> List<space.Link> {
  @links_at(place_of(version))
}

pub fn Writer.links_in_trash(self, trash: Trash) -> List<space.Link> { @links_at(trash.place) }

// Returns a link for `place`, and one for each name below it.
fn Writer.links_at(self, place: Str) -> List<space.Link> {
  details = @details_of(place)
  var links: List<space.Link> = [link_of(details)]
  if details.kind is not :folder { return links }

  file_trees.walk_in(@top.subfolder(place), entry => {
    match entry.event {
      :found(_) => if file_trees.metadata_of(entry) is some(found) { links.push(link_of(found)) }
      :failed(reason) => fail file_trees.error_at(entry, reason)
      :leaving(..) => {}
    }

    :enter
  })

  links
}

fn link_of(details: unix.Metadata) -> space.Link {
  space.Link {
    file: space.FileId { device: details.device, inode: details.inode },
    bytes: details.blocks * 512,
    // A folder's own count includes its . and each subfolder's .., which aren't other names.
    link_count: if details.kind is :folder { 1 } else { details.links },
  }
}
