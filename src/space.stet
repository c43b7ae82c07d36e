// Adds up disk space, where one file may have a name in several versions, and outside them too.
import xxh

pub data FileId { device: Int, inode: Int }

// One name of a file. `bytes` is the file's space on the disk, and `link_count` is how many names
// it has there in all. A folder counts as a file with one name.
pub data Link { file: FileId, bytes: Size, link_count: Int }

// Tells whether two walks found the same files, without keeping every version's links in memory.
pub fn fingerprint(links: [Link]) -> u64 {
  var hash = xxh.Xxh64.new()
  for link in links {
    hash.add(u64.wrap(link.file.device).le_bytes())
    hash.add(u64.wrap(link.file.inode).le_bytes())
  }

  hash.digest()
}

data UsedFile { bytes: Size, links: Int }

// The space that some links take up together.
pub type Usage { files: Map<FileId, UsedFile> = Map(), pub readonly total: Int = 0 }
  // Each file counts once, for as long as any of its links is here.
  claim @total == @files.values().sum(file => file.bytes)
  claim every _, file in @files { file.links >= 1 }

pub fn Usage.new() -> Usage {
  claim result.total == 0 and every file: FileId { result.links_to(file) == 0 }

  Usage {}
}

pub spec fn Usage.links_to(self, file: FileId) -> Int { @files.get(file)?.links else 0 }

pub fn Usage.add(edit self, link: Link) {
  claim @links_to(link.file) == (old self).links_to(link.file) + 1
  claim every other: FileId {
    other == link.file or @files.get(other) == (old @files).get(other)
  }

  claim @total == old @total + if (old self).links_to(link.file) == 0 { link.bytes } else { 0 }

  if edit @files.get(link.file) is some(file) {
    file.links += 1
  } else {
    @files[link.file] = UsedFile { bytes: link.bytes, links: 1 }
    @total += link.bytes
  }
}

pub fn Usage.remove(edit self, link: Link) {
  claim @links_to(link.file) == (old self).links_to(link.file) - 1
  claim every other: FileId {
    other == link.file or @files.get(other) == (old @files).get(other)
  }

  claim if @links_to(link.file) > 0 { @total == old @total }

  edit file = @files.get(link.file) else panic("only a link that was added is removed")
  if file.links > 1 {
    file.links -= 1
  } else {
    @total -= file.bytes
    _ = @files.swap_remove(link.file)
  }
}

data UnlinkedFile { bytes: Size, link_count: Int, unlinked: Int }

fn UnlinkedFile.freed(self) -> Size {
  if @unlinked >= @link_count { @bytes } else { 0 }
}

// The space that's freed by removing some links. Each has to be measured before any is removed.
pub type Freed { files: Map<FileId, UnlinkedFile> = Map(), pub readonly total: Int = 0 }
  // A file counts once, and only if all of its links are among these.
  claim @total
    == @files.values().sum(file => if file.unlinked >= file.link_count { file.bytes } else { 0 })

pub fn Freed.new() -> Freed {
  claim result.total == 0 and every file: FileId { result.links_to(file) == 0 }

  Freed {}
}

pub spec fn Freed.links_to(self, file: FileId) -> Int { @files.get(file)?.unlinked else 0 }

pub fn Freed.add(edit self, link: Link) {
  claim @links_to(link.file) == (old self).links_to(link.file) + 1
  claim every other: FileId {
    other == link.file or @files.get(other) == (old @files).get(other)
  }

  // Nothing is counted for a file that still has a name somewhere.
  claim if @links_to(link.file) < link.link_count { @total <= old @total }

  // And its last link counts for all of it.
  claim if @links_to(link.file) == link.link_count and not (old self).has_freed(link.file) {
    @total == old @total + link.bytes
  }

  earlier = @files.get(link.file)
  after = UnlinkedFile {
    bytes: link.bytes,
    link_count: link.link_count,
    unlinked: (earlier?.unlinked else 0) + 1,
  }

  @total += after.freed() - (earlier?.freed() else 0)
  @files[link.file] = after
}

spec fn Freed.has_freed(self, id: FileId) -> Bool {
  @files.get(id) is some(file) and file.unlinked >= file.link_count
}

// Returns the space that's freed by removing these links.
pub fn freed_by(links: [Link]) -> Int {
  claim if is_steady(links) { result == bytes_at_last_links(links) }

  var freed = Freed.new()
  for at, link in links {
    invariant every file: FileId {
      freed.links_to(file) == links[..at].count(each => each.file == file)
    }

    invariant if is_steady(links) {
      freed.total == bytes_at_last_links(links[..at]) and every each in links {
        if freed.files.get(each.file) is some(file) {
          file.bytes == each.bytes and file.link_count == each.link_count
        }
      }
    }

    freed.add(link)
  }

  freed.total
}

// Says that no file changed between the times that its links were looked at.
spec fn is_steady(links: [Link]) -> Bool {
  every link in links {
    link.link_count >= 1 and every other in links { other.file != link.file or other == link }
  }
}

// Counts a file's bytes at the link that brings its names here up to all that it has.
spec fn bytes_at_last_links(links: [Link]) -> Int {
  link = links.last() else return 0
  is_last = links.count(other => other.file == link.file) == link.link_count
  bytes_at_last_links(links[..links.size - 1]) + if is_last { link.bytes } else { 0 }
}
