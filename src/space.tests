// With only three files, the names below often share one.
table File | bytes: Size {
  small    | 1
  medium   | 10
  large    | 100
}

// Where a name of a file is: in a version that stays, in one that goes, or outside the store.
type Place = kept | removed | outside

fn link_to(file: File, link_count: Int) -> Link {
  Link { file: FileId { device: 1, inode: Int(file) }, bytes: file.bytes, link_count }
}

test "the totals match a count of each file's names" (names: List<(File, Place)>) {
  var usage = Usage.new(), freed = Freed.new()
  links = names.map(((file, place)) => (link_to(file, names.count(name => name.0 == file)), place))
  for (link, place) in links {
    if place is not :outside { usage.add(link) }
  }

  for (link, place) in links {
    if place is :removed {
      usage.remove(link)
      freed.add(link)
    }
  }

  var still_used = 0, gone = 0
  for file in File.all {
    places = names.filter(name => name.0 == file).map(name => name.1)
    if places.has(:kept) { still_used += file.bytes }
    if places.size > 0 and places.all(place => place is :removed) { gone += file.bytes }
  }

  expect usage.total == still_used and freed.total == gone
  expect freed_by(links.filter(link => link.1 is :removed).map(link => link.0)) == gone
}

test "the same inode on another disk is another file" {
  var usage = Usage.new()
  for device in [1, 2] {
    usage.add(Link { file: FileId { device, inode: 5 }, bytes: 10, link_count: 1 })
  }

  expect usage.total == 20
}

test "a file that gains a link while it's being measured isn't freed" {
  var freed = Freed.new()
  freed.add(link_to(:large, 2))
  freed.add(link_to(:large, 3))
  expect freed.total == 0
}
