import system { FakeDisk }

with Fs, Disk, FileInfo, FileControl = FakeDisk.new()

// The simulated disk can't store an ACL. This one keeps the owning group out.
const closed_acl: List<u8> =
  concat([[2, 0, 0, 0], [4, 0, 0, 0, 255, 255, 255, 255], [16, 0, 4, 0, 255, 255, 255, 255]])

type Change = owner | group | acl

// Its change time can't tell, since that also moves when a version is published or pruned.
test "a change to who may read a file is noticed, even if it looks like a version's" {
  io.make_folders("source")
  io.save("source/pay", "ann 100")
  file_details.chmod("source/pay", 0o440)
  file_details.make_hard_link("source/pay", "backup")
  source = io.Folder.open_to_read("source")
  before = list_source(source)
  expect not has_changed(before, list_source(source))

  match each(Change.all) {
    :owner => file_details.chown("source/pay", 1000, none)
    :group => file_details.chown("source/pay", none, 4)
    :acl => FileInfo.get_attribute.answer_next(:ok(closed_acl))
  }

  expect has_changed(before, list_source(source))
}
