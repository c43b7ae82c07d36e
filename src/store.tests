import system

// A Btrfs subvolume has its own device number, and starts its inodes again.
test "files on two devices are told apart, though they have the same inode"
    with Fs, Disk, FileInfo, FileControl = system.FakeDisk.new() {
  io.save("rates", "1")
  here = file_details.metadata("rates", false) else panic("it has just been saved")
  var there = copy here
  there.device += 1
  expect link_of(here).file != link_of(there).file
}
