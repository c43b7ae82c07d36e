import system { FakeDisk }
import unix { FakeProcess }

with Fs, Disk, FileInfo, FileControl = FakeDisk.new(), Process = FakeProcess.new()

const turn_inode = 7
const version_inode = 8

fn flock_line(taker: Int, inode: Int, disk: Str = "fe:00") -> Text {
  "1: FLOCK  ADVISORY  READ {taker} {disk}:{inode} 0 EOF\n"
}

fn add_process(pid: Int, user: Int, command: Str, lock: Str = "") {
  Fs.files["/proc/{pid}/status"] = "Name:\tx\nUid:\t{user}\t{user}\t{user}\t{user}\n".bytes
  Fs.files["/proc/{pid}/cmdline"] = concat([command.replace(" ", "\0"), [0]])
  Fs.files["/proc/{pid}/fdinfo/20"] = "pos:\t0\nlock:\t{lock}".bytes
}

// Adds this process, with the lock on its turn, and lists these other locks.
fn set_up(listed: [Text]) {
  own = flock_line(Process.pid(), turn_inode)
  add_process(Process.pid(), 0, "pinprune prune", own)
  Fs.files["/proc/2/comm"] = "kthreadd\n".bytes
  Fs.files["/proc/locks"] = (own + listed.join("")).bytes
  Fs.files["/etc/passwd"] = "root:x:0:0::/root:/bin/sh\nann:x:1000:1000::/home/ann:/bin/sh\n".bytes
}

fn pids_found() -> List<Int> {
  find(version_inode, turn_inode, true).map(holder => holder.pid)
}

expect parse_flock("1: -> FLOCK  ADVISORY  WRITE 812 fe:00:8 0 EOF") is none
expect parse_flock("2: POSIX  ADVISORY  WRITE 812 fe:00:8 0 EOF") is none

test "each reader is named once, and not its children or the holders of other locks" {
  locks = [
    flock_line(501, version_inode),
    flock_line(503, version_inode),
    flock_line(504, version_inode, disk: "00:2a"),
    flock_line(505, 9),
  ]

  set_up(locks)
  add_process(501, 1000, "pinprune read", locks[0])
  add_process(502, 1000, "child", locks[0])
  add_process(503, 1234, "flock", locks[1])
  add_process(504, 0, "other", locks[2])
  add_process(505, 0, "other", locks[3])
  expect find(version_inode, turn_inode, true) == [
    Holder { pid: 501, user: "ann", command: ["pinprune", "read"] },
    Holder { pid: 503, user: "user 1234", command: ["flock"] },
  ]
}

test "a lock that outlives its taker is traced to the process that inherited it" {
  lock = flock_line(501, version_inode)
  set_up(if each(true, false) { [lock] } else { [] })
  if each(true, false) { add_process(501, 0, "a stranger with the same pid") }
  add_process(502, 1000, "daemon", lock)
  expect pids_found() == [502]
}

test "in a container, an inherited lock is found even if nothing else hints at it" {
  listed = flock_line(501, version_inode)
  set_up([listed])
  Fs.files["/proc/2/comm"] = "sh\n".bytes
  add_process(501, 1000, "pinprune read", listed)
  add_process(502, 1000, "daemon", flock_line(0, version_inode))
  expect find(version_inode, turn_inode, each(true, false)).map(holder => holder.pid) == [501, 502]
}

test "outside a container, other processes aren't searched if /proc/locks explains the pin" {
  listed = flock_line(501, version_inode)
  set_up([listed])
  add_process(501, 1000, "pinprune read", listed)
  add_process(502, 1000, "only a search would find this", flock_line(0, version_inode))
  expect pids_found() == [501]
}

test "another user's reader is named though its descriptors can't be seen" {
  lock = flock_line(501, version_inode)
  set_up([lock])
  add_process(501, 1000, "pinprune read", lock)
  Fs.denied = ["/proc/501/fdinfo"]
  expect pids_found() == [501]
}

test "nobody is named without /proc" { expect pids_found().is_empty() }

// Linux hands out a long /proc/locks a page at a time, and finds its place again by counting. So a
// read skips some locks if others were released meanwhile. These are what the next reads return.
type BusyLockList { reads: List<Text> }

BusyLockList is Fs {
  forward begin,
    write,
    list,
    list_with_stat,
    stat_path,
    prefetch,
    mkdir,
    mkdir_above,
    rename,
    remove

  fn read(edit self, at: system.At, max_bytes: Int) -> Fs.read {
    if at is :path(path) and "{path}" == "/proc/locks" and not @reads.is_empty() {
      return :ok(@reads.remove(0).bytes)
    }

    Fs.read(at, max_bytes)
  }
}

test "a reader is named even if a read of /proc/locks skips its lock" {
  locks = [flock_line(501, version_inode), flock_line(502, version_inode)]
  set_up(locks)
  add_process(501, 1000, "pinprune read", locks[0])
  add_process(502, 1000, "pinprune read", locks[1])
  with Fs = BusyLockList { reads: [locks[0]] } { expect pids_found() == [501, 502] }
}

test "each reader is named once if any of five reads shows it, whoever it belongs to" {
  locks = [flock_line(501, version_inode), flock_line(502, version_inode)]
  set_up([])
  add_process(501, 1000, "pinprune read", locks[0])
  add_process(502, 1000, "pinprune read", locks[1])
  if each(false, true) { Fs.denied = ["/proc/501/fdinfo", "/proc/502/fdinfo"] }

  // Each read misses a lock, lists it or, if others were taken meanwhile, lists it twice.
  var reads: List<Text> = ["", "", "", "", ""]
  for lock in locks {
    for _ in 0..2 { reads[each(0..5)].add(lock) }
  }

  with Fs = BusyLockList { reads } {
    holders = find(version_inode, turn_inode, is_locked: each(true, false))
    expect holders.map(holder => holder.pid) == [501, 502]
  }
}
