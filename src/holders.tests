import file_details
import system { FakeDisk }
import unix { FakeProcess }
import ./policy
import ./pruning
import ./publishing

with Fs, Disk, FileInfo, FileControl = FakeDisk.new(), Process = FakeProcess.new()

const turn_inode = 7
const version_inode = 8

fn flock_line(taker: Int, inode: Int, disk: Str = "fe:00") -> Text {
  "1: FLOCK  ADVISORY  READ {taker} {disk}:{inode} 0 EOF\n"
}

fn add_process(pid: Int, user: Int, command: Str, lock: Str = "") {
  Fs.files["/proc/{pid}/status"] = "Name:\tx\nUid:\t{user}\t{user}\t{user}\t{user}\n".bytes
  Fs.files["/proc/{pid}/cmdline"] = concat([command.replace(" ", "\0"), [0]])
  Fs.files["/proc/{pid}/fdinfo/20"] = "pos:\t0\nlock:\t{lock}".bytes
}

// Adds this process, with the lock on its turn, and lists these other locks.
fn set_up(listed: [Text]) {
  own = flock_line(Process.pid(), turn_inode)
  add_process(Process.pid(), 0, "pinprune prune", own)
  Fs.files["/proc/2/comm"] = "kthreadd\n".bytes
  Fs.files["/proc/locks"] = (own + listed.join("")).bytes
  Fs.files["/etc/passwd"] = "root:x:0:0::/root:/bin/sh\nann:x:1000:1000::/home/ann:/bin/sh\n".bytes
}

fn pids_found() -> List<Int> {
  find(version_inode, turn_inode, true).named.map(holder => holder.pid)
}

expect parse_flock("1: -> FLOCK  ADVISORY  WRITE 812 fe:00:8 0 EOF") is none
expect parse_flock("2: POSIX  ADVISORY  WRITE 812 fe:00:8 0 EOF") is none

test "each reader is named once, and not its children or the holders of other locks" {
  locks = [
    flock_line(501, version_inode),
    flock_line(503, version_inode),
    flock_line(504, version_inode, disk: "00:2a"),
    flock_line(505, 9),
  ]

  set_up(locks)
  add_process(501, 1000, "pinprune read", locks[0])
  add_process(502, 1000, "child", locks[0])
  add_process(503, 1234, "flock", locks[1])
  add_process(504, 0, "other", locks[2])
  add_process(505, 0, "other", locks[3])
  expect find(version_inode, turn_inode, true).named == [
    Holder { pid: 501, user: "ann", command: ["pinprune", "read"] },
    Holder { pid: 503, user: "user 1234", command: ["flock"] },
  ]
}

test "a lock that outlives its taker is traced to the process that inherited it" {
  lock = flock_line(501, version_inode)
  set_up(if each(true, false) { [lock] } else { [] })
  if each(true, false) { add_process(501, 0, "a stranger with the same pid") }
  add_process(502, 1000, "daemon", lock)
  expect pids_found() == [502]
}

test "in a container, an inherited lock is found even if nothing else hints at it" {
  listed = flock_line(501, version_inode)
  set_up([listed])
  Fs.files["/proc/2/comm"] = "sh\n".bytes
  add_process(501, 1000, "pinprune read", listed)
  add_process(502, 1000, "daemon", flock_line(0, version_inode))
  holders = find(version_inode, turn_inode, each(true, false))
  expect holders.named.map(holder => holder.pid) == [501, 502]
}

test "outside a container, other processes aren't searched if /proc/locks explains the pin" {
  listed = flock_line(501, version_inode)
  set_up([listed])
  add_process(501, 1000, "pinprune read", listed)
  add_process(502, 1000, "only a search would find this", flock_line(0, version_inode))
  expect pids_found() == [501]
}

test "another user's reader is named though its descriptors can't be seen" {
  lock = flock_line(501, version_inode)
  set_up([lock])
  add_process(501, 1000, "pinprune read", lock)
  Fs.denied = ["/proc/501/fdinfo"]
  expect pids_found() == [501]
}

test "nobody is named if this process can't find its own lock" { expect pids_found().is_empty() }

// Linux hands out a long /proc/locks a page at a time, and finds its place again by counting. So a
// read skips some locks if others were released meanwhile. These are what the next reads return.
type BusyLockList { reads: List<Text> }

BusyLockList is Fs {
  forward begin,
    write,
    list,
    list_with_stat,
    stat_path,
    prefetch,
    mkdir,
    mkdir_above,
    rename,
    remove

  fn read(edit self, at: system.At, max_bytes: Int) -> Fs.read {
    if at is :path(path) and "{path}" == "/proc/locks" and not @reads.is_empty() {
      return :ok(@reads.remove(0).bytes)
    }

    Fs.read(at, max_bytes)
  }
}

test "a reader is named even if a read of /proc/locks skips its lock" {
  locks = [flock_line(501, version_inode), flock_line(502, version_inode)]
  set_up(locks)
  add_process(501, 1000, "pinprune read", locks[0])
  add_process(502, 1000, "pinprune read", locks[1])
  with Fs = BusyLockList { reads: [locks[0]] } { expect pids_found() == [501, 502] }
}

test "each reader is named once if any of five reads shows it, whoever it belongs to" {
  locks = [flock_line(501, version_inode), flock_line(502, version_inode)]
  set_up([])
  add_process(501, 1000, "pinprune read", locks[0])
  add_process(502, 1000, "pinprune read", locks[1])
  if each(false, true) { Fs.denied = ["/proc/501/fdinfo", "/proc/502/fdinfo"] }

  // Each read misses a lock, lists it or, if others were taken meanwhile, lists it twice.
  var reads: List<Text> = ["", "", "", "", ""]
  for lock in locks {
    for _ in 0..2 { reads[each(0..5)].add(lock) }
  }

  with Fs = BusyLockList { reads } {
    holders = find(version_inode, turn_inode, is_locked: each(true, false))
    expect holders.named.map(holder => holder.pid) == [501, 502]
  }
}

// What a prune can see of a process. A zombie has ended, but its parent hasn't yet noticed.
type Seen = all | only_name | only_pid | zombie | nothing

// A lock may have been left to an heir. One that's released is in just the first read of the list.
type Pin = kept(taker: Seen) | left(taker: Seen, heir: Seen) | released
type Pins = List<Pin> where it.size <= 4

fn Seen.add(self, pid: Int, lock: Str) {
  if self is :nothing { return }
  add_process(pid, 1000, "job", lock)
  if self is not :all { Fs.denied.push("/proc/{pid}/fdinfo") }
  if self is :only_pid {
    Fs.denied.extend(["/proc/{pid}/status", "/proc/{pid}/cmdline"])
  }

  if self is :zombie {
    Fs.files["/proc/{pid}/status"].extend("State:\tZ (zombie)\n")
  }
}

fn inode_of(path: Path) -> Int {
  file_details.metadata(path, true)?.inode else panic("it's there")
}

test "a report names each pin's holder, or else says once that one can't be seen" (
  pins: Pins,
  is_current: Bool,
) {
  Fs.files["source/rates"] = "1".bytes
  name = publishing.publish("store", "source", allows_empty: false).name()
  if not is_current {
    _ = publishing.publish("store", "source", allows_empty: false)
  }

  set_up([])
  add_process(Process.pid(), 0, "pinprune prune", flock_line(1, inode_of("store/.pinprune")))

  var held = "", first_read = "", expected = List<Text>(), has_unseen = false
  for at, pin in pins {
    (taker_pid, heir_pid) = (500 + 2 * at, 501 + 2 * at)
    lock = flock_line(taker_pid, inode_of("store/versions/{name}"))
    first_read.add(lock)
    if pin is not :released { held.add(lock) }
    named = match pin {
      :kept(taker) => {
        taker.add(taker_pid, lock)
        if taker is :all | :only_name { some(taker_pid) } else { none }
      }
      :left(taker, heir) => {
        // Nothing shows whether a taker that's only known by name has let go.
        if taker is not :only_name { taker.add(taker_pid, "") }
        heir.add(heir_pid, lock)
        if heir is :all { some(heir_pid) } else { none }
      }
      :released => continue
    }

    if named is some(pid) { expected.push("  pinned by pid {pid} (ann): job") }
    if named is none { has_unseen = true }
  }

  if has_unseen {
    expected.push("  pinned by a process that can't be seen from here")
  }

  Fs.files["/proc/locks"] = held.bytes
  folder = io.Folder.open_to_read("store/versions/{name}")
  _lock = if held.is_empty() { none } else { some(folder.lock(shared: true)) }
  with Fs = BusyLockList { reads: [first_read] } {
    expect pruning.prune("store", policy.Policy { max_age: none, max_size: none }, :real) == :done
  }

  lines = Console.print.calls.map(call => copy call.args.t)
  expect lines[0].starts_with("kept {name}:")
  expect lines[1..1 + expected.size] == expected
  expect lines.count(line => line.starts_with(" ")) == expected.size
}
