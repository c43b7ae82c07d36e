// Finds out from /proc who has locked a folder. Readers then needn't write anything to be named,
// and nothing goes stale when one is killed. This only informs the report, and never decides what's
// removed, so whatever can't be read is no error.
import io
import system
import unix
import ./processes

pub data Holder { pid: Int, user: Text, command: List<Text> }

// `has_unseen` says that there's also a lock that none of the named was found to hold.
pub data Holders { named: List<Holder>, has_unseen: Bool }

// `taker` is the process that took the lock. It may have ended, and left the lock to its children.
data Flock { taker: Int, disk: Text, inode: Int }

// Reads a line of /proc/locks, such as "1: FLOCK  ADVISORY  READ 812 fe:00:5243 0 EOF". Returns
// none for another kind of lock, or for a process that's only waiting.
fn parse_flock(line: Str) -> Flock? {
  [_, "FLOCK", _, _, taker, file, ..] = line.words().list() else return none
  (disk, inode) = file.cut_last(':')
  Flock { taker: try taker.to_int(), disk, inode: try inode?.to_int() }
}

fn read_lines(path: Path) -> List<Text> {
  contents = io.read(path) catch _ { return [] }
  contents.utf8_lossy().lines().map(line => copy line)
}

// Linux hands out a long /proc/locks a page at a time, so a read can skip a lock if others are
// released meanwhile. It's very unlikely that several reads all skip the same one.
const reads_of_lock_list = 5

fn listed_flocks(disk: Str, inode: Int) -> List<Flock> {
  var locks = List<Flock>()
  for _ in 0..reads_of_lock_list {
    for line in read_lines("/proc/locks") {
      if parse_flock(line) is some(lock) and lock.inode == inode and lock.disk == disk {
        locks.push_unique(lock)
      }
    }
  }

  locks
}

// Returns the locks that a process has open, or none if it's another user's and won't say.
fn flocks_of(pid: Int) -> List<Flock>? {
  descriptors = io.list_names("/proc/{pid}/fdinfo") catch e {
    return if e.reason is :denied { none } else { List<Flock>() }
  }

  lines = descriptors.flat_map(descriptor => read_lines("/proc/{pid}/fdinfo/{descriptor}"))
  lines.filter_map(line => parse_flock(try line.strip_prefix("lock:")))
}

// Returns who has locked the folder with this inode. `own_inode` is that of a folder on the same
// disk that this process has locked. If `is_locked`, it looks harder before it finds nobody.
pub fn find(inode: Int, own_inode: Int, is_locked: Bool) -> Holders {
  // On Btrfs and overlays, /proc doesn't give a disk the number that stat does.
  own_locks = flocks_of(Process.pid()) else []
  own = own_locks.first_where(lock => lock.inode == own_inode)
    else return Holders { named: [], has_unseen: is_locked }

  locks = listed_flocks(own.disk, inode)
  var named = List<Holder>(), kept_by_taker = List<Flock>()
  for lock in locks {
    if (flocks_of(lock.taker)?.has(lock) else true) and describe(lock.taker) is some(holder) {
      named.push(holder)
      kept_by_taker.push(lock)
    }
  }

  var untraced = locks.filter(lock => not kept_by_taker.has(lock))

  // In a container, /proc/locks leaves out a lock whose taker has ended.
  if not untraced.is_empty() or (is_locked and locks.is_empty()) or may_be_in_container() {
    for pid in processes.all_pids() {
      held = (flocks_of(pid) else []).filter(lock => lock.inode == inode and lock.disk == own.disk)
      if held.any(lock => not kept_by_taker.has(lock)) and describe(pid) is some(holder) {
        named.push(holder)
        untraced.retain(lock => not held.has(lock))
      }
    }
  }

  named.sort_by(holder => holder.pid)
  named.dedup_by(holder => holder.pid)

  // A reader that has finished meanwhile can't be found either, so its lock is looked for again.
  has_unseen = (is_locked and named.is_empty())
    or (not untraced.is_empty() and listed_flocks(own.disk, inode).any(lock => untraced.has(lock)))

  Holders { named, has_unseen }
}

// The kernel's own threads, which start at pid 2, can only be seen from outside every container.
fn may_be_in_container() -> Bool { read_lines("/proc/2/comm") != ["kthreadd"] }

// Returns none if the process is hidden, or has ended, as a zombie has.
fn describe(pid: Int) -> Holder? {
  status = read_lines("/proc/{pid}/status")
  if status.any(line => line.starts_with("State:\tZ")) { return none }
  user_id = try status.first_where(line => line.starts_with("Uid:"))?.words().get(1)
  command_line = io.read("/proc/{pid}/cmdline") catch _ { return none }
  words = (command_line.strip_suffix([0]) else command_line).split(0)
  Holder { pid, user: user_name(user_id), command: words.map(word => word.utf8_lossy()) }
}

fn user_name(user_id: Str) -> Text {
  for line in read_lines("/etc/passwd") {
    if line.split(':').list() is [name, _, id, ..] and id == user_id { return name }
  }

  "user {user_id}"
}
