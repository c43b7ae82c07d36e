// Finds out from /proc who has locked a folder. Readers then needn't write anything to be named,
// and nothing goes stale when one is killed. This only informs the report, and never decides what's
// removed, so whatever can't be read is no error.
import io
import system
import unix
import ./processes

pub data Holder { pid: Int, user: Text, command: List<Text> }

// `has_unseen` says that there's also a lock that none of the named was found to hold.
pub data Holders { named: List<Holder>, has_unseen: Bool }

// `taker` is the process that took the lock. It may have ended, and left the lock to its children.
data Flock { taker: Int, disk: Text, inode: Int }

// Reads a line of /proc/locks, such as "1: FLOCK  ADVISORY  READ 812 fe:00:5243 0 EOF". Returns
// none for another kind of lock, or for a process that's only waiting.
fn parse_flock(line: Str) -> Flock? {
  [_, "FLOCK", _, _, taker, file, ..] = line.words().list() else return none
  (disk, inode) = file.cut_last(':')
  Flock { taker: try taker.to_int(), disk, inode: try inode?.to_int() }
}

fn read_lines(path: Path) -> List<Text> {
  contents = io.read(path) catch _ { return [] }
  contents.utf8_lossy().lines().map(line => copy line)
}

// Linux hands out a long /proc/locks a page at a time, so a read can skip a lock if others are
// released meanwhile. It's very unlikely that several reads all skip the same one.
const reads_of_lock_list = 5

fn listed_flocks(disk: Str, inode: Int) -> List<Flock> {
  var locks = List<Flock>()
  for _ in 0..reads_of_lock_list {
    for line in read_lines("/proc/locks") {
      if parse_flock(line) is some(lock) and lock.inode == inode and lock.disk == disk {
        locks.push_unique(lock)
      }
    }
  }

  locks
}

// Returns the locks that a process has open, or none if it's another user's and won't say.
fn flocks_of(pid: Int) -> List<Flock>? {
  descriptors = io.list_names("/proc/{pid}/fdinfo") catch e {
    return if e.reason is :denied { none } else { List<Flock>() }
  }

  lines = descriptors.flat_map(descriptor => read_lines("/proc/{pid}/fdinfo/{descriptor}"))
  lines.filter_map(line => parse_flock(try line.strip_prefix("lock:")))
}

// Returns who has locked the folder with this inode. `own_inode` is that of a folder on the same
// disk that this process has locked. If `is_locked`, it looks harder before it finds nobody.
pub fn find(inode: Int, own_inode: Int, is_locked: Bool) -> Holders {
  // On Btrfs and overlays, /proc doesn't give a disk the number that stat does.
  own_locks = flocks_of(Process.pid()) else []
  own = own_locks.first_where(lock => lock.inode == own_inode)
    else return Holders { named: [], has_unseen: is_locked }

  locks = listed_flocks(own.disk, inode)
  var sightings = find_takers(locks)
  kept_by_takers = sightings.flat_map(sighting => sighting.locks)

  // The search is slow, but in a container, /proc/locks leaves out a lock whose taker has ended.
  if kept_by_takers.size < locks.size or (is_locked and locks.is_empty()) or may_be_in_container() {
    sightings.append(find_heirs(own.disk, inode, kept_by_takers))
  }

  var named = sightings.map(sighting => copy sighting.holder)
  named.sort_by(holder => holder.pid)
  named.dedup_by(holder => holder.pid)
  has_unseen = (is_locked and named.is_empty()) or has_untraced_lock(locks, sightings)
  Holders { named, has_unseen }
}

// A process, and the locks on the folder that it accounts for.
data Sighting { holder: Holder, locks: List<Flock> }

// Finds the processes that still have the lock that they took, or that won't say.
fn find_takers(locks: [Flock]) -> List<Sighting> {
  locks.filter_map(lock => {
    if flocks_of(lock.taker)?.has(lock) == false { return none }
    some(Sighting { holder: try describe(lock.taker), locks: [lock] })
  })
}

// Searches every process for a lock on the folder whose taker has left it to others.
fn find_heirs(disk: Str, inode: Int, kept_by_takers: [Flock]) -> List<Sighting> {
  processes.all_pids().filter_map(pid => {
    locks = (flocks_of(pid) else []).filter(lock => lock.inode == inode and lock.disk == disk)
    if locks.all(lock => kept_by_takers.has(lock)) { return none }
    some(Sighting { holder: try describe(pid), locks })
  })
}

// Says whether one of a folder's locks is still held, though nobody was seen with it. A reader that
// has finished meanwhile can't be found either, which is why the lock is looked for again.
fn has_untraced_lock(locks: [Flock], sightings: [Sighting]) -> Bool {
  traced = Set.of(sightings.flat_map(sighting => sighting.locks))
  untraced = locks.filter(lock => not traced.has(lock))
  first = untraced.first() else return false
  listed_flocks(first.disk, first.inode).any(lock => untraced.has(lock))
}

// The kernel's own threads, which start at pid 2, can only be seen from outside every container.
fn may_be_in_container() -> Bool { read_lines("/proc/2/comm") != ["kthreadd"] }

// Returns none if the process is hidden, has gone or is a zombie. A zombie's other threads may
// still be running, so it needn't meet `processes.Status.has_ended`. But /proc no longer shows its
// command line or its descriptors, so there's nothing to name it by.
fn describe(pid: Int) -> Holder? {
  status = read_lines("/proc/{pid}/status")
  if status.any(line => line.starts_with("State:\tZ")) { return none }
  user_id = try status.first_where(line => line.starts_with("Uid:"))?.words().get(1)
  command_line = io.read("/proc/{pid}/cmdline") catch _ { return none }
  words = (command_line.strip_suffix([0]) else command_line).split(0)
  Holder { pid, user: user_name(user_id), command: words.map(word => word.utf8_lossy()) }
}

fn user_name(user_id: Str) -> Text {
  for line in read_lines("/etc/passwd") {
    if line.split(':').list() is [name, _, id, ..] and id == user_id { return name }
  }

  "user {user_id}"
}
