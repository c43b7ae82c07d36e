# Notes

## Open questions about the spec
- **Should permissions that a copy can't enforce be refused?** Rule 7 is put first, so a publish fails and names a file or folder in two rare cases. One is that its owner, who isn't the publisher, may not read it though others may, as with mode 044. The other is that its ACL's mask allows only writing while everyone else may read or execute, since Linux would ignore the ACL once writing is taken away. The alternative is to publish it with a rewritten ACL.

## Rules that must always hold
1. A reader sees one complete version for its whole run, even if it starts during a prune or a publish.
2. The current version is never removed, and nor is one that a reader has pinned.
3. The bytes reported as freed count a file only when its last link is gone, and only once.
4. A version is removed only if it's too old, or the versions together are too large.
5. After a kill, a power cut or a failing disk, every version that's still listed is complete, and one of them is current.
6. The output names every version that went or stayed, and who is keeping each one that's pinned, or that a holder can't be seen.
7. Publishing never lets anyone but the publisher read what the source's permissions kept from them.
8. A publish that's refused leaves the versions, and which one is current, as they were.

## Other rules
- A reader's command inherits a copy of the lock as descriptor 20, or, if it inherits others from 3 to 19, next to the first run of those, where a script's `exec 4>` may close it. It gets none if descriptor 3, or one in an unbroken run from 3, is open on a device or a folder. Then the pin lasts only as long as `pinprune read` does.
- `$PINPRUNE_DATA` has no links in it, so a link to the store can be repointed at any time. Where there's no /proc, that isn't safe at the moment when a reader starts.
- `read` passes SIGTERM, SIGHUP, SIGUSR1, SIGUSR2 and SIGALRM on to its command. It passes on SIGINT and SIGQUIT unless it's on a terminal, which sends them to the command itself.
- A command that's killed by a signal makes `read` exit with 128 plus its number, except that SIGINT ends `read` by SIGINT too. If `read` is killed, so is its command. Variables whose names begin with `STET_` don't reach the command.
- Any `flock` on a version's folder pins it, so `flock --shared STORE/versions/NAME/ COMMAND` keeps an older one. Without the last slash, `flock` makes a file if the version has gone, and runs the command anyway. An exclusive one on the current version holds up new readers until it's released.
- A prune that can't look into another user's process names it if it has the pid that took the lock, though it may have passed the lock on, or be a stranger that got the pid later. A version that was found pinned gets the line for an unseen holder whenever nobody is named.
- Versions are ordered by number. Their age goes by the UTC second in their name, so one that's dated in the future can only go for its size. A version or a store that's exactly at its limit is kept.
- A pinned version counts toward the size limit, so newer ones may go in its place.
- A publish that's killed at its last step may leave a complete version that was never current. It's pruned like any other.
- A prune removes nothing if `current` is missing or doesn't lead to a folder. It leaves alone, and doesn't count, anything in `versions` that isn't a folder with a version's name.
- A version counts as removed once it has left `versions`. If that can't be synced, or its files can't all be counted and deleted, none of its bytes are reported as freed. They no longer count toward the size limit, and each later prune tries again.
- A prune goes by the sizes that it found at its start, and measures again if a version that has to go has changed since. One that was deleted by hand meanwhile is reported as kept, with an error.
- A version that can't be read doesn't count toward the size limit. So after an error, the space that's reported as kept may be too low, but never too high.
- A published file keeps its read and execute bits and its modification time. A shared file has the time of the version that first had it. Files are read-only, but root can still write one, which would change every version that shares it.
- Writing is taken out of an ACL by its mask, so an entry may still say `rw-`. A publish fails if the store's disk can't hold a file's ACL. Default ACLs, NFSv4 ACLs and other attributes aren't kept, and a default ACL on the store gives nobody access to a version.
- A file or folder whose group makes no difference, and can't be given, has the publisher's. A file that belongs to another publisher isn't shared. A source's owner keeps only the rights that the group, the ACL or everyone else has.
- Only the source and what's in it decide who may read a version. The folders above it don't, so a source that relies on one of those needs a store that's as private.
- A source is checked for files before the store is touched, and again once it's the publisher's turn. So one that's emptied in between is refused too, though a first publish then leaves a store with no versions.
- A symbolic link is refused if it's absolute, climbs above the source, or has `..` after a name.
- A publish notices a change to its source by names, sizes, permissions, inodes, modification times and change times. So it also fails if a backup hard links a source file meanwhile. It ignores the change time of a read-only file that has several links, so that a version can be a source.
