# Notes

## Rules that must always hold
1. A version is never removed while it's current, pinned or held. So a reader sees one complete version for as long as its command runs, even if it starts during a prune, a removal or a publish, or the `read` that started it is killed. A hold that has succeeded lasts until it's released, even after a power cut.
2. A version is removed only if it's too old, the versions together are too large, or `remove` names it, whichever folder the command is run from.
3. Every listed version is complete, and one of them is current. That holds after a kill, a power cut, a failing disk, or the removal of a version that shares its files.
4. A reader who asks for a version or a time gets exactly that version, or its command doesn't run.
5. The output names every version that went or stayed, the labels of each one that's held, and who is keeping each one that's pinned, or that a holder can't be seen. The bytes that it reports as freed count a file only when its last link is gone, and only once.
6. `remove` exits with 0 only once its version has left the store, with nothing of it left for a prune to clear, even after a power cut.
7. A publish, a rollback or a removal that's refused leaves the versions, and which one is current, as they were.
8. Publishing never lets anyone but the publisher read what the source's permissions kept from them.
9. A readable source can be published, whatever state the older versions' files are in.
10. A rollback's version has exactly the contents, owners and permissions of the one that it names.
11. After root has held, released, rolled back or removed in another user's store, that user can still publish, prune and release.
12. No other command waits on whoever reads a dry run's output, or a prune's lines for what it kept and its total.

## Other rules
### The store
- A publish creates the store if that's missing or empty.
- Versions are ordered by number. Their age goes by the UTC second in their name, so one that's dated in the future can only go for its size. A version or a store that's exactly at its limit is kept.
- A VERSION that the store doesn't have fails with `no such version`.
- A publish that's killed at its last step may leave a complete version that was never current, and so may a rollback. It's listed, read, held and pruned like any other, but `--at` never gives it. That goes for an unfinished publish that a power cut undoes, too.
- A store belongs to whoever owns its `.pinprune`. Root gives that user the `holds` folder and the history, and `current` too if the store's folder is sticky.
- Anyone who can enter the store may read its labels and its history, whatever the umask. Neither counts toward the size limit.
- `list` prints a version's name, then `current` if it is, and then its labels. Like a reader, it doesn't write or wait.
- A run whose output can't be written may exit with 101, though its work was done.

### Publishing and rolling back
- A file is shared if it has the same path, bytes, mode, group and ACL as in the current version, and belongs to this publisher.
- A published file keeps its read and execute bits and its modification time. A shared file has the time of the version that first had it.
- Every published file and folder belongs to the publisher, nobody else may write it, and it keeps its source's group and access ACL. A source's owner keeps only the rights that the group, the ACL or everyone else has.
- If the publisher can't give a copy its group, the publish fails and names it, but only if it has an ACL, or the group's read and execute rights differ from everyone else's. Otherwise, as with mode 664 or 775, the copy has the publisher's group, and is still shared.
- Two other kinds of permissions can't be enforced on a copy, so they're refused by name. One keeps out an owner who isn't the publisher, though others may read, as mode 044 does. The other is an ACL whose mask allows only writing while everyone else may read or execute.
- Writing is taken out of an ACL by its mask, so an entry may still say `rw-`. A publish fails if the store's disk can't hold a file's ACL. Default ACLs, NFSv4 ACLs and other attributes aren't kept, and a default ACL on the store gives nobody access to a version.
- Only the source and what's in it decide who may read a version. The folders above it don't, so a source that relies on one of those needs a store that's as private.
- A source has files if it holds anything but folders. That's checked before the store is touched, and again once it's the publisher's turn. So one that's emptied in between is refused too, though a first publish then leaves a store with no versions.
- A pipe, a socket or a device in the source is refused. So is a symbolic link if it's absolute, climbs above the source, or has `..` after a name.
- A publish notices a change to its source by names, sizes, permissions, inodes, modification times and change times. So it also fails if a backup hard links a source file meanwhile. It ignores the change time of a read-only file or a symbolic link that has several links, so that a version can be a source.
- A rollback's version has the next number and the present time, and none of the older one's labels. A rollback never copies a file or changes an owner. It fails if a file can't have another link, if a folder can't be given its owner, group, mode and ACLs, or if a name in the version comes or goes meanwhile.

### Reading
- `--version` and `--at` go before STORE, since all that follows it is the command. TIME may also have a fraction of a second, a space for its T, or an offset without a colon.
- `$PINPRUNE_DATA` has no links in it, so a link to the store can be repointed at any time. `$PINPRUNE_VERSION` is the version's name.
- A reader's command inherits a copy of the lock as descriptor 20, or, if it inherits others from 3 to 19, next to the first run of those, where a script's `exec 4>` may close it. It gets none if descriptor 3, or one in an unbroken run from 3, is open on a device or a folder. Then the pin lasts only as long as the command does.
- `read` passes SIGTERM, SIGHUP, SIGUSR1, SIGUSR2 and SIGALRM on to its command. It passes on SIGINT and SIGQUIT unless a terminal may have sent them to the command too. So one Ctrl-C or Ctrl-\ reaches the command once, however its streams are redirected. A terminal may have sent one when the command is in `read`'s process group, and either one of `read`'s streams is a terminal, or it has a controlling terminal and isn't a background job there. A background job whose first process has ended counts as a foreground one.
- A command that's killed by a signal makes `read` exit with 128 plus its number, except that SIGINT ends `read` by SIGINT too. If `read` is killed, so is its command, unless that has changed user or cleared its parent-death signal. Variables whose names begin with `STET_` don't reach the command.
- Killing the reader's process group spares the keeper. Once `read` has been killed, a prune names its keeper, whose command line has `read`'s pid and the command. The pin ends within a tenth of a second of the command's end. If `read` is killed just as it starts the command, the keeper can't tell which process that is, so it waits for all that started at that moment and now have the keeper's own parent, unless /proc hides them.
- `read` exits with 125, and runs nothing, if it can't start its keeper.
- Any `flock` on a version's folder pins it, so `flock --shared STORE/versions/NAME/ COMMAND` keeps an older one. Without the last slash, `flock` makes a file if the version has gone, and runs the command anyway. An exclusive one on the current version holds up new readers until it's released.

### Times and the history
- Of all the versions that have ever been current, `--at` gives the highest-numbered one whose name's time is at or before TIME. If that one has gone, it fails with `no longer kept`. A TIME in the future, or before the first version, gives `no such version`. TIME ends in `Z` or an offset such as `+01:00`.
- An *older store*, from before `--at`, has no history. Its listed versions count as having been current, and a time at which one that was already pruned may have been current gives `no longer kept`.
- The versions that an older store has lost are taken to be in order, unless the two around them aren't. If it lists 3, 4 and 7, a time from 3's until 4's gives 3, even if the clock was set back that far for 5 or 6.
- A publish, a prune or a removal in an older store starts its history. A number that the history has, or that `current` leads to, isn't given out again, even if that version was deleted by hand.
- The history grows by 26 bytes a version for good, and each publish rewrites it. Ten years of hourly versions add about 60 ms.
- If `history.json` is damaged, `read --at`, publishes, rollbacks and removals fail until it's deleted, which makes the store an older one. A prune that can't read or write it goes on, so that it can make room on a full disk, and exits with 1. A removal that can't write it goes on only if the disk is full, and exits with 1 if it still can't afterwards.

### Holds
- A label has 1 to 64 ASCII letters, digits, dots, hyphens or underscores, starts with a letter, and isn't `current`. A version may have several labels, and repeating a hold succeeds, but a label that's on another version fails with `already holds`.
- Anything in `holds` that isn't a label's link to a version makes the holds unreadable, and a prune or a removal then removes nothing. A label whose version was deleted by hand gives `no such version`, and stays taken until it's released.

### Pruning and removing
- With no limits, a prune keeps and lists every version. Every prune clears whatever an interrupted command left.
- A pinned or held version counts toward the size limit, so newer ones may go in its place.
- A file with a link outside the store isn't counted as freed.
- Nothing is removed if `current` is missing or doesn't lead to a folder. A prune leaves alone, and doesn't count, anything in `versions` that isn't a folder with a version's name.
- A version counts as removed once it has left `versions`. If that can't be synced, or its files can't all be counted and deleted, none of its bytes are reported as freed. They no longer count toward the size limit, and each later prune tries again.
- `remove` prints `removed NAME: by request` and the bytes freed, or 0 bytes, with exit code 1, if the files can't all be deleted. The other commands then treat the version as a pruned one. A refusal names the labels and readers on standard error.
- `remove` doesn't wait for a pin to end, and doesn't clear what earlier runs left. So a file that's also in a killed publish's draft isn't freed until that's cleared. Once an interrupted removal's version has left `versions`, repeating it gives `no such version`, and a prune clears the rest.
- A prune or a removal gives the same answer from any folder. One that's run from a folder inside the store, or from one that has no path, starts itself again in the store's own folder. Its errors then name the store by its full path, with no links, and it loses any ambient capabilities. From a folder whose path is over 4,096 bytes, the store needs an absolute path, and standard error gets a line that starts with `Limits:`.
- A dry run prints nothing until it has finished, so a version may have gone by the time that its line is read. A real prune's errors wait for its next removal, or its end.
- A leftover that a prune may not look into is cleared if it can be, as freeing 0 bytes. A dry run takes it that it can.
- A prune goes by the sizes that it found at its start, and measures again if a version that has to go has changed since. One that was deleted by hand meanwhile is reported as kept, with an error.
- A version that can't be read doesn't count toward the size limit. So after an error, the space that's reported as kept may be too low, but never too high.
- A prune that can't look into another user's process names it if it has the pid that took the lock, though it may have passed the lock on, or be a stranger that got the pid later.
- If a pin's holder can't be seen, as when another user's reader has left a job running, the version's list ends with `pinned by a process that can't be seen from here`. So does that of any version that was found pinned, if nobody is named. A prune by root sees more. A pin may go unmentioned if the prune is in a container and can't see its holder, or rarely if many locks are coming and going, but it still holds.
