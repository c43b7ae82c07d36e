# pinprune

Publishes successive versions of a data folder on Linux, lets long-running readers pin the one that they use, and prunes the rest by age and total space. An older version can be read, held, made current again or removed.

Build it with `stet release -o out/pinprune`, and put `out` on your PATH. Then:

    mkdir rates && echo 'EUR 1.09' > rates/today
    pinprune publish store rates
    pinprune read store sh -c 'cat "$PINPRUNE_DATA/today"'
    pinprune prune store --max-age 7d --max-size 20G

## Commands
**`publish STORE SOURCE [--allow-empty]`** copies a folder in, and makes it current in one step. It creates the store if that's missing or empty. A file with the same path, bytes, mode, group and ACL as in the current version is hard linked, and takes no more space. If the current version's can't be opened or read, the file is copied instead. The publish fails if it sees the source change meanwhile, or finds a pipe, a device or a link that may lead out of it. Without `--allow-empty`, it also refuses a source that holds nothing but folders, such as a disk that isn't mounted.

Every published file and folder keeps its source's group and access ACL. It belongs to the publisher, and nobody else may write it. If the publisher can't give it that group, the publish fails and names it, but only if it has an ACL, or the group's read and execute rights differ from everyone else's. So one with mode 664 or 775 is published anyway, and is still shared.

**`read [--version VERSION | --at TIME] STORE PROGRAM [ARGUMENT...]`** runs a command with the current version pinned by a shared `flock`. `$PINPRUNE_DATA` is that version's folder, and `$PINPRUNE_VERSION` its name. Read from there, since `STORE/current` moves on. The pin lasts until the command ends, however it ends, or longer if something that it left running has inherited the lock and kept it open. If `read` is killed, the command dies with it, or else keeps its version until it ends, as one under `sudo` does. For that, each reader has a second process, `pinprune-keeper`, with a copy of the lock. A reader needs no right to write in the store, and doesn't wait for a publish or a prune.

One Ctrl-C or Ctrl-\ reaches the command once, however its streams are redirected.

With `--version`, it pins that version instead. A VERSION, here and below, is a full name, its number, `current` or a hold's label, and one that the store doesn't have fails with `no such version`. With `--at 2027-01-06T06:05:00Z` or `--at 2027-01-06T07:05:00+01:00`, it pins the version that was current then. Of all that have ever been current, that's the highest-numbered one whose name's time is at or before TIME. If that one has been pruned, it fails with `no longer kept`. A TIME in the future, or before the first version, gives `no such version`.

**`list STORE`** prints each version's name, oldest first, then `current` if it is, and then its labels. Like a reader, it doesn't write or wait.

**`hold STORE VERSION LABEL`** keeps a version, with no process running, until **`release STORE LABEL`**. A label has 1 to 64 ASCII letters, digits, dots, hyphens or underscores, starts with a letter, and isn't `current`. A version may have several labels, and repeating a hold succeeds, but a label that's on another version fails with `already holds`.

**`rollback STORE VERSION`** adds a new current version, with the next number and the present time. It has that version's contents, owners and permissions, but not its labels. The files are shared, so only folders take more space.

**`remove STORE VERSION`** removes just that version, whatever its age or size, and the other commands then treat it as a pruned one. Exit 0 means that nothing of it is left.

    removed 000039-20270106T030000Z: by request, freeing 1056768 bytes (1.0 MiB)

It refuses the current version, a pinned one or a held one, and names the labels and readers on standard error. So roll back, release it or let its readers finish first. It also refuses if it can't read the holds or the history. If the version has left the list but its files can't all be deleted, it reports 0 bytes and exits with 1, and each later prune tries to clear them.

**`prune STORE [--max-age AGE] [--max-size SIZE] [--dry-run]`** removes the versions that are too old, and then the oldest until the rest fit. It never removes the current version, a pinned one or a held one, and removes nothing if it can't read the holds. With no limits, it lists them all.

    removed 000039-20270106T030000Z: too old, freeing 1056768 bytes (1.0 MiB)
    kept 000007-20261231T230000Z: held
      held as year-end
    kept 000040-20270106T040000Z: pinned
      pinned by pid 4121 (ann): pinprune read store ./monthly-report
    kept 000041-20270106T050000Z: within the limits
    kept 000042-20270106T060000Z: current
    freed 1056768 bytes (1.0 MiB), and the kept versions take up 55603200 bytes (53.0 MiB)

If a pin's holder can't be seen, as when another user's reader has left a job running, the version's list ends with `pinned by a process that can't be seen from here`. A prune by root sees more.

A prune or a removal gives the same answer from any folder, even one in a version that goes.

Sizes are disk space as `du` counts it, with each file counted once, and `K`, `M` and `G` are powers of 1,024. A file is counted as freed only when its last link goes, including links from outside the store.

| Exit code | Meaning |
|-|-|
| 1 | A command other than `read` failed. A prune still does what it can with the other versions |
| 2 | The command line is wrong |
| 3 | The current, pinned and held versions alone are over `--max-size` |
| 125, 126, 127 | `read` couldn't pin a version, run the program or find it. Otherwise it exits as its command did |

Keep the store on a local disk, since a lock on a folder doesn't reach other machines. Run the commands that change it as one user, though root may prune, remove, hold, release and roll back too. They take turns, and a prune clears whatever an interrupted one left.

## Limits
- `--max-age` is a cutoff, counted from when a version was published. Bytes are disk blocks, and not the lengths of files.
- If the current, pinned and held versions alone are over the size limit, all the others go, and the prune exits with 3.
- A store from before `--at` has no history. Its listed versions count as having been current, and a time at which one that was already pruned may have been current gives `no longer kept`.
- The versions that such a store has lost are taken to be in order, unless the two around them aren't. If it lists 3, 4 and 7, a time from 3's until 4's gives 3, even if the clock was set back that far for 5 or 6.
- A release of pinprune from before `hold` doesn't know about holds, so don't prune with one.
- The history grows by 26 bytes a version for good, and each publish rewrites it. Ten years of hourly versions add about 60 ms.
- A reader's run is its command alone. A job that it leaves running keeps the version only while it has a copy of the lock.
- A command can lose its version if both `read` and its `pinprune-keeper` get SIGKILL, as from `pkill -9 -f pinprune`. That takes one that outlives `read` and has no copy of the lock. Killing the reader's process group spares the keeper.
- At a terminal, `read` can't tell a key from a SIGINT or SIGQUIT that's sent to it alone, so it may not pass those on. Send SIGTERM instead.
- A half-written source that's standing still can't be told from a finished one.
- Permissions that a copy can't enforce are refused, and the publish names the file or folder. One kind keeps out an owner who isn't the publisher, though others may read, as mode 044 does. The other is an ACL whose mask allows only writing while everyone else may read or execute.
- Holes are filled, and hard links within a source are copied, so a version can take far more space than its source.
- Everyone who can read the store is trusted not to hold it up. Any of them can pin a version for good, or make new readers wait.
- The program needs /proc.
- A real prune prints each removal, and each leftover that it clears, as it happens. While those lines fill a pipe that nobody reads, the other commands that change the store wait, so don't pipe a real prune into one of them. Its other lines, and all of a dry run's, hold up nothing.
- A reader who is the publisher or root can damage a version, and nothing notices. A write to a file changes every version that shares it.
- `--at` goes by whole seconds, so a report's start time can give a version that was published later in that second.
- A file that's written through `mmap` during a publish can be published torn.
- A publish or a rollback that exits with 1 may still have happened, so check with `list`.
- If a version that was never current is removed, its number can be given out again.
- A SIGTERM to a reader's whole process group, as from `kill %1`, reaches the command twice.
- A script needs a `#!` line, or `read` exits with 126. It also does if it inherits 64 descriptors in a row from number 3.
- If many versions have a folder that a prune can't open, the prune can take minutes, and repeats its error many times without naming the version.
- A prune may say `cleared`, with 0 bytes, of a leftover that it couldn't delete. It does then print an error and exit with 1.
- A run whose output can't be written may exit with 101, though its work was done.

## What's proved
The proofs are about the calls that one run makes, and their order. They take for granted what Linux does with those calls, and that nobody moves the store while it's in use.

A version goes in two steps: it's *moved out* of the list, into the store's private work folder, and then deleted there. Several rules below rely on each step telling the truth, so that a failed move leaves the version in place, and a successful deletion leaves no files. That is only tested. So are the exit codes, and passing on what the command line asks for, such as the limits and `--dry-run`.

- **A reader's pin.** A command starts only under a shared lock on the version that was found to be current, or found for `--version` or `--at`. That version was still in place after the lock was won, and `$PINPRUNE_DATA` is its path. `read` holds the lock until it has seen the command end. A keeper is started with that lock before the command is, and `read` doesn't dismiss it until the command has ended. The command's own copy of the lock is only tested, and so is all that happens once `read` is killed.
- **Asking for a version.** A VERSION only gives the version with that name or number, or the one that `current` or that label led to. That a version which is there is always found is only tested.
- **Asking for a time.** Given a history that's in order, a time only gives its highest-numbered version at or before that time. It never gives one that's followed by a marked gap, where versions were lost. Updating the history keeps it in order and drops no version. If the store has a history and a current version, an update adds none above the current one. A history is saved before a new version is listed. That the history has every version that has been current, that its gaps are marked and stay marked, and that one which is out of order is refused, are only tested.
- **Holds.** A prune reads the holds during its turn, before it deletes anything, and never moves out a version that's among them. A hold succeeds only once its link has been made or found, and its folder synced. A release removes only its own label's link. That reading the holds finds every link is only tested.
- **What may be removed.** A version is moved out only after the current one was read and found to be another, and an exclusive lock was won on its folder. That lock is held until the move is over. Publishers and pruners hold an exclusive lock on the work folder, so they take turns.
- **Removing by request.** `remove` moves out only the version that was found for VERSION, and only if that isn't current, pinned or among the holds that it read during its turn. It syncs `current` first, deletes only what it moved out, and writes nothing but the history. A refusal moves nothing out. The bytes are worked out as a prune's are. If counting or deleting fails, they're 0, and the failure is recorded. That an unused version does go, and what's printed, are only tested.
- **The policy.** It picks a version for its age only if it's past the age limit. It picks one for size only when none is too old and the total is over the size limit, and then it picks the oldest candidate. It doesn't stop while a candidate breaks a limit. A prune moves out only the version that the policy has just picked, and asks until it picks none. That the policy is given the right size and candidates, and that an unused version which it picks does go, are only tested.
- **The bytes freed.** A line reports bytes only after the deletion of what it names has succeeded. They're worked out from the links that were found there, and a file counts once, if all of its links are among them. That holds if no file changes while its links are found. A link that's made or removed elsewhere just then can put a line out by that file's size. A line falls back to 0 only in a prune where a walk or a deletion has failed. The total is the sum of the lines. Finding the links, and the amounts on a dry run's lines, are only tested.
- **The space in use.** Given a list of links, each file counts once. Keeping that list in step with the versions that are left, even if one changes during the prune, is only tested.
- **The report.** A prune that runs to its end reports each version that it listed as removed or kept. Outside a dry run, it says removed only of one that it has moved out, and never says kept of such a one. The reasons, and the wording of the lines, are only tested. This doesn't cover what an earlier run left: that may be reported as `cleared`, with 0 bytes, though it couldn't be deleted.
- **Printing.** During its turn, a dry run prints none of its report or its errors. A real prune prints then only when it has removed or cleared something, and never a line on what it kept. That the turn is over before the rest is printed, and that the other commands print only after theirs, are only tested, with their output left unread.
- **The order of writes.** In a publish or a rollback, a version is listed only after its copy has finished and been synced, and becomes current only after that. A prune syncs `current` before it removes anything, and syncs a move before it deletes the files.
- **Who may read a copy.** By a model of Linux's checks, the permissions that are worked out for a copy let nobody but the publisher write it, or read it or enter it if the source's didn't. Everyone who could read the source can read the copy, except perhaps its old owner. A copy that can't have its source's group is refused for that exactly when the group matters. The check for sharing an older file passes only if that file is as private as the source, and has the same ACL. Making that check for every shared file, reading permissions from the disk, setting them on every file and folder, and finding which groups can be given are only tested.
- **An empty source.** Without `--allow-empty`, nothing is copied unless the source's listing has more than folders. That no store is created, and that a source with files is accepted, are only tested.
- **What's left alone.** A prune deletes files only in the store's work folder, and replaces only the history. A dry run moves, deletes and saves nothing. Apart from filling its draft, a publish or a rollback removes only drafts, and replaces only `current` and the history.

## What's only tested
- That these steps together give a reader one whole version. Simulations run a publish and a prune at each of a reader's file operations, a reader at each of a prune's, and a prune at each of a publish's. A reader who asks for a version or a time, a listing, a hold and a rollback are each run against a prune in the same way. test/crowd.py runs all the real commands together, and kills some.
- That a command keeps its version until it ends, and no longer, if `read` is killed alone, with its process group, or at any of its system calls. A command that clears its parent-death signal stands in for one that changes user.
- That the store survives a kill, a power cut or a failing disk during a publish, a prune, a removal, a hold, a release or a rollback, in simulation. Each file call of a prune is also failed in turn, to check that no more goes than has to, and that the report stays true.
- That a removal leaves the other versions whole and the history right, with each of its file calls failed in turn, and with a reader, a hold, a rollback or another removal started at each one. Its bytes are compared with `du` on a real disk.
- What a prune and its dry run remove and report, against a simple model, and against `du` on a real disk.
- That a prune or a removal gives the same answer from each of a store's folders, and from one that has been deleted.
- Which version a time gives, against a list of all that have been current, with unfinished publishes, rollbacks, prunes, removals and a clock that's set back.
- That a rollback has its version's files, owners and permissions, and that what root leaves in another user's store doesn't get in that user's way.
- What a publish keeps, shares and refuses on a real disk, for random owners, groups, modes and ACLs. Those scripts need root, and stand in for another user by giving up one of root's powers.
- That a publish copies a file whose old copy is closed to it, isn't a file, or fails at any system call, and still fails if it can't read its source.
- That a publish notices a change to its source, with each kind of edit made at each of its file operations.
- That a key's signal reaches a command once, for each mix of redirected streams, and even if the command has a process group of its own.
- Copying, passing on signals and descriptors, and naming readers from /proc. A pin may go unmentioned if the prune is in a container and can't see its holder, or rarely if many locks are coming and going, but it still holds. A prune inside a container has only been simulated.

The store's layout is described in src/store.stet, and NOTES.md has the finer rules.
