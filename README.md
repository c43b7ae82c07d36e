# pinprune

pinprune is for a data folder that one job keeps republishing while long reports read it. It saves each new edition as a numbered *version* in a folder called the *store*. A report *pins* the version that it starts with, and so sees the same complete files until it ends. A *prune* removes old versions by age or total size, and leaves the ones that are in use.

It runs on Linux, and needs /proc. Keep the store on a local disk, since its locks don't reach other machines.

## Try it
Build it with `stet release -o out/pinprune`, and put the `out` folder on your PATH. Then run this in an empty folder:

```sh
mkdir rates
echo 'EUR 1.09' > rates/today
pinprune publish store rates

# Start a slow report. It finds its version in $PINPRUNE_DATA.
pinprune read store sh -c 'sleep 5; cat "$PINPRUNE_DATA/today"' &
sleep 1

# Meanwhile, publish a new rate, and prune all that can go.
echo 'EUR 1.10' > rates/today
pinprune publish store rates
pinprune prune store --max-age 0s

# Let the report finish, and prune again.
wait
pinprune prune store --max-age 0s
```

The first prune keeps version 1 and names its reader, and the report prints the old rate. The second prune removes that version. Your times, sizes, pid and user will differ.

```
published 000001-20270107T060000Z
published 000002-20270107T060001Z
kept 000001-20270107T060000Z: pinned
  pinned by pid 4121 (ann): pinprune read store sh -c 'sleep 5; cat "$PINPRUNE_DATA/today"'
kept 000002-20270107T060001Z: current
freed 0 bytes, and the kept versions take up 16384 bytes (16.0 KiB)
EUR 1.09
removed 000001-20270107T060000Z: too old, freeing 8192 bytes (8.0 KiB)
kept 000002-20270107T060001Z: current
freed 8192 bytes (8.0 KiB), and the kept versions take up 8192 bytes (8.0 KiB)
```

In real use, follow each publish with something like `pinprune prune store --max-age 7d --max-size 20G`.

## Commands
A VERSION is a version's full name, its number, the word `current` or a hold's label.

**`publish STORE SOURCE [--allow-empty]`** copies a folder into the store, and makes it the current version in one step. Files that haven't changed are hard linked to the last version's, so they take no more space. The publish fails if it sees the source change meanwhile. It refuses a source that has no files, such as a disk that isn't mounted, unless you pass `--allow-empty`.

**`read [--version VERSION | --at TIME] STORE PROGRAM [ARGUMENT...]`** runs a command with a version pinned. That's the current one, unless you name another, or ask for the one that was current at a time such as `2027-01-06T06:05:00Z`. The command should read from `$PINPRUNE_DATA`, because `STORE/current` moves on. A reader needs no right to write in the store, and doesn't wait for a publish or a prune.

**`prune STORE [--max-age AGE] [--max-size SIZE] [--dry-run]`** removes the versions that were published more than AGE ago, and then the oldest until the rest fit in SIZE. It never removes one that's current, pinned or held. Sizes are disk space as `du` counts it, and `K`, `M` and `G` are powers of 1,024. With `--dry-run`, it only says what it would do.

**`list STORE`** prints the versions, oldest first, with their labels, and marks the current one.

**`hold STORE VERSION LABEL`** keeps a version with no process running, until you run **`release STORE LABEL`**.

**`rollback STORE VERSION`** adds a new current version that has an older one's contents.

**`remove STORE VERSION`** removes one version, whatever its age. It refuses one that's current, pinned or held, and says what's keeping it.

The commands that change the store take turns. Run them all as one user, though root may also prune, remove, hold, release and roll back.

| Exit code | Meaning |
|-|-|
| 1 | A command other than `read` failed. A prune still does what it can with the other versions. |
| 2 | The command line is wrong. |
| 3 | The versions in use are over `--max-size` by themselves. All the others have been pruned. |
| 125, 126, 127 | `read` couldn't pin a version, run the program or find it. Otherwise it exits as its command did. |

## Limits
Publishing has these limits:
- A half-written source that's standing still looks like a finished one.
- A file that's written through `mmap` during a publish can be published torn.
- A version can take far more space than its source, since holes are filled and hard links within the source are copied.
- A publish or a rollback that exits with 1 may still have happened, so check with `list`.
- If a version that was never current is removed, its number can be given out again.

Reading has these:
- Everyone who can read the store is trusted. Any of them can pin a version for good, or make new readers wait.
- A reader who is the publisher or root can damage a version, and nothing notices. A write to a file changes every version that shares it.
- A job that the command leaves running keeps the version only while it has an inherited copy of the lock.
- Each reader has a second process, `pinprune-keeper`, which holds the pin if `read` is killed. If both get SIGKILL, as from `pkill -9 -f pinprune`, a command that survives can lose its version.
- A SIGTERM to a reader's whole process group, as from `kill %1`, reaches the command twice.
- At a terminal, a SIGINT or SIGQUIT that's sent to `read` alone may not be passed on, so send SIGTERM.
- `--at` goes by whole seconds, so a report's start time can give a version that was published later in that second.
- A script needs a `#!` line, or `read` exits with 126.
- `read` also exits with 126, and runs nothing, if it inherits 64 extra descriptors in a row.

Pruning has these:
- A real prune prints each removal during its turn. If nobody reads those lines, other commands that change the store can be left waiting, so don't pipe it into one of them.
- If many versions have a folder that a prune can't open, the prune can take minutes, and repeats its error many times without naming the version.
- A prune may say `cleared`, with 0 bytes, of a leftover that it couldn't delete. It does then print an error and exit with 1.
- A release of pinprune from before `hold` doesn't know about holds, so don't prune with one.

## What's proved
`stet prove` checks these rules for every input. They're about the calls that one run makes, and their order. They take for granted what Linux does with those calls, and that nobody moves the store while it's in use.

A version is removed in two steps: it's moved out of the list, and then its files are deleted. The proofs rely on each step to say truly whether it worked, which is only tested.

- **A command only runs with its version pinned.** It starts under a shared lock on the version that was found for it, and `$PINPRUNE_DATA` is that version's path. `read` holds the lock, and doesn't dismiss its keeper, until the command has ended. What happens once `read` is killed is only tested.
- **A reader isn't given a version that it didn't ask for.** A VERSION only gives the version that it names. A time only gives the highest-numbered version at or before it in the store's history, and none if the history marks a gap there. That the history is complete, in order and rightly marked is only tested, and so is that a version which is there is always found.
- **A version that's in use isn't removed.** It's moved out only under an exclusive lock, after it was found not to be current, and not to be among the holds that were read in that turn. A hold succeeds only once it's synced to the disk, and a release removes only its own label. That every hold is found is only tested.
- **A prune removes only what its limits call for.** It picks the versions that are too old, and then the oldest while the total is too large, and doesn't stop while one that could go breaks a limit. That it's given the right total and candidates, and that an unused version which it picks does go, are only tested.
- **`remove` takes only the version that it was given,** and a refusal takes nothing. That an unused version does go is only tested.
- **Bytes are reported as freed only after they've been deleted.** A file counts once, and only if all of its links were in what went, so long as nobody changes it while they're counted. A prune's total is the sum of its lines. Finding the links, keeping the space in use up to date, and a dry run's amounts are only tested.
- **A prune that finishes names every version that it listed,** and never calls one kept that it has moved out. Outside a dry run, it calls one removed only if it has moved it out. The reasons and the wording are only tested.
- **A dry run moves, deletes and saves nothing,** and prints none of its report during its turn. A real prune prints then only when it has removed or cleared something.
- **Changes reach the disk in a safe order.** A new version is listed only once it's copied and synced, and becomes current only after that. `current` is synced before a version is moved out, and the move is synced before its files are deleted.
- **A copy is as private as its source.** By a model of Linux's checks, the permissions that are worked out for it let only the publisher write it, and let nobody else read it who couldn't before. Reading and setting those permissions on the disk, and checking them for every shared file, are only tested.
- **A source with no files isn't copied** without `--allow-empty`.

## What's only tested
`stet test --scripts` runs the program on a simulated machine, by the tests in src/scenes, and on the real one, by the scripts in test. Some scripts need root or strace, and are skipped without them. Besides what's named above, they check that:

- A reader gets one whole version, and held versions stay, when other commands start at each of a command's file operations, or all run at once.
- The store survives a kill, a power cut or a failing disk during each command that changes it. Those are simulated, apart from some of the kills.
- A prune removes and reports what a simple model says, its bytes agree with `du`, and its answer is the same from any folder.
- `--at` agrees with a list of all the versions that have been current.
- A publish notices a change to its source, and gets past a damaged copy in the last version.
- Published and rolled-back files have the right contents, owners and permissions, and what root leaves doesn't get in the way of the store's owner.
- A command keeps its version just as long as it runs, however `read` is killed, and gets its signals and descriptors.
- A prune names the readers of each pinned version.
- Unread output holds up no other command, apart from a real prune's removals.
- The options, such as the limits and `--dry-run`, reach the code that acts on them, and the exit codes are right.

The tests stand in for a second user by giving up some of root's powers, and only simulate a container.

NOTES.md has the finer rules, and src/store.stet describes the store's layout.
