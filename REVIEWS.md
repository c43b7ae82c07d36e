# Reviews
Bugs 1, 2, 5, 6 and 7 have been fixed since they were found. Bugs 3, 4 and 8, and the gaps, are still open.

## 2027-01-06, at 6ebae34
Four bugs, all seen in the built program. The review couldn't change user, so `as_user` stands in for an ordinary one, and uid 1 for anyone else. Each input starts as root, in an empty folder, with:

    as_user() { setpriv --bounding-set -dac_override,-dac_read_search,-fowner,-chown pinprune "$@"; }
    S=$PWD/store; mkdir -p src/maps; echo hills > src/maps/north
    for i in 1 2 3; do echo $i > src/rates; pinprune publish $S src; done

### 1. A prune run from inside a version removes a newer one in its place, and `remove` refuses it

    cd $S/versions/000001-*
    pinprune prune $S --max-size 28K --dry-run    # on ext4, 28K fits two of the three
    pinprune prune $S --max-size 28K
    pinprune remove $S 1

**Right:** 1 goes and 2 stays, as the dry run says. Version 1 is the oldest, and isn't current, pinned or held. Looking around in a bad version and then removing it is an ordinary thing to do.

**Seen:** the prune deletes 2, which the dry run said it would keep, keeps 1 because "an error got in the way", and exits with 1. The removal exits with 1 too. Both print `Limits: denied a write to "…", because it contains the working folder` and `access is denied`. After `cd $S/current` and a rollback, removing the bad version fails in the same way. From any other folder, it works.

### 2. A command can outlive a killed `read`, and lose its version while it's running

    pinprune read $S setpriv --pdeathsig clear python3 -c 'import os, time
    os.closerange(3, 100); time.sleep(3); print(os.path.exists(os.environ["PINPRUNE_DATA"]))' &
    sleep 1; kill -9 $!; pinprune publish $S src; pinprune prune $S --max-age 0s; sleep 3

This command closes the descriptors that it doesn't know, and has no parent-death signal. It stands in for `pinprune read STORE sudo -u reports …`, which wasn't tried: sudo closes descriptors, and Linux clears that signal for a set-user-ID program.

**Right:** the command dies, or it prints `True`. NOTES.md says "If `read` is killed, so is its command", README.md says "The pin lasts until the command ends, however it ends", and SPEC.md gives a reader one complete version for its whole run. This is the command itself, and not a job that it left running.

**Seen:** the prune removes 3, and the command runs on and prints `False`.

### 3. A folder that a prune can't open, in each version, turns 2 seconds into 2 minutes

    for i in $(seq 300); do echo x > src/$i; done
    for i in $(seq 717); do pinprune publish $S src; done    # a month of hourly versions
    for v in $S/versions/*; do mkdir -m 700 $v/tmp; touch $v/tmp/x; chown 1 $v/tmp; done
    time as_user prune $S --max-age 0s 2> errors; wc -l errors

An hourly report that runs as root, and leaves a `mktemp -d` in its version, would make such a store.

**Right:** exit 1 after a few seconds, with an error or two for each version. A store of that size without those folders took 2 s.

**Seen:** about 2 minutes, in which no publish can have its turn, and about 260,000 copies of `pinprune: "tmp": access is denied`. None says which version it's about.

### 4. A prune says `cleared` of a leftover that's still there

    v=$(echo $S/versions/000001-*); mkdir $v/cache; echo x > $v/cache/x; chown -R 1 $v/cache
    as_user remove $S 1; as_user prune $S; ls $S/.pinprune

A Python report that runs as root, and imports a module from its version, leaves such a folder as `__pycache__`.

**Right:** the prune says that the leftover has stayed, or at least doesn't say that it went. SPEC.md: "The output names what went, what stayed".

**Seen:** this prune and each later one print `cleared .pinprune/000001-…: left by an earlier run, freeing 0 bytes`, and the folder stays. They do also print `access is denied` on standard error, and exit with 1.

### Gaps for the owner to decide on
README.md or NOTES.md allows each of these, or doesn't rule it out. Each was tried, and could hurt a user.
- **A reader can damage a version.** Run as the publisher, `gzip "$PINPRUNE_DATA/rates"` replaces that file for all of the version's readers. Run as root, a write to a file changes every version that shares it. Nothing notices.
- **A background job may have no pin.** One started by Python's `subprocess.Popen`, or by a shell under `read … 3</dev/null`, lost its version to `remove` once the command had ended.
- **A private folder above the source doesn't count.** Files with mode 644 below a folder with mode 700 were published for all to read, in a store that the publish made with mode 755.
- **A publish or a rollback that exits with 1 may have happened.** With a disk error in its last steps, the new version stays listed, or is even current, and the message doesn't say so.
- **A removed number can come back.** If a killed publish leaves a version 4 that was never current, and it's removed, the next publish is 4 too. A later repeat of `remove STORE 4` would then name a good version.
- **What can't be deleted stays outside the size limit.** The leftover in bug 4 needs root. One with a folder that its own owner has made read-only needs a `chmod` by hand. A dry run of bug 4 says `would clear`, and exits with 0.
- **A damaged history stops every publish** until someone deletes it, and the message doesn't say to. Readers go on getting the old data.
- **A source can be much smaller than its version.** A sparse one of 16 KiB took 200 MiB. One with a file that has been cut to nothing is published as usual.
- **Any reader can stall the others,** with `flock STORE/current/ COMMAND`. They wait without a word.
- **A store that's published into another isn't pinned there.** `read outer/current …` didn't keep `remove outer 1` from taking its files.

### What else was tried, with no bug found
- About 5,000 runs of `remove`, `prune`, `rollback`, `publish` and `hold`, with each file system call failed or killed in turn, some in a store with no history. Every listed version stayed whole, `--at` never gave a wrong one, a removal that exited with 0 left nothing, and the next publish and prune succeeded.
- A minute of all the commands at once, about 21,000 runs. No reader saw a partial version, and no held one went.
- Odd file names, times and links, and trees up to 1,100 folders deep, through a publish, a rollback, a removal and a prune. The bytes freed matched `du`.
- Odd versions, ages, sizes and times; 200 mixes of inherited descriptors; a link in place of each part of the store; links repointed during the wait for a turn; a store published into itself; `list` piped into `remove`; and output to a full disk.
- With 87,600 versions, a removal took 0.7 s, `--at` 0.5 s, and a dry run that would remove nearly all of them 26 s.

Real power cuts, a store on a disk that's really full, containers and a second user weren't tried.

### What's called proved
In a scratch copy, `stet prove` still passed with all of these slips at once. README.md now says that these parts aren't proved. They're gaps in the claims, and not bugs in the program.
- `Writer.delete` ignores a failed deletion, so that bytes are reported for files that are still there.
- `Writer.retire` syncs as it moves, so that it can fail after the version has gone.
- `History.add` marks the wrong versions as following lost ones, and `up_to_date` drops all such marks.
- `saved_history` accepts a history that isn't intact.
- `add_file` shares a file that `can_share` has refused.
- `main` takes `--dry-run` for a real prune.

## 2027-01-06, again, at 9445a97
Four more bugs, all seen in the built program. The code hasn't changed, so the four above are still open. Each input starts with the same three lines as theirs, in bash.

### 5. A dry run that's piped into `hold` never ends, and stops every publish

    for i in $(seq 1500); do pinprune publish $S src; done > /dev/null    # two months of hourly versions
    timeout 30 sh -c 'pinprune prune store --max-age 0s --dry-run | while read _ _ name _; do
      case $name in 000001-*) pinprune hold store ${name%:} first; esac
    done' &
    sleep 3; timeout 20 pinprune publish $S src; echo $?; wait $!; echo $?

The script asks what a prune would take, and holds the version that it wants to save.

**Right:** the hold and the publish succeed within seconds, as they do without the first line. README.md has the commands that change the store take turns, and a dry run changes nothing.

**Seen:** the dry run, the hold and the publish all wait until `timeout` ends them, with 124. After 10 s the last two print `waiting for the lock on …`. So a script that has worked for weeks hangs once the report outgrows a pipe, and readers get no new data until someone kills it.

### 6. A file that can't be read in the current version stops every publish of a good source

    echo 100 > src/pay; chmod 600 src/pay; pinprune publish $S src
    chown -R 1 $S/current/    # as if that one publish had been run by sudo
    as_user publish $S src; as_user publish $S src

It needs no second user, if the current version's file is on a bad sector:

    strace -f -o trace -P $(realpath $S/current/maps/north) -e inject=preadv2:error=EIO pinprune publish $S src

**Right:** the file is copied from the source, which can all be read. Sharing only saves space, and NOTES.md says "A file that belongs to another publisher isn't shared". README.md does say to publish as one user, but with mode 644 the first input works.

**Seen:** exit 1, with `access is denied` or `the system reported an error` for the old version's file. That version stays current, so the next publish fails in the same way.

### 7. One Ctrl-C reaches a redirected command twice, and cuts short its cleanup

    cat > report.py <<'END'
    import time
    try: time.sleep(9)
    finally: time.sleep(0.1); open("saved", "w")
    END
    (sleep 1; printf '\3'; sleep 1) | script -qc 'pinprune read store python3 report.py < /dev/null > log 2>&1' /dev/null
    ls saved

`script` stands in for someone who types that command at a terminal, and presses Ctrl-C once.

**Right:** the report gets one SIGINT, and saves its work. NOTES.md says that `read` passes on SIGINT "unless it's on a terminal, which sends them to the command itself".

**Seen:** a second KeyboardInterrupt ends the `finally`, and nothing is saved. A like report saved in none of 20 runs, and in all 20 without `read`, or without the redirections.

### 8. `read` runs nothing if it inherits 64 descriptors in a row

    (for n in $(seq 3 66); do eval "exec $n< src/rates"; done; pinprune read $S true; echo $?)

A parent that leaves its files or sockets open in its children would start it so.

**Right:** the command runs, as it does with 63. NOTES.md lets a command go without its copy of the lock where there's no place for one, and gives no such limit.

**Seen:** exit 126, with `extra_fds and limits can each have at most 64 entries` and `can't run true: the path or the operation is invalid`.

### More gaps for the owner to decide on
The given rules allow each of these, or don't rule it out. Each was tried, and could hurt a user.
- **`--at` a report's start can give a version that the report didn't read.** One began at 16:34:06.066, and read 3. A publish half a second later was named for 16:34:06, so `--at` with that exact start gave 4, with no warning. Jobs that cron starts on the same hour could often meet this.
- **A file that's written through `mmap` can be published torn.** A writer kept the same counter at both ends of a 100 MiB file. The publish exited with 0, and its copy had 155 at the start and 165 at the end. Such writes needn't move a file's times. README.md's limit is only about a source that's standing still.
- **A SIGTERM to the whole process group reaches the command twice.** That's how a shell's `kill %1` sends it. A report that cleans up at SIGTERM lost its cleanup as in bug 7, in all of 20 runs, and in none without `read`.
- **If the source's top folder has mode 711, other users can't pin its version.** `read` exits with 125, though they can read the files by name, with no pin.
- **A script with no `#!` line isn't run.** `read` exits with 126 and says that it isn't a program. `env` and `flock` run it.
- **A version can't be rolled back to while one of its files has 65,000 links,** which is ext4's limit. The message is only `the path or the operation is invalid`. A publish copies such a file, and succeeds.

### What else was tried, with no bug found
- 2,000 random trees in a row, with rollbacks and removals, where the same names changed between files, folders and links. Some links looped or dangled, and some names were the store's own. Every version matched its source.
- What a command inherits, against running it directly: limits, ignored signals, variables, and the flags and offsets of ten kinds of descriptor. Beyond what NOTES.md gives, only an ignored SIGXFSZ was lost. Also 100,000 arguments, ones that aren't UTF-8 or look like options, an empty environment, one `read` inside another, and a reader that ran for over 11 minutes.
- Running from a deleted folder, one that can't be entered, the store and the source. A store in /dev/shm, one reached through /proc/PID/root, and one with a newline or a stray byte in its name. A source given as /dev/fd/7 is refused.
- A prune of 1,500 versions with its output on /dev/full did all its work. Stopped by a signal, it had named all but at most one of the versions that went.
- With 200,000 files, a publish took 10 s, a rollback 5 s and a removal 2 s. A change past the first 4 GiB of a file was noticed.
- With 100 versions pinned by background jobs, a prune named every job in 0.7 s. That became 35 s while unrelated processes had 50,000 descriptors open.

Real power cuts, a really full or failing disk, containers and a second user still weren't tried. What README.md calls proved wasn't checked again.
