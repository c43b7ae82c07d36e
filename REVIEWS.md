# Reviews

## 2027-01-06, at 6ebae34
Four bugs, all seen in the built program. The review couldn't change user, so `as_user` stands in for an ordinary one, and uid 1 for anyone else. Each input starts as root, in an empty folder, with:

    as_user() { setpriv --bounding-set -dac_override,-dac_read_search,-fowner,-chown pinprune "$@"; }
    S=$PWD/store; mkdir -p src/maps; echo hills > src/maps/north
    for i in 1 2 3; do echo $i > src/rates; pinprune publish $S src; done

### 1. A prune run from inside a version removes a newer one in its place, and `remove` refuses it

    cd $S/versions/000001-*
    pinprune prune $S --max-size 28K --dry-run    # on ext4, 28K fits two of the three
    pinprune prune $S --max-size 28K
    pinprune remove $S 1

**Right:** 1 goes and 2 stays, as the dry run says. Version 1 is the oldest, and isn't current, pinned or held. Looking around in a bad version and then removing it is an ordinary thing to do.

**Seen:** the prune deletes 2, which the dry run said it would keep, keeps 1 because "an error got in the way", and exits with 1. The removal exits with 1 too. Both print `Limits: denied a write to "…", because it contains the working folder` and `access is denied`. After `cd $S/current` and a rollback, removing the bad version fails in the same way. From any other folder, it works.

### 2. A command can outlive a killed `read`, and lose its version while it's running

    pinprune read $S setpriv --pdeathsig clear python3 -c 'import os, time
    os.closerange(3, 100); time.sleep(3); print(os.path.exists(os.environ["PINPRUNE_DATA"]))' &
    sleep 1; kill -9 $!; pinprune publish $S src; pinprune prune $S --max-age 0s; sleep 3

This command closes the descriptors that it doesn't know, and has no parent-death signal. It stands in for `pinprune read STORE sudo -u reports …`, which wasn't tried: sudo closes descriptors, and Linux clears that signal for a set-user-ID program.

**Right:** the command dies, or it prints `True`. NOTES.md says "If `read` is killed, so is its command", README.md says "The pin lasts until the command ends, however it ends", and SPEC.md gives a reader one complete version for its whole run. This is the command itself, and not a job that it left running.

**Seen:** the prune removes 3, and the command runs on and prints `False`.

### 3. A folder that a prune can't open, in each version, turns 2 seconds into 2 minutes

    for i in $(seq 300); do echo x > src/$i; done
    for i in $(seq 717); do pinprune publish $S src; done    # a month of hourly versions
    for v in $S/versions/*; do mkdir -m 700 $v/tmp; touch $v/tmp/x; chown 1 $v/tmp; done
    time as_user prune $S --max-age 0s 2> errors; wc -l errors

An hourly report that runs as root, and leaves a `mktemp -d` in its version, would make such a store.

**Right:** exit 1 after a few seconds, with an error or two for each version. A store of that size without those folders took 2 s.

**Seen:** about 2 minutes, in which no publish can have its turn, and about 260,000 copies of `pinprune: "tmp": access is denied`. None says which version it's about.

### 4. A prune says `cleared` of a leftover that's still there

    v=$(echo $S/versions/000001-*); mkdir $v/cache; echo x > $v/cache/x; chown -R 1 $v/cache
    as_user remove $S 1; as_user prune $S; ls $S/.pinprune

A Python report that runs as root, and imports a module from its version, leaves such a folder as `__pycache__`.

**Right:** the prune says that the leftover has stayed, or at least doesn't say that it went. SPEC.md: "The output names what went, what stayed".

**Seen:** this prune and each later one print `cleared .pinprune/000001-…: left by an earlier run, freeing 0 bytes`, and the folder stays. They do also print `access is denied` on standard error, and exit with 1.

### Gaps for the owner to decide on
README.md or NOTES.md allows each of these, or doesn't rule it out. Each was tried, and could hurt a user.
- **A reader can damage a version.** Run as the publisher, `gzip "$PINPRUNE_DATA/rates"` replaces that file for all of the version's readers. Run as root, a write to a file changes every version that shares it. Nothing notices.
- **A background job may have no pin.** One started by Python's `subprocess.Popen`, or by a shell under `read … 3</dev/null`, lost its version to `remove` once the command had ended.
- **A private folder above the source doesn't count.** Files with mode 644 below a folder with mode 700 were published for all to read, in a store that the publish made with mode 755.
- **A publish or a rollback that exits with 1 may have happened.** With a disk error in its last steps, the new version stays listed, or is even current, and the message doesn't say so.
- **A removed number can come back.** If a killed publish leaves a version 4 that was never current, and it's removed, the next publish is 4 too. A later repeat of `remove STORE 4` would then name a good version.
- **What can't be deleted stays outside the size limit.** The leftover in bug 4 needs root. One with a folder that its own owner has made read-only needs a `chmod` by hand. A dry run of bug 4 says `would clear`, and exits with 0.
- **A damaged history stops every publish** until someone deletes it, and the message doesn't say to. Readers go on getting the old data.
- **A source can be much smaller than its version.** A sparse one of 16 KiB took 200 MiB. One with a file that has been cut to nothing is published as usual.
- **Any reader can stall the others,** with `flock STORE/current/ COMMAND`. They wait without a word.
- **A store that's published into another isn't pinned there.** `read outer/current …` didn't keep `remove outer 1` from taking its files.

### What else was tried, with no bug found
- About 5,000 runs of `remove`, `prune`, `rollback`, `publish` and `hold`, with each file system call failed or killed in turn, some in a store with no history. Every listed version stayed whole, `--at` never gave a wrong one, a removal that exited with 0 left nothing, and the next publish and prune succeeded.
- A minute of all the commands at once, about 21,000 runs. No reader saw a partial version, and no held one went.
- Odd file names, times and links, and trees up to 1,100 folders deep, through a publish, a rollback, a removal and a prune. The bytes freed matched `du`.
- Odd versions, ages, sizes and times; 200 mixes of inherited descriptors; a link in place of each part of the store; links repointed during the wait for a turn; a store published into itself; `list` piped into `remove`; and output to a full disk.
- With 87,600 versions, a removal took 0.7 s, `--at` 0.5 s, and a dry run that would remove nearly all of them 26 s.

Real power cuts, a store on a disk that's really full, containers and a second user weren't tried.

### What's called proved
In a scratch copy, `stet prove` still passed with all of these slips at once. README.md now says that these parts aren't proved. They're gaps in the claims, and not bugs in the program.
- `Writer.delete` ignores a failed deletion, so that bytes are reported for files that are still there.
- `Writer.retire` syncs as it moves, so that it can fail after the version has gone.
- `History.add` marks the wrong versions as following lost ones, and `up_to_date` drops all such marks.
- `saved_history` accepts a history that isn't intact.
- `add_file` shares a file that `can_share` has refused.
- `main` takes `--dry-run` for a real prune.
