# Notes

## Open questions about the spec
- **What does "thin by age" keep?** It's read as a cutoff, counted from when a version was published. There's no schedule such as "one a day after a week".
- **What are "space" and "bytes"?** They're read as disk blocks, as `du` counts them, and not as the lengths of files.
- **What if the current and pinned versions alone are over the size limit?** Every other version is removed, and the prune says that the limit wasn't met.

## Rules that must always hold
1. A reader sees one complete version for its whole run, even if it starts during a prune or a publish.
2. The current version is never removed, and nor is one that a reader has pinned.
3. The bytes reported as freed count a file only when its last link is gone, and only once.
4. A version is removed only if it's too old, or the versions together are too large.
5. After a kill, a power cut or a failing disk, every version that's still listed is complete, and one of them is current.
6. The output names every version that went or stayed, and who is keeping each one that's pinned.

## Other rules
- A reader's command inherits a copy of the lock, usually as descriptor 20. It gets none if descriptor 3, or one in an unbroken run from 3, is open on a device or a folder. Then the pin lasts only as long as `pinprune read` does.
- `read` passes SIGTERM, SIGHUP, SIGUSR1, SIGUSR2 and SIGALRM on to its command. It passes on SIGINT and SIGQUIT unless it's on a terminal, which sends them to the command itself.
