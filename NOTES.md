# Notes

## Open questions about the spec
- **Is "never blamed on a guess" worth losing the names of very brief holders?** Today even a POSIX
  lock has to be found on its process's open files, at the cost that README.md gives. Trusting its pid
  would name them all. But it would blame an innocent process in one rare case: the taker shared its
  open files with another process (`CLONE_FILES`) and exited, and its pid has been reused.
- **What if the blocker isn't one of the given processes?** The spec keeps only their entries, but
  dropping an outsider's lock would put its share on the watched holders. So an outsider keeps its
  share, which is marked unexplained, and neither it nor its range is named.
- **Who owns an open file description (OFD) lock?** The kernel's table gives no pid for one, and
  several processes can share it. Its owner counts as unidentifiable: the range is charged, and no
  process is. A waiter that can't be identified is kept, since it may be one of the given processes.
- **How is a delay divided?** The spec doesn't say. Each blocking process gets an equal part, which
  is then divided equally among its conflicting ranges. A lock with no identifiable owner counts as
  a blocker of its own.
- **When is a crowd of readers "changing"?** When a writer is blocked by readers alone, sample after
  sample, and is still waiting after all the readers that it first met have let go.
- **Should a reader who lets go between two samples count as having left?** Today it has to be missing
  from a sample, so a crowd that lets go only briefly can be missed (README.md has a case). The table
  also shows which lock a writer is queued behind, and that changed all the time in that case. It
  isn't used, because a writer that gives up and asks again can move too, and one slow reader would
  then be reported as a crowd.
- **Should a crowd count only if its readers are seen to overlap?** Today they needn't, so a writer
  who saves many times between samples can be listed wrongly (README.md has a case). Asking for an
  overlap would spare that case, but would miss readers who overlap only briefly.
- **Should OFD readers with different ranges count as different readers?** Today they're one, so their
  crowds are missed. Telling them apart could take one reader who moves along a file for a crowd.
- **Is a file that has been removed or replaced still in its folder?** Today only for a wait that was
  seen before then. Remembering its inode would catch later waits, but inodes are reused at once, so
  it would also bring in files from outside the folders.
- **Should the watch go on if a SIGUSR1 report can't be written?** Today it exits with 1, so a disk
  that's full just then loses the day's totals. It could warn, and try again at the end.

## Rules that must always hold
1. Two shared locks never conflict.
2. Byte ranges that don't overlap never conflict.
3. Every bit of a waiter's sampled delay is charged to a blocker or marked unexplained, exactly once.
4. A process is charged only for a lock that it held and that was in the waiter's way.
5. A lock with no identifiable owner is never blamed on a guess.
6. The report names only the given processes, and only files in the given folders.
7. The profiler only looks. It takes no lock and changes no file.

## Other rules
- A lock conflicts as it does in Linux: flocks meet only flocks, POSIX and OFD locks meet each other,
  and a process never waits for its own POSIX lock.
- A holder is named under the name that it had at the time, and a reused pid is a new process. A
  `--pid` means the process that has it at the start, and there has to be one. A thread's id is
  refused.
- A `--name` is compared by its first 15 bytes, which is all that the kernel keeps.
- Each pause is random, from half the interval to one and a half, and one last sample is taken at the
  end. The interval is at least 1ms.
- If more than two intervals and a second pass between samples, the late one stands for one interval.
  The rest is reported as unobserved, as is the time of a sample that fails, and it ends any stall.
- A sample is slow if it takes longer than both the interval and 100ms. Its time still counts.
- The table can shift while it's read. Equal requests in one queue count separately. If they're in
  different queues, the table is read once more, and then they do too. But once a lock on their file
  has been listed twice, those in a later queue are taken for repeats. Equal held locks count once,
  unless they're shared and could have different owners: flocks, OFD locks, and POSIX locks with no
  pid.
- Paths are shown absolute, with links resolved. Links below a watched folder aren't followed, and a
  file with several names is shown under one of them. If a folder is given by a link that's later
  pointed elsewhere, the watch follows it.
- A file that's removed, replaced or moved out keeps its path for as long as some request for it lasts
  from each sample to the next. One that's moved in during a wait is found by the next search, which
  is put off for at most 20 times as long as the last one took.
- Readers with no pid count as one reader in a crowd. Readers that aren't watched count, unnamed.
- Times are added up in microseconds, and rounded to milliseconds only to be shown.
