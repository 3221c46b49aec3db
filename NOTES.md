# Notes

## Rules that must always hold
1. Two shared locks never conflict, and neither do byte ranges that don't overlap.
2. A sampled wait is counted if its own file is found in the folders, however long that takes. A file
   that's made there is never charged for a wait on an earlier file outside, as far as the disk's times
   can tell them apart. So delay is left out where a file that's renamed before it's found can't be told
   from a reused inode.
3. Every microsecond that's counted is charged to a blocker or marked unexplained, exactly once. It's in
   exactly one period and one stall, and the periods add up to each name's total and to the unexplained
   total.
4. Nobody is blamed on a guess. A process is charged only for a lock that was in the waiter's way, and
   that it's confirmed to hold: in that sample, one of its open files has a lock of the same kind and
   mode, on that file, with every sampled byte. So a parent isn't charged for a lock that only its child
   holds, unless it keeps one of several equal shared flocks and passes the others on.
5. The report names only the given processes, and only files in the given folders. A waiter that takes
   a name that isn't given stops being counted, unless its pid is given. A file that has left the
   folders is never shown as still there.
6. Apart from the delay that rules 2 and 5 leave out, renaming a file, a folder or a writer, within the
   folders, never changes whether that writer was starved, or for how long.
7. How the delay is reported never changes what's counted. `--period` changes only Delay by period, and
   `--parents` only adds its two columns. A report so far splits no stall, and one that can't be written
   changes no total.
8. The profiler only looks. It takes no lock and changes no file.
9. Memory doesn't grow with the number of finished stalls.

## Other rules
These are the ones that neither SPEC.md nor README.md gives.

### Sampling
- Each pause is random, from half the interval to one and a half. Only two kinds of sample can come
  sooner: SIGUSR1 takes one at once, and so does the end of the watch.
- A sample is slow if it takes longer than both the interval and 100ms, or if a search overruns the
  pause before it by that much. Its time still counts.
- The table can shift while it's read. Equal requests in one queue count separately. If they're in
  different queues, the table is read once more, and then they do too. But once two held locks on
  their file have looked the same, those in a later queue are taken for repeats. Equal held locks count
  once, unless they're shared and could have different owners: flocks, OFD locks, and POSIX locks with
  no pid.

### Processes
- A `--pid` means the process that has it at the start, and there has to be one. A thread's id is
  refused. A `--name` is compared by its first 15 bytes, which is all that the kernel keeps.
- A reused pid is a new process, with its own rows and stalls. So a "parent" that started after its
  child is shown as `-`.
- A holder is shown under the name that it had at the time. A new name gets a new row, with the parent
  as of that row's first sample. A row whose parent couldn't be shown then keeps its `-`.
- A blocker that isn't one of the given processes keeps its share, which is marked unexplained. Its
  range isn't shown, once it's known not to be given.
- A holder whose lock has grown by the time that it's confirmed is charged for the sampled range.
- When a delay is divided, each lock with no identifiable owner counts as a holder of its own.
- Root is asked for if a holder that may be one of the given processes is in a counted waiter's way, and
  can't be confirmed for lack of permission. Every report from then on has the warning. A holder that's
  exiting, has exited or is seen to have let go causes none.

### Files
- Paths are shown absolute, with links resolved. Links below a watched folder aren't followed. If a
  folder is given by a link that's later pointed elsewhere, the watch follows it.
- A sample counts for a file that's found later only if the file or its folder was last changed more
  than 20 ms before the sample. If that's too close to call, or the file was already listed, the table
  is read again, and the sample counts if its request is still there. A wait that was already in the
  folders needs neither, unless the file looks newer and the wait ended before a search found it.
- A file that's moved in during a wait is found by the next search, which is put off for at most 20
  times as long as the last one took, and never past the wait's end or a report. Its delay counts from
  the move.
- A search starts again, at most twice, if a folder is renamed or removed under it.
- The second after which a request for a `(gone)` file is over runs from the first sample that missed
  it. Samples that missed it before its file went count too. None of them adds any delay.

### The report
- The readers of a changing crowd needn't be seen to overlap. Those that aren't watched count, unnamed,
  and all those with no pid count as one.
- A wait behind a crowd that ended before a rename keeps its row under the old names.
- Stalls of one length are in order of their start, then of pid, with unidentified waiters last, and
  then in the order of the lock table when they began.
- Times are added up in microseconds, and rounded to milliseconds only to be shown.
- When a sample crosses a period's end, its delay, its unexplained part and each name's charge are each
  divided on their own, so that equal charges stay equal. An odd microsecond goes to the later period.
- After a report that couldn't be written, the next begins with a line break. Reports for a full pipe
  wait for its reader while the watch goes on, and the last one waits for as long as that takes.
