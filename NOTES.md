# Notes

## Open questions about the spec
- **Should SIGUSR1 still take a sample at once?** The ticket about bursts lets only the last sample come
  sooner than half an interval. A report so far has always had a last sample of its own, which makes it
  cover the time up to the signal, and today it still does.
- **Should a writer that's watched by `--name` still be followed once it takes a name that isn't given?**
  Rule 17 says that a rename changes no starvation, and rule 6 that only given processes are named.
  Today rule 6 wins, so its wait is counted only up to the rename.
- **Is it right to leave out the start of a wait for a new file that's renamed before it's found?** That
  looks just like a new file with an outside file's inode. Today rule 16 wins over rules 3 and 17, which
  costs about 50 ms among 120,000 files.

## Rules that must always hold
1. Two shared locks never conflict.
2. Byte ranges that don't overlap never conflict.
3. Every bit of a waiter's sampled delay is charged to a blocker or marked unexplained, exactly once,
   however long its file takes to find.
4. A process is charged only for a lock that it held and that was in the waiter's way.
5. A lock with no identifiable owner is never blamed on a guess.
6. The report names only the given processes, and only files in the given folders. A file that has
   left them is never shown as still there.
7. The profiler only looks. It takes no lock and changes no file.
8. A report that can't be written changes no total.
9. A holder is named only if it's confirmed, in that sample, to hold every byte that it's charged for.
10. Every microsecond of sampled delay is in exactly one period and exactly one stall.
11. What a name is charged over all the periods is exactly its total for the watch, and likewise for
    unexplained delay.
12. The choice of `--period` changes no other section, and a report so far splits no stall.
13. Memory doesn't grow with the number of finished stalls.
14. `--parents` changes no figure, and adds, splits or reorders no row.
15. A parent is never charged for a lock that only its child holds. The one exception is a process that
    keeps one of several equal shared flocks and passes the others on, which may be charged for them all.
16. A file that's made in the folders is never charged for a wait on an earlier file that was outside
    them.
17. Renaming a file, a folder or a writer, within the folders, never changes whether that writer was
    starved, or for how long.

## Other rules
- A lock conflicts as it does in Linux: flocks meet only flocks, POSIX and OFD locks meet each other,
  and a process never waits for its own POSIX lock.
- Every holder has to be confirmed: even a POSIX lock has to be found on its process's open files.
  One lock of the same kind and mode, on that file, that covers all the sampled bytes will do. The range
  that's charged is the sampled one.
- If a holder that may be one of the given processes can't be confirmed for lack of permission, and is
  in a counted waiter's way, standard error says so once, and so does every report from then on. A
  holder that's exiting, has exited or is seen to have let go causes no warning.
- A blocker that isn't one of the given processes keeps its share, which is marked unexplained.
  It's never named, and nor is its range once it's known not to be given.
- An open file description (OFD) lock has no identifiable owner: its range is charged, and no process
  is. A waiter that can't be identified is kept, since it may be one of the given processes.
- Each blocking process gets an equal part of a delay, which is divided equally among its conflicting
  ranges. A lock with no identifiable owner counts as a blocker of its own.
- A holder is named under the name that it had at the time, and a reused pid is a new process. A
  `--pid` means the process that has it at the start, and there has to be one. A thread's id is
  refused.
- A `--name` is compared by its first 15 bytes, which is all that the kernel keeps.
- Each pause is random, from half the interval to one and a half, and one last sample is taken at the
  end. Only that one, and one for a report so far, can come sooner. The interval is at least 1ms.
- If more than two intervals and a second pass between samples, the late one stands for one interval.
  The rest is reported as unobserved, as is the time of a sample that fails, and it ends any stall.
- A sample is slow if it takes longer than both the interval and 100ms, or if a search overruns the
  pause before it by that much. Its time still counts.
- The folders are searched in the pauses. A sample is counted once its files have been found or ruled
  out, and a report waits for the samples before it.
- A search starts again, at most twice, if a folder is renamed or removed under it.
- The table can shift while it's read. Equal requests in one queue count separately. If they're in
  different queues, the table is read once more, and then they do too. But once two held locks on
  their file have looked the same, those in a later queue are taken for repeats. Equal held locks count
  once, unless they're shared and could have different owners: flocks, OFD locks, and POSIX locks with
  no pid.
- Paths are shown absolute, with links resolved. Links below a watched folder aren't followed, and a
  file with several names is shown under one of them in each sample. If a folder is given by a link
  that's later pointed elsewhere, the watch follows it.
- A file that's removed, replaced or moved out is counted in each sample that has one of its earlier
  requests, unless that one was over. Once no name in the folders leads to it, it's shown as if it had
  been renamed to `(gone) ` and its last path.
- Such a request is over once it has been missing both for three samples running and for a second,
  from the first of those samples to the last. Samples that missed it before its file went count too.
  A sample that misses it adds nothing, and ends its stall.
- A file that's moved in during a wait is found by the next search, which is put off for at most 20
  times as long as the last one took, and never past the wait's end or a report. Its delay counts from
  the move. If it came in with its folder, it counts from the search before.
- A sample counts for a file that's found later only if the file or its folder was last changed more
  than 20 ms before the sample. If that's too close to call, the table is read again, and the sample
  counts if its request is still there. A wait that was already in the folders needs neither.
- A wait that's first seen after its file was removed or replaced is left out.
- A crowd is "changing" when a writer is blocked by readers alone, sample after sample, and is still
  waiting after all the readers that it first met have left. A reader has left only if it's missing
  from a sample, and readers needn't be seen to overlap.
- No removal, replacement or move out interrupts a wait behind a crowd. Each such wait goes
  under the name and path in its own latest sample, so one that ended before a rename keeps its old row.
- Readers with no pid, such as OFD readers, count as one reader in a crowd. Readers that aren't watched
  count, unnamed.
- After a report that couldn't be written, the next begins with a line break. Reports for a full pipe
  wait for its reader while the watch goes on, and the last one waits for as long as that takes.
- Times are added up in microseconds, and rounded to milliseconds only to be shown.
- When a sample crosses a period's end, its delay, its unexplained part and each name's charge are each
  divided on their own, so that equal charges stay equal. An odd microsecond goes to the later period.
- A name that was charged nothing is never a worst holder.
- A waiter that changes its name keeps its stall, which shows the name in its latest sample. A reused
  pid begins a new one.
- Stalls that tie in length, start and pid are in the order of the lock table when they began.
- A stall has its `+` if it reaches the end of the time that the report covers, even in the last report.
  It has none if that time ends unobserved.
- A parent that isn't one of the given processes has `-` for both PPID and PARENT. So does one that
  started after its child, since that's another process, which has reused the parent's pid.
- A row whose parent couldn't be shown in its first sample keeps its `-`. A holder that changes its
  name has a new row, with the parent as of that row's first sample.
