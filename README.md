# Who Hogs the Locks

`lockhogs` is a profiler for file locks on Linux. It samples the kernel's lock table over a working
day, works out which held ranges are in each waiter's way, and charges the waiting time to them. Its
report shows the hottest ranges, the costliest holders, and writers who were kept waiting by a
changing crowd of readers.

## Running it

Build it with `stet release -o out/lockhogs`. Run it as root, or as the user whose processes it
watches. Here it watches two commands that want one file:

    mkdir -p /tmp/news
    flock /tmp/news/front sleep 3 &
    flock /tmp/news/front sleep 3 &
    out/lockhogs --name flock --duration 2s /tmp/news

It watches the files in and below each folder that you name, including those made later.

| Option | Meaning |
|-|-|
| `-p`, `--pid PID` | Watch this process, but not its children. May be repeated. |
| `-n`, `--name NAME` | Watch every process with this name, as `ps -e` shows it. May be repeated. |
| `-d`, `--duration TIME` | How long to watch. The default is `8h`. |
| `-i`, `--interval TIME` | The average pause between samples. The default is `100ms`. |
| `--top N` | How many rows each ranking has. The default is 10. |

With no `--pid` or `--name`, it watches every process. Otherwise name both the processes that stall
and those that you suspect. Ctrl-C, SIGTERM or SIGHUP ends the watch early with its report, and
SIGUSR1 prints the report so far. If that one can't be written, it says so on standard error and goes
on. It exits with 0 after the last report, 1 if that couldn't be written, and 2 if it couldn't start.

## Reading the report

Delay is an estimate: a waiter that's seen in a sample is taken to have waited since the sample
before. Two waiters in one second make two seconds of delay. SHARE is a row's part of all the delay.

- **Sampled delay** says how much was charged to holders, and why the rest is unexplained.
- **Hottest ranges** lists the held ranges that were in the way. Both ends are included, and `flock`
  is a lock on the whole file.
- **Costliest holders** lists processes, each with the range that cost most, and then adds them up
  by name, which shows a job that starts many short processes.
- **Most delayed waiters** says who suffered.
- **Writers kept waiting by a changing crowd of readers** lists writers who were still waiting after
  all the readers that they first met had let go. READERS is the most that took part in one stall.
  This is a part of the delay above, and not more of it. One process's threads share a row if they
  want the same bytes, and so do unidentified writers. Each adds its own DELAY.

A warning at the top says if time went unobserved, a folder couldn't be searched, or samples were
slow. A wait for a new file makes the profiler list its folder again, which takes about 0.4 s for
100,000 files, and a wait that ends meanwhile loses that time.

## What it can't see

- The kernel names no owner for an OFD lock, and keeps a stale pid for a lock that was passed on,
  as by a shell's `flock 9`. Their ranges are charged, and the delay is marked unexplained.
- So is any lock that can't be confirmed on its process's open files, a moment after the sample.
  Another user's can't, unless you're root, and neither can one that's just been released. That was
  about half of the delay behind locks held for 1 ms, up to 8% at 10 ms and up to 3% at 100 ms.
  Confirming takes about 8 ms for each thousand files that the holders have open.
- It sees only this machine's table. In a container, that leaves out locks that are held outside,
  along with their waiters. Leases, and programs that poll for a lock, aren't counted.
- A writer who is found waiting in two samples running is taken to have waited in between. So one who
  asks again and again can be listed as starved: a loop whose longest wait was 15 ms was shown with
  a stall of 2 s.
- A crowd of OFD readers, or of one process's threads, is never seen to change.
- A crowd is seen to change only if each of its first readers is missing from some sample, so readers
  who let go briefly and come back can be missed. Two readers who each let go for 2 ms in every
  200 ms, at different moments, kept a writer out for all of 5 s, and about half of such runs listed
  no changing crowd. The delay is still charged to the readers. A shorter `--interval` helps: at
  `10ms`, three runs out of three listed it.
- When the reader that a writer is queued behind lets go, the writer leaves the table for a moment. A
  sample that's taken just then splits its stall in two.
- The kernel hands over the table about 70 entries at a time. If locks are released meanwhile, a
  longer table loses entries, and there's no warning. Steady waits came out 1% short with about 3,000
  locks being taken each second, and 7% short with three processes taking them flat out. A blocker
  that's missed leaves its part of that sample to the others. A waiter who is caught changing queues
  in two reads running counts twice in that sample.
- A wait that's first seen after its file was removed or replaced is left out. If a removed file's
  inode is reused outside the folders, and the very next sample has an equal request for it, that
  wait is shown under the removed file's path.
- Equal shared locks can't be told apart if they're flocks or have no pid. One that a shifting table
  lists twice gets two locks' parts of that sample. If a process took two equal flocks and passed one
  on, both are put down to it.
- The table doesn't tell apart files with one inode number in different btrfs subvolumes.

## What's proved

- **Conflicts.** Two shared locks never conflict, and neither do ranges with no byte in common, locks
  on different files, an flock and a range lock, or one process's POSIX locks. Every other pair does.
- **The table.** Dropping the entries that a shifting table lists twice never loses a lock or a
  request altogether, and never makes one up. If no two of a file's held locks look the same, each
  request for it counts exactly as often as it's listed. Reading each line, and how many of several
  equal entries are kept otherwise, are only tested.
- **A sample.** For each file whose path was found, it has every waiter exactly as often as the
  parsed table does, except those known not to be among the given processes. It has every lock in
  their way just as often, and no other. Finding the paths, and that they lie in the given folders,
  are only tested.
- **Owners.** A process is named only if it has the lock's pid and is one of the given processes. For
  a holder, that lock also has to be among those found on its open files. A process that passes
  those checks is always named, and a lock with no pid is always unidentified. Reading a process and
  its open files from /proc, doing so afresh for each sample, and comparing names are only tested.
- **Dividing a delay.** The parts add up to exactly the delay. Each holder in the way gets an equal
  part, shared equally among its locks, to within a microsecond for each lock. No other lock gets
  any, and an unidentified one is never charged to a process. If nothing is in the way, the delay is
  marked unexplained.
- **The totals.** Each sample adds its time once for each of its waiters. That's booked to the waiter
  itself, and each part to its own holder and range, or its own reason for being unexplained. The
  totals by cause and by waiter both add up to all the delay.
- **Time.** A sample stands for exactly the time since the one before, or for one interval if more
  than two intervals and a second have passed. One that fails adds no delay. The time that's counted
  and the time that's unobserved add up to the time watched. That the clock never runs backward is
  checked at run time.
- **Crowds.** A writer is listed as starved exactly when, in a run of samples with only readers in
  its way, none of those readers was in every sample. That's about what the samples show, and the
  limits above apply. Each sample adds its time to a stall's delay once for each request that's held
  off. Adding up a writer's stalls into its row, that no sample is added twice, and that a gap ends a
  stall, are only tested.
- **It only looks.** The program changes no file, and takes no lock of its own. The compiler checks
  this.

The proofs stop at the totals. Sorting them is proved to keep each one and put the largest first, but
adding them up into the report's rows, the wording, the command line and signals are only tested.
Nothing is proved about crashes: a total that overflowed would stop the program.

The tests compare the path from /proc to the report's rows, the crowds and the search for paths with
plain models. They also run the command on a simulated machine, and against real processes with real
locks, where the reported seconds are set beside waits of known length. Devices on btrfs and overlays
are tested only against a made-up mount table.
