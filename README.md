# Who Hogs the Locks

When a reporter's save hangs near deadline, it's often waiting for a lock that another process holds
on the same file. `lockhogs` tells you which process that is, which part of which file it locks, and
how much waiting it causes.

It runs on Linux. About ten times a second it takes a *sample* of the kernel's lock table, which lists
the *holders*, who have a lock, and the *waiters*, who want one. It charges each waiter's time to the
locks that are in its way, and prints a report at the end. It takes no lock and changes no file, so you
can leave it running all day.

## Try it

Build it in this folder:

    stet release -o out/lockhogs

This example runs the `flock` command under two names. As `publish` it locks a file for five seconds,
and as `editor` it waits for that file. `lockhogs` watches them for two seconds.

    mkdir -p /tmp/demo/news
    ln -sf "$(command -v flock)" /tmp/demo/publish
    ln -sf "$(command -v flock)" /tmp/demo/editor
    /tmp/demo/publish /tmp/demo/news/front sleep 5 &
    sleep 1
    /tmp/demo/editor /tmp/demo/news/front true &
    out/lockhogs --duration 2s /tmp/demo/news

It prints this report, though your dates, pids and number of samples will differ:

    Watched for 2.000s from 2027-01-08T01:51:24.397029Z, in 18 samples.

    Sampled delay: 2.000s
     DELAY   SHARE  OUTCOME
    2.000s  100.0%  charged to holders

    Hottest ranges
     DELAY   SHARE  BYTES  FILE
    2.000s  100.0%  flock  /tmp/demo/news/front

    Costliest holders
     DELAY   SHARE   PID  NAME     WORST BYTES  FILE
    2.000s  100.0%  9886  publish  flock        /tmp/demo/news/front

    Costliest holders, by name
     DELAY   SHARE  NAME
    2.000s  100.0%  publish

    Most delayed waiters
     DELAY   SHARE   PID  NAME
    2.000s  100.0%  9889  editor

    Writers kept waiting by a changing crowd of readers: none

    Delay by period
     DELAY   SHARE  FROM                       OBSERVED  UNEXPLAINED  WORST HOLDER  ITS DELAY
    2.000s  100.0%  2027-01-08 01:45:00 +0000    2.000s       0.000s  publish          2.000s

    Longest stalls
     LENGTH   DELAY  BEGAN                       PID  NAME    WORST HOLDER  ITS DELAY  BYTES  FILE
    2.000s+  2.000s  2027-01-08 01:51:24 +0000  9889  editor  publish          2.000s  flock  /tmp/demo/news/front

## Finding the culprit

1. Look at the first row of **Costliest holders**. That's the process that caused the most waiting.
   Here it's `publish`, with pid 9886, which caused all of it. If a job starts many short processes,
   look for it under **Costliest holders, by name**, or add `--parents` to see who started them.
2. Look at **Hottest ranges** to see which locks did the harm. Here it's an flock on all of `front`.
3. Look at **Most delayed waiters** to see who suffered. Here it's `editor`.
4. If somebody complains of one hang, find its time in **Longest stalls** or **Delay by period**, and
   read that row's WORST HOLDER.
5. Check **Sampled delay** and any warnings before you blame anyone. If much of the delay is
   unexplained, the real culprit may be one that the report can't name, and its rows say why.

## Watching a working day

Run it as root, or as the user whose processes it watches. This watches for eight hours:

    out/lockhogs /tmp/demo/news > /tmp/demo/report.txt

It watches the files in and below each folder that you name, including those made later.

| Option | Meaning |
|-|-|
| `-p`, `--pid PID` | Watch this process, but not its children. May be repeated. |
| `-n`, `--name NAME` | Watch every process with this name, as `ps -e` shows it. May be repeated. |
| `-d`, `--duration TIME` | How long to watch. The default is `8h`. |
| `-i`, `--interval TIME` | The average pause between samples, at least `1ms`. The default is `100ms`. |
| `--period TIME` | How long each period in the report is: whole seconds that divide an hour. The default is `15m`. |
| `--top N` | How many rows each ranking has. The default is 10. |
| `--parents` | Show who started each of the costliest holders. |

With no `--pid` or `--name`, it watches every process. Otherwise name both the processes that stall
and those that you suspect. Ctrl-C, SIGTERM or SIGHUP ends the watch early with its report, and
SIGUSR1 takes a sample at once and prints the report so far. If that one can't be written, it says so
on standard error and goes on. It exits with 0 after the last report, 1 if that couldn't be written,
and 2 if it couldn't start. Send no signal before it says that it's watching, since even SIGUSR1 kills
it until then.

## The report in detail

Delay is an estimate: a waiter that's seen in a sample is taken to have waited since the sample
before. Two waiters in one second make two seconds of delay. SHARE is a row's part of all the delay.

- **Sampled delay** says how much was charged to holders, and why the rest is unexplained.
- **Hottest ranges** lists the held ranges that were in the way. Both ends are included, and `flock`
  is a lock on the whole file. `(gone) /news/story` is delay after that file was removed, replaced or
  moved out of the folders.
- **Costliest holders** lists processes, each with the range that cost most, and then adds them up
  by name, which shows a job that starts many short processes.
- **Most delayed waiters** says who suffered.
- **Writers kept waiting by a changing crowd of readers** lists writers who were still waiting after
  each reader that they first met had been missing from a sample. READERS is the most that took part
  in one stall. This is a part of the delay above, and not more of it. One process's threads share a
  row if they want the same bytes, and so do unidentified writers. Each adds its own DELAY. A stall
  goes on if its writer or its file is renamed, or the file goes, and all of it is under its latest
  NAME and FILE.
- **Delay by period** says when the delay fell. The first period begins at a multiple of `--period` on
  the local clock, and the rest follow at equal steps. A sample that crosses from one to another is
  divided in proportion. OBSERVED is how much of the period the samples stand for, and UNEXPLAINED is
  the part of its delay that no holder was charged. Every period with any delay or unobserved time
  has a row, whatever `--top` is, so a missing row means that nobody was seen waiting.
- **Longest stalls** tells one wait of a minute from sixty of a second. Here a stall is an unbroken run
  of samples in which one waiter wants the same lock, whoever is in its way and whatever its file is
  renamed to. Unobserved time ends it, and a `+` after its LENGTH means that it's still going. One
  process's equal requests share a stall, and so do unidentified waiters'. Each adds its own DELAY, so
  that can be more than the LENGTH. A waiter that changes its name keeps its stall, and NAME and FILE
  are those in the stall's latest sample.

In those two, WORST HOLDER is the name that was charged most of the row's delay, and ITS DELAY is how
much. A tie is judged in microseconds, so either of two names may be shown when their figures look the
same. Times there are local, by `TZ` or else the machine's zone. An unknown zone is taken as UTC, as
is a zone file outside /usr/share/zoneinfo or one that counts leap seconds. Times are counted from the
watch's start, so setting the clock changes nothing.

With `--parents`, Costliest holders has two more columns. PPID and PARENT are the pid and the name of
the holder's direct parent, as of the first sample in which that holder was charged. They stay the
same if the parent later exits or changes its name. A holder that was orphaned before then shows the
process that adopted it, often pid 1, and not the one that started it. Both cells are `-` if the
parent's pid is 0, if it can't be read, or if it isn't one of the given processes. So with `--pid` or
`--name`, give the likely parents too. Each parent makes a sample take about 0.02 ms longer.

A warning at the top says if time went unobserved, a folder couldn't be searched, samples were slow,
or root was needed to name a holder. That last one also goes to standard error, once. Time goes
unobserved when a sample fails, or when the profiler is held up for more than two intervals and a
second.

## Time and memory

A wait for a new file makes the profiler list its folder again, which takes up to 0.4 s for 120,000
files. It does that between samples, and counts each sample once its files have been found, so a
report can come two or three searches late, or more if folders are renamed meanwhile. A wait for a
`(gone)` file has it searching all the time, which in such a folder keeps a core busy. A million files
need about 280 MB.

Memory grows with the number of periods, and of different ranges and processes, but not with the number
of finished stalls. A hundred new ranges each second would need some 400 MB in a working day. Eight
hours of periods at `--period 1s` need 30 MB, and their report takes 50 ms. No sample is taken
meanwhile, so a report so far with half a million rows, which is most of a week of those, leaves a gap
that ends any stall.

## What it can't see

The limits that a newsroom is likely to meet come first, and the rare ones last.

### Holders that it can't name

- The kernel names no owner for an OFD lock, and keeps a stale pid for a lock that was passed on,
  as by a shell's `flock 9`. Their ranges are charged, and the delay is marked unexplained.
- Delay is also unexplained behind any lock that can't be confirmed on its process's open files, a
  moment after the sample. Another user's can't, unless you're root, and neither can one that's just
  been released. That was about half of the delay behind locks held for 1 ms, up to 8% at 10 ms and up
  to 3% at 100 ms. The first look at a holder takes about 8 ms for each thousand files that it has
  open, so that one misses a brief lock. Later looks go straight to the file, and read the rest only
  if it isn't there.
- With `--name`, a holder that can't be confirmed may not be one of the given processes. Its range is
  shown all the same. A waiter that takes a name that isn't given is no longer counted.

### Brief waits and changing locks

- A waiter who is found in two samples running is taken to have waited in between. So one who asks
  again between samples looks like one long stall, and can be listed as starved: a loop whose longest
  wait was 15 ms was shown with a stall of 2 s.
- Even a file that was listed long ago can lose brief waits, if both it and its folder change
  constantly. Behind 1 ms locks with a journal file, where each request was for different bytes, the
  report had 82% and 87% of the true delay at `-i 5ms`, against 92% and 95% with no journal.
- A lock that keeps growing has a new range in each sample, so it may not rank as a hot range, though
  its holder is charged in full.
- When the reader that a writer is queued behind lets go, the writer leaves the table for a moment. A
  sample that's taken just then splits its stall in two.

### Files that are replaced, renamed or moved

- A wait that's first seen after its file was removed or replaced is left out.
- A file that has to be searched for is shown where the search finds it. If it's removed or moved out
  before then, its wait is left out. Among 120,000 files in a busy folder, a new name usually takes
  about 50 ms to find, but a file that's moved in during a wait can take 8 s.
- If both a file and its folder change before a search finds it, as they do if it's renamed, it looks
  just like a new file that has got the inode of one outside. So the delay before those changes is
  left out. So is a sample from within 20 ms of a file's arrival, if the wait has ended when the file
  is found.

### Waits that never reach this machine's table

- It sees only this machine's table. In a container, that leaves out locks that are held outside,
  along with their waiters. Leases, and programs that poll for a lock, aren't counted.

### Crowds of readers

- A crowd is seen to change only if each of its first readers is missing from some sample, so readers
  who let go briefly and come back can be missed. Two readers who each let go for 2 ms in every
  200 ms, at different moments, kept a writer out for all of 5 s, and about half of such runs listed
  no changing crowd. The delay is still charged to the readers. A shorter `--interval` helps: at
  `10ms`, three runs out of three listed it.
- A crowd of OFD readers, of one process's threads, or of children that one process passed its flocks
  to, is never seen to change.

### A very busy machine

- The kernel hands over the table about 70 entries at a time. If locks are released meanwhile, a
  longer table loses entries, and there's no warning. Steady waits came out 1% short with about 3,000
  locks being taken each second, and 7% short with three processes taking them flat out. A blocker
  that's missed leaves its part of that sample to the others. A waiter who is caught changing queues
  in two reads running counts twice in that sample.
- Each sample that loses a waiter ends its stall: on such a machine, one wait of 20 s was shown as nine
  stalls. And a reader that's lost seems to have let go, so steady readers can be listed as a changing
  crowd.
- Reading a holder's open files can outlast a short `--interval`, and there's no warning unless a
  sample takes over 100 ms. At `10ms`, half of the delay behind a passed-on flock was lost when its
  taker had 5,000 files open.

### Rare cases: processes and locks

- A process whose main thread has exited is never named as a holder, though its other threads live on.
- If /proc hides other users' processes altogether (`hidepid=2`), they look as if they had exited, so
  there's no warning that root is needed.
- If two held locks on a file look the same, as two OFD readers' can, equal requests for that file in
  different queues may count as one, whichever bytes they want.
- Equal shared locks can't be told apart if they're flocks or have no pid. One that a shifting table
  lists twice gets two locks' parts of that sample. If a process took two equal flocks and passed one
  on, both are put down to it. That's the one way that a parent is charged for its child's lock.

### Rare cases: files and disks

- A file with several names in the folders can be shown under one and then another, which splits its
  delay between two rows.
- A file that's moved in along with its folder counts from the search before, which can include time
  when it was outside. One whose folders are renamed again and again can slip past a search.
- If a folder is given by a relative path, and the working folder is removed and made again, nothing
  more is seen there, and there's no warning. An absolute path finds the new folder.
- A request for a `(gone)` file is over only once it has been missing for three samples running and
  for a second. Until then, an equal request is taken for the same wait, and is shown under the
  `(gone)` path for as long as it lasts. It may really be a new wait for that file, or a wait for
  another, outside the folders, that has reused its inode. Equal means the same inode, kind, mode,
  bytes and pid, and OFD requests have no pid to tell them apart.
- Telling a new file from an earlier one with its inode relies on the disk's times. It can go wrong if
  they're more than 20 ms behind, as on a disk that keeps whole seconds, or if the clock is set
  forward during a search. And if a new file gets the inode within 20 ms of a sample, and has an equal
  request by the time that it's found, it's given that one sample. A wait that was in the folders, and
  whose request goes on, is taken to have been renamed to whichever file there has its inode.
- The table doesn't tell apart files with one inode number in different btrfs subvolumes.

## What's proved, and what's only tested

The program is written in Stet, whose compiler proves that stated rules hold for every input. A test
tries only some inputs.

The sharing out of blame is proved. Two shared locks never conflict, and neither do ranges that don't
overlap. Every delay that's counted is divided among the locks in its way, or marked unexplained, with
nothing lost or doubled. No process is charged unless a lock on those bytes was read from one of its own
open files.

The steps before and after that are only tested. They are reading /proc, finding a locked file in the
folders, and turning the totals into the report's text.

Here is where that line falls for each part of the program.

- **Conflicts.** Two shared locks never conflict, and neither do ranges with no byte in common, locks
  on different files, an flock and a range lock, or one process's POSIX locks. Every other pair does.
- **The table.** No lock or request is made up, and each request counts once for each time that it's
  listed. But if two of a file's held locks look the same, as two OFD readers' can, it's only proved
  that equal entries count at least once between them, and a real waiter can be dropped as a repeat.
  Reading each line is only tested.
- **A sample.** For each file whose path was found, a sample keeps every waiter in the table, except
  those known not to be among the given processes. It keeps every lock in their way, and no other, and
  doubles nothing. Finding the paths, that they lie in the given folders, telling a new file from an
  earlier one with its inode, and when a wait for a `(gone)` file is over are only tested. A wait whose
  file isn't found is in none of the totals below.
- **Owners.** A process is named as a lock's owner exactly when it has the lock's pid and is one of the
  given processes. For a holder, a lock of the same kind and mode, on that file, with every one of the
  sampled bytes, also has to have been read from one of its open files in that sample. A lock with no
  pid is always unidentified. Reading /proc, that a lock that's there gets found, comparing names, and
  when root is asked for are only tested.
- **Parents.** A sample names a parent only if it's one of the given processes, and looking one up
  changes no lock's owner. Once a holder's parent is recorded, adding a later sample doesn't change it.
  That the right parent is found and shown, as of the holder's first charge, and that `--parents`
  changes nothing else in the report, are only tested.
- **Dividing a delay.** The parts add up to exactly the delay. Each holder in the way gets an equal
  part, shared equally among its locks, to within a microsecond for each lock. No other lock gets
  any, and an unidentified one is never charged to a process. If nothing is in the way, the delay is
  marked unexplained.
- **The totals.** Each sample adds its time once for each of its waiters. That's booked to the waiter
  itself, and each part to its own holder and range, or its own reason for being unexplained. The
  totals by cause and by waiter both add up to all the delay.
- **Time.** A sample stands for exactly the time since the one before, or for one interval if more
  than two intervals and a second have passed. One that fails adds no delay. Samples are counted once
  each, in order, however long their files take to find. The time that's counted, the time that's
  waiting for a search and the time that's unobserved add up to the time watched. That the clock never
  runs backward is checked at run time. A pause never ends before it's due, except for a signal. When
  it's due, that a search ends, and that a report waits for it, are only tested.
- **Crowds.** A writer is listed as kept waiting by a changing crowd exactly when, in a run of samples
  with only readers in its way, no reader's pid was in every sample. A run goes by the process and the
  lock that it wants, so no new name or path breaks it, and it's listed under those in its latest
  sample. That a renamed file stays in the samples is only tested. Each sample adds its time to the
  run's delay once for each request that's held off. Adding up a writer's runs into its row, that no
  sample is added twice, and that unobserved time ends a run, are only tested.
- **Periods.** Their delays add up to exactly all the delay. What they charge each name adds up to its
  total for the watch, and so does what they leave unexplained. Which period each part falls in, which
  periods get a row, local times, and that `--period` changes no other section, are only tested.
- **Longest stalls.** The delays of those that are listed and of the rest add up to exactly all the
  delay, and those listed are in order of length. Fewer than twice `--top` finished stalls are kept
  from one sample to the next. Which requests share a stall, that a gap ends one, that the longest are
  the ones listed, and the order of ties are only tested.
- **The worst holder.** It's the name with the most of the charges recorded for that period or stall,
  and it's `-` just when no name has any. That each period and stall is given the right charges, and
  breaking a tie, are only tested.
- **It only looks.** The program changes no file, and takes no lock of its own. The compiler checks
  this.

The proofs stop at the totals. Ranking the ranges, holders and waiters is proved to put the largest
first and keep their sum. Making the report's rows from the totals, the wording, the command line,
signals and going on after a report that can't be written are only tested. Nothing is proved about
crashes: a total that overflowed would stop the program.

The tests compare the path from /proc to the report's rows, the parents, the crowds, the periods, the
stalls and the search for paths with plain models. They also run the command on a simulated machine,
and against real processes with real locks, where the reported seconds are set beside waits of known
length. Devices on btrfs and overlays are tested only against a made-up mount table.

## Working on it

A sample passes through four stages, which src/session.stet joins up.

| Stage | Start at | It's helped by |
|-|-|-|
| Take the sample | `sampler` | `timekeeper`, `lock_table`, `owners`, `open_files` |
| Find its files | `backlog` | `searcher`, `inquiry`, `identity`, `trails`, `folders`, `listings`, `disk_clock` |
| Count it | `tallies` | `blame`, `profile`, `periods`, `stalls`, `crowds`, `parents` |
| Show it | `report` | `warnings`, `output` |

Each module's tests are beside it. src/main.tests and src/scenes/ run the whole command on a simulated
machine, with a file for each subject. The tests share the helpers in `examples`, `newsroom`,
`proc_text`, `report_reader` and `scenes/stage`, and the scripts share test/harness.py.

A change has to pass `stet prove --thorough`, and then `stet test --thorough --scripts`.
slow/busy_newsroom.py tries a busy lock table and a large archive. It takes about a minute and needs
the machine to itself, so run it by hand, in an empty folder, with the built program's path in PROGRAM.
