# Who Hogs the Locks

`lockhogs` is a profiler for file locks on Linux. It samples the kernel's lock table over a working
day, works out which held ranges are in each waiter's way, and charges the waiting time to them. Its
report shows the hottest ranges, the costliest holders, and writers who were kept waiting by a
changing crowd of readers.

## Running it

Build it with `stet release -o out/lockhogs`. Run it as root, or as the user whose processes it
watches. Here it watches two commands that want one file:

    mkdir -p /tmp/news
    flock /tmp/news/front sleep 3 &
    flock /tmp/news/front sleep 3 &
    out/lockhogs --name flock --duration 2s /tmp/news

It watches the files in and below each folder that you name, including those made later.

| Option | Meaning |
|-|-|
| `-p`, `--pid PID` | Watch this process, but not its children. May be repeated. |
| `-n`, `--name NAME` | Watch every process with this name, as `ps -e` shows it. May be repeated. |
| `-d`, `--duration TIME` | How long to watch. The default is `8h`. |
| `-i`, `--interval TIME` | The average pause between samples. The default is `100ms`. |
| `--top N` | How many rows each ranking has. The default is 10. |

With no `--pid` or `--name`, it watches every process. Otherwise name both the processes that stall
and those that you suspect. Ctrl-C, SIGTERM or SIGHUP ends the watch early with its report, and
SIGUSR1 prints the report so far. It exits with 0 after a report, 1 if the report couldn't be
written, and 2 if it couldn't start.

## Reading the report

Delay is an estimate: a waiter that's seen in a sample is taken to have waited since the sample
before. Two waiters in one second make two seconds of delay. SHARE is a row's part of all the delay.

- **Sampled delay** says how much was charged to holders, and why the rest is unexplained.
- **Hottest ranges** lists the held ranges that were in the way. Both ends are included, and `flock`
  is a lock on the whole file.
- **Costliest holders** lists processes, each with the range that cost most, and then adds them up
  by name, which shows a job that starts many short processes.
- **Most delayed waiters** says who suffered.
- **Writers kept waiting by a changing crowd of readers** lists writers who were still waiting after
  all the readers that they first met had let go. READERS is the most that took part in one stall.
  This is a part of the delay above, and not more of it.

A warning at the top says if time went unobserved, or a folder couldn't be searched.

## What it can't see

- The kernel names no owner for an OFD lock, and keeps a stale pid for an flock that was passed on,
  as by a shell's `flock 9`. Their ranges are charged, and the delay is marked unexplained. So is an
  flock that's released before its owner can be confirmed, a moment after the sample.
- It sees only this machine's table. In a container, that leaves out locks that are held outside,
  along with their waiters. Leases, and programs that poll for a lock, aren't counted.
- A writer who is found waiting in two samples running is taken to have waited in between.
- The table doesn't tell apart files with one inode number in different btrfs subvolumes.

## What's proved

- Two shared locks never conflict, and neither do ranges with no byte in common, or locks on
  different files. A writer and another process's lock of the same kind on the same byte always do.
- The parts of a waiter's delay add up to exactly that delay. Every lock of the sample that's in its
  way gets a part, and no other lock does. If none is, the delay is marked unexplained.
- Each sample adds its time once for each of its waiters. The totals by cause and by waiter both add
  up to all the delay.
- A lock whose owner is unidentified is never charged to a process. A lock with no pid is always
  unidentified, and a holder is named only if it has the lock's pid and is one of the given
  processes. For an flock, that lock also has to be among those found on its open files.
- The program changes no file, and takes no lock of its own. The compiler checks this.

These are only tested: reading /proc, dropping the entries that a shifting table lists twice, finding
files in the folders, matching the given processes, putting those together into a sample, which kinds
of lock meet, that the parts are equal, how much time a sample stands for, finding crowds, and the
report's rankings and wording. The tests use a plain model, a simulated machine, and real processes
with real locks. Devices on btrfs and overlays are tested only against a made-up mount table.
