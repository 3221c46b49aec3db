# Reviews

## 2027-01-07, of da4fce7

I ran the built program as root, against real locks, and found four bugs. None brings a warning.

These came out right: `--parents` with adoption, a renamed parent, a fork from a thread, many short
`flock`s and `--top 1`; names with control characters, brackets and bytes that aren't UTF-8; ranges
that touch, and the last possible byte; folders that are nested, repeated, linked, replaced or 600
deep; hard links and locks on folders; 18 values of `TZ`; a stopped profiler, `nohup`, a full output
and a pipe into itself; 500 writers behind 500 readers, 10,000 ranges, and 100,000 folders. I didn't
try another user, a container, btrfs or a file server.

### Bugs, worst first

**1. A wait for a file that's moved into a large folder is lost if the file changes again.**
/news has 120,000 files, and another is made and removed there each second. One process waits for
another's POSIX lock on /staging/story throughout `lockhogs -d 7s /news`. At 2 s the file is moved to
/news/story, so the right delay is 5 s in every row below (rule 3 in NOTES.md, and "its delay counts
from the move").

| Then | The program gave |
|-|-|
| nothing more | 5.058s, which is right |
| it's removed at 5 s | `Nobody was seen waiting for a lock.` |
| it's moved out again at 5 s | `Nobody was seen waiting for a lock.` |
| `chmod 644` at 6 s | 1.019s, and 1.115s in a second run |
| it's renamed to /news/final at 6 s | 1.118s, and 1.035s in a second run |

Each wrong answer came in two runs out of two. Without the 120,000 files, the removal gave 3.0 s and
2.1 s `(gone)`, and the `chmod` gave 5.1 s. README.md allows a removed file to be missed only if it was
there for "under a second", and this one was there for 3 s.

**2. A starved writer isn't listed if its file is renamed during the wait.** A new process takes a
read lock on /news/story every 0.5 s, and holds it for 2 s. An editor asks for a write lock 0.2 s after
the first, and `lockhogs -d 3s /news` starts then. At 1.5 s the file is renamed to /news/final.
- Right: the editor is listed with 3 s and 7 readers, as it is without the rename. It's "still waiting
  after all the readers that it first met have left" (NOTES.md).
- The program said `Writers kept waiting by a changing crowd of readers: none`, beside one stall of
  `3.000s+`. It said the same when the editor changed its own name instead.
- In a watch of 4 s, renaming the file, renaming its folder or saving a new file over it at 3 s gave a
  DELAY and a LONGEST of under 3 s for that writer, and not 4 s.

**3. A parent is charged for locks that only its children hold.** Three times, `publish` opens
/news/story, takes a shared flock, forks a `render` and closes its own descriptor. Then it takes a
fourth shared flock and keeps it. An editor waits for an exclusive one through
`lockhogs --parents -d 2s /news`.
- Right: 0.5 s for `publish` and 1.5 s unexplained. The latest ticket says that "a parent is never
  charged for a lock that only its child holds" (rule 15).
- The program charged all 2.000s to `publish`.
- README.md gives this as a limit, but that sentence is older than rule 15. If the limit is to stay,
  the owner has to make an exception to the rule.

**4. Two readers of unrelated bytes make a waiter's delay disappear.** On /news/story, A has a POSIX
write lock on byte 500, and then B takes 10-19. A writer asks for an OFD write lock on 0-19. A takes
0-9 too, and a second writer makes the same request as the first, so that they're in different queues.
Last, two processes each take an OFD read lock on 1000-1009. All run on one CPU, so that /proc/locks
lists the readers first. No lock changes during `lockhogs -d 2s /news`.
- Right: 4 s, for two waiters, since SPEC.md says that nothing is lost. With one reader it gave 4.000s.
- The program gave 2.000s. NOTES.md drops such a request once a lock "has been listed twice", but here
  each lock is listed once, and the table never shifts.

### For the owner to decide

I saw each of these. The first four are already in README.md or NOTES.md.
- **Waiting outside the folders can be counted as inside.** As in bug 1, but the file is moved in at
  6 s and written to 0.1 s later. The report has 6.6 s under /news/story, though the file was there for
  1 s. NOTES.md allows it, as counting "from the search before". Is an error that large acceptable?
- **`--parents` shows `-` for a parent that isn't given,** so with `--name` you have to guess the job
  before it can be shown. This is the open question in NOTES.md.
- **A wait that begins after its file was replaced is left out,** and the report says that nobody was
  seen waiting. You've accepted this before.
- **Many short waits look like one long one.** Four processes that took turns of 5 ms were shown with
  a stall of 1.6 s. You've accepted this too.
- **A watch can go blind with no warning.** Start `lockhogs news` in /site, then remove /site and make
  /site/news again, as a deployment might. A wait there gives `Nobody was seen waiting for a lock.`
  The same goes for `lockhogs .`, but an absolute path finds a folder that's made again. Should the
  report say that a given folder has gone?
- **A crowd whose locks were all passed on by one process is never seen to change.** `publish` took a
  shared flock every 0.3 s and left each to a child for 0.8 s. The writer waited for all 3 s, and no
  crowd was listed. README.md gives this limit only for OFD readers and threads.
- **A server whose main thread has exited is never named,** though its other threads keep its POSIX
  lock. All its delay is unexplained.
- **SIGUSR1 before the `watching` line kills the profiler,** with no message. That was the first 0.4 s
  among 120,000 files.
- **A wait for a `(gone)` file keeps a core 90% busy** in bug 1's folder. The figures were right.

## 2027-01-07, a second review, of c6a60a4

The code is as in the review above, so its bugs still stand, and these are numbered after them. I ran
the built program as root, against real locks, and found six more. None brings a warning.

These came out right: folders given with `..`, doubled slashes, odd characters or bytes that aren't
UTF-8; extreme option values; tmpfs; summer time that begins during a watch; a stopped terminal and a
full socket for output; 1,000 SIGUSR1s, two stop signals in a row, and two profilers at once; lock files
that last 1 s among 60,000 folders. I didn't try another user, a container, btrfs or a file server.

Below, locks are POSIX locks unless it says otherwise, and two setups recur:
- *A large archive:* /news/desk/archive has 120,000 files, on ext4.
- *A busy table:* three processes each have a file of their own, outside /news. Each takes 100 separate
  one-byte locks, waits 2 ms, closes the file, waits 2 ms and starts again. Nobody waits for them.

### Bugs, worst first

**5. A wait outside the folders is charged to a file inside them that nobody locked.** There's a large
archive, where a file is made and removed each second. `payroll` waits for `backup`'s lock on
/staging/job.lock, and `lockhogs -d 8s /news` starts. At 6.3 s both end, job.lock is removed, and a new
/news/story is written. ext4 gave it job.lock's inode every time.
- Right: `Nobody was seen waiting for a lock.` (rule 6 in NOTES.md). It says so if the story is written
  just before the removal.
- The program made `backup` the costliest holder, with 5.840s on `(gone) /news/story`, and listed a
  stall as long for `payroll`. Two more runs gave 5.771s and 5.534s. The story was never locked, and
  wasn't gone. README.md allows a mix-up of inodes for "under a second" among that many files.

**6. Renaming a folder and renaming it back hides its files from then on.** There's a large archive, and
`lockhogs -d 9s /news` starts. A file is made and removed in the archive at once. At 2.5 s a wait of
0.3 s begins on a new file, /news/new. 0.2 s into it, /news/desk is renamed to /news/desk.tmp, and 0.5 s
later it's renamed back. A second after that, waits of 3 s begin on ten of the archive's old files.
- Right: ten ranges with 3 s each, as it gives without the renames. Each file was in the folders for
  all of its wait (rule 3).
- The program listed two of the ten, and 6.283s of delay for 30.3 s. A second run listed six.
- It lasts. With the ten waits 30 s later, in a watch of 40 s, it listed six. With the folder away for
  only 50 ms, that watch listed eight.

**7. Most of a wait for a replaced or removed file is lost on a busy machine.** There's a busy table.
An editor waits for `publish`'s lock on /news/story, in one call, throughout `lockhogs -d 20s /news`. At
1 s a new file is saved over the story.
- Right: 20 s, less the few percent that README.md allows for a shifting table. NOTES.md counts such a
  file for as long as its request lasts. The replacement alone gave 20.000s, and the busy table alone
  gave 19.106s.
- With both, the program gave 2.833s, and 2.448s in a second run.
- A crowd does it too, with no busy table. A new reader came every 20 ms and held its lock for 0.2 s,
  through a second name outside /news, and /news/story was removed at 1 s. With `-i 10ms`, the writer's
  20 s came out as 6.1 s and 12.9 s. One run at the default interval was right.

**8. A holder that keeps extending its lock is never named.** `publish` locks bytes 0-99 of /news/story
and writes them, then 100-199, and so on without a pause, and lets go of nothing. An editor waits for
0-9 throughout `lockhogs -d 4s /news`.
- Right: 4 s for `publish`. It's alive and readable, and has the editor's bytes locked on its own open
  file at every moment, so naming it is no guess. README.md excuses a lock that can't be confirmed, such
  as another user's or one that's just been released, but nothing is released here.
- The program said `Costliest holders: none`, and put all 4 s down to `the lock has no identifiable
  owner`, in both runs. With a pause of 1 ms in place of each write, 21% was unexplained.

**9. Two steady readers are reported as a changing crowd.** A on CPU 0, and then B on CPU 3, each take
one read lock on /news/story, and then an editor asks for a write lock. There's a busy table, and
`lockhogs -d 10s /news` starts. A lets go after 9 s. B never does, and no other reader comes.
- Right: no changing crowd, as it says without the busy table. README.md lists a writer only "after all
  the readers that they first met had let go", and warns only that a crowd can be missed.
- The program listed the editor in three runs out of three, with 8.930s, 9.286s and 3.085s.

**10. A file with two names is split into two ranges, so the wrong one is hottest.** /news has 5,000
names, and the first and the last that it lists are hard links to one file. An editor waits for that
file throughout `lockhogs -d 4s /news`, and another waits 3.1 s for /news/other. At 2 s there's a wait of
0.3 s for a new file, /news/new. Neither link is touched.
- Right: the linked file comes first, with 4 s. NOTES.md says that it's "shown under one of" its names.
- The program put /news/other first, with 3.155s, then one name with 2.096s and the other with 1.910s.
- In a small folder, `ln /news/drafts/story /news/story` at 2 s split the story's wait in the same way.

### For the owner to decide

- **A busy table cuts one long stall into many.** One unbroken wait of 20 s was shown as nine stalls,
  the longest of 5.194s. README.md says that such a table costs a few percent of the delay, but not
  that Longest stalls can be out by three quarters. Should one missed sample end a stall?
- **A shorter `--interval` can lose half the delay, with no warning.** A process with 5,000 open files
  took an flock 30 times, and left each to a child for 50 ms. An editor waited 1.53 s in all. `-i 10ms`
  gave 0.575s and 0.745s, and the default gave 1.275s. Without the open files, `-i 10ms` gave 1.521s.
  NOTES.md calls no sample slow unless it takes over 100ms. Should that go by the interval alone?
- **A growing lock never ranks as a hot range.** In bug 8, each sample had a row of its own, such as
  `0-200557799`, so the top row had 4% of the delay, though bytes 0-9 caused all of it.
- **`--name` can show the range of a process that isn't given.** With `-n editor`, a `backup` that held
  50-149 for 10 ms at a time had that range listed, with about 1.5% of the delay. With `--pid` it wasn't.
  NOTES.md says that such a range isn't named, but also that every holder has to be confirmed.
- **Memory grows with each new range that's waited for.** With 100 a second, it rose from 2.5 MB to
  5.6 MB in three minutes, which would be some 400 MB in a working day. README.md's figure for "eight
  busy hours" is 30 MB.
