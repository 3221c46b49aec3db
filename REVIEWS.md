# Reviews

## 2027-01-07, of da4fce7

I ran the built program as root, against real locks, and found four bugs. None brings a warning.

These came out right: `--parents` with adoption, a renamed parent, a fork from a thread, many short
`flock`s and `--top 1`; names with control characters, brackets and bytes that aren't UTF-8; ranges
that touch, and the last possible byte; folders that are nested, repeated, linked, replaced or 600
deep; hard links and locks on folders; 18 values of `TZ`; a stopped profiler, `nohup`, a full output
and a pipe into itself; 500 writers behind 500 readers, 10,000 ranges, and 100,000 folders. I didn't
try another user, a container, btrfs or a file server.

### Bugs, worst first

**1. A wait for a file that's moved into a large folder is lost if the file changes again.**
/news has 120,000 files, and another is made and removed there each second. One process waits for
another's POSIX lock on /staging/story throughout `lockhogs -d 7s /news`. At 2 s the file is moved to
/news/story, so the right delay is 5 s in every row below (rule 3 in NOTES.md, and "its delay counts
from the move").

| Then | The program gave |
|-|-|
| nothing more | 5.058s, which is right |
| it's removed at 5 s | `Nobody was seen waiting for a lock.` |
| it's moved out again at 5 s | `Nobody was seen waiting for a lock.` |
| `chmod 644` at 6 s | 1.019s, and 1.115s in a second run |
| it's renamed to /news/final at 6 s | 1.118s, and 1.035s in a second run |

Each wrong answer came in two runs out of two. Without the 120,000 files, the removal gave 3.0 s and
2.1 s `(gone)`, and the `chmod` gave 5.1 s. README.md allows a removed file to be missed only if it was
there for "under a second", and this one was there for 3 s.

**2. A starved writer isn't listed if its file is renamed during the wait.** A new process takes a
read lock on /news/story every 0.5 s, and holds it for 2 s. An editor asks for a write lock 0.2 s after
the first, and `lockhogs -d 3s /news` starts then. At 1.5 s the file is renamed to /news/final.
- Right: the editor is listed with 3 s and 7 readers, as it is without the rename. It's "still waiting
  after all the readers that it first met have left" (NOTES.md).
- The program said `Writers kept waiting by a changing crowd of readers: none`, beside one stall of
  `3.000s+`. It said the same when the editor changed its own name instead.
- In a watch of 4 s, renaming the file, renaming its folder or saving a new file over it at 3 s gave a
  DELAY and a LONGEST of under 3 s for that writer, and not 4 s.

**3. A parent is charged for locks that only its children hold.** Three times, `publish` opens
/news/story, takes a shared flock, forks a `render` and closes its own descriptor. Then it takes a
fourth shared flock and keeps it. An editor waits for an exclusive one through
`lockhogs --parents -d 2s /news`.
- Right: 0.5 s for `publish` and 1.5 s unexplained. The latest ticket says that "a parent is never
  charged for a lock that only its child holds" (rule 15).
- The program charged all 2.000s to `publish`.
- README.md gives this as a limit, but that sentence is older than rule 15. If the limit is to stay,
  the owner has to make an exception to the rule.

**4. Two readers of unrelated bytes make a waiter's delay disappear.** On /news/story, A has a POSIX
write lock on byte 500, and then B takes 10-19. A writer asks for an OFD write lock on 0-19. A takes
0-9 too, and a second writer makes the same request as the first, so that they're in different queues.
Last, two processes each take an OFD read lock on 1000-1009. All run on one CPU, so that /proc/locks
lists the readers first. No lock changes during `lockhogs -d 2s /news`.
- Right: 4 s, for two waiters, since SPEC.md says that nothing is lost. With one reader it gave 4.000s.
- The program gave 2.000s. NOTES.md drops such a request once a lock "has been listed twice", but here
  each lock is listed once, and the table never shifts.

### For the owner to decide

I saw each of these. The first four are already in README.md or NOTES.md.
- **Waiting outside the folders can be counted as inside.** As in bug 1, but the file is moved in at
  6 s and written to 0.1 s later. The report has 6.6 s under /news/story, though the file was there for
  1 s. NOTES.md allows it, as counting "from the search before". Is an error that large acceptable?
- **`--parents` shows `-` for a parent that isn't given,** so with `--name` you have to guess the job
  before it can be shown. This is the open question in NOTES.md.
- **A wait that begins after its file was replaced is left out,** and the report says that nobody was
  seen waiting. You've accepted this before.
- **Many short waits look like one long one.** Four processes that took turns of 5 ms were shown with
  a stall of 1.6 s. You've accepted this too.
- **A watch can go blind with no warning.** Start `lockhogs news` in /site, then remove /site and make
  /site/news again, as a deployment might. A wait there gives `Nobody was seen waiting for a lock.`
  The same goes for `lockhogs .`, but an absolute path finds a folder that's made again. Should the
  report say that a given folder has gone?
- **A crowd whose locks were all passed on by one process is never seen to change.** `publish` took a
  shared flock every 0.3 s and left each to a child for 0.8 s. The writer waited for all 3 s, and no
  crowd was listed. README.md gives this limit only for OFD readers and threads.
- **A server whose main thread has exited is never named,** though its other threads keep its POSIX
  lock. All its delay is unexplained.
- **SIGUSR1 before the `watching` line kills the profiler,** with no message. That was the first 0.4 s
  among 120,000 files.
- **A wait for a `(gone)` file keeps a core 90% busy** in bug 1's folder. The figures were right.
