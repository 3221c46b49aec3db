// Takes one sample of the kernel's lock table, and keeps the part that's being watched.
import io
import ./folders { Folders }
import ./lock_table { LockTable }
import ./locks { FileId }
import ./owners { Lookup, Selection }
import ./sample { Contest, Entry }

pub type Sampler {
  selection: Selection,
  pub readonly folders: Folders,
  pub readonly unreadable_lines: Int = 0,
}

pub fn Sampler.new(selection: Selection, take watched: Folders) -> Sampler {
  Sampler { selection, folders: watched }
}

// The contests have no paths yet. An unwatched holder is kept, without its name, so that its part
// of the delay doesn't fall on the watched ones.
fn find_contests(listed: LockTable, selection: Selection) -> Map<FileId, Contest> {
  var lookup = Lookup.new(selection), contests = Map<FileId, Contest>()
  for lock in listed.waiting {
    owner = lookup.by_pid(lock)
    if owner is :unwatched { continue }
    edit contest = contests.get_or_insert(lock.file, Contest { path: "", held: [], waiting: [] })
    contest.waiting.push(Entry { lock, owner })
  }

  for lock in listed.held {
    edit contest = contests.get(lock.file) else continue
    if contest.waiting.any(waiter => locks.conflicts(waiter.lock, lock)) {
      contest.held.push(Entry { lock, owner: lookup.holder(lock) })
    }
  }

  contests
}

pub fn Sampler.take_sample(edit self) -> List<Contest> {
  listed = lock_table.parse(io.read_text("/proc/locks"))
  @unreadable_lines += listed.unreadable_lines

  // Owners come before paths, because a process may exit while the folders are being searched.
  contests = find_contests(listed, @selection)
  paths = @folders.locate(contests.keys())
  contests.filter_map((id, contest) => Contest { ..contest, path: try paths.get(id) })
}
