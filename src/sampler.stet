// Takes one sample of the kernel's lock table, and keeps the part that's being watched.
part proofs/sampler

import ./lock_table { LockTable }
import ./locks { FileId, Lock }
import ./open_files { OpenFiles }
import ./owners { Lookup, Selection }
import ./sample { Contest, Entry, Process }

pub type Sampler {
  selection: Selection,
  files: OpenFiles = OpenFiles.new(),
  pub readonly unreadable_lines: Int = 0,
}

pub fn Sampler.new(selection: Selection) -> Sampler {
  claim identical(result.selection, selection)

  Sampler { selection }
}

// A sample whose files have yet to be found in the folders.
pub type RawSample {
  contests: Map<FileId, Contest>,
  pub readonly requests: List<Lock>,             // for those files, whoever made them
  pub readonly parents: Map<Process, Process?>,  // for each named holder, if they were asked for
  listed: ProofOnly<LockTable>,
  lookup: ProofOnly<Lookup>,  // what was read of the table's processes
}
  claim are_contests_of(@contests, @listed.waiting, @listed.held, @lookup)

  // Every kept waiter's file will be searched for.
  claim every lock in @listed.waiting {
    if is_kept(lock, @lookup) { @requests.has(lock) }
  }

  // No parent is named unless it's one of the given processes.
  claim are_given(@parents, @lookup.selection)

spec fn are_given(parents: Map<Process, Process?>, selection: Selection) -> Bool {
  every _, found in parents {
    if found is some(parent) { selection.has(parent) }
  }
}

// A waiter is left out only if it's known not to be one of the given processes.
spec fn is_kept(waiter: Lock, lookup: Lookup) -> Bool { lookup.pid_on_record(waiter) != :unwatched }

spec fn times_in(entries: [Entry], lock: Lock) -> Int { entries.count(entry => entry.lock == lock) }

// Says that the contest has each of the file's kept waiters as often as the table does, and no
// other.
spec fn has_its_waiters(contest: Contest, file: FileId, waiting: [Lock], lookup: Lookup) -> Bool {
  contest.waiting.size > 0
    and every waiter in contest.waiting {
      waiter.lock.file == file and lookup.pid_on_record(waiter.lock) == waiter.owner
    }
    and every lock: Lock {
      times_in(contest.waiting, lock)
        == if lock.file == file and is_kept(lock, lookup) { waiting.count_of(lock) } else { 0 }
    }
}

// Says that the contest has each lock that's in a waiter's way as often as the table does, and no
// other, and that its owner is the one that the lookup confirmed.
spec fn has_its_blockers(contest: Contest, held: [Lock], lookup: Lookup) -> Bool {
  (every blocker in contest.held { lookup.holder_on_record(blocker.lock) == blocker.owner })
    and every lock: Lock {
      times_in(contest.held, lock)
        == if contest.waiting.any(waiter => locks.conflicts(waiter.lock, lock)) {
          held.count_of(lock)
        } else {
          0
        }
    }
}

spec fn file_of(contest: Contest) -> FileId? { contest.waiting.first()?.lock.file }

// Says that there's one contest for each file that has a kept waiter and a path, and no other.
spec fn is_sample_of(
  contests: [Contest],
  listed: LockTable,
  lookup: Lookup,
  paths: Map<FileId, Text>,
) -> Bool {
  (every contest in contests {
    file_of(contest) is some(file)
      and paths.get(file) == contest.path
      and has_its_waiters(contest, file, listed.waiting, lookup)
      and has_its_blockers(contest, listed.held, lookup)
  })
    and contests.all_distinct(contest => file_of(contest))
    and every lock in listed.waiting {
      if is_kept(lock, lookup) and paths.has(lock.file) {
        any contest in contests { file_of(contest) == lock.file }
      }
    }
}

fn is_in_the_way(lock: Lock, contests: Map<FileId, Contest>) -> Bool {
  contests.get(lock.file) is some(contest)
    and contest.waiting.any(waiter => locks.conflicts(waiter.lock, lock))
}

// The contests have no paths yet. An unwatched holder is kept, without its name, so that its part
// of the delay doesn't fall on the watched ones.
fn find_contests(
  listed: LockTable,
  edit lookup: Lookup,
  edit files: OpenFiles,
) -> Map<FileId, Contest> {
  claim are_contests_of(result, listed.waiting, listed.held, lookup)
  claim identical(lookup.selection, old lookup.selection)
  claim any OpenFiles.confirm(_, _) returned found { identical(lookup.confirmed, found.confirmed) }

  var contests = Map<FileId, Contest>()
  for at, lock in listed.waiting {
    invariant are_contests_of(contests, listed.waiting[..at], [], lookup)

    owner = lookup.by_pid(lock)
    if owner is :unwatched { continue }
    edit contest = contests.get_or_insert(lock.file, Contest { path: "", held: [], waiting: [] })
    contest.waiting.push(Entry { lock, owner })
  }

  blockers = listed.held.filter(lock => is_in_the_way(lock, contests))
  lookup.confirm(blockers, edit files)
  for at, lock in blockers {
    invariant are_contests_of(contests, listed.waiting, blockers[..at], lookup)

    edit contest = contests.get(lock.file) else panic("a blocker's file has a waiter")
    owner = lookup.holder(lock)
    contest.held.push(Entry { lock, owner, needs_root: lookup.needs_root(lock) })
  }

  contests
}

fn find_parents(contests: Map<FileId, Contest>, edit lookup: Lookup) -> Map<Process, Process?> {
  claim identical(lookup.confirmed, old lookup.confirmed) and lookup.extends(old lookup)
  claim are_given(result, lookup.selection)

  var parents = Map<Process, Process?>()
  for _, contest in contests {
    for held in contest.held {
      if held.owner is :watched(holder) { parents[holder] = lookup.parent(holder) }
    }
  }

  parents
}

// Leaves out the files that have no path.
fn with_paths(contests: Map<FileId, Contest>, paths: Map<FileId, Text>) -> List<Contest> {
  proved require every file, contest in contests { file_of(contest) == file }
  claim are_located(result, contests, paths)
  claim every file, _ in contests {
    if paths.has(file) {
      any contest in result { file_of(contest) == file }
    }
  }

  var found = List<Contest>()
  for id, contest in contests {
    invariant every done in found { file_of(done) is some(file) and not _rest.has(file) }

    if paths.get(id) is some(path) { found.push(Contest { ..contest, path }) }
  }

  found
}

pub fn RawSample.located(self, paths: Map<FileId, Text>) -> List<Contest> {
  // The sample is true to the table, to what was read of its processes and to the paths.
  claim is_sample_of(result, @listed, @lookup, paths)

  with_paths(@contests, paths)
}

pub fn Sampler.take_sample(edit self, with_parents: Bool = false) -> RawSample {
  claim identical(@selection, old @selection)
  claim if succeeds {
    identical(result.lookup.selection, @selection)
      and any lock_table.parse(_) returned listed { identical(result.listed, listed) }
  }

  // No holder is named without being confirmed in this sample.
  claim if succeeds {
    any OpenFiles.confirm(_, _) returned evidence {
      every _, contest in result.contests {
        every held in contest.held {
          if held.owner is :watched(_) { evidence.confirmed.has(held.lock) }
        }
      }
    }
  }

  // Two waiters will still be there at a second look, but one is seldom caught moving twice.
  var listed = lock_table.load()
  if listed.may_have_double { listed = lock_table.load() }
  @unreadable_lines += listed.unreadable_lines

  var lookup = Lookup.new(@selection)
  contests = find_contests(listed, edit lookup, edit @files)

  // The parents come last, so that a brief lock's holder can't be missed while they're read.
  parents = if with_parents { find_parents(contests, edit lookup) } else { Map() }
  requests = listed.waiting.filter(lock => contests.has(lock.file))
  RawSample { contests, requests, parents, listed: proof_only(listed), lookup: proof_only(lookup) }
}
