// The stages of the proof that a sample is true to the lock table.
part of sampler

// Says that there's a contest for each file on which a kept waiter waits.
spec fn are_contests_of(
  contests: Map<FileId, Contest>,
  waiting: [Lock],
  held: [Lock],
  lookup: Lookup,
) -> Bool {
  (every lock in waiting {
    lookup.pid_on_record(lock) is not none and if is_kept(lock, lookup) { contests.has(lock.file) }
  })
    and every file, contest in contests {
      has_its_waiters(contest, file, waiting, lookup) and has_its_blockers(contest, held, lookup)
    }
}

// Says that `found` has some of the contests, once each, with their paths filled in.
spec fn are_located(
  found: [Contest],
  contests: Map<FileId, Contest>,
  paths: Map<FileId, Text>,
) -> Bool {
  (every contest in found {
    file_of(contest) is some(file)
      and paths.get(file) == contest.path
      and contests.get(file) is some(before)
      and before.held == contest.held
      and before.waiting == contest.waiting
  }) and found.all_distinct(contest => file_of(contest))
}
