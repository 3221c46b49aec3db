// Keeps what's known so far of one sample's files.
import ./folders { Folders }
import ./identity { Discovery, Verdict }
import ./lock_table
import ./locks { FileId, Lock }
import ./trails { Trails }

// A file in the folders that has the inode of one of the sample's.
pub data Candidate { id: FileId, path: Text, discovery: Discovery }

data Found { path: Text, verdict: Verdict }

pub type Inquiry {
  pub readonly sampled: MonotonicTime,
  pub readonly requests: Map<FileId, List<Lock>>,
  found: Map<FileId, Found> = Map(),
  pub is_in_search: Bool = false,  // the search that's under way began after the sample
  pub searches: Int = 0,           // how many such searches have ended
}

// A file that's already listed gets its path now, since it may have moved by the sample's turn.
pub fn Inquiry.open(
  requests: [Lock],
  sampled: MonotonicTime,
  watched: Folders,
  followed: Trails,
) -> Inquiry {
  var inquiry = Inquiry { sampled, requests: requests.group_by(request => request.file) }
  candidates = inquiry.requests.filter_map((id, for_file) => {
    sighting = try watched.find(id)

    // A file can be made again, with its old name and inode, even while a sample is taken.
    discovery: Discovery = if followed.was_inside(for_file) {
      :followed
    } else {
      :listed(sighting.date())
    }

    Candidate { id, path: sighting.real_path, discovery }
  })

  inquiry.consider(candidates)
  inquiry
}

pub fn Inquiry.lacks(self, id: FileId) -> Bool { not @found.has(id) and @requests.has(id) }

// A table that can't be read shows no wait to be going on.
fn requests_now() -> Set<Lock> {
  listed = lock_table.load() catch _ { return Set() }
  Set.of(listed.waiting)
}

// This reads the lock table at most once, however many of the files are in doubt.
pub fn Inquiry.consider(edit self, candidates: [Candidate]) {
  var waiting: Set<Lock>? = none
  for candidate in candidates {
    verdict = identity.judge(candidate.discovery, @sampled, () => {
      if waiting is none { waiting = requests_now() }
      waiting is some(now) and @requests[candidate.id].any(request => now.has(request))
    })

    @found[candidate.id] = Found { path: candidate.path, verdict }
  }
}

// The paths of the sample's files that were in the folders. `followed` is as of the sample before.
pub fn Inquiry.paths(self, followed: Trails) -> Map<FileId, Text> {
  var paths = Map<FileId, Text>()
  for id, found in @found {
    if identity.is_counted(found.verdict, followed.was_inside(@requests[id])) {
      paths[id] = found.path
    }
  }

  paths
}
