// Holds each sample until the paths of its files are known, so that sampling can go on while the
// folders are searched.
import ./folders { Folders }
import ./inquiry { Inquiry }
import ./locks { FileId, Lock }
import ./searcher { Searcher }
import ./trails { Trails }

pub type Backlog<T: Copy> {
  pub readonly samples: Deque<T> = Deque(),  // the oldest comes first
  inquiries: Deque<Inquiry> = Deque(),
  searcher: Searcher,
  trails: Trails = Trails.new(),  // as of the last sample that left
}
  claim @inquiries.size == @samples.size

pub fn Backlog.new<T: Copy>(take watched: Folders) -> Backlog<T> {
  claim result.samples.size == 0

  Backlog { searcher: Searcher.new(watched) }
}

// `sampled` is a time just before the table was read.
pub fn Backlog.add(edit self, take sample: T, requests: [Lock], sampled: MonotonicTime) {
  claim identical(@samples.into_list(), (old @samples).into_list() + [old sample])

  // A search would put off the next sample, and that would skew the totals.
  claim Folders.step never called

  inquiry = Inquiry.open(requests, sampled, @searcher.folders, @trails)
  @searcher.note_unfound(Set.of(requests.filter(request => inquiry.lacks(request.file))))
  @samples.push_back(sample)
  @inquiries.push_back(inquiry)
}

// Returns the oldest sample, with the paths to show for its files, as soon as they're known.
// Returns none once it has searched until `deadline`, or if there's nothing left to do.
pub fn Backlog.next(edit self, deadline: MonotonicTime?) -> (T, Map<FileId, Text>)? {
  // Each sample leaves once, in its turn.
  claim match result {
    some((sample, _)) => (old @samples).size > 0
      and identical(sample, (old @samples)[0])
      and identical(@samples.into_list()[..], (old @samples).into_list()[1..])
    none => identical(@samples, old @samples) and (deadline is not none or @samples.size == 0)
  }

  while not searcher.is_oldest_answered(@inquiries, @trails) {
    if not @searcher.work(edit @inquiries, @trails, deadline) { return none }
  }

  (sample, inquiry) = (@samples.remove(0), @inquiries.remove(0))
  paths = inquiry.paths(@trails)
  (sample, @trails.follow(inquiry.requests, paths, inquiry.sampled))
}

// Cuts short the rest between searches.
pub fn Backlog.hurry(edit self) { @searcher.hurry() }

// Every path that a search had to pass over.
pub fn Backlog.unreadable_paths(self) -> List<Text> { @searcher.folders.unreadable.keys() }
