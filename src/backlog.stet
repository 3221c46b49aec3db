// Holds each sample until the paths of its files are known, so that sampling can go on while the
// folders are searched.
import ./folders { Folders }
import ./identity { Discovery }
import ./inquiry { Candidate, Inquiry }
import ./locks { FileId, Lock }
import ./trails { Trails }

// A wait outside the folders can last all day, and its file may yet be moved in. Searching for it
// again takes at most one part in this many of the time.
const search_spacing = 20

// A folder that's renamed during a search can hide its files from it, so the search starts again.
// This is enough for a rename and a rename back, and folders that never rest can't stop it ending.
const max_restarts = 2

pub type Backlog<T: Copy> {
  pub readonly samples: Deque<T> = Deque(),  // the oldest comes first
  pub readonly folders: Folders,
  inquiries: Deque<Inquiry> = Deque(),
  sought: Set<FileId> = Set(),      // has every file that an inquiry lacks
  trails: Trails = Trails.new(),    // as of the last sample that left
  last_unfound: Set<Lock> = Set(),  // the newest sample's requests for files that weren't listed
  search_began: MonotonicTime,
  restarts: Int = 0,          // of the search that's under way
  rest_until: MonotonicTime,  // a file that was outside isn't searched for before this
  is_hurried: Bool = false,   // the next search doesn't wait for that
}
  claim @inquiries.size == @samples.size

pub fn Backlog.new<T: Copy>(take watched: Folders) -> Backlog<T> {
  claim result.samples.size == 0

  now = Clock.monotonic()
  Backlog { folders: watched, search_began: now, rest_until: now }
}

// `sampled` is a time just before the table was read.
pub fn Backlog.add(edit self, take sample: T, requests: [Lock], sampled: MonotonicTime) {
  claim identical(@samples.into_list(), (old @samples).into_list() + [old sample])

  // A search would put off the next sample, and that would skew the totals.
  claim Folders.step never called

  inquiry = Inquiry.open(requests, sampled, @folders, @trails)

  // A wait that has just begun may be for a new file, and after one ends its inode may be reused.
  unfound = Set.of(requests.filter(request => inquiry.lacks(request.file)))
  lasting = files_of(unfound.intersection(@last_unfound))
  if files_of(unfound.union(@last_unfound)) != lasting { @is_hurried = true }
  @last_unfound = unfound

  @samples.push_back(sample)
  @inquiries.push_back(inquiry)
}

fn files_of(requests: Set<Lock>) -> Set<FileId> { Set.of(requests.map(request => request.file)) }

// Cuts short the rest between searches.
pub fn Backlog.hurry(edit self) { @is_hurried = true }

fn Backlog.look_for(edit self, id: FileId) {
  sighting = @folders.find(id) else return
  dating = sighting.date()
  @sought.swap_remove(id)
  for edit inquiry in @inquiries {
    if not inquiry.lacks(id) { continue }
    goes_on = inquiry.requests[id].any(request => @last_unfound.has(request))
    discovery: Discovery = if goes_on { :during_wait(dating) } else { :after_wait(dating) }
    inquiry.consider([Candidate { id, path: sighting.real_path, discovery }])
  }
}

// Returns the oldest sample, with the paths to show for its files, as soon as they're known.
// Returns none once it has searched until `deadline`, or if there's nothing left to do.
pub fn Backlog.next(edit self, deadline: MonotonicTime?) -> (T, Map<FileId, Text>)? {
  // Each sample leaves once, in its turn.
  claim match result {
    some((sample, _)) => (old @samples).size > 0
      and identical(sample, (old @samples)[0])
      and identical(@samples.into_list()[..], (old @samples).into_list()[1..])
    none => identical(@samples, old @samples) and (deadline is not none or @samples.size == 0)
  }

  loop {
    if @inquiries.first() is some(oldest) {
      if @is_answered(oldest) { return @release() }
      if not oldest.is_in_search {
        if deadline is not none and @can_rest(oldest) { return none }
        @begin_search()
      }
    } else if not @folders.is_searching() {
      return none
    }

    if not @search(deadline) { return none }
  }
}

// A file that's renamed during a long search can slip past it. So one that has only now gone
// missing gets a second search, unless the first was over before the next sample.
fn Backlog.is_answered(self, oldest: Inquiry) -> Bool {
  oldest.requests.all(
    (id, requests) => not oldest.lacks(id) or match @trails.last_location(requests) {
      none | some(:inside(_)) => oldest.searches >= min(@inquiries.size, 2)
      some(:gone(_) | :outside) => oldest.searches >= 1
    }
  )
}

fn Backlog.can_rest(self, oldest: Inquiry) -> Bool {
  not @is_hurried
    and not @folders.is_searching()
    and Clock.monotonic() < @rest_until
    and oldest.requests.all(
      (id, requests) => not oldest.lacks(id) or @trails.last_location(requests) is some(:outside)
    )
}

fn Backlog.release(edit self) -> (T, Map<FileId, Text>) {
  require @samples.size > 0

  (sample, inquiry) = (@samples.remove(0), @inquiries.remove(0))
  (sample, @trails.follow(inquiry.requests, inquiry.paths(@trails), inquiry.sampled))
}

// A search that began before a sample can't show that its file is missing, so it's started again.
// That's done only for the oldest sample, or new ones could keep any search from ending.
fn Backlog.begin_search(edit self) {
  @search_began = Clock.monotonic()
  @restarts = 0
  @is_hurried = false
  @folders.begin_search()
  @sought = Set()
  for edit inquiry in @inquiries {
    inquiry.is_in_search = true
    @sought.extend(inquiry.requests.keys().filter(id => inquiry.lacks(id)))
  }
}

// Searches until there's news for the inquiries. Returns false if the deadline comes first.
fn Backlog.search(edit self, deadline: MonotonicTime?) -> Bool {
  claim result or deadline is not none

  loop {
    lead: FileId? = if @folders.step() is some(id) and @sought.has(id) { id } else { none }
    if lead is some(id) { @look_for(id) }

    // A file that was just seen is still sought if its path has changed under the search.
    has_slipped = lead is some(id) and @sought.has(id)
    if has_slipped or (@folders.has_lost_folder() and not @sought.is_empty()) { @restart_search() }

    if not @folders.is_searching() {
      @end_search()
      return true
    }

    if lead is not none { return true }
    if deadline is some(end) and Clock.monotonic() >= end { return false }
  }
}

fn Backlog.restart_search(edit self) {
  if @restarts == max_restarts { return }
  @restarts += 1
  @folders.begin_search()
}

fn Backlog.end_search(edit self) {
  for id in @sought.keys() { @look_for(id) }
  for edit inquiry in @inquiries {
    if inquiry.is_in_search { inquiry.searches += 1 }
    inquiry.is_in_search = false
  }

  @rest_until = @search_began + (Clock.monotonic() - @search_began) * search_spacing
}
