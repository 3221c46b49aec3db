// Schedules the searches of the folders, and tells the inquiries of each file that's found.
import ./folders { Folders }
import ./identity { Discovery }
import ./inquiry { Candidate, Inquiry }
import ./locks { FileId, Lock }
import ./trails { Trails }

// A wait outside the folders can last all day, and its file may yet be moved in. Searching for it
// again takes at most one part in this many of the time.
const search_spacing = 20

// A folder that's renamed during a search can hide its files from it, so the search starts again.
// This is enough for a rename and a rename back, and folders that never rest can't stop it ending.
const max_restarts = 2

pub type Searcher {
  pub readonly folders: Folders,
  sought: Set<FileId> = Set(),      // has every file that an inquiry lacks
  last_unfound: Set<Lock> = Set(),  // the newest sample's requests for files that weren't listed
  began: MonotonicTime,
  restarts: Int = 0,          // of the search that's under way
  rest_until: MonotonicTime,  // a file that was outside isn't searched for before this
  is_hurried: Bool = false,   // the next search doesn't wait for that
}

pub fn Searcher.new(take watched: Folders) -> Searcher {
  now = Clock.monotonic()
  Searcher { folders: watched, began: now, rest_until: now }
}

// Call this for each sample, with its requests for files that weren't listed.
pub fn Searcher.note_unfound(edit self, take unfound: Set<Lock>) {
  for request in unfound { @sought.add(request.file) }

  // A wait that has just begun may be for a new file, and after one ends its inode may be reused.
  lasting = files_of(unfound.intersection(@last_unfound))
  if files_of(unfound.union(@last_unfound)) != lasting { @hurry() }
  @last_unfound = unfound
}

fn files_of(requests: Set<Lock>) -> Set<FileId> { Set.of(requests.map(request => request.file)) }

// Cuts short the rest between searches.
pub fn Searcher.hurry(edit self) { @is_hurried = true }

// A file that's renamed during a long search can slip past it. So one that has only now gone
// missing gets a second search, unless the first was over before the next sample.
pub fn is_oldest_answered(inquiries: Deque<Inquiry>, followed: Trails) -> Bool {
  claim if result { inquiries.size > 0 }

  oldest = inquiries.first() else return false
  oldest.requests.all(
    (id, requests) => not oldest.lacks(id) or match followed.last_location(requests) {
      none | some(:inside(_)) => oldest.searches >= min(inquiries.size, 2)
      some(:gone(_) | :outside) => oldest.searches >= 1
    }
  )
}

// Searches until there's news for the inquiries, and begins a search if the oldest needs one.
// Returns false if the deadline comes first, or if no search is due.
pub fn Searcher.work(
  edit self,
  edit inquiries: Deque<Inquiry>,
  followed: Trails,
  deadline: MonotonicTime?,
) -> Bool {
  claim inquiries.size == old inquiries.size
  claim result or deadline is not none or inquiries.size == 0

  if inquiries.first() is some(oldest) {
    if not oldest.is_in_search {
      if deadline is not none and @can_rest(oldest, followed) { return false }
      @begin(edit inquiries)
    }
  } else if not @folders.is_searching() {
    return false
  }

  @search(edit inquiries, deadline)
}

fn Searcher.can_rest(self, oldest: Inquiry, followed: Trails) -> Bool {
  not @is_hurried
    and not @folders.is_searching()
    and Clock.monotonic() < @rest_until
    and oldest.requests.all(
      (id, requests) => not oldest.lacks(id) or followed.last_location(requests) is some(:outside)
    )
}

// A search that began before a sample can't show that its file is missing, so it's started again.
// That's done only for the oldest sample, or new ones could keep any search from ending.
fn Searcher.begin(edit self, edit inquiries: Deque<Inquiry>) {
  @began = Clock.monotonic()
  @restarts = 0
  @is_hurried = false
  @folders.begin_search()
  @sought = Set()
  for edit inquiry in inquiries {
    inquiry.is_in_search = true
    @sought.extend(inquiry.requests.keys().filter(id => inquiry.lacks(id)))
  }
}

fn Searcher.search(edit self, edit inquiries: Deque<Inquiry>, deadline: MonotonicTime?) -> Bool {
  claim result or deadline is not none

  loop {
    lead: FileId? = if @folders.step() is some(id) and @sought.has(id) { id } else { none }
    if lead is some(id) { @look_for(id, edit inquiries) }

    // A file that was just seen is still sought if its path has changed under the search.
    has_slipped = lead is some(id) and @sought.has(id)
    if has_slipped or (@folders.has_lost_folder() and not @sought.is_empty()) { @restart() }

    if not @folders.is_searching() {
      @end(edit inquiries)
      return true
    }

    if lead is not none { return true }
    if deadline is some(end) and Clock.monotonic() >= end { return false }
  }
}

fn Searcher.look_for(edit self, id: FileId, edit inquiries: Deque<Inquiry>) {
  sighting = @folders.find(id) else return
  dating = sighting.date()
  @sought.swap_remove(id)
  for edit inquiry in inquiries {
    if not inquiry.lacks(id) { continue }
    goes_on = inquiry.requests[id].any(request => @last_unfound.has(request))
    discovery: Discovery = if goes_on { :during_wait(dating) } else { :after_wait(dating) }
    inquiry.consider([Candidate { id, path: sighting.real_path, discovery }])
  }
}

fn Searcher.restart(edit self) {
  if @restarts == max_restarts { return }
  @restarts += 1
  @folders.begin_search()
}

fn Searcher.end(edit self, edit inquiries: Deque<Inquiry>) {
  for id in @sought.keys() { @look_for(id, edit inquiries) }
  for edit inquiry in inquiries {
    if inquiry.is_in_search { inquiry.searches += 1 }
    inquiry.is_in_search = false
  }

  @rest_until = @began + (Clock.monotonic() - @began) * search_spacing
}
