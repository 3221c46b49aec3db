// Follows each request from sample to sample, so that a wait is still counted after its file has
// gone from the folders.
import ./locks { FileId, Lock }

// A busy table loses entries, so a request is over only once it has been missing for both of these.
const samples_until_over = 3
const time_until_over = 1s

pub type Location =
  | inside(path: Text)
  | gone(last_path: Text)  // no name in the folders leads to it, but a wait for it goes on
  | outside

fn Location.shown(self) -> Text? {
  match self {
    :inside(path) => path
    :gone(last_path) => "(gone) {last_path}"
    :outside => none
  }
}

// Where a request's file was in the last sample that had the request.
type Trail { location: Location, misses: Int = 0, first_missed: MonotonicTime? = none }

fn Trail.note_miss(edit self, sampled: MonotonicTime) {
  @misses += 1
  if @first_missed is none { @first_missed = sampled }
}

fn Trail.is_over(self, sampled: MonotonicTime) -> Bool {
  @misses >= samples_until_over
    and @first_missed is some(first)
    and sampled - first >= time_until_over
}

pub type Trails { by_request: Map<Lock, Trail> = Map() }

pub fn Trails.new() -> Trails { Trails {} }

// It's the same file only if one of its requests goes on from an earlier sample. Otherwise its
// inode may have been reused. So a newcomer is taken to be outside while the others are missed, and
// that mustn't hide them when they're back.
pub fn Trails.last_location(self, requests: [Lock]) -> Location? {
  trails = requests.filter_map(request => @by_request.get(request))
  trails.min_by(trail => (trail.location is :outside, trail.misses))?.location
}

pub fn Trails.was_inside(self, requests: [Lock]) -> Bool {
  @last_location(requests) is some(:inside(_))
}

// Takes a sample's requests, and the paths of those of its files that were in the folders. Returns
// the paths to show, which include those of files that have gone.
pub fn Trails.follow(
  edit self,
  by_file: Map<FileId, List<Lock>>,
  paths: Map<FileId, Text>,
  sampled: MonotonicTime,
) -> Map<FileId, Text> {
  var shown = Map<FileId, Text>(), trails = Map<Lock, Trail>()
  for id, requests in by_file {
    location: Location = match (paths.get(id), @last_location(requests)) {
      (some(path), _) => :inside(path)
      (none, some(:inside(last) | :gone(last))) => :gone(last)
      (none, none | some(:outside)) => :outside
    }

    if location.shown() is some(path) { shown[id] = path }
    for request in requests { trails[request] = Trail { location } }
  }

  // A file that's still inside may be gone by the time that its request is seen again.
  for request, edit trail in @by_request {
    if trails.has(request) or trail.location is :outside { continue }
    trail.note_miss(sampled)
    if not trail.is_over(sampled) { trails[request] = trail }
  }

  @by_request = trails
  shown
}
