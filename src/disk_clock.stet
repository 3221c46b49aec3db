// What can be told from the times that the disk keeps, and all that's assumed about its clock.
import file_details
import system { FileTime }

// A folder that changes twice within one tick of the disk's clock keeps its time. FAT has the
// longest tick.
const longest_tick = 2s

// Linux takes a file's times from a clock that can be two ticks behind, and a tick can be 10ms.
// Dating relies on this, so it can go wrong on a disk that rounds them further.
const max_lag = 20ms

// Returns true if a folder's next change is sure to give it a later time than this one.
pub fn is_settled(changed: FileTime) -> Bool { changed < FileTime.of(Clock.now() - longest_tick) }

// When a file was found, and how long it had been there by then, at least.
pub data Dating { found: MonotonicTime, age: Duration }

fn last_changed(path: Path) -> Moment? {
  metadata = file_details.metadata(path, follow: true) catch _ { none }
  metadata?.changed.moment()
}

// To make a file or move it changes both the file and its folder, so it came no later than either
// last changed. A time in the future says nothing.
pub fn Dating.of(file: Path, folder: Path?) -> Dating {
  now = Clock.now()
  of_file = last_changed(file) else now
  of_folder = if folder is some(path) { last_changed(path) else now } else { now }
  Dating { found: Clock.monotonic(), age: max(now - min(of_file, of_folder), 0s) }
}

// Returns true if the file was there at `time`, however far the disk's clock lags.
pub fn Dating.is_surely_before(self, time: MonotonicTime) -> Bool {
  (@found - time) + max_lag < @age
}

// Returns true if the file was there at `time`, or came so soon after that the lag could hide it.
pub fn Dating.is_before_or_around(self, time: MonotonicTime) -> Bool {
  @found - time <= max(@age, max_lag)
}
