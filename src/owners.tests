import ./examples { file, flock_by, process, reading, writing }
import ./newsroom { set_open_file, set_process }

with Fs, Disk, FileInfo, FileControl = newsroom.new_disk()

// The process reads bytes 0 to 9.
fn start(pid: Pid, name: Str = "job", started: Int = 1, parent: Int = 1) {
  set_open_file(pid, 3, [reading(pid, 0, 9)])
  set_process(pid, name, started, parent)
}

fn holder_of(lock: Lock, selection: Selection = Selection {}) -> Owner {
  var lookup = Lookup.new(selection), files = OpenFiles.new()
  lookup.confirm([lock], edit files)
  lookup.holder(lock)
}

fn give_open_flock(pid: Pid, inode: u64) {
  set_open_file(pid, 0, [])
  set_open_file(pid, 9, [Lock { ..flock_by(pid), file: file(inode) }])
}

test "a name can't pass itself off as the other fields" {
  name = each("a b", ") S 1 (", "two\nlines", "")
  start(5, name, 77)
  expect find_process(5) == Process { pid: 5, started: 77, name }
}

test "a POSIX lock belongs to the process with its pid, if there still is one" {
  start(5)
  expect holder_of(reading(5, 0, 9)) == :watched(process(5))
  expect holder_of(reading(6, 0, 9)) == :unidentified
  expect holder_of(reading(none, 0, 9)) == :unidentified
}

test "an flock is blamed only on a process that's seen to have it" {
  start(5)
  expect holder_of(flock_by(5)) == :unidentified
  give_open_flock(5, 8)
  expect holder_of(flock_by(5)) == :unidentified
  give_open_flock(5, 7)
  expect holder_of(flock_by(5)) == :watched(process(5))
  Fs.denied = ["/proc/5/fdinfo"]
  expect holder_of(flock_by(5)) == :unidentified
}

test "a given pid stops being watched once it's reused" {
  selection = Selection { processes: [process(5)] }
  start(5, "renamed")
  start(6)
  expect holder_of(reading(5, 0, 9), selection) is :watched(_)
  expect holder_of(reading(6, 0, 9), selection) == :unwatched
  start(5, "job", 2)
  expect holder_of(reading(5, 0, 9), selection) == :unwatched
}

test "a given name is matched whole, or as far as the kernel keeps it" {
  selection = Selection { names: ["render", "publish-front-page"] }
  start(5, "render")
  start(6, "renderer")
  start(7, "publish-front-p")
  expect holder_of(reading(5, 0, 9), selection) is :watched(_)
  expect holder_of(reading(6, 0, 9), selection) == :unwatched
  expect holder_of(reading(7, 0, 9), selection) is :watched(_)
}

test "a process that has gone is still ruled out by its pid, unless a name might have matched" {
  gone = reading(6, 0, 9)
  expect holder_of(gone, Selection { processes: [process(5)] }) == :unwatched
  expect holder_of(gone, Selection { processes: [process(6)] }) == :unidentified
  expect holder_of(gone, Selection { processes: [process(5)], names: ["job"] }) == :unidentified
}

test "an flock is confirmed on any of the process's files, even if another can't be read" {
  start(5)
  give_open_flock(5, 7)
  Fs.denied = ["/proc/5/fdinfo/0"]
  expect holder_of(flock_by(5)) == :watched(process(5))
}

test "another process's flock, on a file that was inherited, confirms nothing" {
  start(5)
  start(6)
  give_open_flock(5, 7)
  Fs.files["/proc/6/fdinfo/9"] = Fs.files["/proc/5/fdinfo/9"]
  expect holder_of(flock_by(6)) == :unidentified
  expect holder_of(Lock { ..flock_by(5), mode: :shared }) == :unidentified
}

// Its taker shared its open files with another process, and exited. The table still has its pid.
test "a POSIX lock isn't blamed on a process that only has its taker's pid" {
  start(5, "innocent", started: 2)
  expect holder_of(writing(5, 0, 9)) == :unidentified
}

test "a thread isn't a process" {
  Fs.files["/proc/6531/stat"] = concat([
    "6531 (python3) R 6152 6152 1557 0 -1 4194368 2859 6571 0 0 4 2 3 1 20 0 2 0 118105 92483584 ",
    "3337 18446744073709551615 94776811008000 94776811008341 140734034594704 0 0 0 0 16781312 2 ",
    "0 0 0 -1 2 0 0 0 0 0 94776811019696 94776811020312 94776997916672 140734034601849 ",
    "140734034602057 140734034602057 140734034603983 0\n",
  ])

  expect find_process(6531) is none
}

// Returns a lookup that has named process 5.
fn lookup_with_child(selection: Selection = Selection {}) -> Lookup {
  var lookup = Lookup.new(selection)
  expect lookup.by_pid(reading(5, 0, 9)) == :watched(process(5))
  lookup
}

fn parent_of_child(selection: Selection = Selection {}) -> Process? {
  var lookup = lookup_with_child(selection)
  lookup.parent(process(5))
}

test "the direct parent is found, even if its child has just exited" {
  start(3)
  start(4, parent: 3)
  start(5, parent: 4)
  var lookup = lookup_with_child()
  io.remove("/proc/5/stat")
  expect lookup.parent(process(5)) == process(4)
}

test "there's no parent if its pid is 0, or it has gone, or it's hidden" {
  start(4)
  start(5, parent: each(0, 3, 4))
  Fs.denied = ["/proc/4/stat"]
  expect parent_of_child() is none
}

test "a later process with the parent's pid isn't the parent" {
  start(4, started: 2)
  start(5, parent: 4)
  expect parent_of_child() is none
}

test "a parent is named only if it's one of the given processes" {
  nightly = Process { pid: 4, started: 0, name: "nightly" }
  start(4, "nightly", started: 0)
  start(5, parent: 4)
  expect parent_of_child(Selection { names: ["job"] }) is none
  expect parent_of_child(Selection { processes: [process(5)] }) is none
  expect parent_of_child(Selection { names: ["job", "nightly"] }) == nightly
  expect parent_of_child(Selection { processes: [process(5), nightly] }) == nightly
}
