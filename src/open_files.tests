import system { FakeDisk }
import ./examples { reading }

with Fs, Disk, FileInfo, FileControl = FakeDisk.new()

fn open_story(pid: Pid, descriptor: Int, has_lock: Bool, inode_line: Str = "ino:\t7\n") {
  lock = if has_lock { "lock:\t1: POSIX  ADVISORY  READ {pid} 08:01:7 0 9\n" } else { "" }
  Fs.files["/proc/{pid}/fdinfo/{descriptor}"] = concat([inode_line, lock])
}

test "the file that last had the lock is read first, even after a miss or on an old kernel" {
  (inode_line, used) = (each("ino:\t7\n", ""), each(0..5))
  var files = OpenFiles.new()
  for descriptor in 0..5 { open_story(1, descriptor, false, inode_line) }
  for has_lock in [true, false] {
    open_story(1, used, has_lock, inode_line)
    expect files.confirm([reading(1, 0, 9)]).confirmed.has(reading(1, 0, 9)) == has_lock
  }

  open_story(1, used, true, inode_line)
  reads = Fs.read.calls.size
  expect files.confirm([reading(1, 0, 9)]).confirmed.has(reading(1, 0, 9))
  expect Fs.read.calls.size == reads + 1
}

test "processes that have exited are forgotten, and one that lives on isn't" {
  var files = OpenFiles.new()
  for pid in 1..=20 {
    open_story(pid, 3, has_lock: true)
    _ = files.confirm([reading(pid, 0, 9)])
    if pid > 1 { io.remove_tree("/proc/{pid}") }
    expect files.known.has(1) and files.known.size <= 4
  }
}
