import ./examples { reading }
import ./newsroom { set_open_file }

with Fs, Disk, FileInfo, FileControl = newsroom.new_disk()

fn open_story(pid: Pid, descriptor: Int, has_lock: Bool, inode: u64? = 7) {
  set_open_file(pid, descriptor, if has_lock { [reading(pid, 0, 9)] } else { [] }, inode)
}

test "the file that last had the lock is read first, even after a miss or on an old kernel" {
  inode: u64? = each(7, none)
  used = each(0..5)
  var files = OpenFiles.new()
  for descriptor in 0..5 { open_story(1, descriptor, false, inode) }
  for has_lock in [true, false] {
    open_story(1, used, has_lock, inode)
    expect files.confirm([reading(1, 0, 9)]).confirmed.has(reading(1, 0, 9)) == has_lock
  }

  open_story(1, used, true, inode)
  reads = Fs.read.calls.size
  expect files.confirm([reading(1, 0, 9)]).confirmed.has(reading(1, 0, 9))
  expect Fs.read.calls.size == reads + 1
}

test "processes that have exited are forgotten, and one that lives on isn't" {
  var files = OpenFiles.new()
  for pid in 1..=20 {
    open_story(pid, 3, has_lock: true)
    _ = files.confirm([reading(pid, 0, 9)])
    if pid > 1 { io.remove_tree("/proc/{pid}") }
    expect files.known.has(1) and files.known.size <= 4
  }
}
