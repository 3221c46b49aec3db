import system { FakeDisk }

fn newsroom() -> FakeDisk {
  var disk = FakeDisk.new()
  for path in ["/proc/self/mountinfo", "/news/front", "/news/sport/scores", "/other/ledger"] {
    disk.files[path] = []
  }

  disk
}

with Fs, Disk, FileInfo, FileControl = newsroom()

fn id_at(path: Path) -> FileId {
  stat = io.stat(path) else panic("the test made this file")
  id_of(mounts.parse("").lock_device(stat.device, "/"), stat.inode)
}

fn Folders.path_of(edit self, id: FileId) -> Text? { @locate([id]).get(id) }

test "files and folders below a watched folder are found, and others aren't" {
  file_details.make_symlink("/other", "/news/shortcut")
  var folders = Folders.open(["/news"])
  expect folders.path_of(id_at("/news/front")) == "/news/front"
  expect folders.path_of(id_at("/news/sport/scores")) == "/news/sport/scores"
  expect folders.path_of(id_at("/news/sport")) == "/news/sport"
  expect folders.path_of(id_at("/other/ledger")) is none
  expect folders.path_of(FileId { ..id_at("/news/front"), device: Device { major: 9, minor: 9 } })
    is none
}

test "a folder may be given by a link, or twice" {
  file_details.make_symlink("/news", "/desk")
  var folders = Folders.open(["/desk", "/news/sport"])
  expect folders.path_of(id_at("/news/sport/scores")) == "/news/sport/scores"
  expect folders.path_of(id_at("/news/front")) == "/news/front"
}

test "only a folder can be watched" {
  expect Folders.open(["/nowhere"]) fails io.Error { reason: :missing, .. }
  expect Folders.open(["/news/front"]) fails io.Error { reason: :not_folder, .. }
}

test "a file that's made or renamed later is found" {
  var folders = Folders.open(["/news"])
  io.make_folders("/news/late")
  io.save("/news/late/extra", "")
  id = id_at("/news/late/extra")
  expect folders.path_of(id) == "/news/late/extra"
  io.rename("/news/late/extra", "/news/sport/extra")
  expect folders.path_of(id) == "/news/sport/extra"
}

test "a replaced file keeps its path only for as long as somebody waits for it" {
  var folders = Folders.open(["/news"])
  id = id_at("/news/front")
  expect folders.path_of(id) == "/news/front"
  io.save("/news/front", "new")
  expect folders.path_of(id) == "/news/front"
  expect folders.locate([]).is_empty()
  expect folders.path_of(id) is none
}

test "a name that has passed to another file isn't given to the old one" {
  var folders = Folders.open(["/news"])
  io.rename("/news/front", "/other/front")
  io.save("/news/front", "new")
  expect folders.path_of(id_at("/other/front")) is none
}

test "a search lists only the folders that have changed" {
  Fs.time = 0
  io.make_folders("/archive/a")
  io.make_folders("/archive/b")
  var folders = Folders.open(["/archive"])
  listed = Fs.list.calls.size
  Fs.time = 1_000_000_000
  io.save("/archive/b/new", "")
  expect folders.path_of(id_at("/archive/b/new")) == "/archive/b/new"
  expect Fs.list.calls.size == listed + 1
}

test "a folder that can't be listed is noted, and the rest are still watched" {
  Fs.denied = ["/news/sport"]
  var folders = Folders.open(["/news"])
  expect folders.unreadable.keys() == ["/news/sport"]
  expect folders.path_of(id_at("/news/front")) == "/news/front"
}
