import ./examples { id_at }
import ./locks { Device }
import ./newsroom

with Fs, Disk, FileInfo, FileControl = newsroom.new_disk()

fn Folders.path_of(edit self, id: FileId) -> Text? {
  if @find(id) is none { @refresh() }
  @find(id)?.real_path
}

test "files and folders below a watched folder are found, and others aren't" {
  file_details.make_symlink("/other", "/news/shortcut")
  var folders = Folders.open(["/news"])
  expect folders.path_of(id_at("/news/front")) == "/news/front"
  expect folders.path_of(id_at("/news/sport/scores")) == "/news/sport/scores"
  expect folders.path_of(id_at("/news/sport")) == "/news/sport"
  expect folders.path_of(id_at("/other/ledger")) is none
  expect folders.path_of(FileId { ..id_at("/news/front"), device: Device { major: 9, minor: 9 } })
    is none
}

test "a named pipe is found" {
  file_details.make_pipe("/news/queue", 0o600)
  var folders = Folders.open(["/news"])
  expect folders.path_of(id_at("/news/queue")) == "/news/queue"
}

test "a folder may be given by a link, or twice" {
  file_details.make_symlink("/news", "/desk")
  var folders = Folders.open(["/desk", "/news/sport"])
  expect folders.path_of(id_at("/news/sport/scores")) == "/news/sport/scores"
  expect folders.path_of(id_at("/news/front")) == "/news/front"
}

test "only a folder can be watched" {
  expect Folders.open(["/nowhere"]) fails io.Error { reason: :missing, .. }
  expect Folders.open(["/news/front"]) fails io.Error { reason: :not_folder, .. }
}

test "a file that's made or renamed later is found" {
  var folders = Folders.open(["/news"])
  io.make_folders("/news/late")
  io.save("/news/late/extra", "")
  id = id_at("/news/late/extra")
  expect folders.path_of(id) == "/news/late/extra"
  io.rename("/news/late/extra", "/news/sport/extra")
  expect folders.path_of(id) == "/news/sport/extra"
}

test "a name that has passed to another file isn't given to the old one" {
  var folders = Folders.open(["/news"])
  io.rename("/news/front", "/other/front")
  io.save("/news/front", "new")
  expect folders.path_of(id_at("/other/front")) is none
}

fn folders_listed() -> Int {
  FileInfo.read_names.calls.count(call => call.result is :ok([]))
}

test "a search comes across every new name before any old one" {
  Fs.time = 0
  for path in ["/news/front", "/news/sport/scores"] { io.save(system.any_path(path), "") }
  var folders = Folders.open(["/news"]), seen = List<FileId>()
  Fs.time = 1_000_000_000
  io.save("/news/extra", "")
  io.save("/news/sport/extra", "")
  folders.begin_search()
  while folders.is_searching() {
    if folders.step() is some(id) { seen.push(id) }
    expect (seen + [id_at("/news/front")]).all(id => folders.find(id) is not none)
  }

  expect seen.has(id_at("/news/extra")) and seen.has(id_at("/news/sport/extra"))
  expect seen.last_items(2) == [id_at("/news/sport/scores"), id_at("/news/front")]
}

test "a folder whose names can't be read to the end is noted" {
  FileInfo.read_names.answer_next(:failed(:other))
  expect Folders.open(["/news"]).unreadable.keys() == ["/news"]
}

test "a search lists only the folders that have changed" {
  Fs.time = 0
  io.make_folders("/archive/a")
  io.make_folders("/archive/b")
  var folders = Folders.open(["/archive"])
  listed = folders_listed()
  Fs.time = 1_000_000_000
  io.save("/archive/b/new", "")
  expect folders.path_of(id_at("/archive/b/new")) == "/archive/b/new"
  expect folders_listed() == listed + 1
}

test "a folder that had only just changed is listed again, since its time may hide another change" {
  Fs.time = Clock.now().micros() * 1000
  io.make_folders("/archive")
  var folders = Folders.open(["/archive"])
  listed = folders_listed()
  expect folders.path_of(id_at("/other/ledger")) is none
  expect folders_listed() == listed + 1
}

test "a folder that can't be listed is noted, and the rest are still watched" {
  Fs.denied = ["/news/sport"]
  var folders = Folders.open(["/news"])
  expect folders.unreadable.keys() == ["/news/sport"]
  expect folders.path_of(id_at("/news/front")) == "/news/front"
}

test "a name that has become a link isn't shown for the file that it leads to" {
  var folders = Folders.open(["/news"])
  (front, scores) = (id_at("/news/front"), id_at("/news/sport/scores"))
  io.rename("/news/front", "/other/front")
  file_details.make_symlink("/other/front", "/news/front")
  expect folders.path_of(front) is none
  io.rename("/news/sport", "/news/archive")
  file_details.make_symlink("/news/archive", "/news/sport")
  expect folders.path_of(scores) == "/news/archive/scores"
}

test "a link that has a removed file's name and inode isn't that file" {
  var folders = Folders.open(["/news"])
  id = id_at("/news/front")
  io.remove("/news/front")
  file_details.make_symlink("/other/ledger", "/news/front")
  expect io.stat_no_follow("/news/front") is some(link) and id_of(id.device, link.inode) == id
  expect folders.path_of(id) is none
}

test "a given link that's pointed elsewhere is followed, and the other folders stay watched" {
  Fs.time = 0
  io.make_folders("/monday")
  io.save("/monday/front", "")
  file_details.make_symlink("/monday", "/today")
  var folders = Folders.open(["/monday", "/today"])
  io.remove("/today")
  file_details.make_symlink("/other", "/today")
  expect folders.path_of(id_at("/other/ledger")) == "/other/ledger"
  expect folders.path_of(id_at("/monday/front")) == "/monday/front"
}

test "a watched folder that's removed is found again when it comes back" {
  var folders = Folders.open(["/news"])
  io.remove_tree("/news")
  expect folders.path_of(id_at("/other/ledger")) is none
  io.make_folders("/news")
  io.save("/news/front", "")
  expect folders.path_of(id_at("/news/front")) == "/news/front"
  expect folders.unreadable.is_empty()
}

test "a folder that's renamed while it's listed, and renamed back, still has all its files" {
  Fs.time = 0
  io.make_folders("/site/desk/archive")
  for name in ["a", "b", "c"] { io.save("/site/desk/archive/{name}", "") }
  var folders = Folders.open(["/site"])
  Fs.time = 1_000_000_000
  io.save("/site/desk/archive/new", "")
  folders.begin_search()
  while folders.step() != id_at("/site/desk/archive/new") {}
  io.rename("/site/desk", "/site/desk.tmp")
  while folders.is_searching() { _ = folders.step() }
  io.rename("/site/desk.tmp", "/site/desk")
  for name in ["a", "b", "c"] {
    expect folders.path_of(id_at("/site/desk/archive/{name}")) == "/site/desk/archive/{name}"
  }
}

test "a search keeps at most one folder open, however many it has yet to finish" {
  for desk in 0..10 {
    io.make_folders("/news/{desk}")
    io.save("/news/{desk}/story", "")
  }

  var folders = Folders.open(["/news"])
  folders.begin_search()
  while folders.is_searching() {
    _ = folders.step()
    expect folders.search.drafts.count(draft => draft.opened is not none) <= 1
  }
}
