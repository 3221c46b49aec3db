import sim
import system { FakeDisk }
import tasks
import ./examples { id_at, request_for }

fn newsroom() -> FakeDisk {
  var disk = FakeDisk.new()
  for path in ["/proc/self/mountinfo", "/news/front", "/news/sport/scores", "/other/ledger"] {
    disk.files[path] = []
  }

  disk
}

with Fs, Disk, FileInfo, FileControl = newsroom()

fn Folders.path_of(edit self, id: FileId) -> Text? { @locate([request_for(id)]).get(id) }

test "files and folders below a watched folder are found, and others aren't" {
  file_details.make_symlink("/other", "/news/shortcut")
  var folders = Folders.open(["/news"])
  expect folders.path_of(id_at("/news/front")) == "/news/front"
  expect folders.path_of(id_at("/news/sport/scores")) == "/news/sport/scores"
  expect folders.path_of(id_at("/news/sport")) == "/news/sport"
  expect folders.path_of(id_at("/other/ledger")) is none
  expect folders.path_of(FileId { ..id_at("/news/front"), device: Device { major: 9, minor: 9 } })
    is none
}

test "a named pipe is found" {
  file_details.make_pipe("/news/queue", 0o600)
  var folders = Folders.open(["/news"])
  expect folders.path_of(id_at("/news/queue")) == "/news/queue"
}

test "a folder may be given by a link, or twice" {
  file_details.make_symlink("/news", "/desk")
  var folders = Folders.open(["/desk", "/news/sport"])
  expect folders.path_of(id_at("/news/sport/scores")) == "/news/sport/scores"
  expect folders.path_of(id_at("/news/front")) == "/news/front"
}

test "only a folder can be watched" {
  expect Folders.open(["/nowhere"]) fails io.Error { reason: :missing, .. }
  expect Folders.open(["/news/front"]) fails io.Error { reason: :not_folder, .. }
}

test "a file that's made or renamed later is found" {
  var folders = Folders.open(["/news"])
  io.make_folders("/news/late")
  io.save("/news/late/extra", "")
  id = id_at("/news/late/extra")
  expect folders.path_of(id) == "/news/late/extra"
  io.rename("/news/late/extra", "/news/sport/extra")
  expect folders.path_of(id) == "/news/sport/extra"
}

test "a replaced file is shown as gone, and only for as long as somebody waits for it" {
  var folders = Folders.open(["/news"])
  id = id_at("/news/front")
  expect folders.path_of(id) == "/news/front"
  io.save("/news/front", "new")
  expect folders.path_of(id) == "(gone) /news/front"
  expect folders.locate([]).is_empty()
  expect folders.path_of(id) is none
}

test "a name that has passed to another file isn't given to the old one" {
  var folders = Folders.open(["/news"])
  io.rename("/news/front", "/other/front")
  io.save("/news/front", "new")
  expect folders.path_of(id_at("/other/front")) is none
}

fn folders_listed() -> Int {
  FileInfo.read_names.calls.count(call => call.result is :ok([]))
}

test "a search comes across every new name before any old one" {
  Fs.time = 0
  for path in ["/news/front", "/news/sport/scores"] { io.save(system.any_path(path), "") }
  var folders = Folders.open(["/news"]), seen = List<FileId>()
  Fs.time = 1_000_000_000
  io.save("/news/extra", "")
  io.save("/news/sport/extra", "")
  folders.begin_search()
  while folders.is_searching() {
    if folders.step() is some(id) { seen.push(id) }
    expect (seen + [id_at("/news/front")]).all(id => folders.find(id) is not none)
  }

  expect seen.has(id_at("/news/extra")) and seen.has(id_at("/news/sport/extra"))
  expect seen.last_items(2) == [id_at("/news/sport/scores"), id_at("/news/front")]
}

test "a folder whose names can't be read to the end is noted" {
  FileInfo.read_names.answer_next(:failed(:other))
  expect Folders.open(["/news"]).unreadable.keys() == ["/news"]
}

test "a search lists only the folders that have changed" {
  Fs.time = 0
  io.make_folders("/archive/a")
  io.make_folders("/archive/b")
  var folders = Folders.open(["/archive"])
  listed = folders_listed()
  Fs.time = 1_000_000_000
  io.save("/archive/b/new", "")
  expect folders.path_of(id_at("/archive/b/new")) == "/archive/b/new"
  expect folders_listed() == listed + 1
}

test "a folder that had only just changed is listed again, since its time may hide another change" {
  Fs.time = Clock.now().micros() * 1000
  io.make_folders("/archive")
  var folders = Folders.open(["/archive"])
  listed = folders_listed()
  expect folders.path_of(id_at("/other/ledger")) is none
  expect folders_listed() == listed + 1
}

test "a folder that can't be listed is noted, and the rest are still watched" {
  Fs.denied = ["/news/sport"]
  var folders = Folders.open(["/news"])
  expect folders.unreadable.keys() == ["/news/sport"]
  expect folders.path_of(id_at("/news/front")) == "/news/front"
}

test "a name that has become a link isn't shown for the file that it leads to" {
  var folders = Folders.open(["/news"])
  (front, scores) = (id_at("/news/front"), id_at("/news/sport/scores"))
  io.rename("/news/front", "/other/front")
  file_details.make_symlink("/other/front", "/news/front")
  expect folders.path_of(front) is none
  io.rename("/news/sport", "/news/archive")
  file_details.make_symlink("/news/archive", "/news/sport")
  expect folders.path_of(scores) == "/news/archive/scores"
}

test "a link that has a removed file's name and inode isn't that file" {
  var folders = Folders.open(["/news"])
  id = id_at("/news/front")
  io.remove("/news/front")
  file_details.make_symlink("/other/ledger", "/news/front")
  expect io.stat_no_follow("/news/front") is some(link) and id_of(id.device, link.inode) == id
  expect folders.path_of(id) is none
}

test "a given link that's pointed elsewhere is followed, and the other folders stay watched" {
  Fs.time = 0
  io.make_folders("/monday")
  io.save("/monday/front", "")
  file_details.make_symlink("/monday", "/today")
  var folders = Folders.open(["/monday", "/today"])
  io.remove("/today")
  file_details.make_symlink("/other", "/today")
  expect folders.path_of(id_at("/other/ledger")) == "/other/ledger"
  expect folders.path_of(id_at("/monday/front")) == "/monday/front"
}

test "a watched folder that's removed is found again when it comes back" {
  var folders = Folders.open(["/news"])
  io.remove_tree("/news")
  expect folders.path_of(id_at("/other/ledger")) is none
  io.make_folders("/news")
  io.save("/news/front", "")
  expect folders.path_of(id_at("/news/front")) == "/news/front"
  expect folders.unreadable.is_empty()
}

test "a rest after a slow search puts off only the search for a file that was outside" {
  var folders = Folders.open(["/news"])
  ledger = id_at("/other/ledger")
  expect folders.path_of(ledger) is none
  folders.rest_until = Clock.monotonic() + 1m
  io.rename("/other/ledger", "/news/ledger")
  expect folders.path_of(ledger) is none
  _ = tasks.sleep(1m)
  expect folders.path_of(ledger) == "/news/ledger"

  folders.rest_until = Clock.monotonic() + 1m
  io.save("/news/extra", "")
  expect folders.path_of(id_at("/news/extra")) == "/news/extra"
}

table Place | path: Path           | shown: Str? {
  front     | "/news/front"        | "/news/front"
  scores    | "/news/sport/scores" | "/news/sport/scores"
  extra     | "/news/late/extra"   | "/news/late/extra"
  ledger    | "/other/ledger"      | none
  lookalike | "/newsletter/front"  | none
}

type Step =
  | save(Place)  // by renaming a new file over the old one
  | move(from: Place, to: Place)
  | link(from: Place, to: Place)  // leaves a symbolic link to the file's new place
  | remove(Place)
  | pause  // for long enough that a listing is relied on
  | sample(skipped: Place?)

type Steps = List<Step> where it.size <= 16

fn take_step(step: Step, edit files: Map<Place, FileId>) {
  match step {
    :save(place) => {
      io.remove(place.path)
      io.save(place.path, "")
      files[place] = id_at(place.path)
    }
    :move(from, to) | :link(from, to) => if from != to and files.swap_remove(from) is some(id) {
      io.rename(from.path, to.path)
      if step is :link(_, _) { file_details.make_symlink(to.path, from.path) }
      files[to] = id
    }
    :remove(place) => {
      io.remove(place.path)
      _ = files.swap_remove(place)
    }
    :pause => {
      _ = tasks.sleep(3s)
      Fs.time += 3_000_000_000
    }
    :sample(_) => {}
  }
}

test "a file is named by its place in the folders, or as gone from the last that it had while waited for" (
  steps: Steps,
) {
  sim.set_max_delay(0ms)  // A search that takes no time needs no rest after it.
  io.make_folders("/news/late")
  io.make_folders("/newsletter")
  var files = Map.of([Place.front, :scores, :ledger], place => (place, id_at(place.path)))
  var folders = Folders.open(["/news"]), ever = Set.of(files.values()), last = Map<FileId, Text?>()
  for step in steps + [:sample(none)] {
    take_step(step, edit files)
    ever.extend(files.values())
    :sample(skipped) = step else continue
    asked = ever.keys().filter(id => skipped is not some(place) or files.get(place) != id)
    paths = folders.locate(asked.map(request_for))
    expect paths.all((id, _) => asked.has(id))
    for id in asked {
      now = files.filter_map((place, file) => if file == id { place.shown } else { none }).first()
      match last.get(id) {
        none | some(none) => expect paths.get(id) == now
        some(some(before)) => expect paths.get(id) == (now else "(gone) {before}")
      }
    }

    last = Map.of(asked, id => (id, paths.get(id).map(path => copy path.trim_prefix("(gone) "))))
  }
}
