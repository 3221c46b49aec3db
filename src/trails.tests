// These go through a backlog, which is how the program uses this module.
import file_details
import io
import sim
import tasks
import ./backlog { Backlog, Few, Released, add_now, finish, locate, news_backlog, paths_with }
import ./examples { id_at, request_for }
import ./newsroom

with Fs, Disk, FileInfo, FileControl = newsroom.new_disk()

fn path_of(edit backlog: Backlog<Int>, id: FileId) -> Text? {
  locate(edit backlog, [request_for(id)]).get(id)
}

test "a replaced file is shown as gone, and only for as long as somebody waits for it" {
  var backlog = news_backlog()
  id = id_at("/news/front")
  expect path_of(edit backlog, id) == "/news/front"
  io.save("/news/front", "new")
  expect path_of(edit backlog, id) == "(gone) /news/front"
  for _ in 0..3 {
    _ = tasks.sleep(500ms)
    expect locate(edit backlog, []).is_empty()
  }

  expect path_of(edit backlog, id) is none
}

test "a removed file's path isn't given to the next file that has its inode" {
  id = id_at("/news/front")
  var backlog = news_backlog()
  expect paths_with(edit backlog, id, waiters: [1]) == ["/news/front"]
  io.remove("/news/front")
  expect paths_with(edit backlog, id, waiters: [2]) == []
}

// Moving the file while its waiters change is just how a reused inode looks. No time passes, so no
// request is ever over.
type Editor = Int where 1 <= it <= 3

data Glimpse { is_inside: Bool, waiters: List<Editor> }

test "a wait is shown just if its file is in the folders, or it goes on from one that was shown" (
  glimpses: List<Glimpse>,
) {
  sim.set_max_delay(0ms)
  id = id_at("/news/front")
  var backlog = news_backlog()
  var was_inside = true, shown = List<Editor>()
  for now in glimpses {
    if was_inside and not now.is_inside { io.rename("/news/front", "/other/front") }
    if now.is_inside and not was_inside { io.rename("/other/front", "/news/front") }
    is_shown = now.waiters.any(pid => now.is_inside or shown.has(pid))
    path = if now.is_inside { "/news/front" } else { "(gone) /news/front" }
    expect paths_with(edit backlog, id, now.waiters) == if is_shown { [path] } else { [] }
    was_inside = now.is_inside
    if is_shown { shown += now.waiters }
  }
}

table Place | path: Path           | shown: Str? {
  front     | "/news/front"        | "/news/front"
  scores    | "/news/sport/scores" | "/news/sport/scores"
  extra     | "/news/late/extra"   | "/news/late/extra"
  ledger    | "/other/ledger"      | none
  lookalike | "/newsletter/front"  | none
}

type Step =
  | save(Place)  // by renaming a new file over the old one
  | move(from: Place, to: Place)
  | link(from: Place, to: Place)  // leaves a symbolic link to the file's new place
  | remove(Place)
  | pause  // for long enough that a listing is relied on
  | sample(skipped: Place?)

type Steps = List<Step> where it.size <= 16

fn take_step(step: Step, edit files: Map<Place, FileId>) {
  match step {
    :save(place) => {
      io.remove(place.path)
      io.save(place.path, "")
      files[place] = id_at(place.path)
    }
    :move(from, to) | :link(from, to) => if from != to and files.swap_remove(from) is some(id) {
      io.rename(from.path, to.path)
      if step is :link(_, _) { file_details.make_symlink(to.path, from.path) }
      files[to] = id
    }
    :remove(place) => {
      io.remove(place.path)
      _ = files.swap_remove(place)
    }
    :pause => {
      _ = tasks.sleep(3s)
      Fs.time += 3_000_000_000
    }
    :sample(_) => {}
  }
}

test "a file is named by its place in the folders, or as gone from the last that it had while waited for" (
  steps: Steps,
) {
  sim.set_max_delay(0ms)  // A search that takes no time needs no rest after it.
  io.make_folders("/news/late")
  io.make_folders("/newsletter")
  var files = Map.of([Place.front, :scores, :ledger], place => (place, id_at(place.path)))
  var backlog = news_backlog()
  var ever = Set.of(files.values())
  var last = Map<FileId, Text?>(), misses = Map<FileId, List<MonotonicTime>>()
  for step in steps + [:sample(none)] {
    take_step(step, edit files)
    ever.extend(files.values())
    :sample(skipped) = step else continue
    asked = ever.keys().filter(id => skipped is not some(place) or files.get(place) != id)
    paths = locate(edit backlog, asked.map(request_for))
    expect paths.all((id, _) => asked.has(id))
    for id in asked {
      now = files.filter_map((place, file) => if file == id { place.shown } else { none }).first()
      match last.get(id) {
        none | some(none) => expect paths.get(id) == now
        some(some(before)) => expect paths.get(id) == (now else "(gone) {before}")
      }

      last[id] = paths.get(id).map(path => copy path.trim_prefix("(gone) "))
      misses[id] = []
    }

    for id in ever.keys().filter(id => not asked.has(id)) {
      edit times = misses.get_or_insert(id, [])
      times.push(Clock.monotonic())
      if times.size >= 3 and Clock.monotonic() - times[0] >= 1s { last[id] = none }
    }
  }
}

table Pause | length: Duration {
  short     | 100ms
  medium    | 500ms
  long      | 1s
}

// A sample, and the pause before it.
type Waiter = Int where 1 <= it <= 2

data Look { pause: Pause, waiters: List<Waiter> }

// Goes by the whole history. The file is removed just before the sample at `removed_at`.
fn model_paths(looks: [Look], removed_at: Int) -> List<Text?> {
  var paths = List<Text?>()
  for at, look in looks {
    goes_on = look.waiters.any(waiter => {
      seen = looks[..at].find_last_where(other => other.waiters.has(waiter)) else return false
      missing = looks[seen + 1..at]
      is_over = missing.size >= 3 and missing[1..].sum(other => other.pause.length.ms()) >= 1000
      paths[seen] is not none and not is_over
    })

    if at < removed_at and not look.waiters.is_empty() {
      paths.push("/news/front")
    } else {
      paths.push(if goes_on { "(gone) /news/front" } else { none })
    }
  }

  paths
}

fn expect_model_agrees(looks: [Look], removed_at: Int, is_counted_late: Bool) {
  sim.set_max_delay(0ms)
  io.save("/news/front", "")
  var backlog = news_backlog(), released = Released()
  front = request_for(id_at("/news/front"))
  for at, look in looks {
    if at == removed_at { io.remove("/news/front") }
    _ = tasks.sleep(look.pause.length)
    add_now(edit backlog, at, look.waiters.map(pid => Lock { ..front, pid }))
    if not is_counted_late { released += finish(edit backlog) }
  }

  released += finish(edit backlog)
  expect released.map(((_, paths)) => paths.first()) == model_paths(looks, removed_at)
}

test "a wait for a removed file goes on until it's missing for three samples and a second" (
  looks: List<Look>,
  removed_at: Few,
  is_counted_late: Bool,
) {
  expect_model_agrees(looks, removed_at, is_counted_late)
}

// Generated samples seldom miss a request for long.
test "a request that's missed for any length of time matches the model" {
  pause = each(Pause.all)
  (seen, missed) = (Look { pause, waiters: [1] }, Look { pause, waiters: each([], [2]) })
  looks = [seen, seen] + List.filled(each(0..=12), missed) + [Look { pause, waiters: [2, 1] }, seen]
  expect_model_agrees(looks, removed_at: each(1, 2), is_counted_late: each(false, true))
}
