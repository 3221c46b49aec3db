// These go through a backlog, which is how the program uses this module.
import io
import sim
import system
import tasks
import ./backlog {
  Backlog, Released, add_now, finish, news_backlog, paths_with, resting_backlog, work,
}
import ./examples { id_at, request_for }
import ./newsroom

with Fs, Disk, FileInfo, FileControl = newsroom.new_disk()

test "a new file is found, at whatever point of a long search it's renamed" {
  var backlog = news_backlog()
  io.save("/news/sport/draft", "")
  draft = request_for(id_at("/news/sport/draft"))
  add_now(edit backlog, 0, [draft])
  early = work(edit backlog, each(0..16))
  add_now(edit backlog, 1, [draft])
  io.rename("/news/sport/draft", "/news/final")
  expect (early + finish(edit backlog)).map(((_, paths)) => paths.size) == [1, 1]
}

test "a file that's moved in is found, though somebody is waiting for it all the time" {
  sim.set_max_delay(0ms)
  id = id_at("/other/ledger")
  var backlog = news_backlog()
  expect paths_with(edit backlog, id, waiters: [1]) == []
  io.rename("/other/ledger", "/news/ledger")
  expect paths_with(edit backlog, id, waiters: [1]) == ["/news/ledger"]
}

test "a slow search for an outside file puts off the next by 20 times as long, and loses nothing" {
  var backlog = resting_backlog()
  io.rename("/other/ledger", "/news/ledger")
  add_now(edit backlog, 1, [request_for(id_at("/news/ledger"))])
  _ = tasks.sleep(19s - 1ms)
  expect work(edit backlog, 100) == []
  _ = tasks.sleep(1ms)
  expect work(edit backlog, 100) == [(1, ["/news/ledger"])]
}

type News = nothing | another_waiter | new_file | wait_ended | report_wanted

test "a rest is cut short just for a new file, the end of the wait or a report" {
  var backlog = resting_backlog()
  (ledger, news) = (request_for(id_at("/other/ledger")), each(News.all))
  io.save("/news/extra", "")
  add_now(edit backlog, 1, [ledger])
  match news {
    :nothing => add_now(edit backlog, 2, [ledger, request_for(id_at("/news/front"))])
    :another_waiter => add_now(edit backlog, 2, [ledger, Lock { ..ledger, pid: 2 }])
    :new_file => add_now(edit backlog, 2, [ledger, request_for(id_at("/news/extra"))])
    :wait_ended => add_now(edit backlog, 2, [])
    :report_wanted => backlog.hurry()
  }

  expected: Released = match news {
    :nothing | :another_waiter => []
    :new_file => [(1, []), (2, ["/news/extra"])]
    :wait_ended => [(1, []), (2, [])]
    :report_wanted => [(1, [])]
  }

  expect work(edit backlog, 100) == expected
}

// The archive has changed since it was listed, long ago, and `new` has come. A lookalike has files
// with the same names.
fn backlog_with_archive() -> Backlog<Int> {
  sim.set_max_delay(0ms)
  Fs.time = 0
  for desk in ["/news/desk", "/other/lookalike"] {
    io.make_folders(system.any_path("{desk}/archive"))
    for name in ["a", "b", "c"] { io.save(system.any_path("{desk}/archive/{name}"), "") }
  }

  watched = Folders.open(["/news"])
  Fs.time = 1_000_000_000
  io.save("/news/desk/archive/new", "")
  Backlog.new(watched)
}

// Times are in steps of the search, with a sample before each. An outside wait sets off a search at
// once, and the waits for the archive's files last from `waits_at` until well after the renames.
type Tick = Int where 0 <= it <= 40

fn expect_renames_hide_nothing(away_at: Tick, away_for: Tick, waits_at: Tick, is_swapped: Bool) {
  var backlog = backlog_with_archive(), released = Released()
  names = ["a", "b", "c", "new"]
  requests = names.map(name => request_for(id_at("/news/desk/archive/{name}")))
  add_now(edit backlog, -1, [request_for(id_at("/other/ledger"))])
  end = max(away_at + away_for, waits_at) + 3
  for tick in 0..end {
    if tick == away_at {
      io.rename("/news/desk", "/news/desk.tmp")
      if is_swapped { io.rename("/other/lookalike", "/news/desk") }
    }

    if tick == away_at + away_for {
      if is_swapped { io.rename("/news/desk", "/other/lookalike") }
      io.rename("/news/desk.tmp", "/news/desk")
    }

    add_now(edit backlog, tick, if tick < waits_at { [] } else { requests })
    while backlog.next(Clock.monotonic()) is some((number, paths)) {
      released.push((number, paths.values()))
    }
  }

  released += finish(edit backlog)
  expect released.size == end + 1
  for (_, paths) in released[waits_at + 1..] {
    expect paths.map(path => path.replace("desk.tmp", "desk"))
      == names.map(name => "/news/desk/archive/{name}")
  }
}

test "every wait is counted, whenever a folder above its file is renamed and renamed back" (
  away_at: Tick,
  away_for: Tick,
  waits_at: Tick,
  is_swapped: Bool,
) {
  expect_renames_hide_nothing(away_at, away_for, waits_at, is_swapped)
}

// Generated times seldom put one rename in each of two searches.
test "a wait that's being searched for is counted, at whichever two steps the renames fall" {
  set_time_limit(120s)
  expect_renames_hide_nothing(each(0..20), each(1..30), waits_at: 0, is_swapped: false)
}

test "a search ends, though a folder is renamed at every step of it" {
  var backlog = backlog_with_archive(), released = Released()
  add_now(edit backlog, 0, [request_for(id_at("/other/ledger"))])
  io.rename("/news/desk", "/news/0")
  for step in 0..100 {
    released += work(edit backlog, 1)
    io.rename("/news/{step}", "/news/{step + 1}")
  }

  expect released == [(0, [])]
}
