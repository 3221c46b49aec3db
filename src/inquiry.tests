// These go through a backlog, which is how the program uses this module.
import file_details
import io
import sim
import system
import tasks
import ./backlog { Few, Released, add_now, finish, news_backlog, resting_backlog, work }
import ./examples { id_at, request_for }
import ./newsroom { set_table }

with Fs, Disk, FileInfo, FileControl = newsroom.new_disk()

test "a wait that has ended isn't shown under the next file to get its inode" {
  var backlog = news_backlog()
  front = request_for(id_at("/news/front"))
  add_now(edit backlog, 0, [front])
  io.remove("/news/front")
  add_now(edit backlog, 1, [front])
  add_now(edit backlog, 2, [])
  _ = tasks.sleep(1s)
  io.save("/news/extra", "")
  expect id_at("/news/extra") == front.file
  expect finish(edit backlog) == [(0, ["/news/front"]), (1, ["(gone) /news/front"]), (2, [])]
}

test "a renamed file is known by a wait that goes on, or by not having been written since" {
  var backlog = news_backlog()
  (front, goes_on) = (request_for(id_at("/news/front")), each(true, false))
  add_now(edit backlog, 0, [front])
  io.rename("/news/front", "/news/final")
  add_now(edit backlog, 1, [front])
  _ = tasks.sleep(1s)
  if goes_on { io.append_lines("/news/final", "more\n") } else { add_now(edit backlog, 2, []) }
  expect finish(edit backlog)[1] == (1, ["/news/final"])
}

test "a wait outside the folders isn't charged to a new file inside that gets its inode" {
  var backlog = resting_backlog()
  ledger = request_for(id_at("/other/ledger"))
  add_now(edit backlog, 1, [ledger])
  _ = tasks.sleep(100ms)
  add_now(edit backlog, 2, [ledger])
  _ = tasks.sleep(50ms)
  io.remove("/other/ledger")
  io.save("/news/story", "new")
  expect id_at("/news/story") == ledger.file
  _ = tasks.sleep(50ms)
  add_now(edit backlog, 3, [])
  expect finish(edit backlog) == [(1, []), (2, []), (3, [])]
}

test "a file that's made just after the table is read isn't taken for the sample's" {
  sim.set_max_delay(0ms)
  var backlog = news_backlog()
  front = request_for(id_at("/news/front"))
  io.remove("/news/front")
  io.save("/other/job", "")
  _ = tasks.sleep(1s)

  sampled = Clock.monotonic()
  _ = tasks.sleep(1ms)
  Fs.time -= each(0, 8, 16) * 1_000_000  // The fake disk's clock can be another 4ms behind.
  io.remove("/other/job")
  path: Path = each("/news/front", "/news/story")
  io.save(path, "")
  expect id_at(path) == front.file
  set_table(waiting: [])
  backlog.add(0, [front], sampled)
  expect finish(edit backlog) == [(0, [])]
}

test "a file that's made just before a sample counts if it's still waited for when it's found" {
  sim.set_max_delay(0ms)
  var backlog = news_backlog()
  io.save("/news/story", "")
  add_now(edit backlog, 0, [request_for(id_at("/news/story"))])
  _ = tasks.sleep(1s)
  goes_on = each(true, false)
  if not goes_on { set_table(waiting: []) }
  expect finish(edit backlog) == [(0, if goes_on { ["/news/story"] } else { [] })]
}

test "a listed file counts, though it and its folder never stop changing" {
  var backlog = news_backlog()
  sampled = Clock.monotonic()
  _ = tasks.sleep(50ms)
  io.append_lines("/news/front", "more\n")
  io.save("/news/extra", "")
  front = request_for(id_at("/news/front"))
  set_table(waiting: [front])
  backlog.add(0, [front], sampled)
  expect finish(edit backlog) == [(0, ["/news/front"])]
}

// One inode passes from file to file, and each of those may be waited for.
type Turn =
  | make_outside
  | make_inside(is_backdated: Bool)  // as by `cp -p`
  | move_in
  | write
  | change_folder
  | sample(has_wait: Bool)
  | search(steps: Few)

type Turns = List<Turn> where it.size <= 16

// A file that was inside is counted unless it has been replaced by the end, or both it and its
// folder have changed, which is how a new file looks.
fn is_hidden_by(later: [Turn]) -> Bool {
  later.any(turn => turn is :make_outside | :make_inside(_))
    or (later.has(:write) and later.has(:change_folder))
}

fn expect_each_wait_keeps_to_its_file(turns: [Turn]) {
  var backlog = resting_backlog(), released = Released(), waits = Map<Int, Bool>()
  var request = request_for(id_at("/other/ledger")), is_inside = false
  for at, turn in turns {
    _ = tasks.sleep(30ms)
    path: Path = if is_inside { "/news/story" } else { "/other/ledger" }
    match turn {
      :make_outside => {
        io.remove(path)
        io.save("/other/ledger", "")

        // An equal request would be taken for a wait for the file that has gone.
        if is_inside { request.pid = at + 2 }
        is_inside = false
      }
      :make_inside(is_backdated) => {
        io.remove(path)
        io.save("/news/story", "")
        long_ago = system.FileTime.from_seconds(0)
        if is_backdated { file_details.set_times("/news/story", long_ago, long_ago) }
        is_inside = true
      }
      :move_in => if not is_inside {
        io.rename(path, "/news/story")
        is_inside = true
      }
      :write => io.append_lines(path, "more\n")
      :change_folder => {
        io.rename("/news/front", "/news/back")
        io.rename("/news/back", "/news/front")
      }
      :sample(has_wait) => {
        expect id_at(path) == request.file
        add_now(edit backlog, at, if has_wait { [request] } else { [] })
        if has_wait { waits[at] = is_inside }
      }
      :search(steps) => released += work(edit backlog, 3 * steps)
    }
  }

  for (at, paths) in released + finish(edit backlog) {
    if waits.get(at) != true {
      expect paths == []
    } else if not is_hidden_by(turns[at..]) {
      expect paths == ["/news/story"]
    }
  }
}

test "a wait counts just if its own file was inside at the time, whichever has the inode later" (
  turns: Turns,
) {
  expect_each_wait_keeps_to_its_file(turns)
}

// Generated turns seldom have all of these.
test "no way of arriving brings an earlier wait into the folders" {
  (wait, end) = (Turn.sample(has_wait: true), Turn.sample(has_wait: false))
  expect_each_wait_keeps_to_its_file([
    each(end, wait),
    :search(each(0, 4)),
    wait,
    each(Turn.make_inside(false), :make_inside(true), :move_in),
    each(end, wait),
    each(Turn.write, :change_folder),
    each(end, wait),
  ])
}
