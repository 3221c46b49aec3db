// A wait whose file or waiter is renamed, or whose file goes.
import io
import server/scenarios { main_host, start_command, wait, write_file }
import ../examples { story }
import ../locks { FileId }
import ../main { in_newsroom }
import ../report_reader { has_row, millis_after, millis_in, rows_under, words_under }
import ./stage {
  finish, id_of, release_locks, rename, sample_after, set_clock, set_process, set_readers_of,
}

table Change     | name_shown: Str | path_shown: Str {
  file_renamed   | "editor"        | "/news/desk/final"
  folder_renamed | "editor"        | "/news/late/story"
  writer_renamed | "saver"         | "/news/desk/story"
  replaced       | "editor"        | "(gone) /news/desk/story"
  removed        | "editor"        | "(gone) /news/desk/story"
  moved_out      | "editor"        | "(gone) /news/desk/story"
}

fn changes_to_file() -> List<Change> { Change.all.filter(change => change is not :writer_renamed) }

// Makes the story and the editor that a change befalls.
fn start_story() -> FileId {
  set_process(20, "editor")
  write_file("/news/desk/story", "")
  id_of("/news/desk/story")
}

fn Change.make(self) {
  story: Path = "/news/desk/story"
  match self {
    :file_renamed => rename(story, "/news/desk/final")
    :folder_renamed => rename("/news/desk", "/news/late")
    :writer_renamed => set_process(20, "saver")
    :replaced => rename("/news/front", story)
    :removed => main_host().run_function(() => io.remove(story))
    :moved_out => rename(story, "/story")
  }
}

test "a wait is shown under a path only for as long as its file is there" with scenarios {
  in_newsroom(() => {
    change = each(changes_to_file())
    set_readers_of(start_story(), [11])
    profiler = start_command("/news -d 3s")
    sample_after(profiler, 1s)
    change.make()
    shown = finish(profiler)
    expect has_row(shown, "2.000s 66.7% 0-99 {change.path_shown}")
    expect has_row(shown, "1.000s 33.3% 0-99 /news/desk/story")
    expect has_row(shown, "3.000s 100.0% 11 layout 0-99 {change.path_shown}")
  })
}

test "threads share a stall, which goes on whatever becomes of its file" with scenarios {
  in_newsroom(() => {
    change = each(changes_to_file())
    set_readers_of(start_story(), [16, 14], requests: 3)
    set_clock("2027-01-07T17:00:00Z")
    profiler = start_command("/news -d 3s --period 1s -n editor -n preview")
    sample_after(profiler, 1s)
    end_of_wait = Clock.monotonic() + 999ms
    change.make()
    sample_after(profiler, end_of_wait - Clock.monotonic())
    release_locks()
    shown = finish(profiler)
    expect rows_under("Longest stalls", shown) == [
      "2.000s 6.000s 2027-01-07 18:00:00 +0100 20 editor preview 3.000s 50-50 {change.path_shown}",
    ]
    expect rows_under("Delay by period", shown) == [
      "3.000s 50.0% 2027-01-07 18:00:00 +0100 1.000s 1.500s preview 1.500s",
      "3.000s 50.0% 2027-01-07 18:00:01 +0100 1.000s 1.500s preview 1.500s",
    ]
    expect not shown.contains("backup")
  })
}

test "a wait behind a crowd goes on whatever is renamed, under its latest names" with scenarios {
  in_newsroom(() => {
    change = each(Change.all)
    (seconds, change_at, readers) = each((3, 15, 7), (4, 30, 9))
    story = start_story()
    set_readers_of(story, [100])
    profiler = start_command("/news -d {seconds}s")

    // From 0.2s before the watch, a new reader comes every 0.5s and stays for 2s.
    for tenth in 1..seconds * 10 {
      wait(100ms)
      newest = 100 + (tenth + 2) / 5
      set_readers_of(story, List.filled_by(4, at => newest - at).filter(pid => pid >= 100))
      if tenth == change_at { change.make() }
    }

    times = "{seconds}.000s 100.0% 1 {seconds}.000s"
    expect rows_under("Writers kept waiting by a changing crowd of readers", finish(profiler))
      == ["{times} {readers} 20 {change.name_shown} 50-50 {change.path_shown}"]
  })
}

// An editor waits for publish throughout a watch of 4s, and changes its name to saver at 1s.
fn report_on_renamed_waiter(names: Str) -> Text {
  set_process(20, "editor")
  write_file("/news/story", "")
  set_readers_of(id_of("/news/story"), [15])
  set_clock("2027-01-07T17:00:00Z")
  profiler = start_command("-d 4s {names} /news")
  wait(1s)
  set_process(20, "saver")
  finish(profiler)
}

test "a waiter that takes a name that isn't given stops being counted" with scenarios {
  in_newsroom(() => {
    shown = report_on_renamed_waiter("-n editor -n publish")

    // The last sample before the rename can be up to one pause earlier.
    millis = millis_after(shown, "Sampled delay: ")
    expect 850 <= millis <= 1000
    delay = "{millis / 1000}.{(millis % 1000).zero_pad(3)}s"
    expect rows_under("Longest stalls", shown)
      == ["{delay} {delay} 2027-01-07 18:00:00 +0100 20 editor publish {delay} 50-50 /news/story"]
    expect not shown.contains("saver")
  })
}

test "a waiter that takes another given name has a row for each, and one stall" with scenarios {
  in_newsroom(() => {
    shown = report_on_renamed_waiter("-n editor -n publish -n saver")
    expect has_row(shown, "Sampled delay: 4.000s")
    waiters = words_under("Most delayed waiters", shown)
    expect waiters.map(row => row[2..].join(" ")) == ["20 saver", "20 editor"]
    expect 3000 <= millis_in(waiters[0][0]) <= 3150
    expect 850 <= millis_in(waiters[1][0]) <= 1000
    expect rows_under("Longest stalls", shown)
      == ["4.000s+ 4.000s 2027-01-07 18:00:00 +0100 20 saver publish 4.000s 50-50 /news/story"]
  })
}
