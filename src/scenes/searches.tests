// Searches of the folders that are slow, or put off.
import server/scenarios { HostProcess, start_command, wait, write_file }
import ../main { in_newsroom }
import ../report_reader { millis_after }
import ./stage {
  finish, release_locks, rename, resume_disk, sample_after, set_lone_waiter, set_readers,
  stall_disk,
}

// A wait is seen, and ends while the profiler is still looking for its file.
fn report_after_slow_search(length: Duration) -> Text {
  profiler = start_command("/news -d 10s")
  wait(1s)
  set_readers([11])
  stall_disk("/news")
  profiler.signal(:usr1)
  wait(length)
  resume_disk()
  release_locks()
  finish(profiler).split_text("Watched for").last() else panic("a split has a part")
}

test "a search that hides most of a wait is owned up to" with scenarios {
  in_newsroom(() => { expect report_after_slow_search(500ms).contains("Warning") })
}

test "however slow a search is, a wait is right to one pause, or else warned of" with scenarios {
  in_newsroom(() => {
    millis = each(0..=30) * 50
    shown = report_after_slow_search(millis * 1ms)

    // The fake disk tries a stalled call again only at these times.
    searched = [70, 150, 310, 630, 1270, 2270].filter(retry => retry >= millis)[0]
    if millis == 0 {
      expect shown.ends_with(" samples.\n\nNobody was seen waiting for a lock.\n")
    } else if searched <= 100 {
      expect (millis_after(shown, "Sampled delay: ") - millis).abs() <= 150
      expect not shown.contains("Warning")
    } else {
      expect millis_after(shown, "Warning: slow samples took ") == searched
    }
  })
}

// A wait lasts all of a 10s watch. Its file is outside at first, and a search for it at 1s is slow,
// so the next is put off until 4s. This returns at 1.15s.
fn start_with_search_put_off() -> HostProcess {
  set_readers([11])
  rename("/news/front", "/front")
  profiler = start_command("/news -d 10s")
  wait(1s)
  stall_disk("/news")
  profiler.signal(:usr1)
  wait(150ms)
  resume_disk()
  profiler
}

// In milliseconds.
fn delay_if_moved_in(at: Duration) -> Int {
  profiler = start_with_search_put_off()
  wait(at - 1150ms)
  rename("/front", "/news/front")
  millis_after(finish(profiler), "Sampled delay: ")
}

test "a wait for a file that's moved in is counted, though the search is put off" with scenarios {
  // The first sample after the move also stands for the pause before it.
  in_newsroom(() => { expect 7850 <= delay_if_moved_in(at: 2150ms) <= 8000 })
}

test "a wait counts from when its file was moved in, whenever that was" with scenarios {
  in_newsroom(() => {
    millis = each(3..20) * 500
    expect 0 <= delay_if_moved_in(at: millis * 1ms) - (10_000 - millis) <= 150
  })
}

test "a report so far has every sample before its signal, though a search was put off"
    with scenarios {
  in_newsroom(() => {
    profiler = start_with_search_put_off()
    wait(850ms)
    profiler.signal(:usr1)
    wait(1ms)
    expect profiler.stdout().contains("Watched for 2.000s")
  })
}

test "a report so far has every sample before its signal, though a gap comes next" with scenarios {
  in_newsroom(() => {
    profiler = start_command("/news -d 10s")
    sample_after(profiler, 1s)
    write_file("/news/desk/story", "")
    set_lone_waiter("/news/desk/story")

    // The search is held up for long enough to make a gap, and then for one more pause.
    stall_disk("/news")
    profiler.signal(:usr1)
    wait(2s)
    stall_disk("/news/desk")
    wait(1s)
    resume_disk()
    expect finish(profiler).split_text("Watched for").map(report => report.contains("story"))
      == [false, false, true, true]
  })
}
