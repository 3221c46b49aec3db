// What a scene can do to the simulated machine, and to a profiler that runs there.
import io
import server/scenarios { HostProcess, main_host, move_clock, wait, write_file }
import ../examples { id_at, moment, reading, writing }
import ../locks { FileId, Lock, Pid }
import ../proc_text { fdinfo_text, stat_text, table_text }

pub fn set_process(pid: Pid, name: Str, parent: Int = 0) {
  write_file("/proc/{pid}/stat", stat_text(pid, name, parent: parent))
}

// These processes read bytes 0 to 99 of the front page, and process 20 waits to write byte 50.
pub fn set_readers(pids: [Int], requests: Size = 1) {
  set_readers_of(id_of("/news/front"), pids, requests)
}

pub fn set_readers_of(file: FileId, pids: [Int], requests: Size = 1) {
  held = pids.map(pid => Lock { ..reading(pid, 0, 99), file })
  waiting = List.filled(requests, Lock { ..writing(20, 50, 50), file })
  for at, pid in pids { write_file("/proc/{pid}/fdinfo/3", fdinfo_text([held[at]])) }
  write_file("/proc/locks", table_text(held[..1], waiting) + table_text(held[1..]))
}

// Process 20 waits for bytes 0 to 9, with nothing in its way.
pub fn set_lone_waiter(path: Path, requests: Size = 1) {
  request = Lock { ..writing(20, 0, 9), file: id_of(path) }
  write_file("/proc/locks", table_text(waiting: List.filled(requests, request)))
}

pub fn release_locks() { write_file("/proc/locks", "") }

pub fn id_of(path: Path) -> FileId { main_host().run_function(() => id_at(path)) }

pub fn rename(from: Path, to: Path) { main_host().run_function(() => io.rename(from, to)) }

// Refuses the profiler these paths, and no others.
pub fn deny(paths: List<Text>) {
  main_host().edit_disk(disk => { disk.denied = paths })
}

// Holds up every call on this folder until the disk is resumed, or stalled somewhere else.
pub fn stall_disk(folder: Str) {
  main_host().edit_disk(disk => { _ = disk.stall(folder) })
}

pub fn resume_disk() {
  main_host().edit_disk(disk => { _ = disk.stall(none) })
}

pub fn set_clock(to: Str) {
  move_clock(moment(to) - main_host().run_function(() => Clock.now().round_down(1ms)))
}

// Takes a sample at that time from now, which makes the figures exact, and returns 1ms after it.
pub fn sample_after(profiler: HostProcess, time: Duration) {
  wait(time)
  profiler.signal(:usr1)
  wait(1ms)
}

pub fn finish(profiler: HostProcess) -> Text {
  expect profiler.wait_for_exit(1h) == 0
  profiler.stdout()
}
