// The fake disk that the modules' tests share, and ways to change its /proc.
import system { FakeDisk }
import ./locks { Lock, Pid }
import ./proc_text { fdinfo_text, stat_text, table_text }

// /news is the folder to watch, and /other is outside it. The processes have pids from 1 up.
pub fn new_disk(process_names: [Str] = []) -> FakeDisk {
  var disk = FakeDisk.new()
  for path in ["/proc/self/mountinfo", "/news/front", "/news/sport/scores", "/other/ledger"] {
    disk.files[path] = []
  }

  for at, name in process_names {
    disk.files["/proc/{at + 1}/stat"] = stat_text(at + 1, name).into_bytes()
  }

  disk
}

with Fs, Disk, FileInfo, FileControl = new_disk()

pub fn set_table(held: [Lock] = [], waiting: [Lock] = []) {
  Fs.files["/proc/locks"] = table_text(held, waiting).into_bytes()
}

pub fn set_process(pid: Pid, name: Str = "job", started: Int = 1, parent: Int = 1) {
  Fs.files["/proc/{pid}/stat"] = stat_text(pid, name, started, parent).into_bytes()
}

pub fn set_open_file(pid: Pid, descriptor: Int, held: [Lock], inode: u64? = none) {
  Fs.files["/proc/{pid}/fdinfo/{descriptor}"] = fdinfo_text(held, inode).into_bytes()
}
