// The lock table names a file by the device of its file system. That's usually the device that stat
// gives, but btrfs makes one up for each subvolume, and an overlay may for each layer.
import system
import ./locks { Device }

data Mount { device: Device, folder: Text }

pub type Mounts { all: List<Mount> }

// The kernel writes these four characters in octal. The backslash has to come last.
fn unescape(folder: Str) -> Text {
  folder.replace(`\040`, " ").replace(`\011`, "\t").replace(`\012`, "\n").replace(`\134`, `\`)
}

fn parse_mount(line: [u8]) -> Mount? {
  [_, _, numbers, _, folder, ..] = line.split(' ').list() else return none
  (major, some(minor)) = numbers.cut(':') else return none
  Mount {
    device: Device { major: try u32.of(try major.to_u64()), minor: try u32.of(try minor.to_u64()) },
    folder: unescape(system.decode_file_name(folder)),
  }
}

// Parses /proc/self/mountinfo.
pub fn parse(mountinfo: [u8]) -> Mounts {
  Mounts { all: mountinfo.split('\n').filter_map(parse_mount) }
}

// Linux packs 12 bits of major number between the low 8 and the high 12 bits of the minor.
fn unpack_device(number: Int) -> Device {
  Device {
    major: u32((number >> 8) & 0xfff),
    minor: u32((number & 0xff) | ((number >> 12) & 0xf_ff00)),
  }
}

fn Mount.contains(self, folder: Str) -> Bool {
  @folder == "/" or "{folder}/".starts_with("{@folder}/")
}

// Returns the lock table's device for a file in `folder`, which is absolute and has no links in it.
pub fn Mounts.lock_device(self, stat_device: Int, folder: Str) -> Device {
  device = unpack_device(stat_device)
  if @all.any(mount => mount.device == device) { return device }

  // The sort is stable, so of two mounts at one place, this finds the one on top.
  around = @all.filter(mount => mount.contains(folder)).sorted_by(mount => mount.folder.size)
  around.last()?.device else device
}
