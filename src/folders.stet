// Finds where a locked file is in the watched folders. The lock table gives only its device and
// inode.
import file_details
import io
import system { FileTime }
import unix { Metadata }
import ./locks { Device, FileId, Lock }
import ./mounts { Mounts }

// A folder that changes twice within one tick of the disk's clock keeps its time, so a listing
// that's made this soon after a change may go stale unnoticed. FAT has the longest tick.
const longest_tick = 2s

// A wait outside the folders can last all day, and its file may yet be moved in. Searching for it
// again takes at most one part in this many of the time.
const search_spacing = 20

// `real_path` is absolute and has no links in it. It's what the report shows.
data Folder { path: Path, real_path: Text }

fn Folder.real_path_of(self, name: Str) -> Text { "{@real_path.trim_suffix("/")}/{name}" }

type Listing {
  folder: Folder,
  id: FileId,
  changed: FileTime?,  // when the folder had last changed, or none if that's too recent to rely on
  files: Map<FileId, Text> = Map(),
  subfolders: List<Text> = [],
  unreadable: List<Text> = [],
}

fn id_of(device: Device, inode: Int) -> FileId {
  FileId { device, inode: u64.wrap(inode) }  // Stat gives an inode's 64 bits as a signed number.
}

// Looks up each name by itself, because with `io.list` one bad entry, such as a dead mount, would
// hide the whole folder.
fn list(folder: Folder, id: FileId, metadata: Metadata, mounted: Mounts) -> Listing {
  is_settled = metadata.changed < FileTime.of(Clock.now() - longest_tick)
  var listing = Listing { folder, id, changed: if is_settled { metadata.changed } else { none } }
  var devices = Map<Int, Device>()
  for name in io.list_names(folder.path) {
    found = io.stat_no_follow("{folder.path}/{name}") catch _ {
      listing.unreadable.push(name)
      continue
    }

    stat = found else continue
    if stat.kind is :folder { listing.subfolders.push(name) }
    if stat.kind is not :folder | :link {  // Pipes and devices can be locked too.
      device = devices.get_or_insert_by(
        stat.device,
        () => mounted.lock_device(stat.device, folder.real_path),
      )
      listing.files[id_of(device, stat.inode)] = name
    }
  }

  listing
}

// Inodes are reused, and a link can take the place of a file or of a folder above it. So a name
// that was listed counts only if it still has that inode, and its folder the same real path. With
// no name, this asks about the folder itself. A refresh notes what can't be read.
fn Folder.still_has(self, id: FileId, name: Str?) -> Bool {
  stat = (if name is some(file) {
    io.stat_no_follow("{@path}/{file}")
  } else {
    io.stat(@path)
  }) catch _ {
    return false
  }

  resolved = io.real_path(@path) catch _ { return false }
  stat is some(found)
    and found.kind is not :link
    and id_of(id.device, found.inode) == id
    and resolved == @real_path
}

fn Listing.find(self, id: FileId) -> Text? {
  if @id == id and @folder.still_has(id, none) { return @folder.real_path }
  name = try @files.get(id)
  if @folder.still_has(id, name) { @folder.real_path_of(name) } else { none }
}

pub type Folders {
  roots: List<Folder>,
  listings: Map<Text, Listing> = Map(),
  last_answers: Map<Lock, Text?> = Map(),  // for each request in the last sample
  rest_until: MonotonicTime,  // a file that was outside isn't searched for before this
  pub readonly unreadable: Set<Text> = Set(),  // every path that a search had to pass over
}

// Fails unless each path is a folder that can be listed.
pub fn Folders.open(paths: [Path]) -> Folders {
  var roots = List<Folder>()
  for path in paths {
    _ = io.list_names(path)
    roots.push(Folder { path, real_path: io.real_path(path) })
  }

  var folders = Folders { roots, rest_until: Clock.monotonic() }
  folders.refresh()
  folders
}

// Returns none if the folder has gone.
fn current_listing(folder: Folder, take known: Listing?, mounted: Mounts) -> Listing? {
  metadata = try file_details.metadata(folder.path, follow: true)
  id = id_of(mounted.lock_device(metadata.device, folder.real_path), metadata.inode)
  if known is some(listing) and listing.id == id and listing.changed == metadata.changed {
    return Listing { ..listing, folder }
  }

  list(folder, id, metadata, mounted) catch io.Error { reason: :missing | :not_folder, .. } {
    return none
  }
}

// Lists again only the folders that have changed, since no samples are taken meanwhile.
fn Folders.refresh(edit self) {
  mounted = mounts.parse(io.read("/proc/self/mountinfo"))

  // A given link may have been pointed elsewhere. One that can't be followed is dealt with below.
  for edit root in @roots {
    root.real_path = io.real_path(root.path) catch _ { continue }
  }

  var known = replace(edit @listings, Map()), to_visit = copy @roots
  while to_visit.pop() is some(folder) {
    if @listings.has(folder.real_path) { continue }
    current = current_listing(folder, known.swap_remove(folder.real_path), mounted) catch _ {
      @unreadable.add(folder.real_path)
      continue
    }

    listing = current else continue
    for name in listing.unreadable { @unreadable.add(folder.real_path_of(name)) }
    for name in listing.subfolders {
      to_visit.push(Folder { path: "{folder.path}/{name}", real_path: folder.real_path_of(name) })
    }

    @listings[folder.real_path] = listing
  }
}

fn Folders.find(self, id: FileId) -> Text? {
  for _, listing in @listings {
    if listing.find(id) is some(path) { return path }
  }

  none
}

// Returns the paths of the wanted files that are in the folders. Call it once for each sample. A
// file that has left them is shown as gone, but only while one of its requests lasts from each
// sample to the next. Otherwise its inode may have been reused.
pub fn Folders.locate(edit self, requests: [Lock]) -> Map<FileId, Text> {
  var paths = Map<FileId, Text>(), gone = List<FileId>(), is_refreshed = false
  for id, waiting in requests.group_by(request => request.file) {
    earlier = waiting.filter_map(request => @last_answers.get(request))
    is_resting = earlier.has(none) and Clock.monotonic() < @rest_until
    var answer = @find(id)
    if answer is none and not is_resting and not is_refreshed {
      began = Clock.monotonic()
      @refresh()
      @rest_until = began + (Clock.monotonic() - began) * search_spacing
      is_refreshed = true
      answer = @find(id)
    }

    if answer is some(path) {
      paths[id] = path
    } else if earlier.first() is some(some(last)) {
      paths[id] = last
      gone.push(id)
    }
  }

  @last_answers = Map.of(requests, request => (request, paths.get(request.file)))
  for id in gone { paths[id] = "(gone) {paths[id]}" }
  paths
}
