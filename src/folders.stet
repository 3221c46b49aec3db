// Finds where a locked file is in the watched folders. The lock table gives only its device and
// inode.
import file_details
import io
import system { FileTime, FsError }
import unix
import ./disk_clock { Dating }
import ./locks { Device, FileId }
import ./mounts { Mounts }

// `real_path` is absolute and has no links in it. It's what the report shows.
data Folder { path: Path, real_path: Text }

fn Folder.real_path_of(self, name: Str) -> Text { "{@real_path.trim_suffix("/")}/{name}" }

fn Folder.subfolder(self, name: Str) -> Folder {
  Folder { path: "{@path}/{name}", real_path: @real_path_of(name) }
}

type Listing {
  folder: Folder,
  id: FileId,
  changed: FileTime?,  // when the folder had last changed, or none if that's too recent to rely on
  names: Set<Text> = Set(),  // all but the subfolders
  files: Map<FileId, Text> = Map(),
  subfolders: List<Text> = [],
}

fn id_of(device: Device, inode: Int) -> FileId {
  FileId { device, inode: u64.wrap(inode) }  // Stat gives an inode's 64 bits as a signed number.
}

// Inodes are reused, and a link can take the place of a file or of a folder above it. So a name
// that was listed counts only if it still has that inode, and its folder the same real path. With
// no name, this asks about the folder itself. A search notes what can't be read.
fn Folder.still_has(self, id: FileId, name: Str?) -> Bool {
  stat = (if name is some(file) {
    io.stat_no_follow("{@path}/{file}")
  } else {
    io.stat(@path)
  }) catch _ {
    return false
  }

  resolved = io.real_path(@path) catch _ { return false }
  stat is some(found)
    and found.kind is not :link
    and id_of(id.device, found.inode) == id
    and resolved == @real_path
}

// Where a file was found. `folder` is the one that it's in, unless it's a folder itself.
pub data Sighting { path: Path, real_path: Text, folder: Path? = none }

pub fn Sighting.date(self) -> Dating { Dating.of(@path, @folder) }

fn Listing.find(self, id: FileId) -> Sighting? {
  if @id == id and @folder.still_has(id, none) {
    return Sighting { path: @folder.path, real_path: @folder.real_path }
  }

  name = try @files.get(id)
  if not @folder.still_has(id, name) { return none }
  Sighting {
    path: "{@folder.path}/{name}",
    real_path: @folder.real_path_of(name),
    folder: @folder.path,
  }
}

// Fails as missing if the path no longer leads to this listing's folder.
fn Listing.open(self) -> io.Folder {
  opened = io.Folder.open_to_read(@folder.path)
  if id_of(@id.device, file_details.metadata_of(opened).inode) != @id {
    fail io.error(@folder.path, :missing)
  }

  opened
}

// A listing that's being made. Its names are looked up in the open folder, and not by their paths,
// since a rename further up changes the paths without changing the folder's time.
type Draft {
  listing: Listing,
  opened: io.Folder? = none,  // closed while it waits for its turn, as thousands may
  has_all_names: Bool = false,
  folder_names: Set<Text> = Set(),
  new_names: List<Text> = [],
  old_names: List<Text> = [],  // these were listed before, and seldom lead to a new file
  devices: Map<Int, Device> = Map(),
}

fn Draft.has_only_old_names_left(self) -> Bool {
  @has_all_names and @new_names.is_empty() and not @old_names.is_empty()
}

// A walk of the folders, which lists again those that have changed.
type Search {
  to_visit: List<Folder> = [],
  visited: Set<Text> = Set(),
  drafts: List<Draft> = [],
  has_lost_folder: Bool = false,
}

pub type Folders {
  roots: List<Folder>,
  mounted: Mounts,
  listings: Map<Text, Listing> = Map(),
  search: Search = Search {},
  pub readonly unreadable: Set<Text> = Set(),  // every path that a search had to pass over
}

fn read_mounts() -> Mounts { mounts.parse(io.read("/proc/self/mountinfo")) }

// Fails unless each path is a folder that can be listed.
pub fn Folders.open(paths: [Path]) -> Folders {
  var roots = List<Folder>()
  for path in paths {
    _ = io.list_names(path)
    roots.push(Folder { path, real_path: io.real_path(path) })
  }

  var folders = Folders { roots, mounted: read_mounts() }
  folders.refresh()
  folders
}

fn Folders.refresh(edit self) {
  @begin_search()
  while @is_searching() { _ = @step() }
}

// This drops any search that's under way.
pub fn Folders.begin_search(edit self) {
  { @mounted = read_mounts() } catch e { @unreadable.add(e.path) }

  // A given link may have been pointed elsewhere. One that can't be followed is left to its visit.
  for edit root in @roots {
    root.real_path = io.real_path(root.path) catch _ { continue }
  }

  @search = Search { to_visit: @roots }
}

pub fn Folders.is_searching(self) -> Bool { @search.to_visit.size + @search.drafts.size > 0 }

// Returns true if a folder went before this search got to it. It may only have been renamed.
pub fn Folders.has_lost_folder(self) -> Bool { @search.has_lost_folder }

// Does a small piece of the search, and returns the file or folder that it came across, if any. The
// new names in every folder are looked up before the old ones in any.
pub fn Folders.step(edit self) -> FileId? {
  require @is_searching()

  can_move_on = @search.drafts.last()?.has_only_old_names_left() else true
  seen = if can_move_on and @search.to_visit.pop() is some(folder) {
    if edit @search.drafts.last() is some(waiting) { waiting.opened = none }
    @visit(folder) catch e {
      @pass_over(folder, e.reason)
      none
    }
  } else {
    @work_on_draft()
  }

  if not @is_searching() { @listings.retain((path, _) => @search.visited.has(path)) }
  seen
}

fn Folders.pass_over(edit self, folder: Folder, reason: FsError) {
  if reason is not :missing | :not_folder {
    @unreadable.add(folder.real_path)
  } else if @roots.all(root => root.real_path != folder.real_path) {
    @search.has_lost_folder = true
  }
}

fn Folders.visit(edit self, folder: Folder) -> FileId? {
  if @search.visited.has(folder.real_path) { return none }
  metadata =
    file_details.metadata(folder.path, follow: true) else fail io.error(folder.path, :missing)
  id = id_of(@mounted.lock_device(metadata.device, folder.real_path), metadata.inode)
  if edit @listings.get(folder.real_path) is some(known)
      and known.id == id
      and known.changed == metadata.changed {
    known.folder = folder
    @search.to_visit.append(known.subfolders.map(name => folder.subfolder(name)))
  } else {
    is_settled = disk_clock.is_settled(metadata.changed)
    listing = Listing { folder, id, changed: if is_settled { metadata.changed } else { none } }
    @search.drafts.push(Draft { opened: listing.open(), listing })
  }

  @search.visited.add(folder.real_path)
  id
}

fn Folders.work_on_draft(edit self) -> FileId? {
  var draft = try @search.drafts.pop(), seen: FileId? = none
  opened = draft.opened.take() else (draft.listing.open() catch e {
    @pass_over(draft.listing.folder, e.reason)
    return none
  })

  if draft.new_names.is_empty() and not draft.has_all_names {
    match FileInfo.read_names(opened.handle, false) {
      :ok(entries) => draft.add_names(entries, @listings.get(draft.listing.folder.real_path))
      :failed(reason) => {
        @pass_over(draft.listing.folder, reason)
        return none
      }
    }
  } else if (draft.new_names.pop() else draft.old_names.pop()) is some(name) {
    seen = @look_up(name, opened, edit draft)
  } else {
    path = copy draft.listing.folder.real_path
    @listings[path] = take draft.listing
    return none
  }

  draft.opened = opened
  @search.drafts.push(draft)
  seen
}

// The last batch of a folder's entries is empty.
fn Draft.add_names(edit self, batch: [unix.Entry], earlier: read Listing?) {
  if batch.is_empty() { @has_all_names = true }
  for entry in batch {
    name = entry.text()
    if entry.kind is :folder { @folder_names.add(name) }
    is_old = earlier is some(listing) and listing.names.has(name)
    if is_old { @old_names.push(name) } else { @new_names.push(name) }
  }
}

// Each name is looked up by itself, so one bad entry, such as a dead mount, hides no other.
fn Folders.look_up(edit self, name: Str, opened: io.Folder, edit draft: Draft) -> FileId? {
  folder = draft.listing.folder
  found = opened.stat(name) catch _ {
    @unreadable.add(folder.real_path_of(name))
    return none
  }

  stat = found else {
    if draft.folder_names.has(name) { @search.has_lost_folder = true }
    return none
  }

  if stat.kind is :folder {
    draft.listing.subfolders.push(name)
    @search.to_visit.push(folder.subfolder(name))
    return none
  }

  draft.listing.names.add(name)
  if stat.kind is :link { return none }  // Pipes and devices can be locked, as files can.
  device = draft.devices.get_or_insert_by(
    stat.device,
    () => @mounted.lock_device(stat.device, folder.real_path),
  )
  id = id_of(device, stat.inode)
  draft.listing.files[id] = name
  id
}

// Finds the file if it has been listed and is still there. This doesn't search.
pub fn Folders.find(self, id: FileId) -> Sighting? {
  for _, listing in @listings {
    if listing.find(id) is some(sighting) { return sighting }
  }

  for draft in @search.drafts {
    if draft.listing.find(id) is some(sighting) { return sighting }
  }

  none
}
