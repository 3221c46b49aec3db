// Lists one folder, a name at a time, and finds a file in that listing by its inode.
import file_details
import io
import system { FileTime, FsError }
import unix
import ./disk_clock { Dating }
import ./locks { Device, FileId }
import ./mounts { Mounts }

// `real_path` is absolute and has no links in it. It's what the report shows.
pub data Folder { path: Path, real_path: Text }

fn Folder.real_path_of(self, name: Str) -> Text { "{@real_path.trim_suffix("/")}/{name}" }

fn Folder.subfolder(self, name: Str) -> Folder {
  Folder { path: "{@path}/{name}", real_path: @real_path_of(name) }
}

pub fn id_of(device: Device, inode: Int) -> FileId {
  FileId { device, inode: u64.wrap(inode) }  // Stat gives an inode's 64 bits as a signed number.
}

// A link can take the place of the folder, or of one above it.
fn Folder.has_same_real_path(self) -> Bool {
  resolved = io.real_path(@path) catch _ { return false }
  resolved == @real_path
}

fn Folder.still_is(self, id: FileId) -> Bool {
  stat = io.stat(@path) catch _ { return false }
  stat is some(found) and id_of(id.device, found.inode) == id and @has_same_real_path()
}

fn Folder.still_has(self, id: FileId, name: Str) -> Bool {
  stat = io.stat_no_follow("{@path}/{name}") catch _ { return false }
  stat is some(found)
    and found.kind is not :link
    and id_of(id.device, found.inode) == id
    and @has_same_real_path()
}

pub type Listing {
  pub folder: Folder,
  id: FileId,
  changed: FileTime?,  // when the folder had last changed, or none if that's too recent to rely on
  names: Set<Text> = Set(),  // all but the subfolders
  files: Map<FileId, Text> = Map(),
  subfolder_names: List<Text> = [],
}

// Takes the id and the time that the folder has now.
pub fn Listing.is_current(self, id: FileId, changed: FileTime) -> Bool {
  @id == id and @changed == changed
}

pub fn Listing.subfolders(self) -> List<Folder> {
  @subfolder_names.map(name => @folder.subfolder(name))
}

// Where a file was found. `folder` is the one that it's in, unless it's a folder itself.
pub data Sighting { path: Path, real_path: Text, folder: Path? = none }

pub fn Sighting.date(self) -> Dating { Dating.of(@path, @folder) }

// Names and inodes are reused, so what was listed counts only if it's still there. What can't be
// read is left for a search to note.
pub fn Listing.find(self, id: FileId) -> Sighting? {
  if @id == id and @folder.still_is(id) {
    return Sighting { path: @folder.path, real_path: @folder.real_path }
  }

  name = try @files.get(id)
  if not @folder.still_has(id, name) { return none }
  Sighting {
    path: "{@folder.path}/{name}",
    real_path: @folder.real_path_of(name),
    folder: @folder.path,
  }
}

// Fails as missing if the path no longer leads to this listing's folder.
fn Listing.open(self) -> io.Folder {
  opened = io.Folder.open_to_read(@folder.path)
  if id_of(@id.device, file_details.metadata_of(opened).inode) != @id {
    fail io.error(@folder.path, :missing)
  }

  opened
}

// A listing that's being made. Its names are looked up in the open folder, and not by their paths,
// since a rename further up changes the paths without changing the folder's time.
pub type Draft {
  pub listing: Listing,
  pub readonly opened: io.Folder? = none,
  has_all_names: Bool = false,
  folder_names: Set<Text> = Set(),
  new_names: List<Text> = [],
  old_names: List<Text> = [],  // these were listed before, and seldom lead to a new file
  devices: Map<Int, Device> = Map(),
}

// What came of one step of a draft.
pub type Progress =
  | read_names
  | file(FileId)
  | subfolder(Folder)
  | skipped  // a link, or a file that has gone
  | lost_folder
  | unreadable(real_path: Text)
  | finished
  | failed(FsError)  // the folder itself can't be read, so the draft can't go on

pub fn Draft.begin(folder: Folder, id: FileId, changed: FileTime) -> Draft {
  listing = Listing {
    folder,
    id,
    changed: if disk_clock.is_settled(changed) { changed } else { none },
  }

  Draft { opened: listing.open(), listing }
}

// Call this while it waits for its turn, as thousands may. Its next step opens the folder again.
pub fn Draft.close(edit self) { @opened = none }

pub fn Draft.has_only_old_names_left(self) -> Bool {
  @has_all_names and @new_names.is_empty() and not @old_names.is_empty()
}

// `earlier` has the finished listings, by their real paths.
pub fn Draft.step(edit self, earlier: Map<Text, Listing>, mounted: Mounts) -> Progress {
  opened = @opened.take() else (@listing.open() catch e { return :failed(e.reason) })
  progress: Progress = if @new_names.is_empty() and not @has_all_names {
    @read_names(opened, earlier.get(@listing.folder.real_path))
  } else if (@new_names.pop() else @old_names.pop()) is some(name) {
    @look_up(name, opened, mounted)
  } else {
    :finished
  }

  @opened = opened
  progress
}

fn Draft.read_names(edit self, opened: io.Folder, earlier: read Listing?) -> Progress {
  batch = match FileInfo.read_names(opened.handle, false) {
    :ok(entries) => entries
    :failed(reason) => return :failed(reason)
  }

  @has_all_names = batch.is_empty()  // The last batch of a folder's entries is empty.
  for entry in batch {
    name = entry.text()
    if entry.kind is :folder { @folder_names.add(name) }
    is_old = earlier is some(listing) and listing.names.has(name)
    if is_old { @old_names.push(name) } else { @new_names.push(name) }
  }

  :read_names
}

// Each name is looked up by itself, so one bad entry, such as a dead mount, hides no other.
fn Draft.look_up(edit self, name: Str, opened: io.Folder, mounted: Mounts) -> Progress {
  folder = @listing.folder
  found = opened.stat(name) catch _ { return :unreadable(folder.real_path_of(name)) }
  stat = found else return if @folder_names.has(name) { :lost_folder } else { :skipped }
  if stat.kind is :folder {
    @listing.subfolder_names.push(name)
    return :subfolder(folder.subfolder(name))
  }

  @listing.names.add(name)
  if stat.kind is :link { return :skipped }  // Pipes and devices can be locked, as files can.
  device =
    @devices.get_or_insert_by(stat.device, () => mounted.lock_device(stat.device, folder.real_path))
  id = id_of(device, stat.inode)
  @listing.files[id] = name
  :file(id)
}
