// Walks the watched folders, and keeps a listing of each, to find where a locked file is. The lock
// table gives only its device and inode.
import file_details
import io
import system { FsError }
import ./listings { Draft, Folder, Listing, Progress, Sighting, id_of }
import ./locks { FileId }
import ./mounts { Mounts }

// A walk of the folders, which lists again those that have changed.
type Search {
  to_visit: List<Folder> = [],
  visited: Set<Text> = Set(),
  drafts: List<Draft> = [],
  has_lost_folder: Bool = false,
}

// Returns none if the latest draft should go on instead. The new names in every folder are looked
// up before the old ones in any.
fn Search.next_folder(edit self) -> Folder? {
  if @to_visit.is_empty() { return none }
  if edit @drafts.last() is some(draft) {
    if not draft.has_only_old_names_left() { return none }
    draft.close()
  }

  @to_visit.pop()
}

fn Search.end_draft(edit self) -> Listing {
  draft = @drafts.pop() else panic("a draft has just had a step")
  take draft.listing
}

pub type Folders {
  roots: List<Folder>,
  mounted: Mounts,
  listings: Map<Text, Listing> = Map(),
  search: Search = Search {},
  pub readonly unreadable: Set<Text> = Set(),  // every path that a search had to pass over
}

fn read_mounts() -> Mounts { mounts.parse(io.read("/proc/self/mountinfo")) }

// Fails unless each path is a folder that can be listed.
pub fn Folders.open(paths: [Path]) -> Folders {
  var roots = List<Folder>()
  for path in paths {
    _ = io.list_names(path)
    roots.push(Folder { path, real_path: io.real_path(path) })
  }

  var folders = Folders { roots, mounted: read_mounts() }
  folders.refresh()
  folders
}

fn Folders.refresh(edit self) {
  @begin_search()
  while @is_searching() { _ = @step() }
}

// This drops any search that's under way.
pub fn Folders.begin_search(edit self) {
  { @mounted = read_mounts() } catch e { @unreadable.add(e.path) }

  // A given link may have been pointed elsewhere. One that can't be followed is left to its visit.
  for edit root in @roots {
    root.real_path = io.real_path(root.path) catch _ { continue }
  }

  @search = Search { to_visit: @roots }
}

pub fn Folders.is_searching(self) -> Bool { @search.to_visit.size + @search.drafts.size > 0 }

// Returns true if a folder went before this search got to it. It may only have been renamed.
pub fn Folders.has_lost_folder(self) -> Bool { @search.has_lost_folder }

// Does a small piece of the search, and returns the file or folder that it came across, if any.
pub fn Folders.step(edit self) -> FileId? {
  require @is_searching()

  var seen: FileId? = none
  if @search.next_folder() is some(folder) {
    { seen = @visit(folder) } catch e { @pass_over(folder, e.reason) }
  } else {
    edit draft = @search.drafts.last() else panic("a search has a folder to visit, or a draft")
    progress = draft.step(@listings, @mounted)
    if progress is :file(id) { seen = id }
    @act_on(progress)
  }

  if not @is_searching() { @listings.retain((path, _) => @search.visited.has(path)) }
  seen
}

fn Folders.pass_over(edit self, folder: Folder, reason: FsError) {
  if reason is not :missing | :not_folder {
    @unreadable.add(folder.real_path)
  } else if @roots.all(root => root.real_path != folder.real_path) {
    @search.has_lost_folder = true
  }
}

fn Folders.visit(edit self, folder: Folder) -> FileId? {
  if @search.visited.has(folder.real_path) { return none }
  metadata =
    file_details.metadata(folder.path, follow: true) else fail io.error(folder.path, :missing)
  id = id_of(@mounted.lock_device(metadata.device, folder.real_path), metadata.inode)
  if edit @listings.get(folder.real_path) is some(known)
      and known.is_current(id, metadata.changed) {
    known.folder = folder
    @search.to_visit.append(known.subfolders())
  } else {
    @search.drafts.push(Draft.begin(folder, id, metadata.changed))
  }

  @search.visited.add(folder.real_path)
  id
}

// Takes what came of a step of the latest draft.
fn Folders.act_on(edit self, take progress: Progress) {
  match take progress {
    :read_names | :file(_) | :skipped => {}
    :subfolder(folder) => @search.to_visit.push(folder)
    :lost_folder => @search.has_lost_folder = true
    :unreadable(path) => @unreadable.add(path)
    :failed(reason) => @pass_over(@search.end_draft().folder, reason)
    :finished => {
      listing = @search.end_draft()
      path = copy listing.folder.real_path
      @listings[path] = take listing
    }
  }
}

// Finds the file if it has been listed and is still there. This doesn't search.
pub fn Folders.find(self, id: FileId) -> Sighting? {
  for _, listing in @listings {
    if listing.find(id) is some(sighting) { return sighting }
  }

  for draft in @search.drafts {
    if draft.listing.find(id) is some(sighting) { return sighting }
  }

  none
}
