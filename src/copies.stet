// The editor's copy of a hole's text. Each edit has a folder of its own beside the hole, such as
// dh1.txt.unfinished-5f0c2a91, so that what was saved in it outlives a run that's killed.
import codec
import file_changes
import file_details
import io
import sha256
import system
import user

const extension = ".txt"
const folder_mode = 0o755        // A colleague's run has to list it. The copy itself is private.
const max_hole_name_bytes = 235  // A name has at most 255 bytes, and the folder's adds 20.

// The lock keeps other runs from taking the folder for a leftover while it has no copy yet.
pub type CopyFolder { path: Path, lock: io.Lock? }

// `parent` is the folder that `hole` is in.
pub fn CopyFolder.make(parent: Path, hole: Path) -> CopyFolder {
  loop {
    path: Path = "{parent}/{folder_prefix(hole)}-{codec.hex(Random.bytes(4))}"
    file_details.make_folder(path, folder_mode)

    // The chmod undoes the umask. Some disks have no modes or no locks, and can do without.
    file_details.chmod(path, folder_mode) catch _ {}
    lock: io.Lock? = io.lock("{path}/") catch _ { none }

    // Another run may have removed it before it was locked.
    if io.exists(path) { return CopyFolder { path, lock } }
  }
}

// The editor can only be given a path that's UTF-8, so a hash stands for a name that won't do.
fn folder_prefix(hole: Path) -> Text {
  name = hole.name() else fail io.error(hole, :is_folder)
  if name.bytes.size > max_hole_name_bytes or name.bytes.utf8() is none {
    "{codec.hex(sha256.sha256(name.bytes)[..8])}.unfinished"
  } else {
    "{name.text()}.unfinished"
  }
}

// Returns the copies of `hole` that other runs have open or have left. On the way, it removes the
// folders whose copies the geologist has deleted.
pub fn survey(parent: Path, hole: Path) -> List<Path> {
  prefix = folder_prefix(hole)
  var found = List<Path>()
  for name in names_in(parent) {
    (start, some(_)) = name.cut_last('-') else continue
    if start != prefix { continue }

    folder: Path = "{parent}/{name}"
    found.append(copies_in(folder))
    _lock = io.lock("{folder}/", 0s) catch _ { continue }
    remove_if_unused(folder)
  }

  found
}

fn remove_if_unused(folder: Path) {
  claim never uses files except [files.read, file_changes.remove_temps, io.remove_folder_if_empty]

  if not copies_in(folder).is_empty() { return }
  {
    _ = file_changes.remove_temps(folder)
    _ = io.remove_folder_if_empty(folder)
  } catch _ {}  // It may be a colleague's, and it does no harm.
}

// This leaves out an editor's own files, such as NAME.txt~, .NAME.txt.swp and .#NAME.txt.
fn copies_in(folder: Path) -> List<Path> {
  var copies = List<Path>()
  for name in names_in(folder) {
    if name.ends_with(extension) and not name.starts_with(".") { copies.push("{folder}/{name}") }
  }

  copies
}

// A folder that can't be listed is no reason to keep the geologist from working.
fn names_in(folder: Path) -> List<Text> {
  io.list_names(folder) catch e {
    if e.reason is not :missing | :not_folder {
      io.print_error("Can't look for unfinished edits: {e.unquoted()}")
    }

    []
  }
}

// `user.any_editor` removes its file as soon as it has read it, and a kill before the draft was
// written would then lose the edit. Under this provider, the file stays.
type NoRemoval {}

NoRemoval is Fs {
  fn remove(self, _at: system.At) -> Fs.remove { :done }
  forward begin, read, write, list, list_with_stat, stat_path, prefetch, mkdir, mkdir_above, rename
}

// This changes nothing, but a provider of Fs is expected to come with one of Disk.
NoRemoval is Disk {
  forward open, open_like, open_to_change, open_above, save_target, draft, draft_in_turn, draft_like
  forward create_to_replace, publish, copy_range, read_at, read_at_yielding, write_at, sync
  forward sync_yielding, resize, reserve, truncate_and_reopen, size, stat_file, lock, is_locked
  forward sync_parent, unlink, keep_open, free_space, close, real_path
}

// The copy stays until `remove` is called.
pub fn CopyFolder.open_editor(self, text: Str) -> user.EditResult {
  claim before user.any_editor(shown, _, _) { shown == text }

  // An absolute path is better, since the editor's command may change its working folder.
  absolute = io.real_path(@path)
  is_utf8 = system.encode_file_name(absolute)?.utf8() is not none
  folder: Path = if is_utf8 { system.any_path(absolute) } else { @path }
  with Fs, Disk = NoRemoval {} { user.any_editor(text, folder, extension) } catch e {
    remove_if_unused(@path)
    fail e
  }
}

// Also removes the backups that the editor made.
pub fn CopyFolder.remove(self) {
  // An editor's Save As offers this folder, and a second text there may be the only one with the
  // work.
  if copies_in(@path).size > 1 { return }

  io.remove_tree(@path) catch e {
    io.print_error("The editor's copy wasn't removed: {e.unquoted()}")
  }
}
