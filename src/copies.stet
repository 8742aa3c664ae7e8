// The editor's copy of a hole's text. Each edit has a folder of its own beside the hole, such as
// dh1.txt.unfinished-5f0c2a91, so that what was saved in it outlives a run that's killed.
import codec
import file_details
import io
import sha256
import user
import ./editor

const folder_mode = 0o755        // A colleague's run has to list it. The copy itself is private.
const max_hole_name_bytes = 235  // A name has at most 255 bytes, and the folder's adds 20.

pub type CopyFolder {
  path: Path,
  hole: Path,
  lock: io.Lock?,  // keeps other runs from taking the folder for a leftover while it has no copy
  copy_name: Text? = none,  // known once the editor has closed
}

// `parent` is the folder that `hole` is in.
pub fn CopyFolder.make(parent: Path, hole: Path) -> CopyFolder {
  loop {
    path: Path = "{parent}/{folder_prefix(hole)}-{codec.hex(Random.bytes(4))}"
    file_details.make_folder(path, folder_mode)

    // The chmod undoes the umask. Some disks have no modes or no locks, and can do without.
    file_details.chmod(path, folder_mode) catch _ {}
    lock: io.Lock? = io.lock("{path}/") catch _ { none }

    // Another run may have removed it before it was locked.
    if io.exists(path) { return CopyFolder { path, hole, lock } }
  }
}

// The editor can only be given a path that's UTF-8, so a hash stands for a name that won't do.
fn folder_prefix(hole: Path) -> Text {
  name = hole.name() else fail io.error(hole, :is_folder)
  if name.bytes.size > max_hole_name_bytes or name.bytes.utf8() is none {
    "{codec.hex(sha256.sha256(name.bytes)[..8])}.unfinished"
  } else {
    "{name.text()}.unfinished"
  }
}

// Names the files that other runs on `hole` have open or have left. On the way, it removes the
// folders whose files the geologist has deleted.
pub fn survey(parent: Path, hole: Path) {
  prefix = folder_prefix(hole)
  names = io.list_names(parent) catch e { return warn_of_unlisted(e) }
  for name in names {
    (start, some(_)) = name.cut_last('-') else continue
    if start != prefix { continue }

    folder: Path = "{parent}/{name}"
    name_work(folder, hole)
    _lock = io.lock("{folder}/", 0s) catch _ { continue }
    remove_if_unused(folder)
  }
}

fn name_work(folder: Path, hole: Path) {
  for file in work_in(folder) {
    io.print_error("An unfinished edit of {hole.display()} is in {file.path.display()}.")
  }
}

fn remove_if_unused(folder: Path) {
  claim never uses files except [files.read, io.remove, io.remove_folder_if_empty]
  claim before io.remove(path, _) {
    last io.walk returned entries
      and any entry in entries { entry.path == path and not is_work(entry) }
  }

  {
    if io.stat_no_follow(folder)?.kind != :folder { return }

    entries = io.walk(folder, _ => true)
    if entries.any(is_work) { return }

    for entry in reverse entries { io.remove(entry.path, durable: false) }
    _ = io.remove_folder_if_empty(folder)
  } catch _ {}  // It may be a colleague's, and it does no harm.
}

// Every file in `folder` or below it, other than this program's helper files.
fn work_in(folder: Path) -> List<io.WalkEntry> {
  entries = io.walk(folder, _ => true, on_failure: (_, e) => warn_of_unlisted(e)) catch e {
    warn_of_unlisted(e)
    []
  }

  entries.filter(is_work)
}

// Nobody can tell every backup from real work, so any file may be the only one with the work.
fn is_work(entry: io.WalkEntry) -> Bool {
  entry.stat.kind != :folder and not editor.is_helper(entry)
}

// A folder that can't be listed is no reason to keep the geologist from working.
fn warn_of_unlisted(failure: io.Error) {
  if failure.reason is not :missing | :not_folder {
    io.print_error("Can't look for unfinished edits: {failure.unquoted()}")
  }
}

// Unless this fails, call `remove_copy`, `remove_copy_if_alone` or `leave` afterward.
pub fn CopyFolder.open_editor(edit self, text: Str) -> user.EditResult {
  claim before user.any_editor(shown, _, _) { shown == text }

  session = editor.open(text, @path) catch e {
    @leave()
    fail e
  }

  @copy_name = session.copy_name
  session.outcome
}

// For an editor that ended well. Its backups go too.
pub fn CopyFolder.remove_copy(self) {
  for file in work_in(@path) {
    if file.name == @copy_name or file.name.ends_with("~") { remove_file(file) }
  }

  @leave()
}

// For an editor that failed and left the copy unchanged. A recovery file beside it may need it.
pub fn CopyFolder.remove_copy_if_alone(self) {
  if work_in(@path) is [file] and file.name == @copy_name { remove_file(file) }
  @leave()
}

fn remove_file(file: io.WalkEntry) {
  io.remove(file.path, durable: false) catch e {
    io.print_error("The editor's copy wasn't removed: {e.unquoted()}")
  }
}

// Names the files that are still in the folder, or removes it if there are none.
pub fn CopyFolder.leave(self) {
  name_work(@path, @hole)
  remove_if_unused(@path)
}
