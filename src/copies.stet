// The editor's copy of a hole's text. Each edit has a folder of its own beside the hole, such as
// dh1.txt.unfinished-5f0c2a91, so that what was saved in it outlives a run that's killed.
import codec
import file_details
import io
import sha256
import user
import ./editor

const folder_mode = 0o755        // A colleague's run has to list it. The copy itself is private.
const max_hole_name_bytes = 235  // A name has at most 255 bytes, and the folder's adds 20.

pub type CopyFolder {
  path: Path,
  hole: Path,
  lock: io.Lock?,  // keeps other runs from taking the folder for a leftover while it has no copy
}

// How an edit ended.
pub type Ending =
  | put_away          // the editor ended well, and its text has been kept elsewhere or canceled
  | failed_unchanged  // the editor failed without changing the copy
  | at_risk           // anything else, after which the copy may be the only one

// `parent` is the folder that `hole` is in.
pub fn CopyFolder.make(parent: Path, hole: Path) -> CopyFolder {
  loop {
    path: Path = "{parent}/{folder_prefix(hole)}-{codec.hex(Random.bytes(4))}"
    file_details.make_folder(path, folder_mode)

    // The chmod undoes the umask. Some disks have no modes or no locks, and can do without.
    file_details.chmod(path, folder_mode) catch _ {}
    lock: io.Lock? = io.lock("{path}/") catch _ { none }

    // Another run may have removed it before it was locked.
    if io.exists(path) { return CopyFolder { path, hole, lock } }
  }
}

// Opens a copy of `text` in the editor, and passes what's saved to `put_away`, which has to fail
// unless that's no longer needed here. However it ends, the folder is then closed.
pub fn CopyFolder.edit_copy<T: Owned, E>(self, text: Str, put_away: fn(Str) -> T fails E) -> T
    fails E | editor.Failure | io.Error {
  claim before user.any_editor(shown, _, _) { shown == text }

  session = editor.open(text, @path) catch e {
    @close(:at_risk, copy_name: none)
    fail e
  }

  edited = match session.outcome {
    :saved(saved) => saved
    :no_editor => {
      @close(:failed_unchanged, session.copy_name)
      fail editor.Failure.no_editor
    }
    :failed(status) => {
      @close(:failed_unchanged, session.copy_name)
      fail editor.Failure.unsaved(status)
    }
    :draft_left(file, status) => {
      @close(:at_risk, session.copy_name)
      fail editor.Failure.saved_in(file, status)
    }
  }

  answer = put_away(edited) catch e {
    @close(:at_risk, session.copy_name)
    fail e
  }

  @close(:put_away, session.copy_name)
  answer
}

// This is README.md's rule for the copy's folder. It deletes what it may and names what stays, and
// the folder goes if that's nothing.
fn CopyFolder.close(self, ending: Ending, copy_name: Text?) {
  claim if ending == :at_risk { remove_file never called }
  claim never uses files except [files.read, remove_file, remove_if_unused]

  match ending {
    :put_away => for file in work_in(@path) {
      if file.name == copy_name or file.name.ends_with("~") { remove_file(file) }
    }
    // Any file beside the copy may be for recovery, and need it.
    :failed_unchanged => if work_in(@path) is [file] and file.name == copy_name {
      remove_file(file)
    }
    :at_risk => {}
  }

  name_work(@path, @hole)
  remove_if_unused(@path)
}

// Names the files that other runs on `hole` have open or have left, and removes the folders whose
// files the geologist has deleted.
pub fn name_and_tidy_leftovers(parent: Path, hole: Path) {
  prefix = folder_prefix(hole)
  names = io.list_names(parent) catch e { return warn_of_unlisted(e) }
  for name in names {
    (start, some(_)) = name.cut_last('-') else continue
    if start != prefix { continue }

    folder: Path = "{parent}/{name}"
    name_work(folder, hole)
    _lock = io.lock("{folder}/", 0s) catch _ { continue }
    remove_if_unused(folder)
  }
}

// The editor can only be given a path that's UTF-8, so a hash stands for a name that won't do.
fn folder_prefix(hole: Path) -> Text {
  name = hole.name() else fail io.error(hole, :is_folder)
  if name.bytes.size > max_hole_name_bytes or name.bytes.utf8() is none {
    "{codec.hex(sha256.sha256(name.bytes)[..8])}.unfinished"
  } else {
    "{name.text()}.unfinished"
  }
}

fn name_work(folder: Path, hole: Path) {
  for file in work_in(folder) {
    io.print_error("An unfinished edit of {hole.display()} is in {file.path.display()}.")
  }
}

fn remove_file(file: io.WalkEntry) {
  io.remove(file.path, durable: false) catch e {
    io.print_error("The editor's copy wasn't removed: {e.unquoted()}")
  }
}

fn remove_if_unused(folder: Path) {
  claim never uses files except [files.read, io.remove, io.remove_folder_if_empty]
  claim before io.remove(path, _) {
    last io.walk returned entries
      and any entry in entries { entry.path == path and not is_work(entry) }
  }

  {
    if io.stat_no_follow(folder)?.kind != :folder { return }

    entries = io.walk(folder, _ => true)
    if entries.any(is_work) { return }

    for entry in reverse entries { io.remove(entry.path, durable: false) }
    _ = io.remove_folder_if_empty(folder)
  } catch _ {}  // It may be a colleague's, and it does no harm.
}

// Every file in `folder` or below it, other than this program's helper files.
fn work_in(folder: Path) -> List<io.WalkEntry> {
  entries = io.walk(folder, _ => true, on_failure: (_, e) => warn_of_unlisted(e)) catch e {
    warn_of_unlisted(e)
    []
  }

  entries.filter(is_work)
}

// Nobody can tell every backup from real work, so any file may be the only one with the work.
fn is_work(entry: io.WalkEntry) -> Bool {
  entry.stat.kind != :folder and not editor.is_helper(entry)
}

// A folder that can't be listed is no reason to keep the geologist from working.
fn warn_of_unlisted(failure: io.Error) {
  if failure.reason is not :missing | :not_folder {
    io.print_error("Can't look for unfinished edits: {failure.unquoted()}")
  }
}
