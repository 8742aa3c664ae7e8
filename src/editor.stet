// Runs the geologist's editor through `user.any_editor`, and works around that function's ways.
import exec
import file_trees
import io
import system
import user

const extension = ".txt"

// How the editor ended, and what the copy that it worked on is called.
pub data Session { outcome: user.EditResult, copy_name: Text? }

// The ways in which it may not end well.
pub type Failure = no_editor | unsaved(exec.ExitStatus) | saved_in(Path, exec.ExitStatus)

pub fn Failure.message(self) -> Text {
  match self {
    :no_editor => "set VISUAL or EDITOR to your editor, as in EDITOR=nano"
    :unsaved(status) => how_it_ended(status)
    :saved_in(file, status) => "{how_it_ended(status)}. What it saved is in {file.display()}"
  }
}

fn how_it_ended(status: exec.ExitStatus) -> Text {
  if status is :exited(code) {
    "the editor exited with {code}"
  } else {
    "the editor failed: {status}"
  }
}

// Opens `text` as a new file in `folder`, and leaves that file there.
pub fn open(text: Str, folder: Path) -> Session {
  // An absolute path is better, since the editor's command may change its working folder.
  absolute = io.real_path(folder)
  is_utf8 = system.encode_file_name(absolute)?.utf8() is not none
  place: Path = if is_utf8 { system.any_path(absolute) } else { folder }
  var keeper = CopyKeeper {}
  outcome = with Fs, Disk = edit keeper { user.any_editor(text, place, extension) }
  Session { outcome, copy_name: keeper.copy_name }
}

// `user.any_editor` reserves the copy's name with an empty file, such as tmp-81-5-207-44. If it's
// killed as it writes the copy, it also leaves a part of that under a hidden name.
pub fn is_helper(entry: io.WalkEntry) -> Bool {
  if entry.name.starts_with(".tmp-") { return file_trees.is_unfinished(entry.name) }

  numbers = (entry.name.strip_prefix("tmp-") else return false).split('-').list()
  entry.stat.size == 0 and numbers.size == 4 and numbers.all(part => part.to_u64() is not none)
}

// `user.any_editor` removes its file as soon as it has read it, and a kill before the draft was
// written would then lose the edit. Under this provider, the file stays.
type CopyKeeper { copy_name: Text? = none }

CopyKeeper is Fs {
  fn remove(self, _at: system.At) -> Fs.remove { :done }
  forward begin, read, write, list, list_with_stat, stat_path, prefetch, mkdir, mkdir_above, rename
}

// Nor does `user.any_editor` say what it calls the file, so that's noted as it's saved.
CopyKeeper is Disk {
  fn draft(
    edit self,
    folder: system.OpenFile,
    name: [u8],
    overwrite: system.Overwrite,
    mode: Int?,
  ) -> Disk.draft {
    @copy_name = name.utf8_lossy()
    Disk.draft(folder, name, overwrite, mode)
  }

  forward open, open_like, open_to_change, open_above, save_target, draft_in_turn, draft_like
  forward create_to_replace, publish, copy_range, read_at, read_at_yielding, write_at, sync
  forward sync_yielding, resize, reserve, truncate_and_reopen, size, stat_file, lock, is_locked
  forward sync_parent, unlink, keep_open, free_space, close, real_path
}
