// A hole's file on the disk. All that's about its draft is in drafts.stet.
part drafts

import codec
import file_changes { Snapshot }
import file_details
import io
import sha256
import ./descriptions

const new_log = "# {descriptions.columns}\n"

// Each Snapshot is what this run last saw in that file, so that it can't overwrite anyone else.
pub type Hole {
  pub readonly path: Path,
  pub readonly draft_path: Path,
  pub readonly original: Text,  // what the file held when it was opened, or a heading if it's new
  file: Snapshot,
  draft: Snapshot,
}
  // No file operation accepts an invalid path, so nothing is ever written to one.
  claim if @draft_path.is_valid() { @draft_path != @path }
  claim if @file.bytes is some(bytes) { @original == bytes }
  claim every method {
    @path == old @path and @file == old @file and @original == old @original
  }

pub fn Hole.open(path: Path) -> Hole {
  claim if succeeds {
    result.path == path
      and file_changes.snapshot(path) returned (result.file)
      and file_changes.snapshot(result.draft_path) returned (result.draft)
  }

  draft_path = draft_path_of(path)
  if is_draft_linked(path, draft_path) { fail LinkedDraft {} }

  file = file_changes.snapshot(path)
  original = if file.bytes is some(bytes) { as_text(bytes, path) } else { new_log }
  Hole { path, draft_path, original, file, draft: file_changes.snapshot(draft_path) }
}

fn as_text(bytes: [u8], path: Path) -> Text { bytes.utf8() else fail io.error(path, :not_utf8) }

pub fn Hole.is_new(self) -> Bool { @file.bytes is none }

// Whether the hole's file has been changed, made or removed since it was opened.
pub fn Hole.has_changed(self) -> Bool {
  claim if succeeds and not result {
    last file_changes.snapshot(@path) returned seen and seen.bytes == @file.bytes
  }

  now = file_changes.snapshot(@path) catch e {
    if e.reason is :is_folder | :not_file { return true }
    fail e
  }

  now.bytes != @file.bytes
}

// Fails if the file has changed since it was opened.
pub fn Hole.save(self, text: Str) {
  claim before Snapshot.replace_if_unchanged(seen, path, bytes, _) {
    seen == @file and path == @path and bytes == text
  }

  claim if succeeds { Snapshot.replace_if_unchanged returned _ }
  claim never uses files except [Snapshot.replace_if_unchanged]

  // Without a mode, a new hole would be private whatever the umask. An old one keeps its own.
  @file.replace_if_unchanged(@path, text, mode: 0o666)
}
