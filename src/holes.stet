// A hole's file on the disk, and the draft that's kept beside it until the file is saved.
import codec
import file_changes { Snapshot }
import file_details
import io
import sha256
import ./descriptions

const new_log = "# {descriptions.columns}\n"
const stamp_prefix = "# lithcheck draft of version "

// The hole's file has changed since its draft was begun.
pub data StaleDraft {}

// The draft doesn't begin with a stamp, so there's no telling whose work it would replace.
pub data UnstampedDraft {}

// The draft is a link, or the hole is a link to it. Keeping a draft would then put unchecked text
// in another file.
pub data LinkedDraft {}

// Each Snapshot is what this run last saw in that file, so that it can't overwrite anyone else.
pub type Hole {
  pub readonly path: Path,
  pub readonly draft_path: Path,
  pub readonly original: Text,  // what the file held when it was opened, or a heading if it's new
  file: Snapshot,
  draft: Snapshot,
}
  // No file operation accepts an invalid path, so nothing is ever written to one.
  claim if @draft_path.is_valid() { @draft_path != @path }
  claim if @file.bytes is some(bytes) { @original == bytes }
  claim every method {
    @path == old @path and @file == old @file and @original == old @original
  }

pub fn Hole.open(path: Path) -> Hole {
  claim if succeeds {
    result.path == path
      and file_changes.snapshot(path) returned (result.file)
      and file_changes.snapshot(result.draft_path) returned (result.draft)
  }

  draft_path = draft_path_of(path)
  if is_draft_linked(path, draft_path) { fail LinkedDraft {} }

  file = file_changes.snapshot(path)
  original = if file.bytes is some(bytes) { as_text(bytes, path) } else { new_log }
  Hole { path, draft_path, original, file, draft: file_changes.snapshot(draft_path) }
}

fn draft_path_of(path: Path) -> Path {
  claim if result.is_valid() { result.bytes.size > path.bytes.size }

  "{path}.draft"
}

pub fn has_draft_name(path: Path) -> Bool { path.text().ends_with(".draft") }

fn is_draft_linked(path: Path, draft_path: Path) -> Bool {
  if file_details.metadata(draft_path, follow: false)?.kind == :link { return true }

  // Unlike `io.is_same_file`, this also sees a link to a draft that hasn't been made yet.
  io.is_within(file_details.resolve_link(path), draft_path)
}

fn as_text(bytes: [u8], path: Path) -> Text { bytes.utf8() else fail io.error(path, :not_utf8) }

pub fn Hole.is_new(self) -> Bool { @file.bytes is none }

// Whether the hole's file has been changed, made or removed since it was opened.
pub fn Hole.has_changed(self) -> Bool {
  claim if succeeds and not result {
    last file_changes.snapshot(@path) returned seen and seen.bytes == @file.bytes
  }

  now = file_changes.snapshot(@path) catch e {
    if e.reason is :is_folder | :not_file { return true }
    fail e
  }

  now.bytes != @file.bytes
}

// A draft's first line, which says what version of the hole's file it was begun from.
pub fn Hole.stamp(self) -> Text {
  claim result.starts_with(stamp_prefix) and not result.has('\n') and result.trim() == result

  stamp_prefix + codec.hex(sha256.sha256(@original)[..8])
}

pub fn Hole.kept_draft(self) -> Text? {
  claim if succeeds { (result is none) == (@draft.bytes is none) }

  // Whatever the draft's file holds, it's only resumed if its first line names the version that it
  // would replace, or if it would change nothing.
  claim if succeeds and result is some(text) and @draft.bytes is some(kept) {
    (top, below) = kept.cut('\n')
    below == text
      and ((top.strip_prefix("\u{feff}") else top).trim() == @stamp() or text == @original)
  }

  // What an earlier run kept comes back exactly, unless it would replace a newer version.
  claim every earlier: Hole {
    every text: Text {
      if @draft.bytes is some(kept) and kept == earlier.stamp() + "\n" + text {
        if earlier.stamp() == @stamp() or text == @original {
          succeeds and result == text
        } else {
          fails StaleDraft
        }
      }
    }
  }

  contents = as_text(try @draft.bytes, @draft_path)
  (first_line, some(text)) = contents.cut('\n') else fail UnstampedDraft {}

  // An editor that opens the draft directly may add a byte-order mark or change the line endings.
  stamp = first_line.trim_prefix("\u{feff}").trim()
  if not stamp.starts_with(stamp_prefix) { fail UnstampedDraft {} }

  // If the file already has the draft's text, the last run was cut off just after it saved.
  if stamp != @stamp() and text != @original { fail StaleDraft {} }
  text
}

// A draft may be read-only, as its hole is, or a colleague's that this user can only read. This
// mends the first and fails for the second, so that neither is only found out after the edit.
pub fn Hole.make_draft_writable(self) {
  claim before file_details.chmod(path, _) { path == @draft_path }
  claim never uses files except [files.read, file_details.chmod]

  if FileInfo.check_access(@draft_path, :write) is not :failed(:denied) { return }
  draft = file_details.metadata(@draft_path, follow: false) else return

  // If its owner may write it, that's someone else.
  if (draft.mode & 0o200) != 0 { fail io.error(@draft_path, :denied) }
  file_details.chmod(@draft_path, (draft.mode & 0o777) | 0o200)
}

pub fn Hole.keep_draft(edit self, text: Str) {
  claim before Snapshot.replace_if_unchanged(seen, path, bytes, _) {
    seen == old @draft
      and path == old @draft_path
      and bytes == (old self).stamp() + "\n" + text
      and is_draft_linked(old @path, old @draft_path) returned false
  }

  claim if succeeds { Snapshot.replace_if_unchanged returned _ }
  claim never uses files except [files.read, Snapshot.replace_if_unchanged, share_draft]

  if is_draft_linked(@path, @draft_path) { fail LinkedDraft {} }

  contents = "{@stamp()}\n{text}"
  @draft.replace_if_unchanged(@draft_path, contents, mode: @new_draft_mode())
  if @draft.bytes is none and not @is_new() { share_draft(@path, @draft_path) }
  @draft = Snapshot { bytes: contents.bytes }
}

// Fails unless the draft now holds `text`. Another run may have kept it under a newer stamp.
pub fn Hole.check_draft(self, text: Str) {
  claim if succeeds {
    last file_changes.snapshot(@draft_path) returned seen
      and seen.bytes is some(kept)
      and kept.cut('\n').1 == text.bytes
  }

  contents = file_changes.snapshot(@draft_path).bytes else fail io.error(@draft_path, :changed)
  if contents.cut('\n').1 != text.bytes { fail io.error(@draft_path, :changed) }
}

// The umask is taken off this, and `share_draft` then takes off any owner's bits that the hole
// lacks.
fn Hole.new_draft_mode(self) -> Int {
  if file_details.metadata(@path, follow: true) is some(hole) { return (hole.mode & 0o777) | 0o600 }

  // A hole that was removed during the edit may have been private.
  if @is_new() { 0o666 } else { 0o600 }
}

// A mode only means the same for both files if the draft has the hole's group and ACL too. If it
// can't be given those, it's made private.
fn share_draft(path: Path, draft_path: Path) {
  is_shared = {
    draft = io.open_to_write(draft_path, create: false)
    mask = file_details.metadata_of(draft).mode & 0o777
    file_details.copy_permissions(io.open(path), draft, mask)
  } catch _ {
    false
  }

  // The text has been kept by now, even on a disk that has no modes.
  if not is_shared {
    file_details.chmod(draft_path, 0o600) catch _ {}
  }
}

pub fn Hole.remove_draft(self) {
  claim before Snapshot.remove_if_unchanged(seen, path) { seen == @draft and path == @draft_path }
  claim never uses files except [Snapshot.remove_if_unchanged]

  @draft.remove_if_unchanged(@draft_path)
}

// Fails if the file has changed since it was opened.
pub fn Hole.save(self, text: Str) {
  claim before Snapshot.replace_if_unchanged(seen, path, bytes, _) {
    seen == @file and path == @path and bytes == text
  }

  claim if succeeds { Snapshot.replace_if_unchanged returned _ }
  claim never uses files except [Snapshot.replace_if_unchanged]

  // Without a mode, a new hole would be private whatever the umask. An old one keeps its own.
  @file.replace_if_unchanged(@path, text, mode: 0o666)
}
