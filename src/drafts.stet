// The draft that's kept beside a hole until the hole is saved: its name, its layout and its file.
part of holes

const draft_ending: Literal = ".draft"
const stamp_prefix = "# lithcheck draft of version "

// The hole's file has changed since its draft was begun.
pub data StaleDraft {}

// The draft doesn't begin with a stamp, so there's no telling whose work it would replace.
pub data UnstampedDraft {}

// The draft is a link, or the hole is a link to it. Keeping a draft would then put unchecked text
// in another file.
pub data LinkedDraft {}

fn draft_path_of(path: Path) -> Path {
  claim if result.is_valid() { result.bytes.size > path.bytes.size }

  "{path}{draft_ending}"
}

pub fn has_draft_name(path: Path) -> Bool { path.text().ends_with(draft_ending) }

// A draft's first line, which says what version of the hole's file it was begun from.
pub fn Hole.stamp(self) -> Text {
  claim result.starts_with(stamp_prefix) and not result.has('\n') and result.trim() == result

  stamp_prefix + codec.hex(sha256.sha256(@original)[..8])
}

// A draft is a stamp on a line of its own, and then the text.
fn join_draft(stamp: Str, text: Str) -> Text { "{stamp}\n{text}" }

// Returns a draft's first line, and the text if that line has an ending.
fn cut_draft(contents: [u8]) -> ([u8], [u8]?) { contents.cut('\n') }

// The text of the draft that was there when the hole was opened.
pub fn Hole.draft_to_resume(self) -> Text? {
  claim if succeeds { (result is none) == (@draft.bytes is none) }

  // Whatever the draft's file holds, it's only resumed if its first line names the version that it
  // would replace, or if it would change nothing.
  claim if succeeds and result is some(text) and @draft.bytes is some(kept) {
    (top, below) = kept.cut('\n')
    below == text
      and ((top.strip_prefix("\u{feff}") else top).trim() == @stamp() or text == @original)
  }

  // What an earlier run kept comes back exactly, unless it would replace a newer version.
  claim every earlier: Hole {
    every text: Text {
      if @draft.bytes is some(kept) and kept == earlier.stamp() + "\n" + text {
        if earlier.stamp() == @stamp() or text == @original {
          succeeds and result == text
        } else {
          fails StaleDraft
        }
      }
    }
  }

  (first_line, below) = cut_draft(try @draft.bytes)

  // An editor that opens the draft directly may add a byte-order mark or change the line endings.
  stamp = as_text(first_line, @draft_path).trim_prefix("\u{feff}").trim()
  text = as_text(below else fail UnstampedDraft {}, @draft_path)
  if not stamp.starts_with(stamp_prefix) { fail UnstampedDraft {} }

  // If the file already has the draft's text, the last run was cut off just after it saved.
  if stamp != @stamp() and text != @original { fail StaleDraft {} }
  text
}

pub fn Hole.write_draft(edit self, text: Str) {
  claim before Snapshot.replace_if_unchanged(seen, path, bytes, _) {
    seen == old @draft
      and path == old @draft_path
      and bytes == (old self).stamp() + "\n" + text
      and is_draft_linked(old @path, old @draft_path) returned false
  }

  claim if succeeds { Snapshot.replace_if_unchanged returned _ }
  claim never uses files except [files.read, Snapshot.replace_if_unchanged, share_draft]

  if is_draft_linked(@path, @draft_path) { fail LinkedDraft {} }

  contents = join_draft(@stamp(), text)
  @draft.replace_if_unchanged(@draft_path, contents, mode: @new_draft_mode())
  if @draft.bytes is none and not @is_new() { share_draft(@path, @draft_path) }
  @draft = Snapshot { bytes: contents.bytes }
}

// Fails unless the draft now holds `text`. Another run may have kept it under a newer stamp.
pub fn Hole.check_draft(self, text: Str) {
  claim if succeeds {
    last file_changes.snapshot(@draft_path) returned seen
      and seen.bytes is some(kept)
      and kept.cut('\n').1 == text.bytes
  }

  contents = file_changes.snapshot(@draft_path).bytes else fail io.error(@draft_path, :changed)
  if cut_draft(contents).1 != text.bytes { fail io.error(@draft_path, :changed) }
}

pub fn Hole.remove_draft(self) {
  claim before Snapshot.remove_if_unchanged(seen, path) { seen == @draft and path == @draft_path }
  claim never uses files except [Snapshot.remove_if_unchanged]

  @draft.remove_if_unchanged(@draft_path)
}

fn is_draft_linked(path: Path, draft_path: Path) -> Bool {
  if file_details.metadata(draft_path, follow: false)?.kind == :link { return true }

  // Unlike `io.is_same_file`, this also sees a link to a draft that hasn't been made yet.
  io.is_within(file_details.resolve_link(path), draft_path)
}

// A draft may be read-only, as its hole is, or a colleague's that this user can only read. This
// mends the first and fails for the second, so that neither is only found out after the edit.
pub fn Hole.make_draft_writable(self) {
  claim before file_details.chmod(path, _) { path == @draft_path }
  claim never uses files except [files.read, file_details.chmod]

  if FileInfo.check_access(@draft_path, :write) is not :failed(:denied) { return }
  draft = file_details.metadata(@draft_path, follow: false) else return

  // If its owner may write it, that's someone else.
  if (draft.mode & 0o200) != 0 { fail io.error(@draft_path, :denied) }
  file_details.chmod(@draft_path, (draft.mode & 0o777) | 0o200)
}

// The umask is taken off this, and `share_draft` then takes off any owner's bits that the hole
// lacks.
fn Hole.new_draft_mode(self) -> Int {
  if file_details.metadata(@path, follow: true) is some(hole) { return (hole.mode & 0o777) | 0o600 }

  // A hole that was removed during the edit may have been private.
  if @is_new() { 0o666 } else { 0o600 }
}

// A mode only means the same for both files if the draft has the hole's group and ACL too. If it
// can't be given those, it's made private.
fn share_draft(path: Path, draft_path: Path) {
  is_shared = {
    draft = io.open_to_write(draft_path, create: false)
    mask = file_details.metadata_of(draft).mode & 0o777
    file_details.copy_permissions(io.open(path), draft, mask)
  } catch _ {
    false
  }

  // The text has been kept by now, even on a disk that has no modes.
  if not is_shared {
    file_details.chmod(draft_path, 0o600) catch _ {}
  }
}
