// A hole's file on the disk, and the draft that's kept beside it until the file is saved.
import codec
import file_changes { Snapshot }
import file_details
import io
import sha256
import ./descriptions

const new_log = "# {descriptions.columns}\n"
const stamp_prefix = "# lithcheck draft of version "

// The hole's file has changed since its draft was begun.
pub data StaleDraft {}

// A link makes one file of the hole and its draft, so keeping a draft would save it unchecked.
pub data LinkedDraft {}

// Each Snapshot is what this run last saw in that file, so that it can't overwrite anyone else.
pub type Hole {
  pub readonly path: Path,
  pub readonly draft_path: Path,
  pub readonly original: Text,  // what the file held when it was opened, or a heading if it's new
  file: Snapshot,
  draft: Snapshot,
}

pub fn Hole.open(path: Path) -> Hole {
  draft_path: Path = "{path}.draft"
  if are_linked(path, draft_path) { fail LinkedDraft {} }

  file = file_changes.snapshot(path)
  original = if file.bytes is some(bytes) { as_text(bytes, path) } else { new_log }
  Hole { path, draft_path, original, file, draft: file_changes.snapshot(draft_path) }
}

// Unlike `io.is_same_file`, this also sees a link to a file that hasn't been made yet.
fn are_linked(path: Path, draft_path: Path) -> Bool {
  io.is_within(file_details.resolve_link(path), file_details.resolve_link(draft_path))
}

fn as_text(bytes: [u8], path: Path) -> Text { bytes.utf8() else fail io.error(path, :not_utf8) }

// A draft's first line, which says what version of the hole's file it was begun from.
fn Hole.stamp(self) -> Text { stamp_prefix + codec.hex(sha256.sha256(@original)[..8]) }

// A draft whose stamp has been deleted by hand is taken to be up to date.
pub fn Hole.kept_draft(self) -> Text? {
  contents = as_text(try @draft.bytes, @draft_path)
  (first_line, some(text)) = contents.cut('\n') else return contents

  // An editor that opens the draft directly may add a byte-order mark or change the line endings.
  stamp = first_line.trim_prefix("\u{feff}").trim()
  if not stamp.starts_with(stamp_prefix) { return contents }

  // If the file already has the draft's text, the last run was cut off just after it saved.
  if stamp != @stamp() and text != @original { fail StaleDraft {} }
  text
}

pub fn Hole.keep_draft(edit self, text: Str) {
  claim before Snapshot.replace_if_unchanged(_, path, _, _) {
    path.display() == (old @draft_path).display()
  }

  claim before Snapshot.replace_if_unchanged(_, _, _, _) {
    are_linked(old @path, old @draft_path) returned false
  }

  claim never uses files except [files.read, Snapshot.replace_if_unchanged]

  if are_linked(@path, @draft_path) { fail LinkedDraft {} }

  contents = "{@stamp()}\n{text}"
  @draft.replace_if_unchanged(@draft_path, contents)
  @draft = Snapshot { bytes: contents.bytes }
}

pub fn Hole.remove_draft(self) { @draft.remove_if_unchanged(@draft_path) }

// Fails if the file has changed since it was opened.
pub fn Hole.save(self, text: Str) {
  claim before Snapshot.replace_if_unchanged(_, _, bytes, _) { bytes == text }
  claim never uses files except [Snapshot.replace_if_unchanged]

  @file.replace_if_unchanged(@path, text)
}
