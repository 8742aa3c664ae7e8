// A hole's file on the disk.
import file_changes { Snapshot }
import io
import ./descriptions

const new_log = "# {descriptions.columns}\n"

pub type Hole {
  path: Path,
  file: Snapshot,
  pub readonly original: Text,  // what the file held when it was opened, or a heading if it's new
}

pub fn Hole.open(path: Path) -> Hole {
  file = file_changes.snapshot(path)
  original = if file.bytes is some(bytes) { as_text(bytes, path) } else { new_log }
  Hole { path, file, original }
}

fn as_text(bytes: [u8], path: Path) -> Text { bytes.utf8() else fail io.error(path, :not_utf8) }

// Fails if the file has changed since it was opened.
pub fn Hole.save(self, text: Str) {
  claim before Snapshot.replace_if_unchanged(_, _, bytes, _) { bytes == text }
  claim never uses files except [Snapshot.replace_if_unchanged]

  @file.replace_if_unchanged(@path, text)
}
