import system { FakeDisk }
import unix

with Fs, Disk, FileInfo, FileControl = FakeDisk.new()

// What a name in the folder is. The links may lead to something that's missing, or go round.
type Entry = missing | file | link_to_hole | link_to_draft | link_to_other

fn make(path: Path, entry: Entry, contents: Str) {
  match entry {
    :missing => {}
    :file => io.save(path, contents)
    :link_to_hole => file_details.make_symlink("dh1", path)
    :link_to_draft => file_details.make_symlink("dh1.draft", path)
    :link_to_other => file_details.make_symlink("dh2", path)
  }
}

fn contents_of(path: Path) -> Text? {
  if io.stat(path) is none { none } else { io.read_text(path) }
}

test "however the files are linked, keeping a draft changes no hole" {
  (hole, draft) = (each(Entry.all), each(Entry.all))
  make("dh1", hole, "# one")
  make("dh1.draft", draft, "# draft")
  make("dh2", each(Entry.missing, :file, :link_to_hole), "# two")
  before = (contents_of("dh1"), contents_of("dh2")) catch _ { return }  // The links go round.

  var is_kept = true
  {
    var opened = Hole.open("dh1")
    opened.write_draft("error")
  } catch _ {
    is_kept = false
  }

  expect (contents_of("dh1"), contents_of("dh2")) == before
  expect is_kept == (draft is :missing | :file and hole != :link_to_draft)
}

fn metadata_of(path: Path) -> unix.Metadata {
  file_details.metadata(path, follow: false) else panic("{path.display()} is missing")
}

test "a new draft has its hole's permissions less the umask, and the hole's group" {
  umask = each(0, 0o002, 0o022, 0o077)
  mode = each(0o666, 0o664, 0o640, 0o600, 0o755, 0o444)
  Fs.default_umask = umask
  io.save("dh2", "# two")
  file_details.chown("dh2", user: none, group: 7)
  file_details.chmod("dh2", mode)
  make("dh1", :link_to_other, "")

  var hole = Hole.open(if each(true, false) { "dh1" } else { "dh2" })
  hole.write_draft("error")
  expect metadata_of(hole.draft_path).mode == mode & ~umask
  expect metadata_of(hole.draft_path).group == 7
}

test "a new hole's draft has the permissions of any new file, and an older draft keeps its own" {
  umask = each(0o002, 0o077)
  Fs.default_umask = umask
  var hole = Hole.open("dh1")
  hole.write_draft("error")
  expect metadata_of("dh1.draft").mode == 0o666 & ~umask

  file_details.chmod("dh1.draft", 0o640)
  hole.write_draft("another error")
  expect metadata_of("dh1.draft").mode == 0o640
}

test "a draft is private if its hole was removed, or is in a group that its author isn't in" {
  io.save("dh1", "# one")
  file_details.chown("dh1", user: 1000, group: 7)
  file_details.chmod("dh1", 0o660)
  var hole = Hole.open("dh1")
  if each(true, false) { io.remove("dh1") }
  (Fs.user, Fs.group) = (1000, 1000)
  hole.write_draft("error")
  expect metadata_of("dh1.draft").mode == 0o600
}

test "a colleague's draft that can only be read is refused, and left as it is" {
  io.save("dh1.draft", "# Ann's")
  (Fs.user, Fs.group) = (1000, 1000)
  FileInfo.check_access.answer_next(:failed(:denied))  // The fake only enforces an owner's bits.
  expect Hole.open("dh1").make_draft_writable() fails io.Error { reason: :denied, .. }
  expect metadata_of("dh1.draft").mode == 0o644
}
