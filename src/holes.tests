import system { FakeDisk }

with Fs, Disk, FileInfo, FileControl = FakeDisk.new()

// What a name in the folder is. The links may lead to something that's missing, or go round.
type Entry = missing | file | link_to_hole | link_to_draft | link_to_other

fn make(path: Path, entry: Entry, contents: Str) {
  match entry {
    :missing => {}
    :file => io.save(path, contents)
    :link_to_hole => file_details.make_symlink("dh1", path)
    :link_to_draft => file_details.make_symlink("dh1.draft", path)
    :link_to_other => file_details.make_symlink("dh2", path)
  }
}

fn contents_of(path: Path) -> Text? {
  if io.stat(path) is none { none } else { io.read_text(path) }
}

test "however the files are linked, keeping a draft changes no hole" {
  (hole, draft) = (each(Entry.all), each(Entry.all))
  make("dh1", hole, "# one")
  make("dh1.draft", draft, "# draft")
  make("dh2", each(Entry.missing, :file, :link_to_hole), "# two")
  before = (contents_of("dh1"), contents_of("dh2")) catch _ { return }  // The links go round.

  var is_kept = true
  {
    var opened = Hole.open("dh1")
    opened.keep_draft("error")
  } catch _ {
    is_kept = false
  }

  expect (contents_of("dh1"), contents_of("dh2")) == before
  expect is_kept == (draft is :missing | :file and hole != :link_to_draft)
}
