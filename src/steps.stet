// A run, and then its steps in the order that it takes them.
part of main

// A reason to stop, other than errors in the log.
type Stop { message: Text }

// An edit whose draft couldn't be written.
type UnkeptEdit { text: Text, reason: Text }

fn run(path: Path, folder: Path, rocks_path: Path) -> u8 {
  check_path(path, folder)
  copies.name_and_tidy_leftovers(folder, path)
  rocks = read_rocks(rocks_path)
  var hole = Hole.open(path)
  var (text, faults) = first_text(hole, rocks)
  loop {
    invariant if text.is_blank() { is_draft_blank() }

    copy_folder = prepare_edit(hole, folder)
    text = take_edit(edit hole, copy_folder, text, faults) else return cancel(hole)

    // The list is read again, since the cure for an unknown rock may be to add it there.
    lines = logs.read_lines(text)
    faults = logs.check(lines, read_rocks(rocks_path))
    if faults.is_empty() { return finish(hole, text, lines) }

    list_faults(faults)
    if not questions.wants_to_reopen() { return quit(hole, text) }
  }
}

fn check_path(path: Path, folder: Path) {
  if holes.has_draft_name(path) {
    fail Stop { message: "{path.display()} has a draft's name. Give the hole's name instead" }
  }

  // Otherwise a mistyped folder would only be noticed once the log had been typed in.
  if io.stat(folder) is none { fail io.error(folder, :missing) }
  if path.text().ends_with("/") { fail io.error(path, :is_folder) }
}

fn read_rocks(path: Path) -> RockList {
  text = {
    // The list is read again after each edit, and a pipe would then be empty or wait forever.
    if io.stat(path) is some(stat) and stat.kind != :file { fail io.error(path, :not_file) }
    io.read_text(path)
  } catch e {
    fail Stop { message: "can't read the project's rock names: {e.unquoted()}" }
  }

  rocks = RockList.parse(text) catch e {
    fail Stop {
      message: "{path.display()}, line {e.line_number}: a | is only for \"NAME | size optional\"",
    }
  }

  if rocks.is_empty() { fail Stop { message: "{path.display()} has no rock names" } }
  rocks
}

// What the editor first opens: a draft with its faults, or else the hole's file with none.
fn first_text(hole: Hole, rocks: RockList) -> (Text, Faults) {
  draft = resumable_text(hole) else return (hole.original, Map())
  io.print_error("Resuming the draft in {hole.draft_path.display()}.")
  faults = logs.check(logs.read_lines(draft), rocks)
  (draft, faults)
}

fn resumable_text(hole: Hole) -> Text? {
  hole.draft_to_resume() catch e {
    name = hole.path.display()
    draft = hole.draft_path.display()
    problem = match e {
      holes.StaleDraft(_) => "{name} has changed since {draft} was begun"
      holes.UnstampedDraft(_) => "{draft} doesn't start with the version of {name} that it's for"
      io.Error(failure) => fail failure
    }

    remedy = "Delete the draft, or bring it up to date and make this its first line"
    fail Stop { message: "{problem}. {remedy}: {hole.stamp()}" }
  }
}

// Finds out now, and not after the edit, if there's nowhere to keep it.
fn prepare_edit(hole: Hole, folder: Path) -> CopyFolder {
  hole.make_draft_writable() catch e {
    fail Stop { message: "can't write the draft: {e.unquoted()}" }
  }

  CopyFolder.make(folder, hole.path) catch e {
    fail Stop { message: "can't make the editor's copy: {e.unquoted()}" }
  }
}

// Shows `opened` in the editor, and returns the edit once it's been kept as a draft, so that it
// survives whatever ends the program from there on. Returns none if the edit cancels.
fn take_edit(edit hole: Hole, copy_folder: CopyFolder, opened: Str, faults: Faults) -> Text? {
  marked = markers.mark(opened, faults)
  copy_folder.edit_copy(marked.text, saved => {
    edited = marked.unmark(saved)
    if is_cancellation(hole, opened, edited) { return none }

    in_words(() => hole.write_draft(edited)) catch stop {
      fail UnkeptEdit { text: edited, reason: stop.message }
    }

    some(edited)
  }) catch UnkeptEdit(unkept) {
    stop = print_instead(unkept.text, unkept.reason)

    // `finish` would have said this of an edit that changes nothing, and now it won't be reached.
    if unkept.text == hole.original and (hole.has_changed() catch _ { false }) {
      io.print_error("lithcheck: {change_notice(hole)}")
    }

    fail stop
  }
}

// The hole is looked at too, since the text that was opened may be a blank draft of a full hole.
fn is_cancellation(hole: Hole, opened: Str, edited: Str) -> Bool {
  has_text = not hole.is_new() and not hole.original.is_blank()
  edited.is_blank() and (has_text or not opened.is_blank())
}

fn list_faults(faults: Faults) {
  for line_number, fault in faults { io.print_error("line {line_number}: {fault.message}") }
}

fn cancel(hole: Hole) -> u8 {
  if hole.has_changed() {
    io.print_error("The text was empty, so the edit was canceled. {change_notice(hole)}.")
  } else {
    io.print_error("The text was empty, so nothing was changed.")
  }

  1
}

fn quit(hole: Hole, text: Str) -> u8 {
  confirm_draft(hole, text)
  io.print_error("Not saved. The draft is kept in {hole.draft_path.display()}.")
  1
}

// Ends a run whose text has no errors.
fn finish(hole: Hole, text: Str, lines: [Line]) -> u8 {
  name = hole.path.display()
  if text == hole.original {
    discard_draft(hole)
    if hole.has_changed() { fail Stop { message: change_notice(hole) } }
    Console.print("No errors, and no changes to {name}.")
  } else {
    hole.save(text) catch e {
      confirm_draft(hole, text)
      fail Stop { message: "{e.unquoted()}. Your text is kept in {hole.draft_path.display()}" }
    }

    Console.print("No errors. Saved {name}.")
    discard_draft(hole)
  }

  if recovery.report(lines) is some(report) { Console.print(report) }
  0
}

// The draft may have been changed or removed since it was written.
fn confirm_draft(hole: Hole, text: Str) {
  hole.check_draft(text) catch e { fail print_instead(text, e.unquoted()) }
}

// Prints a text that isn't in its draft, and returns the reason to stop.
fn print_instead(text: Str, reason: Str) -> Stop {
  io.write_stdout(text)
  Stop { message: "can't keep the draft, so your text was printed instead: {reason}" }
}

fn discard_draft(hole: Hole) {
  hole.remove_draft() catch e { io.print_error("The draft wasn't removed: {e.unquoted()}") }
}

fn change_notice(hole: Hole) -> Text {
  "{hole.path.display()} has changed since it was opened, and hasn't been checked"
}

// Runs `step`, and turns any failure into a message.
fn in_words<T: Owned>(
  step: fn() -> T fails Stop | editor.Failure | holes.LinkedDraft | io.Error,
) -> T {
  step() catch e {
    message = match e {
      Stop(stop) => stop.message
      editor.Failure(failure) => failure.message()
      holes.LinkedDraft(_) => "the draft is a link, or the hole is a link to it. Remove the link"
      io.Error(failure) => failure.unquoted()
    }

    fail Stop { message }
  }
}
