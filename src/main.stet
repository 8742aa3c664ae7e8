// lithcheck HOLE [--rocks FILE]
import cli
import io
import system
import user
import ./copies { CopyFolder }
import ./descriptions { Line }
import ./editor
import ./faults { Faults }
import ./holes { Hole }
import ./logs
import ./markers
import ./names { RockList }
import ./questions
import ./recovery

// Whether `text` is what the editor last gave back, less the markers that it was shown.
spec fn is_latest_edit(text: [u8]) -> Bool {
  last markers.mark returned marked
    and last user.any_editor(shown, _, _) returned :saved(edited)
    and shown == marked.text
    and text == marked.unmark(edited)
}

// Whether `rocks` was read from the list that the command line names, or else from rocks.txt.
spec fn is_project_list(rocks: RockList) -> Bool {
  last cli.read<Options> returned options
    and last io.read_text(path, _) returned list
    and path == (if options.rocks is some(file) { file.path() } else { default_rocks })
    and last RockList.parse(parsed) returned found
    and parsed == list
    and identical(rocks, found)
}

// Whether the latest check was of `text`, against the project's list.
spec fn is_checked(text: [u8]) -> Bool {
  last logs.read_lines(written) returned lines
    and last logs.check(checked, rocks) returned _
    and written == text
    and checked == lines
    and is_project_list(rocks)
}

spec fn has_passed(text: Str) -> Bool {
  is_checked(text) and last logs.check returned faults and faults.is_empty()
}

spec fn is_named_hole(hole: Hole) -> Bool {
  last cli.read<Options> returned options and hole.path == options.hole.path()
}

// Only the hole that the command line names is saved, and only with what the geologist wrote,
// once that has been checked against the project's list and had no errors.
claim before Hole.save(hole, text) {
  is_named_hole(hole) and is_latest_edit(text) and has_passed(text)
}

// The editor is shown the latest edit, or else the kept draft, or else the hole's file.
claim before user.any_editor(shown, _, _) {
  last markers.mark returned marked and shown == marked.text
}

claim before markers.mark(text, _) {
  if user.any_editor called {
    is_latest_edit(text)
  } else {
    last Hole.draft_to_resume(hole) returned draft
      and is_named_hole(hole)
      and text == (draft else hole.original)
  }
}

// It's marked with its own faults, unless it's the hole's file.
claim before markers.mark(text, faults) {
  if user.any_editor called or Hole.draft_to_resume returned some(_) {
    is_checked(text) and last logs.check returned found and identical(found, faults)
  } else {
    faults.is_empty()
  }
}

// The edit is kept as a draft before the geologist can quit, and before a save can fail.
spec fn is_edit_kept() -> Bool {
  last Hole.write_draft(_, text) returned _ and is_latest_edit(text)
}

claim before Hole.write_draft(hole, text) { is_named_hole(hole) and is_latest_edit(text) }
claim before Hole.check_draft(hole, text) { is_named_hole(hole) and is_latest_edit(text) }
claim before io.write_stdout(text) { is_latest_edit(text) }
claim before questions.wants_to_reopen() { is_edit_kept() }
claim before Hole.save(_, _) { is_edit_kept() }

// The draft is only removed once its text has been saved, or if it's what the hole began with.
claim before Hole.remove_draft(hole) {
  is_named_hole(hole)
    and last Hole.write_draft(_, text) returned _
    and is_latest_edit(text)
    and (text == hole.original or Hole.save(_, text) returned _)
}

// The editor's copy is only removed once its text has been kept, or if it has nothing to keep.
claim before CopyFolder.close(_, ending, _) {
  match ending {
    :put_away => is_edit_kept() or (last cancels(_, _, text) returned true and is_latest_edit(text))
    :failed_unchanged =>
      last user.any_editor returned outcome and outcome is :no_editor | :failed(_)
    :at_risk => true
  }
}

// A blank edit never replaces a hole or a draft that has text.
claim before Hole.save(hole, text) {
  if text.is_blank() { hole.is_new() or hole.original.is_blank() }
}

claim before Hole.write_draft(_, text) {
  if text.is_blank() { is_draft_blank() }
}

spec fn is_draft_blank() -> Bool {
  if Hole.write_draft called {
    last Hole.write_draft(_, earlier) returned _ and earlier.is_blank()
  } else {
    last Hole.draft_to_resume returned draft and (draft else "").is_blank()
  }
}

// Opening the hole again would take in what someone else has saved, and a save would then replace
// it.
claim before Hole.open(_) { Hole.open never called }

claim never uses files except [
  files.read,
  user.any_editor,
  Hole.save,
  Hole.make_draft_writable,
  Hole.write_draft,
  Hole.remove_draft,
  CopyFolder.make,
  CopyFolder.close,
  copies.remove_if_unused,
  io.lock,
]

// Opens a hole's interval descriptions in your editor, and saves them once every line is right.
data Options {
  hole: cli.File,    // the hole's file, which is made if it's new
  rocks: cli.File?,  // the project's rock names, one on each line (default: rocks.txt)
}

Options is cli.Cli { hole as "HOLE", rocks as "--rocks FILE" }

const default_rocks: Path = "rocks.txt"

// A reason to stop, other than errors in the log.
type Stop { message: Text }

// An edit whose draft couldn't be written.
type UnkeptEdit { text: Text, reason: Text }

fn main() -> u8 {
  options = cli.read<Options>("lithcheck") catch e { return cli.report(e) }
  rocks_path: Path = if options.rocks is some(file) { file.path() } else { default_rocks }
  folder: Path = "{options.hole.setting().parent_folder()}"
  in_words(() => run(options.hole.path(), folder, rocks_path)) catch stop {
    io.report(2, "lithcheck: {system.unquoted_line(stop.message)}")
  }
}

spec fn is_edit_confirmed() -> Bool { Hole.check_draft returned _ or io.write_stdout called }

fn run(path: Path, folder: Path, rocks_path: Path) -> u8 {
  // Nothing that can fail comes between an edit and the attempt to keep it, unless it cancels.
  claim after user.any_editor returned :saved(_) {
    Hole.write_draft called or cancels returned true
  }

  claim after Hole.write_draft(_, text) failed _ { io.write_stdout(text) called }

  // However the editor ends, what's left in its folder is named.
  claim after user.any_editor returned _ { CopyFolder.close called }

  // The exit code is 0 only if the last edit has no errors, and was saved or is still in the hole.
  claim if succeeds {
    if cancels returned true {
      result == 1 and Hole.save never called and Hole.remove_draft never called
    } else {
      last Hole.open returned hole
        and last logs.read_lines(text) returned lines
        and last logs.check(checked, _) returned faults
        and checked == lines
        and is_latest_edit(text)
        and if faults.is_empty() {
          result == 0
            and (Hole.save(_, text) returned _
              or (text == hole.original and last Hole.has_changed returned false))
        } else {
          result == 1 and Hole.save never called
        }
    }
  }

  // After quitting or a failed save, the edit is found still in the draft, or else it's printed.
  claim after questions.wants_to_reopen returned false { is_edit_confirmed() }
  claim after Hole.save failed _ { is_edit_confirmed() }

  // Only a blank edit cancels.
  claim every cancels(_, _, edited) returned is_canceled {
    if is_canceled { edited.is_blank() }
  }

  claim before cancels(_, _, edited) { is_latest_edit(edited) }

  check_path(path, folder)
  copies.name_and_tidy_leftovers(folder, path)
  rocks = read_rocks(rocks_path)
  var hole = Hole.open(path)
  var (text, faults) = first_text(hole, rocks)
  loop {
    invariant if text.is_blank() { is_draft_blank() }

    copy_folder = prepare_edit(hole, folder)
    text = take_edit(edit hole, copy_folder, text, faults) else return cancel(hole)

    // The list is read again, since the cure for an unknown rock may be to add it there.
    lines = logs.read_lines(text)
    faults = logs.check(lines, read_rocks(rocks_path))
    if faults.is_empty() { return finish(hole, text, lines) }

    list_faults(faults)
    if not questions.wants_to_reopen() { return quit(hole, text) }
  }
}

fn check_path(path: Path, folder: Path) {
  if holes.has_draft_name(path) {
    fail Stop { message: "{path.display()} has a draft's name. Give the hole's name instead" }
  }

  // Otherwise a mistyped folder would only be noticed once the log had been typed in.
  if io.stat(folder) is none { fail io.error(folder, :missing) }
  if path.text().ends_with("/") { fail io.error(path, :is_folder) }
}

fn read_rocks(path: Path) -> RockList {
  text = {
    // The list is read again after each edit, and a pipe would then be empty or wait forever.
    if io.stat(path) is some(stat) and stat.kind != :file { fail io.error(path, :not_file) }
    io.read_text(path)
  } catch e {
    fail Stop { message: "can't read the project's rock names: {e.unquoted()}" }
  }

  rocks = RockList.parse(text) catch e {
    fail Stop {
      message: "{path.display()}, line {e.line_number}: a | is only for \"NAME | size optional\"",
    }
  }

  if rocks.is_empty() { fail Stop { message: "{path.display()} has no rock names" } }
  rocks
}

// What the editor first opens: a draft with its faults, or else the hole's file with none.
fn first_text(hole: Hole, rocks: RockList) -> (Text, Faults) {
  draft = resumable_text(hole) else return (hole.original, Map())
  io.print_error("Resuming the draft in {hole.draft_path.display()}.")
  faults = logs.check(logs.read_lines(draft), rocks)
  (draft, faults)
}

fn resumable_text(hole: Hole) -> Text? {
  hole.draft_to_resume() catch e {
    name = hole.path.display()
    draft = hole.draft_path.display()
    problem = match e {
      holes.StaleDraft(_) => "{name} has changed since {draft} was begun"
      holes.UnstampedDraft(_) => "{draft} doesn't start with the version of {name} that it's for"
      io.Error(failure) => fail failure
    }

    remedy = "Delete the draft, or bring it up to date and make this its first line"
    fail Stop { message: "{problem}. {remedy}: {hole.stamp()}" }
  }
}

// Finds out now, and not after the edit, if there's nowhere to keep it.
fn prepare_edit(hole: Hole, folder: Path) -> CopyFolder {
  hole.make_draft_writable() catch e {
    fail Stop { message: "can't write the draft: {e.unquoted()}" }
  }

  CopyFolder.make(folder, hole.path) catch e {
    fail Stop { message: "can't make the editor's copy: {e.unquoted()}" }
  }
}

// Shows `opened` in the editor, and returns the edit once it's been kept as a draft, so that it
// survives whatever ends the program from there on. Returns none if the edit cancels.
fn take_edit(edit hole: Hole, copy_folder: CopyFolder, opened: Str, faults: Faults) -> Text? {
  marked = markers.mark(opened, faults)
  copy_folder.edit_copy(marked.text, saved => {
    edited = marked.unmark(saved)
    if cancels(hole, opened, edited) { return none }

    in_words(() => hole.write_draft(edited)) catch stop {
      fail UnkeptEdit { text: edited, reason: stop.message }
    }

    some(edited)
  }) catch UnkeptEdit(unkept) {
    stop = print_instead(unkept.text, unkept.reason)

    // `finish` would have said this of an edit that changes nothing, and now it won't be reached.
    if unkept.text == hole.original and (hole.has_changed() catch _ { false }) {
      io.print_error("lithcheck: {change_notice(hole)}")
    }

    fail stop
  }
}

// The hole is looked at too, since the text that was opened may be a blank draft of a full hole.
fn cancels(hole: Hole, opened: Str, edited: Str) -> Bool {
  has_text = not hole.is_new() and not hole.original.is_blank()
  edited.is_blank() and (has_text or not opened.is_blank())
}

fn list_faults(faults: Faults) {
  for line_number, fault in faults { io.print_error("line {line_number}: {fault.message}") }
}

fn cancel(hole: Hole) -> u8 {
  if hole.has_changed() {
    io.print_error("The text was empty, so the edit was canceled. {change_notice(hole)}.")
  } else {
    io.print_error("The text was empty, so nothing was changed.")
  }

  1
}

fn quit(hole: Hole, text: Str) -> u8 {
  confirm_draft(hole, text)
  io.print_error("Not saved. The draft is kept in {hole.draft_path.display()}.")
  1
}

// Ends a run whose text has no errors.
fn finish(hole: Hole, text: Str, lines: [Line]) -> u8 {
  name = hole.path.display()
  if text == hole.original {
    discard_draft(hole)
    if hole.has_changed() { fail Stop { message: change_notice(hole) } }
    Console.print("No errors, and no changes to {name}.")
  } else {
    hole.save(text) catch e {
      confirm_draft(hole, text)
      fail Stop { message: "{e.unquoted()}. Your text is kept in {hole.draft_path.display()}" }
    }

    Console.print("No errors. Saved {name}.")
    discard_draft(hole)
  }

  if recovery.report(lines) is some(report) { Console.print(report) }
  0
}

// The draft may have been changed or removed since it was written.
fn confirm_draft(hole: Hole, text: Str) {
  hole.check_draft(text) catch e { fail print_instead(text, e.unquoted()) }
}

// Prints a text that isn't in its draft, and returns the reason to stop.
fn print_instead(text: Str, reason: Str) -> Stop {
  io.write_stdout(text)
  Stop { message: "can't keep the draft, so your text was printed instead: {reason}" }
}

fn discard_draft(hole: Hole) {
  hole.remove_draft() catch e { io.print_error("The draft wasn't removed: {e.unquoted()}") }
}

fn change_notice(hole: Hole) -> Text {
  "{hole.path.display()} has changed since it was opened, and hasn't been checked"
}

// Runs `step`, and turns any failure into a message.
fn in_words<T: Owned>(
  step: fn() -> T fails Stop | editor.Failure | holes.LinkedDraft | io.Error,
) -> T {
  step() catch e {
    message = match e {
      Stop(stop) => stop.message
      editor.Failure(failure) => failure.message()
      holes.LinkedDraft(_) => "the draft is a link, or the hole is a link to it. Remove the link"
      io.Error(failure) => failure.unquoted()
    }

    fail Stop { message }
  }
}
