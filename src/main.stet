// lithcheck HOLE [--rocks FILE]
//
// This file has the command line, and all the claims on a whole run. Its steps are in steps.stet.
part steps

import cli
import io
import system
import user
import ./copies { CopyFolder }
import ./descriptions { Line }
import ./editor
import ./faults { Faults }
import ./holes { Hole }
import ./logs
import ./markers
import ./names { RockList }
import ./questions
import ./recovery

// Opens a hole's interval descriptions in your editor, and saves them once every line is right.
data Options {
  hole: cli.File,    // the hole's file, which is made if it's new
  rocks: cli.File?,  // the project's rock names, one on each line (default: rocks.txt)
}

Options is cli.Cli { hole as "HOLE", rocks as "--rocks FILE" }

const default_rocks: Path = "rocks.txt"

fn main() -> u8 {
  // The editor is shown the latest edit, or else the kept draft, or else the hole's file.
  claim before user.any_editor(shown, _, _) {
    last markers.mark returned marked and shown == marked.text
  }

  claim before markers.mark(text, _) {
    if user.any_editor called {
      is_latest_edit(text)
    } else {
      last Hole.draft_to_resume(hole) returned draft
        and is_named_hole(hole)
        and text == (draft else hole.original)
    }
  }

  // It's marked with its own faults, unless it's the hole's file.
  claim before markers.mark(text, faults) {
    if user.any_editor called or Hole.draft_to_resume returned some(_) {
      is_checked(text) and last logs.check returned found and identical(found, faults)
    } else {
      faults.is_empty()
    }
  }

  // Only a blank edit cancels.
  claim before is_cancellation(_, _, edited) { is_latest_edit(edited) }
  claim every is_cancellation(_, _, edited) returned is_canceled {
    if is_canceled { edited.is_blank() }
  }

  // A blank edit never replaces a hole or a draft that has text.
  claim before Hole.save(hole, text) {
    if text.is_blank() { hole.is_new() or hole.original.is_blank() }
  }

  claim before Hole.write_draft(_, text) {
    if text.is_blank() { is_draft_blank() }
  }

  // Nothing that can fail comes between an edit and the attempt to keep it, unless it cancels.
  claim after user.any_editor returned :saved(_) {
    Hole.write_draft called or is_cancellation returned true
  }

  // The edit is kept as a draft before the geologist can quit, and before a save can fail.
  claim before Hole.write_draft(hole, text) { is_named_hole(hole) and is_latest_edit(text) }
  claim before questions.wants_to_reopen() { is_edit_kept() }
  claim before Hole.save(_, _) { is_edit_kept() }

  // It's printed if it can't be kept, or if it's not in the draft after quitting or a failed save.
  claim after Hole.write_draft(_, text) failed _ { io.write_stdout(text) called }
  claim after questions.wants_to_reopen returned false { is_edit_confirmed() }
  claim after Hole.save failed _ { is_edit_confirmed() }
  claim before Hole.check_draft(hole, text) { is_named_hole(hole) and is_latest_edit(text) }
  claim before io.write_stdout(text) { is_latest_edit(text) }

  // However the editor ends, what's left in its folder is named.
  claim after user.any_editor returned _ { CopyFolder.close called }

  // The editor's copy is only removed once its text has been kept, or if it has nothing to keep.
  claim before CopyFolder.close(_, ending, _) {
    match ending {
      :put_away =>
        is_edit_kept() or (last is_cancellation(_, _, text) returned true and is_latest_edit(text))
      :failed_unchanged =>
        last user.any_editor returned outcome and outcome is :no_editor | :failed(_)
      :at_risk => true
    }
  }

  // Only the hole that the command line names is saved, and only with what the geologist wrote,
  // once that has been checked against the project's list and had no errors.
  claim before Hole.save(hole, text) {
    is_named_hole(hole) and is_latest_edit(text) and has_passed(text)
  }

  // Opening the hole again would take in what someone else has saved, and a save would then replace
  // it.
  claim before Hole.open(_) { Hole.open never called }

  // The draft is only removed once its text has been saved, or if it's what the hole began with.
  claim before Hole.remove_draft(hole) {
    is_named_hole(hole)
      and last Hole.write_draft(_, text) returned _
      and is_latest_edit(text)
      and (text == hole.original or Hole.save(_, text) returned _)
  }

  // Unless the run stops with a failure, the exit code says how it ended.
  claim run never returned _ or (run returned (result) and is_right_exit_code(result))

  // Nothing else changes a file.
  claim never uses files except [
    files.read,
    user.any_editor,
    Hole.save,
    Hole.make_draft_writable,
    Hole.write_draft,
    Hole.remove_draft,
    CopyFolder.make,
    CopyFolder.close,
    copies.remove_if_unused,
    io.lock,
  ]

  options = cli.read<Options>("lithcheck") catch e { return cli.report(e) }
  rocks_path: Path = if options.rocks is some(file) { file.path() } else { default_rocks }
  folder: Path = "{options.hole.setting().parent_folder()}"
  path = options.hole.path()
  in_words(() => run(path, folder, rocks_path)) catch stop {
    io.report(2, "lithcheck: {system.unquoted_line(stop.message)}")
  }
}

// Whether `text` is what the editor last gave back, less the markers that it was shown.
spec fn is_latest_edit(text: [u8]) -> Bool {
  last markers.mark returned marked
    and last user.any_editor(shown, _, _) returned :saved(edited)
    and shown == marked.text
    and text == marked.unmark(edited)
}

// Whether `rocks` was read from the list that the command line names, or else from rocks.txt.
spec fn is_project_list(rocks: RockList) -> Bool {
  last cli.read<Options> returned options
    and last io.read_text(path, _) returned list
    and path == (if options.rocks is some(file) { file.path() } else { default_rocks })
    and last RockList.parse(parsed) returned found
    and parsed == list
    and identical(rocks, found)
}

// Whether the latest check was of `text`, against the project's list.
spec fn is_checked(text: [u8]) -> Bool {
  last logs.read_lines(written) returned lines
    and last logs.check(checked, rocks) returned _
    and written == text
    and checked == lines
    and is_project_list(rocks)
}

spec fn has_passed(text: Str) -> Bool {
  is_checked(text) and last logs.check returned faults and faults.is_empty()
}

spec fn is_named_hole(hole: Hole) -> Bool {
  last cli.read<Options> returned options and hole.path == options.hole.path()
}

spec fn is_edit_kept() -> Bool {
  last Hole.write_draft(_, text) returned _ and is_latest_edit(text)
}

spec fn is_edit_confirmed() -> Bool { Hole.check_draft returned _ or io.write_stdout called }

spec fn is_draft_blank() -> Bool {
  if Hole.write_draft called {
    last Hole.write_draft(_, earlier) returned _ and earlier.is_blank()
  } else {
    last Hole.draft_to_resume returned draft and (draft else "").is_blank()
  }
}

// It's 0 only if the last edit has no errors, and was saved or is still in the hole.
spec fn is_right_exit_code(code: u8) -> Bool {
  if is_cancellation returned true {
    code == 1 and Hole.save never called and Hole.remove_draft never called
  } else {
    last Hole.open returned hole
      and last logs.read_lines(text) returned lines
      and last logs.check(checked, _) returned faults
      and checked == lines
      and is_latest_edit(text)
      and if faults.is_empty() {
        code == 0
          and (Hole.save(_, text) returned _
            or (text == hole.original and last Hole.has_changed returned false))
      } else {
        code == 1 and Hole.save never called
      }
  }
}
