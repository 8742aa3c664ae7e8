// These tests run the real main on a simulated machine, with a stand-in for the editor.
import file_details
import io
import tasks
import server/scenarios {
  CommandResult, HostProcess, main_host, power_loss, read_file, run_command, start_command,
  wait_for, write_file,
}

// Logs, and what's said of the one with a misspelled rock.
pub const heading = "# top | base | rock | color | size in mm | grain class\n"
pub const first = "0 | 1.5 | sandstone | 10YR 5/3 | 0.25 | medium sand\n"
pub const bad_first = "0 | 1.5 | sandstone | 10YR 5/3 | 0.25 | fine sand\n"
pub const good = first + "1.5 | 4 | shale | N 4/ | 0.002 | clay\n"
pub const bad = first + "1.5 | 4 | shael | N 4/ | 0.002 | clay\n"
pub const marker = "!! the rock isn't on the project's list"
pub const marked = first + "{marker}\n" + bad[first.size..]
pub const report = "line 2: rock \"shael\" isn't on the project's list\n"
pub const anns_stamp = "# lithcheck draft of version 5fbf973d4f535230"  // for "# Ann's\n"

// A list of rocks for a real hole.
pub const core_rocks = "sandstone\nsiltstone\nshale\nconglomerate\ncoal | size optional\n"

// Messages.
pub const saved = "No errors. Saved dh1.txt.\n"
pub const unchanged = "No errors, and no changes to dh1.txt.\n"
pub const resuming = "Resuming the draft in dh1.txt.draft.\n"
pub const question = "Reopen the draft with the errors marked? No quits and keeps it. [Y/n]\n"
pub const kept = "Not saved. The draft is kept in dh1.txt.draft.\n"
pub const not_kept = "lithcheck: can't keep the draft, so your text was printed instead: "
pub const canceled = "The text was empty, so nothing was changed.\n"
pub const unchecked = "dh1.txt has changed since it was opened, and hasn't been checked"
pub const remedy = "Delete the draft, or bring it up to date and make this its first line"

// Plays the editor. On its nth run, it copies the text that it's given to shown-n, and saves what
// typed-n holds, if there's such a file. If APPEND is set, it just adds that as a line. If FIND is
// set, it replaces that by REPLACE throughout.
fn editor(_name: Str) -> u8 {
  run_editor() catch e { io.report(1, "editor: {e}") }
}

fn run_editor() -> u8 {
  file: Path = "{Env.get("APP_FILE") else panic("no file to edit")}"
  if Env.get("APPEND") is some(line) {
    io.save(file, "{io.read_text(file)}{line}\n")
    return 0
  }

  if Env.get("FIND") is some(found) {
    io.save(file, io.read_text(file).replace(found, Env.get("REPLACE") else ""))
    return 0
  }

  run = io.list_names(".").count(name => name.starts_with("shown-")) + 1
  io.save("./shown-{run}", io.read(file))
  if io.exists("./typed-{run}") { io.save(file, io.read("./typed-{run}")) }
  io.save("editor-has-saved", "")
  if io.exists("editor-waits") { _ = tasks.sleep(1m) }
  if io.exists("editor-fails") { 1 } else { 0 }
}

// Runs a scene in a project whose hole is dh1.txt, which is new if `hole_text` is none. `typed` is
// what each edit saves.
pub fn in_project(typed: [Text], hole_text: Str? = first, scene: fn()) {
  scenarios.run(
    main,
    autostart: false,
    settings: ["EDITOR=edit"],
    files: [("rocks.txt", "sandstone\nshale\n")],
    other_programs: editor,
    () => {
      if hole_text is some(text) { write_file("dh1.txt", text) }
      for index, text in typed { write_file("typed-{index + 1}", text) }
      scene()
    },
  )
}

// Starts a run on `hole`, and holds its editor open for a minute once that has saved what's typed.
// Returns the run, and the path of the editor's copy.
pub fn start_editing(hole: Str) -> (HostProcess, Text) {
  earlier = left_in(".")
  write_file("editor-waits", "")
  process = start_command(hole, piped_input: [])
  scenarios.wait(1s)
  scenarios.remove_file("editor-waits")
  file = left_in(".").first_where(name => name.ends_with("-draft.txt") and not earlier.has(name))
  (process, file else panic("no copy"))
}

// Starts a run on `hole`, and waits for its question. With no terminal, it's answered by a pipe.
pub fn start_until_asked(hole: Str, has_terminal: Bool) -> HostProcess {
  process = start_command(hole, has_terminal: has_terminal)
  wait_for(1s, () => {
    if has_terminal {
      process.terminal_output().contains("[Y/n]")
    } else {
      process.stderr().ends_with(question)
    }
  })

  process
}

pub fn result_of(process: HostProcess) -> CommandResult {
  exit_code = process.wait_for_exit(1h) else panic("it's still running")
  CommandResult { exit_code, stdout: process.stdout(), stderr: process.stderr() }
}

// What the draft holds below its stamp.
pub fn draft_text() -> Text? { try (try read_file("dh1.txt.draft")).cut('\n').1 }

// The files and folders in `folder` and below it.
pub fn left_in(folder: Path) -> List<Text> {
  main_host().run_function(() => io.walk(folder, _ => true)).map(entry => entry.name)
}

// Every file on the machine, with what it holds.
pub fn all_files() -> List<(Text, Text?)> { left_in(".").map(name => (name, read_file(name))) }

pub fn has_copy_folder() -> Bool { left_in(".").any(name => name.contains("unfinished")) }

pub fn set_mode(path: Path, mode: Int) {
  main_host().run_function(() => file_details.chmod(path, mode))
}

pub fn stopped(message: Str) -> CommandResult {
  CommandResult { exit_code: 2, stderr: "lithcheck: {message}\n" }
}

pub fn notice_start(hole: Str) -> Text { "An unfinished edit of {hole} is in " }

// The lines that name `files` as unfinished edits of dh1.txt.
pub fn notices(files: [Text]) -> Text {
  files.sorted().map(file => "{notice_start("dh1.txt")}./{file}.\n").join("")
}

// The file that `line` names as an unfinished edit of `hole`.
pub fn file_named(hole: Str, line: Str) -> Text {
  line.strip_prefix(notice_start(hole))?.strip_suffix(".") else panic("unexpected: {line}")
}

test "a log with an error is kept as a draft, and the next run reopens it marked" with scenarios {
  in_project([bad, marked.replace("| shael", "| shale")], () => {
    expect run_command("dh1.txt")
      == CommandResult { exit_code: 1, stderr: report + question + kept }
    expect read_file("dh1.txt") == first
    expect draft_text() == bad

    expect run_command("dh1.txt") == CommandResult { stdout: saved, stderr: resuming }

    expect read_file("shown-2") == marked
    expect read_file("dh1.txt") == good
    expect read_file("dh1.txt.draft") is none
  })
}

test "a text that can't be kept is printed, and stays as an unfinished edit" with scenarios {
  text = each(good, bad)
  in_project([text], () => {
    (process, _) = start_editing("dh1.txt")
    write_file("dh1.txt.draft", "someone else's")
    expect process.wait_for_exit(1h) == 2
    expect process.stdout() == text
    expect process.stderr().contains("can't keep the draft")
    expect read_file("dh1.txt.draft") == "someone else's"
    expect read_file("dh1.txt") == first

    notice = run_command("dh1.txt").stderr.lines()[0]
    expect process.stderr().starts_with(notice)
    expect read_file(file_named("dh1.txt", notice)) == text
  })
}

test "a change that's made during the edit isn't overwritten, then or by the next run"
    with scenarios {
  in_project([good], () => {
    (process, _) = start_editing("dh1.txt")
    write_file("dh1.txt", "# Ann's\n")
    expect process.wait_for_exit(1h) == 2
    expect process.stderr().ends_with("Your text is kept in dh1.txt.draft\n")

    expect run_command("dh1.txt")
      == stopped("dh1.txt has changed since dh1.txt.draft was begun. {remedy}: {anns_stamp}")

    expect read_file("dh1.txt") == "# Ann's\n"
    expect draft_text() == good

    write_file("dh1.txt.draft", "{anns_stamp}\n# Ann's\n" + good)
    expect run_command("dh1.txt").exit_code == 0
    expect read_file("dh1.txt") == "# Ann's\n" + good
  })
}

test "a stamp still counts after an editor has put a byte-order mark or a space before it"
    with scenarios {
  start = each("\u{feff}", " ")
  in_project([bad], () => {
    expect run_command("dh1.txt").exit_code == 1
    draft = read_file("dh1.txt.draft") else panic("no draft")
    write_file("dh1.txt.draft", start + draft.replace("shael", "shale").replace("\n", "\r\n"))
    write_file("dh1.txt", "# Ann's\n")
    expect run_command("dh1.txt").stderr
      .contains("dh1.txt has changed since dh1.txt.draft was begun")
    expect read_file("dh1.txt") == "# Ann's\n"

    write_file("dh1.txt", first)
    expect run_command("dh1.txt").exit_code == 0
    expect read_file("dh1.txt") == good.replace("\n", "\r\n")
  })
}

test "a note above a draft's stamp doesn't let it replace a newer hole" with scenarios {
  in_project([bad], () => {
    expect run_command("dh1.txt").exit_code == 1
    draft = read_file("dh1.txt.draft") else panic("no draft")
    write_file("dh1.txt.draft", "# ask Bob\n" + draft.replace("shael", "shale"))
    write_file("dh1.txt", "# Ann's\n")
    exit_code = run_command("dh1.txt").exit_code
    expect read_file("dh1.txt") == "# Ann's\n"
    expect exit_code == 2
  })
}

test "a file with no stamp isn't taken for a draft, and is left as it is" with scenarios {
  contents = each("", good, "\n{anns_stamp}\n{good}")
  in_project([], hole_text: "# Ann's\n", () => {
    write_file("dh1.txt.draft", contents)
    expect run_command("dh1.txt") == stopped(
      "dh1.txt.draft doesn't start with the version of dh1.txt that it's for. {remedy}: {anns_stamp}"
    )

    expect read_file("dh1.txt") == "# Ann's\n"
    expect read_file("dh1.txt.draft") == contents
  })
}

test "of two runs at once, neither loses its text" with scenarios {
  texts = [each(good, bad) + "# Ann\n", each(good, bad) + "# Bob\n"]
  in_project(texts, () => {
    (ann, _) = start_editing("dh1.txt")
    (bob, _) = start_editing("dh1.txt")
    for index, process in [ann, bob] {
      expect process.wait_for_exit(1h) is not none
      expect process.exit_code() != 0 or read_file("dh1.txt") == texts[index]
    }

    for text in texts {
      expect read_file("dh1.txt") == text
        or draft_text() == text
        or [ann, bob].any(run => run.stdout() == text)
    }
  })
}

test "however two runs take turns at the disk, neither loses its line or saves an error"
    with scenarios {
  lines = [each("#Ann", "Ann?"), each("#Bob", "Bob?")]  // A comment, or a line with an error.
  in_project([], () => {
    simulate(only: [], () => {
      runs = lines.map(line => start_command("APPEND={line} dh1.txt", piped_input: []))
      for run in runs { expect run.wait_for_exit(1h) is some(0..=2) }

      // A run leaves its copy just when it has had to print its text because it couldn't write its
      // draft. If the other run resumed that draft, it was written, and the copy went then.
      var printed = List<Text>()
      for index, run in runs {
        is_taken_over = runs[1 - index].stderr().contains("Resuming the draft")
        if run.stdout().starts_with(first) and not is_taken_over { printed.push(run.stdout()) }
      }

      left = left_in(".").filter(name => name.contains("unfinished"))
      expect left.filter(name => name.ends_with(".txt")).filter_map(read_file).sorted()
        == printed.sorted()
      expect left.count(name => not name.has('/')) == printed.size

      hole = read_file("dh1.txt") else panic("the hole is gone")
      expect hole.starts_with(first) and not hole.contains("?")
      for index, run in runs {
        line = lines[index]
        expect run.exit_code() != 0 or hole.contains(line)
        expect hole.contains(line)
          or (draft_text() else "").contains(line)
          or run.stdout().contains(line)
      }
    })
  })
}

test "whatever fails, a log with an error isn't saved and the earlier draft isn't lost"
    with scenarios {
  in_project([bad], () => {
    expect run_command("dh1.txt").exit_code == 1
    simulate(() => { expect run_command("APPEND=#more dh1.txt").exit_code != 0 })
    power_loss()
    expect read_file("dh1.txt") == first
    expect draft_text() == bad or draft_text() == bad + "#more\n"
  })
}

type Action = add_comment | add_error | retype | erase | change_elsewhere | delete_draft
type Actions = List<Action> where it.size <= 8

test "any series of runs agrees with a model of the two files" (actions: Actions) with scenarios {
  in_project([], () => {
    var hole: Text = first, draft: Text? = none, is_stale = false
    for step, action in actions {
      match action {
        :change_elsewhere => {
          hole = first + "#elsewhere{step}\n"
          write_file("dh1.txt", hole)
          is_stale = draft is not none
        }
        :delete_draft => {
          main_host().edit_disk(disk => { _ = disk.files.swap_remove("dh1.txt.draft") })
          (draft, is_stale) = (none, false)
        }
        :erase => {
          for run in 1..=actions.size { write_file("typed-{run}", "") }
          expect run_command("dh1.txt").exit_code == if is_stale { 2 } else { 1 }
        }
        :add_comment | :add_error | :retype => {
          line = if action == :add_error { "error?" } else { "#{step}" }
          text = (if action == :retype { good } else { draft else hole }) + "{line}\n"
          for run in 1..=actions.size { write_file("typed-{run}", text) }
          exit_code = run_command(
            if action == :retype { "dh1.txt" } else { "APPEND={line} dh1.txt" }
          ).exit_code
          if is_stale {
            expect exit_code == 2
          } else if text.contains("?") {
            expect exit_code == 1
            draft = text
          } else {
            expect exit_code == 0
            (hole, draft) = (text, none)
          }
        }
      }

      expect read_file("dh1.txt") == hole
      expect draft_text() == draft
    }
  })
}

test "whatever fails while a draft is saved, the next run finishes the job" with scenarios {
  in_project([bad, good], () => {
    expect run_command("dh1.txt").exit_code == 1
    simulate(() => { _ = run_command("dh1.txt") })
    expect read_file("dh1.txt") == good
      or (read_file("dh1.txt") == first and draft_text() is not none)

    for run in 2..=3 { write_file("typed-{run}", good) }
    expect run_command("dh1.txt").exit_code == 0
    expect read_file("dh1.txt") == good
    expect read_file("dh1.txt.draft") is none
  })
}

test "a hole that the editor wrote to directly isn't said to have no errors" with scenarios {
  hole_text: Text? = each(none, first)
  in_project([], hole_text, () => {
    (process, _) = start_editing("dh1.txt")
    write_file("dh1.txt", bad_first)
    expect result_of(process) == stopped(unchecked)

    expect read_file("dh1.txt") == bad_first
    expect left_in(".").filter(name => name.starts_with("dh1.txt")) == ["dh1.txt"]
    expect run_command("dh1.txt").stderr
      .starts_with("line 1: 0.25 mm is medium sand, not \"fine sand\"\n")
  })
}

test "whatever happens to the hole during an edit, I'm only told that it's unchanged if it is"
    with scenarios {
  versions: List<Text?> = [none, heading, first, bad, ""]
  (before, after) = (each(versions[..3]), each(versions))
  is_blanked = each(false, true)
  in_project([], hole_text: before, () => {
    (process, file) = start_editing("dh1.txt")
    if after is some(text) { write_file("dh1.txt", text) } else { scenarios.remove_file("dh1.txt") }
    if is_blanked { write_file(file, "") }

    ended = result_of(process)
    expect ended == match (after == before, is_blanked) {
      (true, false) => CommandResult { stdout: unchanged }
      (true, true) => CommandResult { exit_code: 1, stderr: canceled }
      (false, false) => stopped(unchecked)
      (false, true) => CommandResult {
        exit_code: 1,
        stderr: "The text was empty, so the edit was canceled. {unchecked}.\n",
      }
    }

    expect read_file("dh1.txt") == after
    expect not left_in(".").any(name => name.starts_with("dh1.txt."))
  })
}

test "a change to the hole is reported even if another run has a draft, which stays"
    with scenarios {
  in_project([], hole_text: none, () => {
    (process, _) = start_editing("dh1.txt")
    write_file("dh1.txt", "# Ann's\n")
    write_file("dh1.txt.draft", "{anns_stamp}\n{bad}")

    ended = result_of(process)
    expect ended.exit_code == 2 and ended.stderr.lines().has("lithcheck: {unchecked}")
    expect read_file("dh1.txt") == "# Ann's\n"
    expect read_file("dh1.txt.draft") == "{anns_stamp}\n{bad}"
  })
}

test "a folder in the hole's place is a change too" with scenarios {
  in_project([], hole_text: none, () => {
    (process, _) = start_editing("dh1.txt")
    write_file("dh1.txt/log", bad)
    expect result_of(process) == stopped(unchecked)
    expect read_file("dh1.txt.draft") is none
  })
}
