// What the tests in runs/ share. They run the real main on a simulated machine, with a stand-in for
// the editor, and each file there has one subject.
import file_details
import io
import tasks
import server/scenarios {
  CommandResult, HostProcess, main_host, read_file, run_command, start_command, wait_for,
  write_file,
}

// Logs, and what's said of the one with a misspelled rock.
pub const heading = "# top | base | rock | color | size in mm | grain class\n"
pub const first = "0 | 1.5 | sandstone | 10YR 5/3 | 0.25 | medium sand\n"
pub const bad_first = "0 | 1.5 | sandstone | 10YR 5/3 | 0.25 | fine sand\n"
pub const good = first + "1.5 | 4 | shale | N 4/ | 0.002 | clay\n"
pub const bad = first + "1.5 | 4 | shael | N 4/ | 0.002 | clay\n"
pub const marker = "!! the rock isn't on the project's list"
pub const marked = first + "{marker}\n" + bad[first.size..]
pub const report = "line 2: rock \"shael\" isn't on the project's list\n"
pub const anns_stamp = "# lithcheck draft of version 5fbf973d4f535230"  // for "# Ann's\n"

// A list of rocks for a real hole.
pub const core_rocks = "sandstone\nsiltstone\nshale\nconglomerate\ncoal | size optional\n"

// Messages.
pub const saved = "No errors. Saved dh1.txt.\n"
pub const unchanged = "No errors, and no changes to dh1.txt.\n"
pub const resuming = "Resuming the draft in dh1.txt.draft.\n"
pub const question = "Reopen the draft with the errors marked? No quits and keeps it. [Y/n]\n"
pub const kept = "Not saved. The draft is kept in dh1.txt.draft.\n"
pub const not_kept = "lithcheck: can't keep the draft, so your text was printed instead: "
pub const canceled = "The text was empty, so nothing was changed.\n"
pub const unchecked = "dh1.txt has changed since it was opened, and hasn't been checked"
pub const remedy = "Delete the draft, or bring it up to date and make this its first line"

// Plays the editor. On its nth run, it copies the text that it's given to shown-n, and saves what
// typed-n holds, if there's such a file. If APPEND is set, it just adds that as a line. If FIND is
// set, it replaces that by REPLACE throughout. A file called editor-waits holds it open, and one
// called editor-fails makes it exit with 1.
fn editor(_name: Str) -> u8 {
  run_editor() catch e { io.report(1, "editor: {e}") }
}

fn run_editor() -> u8 {
  file: Path = "{Env.get("APP_FILE") else panic("no file to edit")}"
  if Env.get("APPEND") is some(line) {
    io.save(file, "{io.read_text(file)}{line}\n")
    return 0
  }

  if Env.get("FIND") is some(found) {
    io.save(file, io.read_text(file).replace(found, Env.get("REPLACE") else ""))
    return 0
  }

  run = io.list_names(".").count(name => name.starts_with("shown-")) + 1
  io.save("./shown-{run}", io.read(file))
  if io.exists("./typed-{run}") { io.save(file, io.read("./typed-{run}")) }
  io.save("editor-has-saved", "")
  if io.exists("editor-waits") { _ = tasks.sleep(1m) }
  if io.exists("editor-fails") { 1 } else { 0 }
}

// Runs a scene in a project whose hole is dh1.txt, which is new if `hole_text` is none. `typed` is
// what each edit saves.
pub fn in_project(typed: [Text], hole_text: Str? = first, scene: fn()) {
  scenarios.run(
    main,
    autostart: false,
    settings: ["EDITOR=edit"],
    files: [("rocks.txt", "sandstone\nshale\n")],
    other_programs: editor,
    () => {
      if hole_text is some(text) { write_file("dh1.txt", text) }
      for index, text in typed { write_file("typed-{index + 1}", text) }
      scene()
    },
  )
}

// Starts a run on `hole`, and holds its editor open for a minute once that has saved what's typed.
// Returns the run, and the path of the editor's copy.
pub fn start_editing(hole: Str) -> (HostProcess, Text) {
  earlier = left_in(".")
  write_file("editor-waits", "")
  process = start_command(hole, piped_input: [])
  scenarios.wait(1s)
  scenarios.remove_file("editor-waits")
  file = left_in(".").first_where(name => name.ends_with("-draft.txt") and not earlier.has(name))
  (process, file else panic("no copy"))
}

// Starts a run on `hole`, and waits for its question. With no terminal, it's answered by a pipe.
pub fn start_until_asked(hole: Str, has_terminal: Bool) -> HostProcess {
  process = start_command(hole, has_terminal: has_terminal)
  wait_for(1s, () => {
    if has_terminal {
      process.terminal_output().contains("[Y/n]")
    } else {
      process.stderr().ends_with(question)
    }
  })

  process
}

pub fn result_of(process: HostProcess) -> CommandResult {
  exit_code = process.wait_for_exit(1h) else panic("it's still running")
  CommandResult { exit_code, stdout: process.stdout(), stderr: process.stderr() }
}

// What the draft holds below its stamp.
pub fn draft_text() -> Text? { try (try read_file("dh1.txt.draft")).cut('\n').1 }

// The files and folders in `folder` and below it.
pub fn left_in(folder: Path) -> List<Text> {
  main_host().run_function(() => io.walk(folder, _ => true)).map(entry => entry.name)
}

// Every file on the machine, with what it holds.
pub fn all_files() -> List<(Text, Text?)> { left_in(".").map(name => (name, read_file(name))) }

pub fn has_copy_folder() -> Bool { left_in(".").any(name => name.contains("unfinished")) }

pub fn set_mode(path: Path, mode: Int) {
  main_host().run_function(() => file_details.chmod(path, mode))
}

pub fn stopped(message: Str) -> CommandResult {
  CommandResult { exit_code: 2, stderr: "lithcheck: {message}\n" }
}

pub fn notice_start(hole: Str) -> Text { "An unfinished edit of {hole} is in " }

// The lines that name `files` as unfinished edits of dh1.txt.
pub fn notices(files: [Text]) -> Text {
  files.sorted().map(file => "{notice_start("dh1.txt")}./{file}.\n").join("")
}

// The file that `line` names as an unfinished edit of `hole`.
pub fn file_named(hole: Str, line: Str) -> Text {
  line.strip_prefix(notice_start(hole))?.strip_suffix(".") else panic("unexpected: {line}")
}
