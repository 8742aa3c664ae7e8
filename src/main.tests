// These tests run the real main on a simulated machine, with a stand-in for the editor.
import io
import tasks
import server/scenarios {
  CommandResult, read_file, run_command, start_command, wait_for, write_file,
}

const first = "0 | 1.5 | sandstone | 10YR 5/3 | 0.25 | medium sand\n"
const good = first + "1.5 | 4 | shale | N 4/ | 0.002 | clay\n"
const bad = first + "1.5 | 4 | shael | N 4/ | 0.002 | clay\n"
const fault = "rock \"shael\" isn't on the project's list"
const marked = first + "!! {fault}\n" + bad[first.size..]
const kept = "Not saved. The draft is kept in dh1.draft.\n"

// Plays the editor. On its nth run, it copies the text that it's given to shown-n, and saves what
// typed-n holds, if there's such a file.
fn editor(_name: Str) -> u8 {
  run_editor() catch e { panic("{e}") }
}

fn run_editor() -> u8 {
  file: Path = "{Env.get("APP_FILE") else panic("no file to edit")}"
  run = io.list_names(".").count(name => name.starts_with("shown-")) + 1
  io.save("./shown-{run}", io.read(file))
  if io.exists("./typed-{run}") { io.save(file, io.read("./typed-{run}")) }
  if io.exists("editor-waits") { _ = tasks.sleep(1m) }
  if io.exists("editor-fails") { 1 } else { 0 }
}

// Runs a scene in a project whose hole has one interval. `typed` is what each edit saves.
fn in_project(typed: [Text], scene: fn()) {
  scenarios.run(
    main,
    autostart: false,
    settings: ["EDITOR=edit"],
    files: [("rocks.txt", "sandstone\nshale\n"), ("dh1", first)],
    other_programs: editor,
    () => {
      for index, text in typed { write_file("typed-{index + 1}", text) }
      scene()
    },
  )
}

fn stopped(message: Str) -> CommandResult {
  CommandResult { exit_code: 2, stderr: "lithcheck: {message}\n" }
}

test "a log with no errors is saved as it was written" with scenarios {
  text = each(good, "\u{feff}" + good.replace("\n", "\r\n"), good + "\n  # end")
  in_project([text], () => {
    expect run_command("dh1") == CommandResult { stdout: "No errors. Saved dh1.\n" }
    expect read_file("shown-1") == first
    expect read_file("dh1") == text
  })
}

test "a log with an error is kept as a draft, and the next run reopens it marked" with scenarios {
  in_project([bad, marked.replace("| shael", "| shale")], () => {
    expect run_command("dh1") == CommandResult { exit_code: 1, stderr: "line 2: {fault}\n{kept}" }
    expect read_file("dh1") == first
    expect read_file("dh1.draft") == bad

    expect run_command("dh1") == CommandResult {
      stdout: "No errors. Saved dh1.\n",
      stderr: "Resuming the draft in dh1.draft.\n",
    }

    expect read_file("shown-2") == marked
    expect read_file("dh1") == good
    expect read_file("dh1.draft") is none
  })
}

test "a text that can't be kept is printed" with scenarios {
  in_project([bad], () => {
    write_file("editor-waits", "")
    process = start_command("dh1")
    wait_for(1s, () => read_file("shown-1") is not none)
    write_file("dh1.draft", "someone else's")
    expect process.wait_for_exit(1h) == 2
    expect process.stdout() == bad
    expect process.stderr().contains("can't keep the draft")
    expect read_file("dh1.draft") == "someone else's"
  })
}

test "a new hole starts with a heading, and is only made once it's changed" with scenarios {
  in_project([], () => {
    expect run_command("dh2") == CommandResult { stdout: "No errors, and no changes to dh2.\n" }
    expect read_file("shown-1") == "# top | base | rock | color | size in mm | grain class\n"
    expect read_file("dh2") is none

    write_file("typed-2", good)
    expect run_command("dh2").exit_code == 0
    expect read_file("dh2") == good
  })
}

test "--rocks names another list" with scenarios {
  in_project([bad], () => {
    write_file("other", "sandstone\nshael")
    expect run_command("dh1 --rocks other").exit_code == 0
  })
}

test "the editor isn't opened without rock names or a readable hole" with scenarios {
  in_project([], () => {
    write_file("empty", "# none yet\n")
    write_file("latin1", ['#', 0xe8])
    expect run_command("dh1 --rocks x")
      == stopped("can't read the project's rock names: x: no such file or folder")
    expect run_command("dh1 --rocks empty") == stopped("empty has no rock names")
    expect run_command("latin1") == stopped("latin1: it isn't UTF-8 text")
    expect read_file("shown-1") is none
  })
}

test "nothing is saved if the editor is missing or fails" with scenarios {
  in_project([first, good], () => {
    expect run_command("EDITOR= dh1")
      == stopped("set VISUAL or EDITOR to your editor, as in EDITOR=nano")

    write_file("editor-fails", "")
    expect run_command("dh1") == stopped("the editor exited with 1")

    (_, left) = run_command("dh1").stderr.cut_text("What it saved is in ")
    expect left is some(file) and read_file(file.trim()) == good
    expect read_file("dh1") == first
  })
}
