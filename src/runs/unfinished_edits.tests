// The editor's copy: what stays in its folder, and how later runs name it.
import file_trees
import io
import system
import server/scenarios { CommandResult, main_host, power_loss, read_file, run_command, write_file }
import ../main {
  bad, canceled, file_named, first, good, has_copy_folder, heading, in_project, left_in,
  notice_start, notices, result_of, saved, set_mode, start_editing, unchanged,
}

// The path of `name` in the folder of the copy `file`. COPY stands for the copy's own name.
fn beside(file: Str, name: Str) -> Text {
  (folder, some(copy_name)) = file.cut_last('/') else panic("{file} has no folder")
  "{folder}/{name.replace("COPY", copy_name)}"
}

// Runs the checker on `hole` with no edit, and returns the copies that it names.
fn copies_named(hole: Str) -> List<Text> {
  ended = run_command(hole)
  expect ended.exit_code == 0
  ended.stderr.lines().map(line => file_named(hole, line))
}

// Expects later runs to name just `files` and to leave them as they are, and the folder to go once
// they've been deleted.
fn expect_left_until_deleted(files: [Text]) {
  contents = files.map(read_file)
  for _ in 0..2 { expect run_command("dh1.txt").stderr == notices(files) }
  expect files.map(read_file) == contents

  for file in files { scenarios.remove_file(file) }
  expect run_command("dh1.txt").stderr == ""
  expect not has_copy_folder()
}

test "a run that ends by itself leaves only the hole and any draft" with scenarios {
  in_project([good, bad, "", bad], () => {
    write_file("holes/dh5.txt", first)
    expect run_command("holes/dh5.txt").exit_code == 0
    expect left_in("holes") == ["dh5.txt"]

    // These quit, cancel, have an editor that fails with no change, and have no editor.
    expect run_command("holes/dh5.txt").exit_code == 1
    expect run_command("holes/dh5.txt").stderr.ends_with(canceled)
    scenarios.remove_file("typed-4")
    write_file("editor-fails", "")
    expect run_command("holes/dh5.txt").exit_code == 2
    expect run_command("EDITOR= holes/dh5.txt").exit_code == 2
    expect left_in("holes") == ["dh5.txt", "dh5.txt.draft"]
  })
}

test "a backup goes with the copy if the editor ends well" with scenarios {
  in_project([], hole_text: none, () => {
    (process, file) = start_editing("dh1.txt")
    write_file("{file}~", read_file(file) else panic("no copy"))
    write_file(file, first)

    ended = result_of(process)
    expect ended == CommandResult { stdout: saved }
    expect read_file("dh1.txt") == first
    expect not has_copy_folder()
  })
}

test "empty folders aren't named, and go with the copy" with scenarios {
  in_project([first], hole_text: none, () => {
    (process, file) = start_editing("dh1.txt")
    main_host().run_function(() => io.make_folders(system.any_path(beside(file, "old/new"))))
    expect left_in(".").has(beside(file, "old/new"))

    expect result_of(process) == CommandResult { stdout: saved }
    expect not has_copy_folder()
  })
}

test "a log that's saved beside the copy stays, whatever its name" with scenarios {
  name = each("dh1.log", "dh1", "DH1.TXT", "mine.txt", "COPY.new")
  in_project([], hole_text: none, () => {
    (process, file) = start_editing("dh1.txt")
    log = beside(file, name)
    write_file(log, first)

    ended = result_of(process)
    expect read_file(log) == first
    expect ended == CommandResult { stdout: unchanged, stderr: notices([log]) }

    expect_left_until_deleted([log])
  })
}

test "what a failed editor rescued or renamed stays, and so does any copy beside it"
    with scenarios {
  (name, is_renamed) =
    each((".COPY.swp", false), ("COPY.save", false), ("COPY~", true), ("mine.txt", true))
  in_project([], hole_text: none, () => {
    (process, file) = start_editing("dh1.txt")
    var left: List<Text> = [beside(file, name)]
    write_file(left[0], first)
    if is_renamed { scenarios.remove_file(file) } else { left.push(file) }
    write_file("editor-fails", "")

    ended = result_of(process)
    expect read_file(left[0]) == first
    expect ended == CommandResult {
      exit_code: 2,
      stderr: notices(left) + "lithcheck: the editor exited with 1\n",
    }

    expect read_file("dh1.txt") is none and read_file("dh1.txt.draft") is none
    scenarios.remove_file("editor-fails")
    expect_left_until_deleted(left)
  })
}

test "a helper file isn't one any more if a log is saved in it" with scenarios {
  in_project([], () => {
    (process, file) = start_editing("dh1.txt")
    helper = file.trim_suffix("-draft.txt")
    expect read_file(helper) == ""
    write_file(helper, good)

    ended = result_of(process)
    expect ended.stderr == notices([helper])
    expect_left_until_deleted([helper])
  })
}

// Where an editor, or the geologist, may put a file in the copy's folder.
table Spot      | pattern: Str {
  editors_copy  | "COPY"
  backup        | "COPY~"
  other_backup  | "mine.txt~"
  swap          | ".COPY.swp"
  text          | "mine.txt"
  inner_tilde   | "dh1~1"
  like_a_helper | "tmp-1-notes"
  like_a_copy   | "tmp-1-2-3-4-draft.txt"
  nested        | "old~/dh1.txt"
  nested_backup | "old~/more/dh1.txt~"
}

table Contents | text: Str {
  passing      | good
  faulty       | bad
  blank        | ""
  as_shown     | first
}

type FileStep = save(Spot, Contents) | move_copy(Spot) | delete_copy
type FileSteps = List<FileStep> where it.size <= 5

test "whatever is done in the copy's folder, all that should stay does, and is named" (
  steps: FileSteps,
  is_failing: Bool,
) with scenarios {
  in_project([], () => {
    (process, file) = start_editing("dh1.txt")
    var files = Map<Text, Text>()
    files[file] = first
    for step in steps {
      (spot, text) = match step {
        :save(to, contents) => (to, Text(contents.text))
        :move_copy(_) | :delete_copy => {
          moved = files.swap_remove(file) else continue
          scenarios.remove_file(file)
          :move_copy(to) = step else continue
          (to, moved)
        }
      }

      write_file(beside(file, spot.pattern), text)
      files[beside(file, spot.pattern)] = text
    }

    if is_failing { write_file("editor-fails", "") }

    ended = result_of(process)
    if not is_failing and files.has(file) {
      files.retain((name, _) => name != file and not name.ends_with("~"))
    } else if files.size == 1 and files.get(file) == first {
      files.clear()
    }

    for name, text in files { expect read_file(name) == text }
    named = ended.stderr.lines().filter(line => line.starts_with(notice_start("dh1.txt")))
    expect named == notices(files.keys()).lines()
    expect has_copy_folder() == not files.is_empty()

    scenarios.remove_file("editor-fails")
    scenarios.remove_file("dh1.txt.draft")
    expect_left_until_deleted(files.keys())
  })
}

test "after a kill or a power cut, the hole's runs name the copy until it's deleted"
    with scenarios {
  is_killed = each(true, false)
  in_project([good], () => {
    write_file("holes/dh4.txt", first)
    (process, _) = start_editing("holes/dh3.txt")
    if is_killed { process.signal(:kill) } else { power_loss() }

    [file] = copies_named("holes/dh3.txt") else panic("expected one copy")
    expect file.starts_with("holes/") and read_file(file) == good
    expect read_file("shown-2") == heading
    expect copies_named("dh3.txt") == []
    for other in ["dh4.txt", "dh3.tx", "dh3", "dh3.txt.txt", "dh3.txt.unfinished"] {
      expect copies_named("holes/{other}") == []
    }

    expect copies_named("./holes/../holes/dh3.txt").map(read_file) == [some(good)]
    scenarios.remove_file(file)
    expect copies_named("holes/dh3.txt") == []
    expect left_in("holes") == ["dh4.txt"]
  })
}

test "each copy gets one line, whether its run was killed, had a failed editor or is still going"
    with scenarios {
  in_project(["# failed\n", "# killed\n", "# going\n"], () => {
    write_file("editor-fails", "")
    expect run_command("dh1.txt").exit_code == 2
    scenarios.remove_file("editor-fails")
    (killed, _) = start_editing("dh1.txt")
    killed.signal(:kill)
    (going, _) = start_editing("dh1.txt")

    files = copies_named("dh1.txt")
    expect files.filter_map(read_file).sorted() == ["# failed\n", "# going\n", "# killed\n"]
    backups = files.map(file => "{file}~")
    for backup in backups { write_file(backup, "") }

    expect copies_named("dh1.txt") == (files + backups).sorted()
    expect going.wait_for_exit(1h) == 0
    expect read_file("dh1.txt") == "# going\n"
    expect copies_named("dh1.txt").filter_map(read_file).sorted()
      == ["", "", "# failed\n", "# killed\n"]
  })
}

test "a folder that can't be listed is reported, and the run goes on" with scenarios {
  in_project([good], () => {
    write_file("dh1.txt.unfinished-00000000/copy.txt", bad)
    set_mode("dh1.txt.unfinished-00000000", 0)
    ended = run_command("dh1.txt")
    expect ended.stderr
      == "Can't look for unfinished edits: ./dh1.txt.unfinished-00000000: access is denied\n"
    expect ended.exit_code == 0 and read_file("dh1.txt") == good
  })
}

test "wherever a run is killed or its disk fails, what was saved in the editor can be found"
    with scenarios {
  set_time_limit(120s)
  (text, is_failing) = each((good, false), (bad, false), (good, true))
  in_project([text], () => {
    write_file("holes/dh3.txt", first)
    if is_failing { write_file("editor-fails", "") }
    simulate(() => {
      _ = run_command("holes/dh3.txt")
      if read_file("editor-has-saved") is none { return }

      expect left_in("holes").any(name => {
        not file_trees.is_unfinished(name) and (read_file("holes/{name}") else "").ends_with(text)
      })
    })
  })
}

test "wherever a run is killed or its disk fails, no helper file is named or outlasts the copy"
    with scenarios {
  set_time_limit(120s)
  in_project([], () => {
    simulate(() => { _ = run_command("dh1.txt") })
    files = left_in(".").filter(name => name.ends_with("-draft.txt"))
    scenarios.remove_file("dh1.txt.draft")
    expect run_command("dh1.txt").stderr == notices(files)
    if files.is_empty() { expect not has_copy_folder() }

    // The simulation may cut the power after any later run. That undoes a copy that was never
    // synced, and so never given to the editor, which mustn't be taken for that run's doing.
    power_loss()
    expect_left_until_deleted(files.filter(file => read_file(file) is not none))
  })
}
