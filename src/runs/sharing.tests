// A hole or a draft that something else changes during the edit.
import server/scenarios { CommandResult, read_file, run_command, start_command, write_file }
import ../main {
  anns_stamp, bad, bad_first, canceled, draft_text, file_named, first, good, heading, in_project,
  left_in, remedy, result_of, start_editing, stopped, unchanged, unchecked,
}

test "a change that's made during the edit isn't overwritten, then or by the next run"
    with scenarios {
  in_project([good], () => {
    (process, _) = start_editing("dh1.txt")
    write_file("dh1.txt", "# Ann's\n")
    expect process.wait_for_exit(1h) == 2
    expect process.stderr().ends_with("Your text is kept in dh1.txt.draft\n")

    expect run_command("dh1.txt")
      == stopped("dh1.txt has changed since dh1.txt.draft was begun. {remedy}: {anns_stamp}")

    expect read_file("dh1.txt") == "# Ann's\n"
    expect draft_text() == good

    write_file("dh1.txt.draft", "{anns_stamp}\n# Ann's\n" + good)
    expect run_command("dh1.txt").exit_code == 0
    expect read_file("dh1.txt") == "# Ann's\n" + good
  })
}

test "a text that can't be kept is printed, and stays as an unfinished edit" with scenarios {
  text = each(good, bad)
  in_project([text], () => {
    (process, _) = start_editing("dh1.txt")
    write_file("dh1.txt.draft", "someone else's")
    expect process.wait_for_exit(1h) == 2
    expect process.stdout() == text
    expect process.stderr().contains("can't keep the draft")
    expect read_file("dh1.txt.draft") == "someone else's"
    expect read_file("dh1.txt") == first

    notice = run_command("dh1.txt").stderr.lines()[0]
    expect process.stderr().starts_with(notice)
    expect read_file(file_named("dh1.txt", notice)) == text
  })
}

test "a hole that the editor wrote to directly isn't said to have no errors" with scenarios {
  hole_text: Text? = each(none, first)
  in_project([], hole_text, () => {
    (process, _) = start_editing("dh1.txt")
    write_file("dh1.txt", bad_first)
    expect result_of(process) == stopped(unchecked)

    expect read_file("dh1.txt") == bad_first
    expect left_in(".").filter(name => name.starts_with("dh1.txt")) == ["dh1.txt"]
    expect run_command("dh1.txt").stderr
      .starts_with("line 1: 0.25 mm is medium sand, not \"fine sand\"\n")
  })
}

test "whatever happens to the hole during an edit, I'm only told that it's unchanged if it is"
    with scenarios {
  versions: List<Text?> = [none, heading, first, bad, ""]
  (before, after) = (each(versions[..3]), each(versions))
  is_blanked = each(false, true)
  in_project([], hole_text: before, () => {
    (process, file) = start_editing("dh1.txt")
    if after is some(text) { write_file("dh1.txt", text) } else { scenarios.remove_file("dh1.txt") }
    if is_blanked { write_file(file, "") }

    ended = result_of(process)
    expect ended == match (after == before, is_blanked) {
      (true, false) => CommandResult { stdout: unchanged }
      (true, true) => CommandResult { exit_code: 1, stderr: canceled }
      (false, false) => stopped(unchecked)
      (false, true) => CommandResult {
        exit_code: 1,
        stderr: "The text was empty, so the edit was canceled. {unchecked}.\n",
      }
    }

    expect read_file("dh1.txt") == after
    expect not left_in(".").any(name => name.starts_with("dh1.txt."))
  })
}

test "a change to the hole is reported even if another run has a draft, which stays"
    with scenarios {
  in_project([], hole_text: none, () => {
    (process, _) = start_editing("dh1.txt")
    write_file("dh1.txt", "# Ann's\n")
    write_file("dh1.txt.draft", "{anns_stamp}\n{bad}")

    ended = result_of(process)
    expect ended.exit_code == 2 and ended.stderr.lines().has("lithcheck: {unchecked}")
    expect read_file("dh1.txt") == "# Ann's\n"
    expect read_file("dh1.txt.draft") == "{anns_stamp}\n{bad}"
  })
}

test "a folder in the hole's place is a change too" with scenarios {
  in_project([], hole_text: none, () => {
    (process, _) = start_editing("dh1.txt")
    write_file("dh1.txt/log", bad)
    expect result_of(process) == stopped(unchecked)
    expect read_file("dh1.txt.draft") is none
  })
}

test "of two runs at once, neither loses its text" with scenarios {
  texts = [each(good, bad) + "# Ann\n", each(good, bad) + "# Bob\n"]
  in_project(texts, () => {
    (ann, _) = start_editing("dh1.txt")
    (bob, _) = start_editing("dh1.txt")
    for index, process in [ann, bob] {
      expect process.wait_for_exit(1h) is not none
      expect process.exit_code() != 0 or read_file("dh1.txt") == texts[index]
    }

    for text in texts {
      expect read_file("dh1.txt") == text
        or draft_text() == text
        or [ann, bob].any(run => run.stdout() == text)
    }
  })
}

test "however two runs take turns at the disk, neither loses its line or saves an error"
    with scenarios {
  lines = [each("#Ann", "Ann?"), each("#Bob", "Bob?")]  // A comment, or a line with an error.
  in_project([], () => {
    simulate(only: [], () => {
      runs = lines.map(line => start_command("APPEND={line} dh1.txt", piped_input: []))
      for run in runs { expect run.wait_for_exit(1h) is some(0..=2) }

      // A run leaves its copy just when it has had to print its text because it couldn't write its
      // draft. If the other run resumed that draft, it was written, and the copy went then.
      var printed = List<Text>()
      for index, run in runs {
        is_taken_over = runs[1 - index].stderr().contains("Resuming the draft")
        if run.stdout().starts_with(first) and not is_taken_over { printed.push(run.stdout()) }
      }

      left = left_in(".").filter(name => name.contains("unfinished"))
      expect left.filter(name => name.ends_with(".txt")).filter_map(read_file).sorted()
        == printed.sorted()
      expect left.count(name => not name.has('/')) == printed.size

      hole = read_file("dh1.txt") else panic("the hole is gone")
      expect hole.starts_with(first) and not hole.contains("?")
      for index, run in runs {
        line = lines[index]
        expect run.exit_code() != 0 or hole.contains(line)
        expect hole.contains(line)
          or (draft_text() else "").contains(line)
          or run.stdout().contains(line)
      }
    })
  })
}
