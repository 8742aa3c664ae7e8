// An editor that can't be opened or that fails, and an edit that's canceled.
import server/scenarios { CommandResult, main_host, read_file, run_command, write_file }
import ../main {
  anns_stamp, bad, canceled, draft_text, first, good, in_project, left_in, marked, marker, question,
  report, resuming, saved, set_mode, stopped,
}

test "nothing is saved if the editor is missing or fails" with scenarios {
  in_project([first, good], () => {
    expect run_command("EDITOR= dh1.txt")
      == stopped("set VISUAL or EDITOR to your editor, as in EDITOR=nano")

    write_file("editor-fails", "")
    expect run_command("dh1.txt") == stopped("the editor exited with 1")

    (_, left) = run_command("dh1.txt").stderr.cut_text("What it saved is in ")
    expect left is some(file) and read_file(file.trim()) == good
    expect read_file("dh1.txt") == first
  })
}

test "the editor isn't opened if its copy can't be made" with scenarios {
  is_full = each(false, true)
  in_project([good], () => {
    write_file("holes/dh5.txt", first)
    if is_full {
      main_host().edit_disk(disk => { disk.free_bytes = 0 })
    } else {
      set_mode("holes", 0o555)
    }

    expect run_command("holes/dh5.txt").exit_code == 2
    expect read_file("shown-1") is none
    expect left_in("holes") == ["dh5.txt"]
  })
}

test "a blank edit doesn't make a new hole" with scenarios {
  in_project(["\n\n"], hole_text: none, () => {
    expect run_command("dh1.txt") == CommandResult { exit_code: 1, stderr: canceled }
    expect read_file("dh1.txt") is none and read_file("dh1.txt.draft") is none
  })
}

test "a zero-width space is blank too" with scenarios {
  in_project(["\u{200b}\n"], () => {
    expect run_command("dh1.txt") == CommandResult { exit_code: 1, stderr: canceled }
    expect read_file("dh1.txt") == first and read_file("dh1.txt.draft") is none
  })
}

test "an empty hole can be left empty, and a comment empties a full one" with scenarios {
  in_project(["# abandoned\n"], hole_text: good, () => {
    expect run_command("dh1.txt") == CommandResult { stdout: saved }
    expect read_file("dh1.txt") == "# abandoned\n"

    write_file("dh2.txt", "")
    expect run_command("dh2.txt")
      == CommandResult { stdout: "No errors, and no changes to dh2.txt.\n" }

    write_file("typed-3", "\n")
    expect run_command("dh2.txt") == CommandResult { stdout: "No errors. Saved dh2.txt.\n" }
  })
}

test "deleting all of a resumed draft but its marker changes neither file" with scenarios {
  in_project([bad, "{marker}\n"], hole_text: good, () => {
    expect run_command("dh1.txt").exit_code == 1
    draft = read_file("dh1.txt.draft")

    ended = run_command("dh1.txt")
    expect read_file("dh1.txt") == good
    expect read_file("dh1.txt.draft") == draft
    expect ended == CommandResult { exit_code: 1, stderr: resuming + canceled }

    expect run_command("dh1.txt").exit_code == 1
    expect read_file("shown-3") == marked
  })
}

test "white space and byte-order marks cancel a later round too, and the earlier one is kept"
    with scenarios {
  blank = each("", " \t\r\n", "\u{feff}", "\u{feff}{marker}\r\n\u{a0}\r\r")
  original = each(first, "")
  in_project([bad, blank], hole_text: original, () => {
    expect run_command("dh1.txt", input: "y\ny\n")
      == CommandResult { exit_code: 1, stderr: report + question + canceled }

    expect read_file("dh1.txt") == original
    expect draft_text() == bad
  })
}

test "a draft that's already blank doesn't empty its hole" with scenarios {
  in_project([], hole_text: "# Ann's\n", () => {
    write_file("dh1.txt.draft", "{anns_stamp}\n")
    expect run_command("dh1.txt") == CommandResult { exit_code: 1, stderr: resuming + canceled }

    expect read_file("dh1.txt") == "# Ann's\n"
  })
}
