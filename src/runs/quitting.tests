// The question, and what becomes of my text if I quit or a save fails.
import server/scenarios {
  CommandResult, power_loss, read_file, run_command, start_command, wait_for, write_file,
}
import ../main {
  anns_stamp, bad, bad_first, draft_text, file_named, first, in_project, kept, marked, not_kept,
  question, report, result_of, start_until_asked,
}

// What may happen to a draft of `bad` after it was written.
table Meddling | keeps_text: Bool {
  nothing      | true
  restamp      | true
  delete       | false
  empty        | false
  cut_short    | false
  add_a_line   | false
  mend         | false
  make_folder  | false
}

fn meddle(meddling: Meddling) {
  draft = read_file("dh1.txt.draft") else panic("no draft")
  match meddling {
    :nothing => {}
    :restamp => write_file("dh1.txt.draft", "{anns_stamp}\n{bad}")
    :delete => scenarios.remove_file("dh1.txt.draft")
    :empty => write_file("dh1.txt.draft", "")
    :cut_short => write_file("dh1.txt.draft", draft.trim_suffix("clay\n"))
    :add_a_line => write_file("dh1.txt.draft", draft + "# Ann\n")
    :mend => write_file("dh1.txt.draft", draft.replace("shael", "shale"))
    :make_folder => {
      scenarios.remove_file("dh1.txt.draft")
      write_file("dh1.txt.draft/dh1.txt", draft)
    }
  }
}

type Quit = say_no | end_input | interrupt

test "quitting keeps the draft without its markers, and an unclear answer is asked again"
    with scenarios {
  in_project([bad], () => {
    expect run_command("dh1.txt", input: "y\nwhat\nn\n") == CommandResult {
      exit_code: 1,
      stderr: report + question + report + question + question + kept,
    }

    expect read_file("dh1.txt") == first
    expect draft_text() == bad
  })
}

test "at a terminal, Enter reopens the draft, and a rock can be added to the list meanwhile"
    with scenarios {
  in_project([bad], () => {
    process = start_until_asked("dh1.txt", has_terminal: true)
    write_file("rocks.txt", "sandstone\nshael")
    process.type_text("\r")
    expect process.wait_for_exit(1m) == 0
    expect read_file("shown-2") == marked
    expect read_file("dh1.txt") == bad
  })
}

test "at a terminal, no, Ctrl-C and Ctrl-D all keep the draft" with scenarios {
  keys = each("n\r", "\u{3}", "\u{4}")
  in_project([bad], () => {
    process = start_until_asked("dh1.txt", has_terminal: true)
    process.type_text(keys)
    expect process.wait_for_exit(1m) == 1
    expect read_file("dh1.txt") == first
    expect draft_text() == bad
  })
}

test "the draft survives a power cut while the question is open" with scenarios {
  in_project([bad], () => {
    _ = start_until_asked("dh1.txt", has_terminal: true)
    power_loss()
    expect draft_text() == bad
  })
}

test "quitting prints my text if its draft was deleted, or another run has dealt with it"
    with scenarios {
  (mine, mended, other) = ("# dh1\n" + bad_first, "# dh1\n" + first, "# dh1\n" + bad)
  other_edit: Text? = each(none, mended, other)
  in_project([mine], hole_text: "# dh1\n", () => {
    process = start_until_asked("dh1.txt", has_terminal: false)
    if other_edit is some(text) {
      write_file("typed-2", text)
      _ = run_command("dh1.txt")
    } else {
      scenarios.remove_file("dh1.txt.draft")
    }

    draft = read_file("dh1.txt.draft")
    expect (draft is not none) == (other_edit == other)
    if each(true, false) { process.type_text("n\n") } else { process.close_input() }

    ended = result_of(process)
    expect ended.exit_code == 2 and ended.stdout == mine
    expect ended.stderr.ends_with(
      "{question}{not_kept}dh1.txt.draft: it has changed since it was read\n"
    )

    expect read_file("dh1.txt") == if other_edit == mended { mended } else { "# dh1\n" }
    expect read_file("dh1.txt.draft") == draft
  })
}

test "if the draft is deleted and I reopen it, my text is printed and its marked copy stays"
    with scenarios {
  in_project([bad_first], hole_text: none, () => {
    process = start_until_asked("dh1.txt", has_terminal: false)
    scenarios.remove_file("dh1.txt.draft")
    process.type_text("y\n")

    ended = result_of(process)
    expect ended.exit_code == 2 and ended.stdout == bad_first
    [_, _, notice, last] = ended.stderr.lines() else panic("unexpected: {ended.stderr}")
    expect read_file(file_named("dh1.txt", notice)) == "!! this size is medium sand\n{bad_first}"
    expect last == "{not_kept}dh1.txt.draft: it has changed since it was read"
    expect read_file("dh1.txt") is none and read_file("dh1.txt.draft") is none
  })
}

test "however I quit, I'm told that my draft is kept just if it is, and otherwise get my text"
    with scenarios {
  (meddling, quit, has_terminal) = (each(Meddling.all), each(Quit.all), each(false, true))
  in_project([bad], () => {
    process = start_until_asked("dh1.txt", has_terminal)
    meddle(meddling)
    draft = read_file("dh1.txt.draft")
    match (quit, has_terminal) {
      (:say_no, true) => process.type_text("n\r")
      (:say_no, false) => process.type_text("n\n")
      (:end_input, true) => process.type_text("\u{4}")
      (:end_input, false) => process.close_input()
      (:interrupt, true) => process.type_text("\u{3}")
      (:interrupt, false) => process.signal(:int)
    }

    ended = result_of(process)
    output = (ended.stdout + ended.stderr).replace("\r\n", "\n")
    expect output.contains(kept) == meddling.keeps_text
    expect (output.contains(bad) and output.contains(not_kept)) == not meddling.keeps_text
    expect ended.exit_code == if meddling.keeps_text { 1 } else { 2 }
    expect read_file("dh1.txt") == first and read_file("dh1.txt.draft") == draft
  })
}

test "if a save fails, I'm told that my text is kept just if it is, and otherwise get it"
    with scenarios {
  meddling = each(Meddling.all)
  in_project([bad], () => {
    write_file("rocks.txt", "sandstone\nshael\n")
    scenarios.set_disk_fault(:slow(1s))
    process = start_command("dh1.txt")
    wait_for(10m, () => read_file("dh1.txt.draft") is not none)
    write_file("dh1.txt", "# Ann's\n")
    meddle(meddling)

    ended = result_of(process)
    expect ended.stderr.contains("Your text is kept in dh1.txt.draft") == meddling.keeps_text
    expect ended.stdout == if meddling.keeps_text { "" } else { bad }
    expect ended.exit_code == 2 and read_file("dh1.txt") == "# Ann's\n"
  })
}
