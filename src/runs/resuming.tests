// The draft, from one run to the next.
import server/scenarios {
  CommandResult, main_host, power_loss, read_file, read_file_bytes, run_command, write_file,
}
import ../main {
  anns_stamp, bad, draft_text, first, good, in_project, kept, marked, question, remedy, report,
  result_of, resuming, saved, start_editing, stopped,
}

type Action = add_comment | add_error | retype | erase | change_elsewhere | delete_draft
type Actions = List<Action> where it.size <= 8

test "a log with an error is kept as a draft, and the next run reopens it marked" with scenarios {
  in_project([bad, marked.replace("| shael", "| shale")], () => {
    expect run_command("dh1.txt")
      == CommandResult { exit_code: 1, stderr: report + question + kept }
    expect read_file("dh1.txt") == first
    expect draft_text() == bad

    expect run_command("dh1.txt") == CommandResult { stdout: saved, stderr: resuming }

    expect read_file("shown-2") == marked
    expect read_file("dh1.txt") == good
    expect read_file("dh1.txt.draft") is none
  })
}

test "if the list goes or is spoiled during the edit, the draft is kept for the next run"
    with scenarios {
  rocks = "sandstone\nshale\n"
  is_deleted = each(true, false)
  in_project([first], hole_text: none, () => {
    (process, _) = start_editing("dh1.txt")
    message = if is_deleted {
      scenarios.remove_file("rocks.txt")
      "can't read the project's rock names: rocks.txt: no such file or folder"
    } else {
      write_file("rocks.txt", rocks + "coal | no size\n")
      "rocks.txt, line 3: a | is only for \"NAME | size optional\""
    }

    expect result_of(process) == stopped(message)
    expect read_file("dh1.txt") is none and draft_text() == first

    write_file("rocks.txt", rocks)
    expect run_command("dh1.txt") == CommandResult { stdout: saved, stderr: resuming }
    expect read_file("dh1.txt") == first
  })
}

test "a letter that isn't UTF-8 is replaced in an edit, and stops the run in a draft"
    with scenarios {
  line = first.trim_end()
  latin1 = concat(["{line} | gr", [0xe8], "s\n"])
  in_project([], hole_text: none, () => {
    write_file("typed-1", latin1)
    error = "line 1: retype \u{fffd}, and save the file as UTF-8\n"
    expect run_command("dh1.txt", input: "n\n")
      == CommandResult { exit_code: 1, stderr: error + question + kept }
    expect draft_text() == "{line} | gr\u{fffd}s\n"

    stamp = (read_file("dh1.txt.draft") else panic("no draft")).cut('\n').0
    draft = concat([stamp, "\n", latin1])
    write_file("dh1.txt.draft", draft)
    expect run_command("dh1.txt") == stopped("dh1.txt.draft: it isn't UTF-8 text")
    expect read_file("shown-2") is none and read_file_bytes("dh1.txt.draft") == draft
  })
}

test "a stamp still counts after an editor has put a byte-order mark or a space before it"
    with scenarios {
  start = each("\u{feff}", " ")
  in_project([bad], () => {
    expect run_command("dh1.txt").exit_code == 1
    draft = read_file("dh1.txt.draft") else panic("no draft")
    write_file("dh1.txt.draft", start + draft.replace("shael", "shale").replace("\n", "\r\n"))
    write_file("dh1.txt", "# Ann's\n")
    expect run_command("dh1.txt").stderr
      .contains("dh1.txt has changed since dh1.txt.draft was begun")
    expect read_file("dh1.txt") == "# Ann's\n"

    write_file("dh1.txt", first)
    expect run_command("dh1.txt").exit_code == 0
    expect read_file("dh1.txt") == good.replace("\n", "\r\n")
  })
}

test "a note above a draft's stamp doesn't let it replace a newer hole" with scenarios {
  in_project([bad], () => {
    expect run_command("dh1.txt").exit_code == 1
    draft = read_file("dh1.txt.draft") else panic("no draft")
    write_file("dh1.txt.draft", "# ask Bob\n" + draft.replace("shael", "shale"))
    write_file("dh1.txt", "# Ann's\n")
    exit_code = run_command("dh1.txt").exit_code
    expect read_file("dh1.txt") == "# Ann's\n"
    expect exit_code == 2
  })
}

test "a file with no stamp isn't taken for a draft, and is left as it is" with scenarios {
  contents = each("", good, "\n{anns_stamp}\n{good}")
  in_project([], hole_text: "# Ann's\n", () => {
    write_file("dh1.txt.draft", contents)
    expect run_command("dh1.txt") == stopped(
      "dh1.txt.draft doesn't start with the version of dh1.txt that it's for. {remedy}: {anns_stamp}"
    )

    expect read_file("dh1.txt") == "# Ann's\n"
    expect read_file("dh1.txt.draft") == contents
  })
}

test "any series of runs agrees with a model of the two files" (actions: Actions) with scenarios {
  in_project([], () => {
    var hole: Text = first, draft: Text? = none, is_stale = false
    for step, action in actions {
      match action {
        :change_elsewhere => {
          hole = first + "#elsewhere{step}\n"
          write_file("dh1.txt", hole)
          is_stale = draft is not none
        }
        :delete_draft => {
          main_host().edit_disk(disk => { _ = disk.files.swap_remove("dh1.txt.draft") })
          (draft, is_stale) = (none, false)
        }
        :erase => {
          for run in 1..=actions.size { write_file("typed-{run}", "") }
          expect run_command("dh1.txt").exit_code == if is_stale { 2 } else { 1 }
        }
        :add_comment | :add_error | :retype => {
          line = if action == :add_error { "error?" } else { "#{step}" }
          text = (if action == :retype { good } else { draft else hole }) + "{line}\n"
          for run in 1..=actions.size { write_file("typed-{run}", text) }
          exit_code = run_command(
            if action == :retype { "dh1.txt" } else { "APPEND={line} dh1.txt" }
          ).exit_code
          if is_stale {
            expect exit_code == 2
          } else if text.contains("?") {
            expect exit_code == 1
            draft = text
          } else {
            expect exit_code == 0
            (hole, draft) = (text, none)
          }
        }
      }

      expect read_file("dh1.txt") == hole
      expect draft_text() == draft
    }
  })
}

test "whatever fails, a log with an error isn't saved and the earlier draft isn't lost"
    with scenarios {
  in_project([bad], () => {
    expect run_command("dh1.txt").exit_code == 1
    simulate(() => { expect run_command("APPEND=#more dh1.txt").exit_code != 0 })
    power_loss()
    expect read_file("dh1.txt") == first
    expect draft_text() == bad or draft_text() == bad + "#more\n"
  })
}

test "whatever fails while a draft is saved, the next run finishes the job" with scenarios {
  in_project([bad, good], () => {
    expect run_command("dh1.txt").exit_code == 1
    simulate(() => { _ = run_command("dh1.txt") })
    expect read_file("dh1.txt") == good
      or (read_file("dh1.txt") == first and draft_text() is not none)

    for run in 2..=3 { write_file("typed-{run}", good) }
    expect run_command("dh1.txt").exit_code == 0
    expect read_file("dh1.txt") == good
    expect read_file("dh1.txt.draft") is none
  })
}
