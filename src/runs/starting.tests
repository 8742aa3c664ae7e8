// What a run needs before the editor opens: its command line, the list of rocks and a hole.
import server/scenarios { CommandResult, read_file, run_command, write_file }
import ../main {
  all_files, bad, bad_first, core_rocks, first, good, in_project, left_in, resuming, saved, stopped,
}

test "the command line names one hole, or asks for help" with scenarios {
  in_project([first], hole_text: none, () => {
    expect run_command("") == stopped("too few arguments for HOLE: expected 1 (see --help)")
    expect run_command("dh1.txt dh2.txt")
      == stopped("too many arguments for HOLE: expected 1 (see --help)")

    help = run_command("--help")
    expect help.exit_code == 0 and help.stdout.starts_with("usage: lithcheck [options] HOLE")
    expect help.stdout.contains("--rocks FILE")
    expect read_file("shown-1") is none
  })
}

test "the editor isn't opened without rock names or a readable hole" with scenarios {
  in_project([], () => {
    write_file("empty", "# none yet\n")
    write_file("latin1", ['#', 0xe8])
    expect run_command("dh1.txt --rocks x")
      == stopped("can't read the project's rock names: x: no such file or folder")
    expect run_command("dh1.txt --rocks empty") == stopped("empty has no rock names")
    expect run_command("latin1") == stopped("latin1: it isn't UTF-8 text")
    expect run_command("hoels/dh1.txt") == stopped("hoels: no such file or folder")
    expect run_command("hoels/") == stopped("hoels/: it's a folder")
    expect read_file("shown-1") is none
  })
}

test "--rocks names another list" with scenarios {
  in_project([bad], () => {
    write_file("other", "sandstone\nshael")
    expect run_command("dh1.txt --rocks other").exit_code == 0
  })
}

test "the list may make a size optional, and any other | in it stops the run" with scenarios {
  text = "0 | 1 | shale | N5 | - | -\n"
  in_project([text], () => {
    write_file("rocks.txt", core_rocks + each("basalt | no size", "| size optional"))
    expect run_command("dh1.txt")
      == stopped("rocks.txt, line 6: a | is only for \"NAME | size optional\"")
    expect read_file("shown-1") is none

    write_file("rocks.txt", core_rocks + "Shale|SIZE  optional")
    expect run_command("dh1.txt") == CommandResult { stdout: saved }
    expect read_file("dh1.txt") == text
  })
}

test "a draft's name is refused, and the hole's own resumes it" with scenarios {
  in_project([bad_first, first], hole_text: none, () => {
    expect run_command("dh1.txt").exit_code == 1
    files = all_files()
    expect run_command("dh1.txt.draft")
      == stopped("dh1.txt.draft has a draft's name. Give the hole's name instead")
    expect all_files() == files

    expect run_command("dh1.txt") == CommandResult { stdout: saved, stderr: resuming }
  })
}

test "whatever a hole is called, it opens, and the draft that it leaves doesn't" with scenarios {
  hole = each("draft", "dh1.draft.txt", "old.draft/dh1.txt", "dh1.drafts", ".dh1", "grès")
  (start, end) = (each("", "./", "old.draft/../"), each("", "/", "/."))
  in_project([bad, good], () => {
    write_file("old.draft/dh0.txt", first)
    expect run_command(hole).exit_code == 1
    draft = left_in(".").first_where(name => name.starts_with(hole) and read_file(name) is not none)

    files = all_files()
    expect run_command("{start}{draft else panic("no draft")}{end}").exit_code == 2
    expect all_files() == files

    expect run_command(hole).exit_code == 0
    expect read_file(hole) == good
  })
}
