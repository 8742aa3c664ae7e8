// A log with no errors.
import server/scenarios { CommandResult, read_file, run_command, write_file }
import ../main {
  bad, core_rocks, draft_text, first, good, heading, in_project, resuming, saved, set_mode,
  unchanged,
}

test "a log with no errors is saved as it was written" with scenarios {
  text = each(good, "\u{feff}" + good.replace("\n", "\r\n"), good + "\n  # end")
  in_project([text], () => {
    expect run_command("dh1.txt") == CommandResult { stdout: saved }
    expect read_file("shown-1") == first
    expect read_file("dh1.txt") == text
  })
}

test "a new hole starts with a heading, and is only made once it's changed" with scenarios {
  in_project([], hole_text: none, () => {
    expect run_command("dh1.txt") == CommandResult { stdout: unchanged }
    expect read_file("shown-1") == heading
    expect read_file("dh1.txt") is none

    write_file("typed-2", good)
    expect run_command("dh1.txt").exit_code == 0
    expect read_file("dh1.txt") == good
  })
}

test "a real hole is saved as it was typed, and each run on it gives its recovery" with scenarios {
  text = """
    0 | 3 | lost core
    3 | 5.2 | sandstone | 10YR 6/4 | 0.15-0.4 | fine to medium sand
    5.2 | 6.9 | siltstone | 5Y 5/1, 10YR 5/6 | 0.01 - 0.05 | silt | mottled, box #2
    6.9 | 8.4 | coal | N 1/ | - | -
    8.4 | 8.70 | Lost  Core | - | - | - | washed out
    8.7 | 12.6 | conglomerate | 7.5YR 5/4 | 2-30 | granule to pebble |
    12.6 | 19 | sandstone | 10YR 7/3 | 0.125-0.25 | fine sand
    """
  recovered = "Recovered 15.7 of 19 (82.6%).\n"
  in_project([text], hole_text: none, () => {
    write_file("rocks.txt", core_rocks)
    expect run_command("dh1.txt") == CommandResult { stdout: saved + recovered }

    expect read_file("dh1.txt") == text
    expect run_command("dh1.txt") == CommandResult { stdout: unchanged + recovered }
  })
}

test "a log in both units is saved as it was typed" with scenarios {
  text = """
    0 | 2 | sandstone | 10YR 6/4 | 2.5 phi | fine sand
    2 | 3.5 | conglomerate | 7.5YR 5/4 | -4.5 to -1.5 phi | granule to pebble | sieved
    3.5 | 4 | lost core
    4 | 6 | shale | N 4/ | 10PHI | clay
    6 | 8 | sandstone | 10YR 7/3 | 0.15-0.4 | fine to medium sand
    """
  in_project([text], hole_text: none, () => {
    write_file("rocks.txt", core_rocks)
    expect run_command("dh1.txt")
      == CommandResult { stdout: "No errors. Saved dh1.txt.\nRecovered 7.5 of 8 (93.7%).\n" }

    expect read_file("dh1.txt") == text
  })
}

test "a read-only hole's draft can be edited again, and is saved once the hole can be"
    with scenarios {
  in_project([bad, good], () => {
    set_mode("dh1.txt", 0o444)
    expect run_command("dh1.txt", input: "y\n").stderr
      .ends_with("Your text is kept in dh1.txt.draft\n")
    expect draft_text() == good

    set_mode("dh1.txt", 0o644)
    expect run_command("dh1.txt") == CommandResult { stdout: saved, stderr: resuming }
  })
}
