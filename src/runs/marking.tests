// A log with errors, which is reopened with markers.
import server/scenarios { CommandResult, read_file, run_command, write_file }
import ../main {
  bad, core_rocks, draft_text, first, good, in_project, kept, marked, marker, question, report,
  resuming, saved,
}

// One of each kind of error that an interval can have. `wrong` occurs nowhere else in the log.
table Slip     | column: Size | wrong: Str {
  gap          | 0            | "1.77"
  overlap      | 0            | "1.33"
  top          | 0            | "l.5"
  base         | 1            | "4m"
  thickness    | 1            | "0.77"
  rock         | 2            | "shael"
  color_shape  | 3            | "grey"
  color_step   | 3            | "6YR 5/3"
  color_hue    | 3            | "5XY 5/3"
  color_value  | 3            | "N 11/"
  color_chroma | 3            | "5Y 5/9"
  color_tint   | 3            | "N 4/2"
  mottled      | 3            | "N3, 5Y 5/9"
  size         | 4            | "0,002"
  zero_size    | 4            | "0.000"
  reversed     | 4            | "0.003-0.001"
  other_range  | 4            | "0.3-7"
  other_size   | 4            | "77"
  phi_form     | 4            | "+9 phi"
  other_phi    | 4            | "2.5 phi"
  reversed_phi | 4            | "10 to 9 phi"
  class        | 5            | "caly"
}

fn reopened_markers() -> List<Text> {
  (read_file("shown-2") else "").lines()
    .filter(line => line.starts_with("!!"))
    .map(line => Text(line))
}

test "the draft is reopened, with fresh markers, until it's right" with scenarios {
  gap = "gap: starts at 2, but the interval above ends at 1.5"
  gap_marker = "!! gap: the interval above ends at 1.5"
  shifted = "2 | 4 | shale | N 4/ | 0.002 | clay\n"
  typed = [bad, first + "{marker}\n" + shifted, first + "{gap_marker}\n" + good[first.size..]]
  in_project(typed, () => {
    expect run_command("dh1.txt", input: each("y\ny\n", "\n YES\r\n"))
      == CommandResult { stdout: saved, stderr: report + question + "line 2: {gap}\n" + question }

    expect read_file("shown-2") == marked
    expect read_file("shown-3") == first + "{gap_marker}\n" + shifted
    expect read_file("dh1.txt") == good
    expect read_file("dh1.txt.draft") is none
  })
}

test "search and replace mends a misspelled rock, and leaves no marker behind" with scenarios {
  in_project([bad], hole_text: none, () => {
    expect run_command("dh1.txt")
      == CommandResult { exit_code: 1, stderr: report + question + kept }

    expect run_command("FIND=shael REPLACE=shale dh1.txt")
      == CommandResult { stdout: saved, stderr: resuming }

    expect read_file("dh1.txt") == good
  })
}

test "whichever field is wrong, replacing its text throughout leaves only what I wrote"
    with scenarios {
  slip = each(Slip.all)
  var fields: List<Text> = ["1.5", "4", "shale", "N 4/", "0.002", "clay"]
  right = replace(edit fields[slip.column], slip.wrong)
  in_project([first + fields.join(" | ") + "\n"], () => {
    expect run_command("dh1.txt").exit_code == 1
    ended = run_command("FIND='{slip.wrong}' REPLACE='{right}' dh1.txt")
    expect read_file("dh1.txt") == good
    expect ended.exit_code == 0
  })
}

test "a range, mottling, dashes and lost core each have an error, and a marker that quotes nothing"
    with scenarios {
  text = """
    0 | 1 | sandstone | N5 | 0.15-0.4 | fine sand
    1 | 2 | sandstone | 5Y 5/1,10YR 5/9, 3Y 5/1 | 0.4-0.15 | fine sand
    2 | 3 | shale | - | - | -
    3 | 4 | caol | N1 | - | -
    4.5 | 5 | lost core | N5 | - | -
    5 | 6 | coal | N1 | 0.25 | -
    6 | 7 | shale
    """
  wrong_count = "expected 6 or 7 fields "
    + "(top | base | rock | color | size in mm | grain class | remark), but found 3"
  no_dashes = "a lost interval needs a dash for its color, size and class"
  errors = """
    line 1: 0.15-0.4 mm is fine to medium sand, not "fine sand"
    line 2: color "10YR 5/9" needs a whole chroma from 1 to 8; size "0.4-0.15" should go from small to large
    line 3: color "-" should be written like 10YR 5/3 or N 5/; rock "shale" needs a size and a class
    line 4: rock "caol" isn't on the project's list
    line 5: gap: starts at 4.5, but the interval above ends at 4; {no_dashes}
    line 6: 0.25 mm is medium sand, not "-"
    line 7: {wrong_count}
    """
  in_project([text], () => {
    write_file("rocks.txt", core_rocks)
    asked = errors + "\n" + question
    expect run_command("dh1.txt", input: "y\nn\n")
      == CommandResult { exit_code: 1, stderr: asked + asked + kept }

    expect read_file("dh1.txt") == first
    expect reopened_markers() == [
      "!! this size is fine to medium sand",
      "!! the color needs a whole chroma from 1 to 8; the size should go from small to large",
      "!! the color should be written like 10YR 5/3 or N 5/; the rock needs a size and a class",
      "!! the rock isn't on the project's list",
      "!! gap: the interval above ends at 4; {no_dashes}",
      "!! this size is medium sand",
      "!! {wrong_count}",
    ]
  })
}

test "each error in phi has a marker without its quotation" with scenarios {
  text = """
    0 | 1 | sandstone | N5 | 2.5 phi | medium sand
    1 | 2 | sandstone | N5 | 1.5 to 2.5 phi | fine sand
    2 | 3 | sandstone | N5 | 2.5 to 1.5 phi | fine to medium sand
    3 | 4 | sandstone | N5 | 1.5-2.5 phi | fine to medium sand
    """
  errors = """
    line 1: 2.5 phi is fine sand, not "medium sand"
    line 2: 1.5 to 2.5 phi is fine to medium sand, not "fine sand"
    line 3: size "2.5 to 1.5 phi" should go from low phi to high
    line 4: size "1.5-2.5 phi" should be written like 2.5 phi or 1.5 to 2.5 phi
    """
  in_project([text], () => {
    asked = errors + "\n" + question
    expect run_command("dh1.txt", input: "y\nn\n")
      == CommandResult { exit_code: 1, stderr: asked + asked + kept }

    expect read_file("dh1.txt") == first
    expect draft_text() == text
    expect reopened_markers() == [
      "!! this size is fine sand",
      "!! this size is fine to medium sand",
      "!! the size should go from low phi to high",
      "!! the size should be written like 2.5 phi or 1.5 to 2.5 phi",
    ]
  })
}

test "a first line can be mended in an editor that always saves a byte-order mark" with scenarios {
  wrong = first.replace("sandstone", "shael")
  in_project(["\u{feff}{wrong}", "\u{feff}{marker}\n{first}"], () => {
    expect run_command("dh1.txt", input: "y\n").exit_code == 0
    expect read_file("shown-2") == "\u{feff}{marker}\n{wrong}"
    expect read_file("dh1.txt") == "\u{feff}{first}"
  })
}

test "the marker above a last line with no ending suits a Windows log too" with scenarios {
  top = "0 | 1 | shale | N5 | 0.002 | clay"
  wrong = "1 | 2 | shale | N5 | 0.25 | clay"
  (above, ending) = each((top + "\r\n", "\r\n"), (top + "\n", "\n"), (Text(""), "\n"))
  shown = "{above}!! this size is medium sand{ending}{wrong}"
  in_project([above + wrong, shown.replace("0.25", "0.002")], hole_text: above + wrong, () => {
    expect run_command("dh1.txt", input: "y\n").exit_code == 0
    expect read_file("shown-2") == shown
    expect read_file("dh1.txt") == above + wrong.replace("0.25", "0.002")
  })
}
