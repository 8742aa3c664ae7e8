// lithcheck HOLE [--rocks FILE]
import cli
import exec
import io
import system
import user
import ./holes { Hole }
import ./logs
import ./names { RockList }

// The hole's file only gets the very text that has just been checked and had no errors.
claim before Hole.save(_, text) {
  last logs.check(checked, _) returned faults and checked == text and faults.is_empty()
}

claim never uses files except [files.read, user.any_editor, Hole.save]

// Opens a hole's interval descriptions in your editor, and saves them once every line is right.
data Options {
  hole: cli.File,    // the hole's file, in this folder or below it
  rocks: cli.File?,  // the project's rock names, one on each line (default: rocks.txt)
}

Options is cli.Cli { hole as "HOLE", rocks as "--rocks FILE" }

// A reason to stop, other than errors in the log.
type Stop { message: Text }

fn main() -> u8 {
  options = cli.read<Options>("lithcheck") catch e { return cli.report(e) }
  rocks_path: Path = if options.rocks is some(file) { file.path() } else { "rocks.txt" }
  run(options.hole.path(), rocks_path) catch e {
    message = match e {
      Stop(stop) => stop.message
      io.Error(failure) => failure.unquoted()
    }

    io.report(2, "lithcheck: {system.unquoted_line(message)}")
  }
}

fn run(path: Path, rocks_path: Path) -> u8 {
  rocks = read_rocks(rocks_path)
  hole = Hole.open(path)
  text = open_in_editor(hole.original)
  faults = logs.check(text, rocks)
  if not faults.is_empty() {
    for line_number, fault in faults { io.print_error("line {line_number}: {fault}") }
    return 1
  }

  if text == hole.original {
    Console.print("No errors, and no changes to {path.display()}.")
  } else {
    hole.save(text)
    Console.print("No errors. Saved {path.display()}.")
  }

  0
}

fn read_rocks(path: Path) -> RockList {
  text = io.read_text(path) catch e {
    fail Stop { message: "can't read the project's rock names: {e.unquoted()}" }
  }

  rocks = RockList.parse(text)
  if rocks.is_empty() { fail Stop { message: "{path.display()} has no rock names" } }
  rocks
}

fn open_in_editor(text: Str) -> Text {
  match user.any_editor(text, io.temp_folder(), ".txt") {
    :saved(edited) => edited
    :no_editor => fail Stop { message: "set VISUAL or EDITOR to your editor, as in EDITOR=nano" }
    :failed(status) => fail Stop { message: editor_failure(status) }
    :draft_left(file, status) => fail Stop {
      message: "{editor_failure(status)}. What it saved is in {file.display()}",
    }
  }
}

fn editor_failure(status: exec.ExitStatus) -> Text {
  if status is :exited(code) {
    "the editor exited with {code}"
  } else {
    "the editor failed: {status}"
  }
}
