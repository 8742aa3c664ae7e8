// Asks the geologist whether to go on.
import io
import screen_io
import sockets
import system
import terminal
import extra/prompt

const question = "Reopen the draft with the errors marked? No quits and keeps it."

// Enter means yes. Ctrl-C, Ctrl-D and the end of the input mean no.
pub fn wants_to_reopen() -> Bool {
  ask_at_terminal() catch e {
    match e {
      terminal.NoTerminal(_) => ask_by_lines()
      screen_io.Interrupted(_) => false
      system.FsError(reason) => fail io.Error { path: "the terminal", reason }
    }
  }
}

fn ask_at_terminal() -> Bool {
  terminal.prompt(screen => with screen_io.ScreenIo = screen { prompt.confirm(question, true) })
}

// Here Ctrl-C is a signal, and would otherwise end the run before it had looked at its draft.
fn ask_by_lines() -> Bool {
  (answer, _) = sockets.until_signal([:int], 5s, () => {
    read_answer() catch io.Error { reason: :canceled, .. } { false }
  })

  answer
}

fn read_answer() -> Bool {
  loop {
    io.print_error("{question} [Y/n]")
    answer = io.read_stdin_line(system.no_limit) else return false
    match answer.utf8_lossy().trim().lower_ascii() {
      "" | "y" | "yes" => return true
      "n" | "no" => return false
      else => {}
    }
  }
}
