// ropes
//
// Runs Between Two Ropes on the terminal until the player quits.
import cli
import io
import screen_io { ScreenIo }
import terminal
import extra/term_ui as ui
import ./view { App }

// A game of double Dutch, for a terminal of at least 80 by 24.
data Options is cli.Cli {}

// How long the program has to finish after a signal such as SIGTERM.
const time_to_stop = 5s

// Takes over the terminal, runs the view until it ends, and then puts the terminal back.
fn run_on_screen(edit app: App) -> ui.Ending {
  (ending, received) = terminal.full_screen(time_to_stop, screen => with ScreenIo = screen.io() {
    ui.run_with_hand_over(
      edit app,
      ui.Options { uses_mouse: false },
      (edit draft, edit provider) => with ui.View = edit provider { view.show(edit draft) },
      // The view hands over at Ctrl-Z. Where the job can't be stopped, the game is only paused.
      on_hand_over: (edit _app) => { _ = ScreenIo.suspend() },
    )
  })

  // If a signal stopped the program, it exits by that signal once main has returned.
  if received is some(signal) { Signals.exit_with_signal(signal) }
  ending
}

fn main() -> u8 {
  _ = cli.read<Options>("ropes") catch e { return cli.report(e) }
  var app = App.new()
  ending = run_on_screen(edit app) catch e {
    return io.report(1, "ropes: can't use the terminal: {e}")
  }

  match ending {
    :quit => 0
    :interrupted => 130  // as a shell reports Ctrl-C
  }
}
