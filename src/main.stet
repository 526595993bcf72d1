// one-teacher [--class NUMBER]
//
// Runs the game on the terminal until the player quits.
import cli
import io
import screen_io { ScreenIo }
import terminal
import extra/term_ui as ui
import ./book { Book }
import ./game { Game }
import ./view

// Teach twelve pupils for a term in a one-room school.
data Options {
  class: Int?,  // play the class with this number, and not a random one
}

Options is cli.Cli { class as "--class NUMBER" }

// How long the program has to finish after a signal such as SIGTERM.
const time_to_stop = 5s

// Takes over the terminal, runs the view until it ends, and then puts the terminal back.
fn run_on_screen(edit game: Game) -> ui.Ending {
  (ending, received) = terminal.full_screen(time_to_stop, screen => with ScreenIo = screen.io() {
    ui.run(edit game, (edit draft, edit provider) => with ui.View = edit provider {
      view.show(edit draft)
    })
  })

  // If a signal stopped the program, it exits by that signal once main has returned.
  if received is some(signal) { Signals.exit_with_signal(signal) }
  ending
}

fn main() -> u8 {
  options = cli.read<Options>("one-teacher") catch e { return cli.report(e) }
  var game = Game.new(Book.new(), options.class)
  ending = run_on_screen(edit game) catch e {
    return io.report(1, "one-teacher: can't use the terminal: {e}")
  }

  match ending {
    :quit => 0
    :interrupted => 130  // as a shell reports Ctrl-C
  }
}
