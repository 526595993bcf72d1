// one-teacher [--class NUMBER] [--book FOLDER]
//
// Runs the game on the terminal until the player quits.
import cli
import file_changes { Snapshot }
import io
import screen_io { ScreenIo }
import tasks
import terminal
import extra/term_ui as ui
import ./book
import ./game { Game }
import ./shelf
import ./view

// A file is only ever written on the condition that it still holds what was just read from it.
claim never uses files except [
  files.read,
  io.make_folders,
  io.Folder.open_to_edit,
  io.Folder.lock,
  Snapshot.replace_if_unchanged,
]

claim never uses Snapshot.replace_if_unchanged except [shelf.save]

// Teach twelve pupils for a term in a one-room school.
data Options {
  class: Int?,      // play the class with this number, and not the last unfinished or a random one
  book: cli.File?,  // keep the school book in this folder, and not the usual one
}

Options is cli.Cli { class as "--class NUMBER", book as "--book FOLDER" }

// How long the program has to finish after a signal such as SIGTERM.
const time_to_stop = 5s

// The game's count of changes when a save last ended, or none during one. This is kept outside the
// game, because a panic in the view puts the game back but not the file, which then has to follow.
shared port LastSave = SaveMark { changes_then, mark }

type SaveMark { changes: Int? = 0 }

fn SaveMark.changes_then(self) -> Int? { @changes }

fn SaveMark.mark(edit self, changes: Int?) { @changes = changes }

const redraw = tasks.Notify.new()

// A save that fails isn't tried again until the next change.
fn save_changes(edit game: Game, folder: Path) {
  if LastSave.changes_then() == game.changes { return }
  LastSave.mark(none)
  redraw.wake_all()  // After a panic, this would otherwise not run again until the next key.
  game.is_saved = true

  // A signal, as when the window is closed, lets a save finish.
  as_cleanup(() => shelf.save(folder, game.book)) catch _ { game.is_saved = false }
  LastSave.mark(game.changes)
}

// Takes over the terminal, runs the view until it ends, and then puts the terminal back.
fn run_on_screen(edit game: Game, folder: Path) -> ui.Ending {
  (ending, received) = terminal.full_screen(time_to_stop, screen => with ScreenIo = screen.io() {
    options = ui.Options { redraw_on: redraw }
    ui.run(edit game, options, (edit draft, edit provider) => with ui.View = edit provider {
      view.show(edit draft)
      save_changes(edit draft, folder)  // The screen isn't painted until this has returned.
    })
  })

  // If a signal stopped the program, it exits by that signal once main has returned.
  if received is some(signal) { Signals.exit_with_signal(signal) }
  ending
}

// Plays until the player quits, and returns the exit code.
fn play(folder: Path, class_number: Int?) -> u8 {
  saved = shelf.open(folder) catch e {
    problem: LogLine = match e {
      io.Error(error) if error.reason is :link => "is a link, but --book can name the real folder"
      io.Error(error) => "can't be read: {error.reason}"
      book.Flaw(flaw) => flaw.message
      shelf.InUse(_) => "is in use by another game"
    }

    return io.report(1, "one-teacher: the book in {folder.display()} {problem}")
  }

  var game = Game.new(saved, class_number)
  ending = run_on_screen(edit game, folder) catch e {
    return io.report(1, "one-teacher: can't use the terminal: {e}")
  }

  match ending {
    :quit => 0
    :interrupted => 130  // as a shell reports Ctrl-C
  }
}

pub fn main() -> u8 {
  options = cli.read<Options>("one-teacher") catch e { return cli.report(e) }
  folder = options.book?.path()
    else shelf.usual_folder()
    else return io.report(1, "one-teacher: there's no home folder for the book, so give --book")
  with shelf.FolderLock = shelf.HeldLock.new(),
      shelf.OwnBook = shelf.OwnBytes.new(),
      LastSave = SaveMark {} {
    play(folder, options.class)
  }
}
