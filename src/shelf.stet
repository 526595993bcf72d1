// The folder in which the book is kept. The book is one file, which each save replaces whole, and a
// game locks the folder for as long as it runs.
import io
import settings
import system { Stat }
import ./book { Book }

// Returns none if the user has no home folder.
pub fn usual_folder() -> Path? {
  settings.path("XDG_DATA_HOME/one-teacher")
    else settings.path("LOCALAPPDATA/one-teacher")
    else settings.path("HOME/.local/share/one-teacher")
}

pub data InUse {}

// The lock is behind a port because a save may have to take it, and the view's state, which is
// copied at each key, can't hold one.
pub shared port Hold = Holder { covers, keep }

pub type Holder { held: (io.Lock, Stat)? = none }

pub fn Holder.new() -> Holder { Holder {} }

fn Holder.covers(self, folder: Stat) -> Bool {
  @held is some((_, locked)) and locked.is_same_file(folder)
}

fn Holder.keep(edit self, take lock: io.Lock, folder: Stat) { @held = (lock, folder) }

fn file_in(folder: Path) -> Path { "{folder}/book" }

fn lock_now(folder: Path) -> io.Lock {
  io.lock("{folder}/", 0s) catch io.Error { reason: :busy, .. } { fail InUse {} }
}

fn identify(folder: Path) -> Stat { io.stat(folder) else fail io.error(folder, :missing) }

// Locks the folder, and reads its book. A folder that's missing and can't be made has an empty one.
pub fn open(folder: Path) -> Book {
  io.make_folders(folder) catch _ {}  // The first save tries again, and then the player is told.
  lock = lock_now(folder) catch io.Error { reason: :missing, .. } { return Book.new() }
  Hold.keep(lock, identify(folder))
  saved = io.read(file_in(folder)) catch io.Error { reason: :missing, .. } { return Book.new() }
  Book.from_bytes(saved)
}

pub fn save(folder: Path, book: Book) {
  if not io.exists(file_in(folder)) { io.make_folders(folder) }

  // The folder may have been made since the game began. If it has a book, that's another game's.
  found = identify(folder)
  if not Hold.covers(found) {
    lock = lock_now(folder)
    if io.exists(file_in(folder)) { fail InUse {} }
    Hold.keep(lock, found)
  }

  io.save(file_in(folder), book.to_bytes())
}
