// The folder in which the book is kept. The book is one file, which each save replaces whole.
import io
import settings
import ./book { Book }

// Returns none if the user has no home folder.
pub fn usual_folder() -> Path? {
  settings.path("XDG_DATA_HOME/one-teacher")
    else settings.path("LOCALAPPDATA/one-teacher")
    else settings.path("HOME/.local/share/one-teacher")
}

pub type Shelf { folder: Path }

pub fn Shelf.new(folder: Path) -> Shelf { Shelf { folder } }

fn Shelf.file(self) -> Path { "{@folder}/book" }

pub fn Shelf.load(self) -> Book {
  saved = io.read(@file()) catch io.Error { reason: :missing, .. } { return Book.new() }
  Book.from_bytes(saved)
}

pub fn Shelf.save(self, book: Book) {
  if not io.exists(@file()) { io.make_folders(@folder) }
  io.save(@file(), book.to_bytes())
}
