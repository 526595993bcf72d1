// The folder in which the book is kept. The book is one file, which each save replaces whole, and a
// game locks the folder for as long as it runs. The lock only keeps out other games, so each save
// also checks what the file holds.
import file_changes { Snapshot }
import io
import settings
import system { Stat }
import ./book { Book }

// Returns none if the user has no home folder.
pub fn usual_folder() -> Path? {
  settings.path("XDG_DATA_HOME/one-teacher")
    else settings.path("LOCALAPPDATA/one-teacher")
    else settings.path("HOME/.local/share/one-teacher")
}

pub data InUse {}

// The file holds something other than what this game last read or wrote there.
pub data Replaced {}

// The lock on the folder. It's behind a port because a save may have to take it, and the view's
// state, which is copied at each key, can't hold one.
pub shared port FolderLock = HeldLock { covers, hold }

pub type HeldLock { held: (io.Lock, Stat)? = none }

pub fn HeldLock.new() -> HeldLock { HeldLock {} }

fn HeldLock.covers(self, folder: Stat) -> Bool {
  @held is some((_, locked)) and locked.is_same_file(folder)
}

// This lets go of any earlier lock.
fn HeldLock.hold(edit self, take lock: io.Lock, folder: Stat) { @held = (lock, folder) }

// The bytes by which the game knows its own book. They're behind a port because a panic in the view
// puts the view's state back, but not the file.
pub shared port OwnBook = OwnBytes { may_replace, set_bytes, begin_write, settle_write }

pub type OwnBytes {
  // What this game last read from the file or wrote there.
  own: List<u8>? = none,
  // What it was writing, until it's known whether that reached the file.
  writing: List<u8>? = none,
}

pub fn OwnBytes.new() -> OwnBytes { OwnBytes {} }

// `found` is what the file holds, or none if it's gone.
fn OwnBytes.may_replace(self, found: List<u8>?) -> Bool { found is none or found == @own }

fn OwnBytes.set_bytes(edit self, take contents: List<u8>) { (@own, @writing) = (contents, none) }

fn OwnBytes.begin_write(edit self, take contents: List<u8>) { @writing = contents }

// A write can fail after its file is in place. If that's what was found, it's the game's own.
fn OwnBytes.settle_write(edit self, found: List<u8>?) {
  if @writing.take() is some(written) and found == written { @own = written }
}

// The name is written out here, since one that's interpolated counts as data, and is then denied if
// it's a link.
fn file_in(folder: Path) -> Path { "{folder}/book" }

fn lock_now(folder: Path) -> io.Lock {
  io.Folder.open_to_edit(folder).lock(0s) catch io.Error { reason: :busy, .. } { fail InUse {} }
}

fn identify(folder: Path) -> Stat { io.stat(folder) else fail io.error(folder, :missing) }

// Returns none if there's no book. The lock doesn't cover the place that a link leads to, so this
// reads through a Folder, which fails with `:link` for one. It doesn't wait on a pipe either.
fn read_file(folder: Path) -> List<u8>? {
  name = file_in(folder).name() else panic("the file's path ends in its name")
  io.Folder.open_to_read(folder).read(name.text()) catch io.Error { reason: :missing, .. } { none }
}

// Locks the folder, and reads its book. A folder that's missing and can't be made has an empty one.
pub fn open(folder: Path) -> Book {
  refuse_link(folder)  // This comes before the lock, so it's said even if the folder is in use.
  lock = make_and_lock(folder) else return Book.new()
  FolderLock.hold(lock, identify(folder))
  saved = read_file(folder) else return Book.new()
  OwnBook.set_bytes(saved)
  Book.from_bytes(saved)
}

fn refuse_link(folder: Path) {
  file = file_in(folder)
  if io.exists(file) and io.stat_no_follow(file)?.kind == :link { fail io.error(file, :link) }
}

// Returns none if the folder is missing and can't be made, as when a file is in its way.
fn make_and_lock(folder: Path) -> io.Lock? {
  io.make_folders(folder) catch _ {}  // The first save tries again, and then the player is told.
  lock_now(folder) catch io.Error(error) {
    if error.reason is :missing { return none }
    if error.reason is :not_folder and not may_be_file(folder) { return none }
    fail error
  }
}

// Tells a folder that may itself be a file from one that only has a file in its way. `stat` doesn't
// find a file whose name is given with a slash at the end. Nothing finds one that's given as
// `file/.`, so any such name may be one.
fn may_be_file(folder: Path) -> Bool {
  name = folder.display()
  if name.ends_with("/.") { return true }
  if name.ends_with("/") { io.exists(folder) } else { io.stat(folder) is not none }
}

pub fn save(folder: Path, book: Book) {
  // It writes only in place of contents that it has just judged to be gone or its own.
  claim before Snapshot.replace_if_unchanged(replaced, _, _, _) {
    last OwnBook.may_replace(replaced.bytes) returned true
  }

  if not io.exists(file_in(folder)) { io.make_folders(folder) }

  // The folder may have been made since the game began. If its book turns out to be someone
  // else's, the lock is let go, so that another game can play there.
  identity = identify(folder)
  new_lock = if FolderLock.covers(identity) { none } else { lock_now(folder) }
  found = Snapshot { bytes: read_file(folder) }
  OwnBook.settle_write(found.bytes)
  if not OwnBook.may_replace(found.bytes) { fail Replaced {} }
  if take new_lock is some(lock) { FolderLock.hold(lock, identity) }

  contents = book.to_bytes()
  OwnBook.begin_write(contents)
  found.replace_if_unchanged(file_in(folder), contents) catch error {
    OwnBook.settle_write(read_file(folder))  // If this read fails too, the next save settles it.
    fail error
  }

  OwnBook.set_bytes(contents)
}
