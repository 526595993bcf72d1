// These scenes start the real game several times on one simulated machine.
import codec
import file_details
import io
import sha256
import unix
import extra/tui
import server/scenarios {
  HostProcess, main_host, power_loss, read_file_bytes, remove_file, set_disk_fault, start_command,
  wait, write_file,
}
import ./book { forbidden_book }
import ./classroom {
  book_rows, circle_rows, circles_shown, day_3_circles, keys_to, names_p, new_game, no_circles,
  play, says_not_saved, usual_term,
}
import ./game { Game }
import ./main

with scenarios

const book_file = "school/book"

fn on_a_machine(scene: fn()) { scenarios.run(main.main, autostart: false, scene) }

fn start_game(arguments: Str = "") -> HostProcess {
  start_command("--book school {arguments}".trim(), has_terminal: true)
}

const leave_full_screen = "\x1b[?1049l"

// Returns the screen once the game has handled these keys, or as it was last shown if it has ended.
fn press(game: HostProcess, keys: Str) -> tui.Frame {
  wait(1s)
  game.type_text(keys)
  wait(1s)
  var pane = tui.Pane.new(80, 24, 0)
  _ = pane.push(game.terminal_output().cut_text(leave_full_screen).0.bytes)
  pane.frame(0)
}

fn quit(game: HostProcess) {
  _ = press(game, "q")
  expect game.wait_for_exit(1s) == 0
}

fn restart(game: HostProcess) -> HostProcess {
  quit(game)
  start_game()
}

test "a term comes back with its circles and its earlier mornings, after q or a kill" {
  on_a_machine(() => {
    first = start_game("--class 7")
    shown = press(first, "\rststs").text()
    if each(false, true) { first.signal(:kill) } else { quit(first) }
    wait(1s)

    game = start_game()
    today = press(game, "")
    expect today.text() == shown
    expect shown.contains("Day 3 of 12") and shown.contains("Class 7 ")
    expect shown.contains("Score 3 → 2") and circles_shown(today) == day_3_circles

    yesterday = press(game, "u")
    expect yesterday.text().contains("Day 2 of 12")
    expect circle_rows(yesterday)[..5]
      == ["Teacher: Reading", " ├ Rumi", " ├ Julia", " ├ Urpi", " └ Yaku"]
  })
}

// Players have books in this form, so a change to these bytes has to come with a way to read them.
test "a book of two classes has the bytes that it always had, and opens where it was left" {
  on_a_machine(() => {
    first = start_game("--class 2")
    _ = press(first, "\r" + usual_term)
    quit(first)
    second = start_game("--class 7")
    _ = press(second, "ststs")
    quit(second)

    saved = read_file_bytes(book_file) else panic("it was saved")
    expect saved.size == 316
    expect codec.hex(sha256.sha256(saved))
      == "1e4a5e16e2f3cecfd5c3c2307316d852354f6bcf09847c70f470744d89932cf7"

    game = start_game()
    today = press(game, "").text()
    expect today.contains("Day 3 of 12") and today.contains("Class 7 ")
    expect today.contains("Score 3 → 2")
    expect book_rows(press(game, "b")) == ["▸ 7 3 21", "2 21 21 matched"]
  })
}

test "circles that were put back are saved, and those that were only remembered aren't" {
  on_a_machine(() => {
    first = start_game("--class 7")
    expect names_p(press(first, "\rstststsuutp"))
    if each(false, true) { first.signal(:kill) } else { quit(first) }
    wait(1s)

    game = start_game()
    today = press(game, "")
    expect today.text().contains("Day 3 of 12") and circles_shown(today) == day_3_circles
    expect not names_p(today) and not names_p(press(game, "t"))
    expect circles_shown(press(game, "p")) == no_circles
  })
}

test "the report remembers the mornings from before a restart" {
  on_a_machine(() => {
    first = start_game("--class 7")
    _ = press(first, "\r\rtttttt")
    game = restart(first)
    report = press(game, "tttttt").text()
    expect report.contains("Chaska   ×") and report.contains("New best for this class")
    expect book_rows(press(game, "b")) == ["▸ 7 21 -3 12 left behind"]
  })
}

test "a best outlasts going back from the report, a restart and dropping the term" {
  on_a_machine(() => {
    first = start_game("--class 2")
    register = press(first, "\r").text()
    keys = keys_to(new_game(2), "Rosa") + "stststsxt" + "st".repeat(8)
    expect press(first, keys).text().contains("Score 22,")
    last_day = circle_rows(press(first, "u"))

    game = restart(first)
    today = press(game, "")
    expect today.text().contains("Day 12 of 12") and today.text().contains("Class 2 ")
    expect circle_rows(today) == last_day and last_day[..5].any(row => row.contains("└"))
    page = press(game, "b")
    expect book_rows(page) == ["▸ 2 12 21 22 beat"] and page.text().contains("Classes beaten: 1")
    expect press(game, "dn").text() == page.text()
    expect book_rows(press(game, "dy")) == ["▸ 2 21 22 beat"]
    expect press(game, "\x1b").text() == register
    expect book_rows(press(restart(game), "b")) == ["▸ 2 21 22 beat"]
  })
}

test "only looking at a class doesn't make it the one that's opened next" {
  on_a_machine(() => {
    first = start_game("--class 7")
    _ = press(first, "\rstst")
    quit(first)

    second = start_game("--class 2")
    expect book_rows(press(second, "stb")) == ["▸ 2 2 21", "7 3 21"]
    opened = press(second, "j\r").text()
    expect opened.contains("Class 7 ") and opened.contains("Day 3 of 12")

    game = restart(second)
    today = press(game, "").text()
    expect today.contains("Class 2 ") and today.contains("Day 2 of 12")
    expect book_rows(press(game, "bdy")) == ["▸ 7 3 21"]
  })
}

fn files_on_disk() -> Map<Text, List<u8>> { main_host().edit_disk(disk => copy disk.files) }

// Returns what a game says as it refuses to start, having left every file alone.
fn refusal() -> Text {
  before = files_on_disk()
  game = start_game()
  expect game.wait_for_exit(1s) == 1 and files_on_disk() == before
  game.terminal_output().trim()
}

test "a second game is refused while the first plays on, and so is a book that's cut in half" {
  on_a_machine(() => {
    first = start_game("--class 7")
    _ = press(first, "\rstst")
    expect refusal() == "one-teacher: the book in school is in use by another game"
    expect press(first, "st").text().contains("Day 4 of 12")
    quit(first)

    for path, contents in files_on_disk() { write_file(path, contents[..contents.size / 2]) }
    expect refusal() == "one-teacher: the book in school is damaged"
  })
}

test "a book that breaks the rules, or can't be read, is refused" {
  on_a_machine(() => {
    write_file(book_file, forbidden_book().to_bytes())
    expect refusal() == "one-teacher: the book in school holds a term that the rules don't allow"
    main_host().edit_disk(disk => disk.denied.push(book_file))
    expect refusal() == "one-teacher: the book in school can't be read: access is denied"
  })
}

test "a folder or a pipe in place of the book is refused, without waiting" {
  on_a_machine(() => {
    main_host().run_function(() => io.make_folders("school"))
    problem = if each(true, false) {
      main_host().run_function(() => io.make_folders(book_file))
      "it's a folder"
    } else {
      main_host().run_function(() => file_details.make_pipe(book_file, 0o644))
      "it's a pipe, a socket or a device that can't be used here"
    }

    expect refusal() == "one-teacher: the book in school can't be read: {problem}"
  })
}

test "of two games that start together on a new book, just one plays" {
  on_a_machine(() => {
    games = simulate(only: [], () => {
      started = [start_game(), start_game()]
      wait(1m)  // A simulation resumes tasks late.
      started
    })

    expect games.count(game => game.exit_code() == 1) == 1
    expect games.count(game => game.exit_code() is none) == 1
  })
}

test "play goes on while the disk fails, and the next change after that saves everything" {
  on_a_machine(() => {
    first = start_game("--class 7")
    _ = press(first, "\rst")
    set_disk_fault(each(scenarios.DiskFault.full, scenarios.DiskFault.error))
    expect says_not_saved(press(first, "st"))
    expect press(first, "q").text().contains("(y/n)")
    expect says_not_saved(press(first, "nbn"))

    set_disk_fault(:ok)
    expect says_not_saved(press(first, "j"))
    expect not says_not_saved(press(first, "t"))
    rows = book_rows(press(restart(first), "b"))
    expect rows.size == 2 and rows[1] == "7 3 21"
  })
}

fn set_working_folder_mode(mode: Int) {
  main_host().run_function(() => file_details.chmod(".", mode))
}

test "a folder that can't be made at the start is made and locked by a later change" {
  on_a_machine(() => {
    set_working_folder_mode(0o555)
    first = start_game("--class 7")
    expect says_not_saved(press(first, "\rst"))
    expect not main_host().edit_disk(disk => disk.is_folder("school"))

    set_working_folder_mode(0o755)
    shown = press(first, "s")
    expect not says_not_saved(shown) and refusal().contains("in use")
    expect press(restart(first), "").text() == shown.text()
  })
}

test "a book that another game has begun in a folder that this one couldn't make is left alone" {
  on_a_machine(() => {
    set_working_folder_mode(0o555)
    first = start_game("--class 7")
    _ = press(first, "\rst")

    set_working_folder_mode(0o755)
    second = start_game("--class 2")
    _ = press(second, "\rst")
    if each(false, true) { quit(second) }
    before = files_on_disk()
    expect says_not_saved(press(first, "st")) and files_on_disk() == before
  })
}

test "a file in the way of the folder doesn't stop the game, unless it's the folder itself" {
  on_a_machine(() => {
    write_file("school", "mine")
    expect refusal() == "one-teacher: the book in school can't be read: it isn't a folder"

    before = files_on_disk()
    first = start_command("--book school/below --class 7", has_terminal: true)
    expect says_not_saved(press(first, "\rs")) and files_on_disk() == before
    remove_file("school")
    expect not says_not_saved(press(first, "t"))
    first.signal(:kill)
    wait(1s)

    game = start_command("--book school/below", has_terminal: true)
    expect press(game, "").text().contains("Day 2 of 12")
  })
}

test "a folder that's removed during play is made and locked again by the next change" {
  on_a_machine(() => {
    first = start_game("--class 7")
    _ = press(first, "\rst")
    main_host().run_function(() => io.remove_tree("school"))
    shown = press(first, "s")
    expect not says_not_saved(shown) and refusal().contains("in use")
    expect press(restart(first), "").text() == shown.text()
  })
}

test "a folder that's swapped for a copy of itself is saved to and locked by the next change" {
  on_a_machine(() => {
    first = start_game("--class 7")
    _ = press(first, "\rst")
    kept = read_file_bytes(book_file) else panic("it was saved")
    main_host().run_function(() => io.rename("school", "old"))
    write_file(book_file, kept)
    expect not says_not_saved(press(first, "t")) and read_file_bytes("old/book") == kept
    expect refusal() == "one-teacher: the book in school is in use by another game"
    expect press(restart(first), "").text().contains("Day 3 of 12")
  })
}

// Returns a book in which class 2 has been played as usual for twelve days.
fn backup() -> List<u8> {
  var game = new_game(2)
  _ = play(edit game, usual_term)
  game.book.to_bytes()
}

test "a book that's copied or moved into place during play is left alone, and q asks" {
  restored = backup()
  on_a_machine(() => {
    first = start_game("--class 7")
    _ = press(first, each("\rst", "\r"))
    if each(false, true) {
      write_file(book_file, restored)
    } else {
      write_file("copy", restored)
      main_host().run_function(() => io.rename("copy", book_file))
    }

    expect says_not_saved(press(first, "s")) and press(first, "q").text().contains("(y/n)")
    _ = press(first, "y")
    expect first.wait_for_exit(1s) == 0 and read_file_bytes(book_file) == restored
    expect book_rows(press(start_game(), "b")) == ["▸ 2 21 21 matched"]
  })
}

test "once the file is gone, or is as the game left it, the next change saves everything" {
  on_a_machine(() => {
    first = start_game("--class 7")
    _ = press(first, "\rst")
    kept = read_file_bytes(book_file) else panic("it was saved")
    write_file(book_file, "junk")
    day_2 = press(first, "s")
    expect says_not_saved(day_2) and read_file_bytes(book_file) == "junk".bytes

    if each(false, true) { write_file(book_file, kept) } else { remove_file(book_file) }
    expect not says_not_saved(press(first, "t"))
    first.signal(:kill)
    wait(1s)

    game = start_game()
    expect press(game, "").text().contains("Day 3 of 12")
    again = press(game, "u")
    expect again.text().contains("Day 2 of 12") and circles_shown(again) == circles_shown(day_2)
    expect circles_shown(again).count("├") + circles_shown(again).count("└") == 8
  })
}

test "a book that arrives while a save is waiting for the disk is left alone" {
  restored = backup()
  on_a_machine(() => {
    game = start_game("--class 7")
    _ = press(game, each("\r", "\rs"))
    set_disk_fault(:slow(2s))
    expect press(game, "t").text().contains("Day 1 of 12")
    write_file(book_file, restored)
    wait(1m)
    expect says_not_saved(press(game, "")) and read_file_bytes(book_file) == restored
  })
}

test "a game that holds back from a new folder lets another game play there" {
  on_a_machine(() => {
    first = start_game("--class 7")
    _ = press(first, "\rst")
    main_host().run_function(() => io.remove_tree("school"))
    write_file(book_file, backup())
    expect says_not_saved(press(first, "s"))
    expect book_rows(press(start_game(), "b")) == ["▸ 2 21 21 matched"]
  })
}

fn make_link(target: Path, at: Path) {
  main_host().run_function(() => file_details.make_symlink(target, at))
}

fn book_link_target() -> List<u8> {
  main_host().run_function(() => file_details.link_target(book_file))
}

const link_refusal =
  "one-teacher: the book in school is a link, but --book can name the real folder"

test "a book that's a link is refused, so two games can't play on one book through it" {
  on_a_machine(() => {
    main_host().run_function(() => io.make_folders("school/s"))
    make_link("s/book", book_file)
    expect refusal() == link_refusal and book_link_target() == "s/book".bytes
    expect main_host().run_function(() => io.list_names("school/s")).is_empty()

    real = start_command("--book school/s", has_terminal: true)
    expect not says_not_saved(press(real, "\rst")) and refusal() == link_refusal
    quit(real)
    expect read_file_bytes("school/s/book") is not none and refusal() == link_refusal
  })
}

test "a pipe in place of the book doesn't hold up a change" {
  on_a_machine(() => {
    game = start_game("--class 7")
    _ = press(game, "\r")
    main_host().run_function(() => file_details.make_pipe(book_file, 0o644))
    expect says_not_saved(press(game, "t"))
  })
}

// Where a link in place of the book may lead.
type Target = beside | below | outside | folder | itself

// Puts a link in place of the book. If it leads to a file, that has these contents or is missing.
fn link_book(target: Target, contents: List<u8>?) {
  (path, file): (Path, Str?) = match target {
    :beside => ("other", "school/other")
    :below => ("s/book", "school/s/book")
    :outside => ("../elsewhere/book", "elsewhere/book")
    :folder => ("s", none)
    :itself => ("book", none)
  }

  main_host().run_function(() => {
    io.make_folders("school/s")
    io.make_folders("elsewhere")
    io.remove(book_file)
  })

  if file is some(name) and contents is some(saved) { write_file(name, saved) }
  make_link(path, book_file)
}

test "wherever a link leads, it's left alone, during play and at the start" {
  on_a_machine(() => {
    game = start_game("--class 7")
    _ = press(game, each("\r", "\rst"))
    link_book(each(Target.all), each(none, read_file_bytes(book_file), backup()))
    (files, target) = (files_on_disk(), book_link_target())
    expect says_not_saved(press(game, "t")) and files_on_disk() == files
    expect refusal() == link_refusal

    if each(false, true) {
      _ = press(game, "qy")
      expect refusal() == link_refusal and book_link_target() == target
    } else {
      expect book_link_target() == target
      main_host().run_function(() => io.remove(book_file))
      shown = press(game, "t")
      expect not says_not_saved(shown) and press(restart(game), "").text() == shown.text()
    }
  })
}

test "a folder holds one book and one game, however its name is spelled" {
  spelling = each("school/", "./school", "school/.", "school/./", "school/../school")
  on_a_machine(() => {
    write_file(book_file, backup())
    game = start_command("--book {spelling} --class 7", has_terminal: true)
    expect game.wait_for_exit(1s) is none and not says_not_saved(press(game, "st"))
    expect refusal().contains("in use")
    expect book_rows(press(restart(game), "b")) == ["▸ 7 2 21", "2 21 21 matched"]
  })
}

test "a link to the whole folder works" {
  on_a_machine(() => {
    write_file("real/book", backup())
    make_link("real", "school")
    game = start_game("--class 7")
    expect not says_not_saved(press(game, "st"))
    expect book_rows(press(restart(game), "b")) == ["▸ 7 2 21", "2 21 21 matched"]
  })
}

// What may have the name of the book's folder, or of one above it. A link that leads nowhere only
// stands for a folder that's missing.
table Obstacle      | is_real: Bool {
  file              | true
  pipe              | true
  link_to_file      | true
  link_through_file | false
  link_to_nothing   | false
}

fn put_in_the_way(obstacle: Obstacle) {
  write_file("plain", "mine")
  match obstacle {
    :file => write_file("way", "mine")
    :pipe => main_host().run_function(() => file_details.make_pipe("way", 0o644))
    :link_to_file => make_link("plain", "way")
    :link_through_file => make_link("plain/below", "way")
    :link_to_nothing => make_link("nothing/below", "way")
  }
}

test "whatever is in the way, at any depth, only a folder that's itself a file stops the game" {
  obstacle = each(Obstacle.all)
  (below, ending) = (each("", "/a", "/a/b"), each("", "/"))
  on_a_machine(() => {
    put_in_the_way(obstacle)
    before = files_on_disk()
    game = start_command("--book way{below}{ending} --class 7", has_terminal: true)

    // With a slash at its end, a link through a file can't be told from a link to one.
    is_file = obstacle.is_real or (obstacle is :link_through_file and ending == "/")
    if is_file and below.is_empty() {
      expect game.wait_for_exit(1s) == 1 and files_on_disk() == before
      expect game.terminal_output().contains("it isn't a folder")
      return
    }

    expect says_not_saved(press(game, "\rs")) and files_on_disk() == before
    main_host().run_function(() => io.remove("way"))
    expect not says_not_saved(press(game, "t")) and read_file_bytes("way{below}/book") is not none
  })
}

// What can happen to the book while a game is open.
type Event =
  | change
  | failing_change(calls_before: u8)
  | restore(version: u8)
  | damage(at: u8)
  | remove
  | new_folder(has_copy: Bool, has_rival: Bool)
  | rival_leaves

// A plain model of the book's file, from README.md's words. `twin` is given the same keys as
// `game`.
type Watch {
  game: HostProcess,
  twin: Game,
  // Another game that has the folder.
  rival: HostProcess? = none,
  // What the game last read or wrote, and all that may be restored.
  own: List<u8>?,
  versions: List<List<u8>>,
}

fn Watch.change(edit self, may_fail: Bool) {
  (found, before) = (read_file_bytes(book_file), files_on_disk())
  key = if @twin.app.term.is_over() { "u" } else { "t" }
  _ = play(edit @twin, key)
  is_saved = not says_not_saved(press(@game, key))
  main_host().edit_disk(disk => disk.failing_calls.clear())
  if @rival is not none or (found is not none and found != @own) {
    expect not is_saved and files_on_disk() == before
    return
  }

  expect is_saved or may_fail
  latest = @twin.book.to_bytes()
  if read_file_bytes(book_file) == latest {
    @own = latest
    @versions.push(latest)
  } else {
    expect not is_saved and read_file_bytes(book_file) == found
  }
}

fn Watch.end_rival(edit self) {
  if @rival.take() is some(rival) { rival.signal(:kill) }
  wait(1s)
}

fn Watch.apply(edit self, event: Event) {
  found = read_file_bytes(book_file)
  match event {
    :change => @change(false)
    :failing_change(calls_before) => {
      main_host().edit_disk(disk => disk.failing_calls.push(calls_before % 64))
      @change(true)
    }
    :restore(version) => write_file(book_file, @versions.reversed()[version % @versions.size])
    :damage(at) => if found is some(contents) and at < contents.size {
      write_file(book_file, concat([contents[..at], [~contents[at]], contents[at + 1..]]))
    }
    :remove => main_host().run_function(() => io.remove(book_file))
    :new_folder(has_copy, has_rival) => {
      @end_rival()
      main_host().run_function(() => io.remove_tree("school"))
      if has_copy and found is some(contents) { write_file(book_file, contents) }
      if has_rival {
        rival = start_game()
        if rival.wait_for_exit(1s) is none { @rival = rival }
      }
    }
    :rival_leaves => @end_rival()
  }
}

test "whatever is done to the file, a change saves just when it's gone or is the game's own" (
  has_book: Bool,
  events: List<Event>,
) {
  set_time_limit(120s)
  restored = backup()
  on_a_machine(() => {
    if has_book { write_file(book_file, restored) }
    var watch = Watch {
      game: start_game("--class 7"),
      twin: if has_book { Game.new(Book.from_bytes(restored), 7) } else { new_game(7) },
      own: read_file_bytes(book_file),
      versions: [[], copy "junk".bytes, restored],
    }

    _ = press(watch.game, if has_book { "" } else { "\r" })
    for event in events.first_items(12) { watch.apply(event) }
    watch.apply(:change)
  })
}

test "a save that fails at any point is made good by the next change" {
  calls_before = each(0..64)
  on_a_machine(() => {
    game = start_game("--class 7")
    _ = press(game, "\rt")

    // The disk fails once, or else from then on, so that the game can't see how far it got.
    failures = [calls_before] + List.filled(each(0, 99), 0)
    main_host().edit_disk(disk => disk.failing_calls.extend(failures))
    has_failed = says_not_saved(press(game, "t"))
    expect calls_before < 63 or not has_failed  // So no call was left out.

    main_host().edit_disk(disk => disk.failing_calls.clear())
    expect not says_not_saved(press(game, "t"))
    expect press(restart(game), "").text().contains("Day 4 of 12")
  })
}

test "after a failed save, the game's own book is whichever one that left in the file" {
  calls_before = each(0..64)
  on_a_machine(() => {
    game = start_game("--class 7")
    _ = press(game, "\rt")
    earlier = read_file_bytes(book_file) else panic("it was saved")
    main_host().edit_disk(disk => disk.failing_calls.push(calls_before))
    _ = press(game, "t")
    main_host().edit_disk(disk => disk.failing_calls.clear())
    left = read_file_bytes(book_file) else panic("a failed save removes nothing")

    write_file(book_file, earlier)
    expect says_not_saved(press(game, "t")) == (left != earlier)
    if left != earlier {
      write_file(book_file, left)
      expect not says_not_saved(press(game, "t"))
    }
  })
}

// The last row is left out, since it's where a panic in the view is reported.
fn above_keys(frame: tui.Frame) -> Text { frame.text().lines()[..23].join("\n") }

test "whatever fails during a change, the term that was last shown comes back" {
  set_time_limit(120s)

  // The first change makes the book's file, and a later one replaces it.
  earlier = each("", "st")
  var reference = new_game(7)
  before = above_keys(play(edit reference, earlier))
  after = above_keys(play(edit reference, "s"))
  on_a_machine(() => {
    first = start_game("--class 7")
    expect above_keys(press(first, "\r" + earlier)) == before
    _ = simulate(() => press(first, "s"))
    wait(1m)
    frame = press(first, "")
    shown = above_keys(frame)
    was_stopped = first.exit_code() is not none
    if each(false, true) { power_loss() } else { first.signal(:kill) }
    wait(1s)

    game = start_game("--class 7")
    is_empty = press(game, "").text().contains("to the classroom")
    again = above_keys(press(game, if is_empty { "\r" } else { "" }))
    expect again == before or again == after

    // A game that's stopped between saving a change and showing it gives that change back.
    expect again == shown or says_not_saved(frame) or (was_stopped and shown == before)
  })
}

test "a change is shown only once it's saved, and a signal doesn't lose it" {
  on_a_machine(() => {
    first = start_game("--class 7")
    _ = press(first, "\rst")
    set_disk_fault(:slow(2s))
    expect press(first, "t").text().contains("Day 2 of 12")
    first.signal(each(unix.SignalKind.term, unix.SignalKind.hup))
    expect first.wait_for_exit(10s) is not none
    set_disk_fault(:ok)
    expect press(start_game(), "").text().contains("Day 3 of 12")
  })
}
