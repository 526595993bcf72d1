# Reviews

## 2027-01-08, after the key `p`

I found two bugs, both about the book's file, and none in the game's rules or in `p`.

### Bugs

**1. A book that's replaced during play is overwritten without warning, and its classes are lost.**
- Input: with `--book A --class 2`, press Enter, then `s` and `t` twelve times, and quit. Start with
  `--book B --class 7`, and press Enter, `s` and `t`. While that game runs, do `cp A/book B/book` (or
  `mv`), as restoring a backup or syncing from another computer would. Press `s` and `q`, start on B
  again, and press `b`.
- Right answer: class 2 still has its best of 21, since playing one class never changes another's
  best (rule 14 in NOTES.md). Where the whole folder is replaced, the game does leave the new book
  alone, and says "Not saved".
- What it did: it showed no notice, and `q` didn't ask. The book lists only class 7.

**2. A book that's a link to another folder is refused with an extra line, meant for a programmer.**
This one is minor, and loses nothing.
- Input: with a sound book in A, do `mkdir L; ln -s ../A/book L/book`, and start with `--book L`. The
  usual folder does the same. A link to the whole folder works.
- Right answer: it opens the book, or else says in one line that it can't, as README.md promises.
- What it did: it exited with 1, after two lines. The first is some 350 characters long, begins
  `Limits: denied a read of "L/book"`, and tells the player to edit package.stet. The second says
  "can't be read: access is denied", though the player may read the file.

### For the owner to decide

Each of these follows the ticket or NOTES.md, but can cost a player work. All are in class 7.
- **`p` doesn't say that it skipped a seat, and the next `u` forgets that seat for good.** Play two
  days with `s` and `t`, and press `s`: Pablo is with Rumi. Press `u` twice, `x` on Julia, and `t`,
  `p`, `t`, `p`. Pablo is alone on day 3, with no message. Now press `u` twice and `s`, which makes
  day 1 as it was, and `t`, `p`, `t`, `p`. He's still alone. Should `p` count the seats that it skips?
- **One seat replaces a whole remembered morning.** Back on day 3, as in the ticket's case 4, seat
  Chaska and press `u`, `t` and `p`. Only her new seat comes back, and the six old ones are gone.
- **`q` doesn't ask while the later days are only remembered.** Play twelve days, press `u` nine
  times, and quit. The circles of days 5 to 12 are gone, though until then `p` would have given them.
- **If the book's folder is swapped for a copy of itself, no later change is saved.** With
  `mv B old; cp -a old B` during play, the screen says "Not saved" from then on, gives no reason, and
  offers no way to keep the term. Ctrl-C then loses those days without asking.

### What I tried
- An independent model of the rules played the built program on a terminal: 38,000 random keys in 42
  classes, with 480 reports, 135 kills, drops and reopenings. After each move it compared knowledge,
  circles, scores, the leaders on offer, the notice for `p`, and the report's marks and best. `p` gave
  1,880 seats and skipped 586. Nothing differed.
- A book cut at every length, with a bit changed in each byte, and doubled. All 853 were refused in
  one line and left untouched.
- The book, its folder and the folder's parent removed during play; a second game, also through a link;
  a write that fails and later works; a closed terminal; and keys in a window that's too small.
- Odd folder names, empty and relative settings for the usual folder, the largest and smallest class
  numbers, and a book of 296 classes, which opens in under 0.2 s.
- Three slips in a scratch copy, to check what README.md calls proved: a wrong floor and score to beat
  in a term that's taken up, a wrong score to beat beside a best, and refusing every book that has a
  class as against the rules. Every claim still held, so those jobs are only tested.

## 2027-01-08, a second look

I found two more bugs, both about where the book is kept, and none in the game or on its screens. The
program hasn't changed since the review above, so its two bugs still stand.

### Bugs

**1. Two games can play on one book through a link, and one wipes out the other's best.**
It takes an unusual layout. The loss is that of bug 1 above, with nothing but the game writing.
- Input: do `mkdir -p B/s; ln -s s/book B/book`. Start one game with `--book B --class 7`, and another
  with `--book B/s --class 2`. In the second, press Enter, then `s` and `t` twelve times, and quit. In
  the first, press Enter, `s` and `q`. Start on `B/s`, and press `b`.
- Right answer: the second game says that the book is in use and exits with 1, or else class 2 keeps
  its best (rules 14 and 15 in NOTES.md).
- What it did: both games played, and the second said "New best for this class". Neither said "Not
  saved". The book lists only class 7.

**2. If a file is in the way of the book's folder, the game exits in place of saying "Not saved".**
This one is minor, and loses nothing.
- Input: do `touch f`, and start with `--book f/school`. The usual folder does the same with
  `HOME=/dev/null`, as some accounts have, or if `~/.local` is a file.
- Right answer: play goes on with an empty book, and the first change says "Not saved". The folder is
  missing and can't be made, and both NOTES.md and the ticket say that this is "not an exit".
- What it did: it exited with 1, after "the book in f/school can't be read: it isn't a folder".

### For the owner to decide

Both come from how well the substitute plays, which README.md lists as only tested.
- **Where the substitute neglects a child, the floor lets the player do so too.** In class 8118, press
  `s` and `t` each day. Illari ends with just the two skills known on day 1, having forgotten both
  others that were taught, and gains +1, where everyone else gains +8 or more. The verdict is "You
  matched the substitute", with nobody left behind. The floor is +3 or less in 60 of the 9,999 random
  classes, and +5 to +8 in most. Should its least value be more than +1?
- **`s` often leaves the teacher with no circle.** With `s` and `t` each day, that happens in 4,350 of
  those classes, on up to four days. In class 9, on day 4, four children lead circles while the teacher
  is free. A player who relies on `s` has only "Teacher: free" to show them the wasted day.

### What I tried
- The substitute's whole term in all 9,999 random classes. Nothing panicked, and `s` and `t` each day
  always gave the score to beat. A search found a winning term in each of 128 classes: the first
  hundred, and those with the highest floors and scores to beat.
- The words that the last review didn't compare, against an independent model on a terminal: 9,000
  advice panels with their reasons and "Could pass it on to", 330 mornings' news and `!1!` marks, and 30
  reports' days helped, bars and names left behind. Nothing differed. In 5.8 million more panels, none
  lost a line for lack of room.
- Keys in bursts of 400, which gave the same screen and book as one at a time; pastes, the mouse,
  function keys, Alt and Caps Lock; and `q` typed right behind a save that fails, which does ask.
- Ctrl-Z with a resize, a second game or a kill before `fg`; signals; other kinds and sizes of
  terminal; pipes in and out, and the program piped into itself; and malformed class numbers.
- Some forty layouts of the book's folder: nested, linked at each level, dangling, and moved or
  relinked during play. If `book` is a named pipe the game waits with no message, which I don't count.
- A book written by the build from before `p`, which opens the same. A book of 9,999 fully seated terms
  (11 MB) opens in 0.8 s, and saves a change in 0.1 s.
- Not tried: files that the player may not read or write, since I could run only as root.
