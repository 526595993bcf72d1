# Notes

## Rules that must always hold
1. A child learns a skill only from someone who knew it that morning and shares a language with
   them, and only after its prerequisites. That goes for the teacher too, who has no Aymara.
2. The teacher sits with one group a day, and nobody is in two circles at once. Nobody explains
   and learns on the same day.
3. A skill that a child has explained is theirs for good, and so are its prerequisites. Any other
   skill fades while it goes unused, but one that's used today isn't lost tonight.
4. An absence is never a surprise, and a child who's at the market neither learns nor explains.
5. The score follows the three pupils who gained least, with equal weight, and nobody else's
   progress makes up for them.
6. The floor is the same from the first morning to the report, whatever the player does, and a child
   who gained nothing is always under it. No term beats or matches the substitute while any child is
   under it.
7. The report shows `·` only for a skill that the child never knew in that term.
8. Arranging circles changes nothing but who sits where, and neither the substitute nor `p` moves a
   child who's already seated.
9. Going back a day gives back exactly that morning. After going back over any number of mornings
   that each had someone seated, and changing nothing, `t` with `p` on each later morning gives
   exactly the term that was left.
10. After `p`, every child with a remembered seat today is seated, or is named or counted in the
    notice. Nobody else is named or counted.
11. However the game stops, it gives back exactly the unfinished term that it last showed, earlier
    mornings included, unless it said "Not saved". A change is saved before it's shown, so a game
    that's killed between the two gives back that change too.
12. A class's best never gets worse, and a term that left a child behind never displaces one that
    didn't.
13. Playing or dropping one class's term never changes another class's term or best.
14. The game never writes over a book that it didn't read or write itself, and says "Not saved" when
    it holds back. Nor does it touch one that can't be read, is damaged, holds a term that the rules
    don't allow, is in use by another game or is a symbolic link.

## Other rules that a player would notice

### The classroom
- Children begin with none to three skills, by age. The newest is fading, and the rest are permanent.
- One lesson is enough to learn a skill, and a child can take it again while it's fading.
- Skills fade on a market day, as on any day that a child spends alone.
- Seating a child who already has a seat moves them. A helper has to be freed first.
- A gain is negative if a child has lost more than they've learned, so a score can be too.
- Every pupil who ties with the third lowest gain is marked as having gained least, but only three
  count toward the score.
- The header shows what the score will be tonight, if today's circles would change it.
- While the terminal is too small, the game waits: the only keys that work are those for quitting.

### Going back
- Going back a day costs nothing, and works from the report too. Nothing in a term is left to chance.
- On day 1 `u` leaves no morning, so nothing is ever remembered for that day.
- Going all the way back to an empty day 1 keeps the remembered circles, though the term leaves the
  book. So does its class, if it has no best.
- A `p` that seats nobody leaves the highlighted leader as it was.
- A helper has no seat, so "Not put back" names a child who had a lesson and now leads a circle. It
  doesn't name one who has a different seat from the remembered one.

### The book
- A key that leaves the circles and the day as they were isn't a change. It doesn't move a class up
  the book's page, and it doesn't try a failed save again.
- Dropping a term is a change, so a class that keeps its best moves to the top, and stays chosen.
- The book's page opens with its first row chosen, and the choice stops at each end of the list.
- A random class may be one that's in the book, and then its unfinished term is taken up.
- `q` asks only while the screen says "Not saved". Ctrl-C never asks.

### The book's folder
- With no `--book` and no home folder, the game says so and exits with 1.
- If the folder is missing and can't be made, as when a file is in its way, play goes on with an
  empty book, and the first change says "Not saved". If the folder is itself a file, the game says so
  and exits with 1. So it does where the name's ending hides which of those it is: `f/school/.`, or a
  link through a file that's given with a final slash.
- If the folder is removed during play, the next change makes it again. If it's swapped for a copy of
  itself, the next change saves in the copy. A game that holds back from a new folder doesn't keep
  other games out of it.
- The game knows its book by its bytes, so an older copy of its own book is left alone too.
