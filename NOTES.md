# Notes

## Open questions about the spec
- How many pupils are "the pupils who gained least"? The score adds up the lowest three gains.
- Should a term that leaves one child out be able to win? Here it can, since two good gains can
  outweigh a bad one. In class 752, keeping Nina out of every circle that the substitute makes
  scores 14 against the substitute's 13. Counting the lowest gain for more would make that harder.
- Should the report show a skill that was learned and then lost within the term? Here it compares
  only the first morning with the end, so such a skill looks like one that was never taught.
- Can a child explain and learn on the same day? Here they can't: a child sits in one circle a day,
  since the spec says that a lesson is passed along "tomorrow".
- Can a prerequisite fade from under a skill that needs it? Here it can't: using a skill uses all
  that it builds on, so explaining one makes its prerequisites permanent too.
- Does the language rule hold for the teacher? Here it does. The teacher has no Aymara, so some
  children can be reached only through their classmates.

## Rules that must always hold
1. A child learns a skill only from someone who knew it that morning and shares a language with
   them, and only after its prerequisites.
2. The teacher sits with one group a day, and nobody is in two circles at once.
3. A skill that a child has explained is theirs for good.
4. A skill that goes unused fades, and one that's used today isn't lost tonight.
5. An absence is never a surprise, and a child who's at the market neither learns nor explains.
6. The score follows the pupils who gained least, and nobody else's progress makes up for them.
7. Arranging circles changes nothing but who sits where, and the substitute moves nobody whom the
   player has seated.
8. Going back a day gives back exactly that morning.

## Other rules that a player would notice
- One lesson is enough to learn a skill, and a child can take it again while it's fading.
- Skills fade on a market day, as on any day that a child spends alone.
- Children begin with none to three skills, by age. The newest is fading, and the rest are permanent.
- A gain is negative if a child has lost more than they've learned, so a score can be too.
- Seating a child who already has a seat moves them. A helper has to be freed first.
- Every pupil who ties with the third lowest gain is marked as having gained least, but only three
  count toward the score.
- The header shows what the score will be tonight, if today's circles would change it.
- Going back a day costs nothing, and works from the report too. Nothing in a term is left to chance.
- Going back drops the circles that were arranged since, and there's no going forward again.
- Nothing is saved, so `q` asks before it ends a term that has begun. Ctrl-C doesn't ask, and at the
  report nor do `q`, `r` and `n`.
- While the terminal is too small, the game waits: the only keys that work are those for quitting.
