// An unfinished term in the form that's kept. Nothing in a term is left to chance, so its class and
// its circles give all the rest.
import ./class { Class }
import ./term { Seats, Term, term_days }

// The circles of each morning so far, with today's last. A term that's on day 1 with nobody seated
// hasn't begun, so it has no diary.
pub type Diary = List<Seats>
  where 1 <= it.size <= term_days and (it.size > 1 or it[0].any(seat => seat is not none))

// Plays the term again by the game's own moves, and returns each of its mornings. It fails if the
// rules refuse any seat.
pub fn replay(pupils: Class, days: Diary) -> List<Term> {
  var mornings = List<Term>()
  for seats in days {
    var today = if mornings.last() is some(yesterday) {
      yesterday.tomorrow()
    } else {
      Term.new(pupils)
    }

    today.arrange(seats)
    mornings.push(today)
  }

  mornings
}
