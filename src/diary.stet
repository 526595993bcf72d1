// An unfinished term in the form that's kept. Nothing in a term is left to chance, so its class and
// its circles give all the rest.
import ./class { Class }
import ./term { Seats, Term, is_morning_after, term_days }

// The circles of each morning so far, with today's last. A term that's on day 1 with nobody seated
// hasn't begun, so it has no diary.
pub type Diary = List<Seats>
  where 1 <= it.size <= term_days and (it.size > 1 or it[0].any(seat => seat is not none))

// Whether these are the first mornings of this class's term, each with the diary's circles.
pub spec fn follows(mornings: [Term], pupils: Class, days: [Seats]) -> Bool {
  mornings.size <= days.size
    and (every at, morning in mornings {
      morning.day == at + 1 and morning.pupils_at_start == pupils and morning.seats == days[at]
    })
    and every later in 1..mornings.size { is_morning_after(mornings[later], mornings[later - 1]) }
}

// Plays the term again by the game's own moves, and returns each of its mornings. It fails if the
// rules refuse any seat.
pub fn replay(pupils: Class, days: Diary) -> List<Term> {
  claim if succeeds { result.size == days.size and follows(result, pupils, days) }

  // If the diary came from a term that was played, it gives back exactly that term's mornings.
  claim every played: List<Term> {
    if played.size == days.size and follows(played, pupils, days) { succeeds and result == played }
  }

  var mornings = List<Term>()
  for done, seats in days {
    invariant mornings.size == done and follows(mornings, pupils, days)
    invariant every played: List<Term> {
      if played.size == days.size and follows(played, pupils, days) { mornings == played[..done] }
    }

    var today = if mornings.last() is some(yesterday) {
      yesterday.tomorrow()
    } else {
      Term.new(pupils)
    }

    today.arrange(seats)
    mornings.push(today)
  }

  mornings
}
