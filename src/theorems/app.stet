// Theorems about the moves. The game never calls these. Each makes the calls that its rule is
// about, and its `claim result` has the prover show that it returns true for every input.
part of app

// Going back gives exactly the morning that was taught, whatever has been arranged since. `later`
// stands for the app after any such moves, since they all leave the past alone.
pub fn undo_reverses_teaching(morning: App, take later: App) -> Bool {
  claim result

  if morning.term.is_over() { return true }
  var taught = copy morning
  taught.teach()
  if later.past != taught.past { return true }
  later.undo_day()
  later.term == morning.term and later.past == morning.past
}

// After going back to any earlier day over mornings that each had someone seated, teaching and
// putting back each later morning gives exactly the term that was left. It may be at its report.
pub fn putting_back_reverses_undoing(left: App, day: Day) -> Bool {
  claim result

  mornings = left.past + [left.term]
  if day > left.term.day { return true }
  if left.term.is_over() and left.term.has_circles() { return true }  // Game rules this out.
  if mornings[day..].any(morning => not morning.is_over() and not morning.has_circles()) {
    return true
  }

  var app = copy left
  while app.term.day > day {
    invariant app.past + [app.term] == mornings[..app.term.day]
    invariant every later in app.term.day..mornings.size {
      mornings[later].is_over() or app.remembered.get(later + 1) == mornings[later].seats
    }

    app.undo_day()
  }

  while app.term.day < left.term.day {
    invariant day <= app.term.day <= left.term.day
    invariant app.past + [app.term] == mornings[..app.term.day]

    spec next = mornings[app.term.day]
    app.teach()
    prove is_same_morning(next, app.term)
    if not app.term.is_over() {
      spec empty = app.term
      app.put_back()
      proof all_are_put_back(empty, app.term, next)
    }
  }

  app.term == left.term and app.past == left.past
}

// Any unfinished term of a class that was dealt is taken up from its diary exactly as it was left,
// with every earlier morning.
pub fn resuming_gives_back(left: App) -> Bool {
  claim result

  if left.term.pupils_at_start != class.deal(left.class_number) { return true }
  days = left.diary() else return true
  spec played = left.past + [left.term]
  prove played.size == days.size and diary.follows(played, left.term.pupils_at_start, days)
  resumed = App.resume(left.class_number, days) catch _ { return false }
  resumed.term == left.term and resumed.past == left.past
}
