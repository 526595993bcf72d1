import ./classroom { beginners, from_helper, from_teacher, nina, rosa, sample_class }

test "the substitute keeps the player's circles, and fills their free places" {
  var term = Term.new(sample_class())
  term.seat(nina, from_teacher(:counting))
  seat_the_rest(edit term)
  expect term.seats[nina] == from_teacher(:counting)
  expect term.learners(:teacher).size == 4
}

test "the substitute keeps a helper whom the player chose, and a second call changes nothing" {
  var term = Term.new(sample_class())
  term.seat(beginners[6], from_helper(rosa, :letters))
  seat_the_rest(edit term)
  expect term.seats[beginners[6]] == from_helper(rosa, :letters)
  expect term.activity(rosa) == :explaining(:letters)

  planned = copy term
  seat_the_rest(edit term)
  expect term == planned
}

test "the substitute leaves a child alone only if no lesson is open to them" (number: Int) {
  var term = Term.new(class.deal(number))
  seat_the_rest(edit term)
  for pupil in register.filter(pupil => term.activity(pupil) is :idle) {
    for leader in everyone {
      expect Skill.all.all(skill => term.refusal(pupil, Lesson { leader, skill }) is not none)
    }
  }
}

// This samples the game's balance. A greedy plan can't promise it for every class.
test "every child makes progress in the first hundred classes" {
  number = each(1..=100)
  expect score.gains(whole_term(class.deal(number))).all(gain => gain > 0)
}
