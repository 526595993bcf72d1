import ./classroom {
  beginners, from_helper, from_teacher, inti, nina, rosa, sample_class, tupaq, wara,
}
import ./diary { circles }

test "a lesson needs a shared language, a leader who knows it, and its prerequisites" {
  var term = Term.new(sample_class())
  expect term.seat(wara, from_teacher(:letters)) fails :no_shared_language
  expect term.seat(nina, from_helper(rosa, :letters)) fails :no_shared_language
  expect term.seat(wara, from_helper(nina, :letters)) fails :helper_lacks_skill
  expect term.seat(nina, from_teacher(:reading)) fails :not_ready
  expect term.seat(rosa, from_helper(rosa, :letters)) fails :own_helper
  expect term.seat(tupaq, from_teacher(:letters)) fails :already_permanent
  expect term == Term.new(sample_class())
}

test "a child at the market neither learns nor explains" {
  var term = Term.new(sample_class())
  while term.day < 3 { term.teach() }
  expect term.seat(inti, from_teacher(:reading)) fails :learner_away
  expect term.seat(beginners[0], from_helper(inti, :letters)) fails :helper_away
}

test "a circle has one topic, which its only learner can change" {
  var term = Term.new(sample_class())
  term.seat(nina, from_teacher(:letters))
  expect term.seat(rosa, from_teacher(:counting)) fails :other_topic
  term.seat(nina, from_teacher(:counting))
  term.seat(rosa, from_teacher(:counting))
  expect term.topic(:teacher) == :counting and term.learners(:teacher) == [rosa, nina]
}

test "the teacher takes four, a helper of nine takes two, and one of eight takes one" {
  (lesson, room) = each(
    (from_teacher(:letters), 4),
    (from_helper(rosa, :letters), 2),
    (from_helper(tupaq, :letters), 1),
  )
  var term = Term.new(sample_class())
  for learner in beginners[..room] { term.seat(learner, lesson) }
  expect term.seat(beginners[room], lesson) fails :circle_full
  expect term.refusal(beginners[0], lesson) is none
}

test "a seated child can move to an open circle, which frees their old place" {
  var term = Term.new(sample_class())
  term.seat(beginners[0], from_helper(rosa, :letters))
  term.seat(beginners[1], from_helper(tupaq, :letters))
  term.seat(beginners[1], from_helper(rosa, :letters))
  term.seat(beginners[2], from_helper(tupaq, :letters))
  expect term.learners(:helper(rosa)) == beginners[..2]
  expect term.learners(:helper(tupaq)) == [beginners[2]]
}

test "nobody helps and learns on the same day" {
  var term = Term.new(sample_class())
  term.seat(beginners[0], from_helper(rosa, :letters))
  term.seat(tupaq, from_teacher(:reading))
  expect term.seat(rosa, from_teacher(:reading)) fails :learner_is_helping
  expect term.seat(beginners[1], from_helper(tupaq, :letters)) fails :helper_is_learning
}

test "a circle goes on without a learner, and breaks up without its helper" {
  var term = Term.new(sample_class())
  term.seat(nina, from_teacher(:letters))
  for learner in beginners[..2] { term.seat(learner, from_helper(rosa, :letters)) }
  term.unseat(beginners[0])
  expect term.learners(:helper(rosa)) == [beginners[1]]
  term.unseat(rosa)
  expect term.topic(:helper(rosa)) is none and term.learners(:teacher) == [nina]
}

test "what one child is taught today reaches another language tomorrow" {
  var term = Term.new(sample_class())
  term.seat(nina, from_teacher(:counting))
  expect term.seat(wara, from_helper(nina, :counting)) fails :helper_lacks_skill
  term.teach()
  term.seat(wara, from_helper(nina, :counting))
  term.teach()
  expect term.pupils[wara].knowledge.mastery(:counting) == :fading(3)

  while not term.is_over() { term.teach() }
  expect term.day == 13
  expect term.pupils[nina].knowledge.mastery(:counting) == :permanent
  expect term.pupils[wara].knowledge.mastery(:counting) == :unknown
}

test "skills fade at the market, and the child is back the next day" {
  var term = Term.new(sample_class())
  term.teach()
  term.seat(inti, from_teacher(:letters))
  term.teach()
  expect term.is_away(inti)
  term.teach()
  expect term.pupils[inti].knowledge.mastery(:letters) == :fading(2)
  expect term.refusal(inti, from_teacher(:reading)) is none
}

test "in any class, the teacher can reach every child through at most one classmate" (number: Int) {
  term = Term.new(class.deal(number))
  direct = register.filter(pupil => term.shared_language(pupil, :teacher) is not none)
  expect direct.size == 9
  for pupil in register {
    expect direct.count(helper => term.shared_language(pupil, :helper(helper)) is not none) >= 2
  }
}

test "circles are put back around a child who already has a seat" {
  var term = Term.new(sample_class())
  (moved, other) = (beginners[0], beginners[1])
  term.seat(moved, from_helper(tupaq, :letters))
  term.put_back(circles([(moved, from_teacher(:letters)), (other, from_teacher(:letters))]))
  expect term.seats
    == circles([(moved, from_helper(tupaq, :letters)), (other, from_teacher(:letters))])
}

test "a seat that the child's or the helper's knowledge no longer allows isn't put back" {
  refused = each(
    (wara, from_helper(nina, :letters)),     // Nina doesn't know it.
    (beginners[1], from_teacher(:reading)),  // This child has no Letters.
    (tupaq, from_teacher(:letters)),         // He's already sure of it.
  )
  allowed = (beginners[0], from_helper(rosa, :letters))
  var term = Term.new(sample_class())
  term.put_back(circles([refused, allowed]))
  expect term.seats == circles([allowed])
}

test "a seat that today's circles are in the way of isn't put back" {
  (today, refused) = each(
    ((nina, from_teacher(:counting)), (beginners[1], from_teacher(:letters))),
    ((inti, from_teacher(:reading)), (beginners[1], from_helper(inti, :letters))),
    ((beginners[1], from_helper(inti, :letters)), (inti, from_teacher(:reading))),
  )
  allowed = (beginners[0], from_helper(rosa, :letters))
  var term = Term.new(sample_class())
  term.seat(today.0, today.1)
  term.put_back(circles([refused, allowed]))
  expect term.seats == circles([today, allowed])
}

test "the places that are left in a circle go in register order" {
  var term = Term.new(sample_class())
  term.seat(beginners[6], from_teacher(:letters))
  term.put_back(circles(beginners[..4].map(learner => (learner, from_teacher(:letters)))))
  expect term.learners(:teacher) == [beginners[0], beginners[1], beginners[2], beginners[6]]
}
