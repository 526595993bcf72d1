import ./classroom { beginners, from_helper, from_teacher, nina, rosa, sample_class, wara }
import ./term { Lesson }

pub fn circles(lessons: [(class.PupilId, Lesson)]) -> Seats {
  var seats: Seats = [none; class.class_size]
  for (learner, lesson) in lessons { seats[learner] = lesson }
  seats
}

test "each morning follows from the circles of the one before" {
  first = circles([(nina, from_teacher(:counting))])
  second = circles([(wara, from_helper(nina, :counting))])
  mornings = replay(sample_class(), [first, second])
  expect mornings.map(morning => (morning.day, morning.seats)) == [(1, first), (2, second)]
  expect mornings[1].pupils[nina].knowledge.has(:counting)
  expect replay(sample_class(), [circles([]), second]) fails :helper_lacks_skill
}

test "circles that break a rule together are refused, though each seat alone is allowed" {
  two_topics = circles([(rosa, from_teacher(:counting)), (nina, from_teacher(:letters))])
  expect replay(sample_class(), [two_topics]) fails :other_topic

  crowd = circles(beginners[..5].map(learner => (learner, from_teacher(:letters))))
  expect replay(sample_class(), [crowd]) fails :circle_full

  both = circles([(rosa, from_teacher(:reading)), (beginners[0], from_helper(rosa, :letters))])
  expect replay(sample_class(), [both]) fails :helper_is_learning
}
