import ./classroom { beginners, from_helper, inti, rosa, sample_class, tupaq }

expect total([5, 9, 2, 9, 9, 9, 4, 9, 9, 9, 9, 6]) == 11
expect total([9, 9, 9, 9, 9, 9, 9, 9, 9, -1, -1, 0]) == -2
expect three_who_gained_least([3, 3, 3, 3, 3, 3, 3, 3, 3, 3, 3, 1]) == [11, 0, 1]
expect under_floor([4, 5, 9, 4, 9, -1, 9, 9, 9, 9, 9, 3], 5) == [5, 11, 0, 3]

test "an even class beats a stronger one that left a child out" {
  expect total([6; 12]) > total([8, 8, 8, 8, 8, 8, 8, 8, 8, 8, 8, 0])
}

test "learning and explaining each gain a point, and forgetting loses one" {
  var term = Term.new(sample_class())
  expect gains(term) == [0; 12]
  term.teach()
  term.seat(beginners[0], from_helper(rosa, :letters))
  term.teach()
  term.teach()
  expect [beginners[0], rosa, tupaq, inti].map(pupil => gains(term)[pupil]) == [1, 1, 0, -1]
}

test "the floor is +1 if the lowest gain is 0, or less" {
  var term = Term.new(sample_class())
  expect gains(term).min() == 0 and floor_set_by(term) == 1
  for _ in 0..3 { term.teach() }
  expect gains(term).min() == -1 and floor_set_by(term) == 1
}
