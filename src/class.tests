test "a number always gives the same class" (number: Int) { expect deal(number) == deal(number) }

test "another number changes the names, languages, skills and absences" {
  (first, second) = (deal(1), deal(2))
  expect first.map(pupil => pupil.name) != second.map(pupil => pupil.name)
  expect first.map(pupil => pupil.languages) != second.map(pupil => pupil.languages)
  expect first.map(pupil => pupil.knowledge) != second.map(pupil => pupil.knowledge)
  expect first.map(pupil => pupil.market_day) != second.map(pupil => pupil.market_day)
}

test "no two children have the same name" (number: Int) {
  expect Set.of(deal(number).map(pupil => pupil.name)).size == 12
}

test "each market takes four children" (number: Int) {
  for day in [3, 7, 11] {
    expect deal(number).count(pupil => pupil.market_day == day) == 4
  }
}

test "older children begin with more skills" (number: Int) {
  counts = deal(number).map(pupil => Skill.all.count(skill => pupil.knowledge.has(skill)))
  expect counts == [3, 3, 3, 2, 2, 2, 2, 1, 1, 1, 0, 0]
}

test "a child begins with one fresh skill at most, and any others are permanent" (number: Int) {
  for child in deal(number) {
    masteries = Skill.all.map(skill => child.knowledge.mastery(skill))
    known = masteries.count(mastery => mastery is not :unknown)
    expect masteries.count(mastery => mastery is :fading(3)) == min(known, 1)
    expect masteries.count(mastery => mastery is :permanent) == max(known - 1, 0)
  }
}
