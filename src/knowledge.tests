fn after_days(activities: [Activity]) -> Knowledge {
  var knowledge = Knowledge.new()
  for activity in activities { knowledge = knowledge.after(activity) }
  knowledge
}

test "a beginner is ready only for Letters and Counting" {
  expect Skill.all.filter(skill => Knowledge.new().is_ready_for(skill)) == [:letters, :counting]
}

test "Maps needs both Reading and Sums" {
  reader = after_days([:learning(:letters), :learning(:reading), :learning(:counting)])
  expect not reader.is_ready_for(:maps)
  expect reader.after(:learning(:sums)).is_ready_for(:maps)
}

test "a skill is forgotten after three days without use" {
  expect after_days([:learning(:letters), :idle, :idle]).mastery(:letters) == :fading(1)
  expect after_days([:learning(:letters), :idle, :idle, :idle]) == Knowledge.new()
}

test "a lesson refreshes its prerequisites, and nothing else" {
  knowledge = after_days([:learning(:letters), :learning(:counting), :learning(:reading)])
  expect knowledge.mastery(:letters) == :fading(3)
  expect knowledge.mastery(:counting) == :fading(2)
}

test "explaining makes a skill and its prerequisites permanent, but not what builds on it" {
  writer = after_days([:learning(:letters), :learning(:reading), :learning(:writing)])
  knowledge = writer.after(:explaining(:reading)).after(:idle).after(:idle)
  expect knowledge.mastery(:letters) == :permanent
  expect knowledge.mastery(:reading) == :permanent
  expect knowledge.mastery(:writing) == :unknown
}
