fn asked(entry: Entry, is_reached: Bool = false) -> List<Question> {
  Question.all.filter(question => entry.asks(question, is_reached))
}

test "a reading at the trigger is routine, and one just above it grows the form" {
  expect asked(Entry { access: :sampled, methane: 1.0 }) == [:access, :methane, :ground]
  expect asked(Entry { access: :sampled, methane: 1.1 })
    == [:access, :methane, :repeat, :water, :building, :ground, :leaving]
}

test "the distance is asked only when there is a building" {
  expect asked(Entry { access: :sampled, methane: 3.0, building: :home }).has(:distance)
  expect not asked(Entry { access: :sampled, methane: 3.0, building: :nothing }).has(:distance)
}

test "a low probe is asked about water once the search reaches it" {
  entry = Entry { access: :sampled, methane: 0.2 }
  expect asked(entry, is_reached: true) == [:access, :methane, :water, :ground]
}

test "neither water nor a low repeat cancels a high reading" {
  expect Entry { access: :sampled, methane: 3.0, repeat: 0.1, water: :dry }.status() == :high
  expect Entry { access: :sampled, methane: 3.0, water: :flooded }.status() == :high
}

test "a corrected reading drops its follow-ups, but not the news of a flood" {
  entry = Entry { access: :sampled, methane: 0.3, repeat: 3.1, water: :dry, building: :home }
  expect entry.applicable(false) == Entry { access: :sampled, methane: 0.3 }
  expect Entry { ..entry, water: :flooded }.applicable(false).status() == :flooded
}
