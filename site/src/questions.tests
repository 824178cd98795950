test "a reading can be typed in the usual ways" {
  expect parse_answer(:methane, each("0.4", ".4", "0,4", " 0.4 % ", "0.40")) == :methane(0.4)
  expect parse_answer(:repeat, "100") == :repeat(100.0)
  expect parse_answer(:methane, "0") == :methane(0.0)
}

test "a reading that's impossible, or would need rounding, is refused" {
  expect parse_answer(
    :methane,
    each("", ".", "%", "low", "-0.1", "100.1", "1.04", "1.2.3", "1,000"),
  ) is none
}

test "a reading that may be a slip, or parts per million, is refused" {
  expect parse_answer(each(:methane, :repeat), each("1e1", "1E1", "4e-1", "5.000", "5,000")) is none
}

test "a distance is whole meters within the nearby limit" {
  expect parse_answer(:distance, each("50", "50 m")) == :distance(50)
  expect parse_answer(:distance, each("", "51", "-1", "2.5")) is none
}

test "every question can be answered, and only with an answer of its own" (question: Question) {
  expect choices(question).all(answer => answer.question == question)
  takes_a_number = parse_answer(question, "5") is not none
  if question == :leaving {
    expect Offer.all.any(offer => offer.answer.question == question) and not takes_a_number
  } else {
    expect choices(question).is_empty() == takes_a_number
  }
}

test "each reading up to 100% is taken at its value in every spelling, and none above" {
  for tenths in 0..=1100 {
    (whole, tenth) = (tenths / 10, tenths % 10)
    expected = if tenths <= 1000 { Percent.of(Tenths.units(tenths)) } else { none }
    var spellings: List<Text> = [
      "{whole}.{tenth}",
      "{whole},{tenth}",
      "0{whole}.{tenth}",
      "{whole}.{tenth}0",
      "{whole},{tenth}0",
    ]
    if tenth == 0 { spellings.append(["{whole}", "{whole}."]) }
    if whole == 0 { spellings.append([".{tenth}", ",{tenth}"]) }
    for number in spellings {
      for text in ["{number}", "{number}%", " {number} % "] {
        expect parse_answer(:methane, text) == expected.map(percent => Answer.methane(percent))
        expect parse_answer(:repeat, text) == expected.map(percent => Answer.repeat(percent))
      }
    }
  }
}

test "no reading is rounded to a tenth" {
  mark = each(".", ",")
  for hundredths in 0..=10_000 {
    text = "{hundredths / 100}{mark}{(hundredths % 100).zero_pad(2)}"
    expect (parse_answer(:methane, text) is none) == (hundredths % 10 != 0)
  }
}

test "each button gives the answer that it names" {
  offered = Question.all.flat_map(choices).map(answer => (choice_text(answer), answer))
  expect offered == [
    ("Yes, sample it", :access(:sampled)),
    ("No, skip it", :access(:skipped)),
    ("Overgrown", :obstacle(:overgrown)),
    ("Probe damaged", :obstacle(:damaged)),
    ("Gate locked", :obstacle(:locked)),
    ("Unsafe to reach", :obstacle(:unsafe)),
    ("Dry", :water(:dry)),
    ("Flooded", :water(:flooded)),
    ("No building", :building(:nothing)),
    ("A home", :building(:home)),
    ("A school", :building(:school)),
    ("A workplace", :building(:workplace)),
    ("Healthy", :ground(:healthy)),
    ("Dead grass", :ground(:dead_grass)),
    ("Cracked soil", :ground(:cracked)),
  ]

  expect Offer.all.map(offer => (Text(offer.text), offer.answer)) == [
    ("I had to leave", :had_to_leave),
    ("Carry on here", :carried_on),
    ("It's dry", :water(:dry)),
    ("It's flooded", :water(:flooded)),
  ]
}

// They don't know where she's standing, so all that they say has to be about where she's going.
test "directions begin with the probe to go to, and say nothing of the place that she's at" {
  probe = each(0..12)
  said = directions(probe, each(Status.all), each(true, false))
  expect said.cut('.').0.ends_with(" GP{probe + 1}, {place(probe)}")
  expect not said.contains(" this ") and not said.contains(" here")
}
