test "a reading can be typed in the usual ways" {
  expect parse_answer(:methane, each("0.4", ".4", "0,4", " 0.4 % ", "0.40")) == :methane(0.4)
  expect parse_answer(:repeat, "100") == :repeat(100.0)
  expect parse_answer(:methane, "0") == :methane(0.0)
}

test "a reading that's impossible, or would need rounding, is refused" {
  expect parse_answer(
    :methane,
    each("", ".", "%", "low", "-0.1", "100.1", "1.04", "1.2.3", "1,000"),
  ) is none
}

test "a distance is whole meters within the nearby limit" {
  expect parse_answer(:distance, each("50", "50 m")) == :distance(50)
  expect parse_answer(:distance, each("", "51", "-1", "2.5")) is none
}

test "every question can be answered, and only with an answer of its own" (question: Question) {
  expect choices(question).all(answer => answer.question == question)
  expect choices(question).is_empty() == (parse_answer(question, "5") is not none)
}
