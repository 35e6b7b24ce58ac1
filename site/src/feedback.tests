expect [0.0, 1.04, 1.06, 3.5, 7.0, 7.1].map(miss => "{grade(miss)}")
  == ["Spot on", "Spot on", "Very close", "Close", "A shade off", "Way off"]

expect comparison(Offset { warmth: -50, light: 20 }) == "paler and greener than"
expect comparison(Offset { warmth: 50, light: -19 }) == "browner than"
expect comparison(Offset { warmth: 0, light: -200 }) == "darker than"
expect comparison(Offset { warmth: 19, light: -19 }) == "almost the same as"

test "an error leans along a gap only if it's large enough and points that way" {
  gap = Offset { warmth: 200, light: 0 }
  expect leaning(Offset { warmth: 50, light: 80 }, gap) == :toward
  expect leaning(Offset { warmth: 50, light: 90 }, gap) == :neither
  expect leaning(Offset { warmth: -50, light: 0 }, gap) == :away
  expect leaning(Offset { warmth: 10, light: 0 }, gap) == :neither
}

test "a gap has to be worth a word for an error to lean along it" {
  error = Offset { warmth: 100, light: 100 }
  expect leaning(error, Offset { warmth: 19, light: 19 }) == :neither
  expect leaning(error, Offset { warmth: 20, light: 0 }) == :toward
  expect leaning(error, Offset { warmth: 0, light: -20 }) == :away
}
