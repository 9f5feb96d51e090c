import conjoin { Language, Options, Vocabulary, all_of, join }
import ./support/helpers { texts_at, with_and, with_or }
import ./support/languages { german }

test "a sign word isn't shared without its number" {
  expect with_and(["minus 5 degrees", "minus 10 degrees"]) == "minus 5 and minus 10 degrees"
  expect with_and(["lows of minus 5 degrees", "lows of minus 10 degrees"])
    == "lows of minus 5 and minus 10 degrees"
}

test "nor is a number without its sign word" {
  expect with_or(["Minus two points", "plus two points"]) == "Minus two or plus two points"
  expect with_and(["Minus two points", "plus two points"]) == "Minus two and plus two points"
}

test "the two can be shared together" {
  expect with_or(["Oslo hit minus 5", "Riga hit minus 5"]) == "Oslo or Riga hit minus 5"
}

test "a sign word is an ordinary word unless a number directly follows it" {
  expect with_and(["negative reviews", "negative comments"]) == "negative reviews and comments"
  expect with_or(["positive 5-year trend", "positive 9-year trend"])
    == "positive 5- or 9-year trend"
  expect with_or(["positive: 5 cases", "positive: 6 cases"]) == "positive: 5 or 6 cases"
}

test "a language may list its own sign words, and doesn't get English's" {
  vocabulary = Vocabulary { sign_words: [each("минус", "Минус"), "neg.", "±"] }
  options = Options { language: Language { ..german, vocabulary } }
  sign = each("минус", "Минус", "МИНУС", "Neg.", "±")
  expect with_and(["{sign} 5 Grad", "{sign} 9 Grad"], options) == "{sign} 5 und {sign} 9 Grad"
  expect with_and(["plus 5 Grad", "plus 9 Grad"], options) == "plus 5 und 9 Grad"
}

test "a run that starts a sentence keeps each sign word with its number" {
  options = Options { gathers_runs: true, starts_sentence: true }
  list = join(all_of(["minus 5 degrees", "minus 10 degrees", "fog"]), options)
  expect list.text == "Minus 5 and minus 10 degrees, and fog"
  expect texts_at(list, list.runs) == ["Minus 5 and minus 10 degrees"]
}
