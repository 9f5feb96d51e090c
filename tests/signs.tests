// A number stays with a sign word such as "minus".

import conjoin { Language, Options, Vocabulary, all_of, join }
import ./support/choices { each_number }
import ./support/helpers { texts_at, with_and, with_or }
import ./support/languages { german }
import ./support/random_cuts { random_parts }

test "a sign word isn't shared without its number" {
  expect with_and(["minus 5 degrees", "minus 10 degrees"]) == "minus 5 and minus 10 degrees"
  expect with_and(["lows of minus 5 degrees", "lows of minus 10 degrees"])
    == "lows of minus 5 and minus 10 degrees"
}

test "a number isn't shared without its sign word" {
  expect with_or(["Minus two points", "plus two points"]) == "Minus two or plus two points"
  expect with_and(["Minus two points", "plus two points"]) == "Minus two and plus two points"
}

test "a sign word and its number can be shared together" {
  expect with_or(["Oslo hit minus 5", "Riga hit minus 5"]) == "Oslo or Riga hit minus 5"
}

test "a sign word is an ordinary word unless a number directly follows it" {
  expect with_and(["negative reviews", "negative comments"]) == "negative reviews and comments"
  expect with_or(["positive 5-year trend", "positive 9-year trend"])
    == "positive 5- or 9-year trend"
  expect with_or(["positive: 5 cases", "positive: 6 cases"]) == "positive: 5 or 6 cases"
}

test "a language may list its own sign words, and doesn't get English's" {
  vocabulary = Vocabulary { sign_words: [each("минус", "Минус"), "neg.", "±"] }
  options = Options { language: Language { ..german, vocabulary } }
  sign = each("минус", "Минус", "МИНУС", "Neg.", "±")
  expect with_and(["{sign} 5 Grad", "{sign} 9 Grad"], options) == "{sign} 5 und {sign} 9 Grad"
  expect with_and(["plus 5 Grad", "plus 9 Grad"], options) == "plus 5 und 9 Grad"
}

test "a run that starts a sentence keeps each sign word with its number" {
  options = Options { gathers_runs: true, starts_sentence: true }
  list = join(all_of(["minus 5 degrees", "minus 10 degrees", "fog"]), options)
  expect list.text == "Minus 5 and minus 10 degrees, and fog"
  expect texts_at(list, list.runs) == ["Minus 5 and minus 10 degrees"]
}

test "each item keeps its sign and its number, and the words around them are shared" {
  sign = each("minus", "Negative", "PLUS", "positive", "~minus", "at\u{a0}minus", "minus\u{200e}")
  (number, another) = if each(true, false) {
    // An ending isn't shared after a number with a hyphen and one without, whatever their signs.
    drawn = each_number()
    (drawn, if drawn.has('-') { "40-50" } else { "40" })
  } else {
    each(("six.", "ten."), ("six\u{a0}K", "ten\u{a0}K"), ("\u{200e}6", "\u{200e}7"))
  }

  other = each("{sign} {another}", "just {number}")
  (first, second) = each(("{sign} {number}", other), (other, "{sign} {number}"))
  expect with_or(["lows of {first} today", "lows of {second} today"])
    == "lows of {first} or {second} today"
}

test "a number is never parted from its sign word" (seed: u32) {
  signs: List<Text> = ["minus", "Plus", "NEGATIVE", "positive", "at\u{a0}minus", "\u{200e}minus"]
  numbers: List<Text> = ["5", "10", "$2.50", "½", "two", "twenty-one", "2026"]
  for parts in random_parts(seed, signs + numbers + ["lows", "of", "km", "x,"]) {
    for sign in signs {
      for number in numbers {
        pair = "{sign} {number}"
        expect [parts.beginning, parts.own, parts.ending].sum(part => part.count(pair))
          == (parts.beginning + parts.own + parts.ending).count(pair)
      }
    }
  }
}
