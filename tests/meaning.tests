// A list can restore to its phrases and still tell a reader something else. These tests try each
// way that it could, over all the spellings and places that a word of that kind can have.

import conjoin { Language, Options, all_of, english, join }
import unicode
import ./support/choices { each_number }
import ./support/helpers { own_parts_with_and, with_or }
import ./support/languages { czech, german, japanese }

test "a count is never left to cover another item" {
  count = if each(true, false) { each_number() } else { "either" }
  lead_in = each("", "with ")
  expect own_parts_with_and(["{lead_in}{count} red cars", "{lead_in}{count} blue cars"])
    == ["{count} red", "{count} blue"]
  expect own_parts_with_and(["{lead_in}{count} red cars", "{lead_in}blue cars"])
    == ["{count} red cars", "blue cars"]
}

test "a number anywhere in an ending is said for each item under \"and\", and once under \"or\"" {
  before = each(" ", " won ", "-led team won about ")
  ending = "{before}{each_number()}{each("", " games", " 2026", " games in 2026")}"
  phrases: List<Text> = ["the red{ending}", "the blue{ending}"]
  expect own_parts_with_and(phrases) == phrases
  expect with_or(phrases).count(ending) == 1
}

test "only four plain digits that come last are taken for a year" {
  number =
    each("2026", "0000", "999", "20260", "$2026", "$202", "2026.", "20.6", "-2026", "٢٠٢٦", "٢٦")
  after = each("", " ", " times", " 2027")
  phrases: List<Text> = ["Ann won {number}{after}", "Bob won {number}{after}"]
  is_year = number is "2026" | "0000" and after.is_blank()
  expect own_parts_with_and(phrases) == if is_year { ["Ann", "Bob"] } else { phrases }
}

test "each item keeps the whole of its number" {
  gap = each(" ", "-")
  (first, second) = each(("10", "20"), ("$1", "$2"), ("1 200", "3 200"), ("twenty", "thirty"))
  (rest, unit) = if each(true, false) {
    (each("000", "500.25", "1/2", "½"), each("", " km", "-km race"))
  } else {
    (each("one", "five"), each("", " km"))
  }

  lead_in = each("", "about ")
  numbers: List<Text> = ["{first}{gap}{rest}", each("{second}{gap}{rest}", "{first}{gap}ninth")]
  parts = own_parts_with_and(numbers.map(number => "{lead_in}{number}{unit}"))
  expect parts[0].contains(numbers[0]) and parts[1].contains(numbers[1])
}

test "each item keeps its sign and its number, and the words around them are shared" {
  sign = each("minus", "Negative", "PLUS", "positive", "~minus", "at\u{a0}minus", "minus\u{200e}")
  (number, another) = if each(true, false) {
    // An ending isn't shared after a number with a hyphen and one without, whatever their signs.
    drawn = each_number()
    (drawn, if drawn.has('-') { "40-50" } else { "40" })
  } else {
    each(("six.", "ten."), ("six\u{a0}K", "ten\u{a0}K"), ("\u{200e}6", "\u{200e}7"))
  }

  other = each("{sign} {another}", "just {number}")
  (first, second) = each(("{sign} {number}", other), (other, "{sign} {number}"))
  expect with_or(["lows of {first} today", "lows of {second} today"])
    == "lows of {first} or {second} today"
}

// A reader carries a negation on to the next item, unless that starts afresh or has its own.
test "an item that follows a negation isn't negated by it" {
  negation = each(
    "not",
    "NOT",
    "never",
    "no",
    "without",
    "nowhere",
    "needn't",
    "shan’t",
    "mightn't",
    "ain't",
  )
  (lead_in, ending) = (each("", "it is ", "for "), each("", " today"))
  negated = "{lead_in}{each("", "still ")}{negation} red{each("", " or pink")}{ending}"
  plain = "{lead_in}blue{each("", " but {negation} green")}{ending}"
  other = "{lead_in}white{ending}"
  expect own_parts_with_and([negated, plain])[1] == plain
  expect own_parts_with_and([other, negated, plain])[2] == plain
  expect own_parts_with_and([negated, plain, negated])[1] == plain
  expect own_parts_with_and([negated, negated.replace("red", "blue")])[1].contains(negation)
}

// Tries each rule on negations. The words that hold the negation may have more in them.
fn expect_read_as_negation(words: Str) {
  expect own_parts_with_and(["is {words} red", "is {words} blue"])
    == ["{words} red", "{words} blue"]
  expect own_parts_with_and(["is {words} red", "is blue"])[1] == "is blue"
  expect own_parts_with_and(["with {words} tea, sadly", "with milk"])[1] == "with milk"
}

test "no punctuation, sign or invisible character hides a negation" {
  for code in 0..0x11_0000 {
    c = Char.of(u32(code)) else continue
    kind = unicode.category(c).label
    if kind[0] is 'P' | 'S' or kind == "Cc" or unicode.is_default_ignorable(c) {
      expect own_parts_with_and(["{c}not{c} red", "{c}not{c} blue"])[1].contains("not")
    }
  }
}

test "every rule sees a negation through any mix of those" {
  before = each("", "(", "*", "-", "--", "'", "¿“", "❌\u{fe0f}", "\u{2068}_")
  after = each("", ")", "*", "-", "’", "...", "!”", "_\u{2069}")
  negation = before + each("not", "NEVER", "isn’t") + after
  expect_read_as_negation(negation)
  expect own_parts_with_and(["very late", "{negation} late"])[0] == "very late"
  expect own_parts_with_and(["{before}non-stop{after} bus", "{before}non-stop{after} train"])[1]
    .contains("non")
}

test "and beside any kind of space" {
  for code in 0..0x11_0000 {
    space = Char.of(u32(code)) else continue
    if not space.is_space() or space == ' ' { continue }
    expect_read_as_negation("still{space}not")
    expect_read_as_negation("not{space}yet")
    expect_read_as_negation("so-so{space}*not*{space}so-so")
    expect own_parts_with_and(["very late", "still{space}not late"])[0] == "very late"
    expect own_parts_with_and(["is not red", "is blue{space}not green"])[1].starts_with("is")
  }
}

test "an item never loses the negation that follows its own words" {
  negations = english.vocabulary.negations
  listed = negations[each(0..negations.size)]
  negation = each(listed, listed.upper_ascii().replace("'", "’"), "*{listed}*", "\u{2068}{listed}.")
  ending = " {negation}{each("", " run", "\u{a0}re-run", "\u{a0}Ann's")}"
  phrases: List<Text> = ["we did{ending}", "we will{ending}"]
  expect own_parts_with_and(phrases) == if listed.has('\'') { ["did", "will"] } else { phrases }
}

// Puts a linking word at every place in one or both of two phrases that differ in one word. Each
// item has to reach from that word to those beside any linking word, and no further.
fn expect_kept_with_neighbors(link: Str, language: Language, before: Str = " ", after: Str = " ") {
  var rows = List<List<Text>>(), first = 3, last = 3
  for own_word in ["x", "y"] {
    var row: List<Text> = ["b ", "c ", "d ", "{own_word} ", "e ", "f ", "g "]
    if each(true, false) {
      place = each(0..=7)
      if place == 0 {
        row[0] = "{link}{after}{row[0]}"
      } else {
        row[place - 1] = "{row[place - 1].trim()}{before}{link}{after}"
      }

      first = min(first, max(place - 1, 0))
      last = max(last, min(place, 6))
    }

    rows.push(row)
  }

  expect own_parts_with_and(rows.map(row => Text(row.join("").trim())), language)
    == rows.map(row => Text(row[first..last + 1].join("").trim()))
}

test "a sign that links words stays with them, in every language" {
  expect_kept_with_neighbors(each("&", "+", "/", "-", "–", "—"), each(english, german, japanese))
}

test "so does a language's own linking word, with any capitals" {
  (language, word) = each(
    (english, "and"),
    (english, "or"),
    (english, "and/or"),
    (english, "nor"),
    (english, "but"),
    (german, "oder"),
    (czech, "nebo"),
    (czech, "tak"),
  )
  link = each(
    word.upper_ascii(),
    word[..1].upper_ascii() + word[1..],
    word[..1] + word[1..].upper_ascii(),
  )
  expect_kept_with_neighbors(link, language)
}

test "no kind of space or invisible character hides a linking word" {
  mark = each("", "\u{200e}", "\u{2060}")
  (before, after) = each((" ", " "), ("\u{a0}", " "), (" ", "\u{a0}"), ("\u{2009}", "\t"))
  expect_kept_with_neighbors("{mark}{each("–", "nor")}{mark}", english, before, after)
}

// Every word is given a plural, so this returns whichever ones the package takes for the noun.
fn words_made_plural(phrases: [Text]) -> List<Text> {
  words = phrases[0].split(' ').map(word => Text(word))
  options = Options { plurals: Map.of(words, word => (word, "{word}+")) }
  text = join(all_of(phrases), options).text
  words.filter(word => text.split(' ').has("{word}+"))
}

test "only a noun that the items describe is made plural" {
  prepositions = english.vocabulary.prepositions
  preposition = prepositions[each(0..prepositions.size)]
  noun = "{each("", "high ")}school{each("", " in town")}"
  expect words_made_plural(["old {noun}", "new {noun}"]) == ["school"]
  expect words_made_plural(["his {noun}", "her {noun}"]) == ["school"]
  expect words_made_plural(["walk-{preposition} {noun}", "drive-{preposition} {noun}"])
    == ["school"]
  expect words_made_plural(["walk to {noun}", "drive {preposition} {noun}"]).is_empty()
}

test "no word before a possessive is made plural" {
  owned = "{each("", "team ", "chess team ")}captain{each("'", "’")}s hat"
  (first, second) = each(("old", "new"), ("round 1", "round 2"), ("first-year", "second-year"))
  expect words_made_plural(["{first} {owned}", "{second} {owned}"])
    .all(word => word.starts_with("captain"))
}

test "no invisible character counts as a word, or hides one" {
  for code in 0..0x11_0000 {
    c = Char.of(u32(code)) else continue
    if "{c}".is_blank() { continue }
    if unicode.is_default_ignorable(c) or unicode.category(c) == :control {
      expect own_parts_with_and(["by bus", "by {c}{c}"])[1] == "by {c}{c}"
      expect own_parts_with_and(["red bus", "{c}{c} bus"])[1] == "{c}{c} bus"
      expect own_parts_with_and(["by {c}bus{c} now", "by {c}car{c} now"])[1] == "{c}car{c}"
    }
  }
}
