// A list can restore to its phrases and still tell a reader something else. These tests try each
// way that it could, over all the spellings and places that a word of that kind can have.

import conjoin { Language, Options, all_of, english, join }
import unicode
import ./support/helpers { own_parts_with_and }
import ./support/languages { czech, german, japanese }

// Puts a linking word at every place in one or both of two phrases that differ in one word. Each
// item has to reach from that word to those beside any linking word, and no further.
fn expect_kept_with_neighbors(link: Str, language: Language, before: Str = " ", after: Str = " ") {
  var rows = List<List<Text>>(), first = 3, last = 3
  for own_word in ["x", "y"] {
    var row: List<Text> = ["b ", "c ", "d ", "{own_word} ", "e ", "f ", "g "]
    if each(true, false) {
      place = each(0..=7)
      if place == 0 {
        row[0] = "{link}{after}{row[0]}"
      } else {
        row[place - 1] = "{row[place - 1].trim()}{before}{link}{after}"
      }

      first = min(first, max(place - 1, 0))
      last = max(last, min(place, 6))
    }

    rows.push(row)
  }

  expect own_parts_with_and(rows.map(row => Text(row.join("").trim())), language)
    == rows.map(row => Text(row[first..last + 1].join("").trim()))
}

test "a sign that links words stays with them, in every language" {
  expect_kept_with_neighbors(each("&", "+", "/", "-", "–", "—"), each(english, german, japanese))
}

test "so does a language's own linking word, with any capitals" {
  (language, word) = each(
    (english, "and"),
    (english, "or"),
    (english, "and/or"),
    (english, "nor"),
    (english, "but"),
    (german, "oder"),
    (czech, "nebo"),
    (czech, "tak"),
  )
  link = each(
    word.upper_ascii(),
    word[..1].upper_ascii() + word[1..],
    word[..1] + word[1..].upper_ascii(),
  )
  expect_kept_with_neighbors(link, language)
}

test "no kind of space or invisible character hides a linking word" {
  mark = each("", "\u{200e}", "\u{2060}")
  (before, after) = each((" ", " "), ("\u{a0}", " "), (" ", "\u{a0}"), ("\u{2009}", "\t"))
  expect_kept_with_neighbors("{mark}{each("–", "nor")}{mark}", english, before, after)
}

// Every word is given a plural, so this returns whichever ones the package takes for the noun.
fn words_made_plural(phrases: [Text]) -> List<Text> {
  words = phrases[0].split(' ').map(word => Text(word))
  options = Options { plurals: Map.of(words, word => (word, "{word}+")) }
  text = join(all_of(phrases), options).text
  words.filter(word => text.split(' ').has("{word}+"))
}

test "only a noun that the items describe is made plural" {
  prepositions = english.vocabulary.prepositions
  preposition = prepositions[each(0..prepositions.size)]
  noun = "{each("", "high ")}school{each("", " in town")}"
  expect words_made_plural(["old {noun}", "new {noun}"]) == ["school"]
  expect words_made_plural(["his {noun}", "her {noun}"]) == ["school"]
  expect words_made_plural(["walk-{preposition} {noun}", "drive-{preposition} {noun}"])
    == ["school"]
  expect words_made_plural(["walk to {noun}", "drive {preposition} {noun}"]).is_empty()
}

test "no word before a possessive is made plural" {
  owned = "{each("", "team ", "chess team ")}captain{each("'", "’")}s hat"
  (first, second) = each(("old", "new"), ("round 1", "round 2"), ("first-year", "second-year"))
  expect words_made_plural(["{first} {owned}", "{second} {owned}"])
    .all(word => word.starts_with("captain"))
}

test "no invisible character counts as a word, or hides one" {
  for code in 0..0x11_0000 {
    c = Char.of(u32(code)) else continue
    if "{c}".is_blank() { continue }
    if unicode.is_default_ignorable(c) or unicode.category(c) == :control {
      expect own_parts_with_and(["by bus", "by {c}{c}"])[1] == "by {c}{c}"
      expect own_parts_with_and(["red bus", "{c}{c} bus"])[1] == "{c}{c} bus"
      expect own_parts_with_and(["by {c}bus{c} now", "by {c}car{c} now"])[1] == "{c}car{c}"
    }
  }
}
