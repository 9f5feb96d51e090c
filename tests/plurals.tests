// Which shared noun is made plural, if any.

import conjoin { Options, all_of, english, join, one_of_items, phrase }
import ./support/helpers { with_and, with_or }

const nouns = Options {
  plurals: Map.of_pairs([
    ("team", "teams"),
    ("chapter", "chapters"),
    ("order", "orders"),
    ("theory", "theories"),
    ("Lake", "Lakes"),
  ]),
}

test "a shared noun becomes plural under \"and\", but not under \"or\"" {
  teams: List<Text> = ["the red team", "the blue team", "the green team"]
  expect with_and(teams, nouns) == "the red, blue and green teams"
  expect with_or(teams, nouns) == "the red, blue or green team"
}

test "no plural is guessed" {
  expect with_and(["the red car", "the blue car"], nouns) == "the red and blue car"
}

test "a blank plural doesn't drop its noun" {
  blank = each("", " ")
  options = Options { plurals: Map.of_pairs([("rice", blank), ("act", blank)]) }
  expect with_and(["red rice", "wild rice"], options) == "red and wild rice"
  expect with_and(["act 1", "act 2"], options) == "act 1 and 2"
}

test "an invisible plural doesn't drop its noun" {
  options = Options { plurals: Map.of_pairs([("team", "\u{2068}\u{2069}")]) }
  expect with_and(["the red team", "the blue team"], options) == "the red and blue team"
}

test "the noun that's made plural is the one that the items describe" {
  expect with_and(["the red team in the chapter", "the blue team in the chapter"], nouns)
    == "the red and blue teams in the chapter"
  expect with_and(["the red team captain", "the blue team captain"], nouns)
    == "the red and blue team captain"
  expect with_and(["first-order theory", "second-order theory"], nouns)
    == "first- and second-order theories"
  expect with_and(["first-order", "second-order"], nouns) == "first- and second-order"
}

test "a noun that's the same thing for every item stays singular" {
  owner = each("the", "our", "Ann's", "Ann’s")
  expect with_and(["join {owner} team", "lead {owner} team"], nouns) == "join and lead {owner} team"
}

test "a noun stays singular just after each item's preposition, or just before a possessive" {
  options = Options { plurals: Map.of_pairs([("work", "works"), ("team", "teams")]) }
  expect with_and(["to work", "from work"], options) == "to and from work"
  expect with_and(["the old team captain's hat", "the new team captain's hat"], options)
    == "the old and new team captain's hat"
}

test "the end of a hyphenated word isn't taken for a preposition" {
  expect with_and(["the check-in team", "the sign-in team"], nouns)
    == "the check- and sign-in teams"
}

test "a noun stays singular after a word that means one" {
  expect with_and(["a red team", "an orange team"], nouns) == "a red and an orange team"
  expect with_and(["1 red team", "1 blue team"], nouns) == "1 red and 1 blue team"
}

test "a noun before numbers or names becomes plural" {
  expect with_and(["chapter 1 of Emma", "chapter 2 of Emma"], nouns) == "chapters 1 and 2 of Emma"
  expect with_and(["Lake Erie", "Lake Huron"], nouns) == "Lakes Erie and Huron"
  expect with_and(["chapter 1 notes", "chapter 2 notes"], nouns) == "chapter 1 and 2 notes"
  expect with_and(["chapter 1 notes", "chapter 2 drafts"], nouns) == "chapter 1 notes and 2 drafts"
  expect with_and(["team A-side", "team B-side"], nouns) == "team A- and B-side"
  expect with_and(["the team captain", "the team coach"], nouns) == "the team captain and coach"
}

test "a noun that isn't shared stays as it is" {
  expect with_and(["the red team"], nouns) == "the red team"
  expect with_and(["judges", "red team"], nouns) == "judges and red team"
}

test "spans follow a plural inside a nested group" {
  list = join(one_of_items([phrase("nothing"), all_of(["chapter 1", "chapter 2"])]), nouns)
  expect list.text == "nothing or both chapters 1 and 2"
  expect list.text_at(list.phrases[1].span) == "1"
  expect list.phrases[1].beginning is some(shared)
    and list.text_at(shared.span) == "chapters "
    and shared.singular == "chapter "
  expect list.restore() == ["nothing", "chapter 1", "chapter 2"]
}

// Every word is given a plural, so this returns whichever ones the package takes for the noun.
fn words_made_plural(phrases: [Text]) -> List<Text> {
  words = phrases[0].split(' ').map(word => Text(word))
  options = Options { plurals: Map.of(words, word => (word, "{word}+")) }
  text = join(all_of(phrases), options).text
  words.filter(word => text.split(' ').has("{word}+"))
}

test "only a noun that the items describe is made plural" {
  prepositions = english.vocabulary.prepositions
  preposition = prepositions[each(0..prepositions.size)]
  noun = "{each("", "high ")}school{each("", " in town")}"
  expect words_made_plural(["old {noun}", "new {noun}"]) == ["school"]
  expect words_made_plural(["his {noun}", "her {noun}"]) == ["school"]
  expect words_made_plural(["walk-{preposition} {noun}", "drive-{preposition} {noun}"])
    == ["school"]
  expect words_made_plural(["walk to {noun}", "drive {preposition} {noun}"]).is_empty()
}

test "no word before a possessive is made plural" {
  owned = "{each("", "team ", "chess team ")}captain{each("'", "’")}s hat"
  (first, second) = each(("old", "new"), ("round 1", "round 2"), ("first-year", "second-year"))
  expect words_made_plural(["{first} {owned}", "{second} {owned}"])
    .all(word => word.starts_with("captain"))
}
