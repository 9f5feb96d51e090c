// A language's own patterns, marks and vocabulary.

import conjoin {
  Language, Options, Pattern, Patterns, Vocabulary, all_of, all_of_items, english, join, one_of,
  one_of_items, phrase,
}
import ./support/helpers { with_and, with_or }
import ./support/languages { czech, german, japanese, wordy }

test "a nested pattern may change the conjunction" {
  meal = one_of_items([all_of(["Brot", "Suppe"]), phrase("Salat")])
  expect join(meal, Options { language: german }).text == "sowohl Brot als auch Suppe, oder Salat"
}

test "a nested pair's pattern isn't used for three items" {
  meal = one_of_items([phrase("Salat"), all_of(["Brot", "Suppe", "Obst"])])
  expect join(meal, Options { language: german }).text == "Salat; oder Brot, Suppe und Obst"
}

test "a vocabulary matches in any case, beyond ASCII too" {
  vocabulary = Vocabulary { numbers: ["fünf"] }
  options = Options { language: Language { ..german, vocabulary } }
  expect with_and(["FÜNF rote", "FÜNF blaue"], options) == "FÜNF rote und FÜNF blaue"
}

test "a word is only a listed number if its lower case is spelled just as the entry is" {
  vocabulary = Vocabulary { numbers: ["dreißig", "Fünf"] }
  options = Options { language: Language { ..german, vocabulary } }
  missed = each("DREISSIG", "Fünf")
  expect with_and(["{missed} rote", "{missed} blaue"], options) == "{missed} rote und blaue"
}

test "a plain pattern's opener is only for two items or more" {
  or_patterns = Patterns { plain: Pattern { opener: "soit ", conjunction: " soit " } }
  options = Options { language: Language { ..english, or_patterns } }
  expect with_or([], options) == ""
  expect with_or(["thé"], options) == "thé"
  expect with_or(["thé", "café"], options) == "soit thé soit café"
}

test "a language's own marks are written, and are noticed in items" {
  options = Options { language: japanese }
  colors = one_of(["赤", "青", "緑"])
  expect join(colors, options).text == "赤、青または緑"
  expect join(all_of_items([colors, phrase("白")]), options).text == "赤、青または緑；および白"
  expect join(all_of(["1,000", "20"]), options).text == "1,000；および20"
}

test "a mark that has a space in it stays with its item" {
  options = Options { language: wordy }
  expect with_and(["late ، in Rome", "late ، in Oslo"], options)
    == "late ، in Rome ؛ as well as late ، in Oslo"
  expect with_and(["go to Rome", "go to ،Oslo"], options) == "go to Rome ؛ as well as go to ،Oslo"
  expect with_and(["late ؛ in Rome", "late ؛ in Oslo"], options)
    == "(late ؛ in Rome) as well as (late ؛ in Oslo)"
}

test "a conjunction of several words stays with its item" {
  conjunction = each("as well as", "along with", "or else", "failing which")
  phrases: List<Text> = ["go by bus {conjunction} on foot", "go by bus {conjunction} on skis"]
  expect with_or(phrases, Options { language: wordy })
    == "go by bus {conjunction} on foot ، or else bus {conjunction} on skis"
}

test "a conjunction's own comma gives way to the list's mark" {
  options = Options { language: czech }
  expect with_or(["sůl", "olej"], options) == "sůl, nebo olej"
  expect with_or(["sůl a pepř", "olej"], options) == "sůl a pepř, nebo olej"
  expect with_or(["Paris, Texas", "Řím"], options) == "Paris, Texas; nebo Řím"
}

test "a conjunction that starts with a comma is noticed in a phrase without it" {
  expect with_and(["sůl nebo pepř", "sůl nebo olej"], Options { language: czech })
    == "sůl nebo pepř, a sůl nebo olej"
}
