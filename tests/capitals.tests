// The capital that starts a sentence. names.tests and paths.tests have the words that never take
// it.

import conjoin {
  Capital, Item, Language, Options, Pattern, Patterns, Span, Vocabulary, all_of, all_of_items,
  english, join, one_of, one_of_items, phrase,
}
import random
import unicode
import ./support/capital_model {
  random_item_to_capitalize, small_names, spans_in_chars, with_capital,
}
import ./support/helpers { own_parts, texts_at, with_and }
import ./support/languages { czech, german, japanese, wordy }

const options = Options {
  plurals: Map.of_pairs([("team", "teams"), ("chapter", "chapters")]),
  starts_sentence: true,
}

test "a shared beginning takes the capital" {
  teams: List<Text> = ["the red team", "the blue team"]
  expect with_and(teams, options) == "The red and blue teams"
  expect with_and(teams, Options { plurals: options.plurals }) == "the red and blue teams"

  list = join(all_of(teams), options)
  expect own_parts(list) == ["red", "blue"]
  expect texts_at(list, list.phrases.filter_map(placement => placement.beginning?.span))
    == ["The ", "The "]
}

test "a plural in a shared beginning takes the capital" {
  expect with_and(["chapter 1", "chapter 2"], options) == "Chapters 1 and 2"
}

test "the first item takes the capital, and its span shows it" {
  expect with_and(["tea", "milk"], options) == "Tea and milk"
  expect own_parts(join(all_of(["tea", "milk"]), options)) == ["Tea", "milk"]
  expect with_and(["first-order", "second-order"], options) == "First- and second-order"
  expect join(phrase("green tea"), options).text == "Green tea"
}

test "an opener only takes the capital if it comes first" {
  starter = one_of(["soup", "salad"])
  list = join(all_of_items([starter, phrase("bread")]), options)
  expect list.text == "Either soup or salad, and bread"
  expect list.text_at(list.groups[1]) == "Either soup or salad"
  expect list.restore() == ["soup", "salad", "bread"]
  expect join(all_of_items([phrase("bread"), starter]), options).text
    == "Bread and either soup or salad"
}

test "a run gets no capital of its own" {
  phrases: List<Text> = ["red wine", "white wine", "chapter 1", "chapter 2"]
  list = join(all_of(phrases), Options { ..options, gathers_runs: true })
  expect list.text == "Red and white wine, and chapters 1 and 2"
  expect texts_at(list, list.runs) == ["Red and white wine", "chapters 1 and 2"]
  expect list.restore() == phrases
}

test "the capital passes over brackets and quotation marks" {
  expect with_and(["stop; look", "listen"], options) == "(Stop; look) and listen"
  expect with_and(["“draft” copies", "notes"], options) == "“Draft” copies and notes"
}

const passed_over: List<Text> = [
  "(",
  "[",
  "\"",
  "'",
  "“",
  "‘",
  "„",
  "«",
  "¿",
  "¡",
  " ",
  "\t",
  "\u{a0}",
  "\u{3000}",
  "\u{200e}",
  "\u{ad}",
  "\u{1}",
]

test "the capital passes over any mix of opening marks, spaces and invisible characters" {
  for outer in passed_over {
    for inner in passed_over {
      expect with_and(["{outer}{inner}tea", "milk"], options) == "{outer}{inner}Tea and milk"
    }
  }
}

test "the capital passes over the whole of a language's own opening bracket" {
  open_bracket = each("（", "<<", " <", "(* ", "quote ")
  bracketing = Options { ..options, language: Language { ..english, open_bracket } }
  expect with_and(["stop; look", "listen"], bracketing) == "{open_bracket}Stop; look) and listen"
  expect with_and(["“{open_bracket}tea", "milk"], bracketing) == "“{open_bracket}Tea and milk"
  expect with_and(["<tea", "milk"], bracketing) == "<tea and milk"
}

test "no later letter takes the capital after a digit, a sign or a capital" {
  expect with_and(["3 apples", "pears"], options) == "3 apples and pears"
  expect with_and(["#general", "#news"], options) == "#general and #news"
  expect with_and(["The red team", "the blue team"], options) == "The red and the blue teams"
}

test "a list is unchanged unless it starts with a lowercase letter that has a single capital" {
  first = each("\{", "（", "’", "»", "-", "ⓐ", "ⅷ", "\u{345}", "ß", "ﬁ", "ŉ", "ა", "赤", "Ǆ", "ǅ")
  item = all_of(["{first}tea", "milk"])
  expect join(item, options) == join(item)
}

test "a list may have no letter to take the capital, or have its first in a conjunction" {
  expect with_and([], options) == ""
  expect with_and(["(“ "], options) == "(“ "
  expect with_and(["(", "["], options) == "( And ["
}

test "a list that starts a sentence is refused as any other is" {
  expect join(all_of(["tea", " "]), options) fails :blank_phrase
  expect join(all_of_items([phrase("tea"), one_of([])]), options) fails :empty_group
}

test "a letter of any script takes its title case, even one of another size" {
  (small, capital) = each(
    ("é", "É"),
    ("я", "Я"),
    ("ǆ", "ǅ"),
    ("ᾳ", "ᾼ"),
    ("𐐨", "𐐀"),
    ("ı", "I"),
    ("ɐ", "Ɐ"),
    ("ⱥ", "Ⱥ"),
  )
  list = join(all_of([small, "{small}x"]), options)
  expect list.text == "{capital} and {small}x"
  expect own_parts(list) == [capital, "{small}x"]
  expect texts_at(list, list.groups) == [list.text]
  expect list.capital == Capital { span: Span { start: 0, end: capital.size }, original: small }
  expect list.restore() == [small, "{small}x"]
}

test "the capital works the same in every language" {
  expect with_and(["éclairs", "tarts"], options) == "Éclairs and tarts"
  expect with_and(["e\u{301}clairs", "tarts"], options) == "E\u{301}clairs and tarts"
  expect with_and(["ijs"], options) == "Ijs"
  expect with_and(["incir"], options) == "Incir"

  // This is README.md's German.
  language = Language {
    ..german,
    or_patterns: Patterns { plain: Pattern { conjunction: " oder " } },
    vocabulary: Vocabulary { articles: ["der", "die", "das"], negations: ["nicht", "kein"] },
  }

  meal = one_of_items([all_of(["mit Brot", "mit Salat"]), phrase("pur")])
  expect join(meal, Options { ..options, language }).text
    == "Sowohl mit Brot als auch Salat, oder pur"
}

test "a group in brackets takes the capital, and its span leaves the brackets out" {
  list = join(all_of_items([one_of(["in Paris, Texas", "in Rome"]), phrase("online")]), options)
  expect list.text == "(In Paris, Texas; or Rome); and online"
  expect list.text_at(list.groups[1]) == "In Paris, Texas; or Rome"
}

test "the capital is where the model puts it, and every span keeps its place" (seed: u32) {
  off = Options {
    language: each(english, czech, japanese, wordy),
    plurals: Map.of_pairs([("team", "teams")]),
    protected_names: small_names,
    gathers_runs: each(false, true),
  }

  var rng = random.new(seed)
  for _ in 0..50 {
    item = random_item_to_capitalize(edit rng, 2)
    plain = join(item, off)
    list = join(item, Options { ..off, starts_sentence: true })
    expect list.text == with_capital(plain, off.language.open_bracket)
    expect spans_in_chars(list) == spans_in_chars(plain)
    expect list.restore() == plain.restore()
    expect (list.capital is none) == (list.text == plain.text)
  }
}

test "starting a sentence keeps any list's problem, and changes one letter at most" (
  item: Item,
  any_options: Options,
) {
  on = Options { ..any_options, starts_sentence: true }
  plain = join(item, Options { ..any_options, starts_sentence: false }) catch problem {
    match problem {
      :blank_phrase => expect join(item, on) fails :blank_phrase
      :empty_group => expect join(item, on) fails :empty_group
    }

    return
  }

  before = plain.text.char_list()
  after = join(item, on).text.char_list()
  expect after.size == before.size
  changed = List.filled_by(before.size, at => at).filter(at => after[at] != before[at])
  expect changed.size <= 1 and changed.all(at => unicode.is_letter(before[at]))
}
