// Short ways to join phrases, and to read the result.

import conjoin { Fragment, Language, Options, Span, all_of, english, join, one_of }

pub const starting = Options { starts_sentence: true }

pub fn protecting(names: [Text], options: Options = Options {}) -> Options {
  Options { ..options, protected_names: names }
}

// Joins phrases with "and", and checks that they can be restored.
pub fn with_and(phrases: [Text], options: Options = Options {}) -> Text {
  list = join(all_of(phrases), options)
  expect list.restore() == phrases
  list.text
}

// Joins phrases with "or", and checks that they can be restored.
pub fn with_or(phrases: [Text], options: Options = Options {}) -> Text {
  list = join(one_of(phrases), options)
  expect list.restore() == phrases
  list.text
}

// Checks that two phrases share nothing, under either of English's conjunctions.
pub fn expect_whole(first: Str, second: Str, options: Options = Options {}) {
  expect with_and([first, second], options) == "{first} and {second}"
  expect with_or([first, second], options) == "{first} or {second}"
}

pub fn texts_at(list: Fragment, spans: [Span]) -> List<Text> {
  spans.map(span => Text(list.text_at(span)))
}

// Returns the words that each phrase keeps for itself.
pub fn own_parts(list: Fragment) -> List<Text> {
  texts_at(list, list.phrases.map(placement => placement.span))
}

pub fn own_parts_with_and(phrases: [Text], language: Language = english) -> List<Text> {
  own_parts(join(all_of(phrases), Options { language }))
}
