import conjoin { Options, all_of, join, one_of }

// Joins phrases with "and", and checks that they can be restored.
pub fn with_and(phrases: [Text], options: Options = Options {}) -> Text {
  list = join(all_of(phrases), options)
  expect list.restore() == phrases
  list.text
}

// Joins phrases with "or", and checks that they can be restored.
pub fn with_or(phrases: [Text], options: Options = Options {}) -> Text {
  list = join(one_of(phrases), options)
  expect list.restore() == phrases
  list.text
}

// Checks that two phrases share nothing, under either of English's conjunctions.
pub fn expect_whole(first: Str, second: Str, options: Options = Options {}) {
  expect with_and([first, second], options) == "{first} and {second}"
  expect with_or([first, second], options) == "{first} or {second}"
}
