// The few words of a language that affect what can be shared, and what can be made plural.

import unicode
import ./words

// The words are written in lower case, and match in any case, apart from a few capitals such as
// Turkish "İ". A negation is written with a straight apostrophe, and then matches a curly one too.
pub data Vocabulary {
  // An item never ends with one of these.
  articles: List<Text> = [],

  // Other words that start a noun phrase, such as "our" and "some".
  determiners: List<Text> = [],

  // Phrases that have commas or conjunctions only share a beginning that ends with one of these.
  prepositions: List<Text> = [],

  // Words that mean one of a thing, such as "a" and "each". No shared beginning has one, and no
  // noun after one is made plural.
  singulars: List<Text> = [],

  // Numbers that are spelled out, which may be joined by hyphens. No shared beginning has these,
  // and nor does an ending that's shared under "and".
  numbers: List<Text> = [],

  // Words such as "not", and first parts such as "non". No shared beginning has these. No shared
  // ending starts with one, unless it has an apostrophe or is part of a hyphenated word.
  negations: List<Text> = [],

  // Single words such as "but", which are never shared or parted from the words beside them. The
  // language's conjunctions and signs such as "&" needn't be listed.
  linking_words: List<Text> = [],

  // Single words such as "minus", which are never parted from a number that directly follows them.
  sign_words: List<Text> = [],
}

internal fn Vocabulary.is_article(self, word: Str) -> Bool { is_listed(word, @articles) }

internal fn Vocabulary.is_preposition(self, word: Str) -> Bool { is_listed(word, @prepositions) }

internal fn Vocabulary.is_singular(self, word: Str) -> Bool { is_listed(word, @singulars) }

// "Twenty-one" and "3-4" are numbers, but "5-year" isn't.
internal fn Vocabulary.is_number(self, word: Str) -> Bool {
  word.trim_prefix("-").split('-').all(part => words.is_numeral(part) or is_listed(part, @numbers))
}

// Whether two words in a row are parts of the same number.
internal fn Vocabulary.are_one_number(self, word: Str, next: Str) -> Bool {
  @is_number(word)
    and if words.is_numeral(next) { words.continues_numeral(next) } else { @is_number(next) }
}

// A mark may come before one, as in "~minus 5". One after it sets it apart, as in "positive: 5".
internal fn Vocabulary.is_sign_word(self, word: Str) -> Bool {
  visible = words.trim_invisible(word)
  bare = words.trim_leading_marks(visible)
  @sign_words.any(listed => {
    words.match_in_any_case(visible, listed) or words.match_in_any_case(bare, listed)
  })
}

internal fn Vocabulary.is_count(self, word: Str) -> Bool {
  words.is_numeral(word) or @is_singular(word) or @is_number(word)
}

// "Not" and "(not" are negations, but "non-smoking" only starts with one.
internal fn Vocabulary.is_negation(self, word: Str) -> Bool {
  bare = words.trim_marks(word)
  if bare.has('-') { return false }

  // A listed word may have a mark of its own, as "excl." does.
  @lists_negation(bare) or (bare.size < word.size and @lists_negation(word))
}

fn Vocabulary.lists_negation(self, word: Str) -> Bool {
  if word.is_ascii() { return is_listed(word, @negations) }  // This saves a copy.
  is_listed(word.replace("’", "'"), @negations)
}

// Whether a word is a negation, or has one as its first hyphenated part.
internal fn Vocabulary.is_negated(self, word: Str) -> Bool {
  first = word.split('-').first_where(part => not words.trim_marks(part).is_empty())
  @is_negation(first else word)
}

internal fn Vocabulary.starts_noun_phrase(self, word: Str) -> Bool {
  @is_article(word) or is_listed(word, @determiners) or @is_preposition(word) or @is_count(word)
}

// Whether a word or a hyphenated part says enough for neighbors that share it to make a run.
internal fn Vocabulary.is_main_word(self, word: Str) -> Bool {
  visible = words.trim_invisible(word)
  if visible.is_empty() { return false }
  not (@is_article(visible) or is_listed(visible, @determiners) or @is_preposition(visible))
}

fn is_listed(word: Str, list: [Text]) -> Bool { list.has(unicode.lower(word)) }
