// The few words of a language that affect what can be shared, and what can be made plural.

import unicode
import ./words

// Write the words in lower case, and a negation with a straight apostrophe, which matches a curly
// one too. A phrase's words are matched in two ways:
// - For most lists, the word is put in lower case and then looked up. So an entry with a capital
//   never matches, and "DREISSIG" isn't "dreißig".
// - For `linking_words` and `sign_words`, case is ignored on both sides. So an entry may have
//   capitals, and "AUSSER" is "außer".
// Neither way takes Turkish "İ" for "i".
pub data Vocabulary {
  // An item never ends with one of these.
  articles: List<Text> = [],

  // Other words that start a noun phrase, such as "our" and "some".
  determiners: List<Text> = [],

  // Phrases that have commas or conjunctions only share a beginning that ends with one of these.
  prepositions: List<Text> = [],

  // Words that mean one of a thing, such as "a" and "each". No shared beginning has one, and no
  // noun after one is made plural.
  singulars: List<Text> = [],

  // Numbers that are spelled out, which may be joined by hyphens. No shared beginning has these,
  // and nor does an ending that's shared under "and".
  numbers: List<Text> = [],

  // Words such as "not", and first parts such as "non". No shared beginning has these. No shared
  // ending starts with one, unless it has an apostrophe or is part of a hyphenated word.
  negations: List<Text> = [],

  // Single words such as "but", which are never shared or parted from the words beside them. The
  // language's conjunctions and signs such as "&" needn't be listed.
  linking_words: List<Text> = [],

  // Single words such as "minus", which are never parted from a number that directly follows them.
  sign_words: List<Text> = [],
}

internal fn Vocabulary.is_article(self, word: Str) -> Bool {
  is_listed_once_lowered(word, @articles)
}

internal fn Vocabulary.is_preposition(self, word: Str) -> Bool {
  is_listed_once_lowered(word, @prepositions)
}

internal fn Vocabulary.is_singular(self, word: Str) -> Bool {
  is_listed_once_lowered(word, @singulars)
}

// "Twenty-one" and "3-4" are numbers, but "5-year" isn't.
internal fn Vocabulary.is_number(self, word: Str) -> Bool {
  word.trim_prefix("-")
    .split('-')
    .all(part => words.is_numeral(part) or is_listed_once_lowered(part, @numbers))
}

// Whether two words in a row are parts of the same number.
internal fn Vocabulary.are_one_number(self, word: Str, next: Str) -> Bool {
  @is_number(word)
    and if words.is_numeral(next) { words.continues_numeral(next) } else { @is_number(next) }
}

// A mark may come before one, as in "~minus 5". One after it sets it apart, as in "positive: 5".
internal fn Vocabulary.is_sign_word(self, word: Str) -> Bool {
  visible = words.trim_invisible(word)
  bare = words.trim_leading_marks(visible)
  is_listed_ignoring_case(visible, @sign_words) or is_listed_ignoring_case(bare, @sign_words)
}

internal fn Vocabulary.is_count(self, word: Str) -> Bool {
  words.is_numeral(word) or @is_singular(word) or @is_number(word)
}

// "Not" and "(not" are negations, but "non-smoking" only starts with one.
internal fn Vocabulary.is_negation(self, word: Str) -> Bool {
  bare = words.trim_marks(word)
  if bare.has('-') { return false }

  // A listed word may have a mark of its own, as "excl." does.
  is_listed_with_either_apostrophe(bare, @negations)
    or (bare.size < word.size and is_listed_with_either_apostrophe(word, @negations))
}

// This is true of both "not" and "non-smoking".
internal fn Vocabulary.first_part_is_negation(self, word: Str) -> Bool {
  first = word.split('-').first_where(part => not words.trim_marks(part).is_empty())
  @is_negation(first else word)
}

internal fn Vocabulary.starts_noun_phrase(self, word: Str) -> Bool {
  @is_article(word)
    or is_listed_once_lowered(word, @determiners)
    or @is_preposition(word)
    or @is_count(word)
}

// Whether a word or a hyphenated part says enough for neighbors that share it to make a run.
internal fn Vocabulary.is_main_word(self, word: Str) -> Bool {
  visible = words.trim_invisible(word)
  if visible.is_empty() { return false }
  not (@is_article(visible)
    or is_listed_once_lowered(visible, @determiners)
    or @is_preposition(visible))
}

fn is_listed_once_lowered(word: Str, list: [Text]) -> Bool { list.has(unicode.lower(word)) }

fn is_listed_with_either_apostrophe(word: Str, list: [Text]) -> Bool {
  if word.is_ascii() { return is_listed_once_lowered(word, list) }  // This saves a copy.
  is_listed_once_lowered(word.replace("’", "'"), list)
}

pub fn is_listed_ignoring_case(word: Str, list: [Text]) -> Bool {
  list.any(listed => equals_ignoring_case(word, listed))
}

// In capitals, "außer" is "AUSSER". `fold_full` knows that, but would double the time of a join.
pub fn equals_ignoring_case(word: Str, listed: Str) -> Bool {
  if listed.is_ascii() { return word.equals_no_case_ascii(listed) }
  unicode.equals_no_case(word, listed) or (listed.contains("ß") and word == unicode.upper(listed))
}
