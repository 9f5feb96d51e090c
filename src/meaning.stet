// The rules that keep a list saying what its phrases said.

import unicode
import ./cuts { Cuts }
import ./language { Language }
import ./names { splits_name }
import ./options { Options }
import ./vocabulary { Vocabulary }
import ./words

// Since no bracket or quotation mark is shared, no cut falls between a pair of them. And since no
// linking word is shared, a cut need only look for one on the item's side.
pub fn is_shareable(word: Str, language: Language) -> Bool {
  not words.has_bracket_or_quote(word)
    and not language.is_conjunction(word)
    and not unicode.words(word).any(part => language.is_linking_word(part))
}

// What a shared beginning has to end with.
pub type Stop = preposition | word | hyphenated_part

pub fn can_stop_beginning(phrase: Str, at: Int, stop: Stop, options: Options) -> Bool {
  language = options.language
  reads_well = match stop {
    :word => can_start_item(phrase, at, language)
    :preposition => can_start_item(phrase, at, language)
      and language.vocabulary.is_preposition(words.last(phrase[..at - 1]))
    :hyphenated_part => can_hang_hyphen(phrase, at, language)
  }

  reads_well and not splits_name(phrase, at, options.protected_names)
}

fn can_start_item(phrase: Str, at: Int, language: Language) -> Bool {
  words.is_gap(phrase, at - 1)
    and not language.is_conjunction(words.first(phrase[at..]))
    and not language.is_linking_word(words.before_any_space(phrase[at..]))
    and not parts_number_from_sign(phrase, at - 1, language.vocabulary)
}

pub fn can_start_ending(phrase: Str, beginning: Size, at: Int, options: Options) -> Bool {
  if at <= beginning { return false }
  reads_well =
    can_hang_hyphen(phrase, at - 1, options.language) or can_end_item(phrase, at, options.language)
  reads_well and not splits_name(phrase, at, options.protected_names)
}

// An item can't be left hanging, as it is in "in the and on a house" or "Ann: and Bob: late". Nor
// can it be left with part of a number, as it is in "1 or 2 1/2 cups".
fn can_end_item(phrase: Str, at: Int, language: Language) -> Bool {
  if not words.is_gap(phrase, at) { return false }
  if language.is_linking_word(words.after_any_space(phrase[..at])) { return false }
  if parts_number_from_sign(phrase, at, language.vocabulary) { return false }
  word = words.last(phrase[..at])
  if language.vocabulary.are_one_number(word, words.first(phrase[at + 1..])) { return false }
  not (word.ends_with(":") or language.is_conjunction(word) or language.vocabulary.is_article(word))
}

// In "minus 5 and 10 degrees", ten below zero reads as ten above.
fn parts_number_from_sign(phrase: Str, gap: Int, vocabulary: Vocabulary) -> Bool {
  vocabulary.is_sign_word(words.after_any_space(phrase[..gap]))
    and vocabulary.is_number(words.trim_marks(words.before_any_space(phrase[gap + 1..])))
}

// "Twenty- and thirty-one" would read as other numbers.
fn can_hang_hyphen(phrase: Str, at: Int, language: Language) -> Bool {
  words.is_hyphen(phrase, at)
    and not language.vocabulary.is_count(words.first_part(phrase[at + 1..]))
}

// Whether the words in common are all that one phrase has, given the byte next to them in each.
// Sharing just some of them would mislead, as in "ice and vanilla ice cream".
pub fn is_whole_phrase(neighbors: [u8?]) -> Bool {
  neighbors.has(none) and neighbors.all(byte => byte is none | some(' ' | '-'))
}

// An ending has to follow each item in the same way. It doesn't in "2 and 2 old files", in "2 new
// and old files", or in "the captain of the red and blue team".
pub fn are_parallel(phrases: [Text], cuts: Cuts, language: Language) -> Bool {
  first = shape_of(phrases[0], cuts, language.vocabulary)
  phrases.all(phrase => shape_of(phrase, cuts, language.vocabulary) == first)
}

type Shape { has_preposition: Bool, has_count: Bool, ends_with_function_word: Bool }

fn shape_of(phrase: Str, cuts: Cuts, vocabulary: Vocabulary) -> Shape {
  own_part = cuts.own_part_of(phrase)
  own_words = own_part.split(' ').list()
  last = words.last(own_part)
  Shape {
    has_preposition: own_words.any(word => vocabulary.is_preposition(word)),
    has_count: own_words.any(word => vocabulary.is_number(word) or vocabulary.is_singular(word)),
    ends_with_function_word: (not last.has('-') and vocabulary.starts_noun_phrase(last))
      or vocabulary.is_negation(words.after_any_space(own_words_of(phrase, cuts))),
  }
}

// Whether one item's negation would seem to cover the next, as in "with no sugar or milk". It
// doesn't if the next has one of its own just as early.
pub fn spreads_negation(phrases: [Text], cuts: Cuts, vocabulary: Vocabulary) -> Bool {
  places = phrases.map(phrase => find_negation(own_words_of(phrase, cuts), vocabulary))
  for index in 1..places.size {
    earlier = places[index - 1] else continue
    later = places[index] else return true
    if later > earlier { return true }
  }

  false
}

// Counts the words before a negation. One such as "non-smoking" covers only itself.
fn find_negation(own_words: Str, vocabulary: Vocabulary) -> Int? {
  for index, word in own_words.split(' ').list() {
    offset = unicode.words(word).find_where(part => vocabulary.is_negation(part)) else continue
    return index + offset
  }

  none
}

// Returns a phrase's own part with the rest of its last word, so that the "non-" of "non-smoking"
// isn't taken for a word.
fn own_words_of(phrase: Str, cuts: Cuts) -> Str {
  rest = words.before_any_space(cuts.ending_of(phrase))
  phrase[cuts.beginning..phrase.size - cuts.ending + rest.size]
}

// One such as "didn't" brings its own verb, and an ending with no space in front starts within a
// hyphenated word.
pub fn starts_with_negation(ending: Str, vocabulary: Vocabulary) -> Bool {
  shared = ending.strip_prefix(" ") else return false
  word = words.before_any_space(shared)
  vocabulary.is_negation(word) and not words.has_apostrophe(word)
}

// Every number is taken for an amount, apart from a year that comes last.
pub fn has_amount(ending: Str, vocabulary: Vocabulary) -> Bool {
  var shared = ending.split(' ').filter(word => not word.is_empty())
  if shared.last() is some(last) and words.looks_like_year(last) { _ = shared.pop() }
  shared.any(word => vocabulary.is_number(word))
}
