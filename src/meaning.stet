// The rules that keep a list saying what its phrases said.

import unicode
import ./cuts { Cuts }
import ./language { Language }
import ./names { splits_name }
import ./options { Options }
import ./paths { CodeFinder }
import ./vocabulary { Vocabulary }
import ./words

// Since no bracket or quotation mark is shared, no cut falls between a pair of them. And since no
// linking word is shared, a cut need only look for one on the item's side.
pub fn is_shareable(word: Str, language: Language) -> Bool {
  not words.has_bracket_or_quote(word)
    and not language.is_conjunction(word)
    and not unicode.words(word).any(part => language.is_linking_word(part))
}

pub type Place =
  | after_words       // the |red team
  | after_lead_in     // flights to |Paris, Texas
  | after_first_part  // state|-owned
  | before_ending     // the red| team, or first-|order

// Whether this many bytes may be cut off every phrase of a group. Each phrase has its own finder.
pub fn can_cut(
  phrases: [Text],
  edit finders: [CodeFinder],
  place: Place,
  size: Size,
  options: Options,
) -> Bool {
  // This is much the quickest test, so it's tried on every phrase first.
  for index, phrase in phrases {
    if finders[index].splits_code(phrase, position_in(phrase, place, size)) { return false }
  }

  phrases.all(phrase => {
    at = position_in(phrase, place, size)
    reads_well(phrase, place, at, options.language)
      and not splits_name(phrase, at, options.protected_names)
  })
}

fn position_in(phrase: Str, place: Place, size: Size) -> Int {
  if place == :before_ending { phrase.size - size } else { size }
}

fn reads_well(phrase: Str, place: Place, at: Int, language: Language) -> Bool {
  match place {
    :after_words => item_starts_well(phrase, at - 1, language)
    :after_lead_in => item_starts_well(phrase, at - 1, language)
      and language.vocabulary.is_preposition(words.last(phrase[..at - 1]))
    :after_first_part => hyphen_hangs_well(phrase, at, language)
    :before_ending =>
      hyphen_hangs_well(phrase, at - 1, language) or item_ends_well(phrase, at, language)
  }
}

// Whether an item may start just after this position.
fn item_starts_well(phrase: Str, gap: Int, language: Language) -> Bool {
  words.is_gap(phrase, gap)
    and not language.is_conjunction(words.first(phrase[gap + 1..]))
    and not language.is_linking_word(words.before_any_space(phrase[gap + 1..]))
    and not parts_number_from_sign(phrase, gap, language.vocabulary)
}

// Whether an item may end just before this position. It can't be left hanging, as it is in "in the
// and on a house" or "Ann: and Bob: late", or with part of a number, as in "1 or 2 1/2 cups".
fn item_ends_well(phrase: Str, gap: Int, language: Language) -> Bool {
  if not words.is_gap(phrase, gap) { return false }
  if language.is_linking_word(words.after_any_space(phrase[..gap])) { return false }
  if parts_number_from_sign(phrase, gap, language.vocabulary) { return false }
  word = words.last(phrase[..gap])
  if language.vocabulary.are_one_number(word, words.first(phrase[gap + 1..])) { return false }
  not (word.ends_with(":") or language.is_conjunction(word) or language.vocabulary.is_article(word))
}

// "Twenty- and thirty-one" would read as other numbers.
fn hyphen_hangs_well(phrase: Str, hyphen: Int, language: Language) -> Bool {
  words.is_hyphen(phrase, hyphen)
    and not language.vocabulary.is_count(words.first_part(phrase[hyphen + 1..]))
}

// In "minus 5 and 10 degrees", ten below zero reads as ten above.
fn parts_number_from_sign(phrase: Str, gap: Int, vocabulary: Vocabulary) -> Bool {
  vocabulary.is_sign_word(words.after_any_space(phrase[..gap]))
    and vocabulary.is_number(words.trim_marks(words.before_any_space(phrase[gap + 1..])))
}

// Whether the words in common are all that one phrase has, given the byte next to them in each.
// Sharing just some of them would mislead, as in "ice and vanilla ice cream".
pub fn is_whole_phrase(neighbors: [u8?]) -> Bool {
  neighbors.has(none) and neighbors.all(byte => byte is none | some(' ' | '-'))
}

// An ending has to follow each item in the same way. It doesn't in "2 and 2 old files", in "2 new
// and old files", or in "the captain of the red and blue team".
pub fn are_parallel(phrases: [Text], cuts: Cuts, language: Language) -> Bool {
  first = shape_of(phrases[0], cuts, language.vocabulary)
  phrases.all(phrase => shape_of(phrase, cuts, language.vocabulary) == first)
}

type Shape { has_preposition: Bool, has_count: Bool, ends_with_function_word: Bool }

fn shape_of(phrase: Str, cuts: Cuts, vocabulary: Vocabulary) -> Shape {
  own_part = cuts.own_part_of(phrase)
  own_words = own_part.split(' ').list()
  last = words.last(own_part)
  Shape {
    has_preposition: own_words.any(word => vocabulary.is_preposition(word)),
    has_count: own_words.any(word => vocabulary.is_number(word) or vocabulary.is_singular(word)),
    ends_with_function_word: (not last.has('-') and vocabulary.starts_noun_phrase(last))
      or vocabulary.is_negation(words.after_any_space(own_words_of(phrase, cuts))),
  }
}

// Whether one item's negation would seem to cover the next, as in "with no sugar or milk". It
// doesn't if the next has one of its own just as early.
pub fn spreads_negation(phrases: [Text], cuts: Cuts, vocabulary: Vocabulary) -> Bool {
  places = phrases.map(phrase => find_negation(own_words_of(phrase, cuts), vocabulary))
  for index in 1..places.size {
    earlier = places[index - 1] else continue
    later = places[index] else return true
    if later > earlier { return true }
  }

  false
}

// Counts the words before a negation. One such as "non-smoking" covers only itself.
fn find_negation(own_words: Str, vocabulary: Vocabulary) -> Int? {
  for index, word in own_words.split(' ').list() {
    offset = unicode.words(word).find_where(part => vocabulary.is_negation(part)) else continue
    return index + offset
  }

  none
}

// Returns a phrase's own part with the rest of its last word, so that the "non-" of "non-smoking"
// isn't taken for a word.
fn own_words_of(phrase: Str, cuts: Cuts) -> Str {
  rest = words.before_any_space(cuts.ending_of(phrase))
  phrase[cuts.beginning..phrase.size - cuts.ending + rest.size]
}

// One such as "didn't" brings its own verb, and an ending with no space in front starts within a
// hyphenated word.
pub fn starts_with_negation(ending: Str, vocabulary: Vocabulary) -> Bool {
  shared = ending.strip_prefix(" ") else return false
  word = words.before_any_space(shared)
  vocabulary.is_negation(word) and not words.has_apostrophe(word)
}

// Every number is taken for an amount, apart from a year that comes last.
pub fn has_amount(ending: Str, vocabulary: Vocabulary) -> Bool {
  var shared = ending.split(' ').filter(word => not word.is_empty())
  if shared.last() is some(last) and words.looks_like_year(last) { _ = shared.pop() }
  shared.any(word => vocabulary.is_number(word))
}
