// The rules that keep a list saying what its phrases said. The search in factoring.stet asks three
// questions, and a new rule goes under the one that it answers:
// 1. May this word be shared? See `can_share_word`.
// 2. May the phrases be cut here? See `can_cut`.
// 3. Would the group as a whole read rightly? See `would_mislead` and the rules after it.

import ./cuts { Cuts, Place, is_safe_cut }
import ./item { Conjunction }
import ./language { Language }
import ./names { splits_name }
import ./options { Options }
import ./paths { CodeFinder }
import ./vocabulary { Vocabulary }
import ./words

// 1. May this word be shared?

// Since no bracket or quotation mark is shared, no cut falls between a pair of them. And since no
// linking word is shared, a cut need only look for one on the item's side.
pub fn can_share_word(word: Str, language: Language) -> Bool {
  not words.has_bracket_or_quote(word)
    and not language.is_conjunction(word)
    and words.find_where(word, part => language.is_linking_word(part)) is none
}

// A count stays with its item, since "2 new and 2 old files" aren't "2 new and old files". So does
// a negation, since "not red or not blue" isn't "not red or blue".
pub fn can_share_word_in_beginning(word: Str, language: Language) -> Bool {
  can_share_word(word, language)
    and not language.vocabulary.is_count(word)
    and words.find_where(word, part => language.vocabulary.first_part_is_negation(part)) is none
}

// 2. May the phrases be cut here?

// Whether this many bytes may be cut off every phrase of a group. Each phrase has its own finder.
pub fn can_cut(
  phrases: [Text],
  edit finders: [CodeFinder],
  place: Place,
  size: Size,
  options: Options,
) -> Bool {
  claim if result {
    every phrase in phrases { is_safe_cut(phrase, place, size, options.protected_names) }
  }

  // This is much the quickest test, so it's tried on every phrase first.
  for index, phrase in phrases {
    if finders[index].splits_code(phrase, position_in(phrase, place, size)) { return false }
  }

  phrases.all(phrase => {
    at = position_in(phrase, place, size)
    reads_well(phrase, place, at, options.language)
      and not splits_name(phrase, at, options.protected_names)
  })
}

fn position_in(phrase: Str, place: Place, size: Size) -> Int {
  if place == :before_ending { phrase.size - size } else { size }
}

fn reads_well(phrase: Str, place: Place, at: Int, language: Language) -> Bool {
  match place {
    :after_words => item_starts_well(phrase, at - 1, language)
    :after_lead_in => item_starts_well(phrase, at - 1, language)
      and language.vocabulary.is_preposition(words.last(phrase[..at - 1], :ascii_space))
    :after_first_part => hyphen_hangs_well(phrase, at, language)
    :before_ending =>
      hyphen_hangs_well(phrase, at - 1, language) or item_ends_well(phrase, at, language)
  }
}

// Whether an item may start just after this position.
fn item_starts_well(phrase: Str, gap: Int, language: Language) -> Bool {
  words.is_gap(phrase, gap)
    and not language.is_conjunction(words.first(phrase[gap + 1..], :ascii_space))
    and not language.is_linking_word(words.first(phrase[gap + 1..], :any_space))
    and not parts_number_from_sign(phrase, gap, language.vocabulary)
}

// Whether an item may end just before this position. It can't be left hanging, as it is in "in the
// and on a house" or "Ann: and Bob: late", or with part of a number, as in "1 or 2 1/2 cups".
fn item_ends_well(phrase: Str, gap: Int, language: Language) -> Bool {
  if not words.is_gap(phrase, gap) { return false }
  if language.is_linking_word(words.last(phrase[..gap], :any_space)) { return false }
  if parts_number_from_sign(phrase, gap, language.vocabulary) { return false }
  word = words.last(phrase[..gap], :ascii_space)
  if language.vocabulary.are_one_number(word, words.first(phrase[gap + 1..], :ascii_space)) {
    return false
  }

  not (word.ends_with(":") or language.is_conjunction(word) or language.vocabulary.is_article(word))
}

// "Twenty- and thirty-one" would read as other numbers.
fn hyphen_hangs_well(phrase: Str, hyphen: Int, language: Language) -> Bool {
  words.is_hyphen(phrase, hyphen)
    and not language.vocabulary.is_count(words.first_part(phrase[hyphen + 1..]))
}

// In "minus 5 and 10 degrees", ten below zero reads as ten above.
fn parts_number_from_sign(phrase: Str, gap: Int, vocabulary: Vocabulary) -> Bool {
  vocabulary.is_sign_word(words.last(phrase[..gap], :any_space))
    and vocabulary.is_number(words.trim_marks(words.first(phrase[gap + 1..], :any_space)))
}

// 3. Would the group as a whole read rightly?

// If the cuts that were found would mislead, the group shares nothing.
pub fn would_mislead(
  phrases: [Text],
  cuts: Cuts,
  conjunction: Conjunction,
  vocabulary: Vocabulary,
) -> Bool {
  ending = cuts.ending_of(phrases[0])
  spreads_negation(phrases, cuts, vocabulary)
    or ending_starts_with_negation(ending, vocabulary)
    or (conjunction == :all_of and ending_has_amount(ending, vocabulary))
}

// Whether one item's negation would seem to cover the next, as in "with no sugar or milk". It
// doesn't if the next has one of its own just as early.
fn spreads_negation(phrases: [Text], cuts: Cuts, vocabulary: Vocabulary) -> Bool {
  places = phrases.map(phrase => find_negation(own_words_of(phrase, cuts), vocabulary))
  for index in 1..places.size {
    earlier = places[index - 1] else continue
    later = places[index] else return true
    if later > earlier { return true }
  }

  false
}

// Counts the words before a negation. One such as "non-smoking" covers only itself.
fn find_negation(own_words: Str, vocabulary: Vocabulary) -> Int? {
  for index, word in own_words.split(' ') {
    offset = words.find_where(word, part => vocabulary.is_negation(part)) else continue
    return index + offset
  }

  none
}

// Returns a phrase's own part with the rest of any word that's cut at a hyphen, so that the "non-"
// of "non-smoking" isn't taken for a word. A shared first part is put back whole, up to the ASCII
// space before it.
fn own_words_of(phrase: Str, cuts: Cuts) -> Str {
  before = words.last(cuts.beginning_of(phrase), :ascii_space)
  after = words.first(cuts.ending_of(phrase), :any_space)
  phrase[cuts.beginning - before.size..phrase.size - cuts.ending + after.size]
}

// "We did and will not sell" says that we did. But one such as "didn't" brings its own verb, and an
// ending with no space in front starts within a hyphenated word.
fn ending_starts_with_negation(ending: Str, vocabulary: Vocabulary) -> Bool {
  shared = ending.strip_prefix(" ") else return false
  word = words.first(shared, :any_space)
  vocabulary.is_negation(word) and not words.has_apostrophe(word)
}

// In "Ann and Bob paid $5", ten dollars read as five. Every number is taken for an amount, apart
// from a year that comes last.
fn ending_has_amount(ending: Str, vocabulary: Vocabulary) -> Bool {
  var shared = ending.split(' ').filter(word => not word.is_empty())
  if shared.last() is some(last) and words.looks_like_year(last) { _ = shared.pop() }
  shared.any(word => vocabulary.is_number(word))
}

// "Albany, New York" and "Buffalo, New York" would be garbled by sharing "York". So phrases with a
// structure of their own share only a lead-in, such as "flights to".
pub fn can_only_share_lead_in(phrases: [Text], language: Language) -> Bool {
  phrases.any(phrase => language.is_compound(phrase))
}

// "State-owned and -run" reads well, but "state-owned bank and -run school" doesn't, and nor does
// "two-year- and -month-old" or "one-third and -half".
pub fn can_share_first_part(phrases: [Text], cuts: Cuts, vocabulary: Vocabulary) -> Bool {
  phrases.all(phrase => is_one_hyphenated_word(cuts.own_part_of(phrase)))
    and not vocabulary.is_number(words.first_part(cuts.own_part_of(phrases[0])))
}

fn is_one_hyphenated_word(text: Str) -> Bool {
  text.has('-') and not text.has(' ') and not text.ends_with("-")
}

// Whether the words in common are all that one phrase has, given the byte next to them in each.
// Sharing just some of them would mislead, as in "ice and vanilla ice cream".
pub fn is_whole_phrase(neighbors: [u8?]) -> Bool {
  neighbors.has(none) and neighbors.all(byte => byte is none | some(' ' | '-'))
}

// An ending has to follow each item in the same way. It doesn't in "2 and 2 old files", in "2 new
// and old files", or in "the captain of the red and blue team".
pub fn are_parallel(phrases: [Text], cuts: Cuts, vocabulary: Vocabulary) -> Bool {
  first = shape_of(phrases[0], cuts, vocabulary)
  phrases.all(phrase => shape_of(phrase, cuts, vocabulary) == first)
}

type Shape { has_preposition: Bool, has_count: Bool, ends_with_function_word: Bool }

fn shape_of(phrase: Str, cuts: Cuts, vocabulary: Vocabulary) -> Shape {
  own_part = cuts.own_part_of(phrase)
  last = words.last(own_part, :ascii_space)
  Shape {
    has_preposition: own_part.split(' ').any(word => vocabulary.is_preposition(word)),
    has_count: own_part.split(' ')
      .any(word => vocabulary.is_number(word) or vocabulary.is_singular(word)),
    ends_with_function_word: (not last.has('-') and vocabulary.starts_noun_phrase(last))
      or vocabulary.is_negation(words.last(own_words_of(phrase, cuts), :any_space)),
  }
}
