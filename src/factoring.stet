// Finds the words and hyphenated parts that all of a group's phrases begin and end with, and that
// read well if they're only said once. A space goes with the shared words, and a hyphen stays with
// each item.

import unicode
import ./item { Conjunction }
import ./language { Language }
import ./names { splits_name, touches_name }
import ./options { Options }
import ./paths { find_path, splits_path }
import ./vocabulary { Vocabulary }
import ./words

// How many bytes come off the beginning and the ending of each phrase.
pub data Cuts { beginning: Size, ending: Size }

const no_cuts = Cuts { beginning: 0, ending: 0 }

pub fn Cuts.beginning_of(self, phrase: Str) -> Str { phrase[..@beginning] }

pub fn Cuts.own_part_of(self, phrase: Str) -> Str { phrase[@beginning..phrase.size - @ending] }

pub fn Cuts.ending_of(self, phrase: Str) -> Str { phrase[phrase.size - @ending..] }

// Returns a phrase's own part with the rest of its last word, so that the "non-" of "non-smoking"
// isn't taken for a word.
fn Cuts.own_words_of(self, phrase: Str) -> Str {
  rest = words.before_any_space(@ending_of(phrase))
  phrase[@beginning..phrase.size - @ending + rest.size]
}

pub fn find_cuts(phrases: [Text], conjunction: Conjunction, options: Options) -> Cuts {
  require not phrases.is_empty()
  claim every phrase in phrases { can_be_cut(phrase, result, phrases[0], options) }

  vocabulary = options.language.vocabulary

  // "Albany, New York" and "Buffalo, New York" would be garbled by sharing "York". So phrases with
  // a structure of their own share only a lead-in, such as "flights to".
  if phrases.any(phrase => options.language.is_compound(phrase)) {
    lead_in = Cuts { beginning: beginning_size(phrases, :preposition, options), ending: 0 }
    return if spreads_negation(phrases, lead_in, vocabulary) { no_cuts } else { lead_in }
  }

  // The beginning goes first, or "the team" and "the red team" would give "the and the red team".
  beginning = beginning_size(phrases, :word, options)
  cuts = Cuts { beginning, ending: ending_size(phrases, beginning, options) }
  if spreads_negation(phrases, cuts, vocabulary) { return no_cuts }

  // "We did and will not sell" says that we did.
  ending = cuts.ending_of(phrases[0])
  if starts_with_negation(ending, vocabulary) { return no_cuts }

  // In "Ann and Bob paid $5", ten dollars read as five.
  if conjunction == :all_of and has_amount(ending, vocabulary) { return no_cuts }

  // "State-owned and -run" reads well, but "state-owned bank and -run school" doesn't, and nor does
  // "two-year- and -month-old" or "one-third and -half".
  own_parts = phrases.map(phrase => Text(cuts.own_part_of(phrase)))
  if own_parts.any(part => part.has(' ') or part.ends_with("-") or words.is_code(part)) {
    return cuts
  }

  if vocabulary.is_number(words.first_part(own_parts[0])) { return cuts }
  first_part = beginning_size(own_parts, :hyphenated_part, options)
  prove every index, phrase in phrases {
    can_lose_beginning(phrase, beginning + first_part, phrases[0], options.protected_names)
      and leaves_something(phrase, beginning + first_part + cuts.ending)
  } by {
    prove can_lose_beginning(own_parts[index], first_part, own_parts[0], options.protected_names)
    beginnings_add_up(phrase, phrases[0], cuts, first_part, options.protected_names)
  }

  Cuts { ..cuts, beginning: beginning + first_part }
}

// What a shared beginning has to end with.
type Stop = preposition | word | hyphenated_part

fn beginning_size(phrases: [Text], stop: Stop, options: Options) -> Size {
  require not phrases.is_empty()
  claim every phrase in phrases {
    can_lose_beginning(phrase, result, phrases[0], options.protected_names)
  }

  claim every phrase in phrases { leaves_something(phrase, result) }
  claim if stop == :preposition {
    every phrase in phrases { options.language.has_no_comma_before(phrase, result) }
  }

  common = common_prefix_size(phrases)
  if is_whole_phrase(phrases.map(phrase => phrase.get(common))) { return 0 }

  var limit = shareable_prefix_size(phrases[0], common, options.language)
  if stop == :preposition {
    limit = size_before_separators(phrases, limit, options.language)
  }

  found_paths = phrases.map(phrase => find_path(phrase))
  for size in reverse 1..=limit {
    if found_paths.any(path => splits_path(path, size)) { continue }
    if phrases.all(phrase => can_stop_beginning(phrase, size, stop, options)) { return size }
  }

  0
}

fn ending_size(phrases: [Text], beginning: Size, options: Options) -> Size {
  require not phrases.is_empty()
  proved require every phrase in phrases { leaves_something(phrase, beginning) }
  claim every phrase in phrases {
    can_lose_ending(phrase, result, phrases[0], options.protected_names)
  }

  claim every phrase in phrases { leaves_something(phrase, beginning + result) }

  common = common_suffix_size(phrases, beginning)
  neighbors = phrases.map(phrase => phrase.bytes[beginning..phrase.size - common].last())
  if is_whole_phrase(neighbors) { return 0 }

  limit = shareable_suffix_size(phrases[0], common, options.language)
  found_paths = phrases.map(phrase => (find_path(phrase), phrase.size))
  var is_in_code = false
  for size in reverse 1..=limit {
    // A word is only searched once, however many hyphens it has.
    at = phrases[0].size - size
    if size == limit or phrases[0][at - 1] == ' ' {
      is_in_code = phrases.any(phrase => words.is_code(words.around(phrase, phrase.size - size)))
    }

    if is_in_code and phrases[0][at] != ' ' { continue }
    if found_paths.any(((path, end)) => splits_path(path, end - size)) { continue }
    if phrases.all(phrase => can_start_ending(phrase, beginning, phrase.size - size, options)) {
      return if are_parallel(phrases, Cuts { beginning, ending: size }, options.language) {
        size
      } else {
        0
      }
    }
  }

  0
}

fn common_prefix_size(phrases: [Text]) -> Size {
  require not phrases.is_empty()
  claim every phrase in phrases { begin_alike(phrase, phrases[0], result) }

  var size: Size = phrases[0].size
  for phrase in phrases { size = min(size, phrases[0].common_prefix(phrase).size) }

  size
}

// The beginning is left out, so that no byte is shared twice.
fn common_suffix_size(phrases: [Text], beginning: Size) -> Size {
  require not phrases.is_empty()
  claim every phrase in phrases { end_alike(phrase, phrases[0], result) }
  claim every phrase in phrases { beginning + result <= phrase.size }

  var size: Size = phrases[0].size
  for phrase in phrases {
    size = min(size, phrases[0].common_suffix(phrase[beginning..]).size)
  }

  size
}

// Whether the words in common are all that one phrase has, given the byte next to them in each.
// Sharing just some of them would mislead, as in "ice and vanilla ice cream".
fn is_whole_phrase(neighbors: [u8?]) -> Bool {
  neighbors.has(none) and neighbors.all(byte => byte is none | some(' ' | '-'))
}

fn can_stop_beginning(phrase: Str, at: Int, stop: Stop, options: Options) -> Bool {
  language = options.language
  reads_well = match stop {
    :word => can_start_item(phrase, at, language)
    :preposition => can_start_item(phrase, at, language)
      and language.vocabulary.is_preposition(words.last(phrase[..at - 1]))
    :hyphenated_part => can_hang_hyphen(phrase, at, language)
  }

  reads_well and not splits_name(phrase, at, options.protected_names)
}

fn can_start_item(phrase: Str, at: Int, language: Language) -> Bool {
  words.is_gap(phrase, at - 1)
    and not language.is_conjunction(words.first(phrase[at..]))
    and not language.is_linking_word(words.before_any_space(phrase[at..]))
    and not parts_number_from_sign(phrase, at - 1, language.vocabulary)
}

fn can_start_ending(phrase: Str, beginning: Size, at: Int, options: Options) -> Bool {
  if at <= beginning { return false }
  reads_well =
    can_hang_hyphen(phrase, at - 1, options.language) or can_end_item(phrase, at, options.language)
  reads_well and not splits_name(phrase, at, options.protected_names)
}

// An item can't be left hanging, as it is in "in the and on a house" or "Ann: and Bob: late". Nor
// can it be left with part of a number, as it is in "1 or 2 1/2 cups".
fn can_end_item(phrase: Str, at: Int, language: Language) -> Bool {
  if not words.is_gap(phrase, at) { return false }
  if language.is_linking_word(words.after_any_space(phrase[..at])) { return false }
  if parts_number_from_sign(phrase, at, language.vocabulary) { return false }
  word = words.last(phrase[..at])
  if language.vocabulary.are_one_number(word, words.first(phrase[at + 1..])) { return false }
  not (word.ends_with(":") or language.is_conjunction(word) or language.vocabulary.is_article(word))
}

// In "minus 5 and 10 degrees", ten below zero reads as ten above.
fn parts_number_from_sign(phrase: Str, gap: Int, vocabulary: Vocabulary) -> Bool {
  vocabulary.is_sign_word(words.after_any_space(phrase[..gap]))
    and vocabulary.is_number(words.trim_marks(words.before_any_space(phrase[gap + 1..])))
}

// "Twenty- and thirty-one" would read as other numbers.
fn can_hang_hyphen(phrase: Str, at: Int, language: Language) -> Bool {
  words.is_hyphen(phrase, at)
    and not language.vocabulary.is_count(words.first_part(phrase[at + 1..]))
}

// An ending has to follow each item in the same way. It doesn't in "2 and 2 old files", in "2 new
// and old files", or in "the captain of the red and blue team".
fn are_parallel(phrases: [Text], cuts: Cuts, language: Language) -> Bool {
  first = shape_of(phrases[0], cuts, language.vocabulary)
  phrases.all(phrase => shape_of(phrase, cuts, language.vocabulary) == first)
}

type Shape { has_preposition: Bool, has_count: Bool, ends_with_function_word: Bool }

fn shape_of(phrase: Str, cuts: Cuts, vocabulary: Vocabulary) -> Shape {
  own_part = cuts.own_part_of(phrase)
  own_words = own_part.split(' ').list()
  last = words.last(own_part)
  Shape {
    has_preposition: own_words.any(word => vocabulary.is_preposition(word)),
    has_count: own_words.any(word => vocabulary.is_number(word) or vocabulary.is_singular(word)),
    ends_with_function_word: (not last.has('-') and vocabulary.starts_noun_phrase(last))
      or vocabulary.is_negation(words.after_any_space(cuts.own_words_of(phrase))),
  }
}

// Whether one item's negation would seem to cover the next, as in "with no sugar or milk". It
// doesn't if the next has one of its own just as early.
fn spreads_negation(phrases: [Text], cuts: Cuts, vocabulary: Vocabulary) -> Bool {
  places = phrases.map(phrase => find_negation(cuts.own_words_of(phrase), vocabulary))
  for index in 1..places.size {
    earlier = places[index - 1] else continue
    later = places[index] else return true
    if later > earlier { return true }
  }

  false
}

// Counts the words before a negation. One such as "non-smoking" covers only itself.
fn find_negation(own_words: Str, vocabulary: Vocabulary) -> Int? {
  for index, word in own_words.split(' ').list() {
    offset = unicode.words(word).find_where(part => vocabulary.is_negation(part)) else continue
    return index + offset
  }

  none
}

// One such as "didn't" brings its own verb, and an ending with no space in front starts within a
// hyphenated word.
fn starts_with_negation(ending: Str, vocabulary: Vocabulary) -> Bool {
  shared = ending.strip_prefix(" ") else return false
  word = words.before_any_space(shared)
  vocabulary.is_negation(word) and not words.has_apostrophe(word)
}

// Every number is taken for an amount, apart from a year that comes last.
fn has_amount(ending: Str, vocabulary: Vocabulary) -> Bool {
  var shared = ending.split(' ').filter(word => not word.is_empty())
  if shared.last() is some(last) and words.looks_like_year(last) { _ = shared.pop() }
  shared.any(word => vocabulary.is_number(word))
}

// A count stays with its item, since "2 new and 2 old files" aren't "2 new and old files". So does
// a negation, since "not red or not blue" isn't "not red or blue".
fn shareable_prefix_size(phrase: Str, common: Size, language: Language) -> Int {
  var size = 0
  for word in phrase.split(' ') {
    if size >= common or not is_shareable(word, language) { break }
    if language.vocabulary.is_count(word) { break }
    if unicode.words(word).any(part => language.vocabulary.is_negated(part)) { break }
    size += word.size + 1
  }

  min(size, common)
}

// Shortens a common beginning until no separator starts in it. A separator may have spaces, as
// " as well as " does, so it can run on into words that only some of the phrases have.
fn size_before_separators(phrases: [Text], size: Int, language: Language) -> Int {
  require not phrases.is_empty()
  proved require every phrase in phrases { begin_alike(phrase, phrases[0], size) }
  claim result <= size
  claim every phrase in phrases { language.has_no_comma_before(phrase, result) }

  separators = language.separators()
  for at in 0..size {
    if separators.any(separator => starts_in_any(phrases, separator, at, size)) { return at }
  }

  size
}

// The bytes in common rule out most places, with no need to look at every phrase.
fn starts_in_any(phrases: [Text], separator: Str, at: Size, common: Size) -> Bool {
  proved require every phrase in phrases { begin_alike(phrase, phrases[0], common) }
  claim result == any phrase in phrases { appears_at(phrase, separator, at) }

  separator.bytes.starts_with(phrases[0].bytes[at..common].first_items(separator.size))
    and phrases.any(phrase => phrase.bytes[at..].starts_with(separator))
}

fn shareable_suffix_size(phrase: Str, common: Size, language: Language) -> Int {
  var size = 0
  for word in reverse phrase.split(' ').list() {
    if size >= common or not is_shareable(word, language) { break }
    size += word.size + 1
  }

  min(size, common)
}

// Since no bracket or quotation mark is shared, no cut falls between a pair of them. And since no
// linking word is shared, a cut need only look for one on the item's side.
fn is_shareable(word: Str, language: Language) -> Bool {
  not words.has_bracket_or_quote(word)
    and not language.is_conjunction(word)
    and not unicode.words(word).any(part => language.is_linking_word(part))
}

// Whether a phrase can lose both ends, and keep some words and any comma that it has.
pub spec fn can_be_cut(phrase: [u8], cuts: Cuts, first: [u8], options: Options) -> Bool {
  can_lose_beginning(phrase, cuts.beginning, first, options.protected_names)
    and can_lose_ending(phrase, cuts.ending, first, options.protected_names)
    and leaves_something(phrase, cuts.beginning + cuts.ending)
    and (not options.language.contains_comma(phrase)
      or options.language.contains_comma(phrase[cuts.beginning..phrase.size - cuts.ending]))
}

// A phrase can lose bytes if the group's first phrase has the same ones, and no name is cut.
pub spec fn can_lose_beginning(phrase: [u8], size: Int, first: [u8], names: [Text]) -> Bool {
  begin_alike(phrase, first, size) and not touches_name(phrase, size, size, names)
}

pub spec fn can_lose_ending(phrase: [u8], size: Int, first: [u8], names: [Text]) -> Bool {
  at = phrase.size - size
  end_alike(phrase, first, size) and not touches_name(phrase, at, at, names)
}

pub spec fn begin_alike(a: [u8], b: [u8], size: Int) -> Bool {
  0 <= size <= min(a.size, b.size) and a[..size] == b[..size]
}

pub spec fn end_alike(a: [u8], b: [u8], size: Int) -> Bool {
  0 <= size <= min(a.size, b.size) and a[a.size - size..] == b[b.size - size..]
}

pub spec fn leaves_something(phrase: [u8], removed: Int) -> Bool {
  removed == 0 or removed < phrase.size
}

// A cut that's safe within a phrase's own part is safe in the phrase, since no name crosses the
// edges of that part.
proof fn beginnings_add_up(phrase: [u8], first: [u8], cuts: Cuts, more: Int, names: [Text]) {
  require cuts.beginning + cuts.ending <= min(phrase.size, first.size)
  require can_lose_beginning(phrase, cuts.beginning, first, names)
  require can_lose_ending(phrase, cuts.ending, first, names)
  require can_lose_beginning(
    phrase[cuts.beginning..phrase.size - cuts.ending],
    more,
    first[cuts.beginning..first.size - cuts.ending],
    names,
  )
  claim can_lose_beginning(phrase, cuts.beginning + more, first, names)

  start = cuts.beginning
  end = phrase.size - cuts.ending
  prove every name in names {
    every at in start..end - name.size + 1 {
      if appears_at(phrase, name, at) { appears_at(phrase[start..end], name, at - start) }
    }
  }
}
