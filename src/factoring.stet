// Finds the words and hyphenated parts that all of a group's phrases begin and end with, and that
// read well if they're only said once. A space goes with the shared words, and a hyphen stays with
// each item.

import unicode
import ./cuts {
  Cuts, begin_alike, beginnings_add_up, can_be_cut, can_lose_beginning, can_lose_ending, end_alike,
  leaves_something, no_cuts,
}
import ./item { Conjunction }
import ./language { Language }
import ./meaning { Place }
import ./options { Options }
import ./paths { CodeFinder }
import ./words

pub fn find_cuts(phrases: [Text], conjunction: Conjunction, options: Options) -> Cuts {
  require not phrases.is_empty()
  claim every phrase in phrases { can_be_cut(phrase, result, phrases[0], options) }

  vocabulary = options.language.vocabulary

  // "Albany, New York" and "Buffalo, New York" would be garbled by sharing "York". So phrases with
  // a structure of their own share only a lead-in, such as "flights to".
  if phrases.any(phrase => options.language.is_compound(phrase)) {
    lead_in = Cuts { beginning: beginning_size(phrases, :after_lead_in, options), ending: 0 }
    return if meaning.spreads_negation(phrases, lead_in, vocabulary) { no_cuts } else { lead_in }
  }

  // The beginning goes first, or "the team" and "the red team" would give "the and the red team".
  beginning = beginning_size(phrases, :after_words, options)
  cuts = Cuts { beginning, ending: ending_size(phrases, beginning, options) }
  if meaning.spreads_negation(phrases, cuts, vocabulary) { return no_cuts }

  // "We did and will not sell" says that we did.
  ending = cuts.ending_of(phrases[0])
  if meaning.starts_with_negation(ending, vocabulary) { return no_cuts }

  // In "Ann and Bob paid $5", ten dollars read as five.
  if conjunction == :all_of and meaning.has_amount(ending, vocabulary) { return no_cuts }

  // "State-owned and -run" reads well, but "state-owned bank and -run school" doesn't, and nor does
  // "two-year- and -month-old" or "one-third and -half".
  own_parts = phrases.map(phrase => Text(cuts.own_part_of(phrase)))
  if own_parts.any(part => part.has(' ') or part.ends_with("-") or paths.is_code(part)) {
    return cuts
  }

  if vocabulary.is_number(words.first_part(own_parts[0])) { return cuts }
  first_part = beginning_size(own_parts, :after_first_part, options)
  prove every index, phrase in phrases {
    can_lose_beginning(phrase, beginning + first_part, phrases[0], options.protected_names)
      and leaves_something(phrase, beginning + first_part + cuts.ending)
  } by {
    prove can_lose_beginning(own_parts[index], first_part, own_parts[0], options.protected_names)
    beginnings_add_up(phrase, phrases[0], cuts, first_part, options.protected_names)
  }

  Cuts { ..cuts, beginning: beginning + first_part }
}

fn beginning_size(phrases: [Text], place: Place, options: Options) -> Size {
  require not phrases.is_empty()
  proved require place != :before_ending
  claim every phrase in phrases {
    can_lose_beginning(phrase, result, phrases[0], options.protected_names)
  }

  claim every phrase in phrases { leaves_something(phrase, result) }
  claim if place == :after_lead_in {
    every phrase in phrases { options.language.has_no_comma_before(phrase, result) }
  }

  common = common_prefix_size(phrases)
  if meaning.is_whole_phrase(phrases.map(phrase => phrase.get(common))) { return 0 }

  var limit = shareable_prefix_size(phrases[0], common, options.language)
  if place == :after_lead_in {
    limit = size_before_separators(phrases, limit, options.language)
  }

  longest_cut(phrases, place, limit, options)
}

fn ending_size(phrases: [Text], beginning: Size, options: Options) -> Size {
  require not phrases.is_empty()
  proved require every phrase in phrases { leaves_something(phrase, beginning) }
  claim every phrase in phrases {
    can_lose_ending(phrase, result, phrases[0], options.protected_names)
  }

  claim every phrase in phrases { leaves_something(phrase, beginning + result) }

  common = common_suffix_size(phrases, beginning)
  neighbors = phrases.map(phrase => phrase.bytes[beginning..phrase.size - common].last())
  if meaning.is_whole_phrase(neighbors) { return 0 }

  var limit = shareable_suffix_size(phrases[0], common, options.language)
  if neighbors.has(none) { limit = min(limit, common - 1) }  // Every item keeps something.
  ending = longest_cut(phrases, :before_ending, limit, options)
  if ending == 0 { return 0 }
  if meaning.are_parallel(phrases, Cuts { beginning, ending }, options.language) {
    ending
  } else {
    0
  }
}

fn longest_cut(phrases: [Text], place: Place, limit: Int, options: Options) -> Size {
  if limit <= 0 { return 0 }
  var finders = phrases.map(phrase => CodeFinder(phrase))
  for size in reverse 1..=limit {
    if meaning.can_cut(phrases, edit finders, place, size, options) { return size }
  }

  0
}

fn common_prefix_size(phrases: [Text]) -> Size {
  require not phrases.is_empty()
  claim every phrase in phrases { begin_alike(phrase, phrases[0], result) }

  var size: Size = phrases[0].size
  for phrase in phrases { size = min(size, phrases[0].common_prefix(phrase).size) }

  size
}

// The beginning is left out, so that no byte is shared twice.
fn common_suffix_size(phrases: [Text], beginning: Size) -> Size {
  require not phrases.is_empty()
  claim every phrase in phrases { end_alike(phrase, phrases[0], result) }
  claim every phrase in phrases { beginning + result <= phrase.size }

  var size: Size = phrases[0].size
  for phrase in phrases {
    size = min(size, phrases[0].common_suffix(phrase[beginning..]).size)
  }

  size
}

// A count stays with its item, since "2 new and 2 old files" aren't "2 new and old files". So does
// a negation, since "not red or not blue" isn't "not red or blue".
fn shareable_prefix_size(phrase: Str, common: Size, language: Language) -> Int {
  var size = 0
  for word in phrase.split(' ') {
    if size >= common or not meaning.is_shareable(word, language) { break }
    if language.vocabulary.is_count(word) { break }
    if unicode.words(word).any(part => language.vocabulary.is_negated(part)) { break }
    size += word.size + 1
  }

  min(size, common)
}

// Shortens a common beginning until no separator starts in it. A separator may have spaces, as
// " as well as " does, so it can run on into words that only some of the phrases have.
fn size_before_separators(phrases: [Text], size: Int, language: Language) -> Int {
  require not phrases.is_empty()
  proved require every phrase in phrases { begin_alike(phrase, phrases[0], size) }
  claim result <= size
  claim every phrase in phrases { language.has_no_comma_before(phrase, result) }

  separators = language.separators()
  for at in 0..size {
    if separators.any(separator => starts_in_any(phrases, separator, at, size)) { return at }
  }

  size
}

// The bytes in common rule out most places, with no need to look at every phrase.
fn starts_in_any(phrases: [Text], separator: Str, at: Size, common: Size) -> Bool {
  proved require every phrase in phrases { begin_alike(phrase, phrases[0], common) }
  claim result == any phrase in phrases { appears_at(phrase, separator, at) }

  separator.bytes.starts_with(phrases[0].bytes[at..common].first_items(separator.size))
    and phrases.any(phrase => phrase.bytes[at..].starts_with(separator))
}

fn shareable_suffix_size(phrase: Str, common: Size, language: Language) -> Int {
  var size = 0
  for word in reverse phrase.split(' ').list() {
    if size >= common or not meaning.is_shareable(word, language) { break }
    size += word.size + 1
  }

  min(size, common)
}
