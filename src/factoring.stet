// Searches for the longest beginning and ending that all of a group's phrases have, and that the
// rules in meaning.stet let them share. A space goes with the shared words, and a hyphen stays with
// each item.

import ./cuts {
  Cuts, Place, begin_alike, beginnings_add_up, can_be_cut, can_lose_beginning, can_lose_ending,
  can_lose_ends, end_alike, is_safe_cut, leaves_something, no_cuts,
}
import ./item { Conjunction }
import ./language { Language }
import ./meaning
import ./options { Options }
import ./paths { CodeFinder }

pub fn find_cuts(phrases: [Text], conjunction: Conjunction, options: Options) -> Cuts {
  require not phrases.is_empty()
  claim every phrase in phrases { can_be_cut(phrase, result, phrases[0], options) }

  language = options.language
  cuts = if meaning.can_only_share_lead_in(phrases, language) {
    Cuts { beginning: beginning_size(phrases, :after_lead_in, options), ending: 0 }
  } else {
    find_both_ends(phrases, options)
  }

  if meaning.would_mislead(phrases, cuts, conjunction, language.vocabulary) { return no_cuts }
  cuts
}

// The beginning goes first, or "the team" and "the red team" would give "the and the red team".
fn find_both_ends(phrases: [Text], options: Options) -> Cuts {
  beginning = beginning_size(phrases, :after_words, options)
  ending = ending_size(phrases, beginning, options)
  with_first_part(phrases, Cuts { beginning, ending }, options)
}

// Adds the "state" of "state-owned" and "state-run" to the beginning. That depends on what's left
// of each item, so it has to wait for the ending.
fn with_first_part(phrases: [Text], cuts: Cuts, options: Options) -> Cuts {
  spec names = options.protected_names
  require not phrases.is_empty()
  proved require every phrase in phrases { can_lose_ends(phrase, cuts, phrases[0], names) }
  claim every phrase in phrases { can_lose_ends(phrase, result, phrases[0], names) }

  if not meaning.can_share_first_part(phrases, cuts, options.language.vocabulary) { return cuts }
  own_parts = phrases.map(phrase => Text(cuts.own_part_of(phrase)))
  first_part = beginning_size(own_parts, :after_first_part, options)
  longer = Cuts { ..cuts, beginning: cuts.beginning + first_part }
  prove every index, phrase in phrases { can_lose_ends(phrase, longer, phrases[0], names) } by {
    prove can_lose_beginning(own_parts[index], first_part, own_parts[0], names)
    beginnings_add_up(phrase, phrases[0], cuts, first_part, names)
  }

  longer
}

fn beginning_size(phrases: [Text], place: Place, options: Options) -> Size {
  require not phrases.is_empty()
  proved require place != :before_ending
  claim every phrase in phrases {
    can_lose_beginning(phrase, result, phrases[0], options.protected_names)
  }

  claim every phrase in phrases { leaves_something(phrase, result) }
  claim if place == :after_lead_in {
    every phrase in phrases { options.language.has_no_comma_before(phrase, result) }
  }

  common = common_prefix_size(phrases)
  if meaning.is_whole_phrase(phrases.map(phrase => phrase.get(common))) { return 0 }

  var limit = shareable_prefix_size(phrases[0], common, options.language)
  if place == :after_lead_in {
    limit = size_before_separators(phrases, limit, options.language)
  }

  longest_cut(phrases, place, limit, options)
}

fn ending_size(phrases: [Text], beginning: Size, options: Options) -> Size {
  require not phrases.is_empty()
  proved require every phrase in phrases { leaves_something(phrase, beginning) }
  claim every phrase in phrases {
    can_lose_ending(phrase, result, phrases[0], options.protected_names)
  }

  claim every phrase in phrases { leaves_something(phrase, beginning + result) }

  common = common_suffix_size(phrases, beginning)
  neighbors = phrases.map(phrase => phrase.bytes[beginning..phrase.size - common].last())
  if meaning.is_whole_phrase(neighbors) { return 0 }

  var limit = shareable_suffix_size(phrases[0], common, options.language)
  if neighbors.has(none) { limit = min(limit, common - 1) }  // Every item keeps something.
  ending = longest_cut(phrases, :before_ending, limit, options)
  if ending == 0 { return 0 }
  cuts = Cuts { beginning, ending }
  if meaning.are_parallel(phrases, cuts, options.language.vocabulary) { ending } else { 0 }
}

// Returns the most bytes, up to a limit, that the rules allow to be cut off every phrase.
fn longest_cut(phrases: [Text], place: Place, limit: Int, options: Options) -> Size {
  claim if result > 0 {
    result <= limit
      and every phrase in phrases { is_safe_cut(phrase, place, result, options.protected_names) }
  }

  if limit <= 0 { return 0 }
  var finders = phrases.map(phrase => CodeFinder(phrase))
  for size in reverse 1..=limit {
    if meaning.can_cut(phrases, edit finders, place, size, options) { return size }
  }

  0
}

fn common_prefix_size(phrases: [Text]) -> Size {
  require not phrases.is_empty()
  claim every phrase in phrases { begin_alike(phrase, phrases[0], result) }

  var size: Size = phrases[0].size
  for phrase in phrases { size = min(size, phrases[0].common_prefix(phrase).size) }

  size
}

// The beginning is left out, so that no byte is shared twice.
fn common_suffix_size(phrases: [Text], beginning: Size) -> Size {
  require not phrases.is_empty()
  claim every phrase in phrases { end_alike(phrase, phrases[0], result) }
  claim every phrase in phrases { beginning + result <= phrase.size }

  var size: Size = phrases[0].size
  for phrase in phrases {
    size = min(size, phrases[0].common_suffix(phrase[beginning..]).size)
  }

  size
}

fn shareable_prefix_size(phrase: Str, common: Size, language: Language) -> Int {
  var size = 0
  for word in phrase.split(' ') {
    if size >= common or not meaning.can_share_word_in_beginning(word, language) { break }
    size += word.size + 1
  }

  min(size, common)
}

fn shareable_suffix_size(phrase: Str, common: Size, language: Language) -> Int {
  var size = 0
  for word in reverse phrase.split(' ').list() {
    if size >= common or not meaning.can_share_word(word, language) { break }
    size += word.size + 1
  }

  min(size, common)
}

// Shortens a common beginning until no separator starts in it. A separator may have spaces, as
// " as well as " does, so it can run on into words that only some of the phrases have.
fn size_before_separators(phrases: [Text], size: Int, language: Language) -> Int {
  require not phrases.is_empty()
  proved require every phrase in phrases { begin_alike(phrase, phrases[0], size) }
  claim result <= size
  claim every phrase in phrases { language.has_no_comma_before(phrase, result) }

  separators = language.separators()
  for at in 0..size {
    if separators.any(separator => starts_in_any(phrases, separator, at, size)) { return at }
  }

  size
}

// The bytes in common rule out most places, with no need to look at every phrase.
fn starts_in_any(phrases: [Text], separator: Str, at: Size, common: Size) -> Bool {
  proved require every phrase in phrases { begin_alike(phrase, phrases[0], common) }
  claim result == any phrase in phrases { appears_at(phrase, separator, at) }

  separator.bytes.starts_with(phrases[0].bytes[at..common].first_items(separator.size))
    and phrases.any(phrase => phrase.bytes[at..].starts_with(separator))
}
