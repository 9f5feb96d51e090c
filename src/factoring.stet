// Searches for the longest beginning and ending that all of a group's phrases have, and that the
// rules in meaning.stet let them share. A space goes with the shared words, and a hyphen stays with
// each item.

import ./cuts {
  Cuts, Place, begin_alike, can_be_cut, can_lose_ending, can_lose_ends, end_alike, is_safe_cut,
  leaves_something, no_cuts,
}
import ./item { Conjunction }
import ./language { Language }
import ./meaning
import ./options { Options }
import ./paths { CodeFinder }

pub fn find_cuts(phrases: [Text], conjunction: Conjunction, options: Options) -> Cuts {
  require not phrases.is_empty()
  claim every phrase in phrases { can_be_cut(phrase, result, phrases[0], options) }

  language = options.language
  cuts = if meaning.can_only_share_lead_in(phrases, language) {
    find_lead_in(phrases, options)
  } else {
    find_both_ends(phrases, options)
  }

  if meaning.would_mislead(phrases, cuts, conjunction, language.vocabulary) { return no_cuts }
  cuts
}

fn find_lead_in(phrases: [Text], options: Options) -> Cuts {
  require not phrases.is_empty()
  claim every phrase in phrases {
    can_lose_ends(phrase, result, phrases[0], options.protected_names)
  }

  claim every phrase in phrases {
    options.language.has_no_comma_before(phrase, result.beginning)
  }

  claim result.ending == 0

  language = options.language
  limit = size_before_separators(phrases, beginning_limit(phrases, language), language)
  Cuts { beginning: longest_cut(phrases, :after_lead_in, limit, options), ending: 0 }
}

fn find_both_ends(phrases: [Text], options: Options) -> Cuts {
  require not phrases.is_empty()
  claim every phrase in phrases {
    can_lose_ends(phrase, result, phrases[0], options.protected_names)
  }

  // The beginning goes first, or "the team" and "the red team" would give "the and the red team".
  limit = beginning_limit(phrases, options.language)
  beginning = longest_cut(phrases, :after_words, limit, options)
  ending = ending_size(phrases, beginning, options)
  with_first_part(phrases, Cuts { beginning, ending }, limit, options)
}

// Returns how many bytes at the start are in every phrase, and in words that may be shared.
fn beginning_limit(phrases: [Text], language: Language) -> Size {
  require not phrases.is_empty()
  claim every phrase in phrases { begin_alike(phrase, phrases[0], result) }

  common = common_prefix_size(phrases)
  if meaning.is_whole_phrase(phrases.map(phrase => phrase.get(common))) { return 0 }
  shareable_prefix_size(phrases[0], common, language)
}

fn ending_size(phrases: [Text], beginning: Size, options: Options) -> Size {
  require not phrases.is_empty()
  proved require every phrase in phrases { leaves_something(phrase, beginning) }
  claim every phrase in phrases {
    can_lose_ending(phrase, result, phrases[0], options.protected_names)
  }

  claim every phrase in phrases { leaves_something(phrase, beginning + result) }

  common = common_suffix_size(phrases, beginning)
  neighbors = phrases.map(phrase => phrase.bytes[beginning..phrase.size - common].last())
  if meaning.is_whole_phrase(neighbors) { return 0 }

  limit = shareable_suffix_size(phrases[0], common, options.language)
  ending = longest_cut(phrases, :before_ending, min(limit, spare_size(phrases, beginning)), options)
  if ending == 0 { return 0 }
  cuts = Cuts { beginning, ending }
  if meaning.are_parallel(phrases, cuts, options.language.vocabulary) { ending } else { 0 }
}

// Lengthens the beginning, up to its limit, by the "state" of "state-owned" and "state-run". That
// depends on what's left of each item, so it has to wait for the ending.
fn with_first_part(phrases: [Text], cuts: Cuts, limit: Size, options: Options) -> Cuts {
  if not meaning.can_share_first_part(phrases, cuts, options.language.vocabulary) { return cuts }
  neighbors = phrases.map(phrase => cuts.own_part_of(phrase).get(limit - cuts.beginning))
  if meaning.is_whole_phrase(neighbors) { return cuts }

  most = min(limit, spare_size(phrases, cuts.ending))
  beginning = longest_cut(phrases, :after_first_part, most, options, already_cut: cuts.beginning)
  Cuts { ..cuts, beginning }
}

// Returns the most bytes, up to a limit, that the rules allow to be cut off every phrase.
fn longest_cut(
  phrases: [Text],
  place: Place,
  limit: Int,
  options: Options,
  already_cut: Size = 0,
) -> Size {
  claim if result != already_cut {
    result <= limit
      and every phrase in phrases { is_safe_cut(phrase, place, result, options.protected_names) }
  }

  if limit <= already_cut { return already_cut }
  var finders = phrases.map(phrase => CodeFinder(phrase))
  for size in reverse already_cut + 1..=limit {
    if meaning.can_cut(phrases, edit finders, place, size, options) { return size }
  }

  already_cut
}

// Returns how much one end can lose, besides the other, and still leave something of each phrase.
fn spare_size(phrases: [Text], other_end: Size) -> Int {
  claim every phrase in phrases { other_end + result < phrase.size }

  var shortest = phrases[0].size
  for phrase in phrases { shortest = min(shortest, phrase.size) }

  shortest - other_end - 1
}

fn common_prefix_size(phrases: [Text]) -> Size {
  require not phrases.is_empty()
  claim every phrase in phrases { begin_alike(phrase, phrases[0], result) }

  var size: Size = phrases[0].size
  for phrase in phrases { size = min(size, phrases[0].common_prefix(phrase).size) }

  size
}

// The beginning is left out, so that no byte is shared twice.
fn common_suffix_size(phrases: [Text], beginning: Size) -> Size {
  require not phrases.is_empty()
  claim every phrase in phrases { end_alike(phrase, phrases[0], result) }
  claim every phrase in phrases { beginning + result <= phrase.size }

  var size: Size = phrases[0].size
  for phrase in phrases {
    size = min(size, phrases[0].common_suffix(phrase[beginning..]).size)
  }

  size
}

fn shareable_prefix_size(phrase: Str, common: Size, language: Language) -> Int {
  var size = 0
  for word in phrase.split(' ') {
    if size >= common or not meaning.can_share_word_in_beginning(word, language) { break }
    size += word.size + 1
  }

  min(size, common)
}

fn shareable_suffix_size(phrase: Str, common: Size, language: Language) -> Int {
  var size = 0
  for word in reverse phrase.split(' ').list() {
    if size >= common or not meaning.can_share_word(word, language) { break }
    size += word.size + 1
  }

  min(size, common)
}

// Shortens a common beginning until no separator starts in it. A separator may have spaces, as
// " as well as " does, so it can run on into words that only some of the phrases have.
fn size_before_separators(phrases: [Text], size: Int, language: Language) -> Int {
  require not phrases.is_empty()
  proved require every phrase in phrases { begin_alike(phrase, phrases[0], size) }
  claim result <= size
  claim every phrase in phrases { language.has_no_comma_before(phrase, result) }

  separators = language.separators()
  for at in 0..size {
    if separators.any(separator => starts_in_any(phrases, separator, at, size)) { return at }
  }

  size
}

// The bytes in common rule out most places, with no need to look at every phrase.
fn starts_in_any(phrases: [Text], separator: Str, at: Size, common: Size) -> Bool {
  proved require every phrase in phrases { begin_alike(phrase, phrases[0], common) }
  claim result == any phrase in phrases { appears_at(phrase, separator, at) }

  separator.bytes.starts_with(phrases[0].bytes[at..common].first_items(separator.size))
    and phrases.any(phrase => phrase.bytes[at..].starts_with(separator))
}
