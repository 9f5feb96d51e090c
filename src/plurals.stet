// Makes a shared noun plural, as in "the red and blue teams" or "chapters 1 and 2". A wrong plural
// changes what's said, so where it's unclear which noun the items describe, none is changed.

import ./cuts { Cuts, begin_alike, end_alike }
import ./fragment { SharedWords, Span }
import ./names { is_protected, touches_name }
import ./options { Options }
import ./vocabulary { Vocabulary }
import ./words

// A noun's place among the shared words, and what to write there.
pub data Plural { noun: Span, form: Text }

// Returns the shared words as they'll be written.
pub fn apply(original: Str, plural: Plural?) -> SharedWords {
  Plural { noun, form } = plural else return SharedWords { text: original }
  SharedWords { text: original[..noun.start] + form + original[noun.end..], singular: original }
}

// Finds the "team" of "the red team in Leeds" and "the blue team in Leeds".
pub fn find_in_ending(phrases: [Text], cuts: Cuts, options: Options) -> Plural? {
  proved require every phrase in phrases { end_alike(phrase, phrases[0], cuts.ending) }
  claim if result is some(plural) {
    every phrase in phrases {
      plural.is_allowed(phrase, phrase.size - cuts.ending, phrase.size, options)
    }
  }

  vocabulary = options.language.vocabulary
  ending = cuts.ending_of(phrases[0])
  noun = try head_noun(ending, vocabulary)
  form = try plural_of(ending[noun.start..noun.end], options)
  for phrase in phrases {
    // The items of "to and from work" don't describe the work.
    if vocabulary.is_preposition(words.last(cuts.own_part_of(phrase), :ascii_space)) { return none }
    start = phrase.size - cuts.ending
    if not can_be_plural(phrase, start + noun.start, start + noun.end, options) { return none }
  }

  Plural { noun, form }
}

// Finds the "chapter" of "chapter 1" and "chapter 2", but not of "chapter 1 notes".
pub fn find_in_beginning(phrases: [Text], cuts: Cuts, options: Options) -> Plural? {
  proved require every phrase in phrases { begin_alike(phrase, phrases[0], cuts.beginning) }
  claim if result is some(plural) {
    every phrase in phrases { plural.is_allowed(phrase, 0, cuts.beginning, options) }
  }

  if head_noun(cuts.ending_of(phrases[0]), options.language.vocabulary) is not none { return none }
  beginning = try cuts.beginning_of(phrases[0]).strip_suffix(" ")
  singular = words.last(beginning, :ascii_space)
  if singular.is_empty() { return none }
  form = try plural_of(singular, options)
  noun = Span { start: beginning.size - singular.size, end: beginning.size }
  for phrase in phrases {
    if not is_label(cuts.own_part_of(phrase)) { return none }
    if not can_be_plural(phrase, noun.start, noun.end, options) { return none }
  }

  Plural { noun, form }
}

// A blank plural counts as none, since writing it would drop the noun.
fn plural_of(singular: Str, options: Options) -> Text? {
  form = try options.plurals.get(singular)
  if words.looks_blank(form) { none } else { form }
}

// Returns the last whole word before another noun phrase starts. An ending such as " of the team"
// has none, since its team is the same for every item. A possessive is the last word of its noun
// phrase, so the noun of " team captain's hat" is "captain's".
fn head_noun(ending: Str, vocabulary: Vocabulary) -> Span? {
  claim if result is some(found) {
    found.start > 0 and words.is_word(ending, found.start, found.end)
  }

  var noun: Span? = none
  var start = 0
  for word in ending.split(' ') {
    invariant if _rest.remaining().size > 0 {
      0 <= start <= ending.size
        and _rest.remaining() == ending.bytes[start..].parts(' ')
        and (start == 0 or ending[start - 1] == ' ')
    }

    // What comes before the first space is only part of a hyphenated word.
    if start > 0 and not word.is_empty() {
      if vocabulary.starts_noun_phrase(word) { break }
      noun = Span { start, end: start + word.size }
    }

    if words.has_apostrophe(word) { break }
    start += word.size + 1
  }

  noun
}

fn is_label(own_part: Str) -> Bool {
  is_one_word = not own_part.has(' ') and not own_part.ends_with("-")
  is_one_word and (words.starts_with_digit(own_part) or words.starts_with_capital(own_part))
}

fn can_be_plural(phrase: Str, start: Size, end: Size, options: Options) -> Bool {
  not phrase[..start].split(' ').any(word => options.language.vocabulary.is_singular(word))
    and not is_protected(phrase, start, end, options.protected_names)
}

// Whether the words at start..end of a phrase may be written this way. They have to be unchanged,
// apart from one plural.
pub spec fn can_be_written_as(
  written: [u8],
  phrase: [u8],
  start: Int,
  end: Int,
  options: Options,
) -> Bool {
  if not 0 <= start <= end <= phrase.size { return false }
  original = phrase[start..end]
  written == original or any plural: Plural {
    plural.is_allowed(phrase, start, end, options)
      and written == original[..plural.noun.start] + plural.form + original[plural.noun.end..]
  }
}

// Whether this replaces one whole word among those at start..end of a phrase, outside any protected
// name, with the plural that the caller gave for it.
spec fn Plural.is_allowed(self, phrase: [u8], start: Int, end: Int, options: Options) -> Bool {
  from = start + @noun.start
  to = start + @noun.end
  to <= end
    and words.is_word(phrase, from, to)
    and not touches_name(phrase, from, to, options.protected_names)
    and not words.shows_nothing(@form)
    and any singular: Text {
      singular == phrase[from..to] and options.plurals.get(singular) == @form
    }
}
