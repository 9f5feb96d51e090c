// Makes a shared noun plural, as in "the red and blue teams" or "chapters 1 and 2". A wrong plural
// changes what's said, so where it's unclear which noun the items describe, none is changed.

import ./factoring { Cuts }
import ./fragment { SharedWords, Span }
import ./names { is_protected }
import ./options { Options }
import ./vocabulary { Vocabulary }
import ./words

// A noun's place among the shared words, and what to write there.
pub data Plural { noun: Span, form: Text }

// Returns the shared words as they'll be written.
pub fn apply(original: Str, plural: Plural?) -> SharedWords {
  Plural { noun, form } = plural else return SharedWords { text: original }
  SharedWords { text: original[..noun.start] + form + original[noun.end..], singular: original }
}

// Finds the "team" of "the red team in Leeds" and "the blue team in Leeds".
pub fn find_in_ending(phrases: [Text], cuts: Cuts, options: Options) -> Plural? {
  ending = cuts.ending_of(phrases[0])
  noun = try head_noun(ending, options.language.vocabulary)
  form = try plural_of(ending[noun.start..noun.end], options)
  for phrase in phrases {
    start = phrase.size - cuts.ending
    if not can_be_plural(phrase, start + noun.start, start + noun.end, options) { return none }
  }

  Plural { noun, form }
}

// Finds the "chapter" of "chapter 1" and "chapter 2", but not of "chapter 1 notes".
pub fn find_in_beginning(phrases: [Text], cuts: Cuts, options: Options) -> Plural? {
  if head_noun(cuts.ending_of(phrases[0]), options.language.vocabulary) is not none { return none }
  beginning = try cuts.beginning_of(phrases[0]).strip_suffix(" ")
  singular = words.last(beginning)
  form = try plural_of(singular, options)
  noun = Span { start: beginning.size - singular.size, end: beginning.size }
  for phrase in phrases {
    if not is_label(cuts.own_part_of(phrase)) { return none }
    if not can_be_plural(phrase, noun.start, noun.end, options) { return none }
  }

  Plural { noun, form }
}

// A blank plural counts as none, since writing it would drop the noun.
fn plural_of(singular: Str, options: Options) -> Text? {
  form = try options.plurals.get(singular)
  if form.is_blank() { none } else { form }
}

// Returns the last whole word before another noun phrase starts. An ending such as " of the team"
// has none, since its team is the same for every item.
fn head_noun(ending: Str, vocabulary: Vocabulary) -> Span? {
  var noun: Span? = none
  var start = 0
  for word in ending.split(' ') {
    if vocabulary.starts_noun_phrase(word) or words.has_apostrophe(word) { break }

    // What comes before the first space is only part of a hyphenated word.
    if start > 0 and not word.is_empty() { noun = Span { start, end: start + word.size } }
    start += word.size + 1
  }

  noun
}

fn is_label(own_part: Str) -> Bool {
  is_one_word = not own_part.has(' ') and not own_part.ends_with("-")
  is_one_word and (words.starts_with_digit(own_part) or words.starts_with_capital(own_part))
}

fn can_be_plural(phrase: Str, start: Size, end: Size, options: Options) -> Bool {
  not phrase[..start].split(' ').any(word => options.language.vocabulary.is_singular(word))
    and not is_protected(phrase, start, end, options.protected_names)
}
