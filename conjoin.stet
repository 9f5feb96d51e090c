// Joins phrases into a natural list, and says where each one went.

pub module

import ./src/fragment
import ./src/language
import ./src/punctuation

pub type Fragment = fragment.Fragment
pub type Placement = fragment.Placement
pub type Span = fragment.Span
pub type Language = language.Language
pub type Pattern = language.Pattern
pub type Joint = language.Joint

pub const english: Language = language.english

pub data Options { language: Language = english }

pub type Item = all_of(List<Text>) | one_of(List<Text>)

// Groups phrases under "and".
pub fn all_of(phrases: [Text]) -> Item { :all_of(phrases) }

// Groups phrases under "or".
pub fn one_of(phrases: [Text]) -> Item { :one_of(phrases) }

// Writes an item as a sentence fragment.
pub fn join(item: Item, options: Options = Options {}) -> Fragment {
  match item {
    :all_of(phrases) => write_group(phrases, options.language.and_pattern, options)
    :one_of(phrases) => write_group(phrases, options.language.or_pattern, options)
  }
}

fn write_group(phrases: [Text], pattern: Pattern, options: Options) -> Fragment {
  if phrases is [only] { return fragment.of_phrase(only) }
  punctuation.join(phrases.map(phrase => fragment.of_phrase(phrase)), pattern, options.language)
}
