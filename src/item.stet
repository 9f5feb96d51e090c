// The phrases that a caller passes in, and how they're grouped.

import ./words

// "And" is all_of, and "or" is one_of.
pub type Conjunction = all_of | one_of

pub type Item = phrase(Text) | group(Conjunction, List<Item>)

// Either would leave a hole in the sentence, as in "tea, and milk" for three items.
pub type Problem = blank_phrase | empty_group

Problem is Shown {
  fn text(self) -> Text {
    match self {
      :blank_phrase => "a phrase is blank"
      :empty_group => "a group inside another has no items"
    }
  }
}

// Returns the first reason that an item can't be written, if there is one.
pub fn find_problem(item: Item, is_nested: Bool) -> Problem? {
  claim (result is none) == is_complete(item, is_nested)
  claim if result is some(:blank_phrase) { has_blank_phrase(item) }
  claim if result is some(:empty_group) { has_empty_group(item, is_nested) }

  match item {
    :phrase(text) => if words.looks_blank(text) { return :blank_phrase }
    :group(_, items) => {
      if is_nested and items.is_empty() { return :empty_group }
      for inner in items {
        if find_problem(inner, true) is some(problem) { return problem }
      }
    }
  }

  none
}

// Returns an item's phrase, if it's a phrase or a group of just one.
pub fn sole_phrase(item: Item) -> Text? {
  claim if result is some(text) { phrases_of(item) == [text] }
  claim (result is not none) == is_sole(item)

  match item {
    :phrase(text) => text
    :group(_, [only]) => sole_phrase(only)
    :group(_, _) => none
  }
}

// All of an item's phrases, from left to right.
pub spec fn phrases_of(item: Item) -> [Text] {
  match item {
    :phrase(text) => [text]
    :group(_, items) => items.flat_map(inner => phrases_of(inner))
  }
}

// Whether an item is a group with no others inside it.
pub spec fn is_plain_list(item: Item) -> Bool {
  item is :group(_, items) and every inner in items { inner is :phrase(_) }
}

// Whether an item is one phrase, inside any number of groups of one.
pub spec fn is_sole(item: Item) -> Bool {
  match item {
    :phrase(_) => true
    :group(_, items) => items is [only] and is_sole(only)
  }
}

pub spec fn is_complete(item: Item, is_nested: Bool) -> Bool {
  match item {
    :phrase(text) => not words.shows_nothing(text)
    :group(_, items) => (items.size > 0 or not is_nested)
      and every inner in items { is_complete(inner, true) }
  }
}

pub spec fn has_blank_phrase(item: Item) -> Bool {
  match item {
    :phrase(text) => words.shows_nothing(text)
    :group(_, items) => any inner in items { has_blank_phrase(inner) }
  }
}

pub spec fn has_empty_group(item: Item, is_nested: Bool) -> Bool {
  :group(_, items) = item else return false
  (is_nested and items.size == 0) or any inner in items { has_empty_group(inner, true) }
}
