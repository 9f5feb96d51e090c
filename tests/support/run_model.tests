// A slow model of which phrases make runs. It learns what phrases would share by joining them with
// the option off, and calls none of the code that finds runs.

import conjoin { Conjunction, Fragment, Item, Options, Shared, join, phrase }
import random { Rng }
import ./choices { pick }

// Returns the same item, with each run made into a nested group.
pub fn with_runs_nested(item: Item, options: Options) -> Item {
  :group(conjunction, items) = item else return item
  :group(conjunction, stretches(items, conjunction, options).map(stretch => {
    if stretch is [only] { with_runs_nested(only, options) } else { :group(conjunction, stretch) }
  }))
}

// Splits a group's items into runs, and stretches of one.
fn stretches(items: [Item], conjunction: Conjunction, options: Options) -> List<List<Item>> {
  is_plain = items.all(item => lone_phrase(item) is not none)
  if is_plain and has_main_word(would_share(items, conjunction, options), options) {
    return items.map(item => [item])
  }

  var found = List<List<Item>>()
  for item in items {
    if found.last() is some(stretch) and can_take(stretch, item, conjunction, options) {
      found[found.size - 1].push(item)
    } else {
      found.push([item])
    }
  }

  found
}

fn can_take(stretch: [Item], next: Item, conjunction: Conjunction, options: Options) -> Bool {
  run = stretch + [next]
  if not run.all(item => lone_phrase(item) is some(text) and not has_separator(text, options)) {
    return false
  }

  shared = would_share(run[..2], conjunction, options)
  judged = if run.size > 4 { run[..2] + run[run.size - 2..] } else { run }
  has_main_word(shared, options) and would_share(judged, conjunction, options) == shared
}

fn lone_phrase(item: Item) -> Text? {
  match item {
    :phrase(text) => text
    :group(_, [only]) => lone_phrase(only)
    else => none
  }
}

fn has_separator(text: Str, options: Options) -> Bool {
  language = options.language
  var separators: List<Text> = [",", ";", language.comma, language.semicolon]
  for patterns in [language.and_patterns, language.or_patterns] {
    for pattern in [
      patterns.plain,
      patterns.nested_pair else patterns.plain,
      patterns.nested_series else patterns.plain,
    ] {
      separators.push(pattern.conjunction.trim_prefix(language.comma))
    }
  }

  separators.any(separator => text.contains(separator))
}

pub data Words { beginning: Text = "", ending: Text = "" }

fn would_share(items: [Item], conjunction: Conjunction, options: Options) -> Words {
  shared_words(join(:group(conjunction, items), Options { ..options, gathers_runs: false }))[0]
}

// Returns what each phrase shares, before any plural.
fn shared_words(list: Fragment) -> List<Words> {
  list.phrases.map(placement => Words {
    beginning: as_given(list, placement.beginning),
    ending: as_given(list, placement.ending),
  })
}

fn as_given(list: Fragment, shared: Shared?) -> Text {
  words = shared else return ""
  words.singular else Text(list.text_at(words.span))
}

fn has_main_word(words: Words, options: Options) -> Bool {
  vocabulary = options.language.vocabulary
  minor = vocabulary.articles + vocabulary.determiners + vocabulary.prepositions
  "{words.beginning} {words.ending}".lower_ascii()
    .replace("-", " ")
    .words()
    .any(word => not minor.has(word))
}

// What each phrase shares, and the indexes of the phrases in each run.
pub data Sharing { words: List<Words> = [], runs: List<List<Int>> = [] }

pub fn Sharing.add_expected(edit self, item: Item, options: Options) {
  :group(conjunction, items) = item else {
    @words.push(Words {})
    return
  }

  found = stretches(items, conjunction, options)
  if found.size == items.size and items.all(inner => lone_phrase(inner) is not none) {
    @words.grow_by(items.size, would_share(items, conjunction, options))
    return
  }

  for stretch in found {
    if stretch is [only] {
      @add_expected(only, options)
    } else {
      first = @words.size
      @runs.push(List.filled_by(stretch.size, offset => first + offset))
      @words.grow_by(stretch.size, would_share(stretch, conjunction, options))
    }
  }
}

pub fn sharing_of(list: Fragment) -> Sharing {
  indexes = List.filled_by(list.phrases.size, index => index)
  Sharing {
    words: shared_words(list),
    runs: list.runs.map(run => indexes.filter(index => {
      span = list.phrases[index].span
      span.start < run.end and run.start < span.end
    })),
  }
}

const beginnings: List<Text> = [
  "", "", "the ", "The old ", "by our ", "go to ", "New ", "state-", "in-", "2 ",
]

const middles: List<Text> = ["red", "blue", "red", "blue", "gray", "old red", "York", "thé", "7"]

const odd_middles: List<Text> = [
  "not red", "x of y", "x & y", "x, y", "x; y", "x、y", "x or y", "x nebo y", "x as well as y",
]

const endings: List<Text> = ["", "", " team", " team", " chess team", "-order", "-in", " paid $5"]

// Neighbors mostly begin and end alike, so that there are runs of every length.
pub fn random_item_with_runs(edit rng: Rng, depth: Int) -> Item {
  var beginning = pick(edit rng, beginnings), ending = pick(edit rng, endings), items = List<Item>()
  for _ in 0..=rng.below(9) {
    if rng.below(5) == 0 { beginning = pick(edit rng, beginnings) }
    if rng.below(5) == 0 { ending = pick(edit rng, endings) }
    is_odd = rng.below(8) == 0
    next = phrase(beginning + pick(edit rng, if is_odd { odd_middles } else { middles }) + ending)
    items.push(match rng.below(8) {
      0 if depth > 0 => random_item_with_runs(edit rng, depth - 1)
      1 => :group(:one_of, [next])
      else => next
    })
  }

  :group(if rng.below(2) == 0 { :all_of } else { :one_of }, items)
}
