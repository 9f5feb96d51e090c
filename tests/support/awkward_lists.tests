// Generates lists that mix names, numbers, separators and odd spaces, for the rules in NOTES.md
// that must always hold.

import conjoin {
  Fragment, Item, Language, Options, Shared, all_of_items, join, one_of_items, phrase,
}
import random { Rng }
import ./choices { pick }

const pieces: List<Text> = [
  "the",
  "a",
  "to",
  "and",
  "or",
  "red",
  "blue",
  "team",
  "team",
  "New",
  "York",
  "Jean",
  "Luc",
  "2",
  "thé",
  "thè",
  "赤",
  "(old)",
  "Ann’s",
  "x:",
  "x;",
  "not",
  "€5",
  "½",
  "é.txt",
  "\u{200e}",
]

const gaps: List<Text> = [
  " ",
  " ",
  " ",
  " ",
  " ",
  " ",
  "-",
  "-",
  ", ",
  "、",
  " ، ",
  " as well as ",
  " & ",
  "\u{a0}– ",
  "  ",
  "\u{a0}",
  " \u{a0} ",
  "",
]

pub const awkward_names: List<Text> = ["New York", "York York", "Jean-Luc", "red team", "to the"]

const options = Options {
  plurals: Map.of_pairs([("team", "teams")]),
  protected_names: awkward_names,
}

// The phrases of a group mostly begin and end alike, so that there's something to factor.
pub fn random_awkward_item(edit rng: Rng, depth: Int, edit phrases: List<Text>) -> Item {
  var beginning = "", ending = "", items = List<Item>()
  for _ in 0..rng.below(3) {
    beginning += pick(edit rng, pieces + awkward_names) + pick(edit rng, gaps)
  }

  for _ in 0..rng.below(3) {
    ending += pick(edit rng, gaps) + pick(edit rng, pieces + awkward_names)
  }

  for _ in 0..=rng.below(3) {
    if depth > 0 and rng.below(3) == 0 {
      items.push(random_awkward_item(edit rng, depth - 1, edit phrases))
    } else {
      middle = if rng.below(8) == 0 and not ending.is_empty() {
        pick(edit rng, gaps)
      } else {
        pick(edit rng, pieces)
      }

      phrases.push(beginning + middle + ending)
      items.push(phrase(beginning + middle + ending))
    }
  }

  if rng.below(2) == 0 { all_of_items(items) } else { one_of_items(items) }
}

// The generator's only invisible character, apart from spaces, is a direction mark.
pub fn is_invisible(text: Str) -> Bool { text.replace("\u{200e}", "").is_blank() }

// Returns none if any of the item's phrases is invisible, having checked that it's refused.
pub fn join_visible(
  item: Item,
  phrases: [Text],
  language: Language,
  gathers_runs: Bool = false,
) -> Fragment? {
  if not phrases.any(text => is_invisible(text)) {
    return join(item, Options { ..options, language, gathers_runs })
  }

  expect join(item, Options { ..options, language, gathers_runs }) fails :blank_phrase
  none
}

// Returns shared words as a reader sees them, with the one plural undone.
pub fn as_read(list: Fragment, shared: Shared?) -> Text {
  words = shared else return ""
  list.text_at(words.span).replace("teams", "team")
}
