// Checks the capital against a slow model, which starts from the list with the option off. It looks
// for names and paths in the phrases as they were given, and counts spans in characters.

import conjoin { Fragment, Item, all_of_items, one_of_items, phrase }
import random { Rng }
import unicode
import ./choices { pick }

const pieces: List<Text> = [
  "the", "tea", "Tea", "team", "2", "#x", "ıs", "ɐ", "ⱥb", "ǆ", "ß", "赤", "eBay", "van Gogh",
  "a/b", "ı.txt", "a.txt.", "log.1", "сайт.рф",
]

const marks: List<Text> = ["", "", "", "", "", "(", "（", "« ", "\u{200e}", " "]
const gaps: List<Text> = [" ", " ", " ", " ", "-", "-", ", ", "; ", "\u{a0}"]
pub const small_names: List<Text> = ["eBay", "van Gogh", "(tea", "ɐ-tea"]

pub fn random_item_to_capitalize(edit rng: Rng, depth: Int) -> Item {
  var beginning = pick(edit rng, marks), ending = "", items = List<Item>()
  if rng.below(2) == 0 { beginning += pick(edit rng, pieces) + pick(edit rng, gaps) }
  if rng.below(2) == 0 { ending += pick(edit rng, gaps) + pick(edit rng, pieces) }
  for _ in 0..=rng.below(4) {
    items.push(match rng.below(6) {
      0 if depth > 0 => random_item_to_capitalize(edit rng, depth - 1)
      1 => phrase(pick(edit rng, pieces + ["(", "«"]))
      else => phrase(beginning + pick(edit rng, pieces) + ending)
    })
  }

  if rng.below(2) == 0 { all_of_items(items) } else { one_of_items(items) }
}

// Whether a phrase has a name, or one of the generator's paths or file names, at this byte.
fn is_kept_in(given: Str, at: Int) -> Bool {
  for name in small_names {
    for start in 0..=at {
      if at < start + name.size and given.bytes[start..].starts_with(name) { return true }
    }
  }

  spaces_before = given[..at].count(" ") + given[..at].count("\u{a0}")
  word = given.replace("\u{a0}", " ").split(' ').list()[spaces_before]
  word.contains("/") or word.contains(".")
}

// The generator's one plural starts as its noun does, so the letter is at the same place in both.
fn is_kept(list: Fragment, at: Int) -> Bool {
  for index, given in list.restore() {
    placement = list.phrases[index]
    var offset = 0
    for part in [placement.beginning?.span, placement.span, placement.ending?.span] {
      span = part else continue
      if span.start <= at < span.end and is_kept_in(given, offset + at - span.start) { return true }
      offset += span.end - span.start
    }
  }

  false
}

pub fn with_capital(list: Fragment, open_bracket: Str) -> Text {
  var text = "", is_at_start = true
  for (at, c) in unicode.char_indices(list.text) {
    is_small = unicode.category(c).label == "Ll"
    text.push_char(
      if is_at_start and is_small and not is_kept(list, at) { unicode.title_char(c) } else { c }
    )
    if not " \u{a0}\u{200e}([\"'“‘„«¿¡{open_bracket}".contains("{c}") { is_at_start = false }
  }

  text
}

pub fn spans_in_chars(list: Fragment) -> List<(Int, Int)> {
  var spans = list.groups + list.runs
  for placement in list.phrases {
    spans.push(placement.span)
    spans.append([placement.beginning, placement.ending].filter_map(shared => shared?.span))
  }

  spans.map(span => (list.text[..span.start].char_count(), list.text[..span.end].char_count()))
}
