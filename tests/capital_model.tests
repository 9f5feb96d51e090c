// Checks the capital against a slow model, which starts from the list with the option off. It looks
// for names and paths in the phrases as they were given, and counts spans in characters.

import conjoin { Fragment, Item, Options, all_of_items, english, join, one_of_items, phrase }
import random { Rng }
import unicode
import ./support/choices { pick }
import ./support/languages { czech, japanese, wordy }

const pieces: List<Text> = [
  "the", "tea", "Tea", "team", "2", "#x", "ıs", "ɐ", "ⱥb", "ǆ", "ß", "赤", "eBay", "van Gogh",
  "a/b", "ı.txt", "a.txt.", "log.1", "сайт.рф",
]

const marks: List<Text> = ["", "", "", "", "", "(", "（", "« ", "\u{200e}", " "]
const gaps: List<Text> = [" ", " ", " ", " ", "-", "-", ", ", "; ", "\u{a0}"]
const names: List<Text> = ["eBay", "van Gogh", "(tea", "ɐ-tea"]

fn random_item(edit rng: Rng, depth: Int) -> Item {
  var beginning = pick(edit rng, marks), ending = "", items = List<Item>()
  if rng.below(2) == 0 { beginning += pick(edit rng, pieces) + pick(edit rng, gaps) }
  if rng.below(2) == 0 { ending += pick(edit rng, gaps) + pick(edit rng, pieces) }
  for _ in 0..=rng.below(4) {
    items.push(match rng.below(6) {
      0 if depth > 0 => random_item(edit rng, depth - 1)
      1 => phrase(pick(edit rng, pieces + ["(", "«"]))
      else => phrase(beginning + pick(edit rng, pieces) + ending)
    })
  }

  if rng.below(2) == 0 { all_of_items(items) } else { one_of_items(items) }
}

// Whether a phrase has a name, or one of the generator's paths or file names, at this byte.
fn is_kept_in(given: Str, at: Int) -> Bool {
  for name in names {
    for start in 0..=at {
      if at < start + name.size and given.bytes[start..].starts_with(name) { return true }
    }
  }

  spaces_before = given[..at].count(" ") + given[..at].count("\u{a0}")
  word = given.replace("\u{a0}", " ").split(' ').list()[spaces_before]
  word.contains("/") or word.contains(".")
}

// The generator's one plural starts as its noun does, so the letter is at the same place in both.
fn is_kept(list: Fragment, at: Int) -> Bool {
  for index, given in list.restore() {
    placement = list.phrases[index]
    var offset = 0
    for part in [placement.beginning?.span, placement.span, placement.ending?.span] {
      span = part else continue
      if span.start <= at < span.end and is_kept_in(given, offset + at - span.start) { return true }
      offset += span.end - span.start
    }
  }

  false
}

fn with_capital(list: Fragment, open_bracket: Str) -> Text {
  var text = "", is_at_start = true
  for (at, c) in unicode.char_indices(list.text) {
    is_small = unicode.category(c).label == "Ll"
    text.push_char(
      if is_at_start and is_small and not is_kept(list, at) { unicode.title_char(c) } else { c }
    )
    if not " \u{a0}\u{200e}([\"'“‘„«¿¡{open_bracket}".contains("{c}") { is_at_start = false }
  }

  text
}

fn spans_in_chars(list: Fragment) -> List<(Int, Int)> {
  var spans = list.groups + list.runs
  for placement in list.phrases {
    spans.push(placement.span)
    spans.append([placement.beginning, placement.ending].filter_map(shared => shared?.span))
  }

  spans.map(span => (list.text[..span.start].char_count(), list.text[..span.end].char_count()))
}

test "the capital is where the model puts it, and every span keeps its place" (seed: u32) {
  options = Options {
    language: each(english, czech, japanese, wordy),
    plurals: Map.of_pairs([("team", "teams")]),
    protected_names: names,
    gathers_runs: each(false, true),
  }

  var rng = random.new(seed)
  for _ in 0..50 {
    item = random_item(edit rng, 2)
    plain = join(item, options)
    list = join(item, Options { ..options, starts_sentence: true })
    expect list.text == with_capital(plain, options.language.open_bracket)
    expect spans_in_chars(list) == spans_in_chars(plain)
    expect list.restore() == plain.restore()
    expect (list.capital is none) == (list.text == plain.text)
  }
}

test "any list has the same problem, or differs in one letter at most" (
  item: Item,
  options: Options,
) {
  starting = Options { ..options, starts_sentence: true }
  plain = join(item, Options { ..options, starts_sentence: false }) catch problem {
    match problem {
      :blank_phrase => expect join(item, starting) fails :blank_phrase
      :empty_group => expect join(item, starting) fails :empty_group
    }

    return
  }

  before = plain.text.char_list()
  after = join(item, starting).text.char_list()
  expect after.size == before.size
  changed = List.filled_by(before.size, at => at).filter(at => after[at] != before[at])
  expect changed.size <= 1 and changed.all(at => unicode.is_letter(before[at]))
}
