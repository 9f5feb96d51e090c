// Tries the rules in NOTES.md on generated input, by looking only at the text and its spans.

import conjoin {
  Fragment, Item, Language, Options, Shared, all_of, all_of_items, english, join, one_of_items,
  phrase,
}
import random { Rng }
import ./support/choices { pick }
import ./support/languages { czech, japanese, wordy }

const pieces: List<Text> = [
  "the",
  "a",
  "to",
  "and",
  "or",
  "red",
  "blue",
  "team",
  "team",
  "New",
  "York",
  "Jean",
  "Luc",
  "2",
  "thé",
  "thè",
  "赤",
  "(old)",
  "Ann’s",
  "x:",
  "x;",
  "not",
  "€5",
  "½",
  "é.txt",
  "\u{200e}",
]

const gaps: List<Text> = [
  " ",
  " ",
  " ",
  " ",
  " ",
  " ",
  "-",
  "-",
  ", ",
  "、",
  " ، ",
  " as well as ",
  " & ",
  "\u{a0}– ",
  "  ",
  "\u{a0}",
  " \u{a0} ",
  "",
]

const names: List<Text> = ["New York", "York York", "Jean-Luc", "red team", "to the"]
const options = Options { plurals: Map.of_pairs([("team", "teams")]), protected_names: names }

// The phrases of a group mostly begin and end alike, so that there's something to factor.
fn random_item(edit rng: Rng, depth: Int, edit phrases: List<Text>) -> Item {
  var beginning = "", ending = "", items = List<Item>()
  for _ in 0..rng.below(3) {
    beginning += pick(edit rng, pieces + names) + pick(edit rng, gaps)
  }

  for _ in 0..rng.below(3) {
    ending += pick(edit rng, gaps) + pick(edit rng, pieces + names)
  }

  for _ in 0..=rng.below(3) {
    if depth > 0 and rng.below(3) == 0 {
      items.push(random_item(edit rng, depth - 1, edit phrases))
    } else {
      middle = if rng.below(8) == 0 and not ending.is_empty() {
        pick(edit rng, gaps)
      } else {
        pick(edit rng, pieces)
      }

      phrases.push(beginning + middle + ending)
      items.push(phrase(beginning + middle + ending))
    }
  }

  if rng.below(2) == 0 { all_of_items(items) } else { one_of_items(items) }
}

// The generator's only invisible character, apart from spaces, is a direction mark.
fn is_invisible(text: Str) -> Bool { text.replace("\u{200e}", "").is_blank() }

// Returns none if any of the item's phrases is invisible, having checked that it's refused.
fn join_visible(
  item: Item,
  phrases: [Text],
  language: Language,
  gathers_runs: Bool = false,
) -> Fragment? {
  if not phrases.any(text => is_invisible(text)) {
    return join(item, Options { ..options, language, gathers_runs })
  }

  expect join(item, Options { ..options, language, gathers_runs }) fails :blank_phrase
  none
}

// Returns shared words as a reader sees them, with the one plural undone.
fn as_read(list: Fragment, shared: Shared?) -> Text {
  words = shared else return ""
  list.text_at(words.span).replace("teams", "team")
}

test "phrases can be read back in order, and names stay whole" (seed: u32) {
  language = each(english, czech, japanese, wordy)
  gathers_runs = each(false, true)
  var rng = random.new(seed)
  for _ in 0..50 {
    var phrases = List<Text>()
    item = random_item(edit rng, 3, edit phrases)
    list = join_visible(item, phrases, language, gathers_runs) else continue
    expect list.restore() == phrases
    for index, placement in list.phrases {
      own_part = list.text_at(placement.span)
      parts: List<Text> = [
        as_read(list, placement.beginning),
        own_part,
        as_read(list, placement.ending),
      ]
      expect parts.join("") == phrases[index]
      expect not is_invisible(own_part)
      expect index == 0 or list.phrases[index - 1].span.end < placement.span.start
      for name in names {
        expect parts.sum(part => part.count(name)) == phrases[index].count(name)
      }
    }
  }
}

test "if any phrase has a comma, there's a semicolon between every two" (seed: u32) {
  language = each(english, czech, japanese, wordy)
  var rng = random.new(seed)
  for _ in 0..50 {
    var phrases = List<Text>()
    item = random_item(edit rng, 0, edit phrases)
    list = join_visible(item, phrases, language) else continue
    has_comma = phrases.any(text => text.has(',') or text.contains(language.comma))
    for index in 1..phrases.size {
      between = list.text[list.phrases[index - 1].span.end..list.phrases[index].span.start]
      expect between.contains(language.semicolon) == has_comma
    }
  }
}

test "an \"and\" list has each number and linking word as often as its phrases do" (seed: u32) {
  language = each(english, czech, japanese, wordy)
  var rng = random.new(seed)
  for _ in 0..50 {
    var phrases = List<Text>()
    _ = random_item(edit rng, 0, edit phrases)
    list = join_visible(all_of(phrases), phrases, language) else continue
    for word in ["2", "€5", "½", "&"] {
      expect list.text.count(word) >= phrases.sum(text => " {text} ".count(" {word} "))
    }
  }
}

test "any item and any options give a fragment or a problem" (item: Item, any_options: Options) {
  list = join(item, any_options) catch _ { return }
  expect list.restore().all(text => not text.is_blank())
  expect list.groups.all(span => list.text.slice(span.start, span.end) is not none)
}

type Word = red | blue | team

// Each phrase has one word of its own, so all the rest should be shared.
test "every ordinary word in common is factored out" (before: List<Word>, after: List<Word>) {
  beginning = before.map(word => "{word.name} ").join("")
  ending = after.map(word => " {word.name}").join("")
  list = join(all_of(["{beginning}old{ending}", "{beginning}odd{ending}"]))
  expect list.text == "{beginning}old and odd{ending}"
}
