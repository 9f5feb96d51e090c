// Tries every way to group a few phrases, and checks that each has its own, clean punctuation.

import conjoin { Item, Language, Options, all_of_items, english, join, one_of_items, phrase }
import ./support/languages { czech, german, japanese, wordy }
import ./support/run_model { with_runs_nested }

// Returns every tree over these phrases in which each group has two items or more.
fn groupings(phrases: [Text]) -> List<Item> {
  if phrases is [only] { return [phrase(only)] }
  var trees = List<Item>()
  for items in rows(phrases, longest_first: phrases.size - 1) {
    trees.push(all_of_items(items))
    trees.push(one_of_items(items))
  }

  trees
}

// Returns every row of trees that covers these phrases.
fn rows(phrases: [Text], longest_first: Int) -> List<List<Item>> {
  if phrases.is_empty() { return [[]] }
  var found = List<List<Item>>()
  for size in 1..=longest_first {
    rests = rows(phrases[size..], longest_first: phrases.size - size)
    for first in groupings(phrases[..size]) {
      for rest in rests { found.push([first] + rest) }
    }
  }

  found
}

fn expect_all_differ(trees: [Item], language: Language, starts_sentence: Bool = false) {
  options = Options { language, starts_sentence }
  var seen = Set<Text>()
  for tree in trees {
    text = join(tree, options).text
    expect not seen.has(text)
    seen.add(text)
  }
}

test "no two groupings of seven phrases read the same" {
  trees = groupings(["b", "c", "d", "e", "f", "g", "h"])
  expect trees.size == 24_850
  expect_all_differ(
    trees,
    each(english, Language { ..english, has_serial_comma: true }, czech, german, japanese, wordy),
  )
}

test "no two groupings of five phrases read the same when any of them have commas" {
  var phrases = List<Text>()
  for name in ["b", "c", "d", "e", "f"] { phrases.push("in {name}{each(" town", ", Texas")}") }
  expect_all_differ(groupings(phrases), english)
}

test "no two groupings of four phrases read the same when they have separators of their own" {
  var phrases = List<Text>()
  for name in ["b", "c", "d", "e"] {
    phrases.push("{name}{each("", " and x", " or x", ", x", "; x")}")
  }

  expect_all_differ(groupings(phrases), english)
}

test "no two groupings read the same when phrases imitate the list's openers and brackets" {
  var phrases = List<Text>()
  for name in ["b", "c", "d", "e"] {
    phrases.push(each("either {name}", "both {name}", "({name}; x", "{name})"))
  }

  expect_all_differ(groupings(phrases), english)
}

test "no two groupings read the same when phrases repeat, or are what sharing leaves of others" {
  var phrases = List<Text>()
  for _ in 0..4 {
    phrases.push(each("red", "red team", "the red team", "the blue team"))
  }

  expect_all_differ(groupings(phrases), english)
}

test "no grouping puts two marks in a row" {
  language = each(english, czech, german, japanese, wordy)
  options = Options { language: Language { ..language, has_serial_comma: each(false, true) } }
  marks = [language.comma, language.semicolon]
  for tree in groupings(["b", "c", "d, x", "e", "f"]) {
    text = join(tree, options).text
    expect marks.all(first => marks.all(second => not text.contains(first + second)))
  }
}

// Undoes any nesting of "and" directly within "and", or of "or" within "or".
fn flattened(item: Item) -> Item {
  :group(conjunction, items) = item else return item
  var flat = List<Item>()
  for inner in items.map(flattened) {
    if inner is :group(kind, nested) and kind == conjunction {
      flat.extend(nested)
    } else {
      flat.push(inner)
    }
  }

  :group(conjunction, flat)
}

fn expect_only_runs_read_alike(trees: [Item], language: Language, starts_sentence: Bool = false) {
  options = Options { language, gathers_runs: true, starts_sentence }
  var seen = Map<Text, Item>()
  for tree in trees {
    earlier = seen.get_or_insert(join(tree, options).text, tree)
    if earlier == tree { continue }
    expect flattened(earlier) == flattened(tree)
    expect with_runs_nested(earlier, options) == with_runs_nested(tree, options)
  }
}

test "a run only reads like a group that's nested under the same conjunction" {
  phrases = each(
    "b tea/c tea/d tea/e tea/f tea/g tea",
    "go b/go c/go d/go e/go f/go g",
    "b tea/c tea/go d/go e/f jam/g jam",
    "b/c tea/d tea/e/f jam/g jam",
    "b/c/d tea/e tea/f tea/g",
    "b/go c/go d/e tea/f tea/g",
  )
  expect_only_runs_read_alike(
    groupings(phrases.split('/').map(text => Text(text))),
    each(english, Language { ..english, has_serial_comma: true }, czech, german, japanese, wordy),
  )
}

test "runs don't blur a grouping when phrases repeat, or imitate a run or its opener" {
  var phrases = List<Text>()
  for _ in 0..4 {
    phrases.push(each("b", "b tea", "go b", "b and b tea", "both b tea", "either b tea"))
  }

  expect_only_runs_read_alike(groupings(phrases), english)
}

test "a capital doesn't make an opener read like a phrase that has one" {
  var phrases: List<Text> = [each("b", "Both", "Both b", "Both Both", "Either", "Either Either")]
  for _ in 0..2 { phrases.push(each("b", "both b", "b Both", "b Either")) }
  trees = groupings(phrases + ["b"])
  expect_all_differ(trees, english, starts_sentence: true)
  expect_only_runs_read_alike(trees, english, starts_sentence: true)
}
