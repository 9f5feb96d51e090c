// Long lists, long phrases and deep nesting.

import conjoin { Options, all_of, join, one_of_items, phrase }

test "a list of 100,000 phrases is factored" {
  phrases = List.filled_by(100_000, number => "the x{number} team")
  list = join(all_of(phrases), Options { plurals: Map.of_pairs([("team", "teams")]) })
  expect list.text.starts_with("the x0, x1, ") and list.text.ends_with(" and x99999 teams")
  expect list.restore() == phrases
}

// Work that grew with the square of the runs' length or number would run out of time here.
test "100,000 phrases are gathered into runs, however long those are" {
  run_size = each(2, 50_000)
  phrases = List.filled_by(100_000, number => "x{number} team{number / run_size}")
  list = join(all_of(phrases), Options { gathers_runs: true })
  expect list.runs.size == 100_000 / run_size
  expect list.restore() == phrases
}

test "phrases of 100,000 words are factored" {
  filler = "word ".repeat(50_000)
  list = join(all_of(["{filler}x {filler}z", "{filler}y {filler}z"]))
  expect list.text == "{filler}x and y {filler}z"
}

test "a file's name with a million hyphens is left whole" {
  stem = "b-".repeat(1_000_000)
  expect join(all_of(["{stem}x.txt", "{stem}y.txt"])).text == "{stem}x.txt and {stem}y.txt"
}

// Work that grew with the square of a phrase's size would run out of time here.
test "a long phrase takes little time, however many places it can't be cut at" {
  filler = each("b-", "one-", "the ", "000 ", "b  ", "\u{200e} ").repeat(250_000)
  (before, after) = each((filler, ""), ("", filler))
  code = each("", ".txt")
  phrases: List<Text> = ["{before}x{after}z{code}", "{before}y{after}z{code}"]
  expect join(all_of(phrases)).restore() == phrases
}

test "a long phrase takes little time if it's full of paths, full stops, sign words or marks" {
  filler = each("a/b ", "1.", "minus 5 ", "*-", "b\u{a0}").repeat(50_000)
  (before, after) = each((filler, ""), ("", filler))
  phrases: List<Text> = ["{before}x{after}z/z", "{before}y{after}z/z"]
  expect join(all_of(phrases), Options { starts_sentence: true }).restore() == phrases
}

test "groups can be nested 1,000 deep" {
  var item = phrase("x")
  for _ in 0..1000 { item = one_of_items([item, phrase("y")]) }
  list = join(item)
  expect list.phrases.size == 1001 and list.groups.size == 1000
}

test "a capital is found after a million marks" {
  marks = "(\u{200e}".repeat(500_000)
  list = join(all_of(["{marks}tea", "milk"]), Options { starts_sentence: true })
  expect list.text == "{marks}Tea and milk"
}
