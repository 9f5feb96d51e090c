import conjoin {
  Language, Options, Pattern, Patterns, all_of, all_of_items, join, one_of, one_of_items, phrase,
}

pub const german = Language {
  and_patterns: Patterns {
    plain: Pattern { conjunction: " und " },
    nested_pair: Pattern { opener: "sowohl ", conjunction: " als auch " },
  },
  or_patterns: Patterns {
    plain: Pattern { conjunction: " oder " },
    nested_pair: Pattern { opener: "entweder ", conjunction: " oder " },
  },
}

// This has no spaces and no openers, and its own marks.
pub const japanese = Language {
  and_patterns: Patterns { plain: Pattern { conjunction: "および" } },
  or_patterns: Patterns { plain: Pattern { conjunction: "または" } },
  comma: "、",
  semicolon: "；",
  space: "",
  open_bracket: "（",
  close_bracket: "）",
}

test "a nested pattern may change the conjunction" {
  meal = one_of_items([all_of(["Brot", "Suppe"]), phrase("Salat")])
  expect join(meal, Options { language: german }).text == "sowohl Brot als auch Suppe, oder Salat"
}

test "a language's own marks are written, and are noticed in items" {
  options = Options { language: japanese }
  colors = one_of(["赤", "青", "緑"])
  expect join(colors, options).text == "赤、青または緑"
  expect join(all_of_items([colors, phrase("白")]), options).text == "赤、青または緑；および白"
  expect join(all_of(["1,000", "20"]), options).text == "1,000；および20"
}
