import conjoin { Options, all_of, join }
import ./helpers { with_and }

test "an empty name in direction marks is refused as blank" {
  expect join(all_of(["tea", "\u{2068}{each("", " ")}\u{2069}"])) fails :blank_phrase
}

test "a name in direction marks is written as it was given" {
  expect with_and(["tea", "\u{2068}Ann\u{2069}"]) == "tea and \u{2068}Ann\u{2069}"
}

test "an invisible plural doesn't drop its noun" {
  options = Options { plurals: Map.of_pairs([("team", "\u{2068}\u{2069}")]) }
  expect with_and(["the red team", "the blue team"], options) == "the red and blue team"
}
