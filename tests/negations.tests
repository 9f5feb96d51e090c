import conjoin { Language, Options, Vocabulary, english }
import ./helpers { expect_whole, with_and, with_or }

test "a negation that touches punctuation or a sign doesn't spread to the next item" {
  expect_whole("is (not signed)", "is expired")
  expect_whole("is *not* signed", "is expired")
  expect with_or(["with nothing, sadly", "with milk"]) == "with nothing, sadly; or with milk"
}

test "a negation beside a no-break space or a direction mark isn't shared" {
  expect_whole("is\u{a0}not red", "is\u{a0}not blue")
  expect_whole("\u{2068}not red\u{2069}", "\u{2068}not blue\u{2069}")
}

test "a hyphen that's left hanging doesn't make a negation of a first part" {
  expect with_and(["non-smoking", "anti-smoking"]) == "non- and anti-smoking"
  expect with_or(["the low-fat milk", "the no-fat milk"]) == "the low- or no-fat milk"
}

test "part of a longer word isn't a negation" {
  word = each("yes/no", "not_found", "no.txt", "k\u{ad}not", "*knot*", "nobody's", "red—not")
  expect with_or(["{word} here", "{word} there"]) == "{word} here or there"
}

test "a negation may be listed with a mark at its edge" {
  language = Language { ..english, vocabulary: Vocabulary { negations: ["excl."] } }
  expect_whole("excl. tax", "excl. tips", Options { language })
}
