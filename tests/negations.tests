import conjoin { Language, Options, Vocabulary, english, join, one_of }
import ./support/helpers { expect_whole, with_and, with_or }

test "a negation that touches punctuation or a sign doesn't spread to the next item" {
  expect_whole("is (not signed)", "is expired")
  expect_whole("is *not* signed", "is expired")
  expect with_or(["with nothing, sadly", "with milk"]) == "with nothing, sadly; or with milk"
}

test "a negation beside a no-break space or a direction mark isn't shared" {
  expect_whole("is\u{a0}not red", "is\u{a0}not blue")
  expect_whole("\u{2068}not red\u{2069}", "\u{2068}not blue\u{2069}")
}

test "a hyphen that's left hanging doesn't make a negation of a first part" {
  expect with_and(["non-smoking", "anti-smoking"]) == "non- and anti-smoking"
  expect with_or(["the low-fat milk", "the no-fat milk"]) == "the low- or no-fat milk"
}

test "part of a longer word isn't a negation" {
  word = each("yes/no", "not_found", "no.txt", "k\u{ad}not", "*knot*", "nobody's", "red—not")
  expect with_or(["{word} here", "{word} there"]) == "{word} here or there"
}

test "a negation may be listed with a mark at its edge" {
  language = Language { ..english, vocabulary: Vocabulary { negations: ["excl."] } }
  expect_whole("excl. tax", "excl. tips", Options { language })
}

test "a group shares nothing if its ending would start with a negation" {
  expect_whole("we did not sell your data", "we will not sell your data")
  expect_whole("did not run", "could not run")
  expect_whole("Ann never ran", "Bob never ran")
}

test "nor do such phrases make a run" {
  list = join(one_of(["did not run", "could not run", "failed"]), Options { gathers_runs: true })
  expect list.text == "did not run, could not run or failed" and list.runs.is_empty()
}

test "an ending's negation is shared if it comes later, or has an apostrophe or a hyphen" {
  expect with_and(["Ann did not run", "Bob did not run"]) == "Ann and Bob did not run"
  expect with_and(["Ann didn't run", "Bob didn't run"]) == "Ann and Bob didn't run"
  expect with_and(["small non-smoking rooms", "large non-smoking rooms"])
    == "small and large non-smoking rooms"
  expect with_or(["know-nothing men", "do-nothing men"]) == "know- or do-nothing men"
}

test "an abbreviation or a flag that's spelled like a negation is taken for one" {
  expect with_and(["No. 5", "No. 6"]) == "No. 5 and No. 6"
  expect with_or(["--no-cache", "--no-color"]) == "--no-cache or --no-color"
}
