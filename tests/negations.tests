// A list never loses a negation, or lets one seem to cover another item.

import conjoin { Language, Options, Vocabulary, english, join, one_of }
import unicode
import ./support/helpers { expect_whole, own_parts_with_and, with_and, with_or }
import ./support/random_cuts { random_parts }

test "a negation stays with its item" {
  expect with_or(["is not red", "is not blue"]) == "is not red or not blue"
  expect with_and(["didn’t build", "didn’t run"]) == "didn’t build and didn’t run"
  expect with_and(["non-smoking", "non-drinking"]) == "non-smoking and non-drinking"
}

test "a negation doesn't spread to the next item" {
  expect with_or(["has never failed", "has passed"]) == "has never failed or has passed"
  expect with_or(["with no sugar", "with milk"]) == "with no sugar or with milk"
  expect with_or(["needn't build", "needn't run"]) == "needn't build or needn't run"
  expect with_or(["with sugar", "without sugar"]) == "with or without sugar"
  expect with_or(["red cars do not stop", "old blue cars do not stop"])
    == "red or old blue cars do not stop"
  expect with_or(["the non-smoking rooms", "the family rooms"]) == "the non-smoking or family rooms"
}

test "a negation that touches punctuation or a sign doesn't spread to the next item" {
  expect_whole("is (not signed)", "is expired")
  expect_whole("is *not* signed", "is expired")
  expect with_or(["with nothing, sadly", "with milk"]) == "with nothing, sadly; or with milk"
}

test "a negation beside a no-break space or a direction mark isn't shared" {
  expect_whole("is\u{a0}not red", "is\u{a0}not blue")
  expect_whole("\u{2068}not red\u{2069}", "\u{2068}not blue\u{2069}")
}

// A reader carries a negation on to the next item, unless that starts afresh or has its own.
test "an item that follows a negation isn't negated by it" {
  negation = each(
    "not",
    "NOT",
    "never",
    "no",
    "without",
    "nowhere",
    "needn't",
    "shan’t",
    "mightn't",
    "ain't",
  )
  (lead_in, ending) = (each("", "it is ", "for "), each("", " today"))
  negated = "{lead_in}{each("", "still ")}{negation} red{each("", " or pink")}{ending}"
  plain = "{lead_in}blue{each("", " but {negation} green")}{ending}"
  other = "{lead_in}white{ending}"
  expect own_parts_with_and([negated, plain])[1] == plain
  expect own_parts_with_and([other, negated, plain])[2] == plain
  expect own_parts_with_and([negated, plain, negated])[1] == plain
  expect own_parts_with_and([negated, negated.replace("red", "blue")])[1].contains(negation)
}

// Tries each rule on negations. The words that hold the negation may have more in them.
fn expect_read_as_negation(words: Str) {
  expect own_parts_with_and(["is {words} red", "is {words} blue"])
    == ["{words} red", "{words} blue"]
  expect own_parts_with_and(["is {words} red", "is blue"])[1] == "is blue"
  expect own_parts_with_and(["with {words} tea, sadly", "with milk"])[1] == "with milk"
}

test "no punctuation, sign or invisible character hides a negation" {
  for code in 0..0x11_0000 {
    c = Char.of(u32(code)) else continue
    kind = unicode.category(c).label
    if kind[0] is 'P' | 'S' or kind == "Cc" or unicode.is_default_ignorable(c) {
      expect own_parts_with_and(["{c}not{c} red", "{c}not{c} blue"])[1].contains("not")
    }
  }
}

test "every rule sees a negation through any mix of punctuation, signs and invisible characters" {
  before = each("", "(", "*", "-", "--", "'", "¿“", "❌\u{fe0f}", "\u{2068}_")
  after = each("", ")", "*", "-", "’", "...", "!”", "_\u{2069}")
  negation = before + each("not", "NEVER", "isn’t") + after
  expect_read_as_negation(negation)
  expect own_parts_with_and(["very late", "{negation} late"])[0] == "very late"
  expect own_parts_with_and(["{before}non-stop{after} bus", "{before}non-stop{after} train"])[1]
    .contains("non")
}

test "every rule sees a negation beside any kind of space" {
  for code in 0..0x11_0000 {
    space = Char.of(u32(code)) else continue
    if not space.is_space() or space == ' ' { continue }
    expect_read_as_negation("still{space}not")
    expect_read_as_negation("not{space}yet")
    expect_read_as_negation("so-so{space}*not*{space}so-so")
    expect own_parts_with_and(["very late", "still{space}not late"])[0] == "very late"
    expect own_parts_with_and(["is not red", "is blue{space}not green"])[1].starts_with("is")
  }
}

test "a hyphen that's left hanging doesn't make a negation of a first part" {
  expect with_and(["non-smoking", "anti-smoking"]) == "non- and anti-smoking"
  expect with_or(["the low-fat milk", "the no-fat milk"]) == "the low- or no-fat milk"
}

test "part of a longer word isn't a negation" {
  word = each("yes/no", "not_found", "no.txt", "k\u{ad}not", "*knot*", "nobody's", "red—not")
  expect with_or(["{word} here", "{word} there"]) == "{word} here or there"
}

test "an abbreviation or a flag that's spelled like a negation is taken for one" {
  expect with_and(["No. 5", "No. 6"]) == "No. 5 and No. 6"
  expect with_or(["--no-cache", "--no-color"]) == "--no-cache or --no-color"
}

test "a negation may be listed with a mark at its edge" {
  language = Language { ..english, vocabulary: Vocabulary { negations: ["excl."] } }
  expect_whole("excl. tax", "excl. tips", Options { language })
}

test "a group shares nothing if its ending would start with a negation" {
  expect_whole("we did not sell your data", "we will not sell your data")
  expect_whole("did not run", "could not run")
  expect_whole("Ann never ran", "Bob never ran")
}

test "phrases make no run if their ending would start with a negation" {
  list = join(one_of(["did not run", "could not run", "failed"]), Options { gathers_runs: true })
  expect list.text == "did not run, could not run or failed" and list.runs.is_empty()
}

test "an ending's negation is shared if it comes later, or has an apostrophe or a hyphen" {
  expect with_and(["Ann did not run", "Bob did not run"]) == "Ann and Bob did not run"
  expect with_and(["Ann didn't run", "Bob didn't run"]) == "Ann and Bob didn't run"
  expect with_and(["small non-smoking rooms", "large non-smoking rooms"])
    == "small and large non-smoking rooms"
  expect with_or(["know-nothing men", "do-nothing men"]) == "know- or do-nothing men"
}

test "an item never loses the negation that follows its own words" {
  negations = english.vocabulary.negations
  listed = negations[each(0..negations.size)]
  negation = each(listed, listed.upper_ascii().replace("'", "’"), "*{listed}*", "\u{2068}{listed}.")
  ending = " {negation}{each("", " run", "\u{a0}re-run", "\u{a0}Ann's")}"
  phrases: List<Text> = ["we did{ending}", "we will{ending}"]
  expect own_parts_with_and(phrases) == if listed.has('\'') { ["did", "will"] } else { phrases }
}

test "no shared ending starts with a negation" (seed: u32) {
  negations: List<Text> = ["not", "Never", "*not*", "no.", "-not-", "\u{200e}not", "not\u{a0}yet"]
  others: List<Text> = ["we", "did", "will", "run", "to", "well-run", "can't", "non-stop", "(x)"]
  for parts in random_parts(seed, negations + others) {
    expect not negations.any(word => "{parts.ending} ".starts_with(" {word} "))
  }
}
