// Generates lists from a few awkward words, and looks at every place where a phrase was cut. Each
// test knows what its own words are, and asks the package nothing about them.

import ./support/random_cuts { random_parts }

test "no shared ending starts with a negation" (seed: u32) {
  negations: List<Text> = ["not", "Never", "*not*", "no.", "-not-", "\u{200e}not", "not\u{a0}yet"]
  others: List<Text> = ["we", "did", "will", "run", "to", "well-run", "can't", "non-stop", "(x)"]
  for parts in random_parts(seed, negations + others) {
    expect not negations.any(word => "{parts.ending} ".starts_with(" {word} "))
  }
}

test "a number is never parted from its sign word" (seed: u32) {
  signs: List<Text> = ["minus", "Plus", "NEGATIVE", "positive", "at\u{a0}minus", "\u{200e}minus"]
  numbers: List<Text> = ["5", "10", "$2.50", "½", "two", "twenty-one", "2026"]
  for parts in random_parts(seed, signs + numbers + ["lows", "of", "km", "x,"]) {
    for sign in signs {
      for number in numbers {
        pair = "{sign} {number}"
        expect [parts.beginning, parts.own, parts.ending].sum(part => part.count(pair))
          == (parts.beginning + parts.own + parts.ending).count(pair)
      }
    }
  }
}

test "no path or file name is cut" (seed: u32) {
  slashed: List<Text> = ["a/b", `C:\my-docs`, "я/2"]
  files: List<Text> = ["old-log.1", "new-log.1", "a.pdf."]
  others: List<Text> = ["to", "for", "old", "old-style", "new-style", "1/2", "x,"]
  for parts in random_parts(seed, slashed + files + others) {
    pieces = [parts.beginning, parts.own, parts.ending]
    phrase = pieces.join("")
    for file in files {
      expect pieces.sum(piece => piece.count(file)) == phrase.count(file)
    }

    words = phrase.split(' ').map(word => Text(word))
    first = words.find_where(word => slashed.has(word)) else continue
    last = words.find_last_where(word => slashed.has(word) or files.has(word)) else first
    path = words[first..last + 1].join(" ")
    expect pieces.any(piece => piece.contains(path))
  }
}
