// Generates lists from a few awkward words, and looks at every place where a phrase was cut. Each
// test knows what its own words are, and asks the package nothing about them.

import ./support/random_cuts { random_parts }

test "no path or file name is cut" (seed: u32) {
  slashed: List<Text> = ["a/b", `C:\my-docs`, "я/2"]
  files: List<Text> = ["old-log.1", "new-log.1", "a.pdf."]
  others: List<Text> = ["to", "for", "old", "old-style", "new-style", "1/2", "x,"]
  for parts in random_parts(seed, slashed + files + others) {
    pieces = [parts.beginning, parts.own, parts.ending]
    phrase = pieces.join("")
    for file in files {
      expect pieces.sum(piece => piece.count(file)) == phrase.count(file)
    }

    words = phrase.split(' ').map(word => Text(word))
    first = words.find_where(word => slashed.has(word)) else continue
    last = words.find_last_where(word => slashed.has(word) or files.has(word)) else first
    path = words[first..last + 1].join(" ")
    expect pieces.any(piece => piece.contains(path))
  }
}
