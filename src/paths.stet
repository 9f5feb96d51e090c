// Finds the path in a phrase. One may have spaces in it, so where it ends is a guess.

import unicode
import ./fragment { Span }
import ./words

const slashes = ascii_set("/\\")

// A path runs from the first word that could start one to the last that could, or to a later file
// name.
pub fn find_path(phrase: Str) -> Span? {
  if phrase.find_in(slashes) is none { return none }  // Most phrases needn't be split.

  var path: Span? = none
  var start = 0
  for word in phrase.split(' ') {
    if can_start_path(word) or (path is not none and words.is_file_name(word)) {
      path = Span { start: path?.start else start, end: start + word.size }
    }

    start += word.size + 1
  }

  path
}

// The letter rules out "1/2".
fn can_start_path(word: Str) -> Bool {
  word.find_in(slashes) is not none and word.chars.any(unicode.is_letter)
}

// Whether a cut at this position would be inside a phrase's path.
pub fn splits_path(path: Span?, at: Int) -> Bool {
  path is some(span) and span.start < at < span.end
}
