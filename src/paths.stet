// Recognizes paths, addresses and file names, which together are called code. Code is no use in
// pieces, or with a capital. A path may have spaces in it, so where it ends is a guess.

import unicode
import ./characters
import ./fragment { Span }
import ./words

const slashes = ascii_set("/\\")
const code_marks = ascii_set("/\\@_=")

// Finds the code in one phrase, as cuts are tried. It remembers the last word that it judged, so
// that a word is only read once, however many hyphens it has.
pub type CodeFinder {
  path: Span?,
  word: Span = Span { start: 0, end: 0 },
  is_word_code: Bool = false,
}

pub fn CodeFinder.new(phrase: Str) -> CodeFinder { CodeFinder { path: find_path(phrase) } }

// Whether a cut beside a space or a hyphen of the finder's phrase would fall inside code.
pub fn CodeFinder.splits_code(edit self, phrase: Str, at: Int) -> Bool {
  if @path is some(path) and is_inside(at, path) { return true }
  if is_inside(at, @word) { return @is_word_code }

  // A word can only be cut at a hyphen, so no other word needs judging.
  if phrase.get(at - 1) != '-' and phrase.get(at) != '-' { return false }
  @word = words.around(phrase, at, :ascii_space)
  @is_word_code = is_code(phrase[@word.start..@word.end])
  @is_word_code and is_inside(at, @word)
}

fn is_inside(at: Int, span: Span) -> Bool { span.start < at < span.end }

// A path runs from the first word that could start one to the last that could, or to a later file
// name.
fn find_path(phrase: Str) -> Span? {
  if phrase.find_in(slashes) is none { return none }  // Most phrases needn't be split.

  var path: Span? = none
  var start = 0
  for word in phrase.split(' ') {
    if can_start_path(word) or (path is not none and is_file_name(word)) {
      path = Span { start: path?.start else start, end: start + word.size }
    }

    start += word.size + 1
  }

  path
}

// The letter rules out "1/2".
fn can_start_path(word: Str) -> Bool {
  word.find_in(slashes) is not none and word.chars.any(unicode.is_letter)
}

// Whether a word looks like a path, an address or a file name.
pub fn is_code(word: Str) -> Bool { word.find_in(code_marks) is not none or is_file_name(word) }

fn is_file_name(word: Str) -> Bool {
  for at, byte in word.bytes {
    if byte == '.' and joins_file_name(word[..at], word[at + 1..]) { return true }
  }

  word.split('-').any(has_extension)
}

// Whether a full stop between these is part of a name, as in ".env" and "log.1" but not "1.5".
fn joins_file_name(before: Str, after: Str) -> Bool {
  next = characters.first_char(after) else return false
  unicode.is_letter(next) or (unicode.is_digit(next) and words.ends_with_letter(before))
}

fn has_extension(name: Str) -> Bool {
  name.cut_last('.').1 is some(extension) and extension.bytes.any(byte => byte.is_letter())
}
