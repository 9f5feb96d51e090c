// Where the words of a phrase begin and end, and what they look like in any language.

import unicode
import ./characters {
  first_char, is_accent, is_apostrophe, is_bracket_or_quote, is_invisible, is_invisible_nonspace,
  is_mark, is_punctuation_or_sign, is_visible, is_word_char, last_char,
}
import ./fragment { Span }

const part_ends = ascii_set(" -")
const ascii_whitespace = ascii_set_where(c => c is ' ' | '\t'..='\r')

// Which spaces end a word. They differ on a tab or a no-break space, for example.
// - Use `ascii_space` for the words that a phrase is cut into, since it's cut at no other space.
//   Numbers, articles, prepositions, conjunctions, nouns and code are looked for among these.
// - Use `any_space` for a word that no kind of space may hide. Negations, linking words and sign
//   words are found this way, and so is the word that takes the capital.
pub type Spacing = ascii_space | any_space

// Returns what comes before the first space.
pub fn first(text: Str, spacing: Spacing) -> Str {
  match spacing {
    :ascii_space => text.cut(' ').0
    :any_space => unicode.split_prefix_where(text, c => not c.is_space()).0
  }
}

// Returns what follows the last space.
pub fn last(text: Str, spacing: Spacing) -> Str {
  match spacing {
    :ascii_space => text.cut_last(' ').1 else text
    :any_space => unicode.split_suffix_where(text, c => not c.is_space()).1
  }
}

// Finds the word that this position is in, or at an edge of.
pub fn around(text: Str, at: Int, spacing: Spacing) -> Span {
  Span { start: at - last(text[..at], spacing).size, end: at + first(text[at..], spacing).size }
}

// Counts the words before the first that passes a test. Any kind of space ends one.
pub fn find_where(text: Str, passes: fn(Str) -> Bool) -> Int? {
  // Most text here is a single word, which needn't be made into a list.
  if not text.is_empty() and text.is_ascii() and text.find_in(ascii_whitespace) is none {
    return if passes(text) { 0 } else { none }
  }

  unicode.words(text).find_where(word => passes(word))
}

// Returns what comes before the first ASCII space or hyphen.
pub fn first_part(text: Str) -> Str { text.cut_in(part_ends).0 }

// Whether the byte at this position is a lone space between two words.
pub fn is_gap(phrase: Str, at: Int) -> Bool {
  if not 0 < at < phrase.size - 1 or phrase[at] != ' ' { return false }
  (before, _) = unicode.split_suffix_where(phrase[..at], is_invisible_nonspace)
  (_, after) = unicode.split_prefix_where(phrase[at + 1..], is_invisible_nonspace)
  is_visible(last_char(before)) and is_visible(first_char(after))
}

// Whether the byte at this position is a hyphen that can be left hanging, as in "10- and 20-year".
// One before a digit can't be, since it would read as a minus sign, or break up a date.
pub fn is_hyphen(phrase: Str, at: Int) -> Bool {
  0 < at < phrase.size - 1
    and phrase[at] == '-'
    and is_word_char(last_char(phrase[..at]))
    and first_char(phrase[at + 1..]) is some(next)
    and unicode.is_letter(next)
}

// Unlike `is_blank`, this knows direction marks, soft hyphens and control characters.
pub fn looks_blank(text: Str) -> Bool {
  claim result == shows_nothing(text)

  for c in text.chars {
    invariant shows_nothing(text) == shows_nothing(_rest)

    if not is_invisible(c) { return false }
  }

  true
}

pub fn trim_invisible(word: Str) -> Str { unicode.trim_where(word, is_invisible) }

// Takes punctuation, signs and invisible characters off both edges of a word.
pub fn trim_marks(word: Str) -> Str { unicode.trim_where(word, is_mark) }

pub fn trim_leading_marks(word: Str) -> Str { unicode.split_prefix_where(word, is_mark).1 }

// Whether a word starts with a number, after any signs, as "7th", "$5" and "½" do.
pub fn is_numeral(word: Str) -> Bool {
  (_, unsigned) = unicode.split_prefix_where(word, is_punctuation_or_sign)
  first_char(unsigned) is some(c) and unicode.category(c) is :decimal_number | :other_number
}

// Whether a word starts with a fraction or a group of three digits, as in "1 1/2" or "10 000".
pub fn continues_numeral(word: Str) -> Bool {
  (digits, rest) = unicode.split_prefix_where(word, unicode.is_digit)
  if digits.is_empty() {
    return first_char(word) is some(c) and unicode.category(c) == :other_number
  }

  digits.char_count() == 3 or rest.starts_with("/")
}

pub fn looks_like_year(word: Str) -> Bool {
  word.size == 4 and word.bytes.all(byte => byte.is_digit())
}

pub fn starts_with_digit(word: Str) -> Bool { first_char(word) is some(c) and unicode.is_digit(c) }

pub fn starts_with_capital(word: Str) -> Bool {
  first_char(word) is some(c) and unicode.is_upper(c)
}

pub fn ends_with_letter(text: Str) -> Bool {
  last_char(unicode.split_suffix_where(text, is_accent).0) is some(c) and unicode.is_letter(c)
}

pub fn has_apostrophe(word: Str) -> Bool { word.chars.any(is_apostrophe) }

// An apostrophe only counts as a quotation mark where it isn't between two letters or digits.
pub fn has_bracket_or_quote(word: Str) -> Bool {
  for (at, c) in unicode.char_indices(word) {
    if is_apostrophe(c) {
      is_inside =
        is_word_char(last_char(word[..at])) and is_word_char(first_char(word[at + c.utf8_size()..]))
      if not is_inside { return true }
    } else if is_bracket_or_quote(c) {
      return true
    }
  }

  false
}

// Whether start..end is one whole word of a text.
pub spec fn is_word(text: [u8], start: Int, end: Int) -> Bool {
  0 <= start < end <= text.size
    and (start == 0 or text[start - 1] == ' ')
    and (end == text.size or text[end] == ' ')
    and every at in start..end { text[at] != ' ' }
}

// Whether text has only spaces, control characters and those that Unicode says aren't drawn.
pub spec fn shows_nothing(text: [u8]) -> Bool {
  every code in utf8_chars(text) {
    is_blank_char(code)
      or code < 0x20
      or 0x7f <= code <= 0x9f
      or unicode.is_default_ignorable_spec(code)
  }
}
