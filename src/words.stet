// Where the words of a phrase begin and end.

import unicode

const part_ends = ascii_set(" -")

// Whether the byte at this position is a lone space between two words.
pub fn is_gap(phrase: Str, at: Int) -> Bool {
  0 < at < phrase.size - 1
    and phrase[at] == ' '
    and is_visible(last_char(unicode.split_suffix_where(phrase[..at], is_hidden).0))
    and is_visible(first_char(unicode.split_prefix_where(phrase[at + 1..], is_hidden).1))
}

// Whether the byte at this position is a hyphen that can be left hanging, as in "10- and 20-year".
// One before a digit can't be, since it would read as a minus sign, or break up a date.
pub fn is_hyphen(phrase: Str, at: Int) -> Bool {
  0 < at < phrase.size - 1
    and phrase[at] == '-'
    and is_word_char(last_char(phrase[..at]))
    and first_char(phrase[at + 1..]) is some(next)
    and unicode.is_letter(next)
}

pub fn ends_with_letter(text: Str) -> Bool {
  last_char(unicode.split_suffix_where(text, is_accent).0) is some(c) and unicode.is_letter(c)
}

// Returns what comes before the first space.
pub fn first(text: Str) -> Str { text.cut(' ').0 }

// Returns what comes before the first space or hyphen.
pub fn first_part(text: Str) -> Str { text.cut_in(part_ends).0 }

// Returns what follows the last space.
pub fn last(text: Str) -> Str { text.cut_last(' ').1 else text }

// Returns what comes before the first space of any kind, such as a no-break space.
pub fn before_any_space(text: Str) -> Str {
  unicode.split_prefix_where(text, c => not c.is_space()).0
}

// Returns what follows the last space of any kind.
pub fn after_any_space(text: Str) -> Str {
  unicode.split_suffix_where(text, c => not c.is_space()).1
}

// Returns what lies between the spaces of any kind on each side of this position.
pub fn between_any_spaces(text: Str, at: Int) -> Str {
  before_any_space(text[at - after_any_space(text[..at]).size..])
}

// Unlike `is_blank`, this knows direction marks, soft hyphens and control characters.
pub fn looks_blank(text: Str) -> Bool {
  claim result == shows_nothing(text)

  for c in text.chars {
    invariant shows_nothing(text) == shows_nothing(_rest)

    if not is_invisible(c) { return false }
  }

  true
}

pub fn trim_invisible(word: Str) -> Str { unicode.trim_where(word, is_invisible) }

// Takes punctuation, signs and invisible characters off both edges of a word.
pub fn trim_marks(word: Str) -> Str { unicode.trim_where(word, is_mark) }

pub fn trim_leading_marks(word: Str) -> Str { unicode.split_prefix_where(word, is_mark).1 }

// In capitals, "außer" is "AUSSER". `fold_full` knows that, but would double the time of a join.
pub fn match_in_any_case(word: Str, listed: Str) -> Bool {
  if listed.is_ascii() { return word.equals_no_case_ascii(listed) }
  unicode.equals_no_case(word, listed) or (listed.contains("ß") and word == unicode.upper(listed))
}

// Whether a word starts with a number, after any signs, as "7th", "$5" and "½" do.
pub fn is_numeral(word: Str) -> Bool {
  (_, unsigned) = unicode.split_prefix_where(word, is_punctuation_or_sign)
  first_char(unsigned) is some(c) and unicode.category(c) is :decimal_number | :other_number
}

// Whether a word starts with a fraction or a group of three digits, as in "1 1/2" or "10 000".
pub fn continues_numeral(word: Str) -> Bool {
  (digits, rest) = unicode.split_prefix_where(word, unicode.is_digit)
  if digits.is_empty() {
    return first_char(word) is some(c) and unicode.category(c) == :other_number
  }

  digits.char_count() == 3 or rest.starts_with("/")
}

pub fn looks_like_year(word: Str) -> Bool {
  word.size == 4 and word.bytes.all(byte => byte.is_digit())
}

pub fn starts_with_digit(word: Str) -> Bool { first_char(word) is some(c) and unicode.is_digit(c) }

pub fn starts_with_capital(word: Str) -> Bool {
  first_char(word) is some(c) and unicode.is_upper(c)
}

pub fn has_apostrophe(word: Str) -> Bool { word.chars.any(is_apostrophe) }

// An apostrophe only counts as a quotation mark where it isn't between two letters or digits.
pub fn has_bracket_or_quote(word: Str) -> Bool {
  for (at, c) in unicode.char_indices(word) {
    if is_apostrophe(c) {
      is_inside =
        is_word_char(last_char(word[..at])) and is_word_char(first_char(word[at + c.utf8_size()..]))
      if not is_inside { return true }
    } else if is_bracket_or_quote(c) {
      return true
    }
  }

  false
}

fn is_visible(found: Char?) -> Bool { found is some(c) and not is_invisible(c) }

pub fn is_invisible(c: Char) -> Bool {
  is_control = c is '\u{0}'..='\u{1f}' | '\u{7f}'..='\u{9f}'
  is_control or c.is_space() or unicode.is_default_ignorable(c)
}

// A character such as a direction mark is neither a word nor a space.
fn is_hidden(c: Char) -> Bool { is_invisible(c) and not "{c}".is_blank() }

fn is_mark(c: Char) -> Bool { is_punctuation_or_sign(c) or is_invisible(c) }

// The first test only saves a search of Unicode's tables.
fn is_punctuation_or_sign(c: Char) -> Bool {
  c is not 'a'..='z' | 'A'..='Z' | '0'..='9' and unicode.is_punctuation_or_symbol(c)
}

fn is_apostrophe(c: Char) -> Bool { c is '\'' | '’' }

fn is_bracket_or_quote(c: Char) -> Bool {
  c is '"' | '`' | '<' | '>'
    or unicode.category(c) is :open_punctuation | :close_punctuation | :initial_punctuation
      | :final_punctuation
}

// A combining accent counts as part of its letter.
fn is_word_char(found: Char?) -> Bool {
  c = found else return false
  unicode.is_letter(c) or unicode.is_digit(c) or is_accent(c)
}

fn is_accent(c: Char) -> Bool { unicode.category(c) is :nonspacing_mark | :spacing_mark }

pub fn first_char(text: Str) -> Char? {
  var rest = text
  rest.next_char()
}

fn last_char(text: Str) -> Char? {
  var rest = text
  rest.next_back()
}

// Whether start..end is one whole word of a text.
pub spec fn is_word(text: [u8], start: Int, end: Int) -> Bool {
  0 <= start < end <= text.size
    and (start == 0 or text[start - 1] == ' ')
    and (end == text.size or text[end] == ' ')
    and every at in start..end { text[at] != ' ' }
}

// Whether text has only spaces, control characters and those that Unicode says aren't drawn.
pub spec fn shows_nothing(text: [u8]) -> Bool {
  every code in utf8_chars(text) {
    is_blank_char(code)
      or code < 0x20
      or 0x7f <= code <= 0x9f
      or unicode.is_default_ignorable_spec(code)
  }
}
