// The kinds of character that the rules tell apart.

import unicode

pub fn first_char(text: Str) -> Char? {
  var rest = text
  rest.next_char()
}

pub fn last_char(text: Str) -> Char? {
  var rest = text
  rest.next_back()
}

// Spaces are invisible, and so are control characters and those that aren't drawn.
pub fn is_invisible(c: Char) -> Bool {
  is_control = c is '\u{0}'..='\u{1f}' | '\u{7f}'..='\u{9f}'
  is_control or c.is_space() or unicode.is_default_ignorable(c)
}

// The invisible characters that don't part words, such as direction marks and soft hyphens. Here a
// space is whatever `is_blank` takes for one, which includes zero-width spaces and joiners.
pub fn is_invisible_nonspace(c: Char) -> Bool { is_invisible(c) and not "{c}".is_blank() }

pub fn is_visible(found: Char?) -> Bool { found is some(c) and not is_invisible(c) }

// A combining accent counts as part of its letter.
pub fn is_word_char(found: Char?) -> Bool {
  c = found else return false
  unicode.is_letter(c) or unicode.is_digit(c) or is_accent(c)
}

pub fn is_accent(c: Char) -> Bool { unicode.category(c) is :nonspacing_mark | :spacing_mark }

pub fn is_mark(c: Char) -> Bool { is_punctuation_or_sign(c) or is_invisible(c) }

// The first test only saves a search of Unicode's tables.
pub fn is_punctuation_or_sign(c: Char) -> Bool {
  c is not 'a'..='z' | 'A'..='Z' | '0'..='9' and unicode.is_punctuation_or_symbol(c)
}

pub fn is_apostrophe(c: Char) -> Bool { c is '\'' | '’' }

pub fn is_bracket_or_quote(c: Char) -> Bool {
  c is '"' | '`' | '<' | '>'
    or unicode.category(c) is :open_punctuation | :close_punctuation | :initial_punctuation
      | :final_punctuation
}
