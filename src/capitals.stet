// Gives a list a capital first letter. That's done last, so that it can't affect which words are
// shared or made plural, or how they're punctuated.

import unicode
import ./characters
import ./fragment { Fragment, Span }
import ./language { Language }
import ./names { is_protected, touches_name }
import ./options { Options }
import ./paths
import ./words

pub fn apply(take list: Fragment, options: Options) -> Fragment {
  proved require list.capital is none
  claim fragment.differs_only_by_capital(result, list) and changes_one_letter(result)
  claim every name in options.protected_names {
    if list.shows(name) { result.text.bytes.contains(name) }
  }

  (start, first) = find_first_char(list.text, options.language) else return list
  capital = capital_of(first) else return list
  letter = Span { start, end: start + first.utf8_size() }
  if keeps_its_case(list, letter, options.protected_names) { return list }
  capitalized = fragment.with_capital(list, letter, "{capital}")
  proof names_are_kept(capitalized, list, letter, options.protected_names)
  capitalized
}

// Returns the first character that isn't passed over, and where it is.
fn find_first_char(text: Str, language: Language) -> (Size, Char)? {
  var at: Size = 0
  while characters.first_char(text[at..]) is some(c) {
    // The bracket is tried first, since it may start with a space or with one of the marks.
    if text[at..].starts_with(language.open_bracket) {
      at += language.open_bracket.size
    } else if characters.is_invisible(c) or is_opening_mark(c) {
      at += c.utf8_size()
    } else {
      return (at, c)
    }
  }

  none
}

fn is_opening_mark(c: Char) -> Bool {
  c is '(' | '[' | '"' | '\'' | '“' | '‘' | '„' | '«' | '¿' | '¡'
}

// `unicode.is_lower` would also take signs that have capitals, such as "ⓐ".
fn capital_of(c: Char) -> Char? {
  capital = unicode.title_char(c)
  if unicode.category(c) == :lowercase_letter and capital != c { capital } else { none }
}

// Only a phrase's words are read, since a language may put no space between them and the next item.
fn keeps_its_case(list: Fragment, letter: Span, names: [Text]) -> Bool {
  proved require letter.start < letter.end
  claim result or is_outside_names(list, letter, names)

  span = fragment.find_words_around(list, letter) else return false
  written = list.text_at(span)
  start = letter.start - span.start
  word = words.around(written, start, :any_space)
  paths.is_code(written[word.start..word.end])
    or is_protected(written, start, letter.end - span.start, names)
}

// Whether a list's capital, if it has one, is one character's title case in place of that
// character.
pub spec fn changes_one_letter(list: Fragment) -> Bool {
  capital = list.capital else return true
  utf8_chars(capital.original) is [letter]
    and utf8_chars(list.text.bytes[capital.span.start..capital.span.end])
      == [unicode.title_char_spec(letter)]
}

spec fn is_outside_names(list: Fragment, letter: Span, names: [Text]) -> Bool {
  every span: Span {
    if list.has_words_at(span) and span.contains(letter) {
      not touches_name(
        list.text.bytes[span.start..span.end],
        letter.start - span.start,
        letter.end - span.start,
        names,
      )
    }
  }
}

// A name that the letter isn't in is wholly before it or wholly after it.
proof fn names_are_kept(list: Fragment, plain: Fragment, letter: Span, names: [Text]) {
  require fragment.differs_only_by_capital(list, plain) and is_outside_names(plain, letter, names)
  require list.capital is some(capital)
    and letter.start == capital.span.start
    and letter.end == letter.start + capital.original.size
  claim every name in names {
    if plain.shows(name) { list.text.bytes.contains(name) }
  }
}
