// Gives a list a capital first letter. That's done last, so that it can't affect which words are
// shared or made plural, or how they're punctuated.

import unicode
import ./characters
import ./fragment { Capital, Fragment, Placement, Shared, Span }
import ./language { Language }
import ./names { is_protected, touches_name }
import ./options { Options }
import ./paths
import ./words

pub fn apply(take list: Fragment, options: Options) -> Fragment {
  proved require list.capital is none
  claim differs_only_by_capital(result, list) and changes_one_letter(result)
  claim every name in options.protected_names {
    if list.shows(name) { result.text.bytes.contains(name) }
  }

  (start, first) = find_first_char(list.text, options.language) else return list
  capital = capital_of(first) else return list
  letter = Span { start, end: start + first.utf8_size() }
  if keeps_its_case(list, letter, options.protected_names) { return list }
  capitalized = with_capital(list, letter, "{capital}")
  proof names_are_kept(capitalized, list, letter, options.protected_names)
  capitalized
}

// Returns the first character that isn't passed over, and where it is.
fn find_first_char(text: Str, language: Language) -> (Size, Char)? {
  var at: Size = 0
  while characters.first_char(text[at..]) is some(c) {
    // The bracket is tried first, since it may start with a space or with one of the marks.
    if text[at..].starts_with(language.open_bracket) {
      at += language.open_bracket.size
    } else if characters.is_invisible(c) or is_opening_mark(c) {
      at += c.utf8_size()
    } else {
      return (at, c)
    }
  }

  none
}

fn is_opening_mark(c: Char) -> Bool {
  c is '(' | '[' | '"' | '\'' | '“' | '‘' | '„' | '«' | '¿' | '¡'
}

// `unicode.is_lower` would also take signs that have capitals, such as "ⓐ".
fn capital_of(c: Char) -> Char? {
  capital = unicode.title_char(c)
  if unicode.category(c) == :lowercase_letter and capital != c { capital } else { none }
}

// Only a phrase's words are read, since a language may put no space between them and the next item.
fn keeps_its_case(list: Fragment, letter: Span, names: [Text]) -> Bool {
  proved require letter.start < letter.end
  claim result or is_outside_names(list, letter, names)

  span = find_words_around(list, letter) else return false
  written = list.text_at(span)
  start = letter.start - span.start
  word = words.around(written, start, :any_space)
  paths.is_code(written[word.start..word.end])
    or is_protected(written, start, letter.end - span.start, names)
}

// Returns the own or shared words that a letter is among. There are none for one in an opener or a
// separator.
fn find_words_around(list: Fragment, letter: Span) -> Span? {
  proved require letter.start < letter.end
  claim every span: Span {
    if list.has_words_at(span) and span.contains(letter) { result == span }
  }

  for phrase in list.phrases {
    if phrase.beginning?.span is some(span) and span.contains(letter) { return span }
    if phrase.span.contains(letter) { return phrase.span }
    if phrase.ending?.span is some(span) and span.contains(letter) { return span }
  }

  none
}

// Writes a capital in place of one letter of a finished list.
fn with_capital(list: Fragment, letter: Span, capital: Str) -> Fragment {
  proved require list.capital is none and letter.start < letter.end and not capital.is_empty()
  claim differs_only_by_capital(result, list)

  end = letter.start + capital.size
  resize = Resize { letter, new_end: end }
  fragment.of_parts(
    text: list.text[..letter.start] + capital + list.text[letter.end..],
    phrases: list.phrases.map(phrase => resize.move_placement(phrase)),
    groups: list.groups.map(group => resize.move_span(group)),
    runs: list.runs.map(run => resize.move_span(run)),
    capital: Capital { span: Span { start: letter.start, end }, original: list.text_at(letter) },
  )
}

// A letter and its capital may differ in size, as "ı" and "I" do. That moves what comes after the
// letter, but not what comes before, so a span that takes it in grows or shrinks.
type Resize { letter: Span, new_end: Size }

fn Resize.move_position(self, at: Size) -> Size {
  require at <= @letter.start or @letter.end <= at

  if at <= @letter.start { at } else { at - @letter.end + @new_end }
}

fn Resize.move_span(self, span: Span) -> Span {
  Span { start: @move_position(span.start), end: @move_position(span.end) }
}

fn Resize.move_shared(self, shared: Shared) -> Shared {
  Shared { ..shared, span: @move_span(shared.span) }
}

fn Resize.move_placement(self, phrase: Placement) -> Placement {
  Placement {
    span: @move_span(phrase.span),
    beginning: phrase.beginning.map(shared => @move_shared(shared)),
    ending: phrase.ending.map(shared => @move_shared(shared)),
  }
}

// Whether a list's capital, if it has one, is one character's title case in place of that
// character.
pub spec fn changes_one_letter(list: Fragment) -> Bool {
  capital = list.capital else return true
  utf8_chars(capital.original) is [letter]
    and utf8_chars(list.text.bytes[capital.span.start..capital.span.end])
      == [unicode.title_char_spec(letter)]
}

// Whether undoing a list's capital, if it has one, gives the plain list's text and all its spans.
pub spec fn differs_only_by_capital(list: Fragment, plain: Fragment) -> Bool {
  capital = list.capital else return list == plain
  text = list.text.bytes
  plain.capital is none
    and capital.span.start < capital.span.end
    and capital.original.size > 0
    and plain.text == text[..capital.span.start] + capital.original + text[capital.span.end..]
    and list.phrases.size == plain.phrases.size
    and every index, phrase in list.phrases {
      keeps_placement(capital, phrase, plain.phrases[index])
    }
    and keeps_spans(capital, list.groups, plain.groups)
    and keeps_spans(capital, list.runs, plain.runs)
}

spec fn keeps_placement(capital: Capital, phrase: Placement, plain: Placement) -> Bool {
  keeps_span(capital, phrase.span, plain.span)
    and keeps_shared(capital, phrase.beginning, plain.beginning)
    and keeps_shared(capital, phrase.ending, plain.ending)
}

spec fn keeps_shared(capital: Capital, shared: Shared?, plain: Shared?) -> Bool {
  words = plain else return shared is none
  shared is some(found)
    and keeps_span(capital, found.span, words.span)
    and found.singular == words.singular
}

spec fn keeps_spans(capital: Capital, spans: [Span], plain: [Span]) -> Bool {
  spans.size == plain.size
    and every index, span in spans { keeps_span(capital, span, plain[index]) }
}

spec fn keeps_span(capital: Capital, span: Span, plain: Span) -> Bool {
  keeps_position(capital, span.start, plain.start) and keeps_position(capital, span.end, plain.end)
}

// A position stays just as far before the letter, or just as far after it.
spec fn keeps_position(capital: Capital, at: Int, plain: Int) -> Bool {
  if at <= capital.span.start { return plain == at }
  at >= capital.span.end
    and plain == capital.span.start + capital.original.size + (at - capital.span.end)
}

spec fn is_outside_names(list: Fragment, letter: Span, names: [Text]) -> Bool {
  every span: Span {
    if list.has_words_at(span) and span.contains(letter) {
      not touches_name(
        list.text.bytes[span.start..span.end],
        letter.start - span.start,
        letter.end - span.start,
        names,
      )
    }
  }
}

// A name that the letter isn't in is wholly before it or wholly after it.
proof fn names_are_kept(list: Fragment, plain: Fragment, letter: Span, names: [Text]) {
  require differs_only_by_capital(list, plain) and is_outside_names(plain, letter, names)
  require list.capital is some(capital)
    and letter.start == capital.span.start
    and letter.end == letter.start + capital.original.size
  claim every name in names {
    if plain.shows(name) { list.text.bytes.contains(name) }
  }
}

pub proof fn capital_is_undone(list: Fragment, plain: Fragment) {
  require differs_only_by_capital(list, plain)
  claim every index, phrase in list.phrases {
    list.given_phrase(phrase) == fragment.whole(plain.readings()[index])
  }
}
