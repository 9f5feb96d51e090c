// What the package needs to know about a language.

import ./vocabulary { Vocabulary, equals_ignoring_case, is_listed_ignoring_case }
import ./words

// Text that stands between items. If it were blank, they would run together.
pub type Joint = Text where not it.is_blank(), "can't be blank"

// One way to join items, such as "either " and " or ". Each part has its own spaces, since
// languages differ on those. A conjunction that always follows a comma can start with it.
pub data Pattern { opener: Text = "", conjunction: Joint }

// The ways to say "and", or to say "or". A pattern that's left out falls back on the plain one.
pub data Patterns {
  plain: Pattern,

  // For a group of two inside another group.
  nested_pair: Pattern? = none,

  // For a group of three or more inside another group.
  nested_series: Pattern? = none,
}

pub data Language {
  and_patterns: Patterns,
  or_patterns: Patterns,
  comma: Joint = ",",
  semicolon: Joint = ";",

  // What follows a comma or a semicolon, where no conjunction does.
  space: Text = " ",

  // Whether every series has a comma before its conjunction, as in "a, b, and c".
  has_serial_comma: Bool = false,
  open_bracket: Joint = "(",
  close_bracket: Joint = ")",
  vocabulary: Vocabulary = Vocabulary {},
}

// Text in any language may have ASCII marks in it, as well as the language's own.
internal fn Language.has_comma(self, text: Str) -> Bool {
  claim result == @contains_comma(text)

  text.has(',') or text.contains(@comma)
}

internal fn Language.has_semicolon(self, text: Str) -> Bool {
  text.has(';') or text.contains(@semicolon)
}

internal fn Language.has_conjunction(self, text: Str) -> Bool {
  @any_conjunction(conjunction => text.contains(conjunction))
}

internal fn Language.is_conjunction(self, word: Str) -> Bool { @has_conjunction(" {word} ") }

// Whether a word ties together the words on each side of it. That alone doesn't make a phrase
// compound.
internal fn Language.is_linking_word(self, word: Str) -> Bool {
  visible = words.trim_invisible(word)
  visible is "&" | "+" | "/" | "-" | "–" | "—"
    or is_listed_ignoring_case(visible, @vocabulary.linking_words)
    or @any_conjunction(spaced => equals_ignoring_case(visible, words.trim_invisible(spaced)))
}

// Whether text has separators of its own, which a reader could take for the list's.
internal fn Language.is_compound(self, text: Str) -> Bool {
  @has_comma(text) or @has_semicolon(text) or @has_conjunction(text)
}

// Everything that makes text compound.
internal fn Language.separators(self) -> List<Str> {
  var separators: List<Str> = [",", ";", @comma, @semicolon]
  separators.append(@and_patterns.conjunctions(@comma).filter_map(found => found))
  separators.append(@or_patterns.conjunctions(@comma).filter_map(found => found))
  separators
}

fn Language.any_conjunction(self, passes: fn(Str) -> Bool) -> Bool {
  @and_patterns.conjunctions(@comma).any(found => found is some(bare) and passes(bare))
    or @or_patterns.conjunctions(@comma).any(found => found is some(bare) and passes(bare))
}

// This is asked for every word, so it doesn't make a List.
fn Patterns.conjunctions(self, comma: Str) -> [Str?; 3] {
  [
    @plain.bare_conjunction(comma),
    @own_conjunction(@nested_pair, comma),
    @own_conjunction(@nested_series, comma),
  ]
}

// A nested pattern usually repeats the plain one's conjunction, which needn't be looked for twice.
fn Patterns.own_conjunction(self, nested: Pattern?, comma: Str) -> Str? {
  pattern = try nested
  if pattern.conjunction == @plain.conjunction { none } else { pattern.bare_conjunction(comma) }
}

// Returns the conjunction without the comma that it may start with, unless that's all that it is.
internal fn Pattern.bare_conjunction(self, comma: Str) -> Str {
  bare = @conjunction.strip_prefix(comma) else return @conjunction
  if bare.is_blank() { @conjunction } else { bare }
}

internal fn Patterns.nested(self, count: Size) -> Pattern {
  pattern = if count == 2 { @nested_pair } else { @nested_series }
  pattern else @plain
}

internal spec fn Language.contains_comma(self, text: [u8]) -> Bool {
  text.has(',') or text.contains(@comma)
}

internal spec fn Language.contains_semicolon(self, text: [u8]) -> Bool {
  text.has(';') or text.contains(@semicolon)
}

internal spec fn Language.has_no_comma_before(self, text: [u8], end: Int) -> Bool {
  every at in 0..min(end, text.size) { text[at] != ',' and not appears_at(text, @comma, at) }
}
