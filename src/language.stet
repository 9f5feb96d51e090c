// What the package needs to know about a language.

// Text that stands between items. If it were blank, they would run together.
pub type Joint = Text where not it.is_blank(), "can't be blank"

// One way to join items. The conjunction has its own spaces, since languages differ on those.
pub data Pattern { conjunction: Joint }

pub data Language {
  and_pattern: Pattern,
  or_pattern: Pattern,
  comma: Joint = ",",
  semicolon: Joint = ";",

  // What follows a comma or a semicolon, where no conjunction does.
  space: Text = " ",

  // Whether every series has a comma before its conjunction, as in "a, b, and c".
  has_serial_comma: Bool = false,
  open_bracket: Joint = "(",
  close_bracket: Joint = ")",
}

// Text in any language may have ASCII marks in it, as well as the language's own.
pub fn Language.has_comma(self, text: Str) -> Bool { text.has(',') or text.contains(@comma) }

pub fn Language.has_semicolon(self, text: Str) -> Bool {
  text.has(';') or text.contains(@semicolon)
}

pub fn Language.has_conjunction(self, text: Str) -> Bool {
  text.contains(@and_pattern.conjunction) or text.contains(@or_pattern.conjunction)
}

pub const english = Language {
  and_pattern: Pattern { conjunction: " and " },
  or_pattern: Pattern { conjunction: " or " },
}
