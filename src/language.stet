// What the package needs to know about a language.

// Text that stands between items. If it were blank, they would run together.
pub type Joint = Text where not it.is_blank(), "can't be blank"

// One way to join items. The conjunction has its own spaces, since languages differ on those.
pub data Pattern { conjunction: Joint }

pub data Language {
  and_pattern: Pattern,
  or_pattern: Pattern,
  comma: Joint = ",",

  // What follows a comma, where no conjunction does.
  space: Text = " ",

  // Whether every series has a comma before its conjunction, as in "a, b, and c".
  has_serial_comma: Bool = false,
}

pub const english = Language {
  and_pattern: Pattern { conjunction: " and " },
  or_pattern: Pattern { conjunction: " or " },
}

// Returns what goes before the item at index, in a list of count items.
pub fn Language.separator(self, pattern: Pattern, index: Int, count: Size) -> Text {
  if index < count - 1 { return @comma + @space }
  if @has_serial_comma and count > 2 { @comma + pattern.conjunction } else { pattern.conjunction }
}
