// Sample languages, whose patterns differ from English's in the ways that matter.

import conjoin { Language, Pattern, Patterns, english }

pub const german = Language {
  and_patterns: Patterns {
    plain: Pattern { conjunction: " und " },
    nested_pair: Pattern { opener: "sowohl ", conjunction: " als auch " },
  },
  or_patterns: Patterns {
    plain: Pattern { conjunction: " oder " },
    nested_pair: Pattern { opener: "entweder ", conjunction: " oder " },
  },
}

// This has no spaces and no openers, and its own marks.
pub const japanese = Language {
  and_patterns: Patterns { plain: Pattern { conjunction: "および" } },
  or_patterns: Patterns { plain: Pattern { conjunction: "または" } },
  comma: "、",
  semicolon: "；",
  space: "",
  open_bracket: "（",
  close_bracket: "）",
}

// Its marks have their own spaces, and its conjunctions have several words.
pub const wordy = Language {
  ..english,
  and_patterns: Patterns {
    plain: Pattern { conjunction: " as well as " },
    nested_pair: Pattern { opener: "both ", conjunction: " along with " },
  },
  or_patterns: Patterns {
    plain: Pattern { conjunction: " or else " },
    nested_series: Pattern { opener: "either ", conjunction: " failing which " },
  },
  comma: " ،",
  semicolon: " ؛",
}

// Most of its conjunctions always have a comma before them.
pub const czech = Language {
  and_patterns: Patterns {
    plain: Pattern { conjunction: " a " },
    nested_pair: Pattern { opener: "jak ", conjunction: ", tak " },
  },
  or_patterns: Patterns {
    plain: Pattern { conjunction: ", nebo " },
    nested_pair: Pattern { opener: "buď ", conjunction: ", nebo " },
  },
}
