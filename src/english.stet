import ./language { Language, Pattern, Patterns }

const either_or = Pattern { opener: "either ", conjunction: " or " }

pub const english = Language {
  and_patterns: Patterns {
    plain: Pattern { conjunction: " and " },
    nested_pair: Pattern { opener: "both ", conjunction: " and " },
  },
  or_patterns: Patterns {
    plain: Pattern { conjunction: " or " },
    nested_pair: either_or,
    nested_series: either_or,
  },
}
