import ./language { Language, Pattern, Patterns }
import ./vocabulary { Vocabulary }

const either_or = Pattern { opener: "either ", conjunction: " or " }

pub const english = Language {
  and_patterns: Patterns {
    plain: Pattern { conjunction: " and " },
    nested_pair: Pattern { opener: "both ", conjunction: " and " },
  },
  or_patterns: Patterns {
    plain: Pattern { conjunction: " or " },
    nested_pair: either_or,
    nested_series: either_or,
  },
  vocabulary: Vocabulary {
    articles: ["a", "an", "the"],
    determiners: [
      "all", "any", "her", "his", "its", "my", "no", "our", "some", "their", "these", "those",
      "your",
    ],
    prepositions: [
      "about", "above", "across", "after", "against", "among", "around", "as", "at", "before",
      "behind", "below", "between", "by", "during", "for", "from", "in", "inside", "into", "near",
      "of", "off", "on", "onto", "outside", "over", "per", "since", "through", "to", "toward",
      "under", "until", "via", "with", "within", "without",
    ],
    singulars: ["1", "a", "an", "another", "each", "either", "every", "one", "that", "this"],
    numbers: [
      "zero", "one", "two", "three", "four", "five", "six", "seven", "eight", "nine", "ten",
      "eleven", "twelve", "thirteen", "fourteen", "fifteen", "sixteen", "seventeen", "eighteen",
      "nineteen", "twenty", "thirty", "forty", "fifty", "sixty", "seventy", "eighty", "ninety",
      "both",
    ],
    negations: [
      "ain't", "aren't", "can't", "cannot", "couldn't", "didn't", "doesn't", "don't", "hadn't",
      "hasn't", "haven't", "isn't", "mightn't", "mustn't", "needn't", "neither", "never", "no",
      "nobody", "non", "none", "not", "nothing", "nowhere", "shan't", "shouldn't", "wasn't",
      "weren't", "without", "won't", "wouldn't",
    ],
    linking_words: ["and/or", "but", "nor"],
    sign_words: ["minus", "negative", "plus", "positive"],
  },
}
