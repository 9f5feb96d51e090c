# conjoin
A Stet package that joins phrases into a natural list. It says shared words once, punctuates nested lists so that their grouping stays clear, and tells you where each item went.

| Phrases | List |
|-|-|
| the red team + the blue team + the green team | the red, blue and green teams |
| first-order + second-order | first- and second-order |
| state-owned + state-operated | state-owned and -operated |
| Paris, Texas + Rome + Oslo | Paris, Texas; Rome; and Oslo |
| bread + (soup or salad) | bread and either soup or salad |
| (soup or salad) + bread | either soup or salad, and bread |

## Using it
Add this folder to your project with `stet add DIR local/conjoin`.

```stet
import local/conjoin { Options, all_of, all_of_items, join, one_of, phrase }

fn main() {
  options = Options { plurals: Map.of_pairs([("team", "teams")]), protected_names: ["New York"] }

  teams = join(all_of(["the red team", "the blue team", "the green team"]), options)
  Console.print(teams.text)  // the red, blue and green teams
  Console.print(teams.text_at(teams.phrases[1].span))  // blue
  Console.print(teams.restore()[1])  // the blue team

  trip = all_of_items([phrase("Boston"), one_of(["New York", "New Haven"])])
  Console.print(join(trip, options).text)  // Boston and either New York or New Haven
}
```

`all_of` and `one_of` group phrases under "and" and "or". `all_of_items` and `one_of_items` do the same for items, each of which is a `phrase` or another group. `join` fails with `:blank_phrase` for a blank phrase, and with `:empty_group` for an empty group inside another. demo/main.stet is a longer example, which uses the spans to put items in bold.

| Option | What it does |
|-|-|
| `plurals` | Gives the plural of each noun, for when an "and" group shares it. None is guessed, so without one you get "the red and blue team". |
| `protected_names` | Lists names that are never split or made plural. None is guessed, so without one you get "New York or Haven". |
| `language` | Gives the joining patterns. The default is `english`. For a serial comma, use `Language { ..english, has_serial_comma: true }`. |

| In the result | What it is |
|-|-|
| `text` | The sentence fragment. |
| `phrases` | For each phrase in order, the `span` of its own words, and the `beginning` and `ending` that it shares, if any. |
| `groups` | The span of each group, in the order that they open. |
| `text_at(span)` | The text at a span. A span's `start` and `end` count UTF-8 bytes. |
| `restore()` | The original phrases. |

## Another language
Only the two plain patterns are required.

```stet
import local/conjoin { Language, Options, Pattern, Patterns, Vocabulary }

const german = Language {
  and_patterns: Patterns {
    plain: Pattern { conjunction: " und " },
    nested_pair: Pattern { opener: "sowohl ", conjunction: " als auch " },
  },
  or_patterns: Patterns { plain: Pattern { conjunction: " oder " } },
  vocabulary: Vocabulary { articles: ["der", "die", "das"], negations: ["nicht", "kein"] },
}

fn main() {
  meal = conjoin.one_of_items([conjoin.all_of(["mit Brot", "mit Salat"]), conjoin.phrase("pur")])
  list = conjoin.join(meal, Options { language: german })
  Console.print(list.text)  // sowohl mit Brot als auch Salat, oder pur
}
```

A language can also have its own comma, semicolon, spacing and brackets (src/language.stet). Its vocabulary lists the few words that affect sharing (src/vocabulary.stet). The package knows no other grammar, so it works best on phrases that are built alike, and doesn't make verbs or adjectives agree with a plural.

## What's proved, and what's tested
Proved of `join`, for any items and options:
- It fails exactly when a phrase is blank or a nested group is empty.
- Putting the shared words back on each item gives the original phrases, in their original order. Where a noun was made plural, this uses the singular wording that the result keeps beside its span.
- Every span lies inside the text, and no phrase's span is empty.
- Nothing is factored unless every phrase in the group has it.
- No protected name is split between an item and its shared words.

It's also proved that semicolons are chosen when an item, as written, has a comma, and that each such separator starts with the language's semicolon. That commas stay with their items, and that those separators reach the text, is only tested.

These are only tested:
- Different groupings read differently. Every grouping of seven phrases is tried, with four sets of patterns.
- Which words are worth sharing, which noun becomes plural, and that a protected name never does.
- What a group's span covers.
- That `join` and `restore` return, and don't panic. The proofs are about calls that return, and each cut is checked at run time to fall between characters.

A list of a million phrases takes about a second. Time also grows with phrases times protected names, and with the square of the depth of nesting, which is limited only by the stack. 10,000 levels take under two seconds.
