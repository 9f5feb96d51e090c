# conjoin
A Stet package that joins phrases into a natural list. It says shared words once, punctuates nested lists so that their grouping stays clear, and tells you where each item went.

| Phrases | List |
|-|-|
| the red team + the blue team + the green team | the red, blue and green teams |
| first-order + second-order | first- and second-order |
| state-owned + state-operated | state-owned and -operated |
| Paris, Texas + Rome + Oslo | Paris, Texas; Rome; and Oslo |
| bread + (soup or salad) | bread and either soup or salad |
| (soup or salad) + bread | either soup or salad, and bread |

## Using it
Add this folder to your project with `stet add DIR local/conjoin`.

```stet
import local/conjoin { Options, all_of, all_of_items, join, one_of, phrase }

fn main() {
  options = Options { plurals: Map.of_pairs([("team", "teams")]), protected_names: ["New York"] }

  teams = join(all_of(["the red team", "the blue team", "the green team"]), options)
  Console.print(teams.text)  // the red, blue and green teams
  Console.print(teams.text_at(teams.phrases[1].span))  // blue
  Console.print(teams.restore()[1])  // the blue team

  trip = all_of_items([phrase("Boston"), one_of(["New York", "New Haven"])])
  Console.print(join(trip, options).text)  // Boston and either New York or New Haven
}
```

`all_of` and `one_of` group phrases under "and" and "or". `all_of_items` and `one_of_items` do the same for items, each of which is a `phrase` or another group. `join` fails with `:blank_phrase` for a blank phrase, and with `:empty_group` for an empty group inside another. A phrase is blank if it has only spaces and invisible characters, such as direction marks, soft hyphens and control characters. demo/main.stet is a longer example, which uses the spans to put items in bold.

| Option | What it does |
|-|-|
| `plurals` | Gives the plural of each noun, for when an "and" group shares it. None is guessed, so without one you get "the red and blue team". |
| `protected_names` | Lists names that are never split, made plural or given a capital. None is guessed, so without one you get "New York or Haven". |
| `language` | Gives the joining patterns. The default is `english`. For a serial comma, use `Language { ..english, has_serial_comma: true }`. |
| `gathers_runs` | Lets neighbors share words in a mixed list, as described under Runs. It's off by default. |
| `starts_sentence` | Gives the text a capital first letter, as described under Starting a sentence. It's off by default. |

| In the result | What it is |
|-|-|
| `text` | The sentence fragment. |
| `phrases` | For each phrase in order, the `span` of its own words, and the `beginning` and `ending` that it shares, if any. |
| `groups` | The span of each group that you gave, in the order that they open. |
| `runs` | The span of each run, with its opener and shared words, in the text's order. |
| `capital` | If a letter was made a capital, its `span` and the `original` letter. |
| `text_at(span)` | The text at a span. A span's `start` and `end` count UTF-8 bytes. |
| `restore()` | The original phrases, with any plural or capital undone. |

## Runs
One odd item keeps a group from sharing words. With `Options { gathers_runs: true }`, neighbors that can still share are gathered into a run, which is written as a group of its own.

| Phrases | List |
|-|-|
| the red team + the blue team + the web server + the mail server + Ann | the red and blue teams, the web and mail servers, and Ann |
| the preface + chapter 1 + chapter 2 | the preface, and chapters 1 and 2 |
| tea + red wine + white wine + beer | tea, both red and white wine, and beer |
| by bus + by train + on foot | by bus, by train and on foot |

A run has to share a main word, which is any word or hyphenated part but an article, a determiner or a preposition of the language's vocabulary. A group that shares one as a whole has no runs. Otherwise they're found from the left, and each goes on while it would share exactly the same words. A run never takes a nested group of two or more, or a phrase with its own comma, semicolon or conjunction. Where a group has runs, its other phrases are written whole.

A run opens as a nested group would, unless it's first in its group or shares a beginning. So it may read just like a group that you nested under the same conjunction, which means the same.

## Starting a sentence
With `Options { starts_sentence: true }`, the list is written as usual, and then the whole text gets a capital first letter. A span that takes in the letter shows the capital.

| Phrases | List |
|-|-|
| the red team + the blue team | The red and blue teams |
| (soup or salad) + bread | Either soup or salad, and bread |
| “draft” copies + notes | “Draft” copies and notes |
| 3 apples + pears | 3 apples and pears |
| src/main.c + the tests | src/main.c and the tests |

Spaces, invisible characters, the language's own opening bracket and these marks are passed over: ( [ " ' “ ‘ „ « ¿ ¡

If the next character is a lowercase letter, in any script, it becomes the single character that Unicode gives as its title case. Otherwise nothing changes, as with a digit, another sign or "ß", and no later letter is tried. Nor does anything change if the letter is in a protected name, such as "eBay", or in a phrase's path, address or file name. That's a word with one of `/ \ @ _ =`, or a file name as described below. Here any kind of space ends the word.

## What stays with its item
A linking word is never shared, and no phrase is cut at the space on either side of one, so you get "the Sales & Marketing and Product Marketing teams". The linking words are "&", "+", "/", "-", "–" and "—" standing alone, the language's one-word conjunctions with any capitals, and its vocabulary's `linking_words` in any case. English lists "and/or", "nor" and "but". Only a conjunction that's spelled as in its pattern calls for an extra comma, as in "salt and pepper, and oil".

Under "and", a group shares nothing if the ending that it would share has a number, so you get "Ann paid $5 and Bob paid $5", but "Ann or Bob paid $5". "$5" and "two" are numbers, and "5-year" isn't. Four plain digits as the last word are taken for a year, as in "3 and 4 March 2026".

A shared beginning stops before a negation. Under either conjunction, a group shares nothing if the ending that it would share starts with one, so you get "we did not sell and we will not sell". One with an apostrophe or in a hyphenated word doesn't count there, and a later one is shared, as in "Ann and Bob didn't run" and "Ann and Bob did not run". A negation may have punctuation, signs or invisible characters at its edges, as "\*not\*" does, and any kind of space beside it.

No phrase is cut between a sign word and a number that directly follows it, so you get "lows of minus 5 and minus 10 degrees". Those are the vocabulary's `sign_words`, in any case. English lists "minus", "negative", "plus" and "positive". Before any other word they're ordinary, as in "negative reviews and comments".

No phrase is cut inside a path or a file name, though a whole one can be shared. A path starts at a phrase's first word that has both a letter and a slash or backslash, and runs to the last word that's of that kind or is a file name, so `C:\Program Files\App` and "docs/Q1 report.pdf" stay whole. A file name is a word with an extension such as ".7z", or with a full stop directly before a letter or between a letter and a digit, in any script. So "index.html." and "git-log.1" are file names, and "1.5-inch" isn't.

## Another language
Only the two plain patterns are required.

```stet
import local/conjoin { Language, Options, Pattern, Patterns, Vocabulary }

const german = Language {
  and_patterns: Patterns {
    plain: Pattern { conjunction: " und " },
    nested_pair: Pattern { opener: "sowohl ", conjunction: " als auch " },
  },
  or_patterns: Patterns { plain: Pattern { conjunction: " oder " } },
  vocabulary: Vocabulary { articles: ["der", "die", "das"], negations: ["nicht", "kein"] },
}

fn main() {
  meal = conjoin.one_of_items([conjoin.all_of(["mit Brot", "mit Salat"]), conjoin.phrase("pur")])
  list = conjoin.join(meal, Options { language: german })
  Console.print(list.text)  // sowohl mit Brot als auch Salat, oder pur
}
```

A language can also have its own comma, semicolon, spacing and brackets (src/language.stet). Make sure that its marks differ from each other, and its "and" from its "or". A language in which they coincide is accepted, but its groupings may read the same. Its vocabulary lists the few words that affect sharing (src/vocabulary.stet). The package knows no other grammar, so it works best on phrases that are built alike, and doesn't make verbs or adjectives agree with a plural.

## Limits
- The package can't tell an amount from a label or a year. So "Ann paid 1500" and "Bob paid 1500" give "Ann and Bob paid 1500", while "Ann in room 5 and Bob in room 5" shares nothing.
- A number is only recognized at the start of a phrase or after an ordinary space, and with nothing before it but signs. One that follows a direction mark or a no-break space can still be shared or cut, and so can "$-5", "US$5", "two." with its full stop, and words that the vocabulary doesn't list, such as "dozen", "a hundred" and "one-third".
- Some numbers are cut, as in "2 and 3 million", "twenty- and thirty-first", "5 or 6 feet 10 inches" and, with the fraction slash U+2044, "1 or 2 1⁄2 cups". Make phone numbers protected names.
- A sign word only stays with a word that's recognized as a number, so you get "minus 5- and 10-degree nights" and "minus one-third and two-thirds". "plus/minus" isn't a sign word. And a sign can seem to cover an item that never had one: "minus 5 degrees" and "10 degrees" give "minus 5 and 10 degrees".
- A negation is missed if it's joined to another word, as in "yes/no" or "is red—not pink or blue", or if the vocabulary doesn't list that very form, as with "keine" for "kein". One that's listed with a curly apostrophe never matches, so list it with a straight one, which matches both. One that comes later in an ending can still mislead, as in "we did and will simply not sell".
- Some lists are longer than they need to be: "Ann never ran and Bob never ran", or "No. 5 and No. 6", where "No." is taken for a negation.
- Where a path starts and ends is a guess. It can fall short, as in `C:\Program and D:\Program Files` and "my docs/a and pics/a", and a file name with spaces and no slash is cut, as in "Q1 and Q2 report.pdf". A word inside a shared path can also be made plural, as in "opened and closed docs/Q1 reports for Ann.pdf". Make such paths protected names.
- The guess can take in too much. "km/h" and "and/or" start paths, all that lies between two paths is kept with them, and "e.g." is a file name. None of those takes the capital.
- Flags, ids, versions and ranges are cut at their hyphens, as in "--dry-run and -test" and "Mon- and Tue-Fri". So are words such as "black-and-white", in "black-and- and off-white".
- A cut can fall between a pair of direction marks, and leave one unpaired, which may turn the direction of the text after it. Put such marks around the spans afterwards.
- A word can be made plural when it's a verb ("Ann and Bob did not reports"), or when it's one thing after "James'", a quoted word or an "&". The label "1" blocks a plural, as in "the tier 1 and 2 team".
- A protected name can be shared whole, as in "West and Northern Virginia", unless the longer name is protected too.
- A listed word is missed under some capitals, such as "DREISSIG" for "dreißig" and "İki" for "iki".
- A conjunction that's only a comma gets a second mark, as in "Rome;, Oslo". One that lacks a space, such as "和", is found inside words, and brings a stray comma.
- A noun is shared even if it has no plural. Words aren't shared across a nested group.
- Every comma calls for semicolons, even in "1,000" or in a list of two. Only the ASCII comma and the language's own count.
- Items are never reordered, so "not red" and "blue" give "not red or blue".
- The capital works the same in every language. There are no special rules, as for Turkish "i" or Dutch "ij", so you get "Incir" and "Ijs", and not "İncir" and "IJs". It can change a unit, as "mW" to "MW". It's withheld from "tea/coffee", and from "pipes" if "pip" is protected.
- Phrases are plain text, so a cut can fall inside markup, such as a pair of asterisks.

## What's proved, and what's tested
Proved of `join`, for any items and options, at every depth of nesting:
- It fails exactly when a phrase has only spaces and invisible characters, or a nested group is empty, and the problem that it names is one that the item has. No option changes whether it fails, or which problem it names.
- Putting the shared words back on each item gives the original phrases, in their original order. Where a noun was made plural, this uses the singular wording that the result keeps beside its span, and for a capital it uses the original letter.
- No letter is made a capital unless you ask for that. Then at most one character is changed, to its title case. The rules below describe the text apart from that change.
- The text has each phrase's words unchanged, except that one whole word of a shared beginning, and one of a shared ending, may be replaced by the plural that you gave for it. That never happens to the words that an "or" group shares.
- Items are in the text in the order that you gave them. Their spans aren't empty, and overlap neither each other nor any shared words.
- Nothing is factored unless every phrase in the group, or in the run, has it. All of its items then have the same shared words, which stand just before its first item and just after its last, outside any brackets.
- Each run is two or more neighboring phrases of one of your groups, which all share the same words. Its span covers just its opener, its shared words and its list, and nothing of another phrase. The runs' spans are in the text's order, and there are none if the option is off.
- No protected name is split or made plural. If a phrase has one, the finished text has it at least once, exactly as you spelled it.
- A list is separated by semicolons exactly when one of its items has a comma, whether that's ASCII or the language's own. A run is a list of its own, and one item of the list around it. A nested list's commas count, and a phrase that has a comma still has one after it's factored.
- Nothing stands between a list's items but the language's separators, with a conjunction of the right kind before the last. In a list of two or more, an item is in brackets exactly when it has a semicolon.
- Each group has a span, in the order that they open, which covers just its opener, its shared words and its list.

`all_of` and `one_of` are proved to group just your phrases, in order, under the right conjunction. The claims are in conjoin.stet, and src/grammar.stet defines the layout that they allow.

These are only tested:
- Different groupings read differently. Every grouping of seven phrases is tried with six sets of patterns, and every grouping of four or five that have separators, openers or shared words of their own.
- With runs, two groupings only read the same where one has a run and the other a group under the same conjunction. Every grouping of six phrases is tried, for six lists and six sets of patterns, and every grouping of four that imitate runs.
- Where runs start and end, and that what they share has a main word. The proofs would allow a list with no runs. tests/run_model.tests compares generated lists with a slow model.
- Which words are worth sharing, and which noun becomes plural. The proofs would also allow a list that shared nothing, an item that was left with nothing visible once words were shared, or a list that a reader would misread. tests/meaning.tests tries counts, amounts, numbers of several parts, negations, linking words, plurals and invisible characters.
- That no linking word is shared or parted from its neighbors, that an "and" list shares no number but a final year, and that no address is cut at a hyphen.
- That no shared ending starts with a negation, apart from one with an apostrophe or in a hyphenated word, that no number is parted from its sign word, and that no path or file name is cut. Each holds only of what's recognized, as Limits says. tests/cuts.tests looks at the cuts in generated groups and runs.
- That the capital goes on the first letter, and never on a path, a file name or a protected name, and that the rest of the text is just what it is with the option off. The proofs would allow a missing capital, or one on the wrong letter, even in a name that the text has twice. tests/capital_model.tests compares generated lists with a slow model.
- Which of a language's patterns a group or a run gets, and so its opener, and when a comma comes before the conjunction.
- That `all_of_items` and `one_of_items` keep the nested groups that they're given.
- That `join` and `restore` return, and don't panic. The proofs are about calls that return, and each cut is checked at run time to fall between characters.

A list of a million phrases takes two or three seconds, with or without a capital. Time also grows with phrases times protected names, so 8,000 of each can take eight seconds, or three times that with runs. It grows with the square of the depth of nesting too, so 10,000 levels take two or three seconds, and 30,000 take a minute. Depth has no limit, and a tree that overflows the stack panics, so bound any that comes from outside.

Gathering a million phrases into runs takes five to fifteen seconds, whether the runs are short or long (bench/main.stet). A run's first two phrases are read again for each one that it takes, so one of 1,000 words at the head of a run of 20,000 takes as long.
