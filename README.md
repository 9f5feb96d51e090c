# conjoin
conjoin is a Stet package for programs that write sentences, such as summaries and notices. It joins phrases into a natural list. It says shared words once, punctuates nested lists so that their grouping stays clear, and tells you where each item went.

| Phrases | List |
|-|-|
| the red team + the blue team + the green team | the red, blue and green teams |
| first-order + second-order | first- and second-order |
| state-owned + state-operated | state-owned and -operated |
| Paris, Texas + Rome + Oslo | Paris, Texas; Rome; and Oslo |
| bread + (soup or salad) | bread and either soup or salad |
| (soup or salad) + bread | either soup or salad, and bread |

## Joining a list
Add this folder to your project with `stet add DIR local/conjoin`. This program then prints what its comments show.

```stet
import local/conjoin { Options, all_of, all_of_items, join, one_of, phrase }

fn main() {
  options = Options { plurals: Map.of_pairs([("team", "teams")]), protected_names: ["New York"] }

  teams = join(all_of(["the red team", "the blue team", "the green team"]), options)
  Console.print(teams.text)  // the red, blue and green teams
  Console.print(teams.text_at(teams.phrases[1].span))  // blue
  Console.print(teams.restore()[1])  // the blue team

  trip = all_of_items([phrase("Boston"), one_of(["New York", "New Haven"])])
  Console.print(join(trip, options).text)  // Boston and either New York or New Haven
}
```

`all_of` and `one_of` group phrases under "and" and "or". `all_of_items` and `one_of_items` do the same for items, each of which is a `phrase` or another group. `join` fails with `:blank_phrase` if a phrase has only spaces and invisible characters, and with `:empty_group` if a group inside another is empty. Of two problems, it names the first from the left. demo/main.stet is a longer example, which uses the spans to put items in bold.

| Option | What it does |
|-|-|
| `plurals` | Gives the plural of each noun, for when an "and" group shares it. None is guessed, so without one you get "the red and blue team". |
| `protected_names` | Lists names that are never split, made plural or given a capital. None is guessed, so without one you get "New York or Haven". |
| `language` | Gives the joining patterns. The default is `english`. For a serial comma, use `Language { ..english, has_serial_comma: true }`. |
| `gathers_runs` | Lets a *run* of neighbors share words when their whole group can't, as in "red and white wine, and tea". It's off by default. |
| `starts_sentence` | Gives the text a capital first letter. It's off by default. |

| In the result | What it is |
|-|-|
| `text` | The sentence fragment. |
| `phrases` | For each phrase in order, the `span` of its own words, and the `beginning` and `ending` that it shares, if any. |
| `groups` | The span of each group that you gave, in the order that they open. |
| `runs` | The span of each run, with its opener and shared words, in the text's order. |
| `capital` | If a letter was made a capital, its `span` and the `original` letter. |
| `text_at(span)` | The text at a span. A span's `start` and `end` count UTF-8 bytes. |
| `restore()` | The original phrases, with any plural or capital undone. |

## What's proved
These rules are proved of `join`, for any items and options, at every depth of nesting. The claims are in conjoin.stet.
- It fails exactly when a phrase is blank or a nested group is empty, and names a problem that the item has. No option changes whether it fails, or which problem it names.
- `restore()` gives your phrases back, in their order. It undoes a plural or a capital by using the original wording that the result keeps.
- No letter is made a capital unless you ask. Then at most one character changes, to its title case. The rules below describe the text apart from that change.
- The text has each phrase's words unchanged, except that one whole word of a shared beginning, and one of a shared ending, may become the plural that you gave. That never happens under "or".
- No protected name is split or made plural. If a phrase has one, the finished text has it at least once, exactly as you spelled it.
- Nothing is shared unless every phrase in the group, or in the run, has it. The shared words stand just before its first item and just after its last, outside any brackets.
- A list is separated by semicolons exactly when one of its items has a comma, even one that a nested list wrote. A phrase that has a comma still has one after its words are shared. A run is a list of its own, and one item of the list around it.
- Nothing stands between items but the language's separators, with a conjunction of the right kind before the last. In a list of two or more, an item is in brackets exactly when it has a semicolon.
- Items are in the order that you gave them. Their spans aren't empty, and overlap neither each other nor any shared words.
- Each group and each run has a span, in the order that they open, which covers just its opener (such as "either"), its shared words and its list.
- Each run is two or more neighboring phrases of one of your groups, which all share the same words. There are no runs unless you ask.

`all_of` and `one_of` are proved to group just your phrases, in order, under the right conjunction.

## What's only tested
The proofs would allow a list that shared nothing, had no runs, put its capital on the wrong letter, or misled a reader. Only the tests check the following, and only for the words that the package recognizes.
- The right words are shared, the right noun becomes plural, and every item is left with something visible.
- Counts, amounts, sign words, negations, linking words, paths, addresses and file names stay with their items, as the next section describes.
- Each group and run gets the right opener, and a comma comes before the conjunction where it should.
- Different groupings read differently, except that a run may read like a group under the same conjunction. Every grouping of seven plain phrases is tried, every grouping of six with runs, and every grouping of four or five awkward ones.
- Runs start and end where a slow model says, and share a main word.
- The capital goes on the first letter, and never on a path, a file name or a protected name. The rest of the text is what it would be with the option off.
- The first problem from the left is the one that's named.
- `all_of_items` and `one_of_items` keep the nested groups that they're given.
- `join` and `restore` return, and don't panic. The proofs are about calls that return, and each cut is checked at run time to fall between characters.

## What stays with its item
Some words aren't shared, because that would change what the list says. NOTES.md has the exact rules.
- **A count or an amount** is said for each item, as in "2 new and 2 old files". Under "and", a group shares nothing if its ending would have a number other than a final year. So you get "Ann paid $5 and Bob paid $5", but "Ann or Bob paid $5" and "3 and 4 March 2026".
- **A sign word** stays with a number that directly follows it, as in "lows of minus 5 and minus 10 degrees". These are the vocabulary's `sign_words`, in any case. English lists "minus", "negative", "plus" and "positive".
- **A negation** is never in a shared beginning, and doesn't start a shared ending, so you get "we did not sell and we will not sell". A contraction or a hyphenated word may start one, as in "Ann and Bob didn't run".
- **A linking word** stays with the words on each side of it, as in "the Sales & Marketing and Product Marketing teams". These are "&", "+", "/", "-", "–" and "—" standing alone, and the language's one-word conjunctions and `linking_words`, in any case. English lists "and/or", "nor" and "but".
- **A path, an address or a file name** is never cut, though it can be shared whole. That includes a path with spaces, such as "docs/Q1 report.pdf".

## Runs
One odd item keeps a group from sharing words. With `Options { gathers_runs: true }`, neighbors that can still share are gathered into a run, which is written as a group of its own.

| Phrases | List |
|-|-|
| the red team + the blue team + the web server + the mail server + Ann | the red and blue teams, the web and mail servers, and Ann |
| the preface + chapter 1 + chapter 2 | the preface, and chapters 1 and 2 |
| tea + red wine + white wine + beer | tea, both red and white wine, and beer |
| by bus + by train + on foot | by bus, by train and on foot |

A run has to share a *main word*, which is any word or hyphenated part but one of the language's articles, determiners or prepositions. A group that shares one as a whole has no runs. In any other, runs are found from the left, and if there are any, the group's other phrases are written whole.

## Starting a sentence
With `Options { starts_sentence: true }`, the list is written as usual, and then the whole text gets a capital first letter. A span that takes in the letter shows the capital.

| Phrases | List |
|-|-|
| the red team + the blue team | The red and blue teams |
| (soup or salad) + bread | Either soup or salad, and bread |
| “draft” copies + notes | “Draft” copies and notes |
| 3 apples + pears | 3 apples and pears |
| src/main.c + the tests | src/main.c and the tests |

Spaces, opening brackets and quotation marks are passed over. The next character takes the capital if it's a lowercase letter of any script, and isn't in a protected name, a path, an address or a file name. Otherwise nothing changes, and no later letter is tried.

## Another language
Only the two plain patterns are required.

```stet
import local/conjoin { Language, Options, Pattern, Patterns, Vocabulary }

const german = Language {
  and_patterns: Patterns {
    plain: Pattern { conjunction: " und " },
    nested_pair: Pattern { opener: "sowohl ", conjunction: " als auch " },
  },
  or_patterns: Patterns { plain: Pattern { conjunction: " oder " } },
  vocabulary: Vocabulary { articles: ["der", "die", "das"], negations: ["nicht", "kein"] },
}

fn main() {
  meal = conjoin.one_of_items([conjoin.all_of(["mit Brot", "mit Salat"]), conjoin.phrase("pur")])
  list = conjoin.join(meal, Options { language: german })
  Console.print(list.text)  // sowohl mit Brot als auch Salat, oder pur
}
```

A language can also have its own comma, semicolon, spacing and brackets (src/language.stet). Its vocabulary lists the few words that affect sharing (src/vocabulary.stet).

## Limits
The limits that you're likeliest to meet come first.

### Grammar, plurals and names
- The package knows no grammar beyond its vocabulary. It works best on phrases that are built alike, and doesn't make verbs or adjectives agree with a plural.
- A noun is shared even if it has no plural. Words aren't shared across a nested group.
- A word can be made plural when it's a verb ("Ann and Bob did not reports"), or when it's one thing after "James'", a quoted word or an "&". The label "1" blocks a plural, as in "the tier 1 and 2 team".
- A protected name can be shared whole, as in "West and Northern Virginia", unless the longer name is protected too.

### Commas, hyphens and markup
- Every comma calls for semicolons, even in "1,000" or in a list of two. Only the ASCII comma and the language's own count.
- Flags, ids, versions and ranges are cut at their hyphens, as in "--dry-run and -test" and "Mon- and Tue-Fri". So are words such as "black-and-white", in "black-and- and off-white".
- Phrases are plain text, so a cut can fall inside markup, such as a pair of asterisks. It can also leave a direction mark unpaired, which may turn the direction of the text after it. Put such marks around the spans afterwards.

### Numbers
- The package can't tell an amount from a label or a year. So "Ann paid 1500" and "Bob paid 1500" give "Ann and Bob paid 1500", while "Ann in room 5 and Bob in room 5" shares nothing.
- A number is only recognized at the start of a phrase or after an ordinary space, and with nothing before it but signs. One that follows a direction mark or a no-break space can still be shared or cut, and so can "$-5", "US$5", "two." with its full stop, and words that the vocabulary doesn't list, such as "dozen", "a hundred" and "one-third".
- Some numbers are cut, as in "2 and 3 million", "twenty- and thirty-first", "5 or 6 feet 10 inches" and, with the fraction slash U+2044, "1 or 2 1⁄2 cups". Make phone numbers protected names.
- A sign word only stays with a word that's recognized as a number, so you get "minus 5- and 10-degree nights" and "minus one-third and two-thirds". "plus/minus" isn't a sign word. And a sign can seem to cover an item that never had one: "minus 5 degrees" and "10 degrees" give "minus 5 and 10 degrees".

### Negations
- Items are never reordered, so "not red" and "blue" give "not red or blue".
- Some lists are longer than they need to be: "Ann never ran and Bob never ran", or "No. 5 and No. 6", where "No." is taken for a negation.
- A negation is missed if it's joined to another word, as in "yes/no" or "is red—not pink or blue", or if the vocabulary doesn't list that very form, as with "keine" for "kein". One that's listed with a curly apostrophe never matches, so list it with a straight one, which matches both. One that comes later in an ending can still mislead, as in "we did and will simply not sell".

### Paths and file names
- Where a path starts and ends is a guess. It can fall short, as in `C:\Program and D:\Program Files` and "my docs/a and pics/a", and a file name with spaces and no slash is cut, as in "Q1 and Q2 report.pdf". A word inside a shared path can also be made plural, as in "opened and closed docs/Q1 reports for Ann.pdf". Make such paths protected names.
- The guess can take in too much. "km/h" and "and/or" start paths, all that lies between two paths is kept with them, and "e.g." is a file name. None of those takes the capital.

### The capital
- The capital can change a unit, as "mW" to "MW". It's withheld from "tea/coffee", and from "pipes" if "pip" is protected.
- It works the same in every language, so you get "Incir" and "Ijs", and not Turkish "İncir" and Dutch "IJs".

### Your own language
- A language is accepted even if two of its marks are the same, or its "and" is the same as its "or". Its groupings may then read the same.
- A listed word is missed under some capitals, such as "DREISSIG" for "dreißig" and "İki" for "iki".
- A conjunction that's only a comma gets a second mark, as in "Rome;, Oslo". One that lacks a space, such as "和", is found inside words, and brings a stray comma.

### Time and size
- A list of a million phrases takes two or three seconds, with or without a capital. Gathering them into runs takes five to fifteen (bench/main.stet).
- Time also grows with phrases times protected names, so 8,000 of each can take eight seconds, or three times that with runs.
- It grows with the square of the depth of nesting too, so 10,000 levels take two or three seconds, and 30,000 take a minute. Depth has no limit, and a tree that overflows the stack panics, so bound any that comes from outside.
- A run's first two phrases are read again for each one that it takes, so one of 1,000 words at the head of a run of 20,000 takes as long as gathering a million short ones.
