# Notes

## Rules that must always hold
1. Putting the shared words back on each item gives my phrases, exactly and in their order. That undoes any plural or capital.
2. Every span lies inside the text, and points at its item's words.
3. Nothing is factored unless every item in the group, or in the run, shares it, and every item is left with something visible.
4. A protected name is never split or altered.
5. When an item contains a comma, its list uses semicolons. A run is one item of the list around it.
6. Two different groupings of the same phrases never read the same. A group of one reads as its item does, and doesn't count. The one exception is that a run may read like a group that I nested, and then the two groupings differ only in nesting "and" directly within "and", or "or" within "or".
7. No linking word is shared, or parted from the words beside it.
8. An "and" list never shares a word that it recognizes as a number, apart from a final year.
9. A word that's recognized as a number is never parted from a sign word directly before it.
10. No shared ending starts with a negation, apart from one with an apostrophe or in a hyphenated word.
11. Nothing that's recognized as a path or a file name is ever cut or given the capital.
12. Every run is two or more neighboring phrases of one of my groups, which all share the same words. Its span covers no other phrase.
13. `starts_sentence` changes one letter of the text at most, and never changes whether a list is refused, or why.

## Other rules
These are the ones that neither SPEC.md nor README.md gives.

### Sharing
- Phrases are never trimmed or merged. Shared words, names and nouns match byte for byte, and a name also matches inside a longer word.
- A phrase is only cut at a lone ASCII space, or at an ASCII hyphen between a letter or digit and a letter.
- The longest beginning that the rules allow is shared first, and then the longest ending. Neither is shared if it would be the whole of a phrase, as with "ice cream" and "vanilla ice cream".
- Brackets, quotation marks, commas, semicolons and conjunctions are never shared, even those with spaces in them, such as "as well as".
- An ending isn't cut off at a space just after an article, a conjunction or a colon. Nor is it shared if only some items would have a preposition or a count, or only some would end with a number or a word of the vocabulary.
- A hyphenated first part is only shared if each item is left with one word that doesn't end in a hyphen.
- If any phrase has a comma, a semicolon or a conjunction, its group shares only a beginning that ends with a preposition. Here, and for runs and punctuation, a conjunction only counts if it's spelled as in its pattern.
- A linking word may have any kind of space beside it, and invisible characters at its edges. One that touches anything else, as in "R&D" or "cheap—but", is part of a longer word.

### Numbers
- A word is a number if each of its hyphenated parts is in the vocabulary's `numbers`, or starts with a digit or a fraction after any signs. So "7th", "-$5" and "both" are numbers, and "5-year" isn't. A final year is four ASCII digits with nothing attached, not even a full stop.
- A shared beginning stops before a count: "a red and a blue car". A count may have signs or hyphens, as "$5" and "twenty-one" do.
- A number isn't cut at its hyphens, or before three digits, a fraction or a listed number that follows it, as in "10 000", "1 1/2" or "twenty one".
- A sign word may have any kind of space, punctuation or signs before it, and invisible characters at its edges. Its number may have punctuation, signs or invisible characters at its edges, and any kind of space after it.

### Negations
- A negation may have any kind of space beside it, and punctuation, signs or invisible characters at its edges, as "\*not\*" does.
- A shared beginning stops before a negation: "is not red or not blue". A group shares nothing if its ending would break rule 10, or if an item would be left with a negation and the next without one just as early: "with no sugar or with milk".

### Paths, addresses and file names
- A file name is a word with a full stop directly before a letter, or between a letter and a digit, in any script. A combining accent is part of its letter. A word is also a file name if one of its hyphenated parts has an ASCII letter anywhere after its last full stop. So "index.html.", "git-log.1", "v1.7z" and "2.5kg" are file names, and "1.5-inch" isn't.
- A path runs from a phrase's first word that has both a letter and a slash or backslash, to its last word that has those or is a file name.
- An address is a word with one of `/ \ @ _ =`. It isn't cut at its hyphens.
- For cuts, only an ASCII space ends one of these words. For the capital, any kind of space does.

### Plurals
- The noun that becomes plural is the last whole word of the shared ending before any article, determiner, preposition or count, and no later than a possessive. If there's no such word, it's the last word of the shared beginning, when each item is one word that starts with a digit or a capital ("chapters 1 and 2").
- No noun is made plural after a word such as "a", or after an item that ends with a preposition ("to and from work").
- A blank or invisible plural counts as none.

### Punctuation
- In English, a nested "or" opens with "either", and a nested "and" of two with "both". A nested list that's separated by semicolons uses the plain pattern, so in English it has no opener.
- An item with its own conjunction puts a comma before the list's conjunction, as in "salt and pepper, and oil", unless it's last and has an opener.
- If a conjunction starts with the language's comma and has more after it, as ", nebo " does, the list's own comma or semicolon takes that comma's place.
- An item's span leaves out any brackets that the list put around it.
- An empty list gives empty text, even if its pattern has an opener.

### Runs
- Runs are gathered at every depth and in every language.
- Any kind of space ends a main word, and invisible characters neither make one nor hide one.
- A run starts at the first two neighbors from the left that would share a main word as a list of their own. It takes each next phrase so long as its first two and last two phrases, counting the new one, would share exactly the same beginning and ending. Those are the words that it shares, even if all of its phrases together would share others. The search resumes at the first item that it didn't take.
- A run never takes a nested group, or a phrase with a comma, a semicolon or a conjunction. A group of one counts as its item.
- A run is never the whole of its group. If it would take every item, the group is written with no runs.
- Within a run, the rules for a group hold, under the conjunction of the group that it's in.
- A run that's first in its group, or that shares a beginning, uses the plain pattern. Any other uses the pattern of a nested group of its size.
- A group chooses its pattern by the number of items that it was given. For a serial comma, a run counts as one item.

### The capital
- Spaces, invisible characters and these marks are passed over: ( [ " ' “ ‘ „ « ¿ ¡. So is the language's opening bracket where it's spelled in full, with any spaces that it has, whether the list or a phrase put it there. If the first item has nothing else, the capital can fall on the conjunction after it.
- A lowercase letter is one in Unicode's category Ll, so "ⅷ" and "ⓐ" are signs. It becomes the single character that Unicode gives as its title case, and one that has none, such as "ß", gets no capital.
- Names, paths, addresses and file names are looked for in an item's own words or its shared ones, as they're written, so a plural is judged by its own spelling. An opener or a conjunction is never part of one.
