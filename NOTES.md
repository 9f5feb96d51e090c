# Notes

## Open questions
- Should a sign word stay with a word that only starts with a number? "5-degree" isn't a number here, so for now you get "minus 5- and 10-degree nights", which loses a sign. Keeping it would also lengthen "negative and positive 5-star reviews".
- Should a dash with no spaces part a negation from the word beside it? For now "red—not" is one word, as "cheap—but" is, so you get "is red—not pink or blue".
- Should a word inside a shared path be safe from plurals? The ticket keeps every other answer, so for now the plural "reports" still gives "opened and closed docs/Q1 reports for Ann.pdf".

## Rules that must always hold
1. Putting the shared words back on each item gives my phrases, exactly and in their order. That undoes any plural or capital.
2. Every span lies inside the text, and points at its item's words.
3. Nothing is factored unless every item in the group, or in the run, shares it, and no item is left with nothing.
4. A protected name is never split or altered.
5. When an item contains a comma, its list uses semicolons. A run is one item of the list around it.
6. Two different groupings of the same phrases never read the same. A group of one reads as its item does, and doesn't count. The one exception is that a run may read like a group that I nested under the same conjunction.
7. No linking word is shared, or parted from the words beside it.
8. An "and" list never shares a word that it recognizes as a number, apart from a final year.
9. No item of a list is invisible.
10. Runs never blur the meaning. If two groupings of the same phrases read the same, they differ only in nesting "and" directly within "and", or "or" within "or".
11. Every run is two or more neighboring phrases of one of my groups, which all share the same words. Its span covers no other phrase.
12. With `starts_sentence` on, the text differs from the text with it off in one letter at most.
13. That option never changes whether a list is refused, or why.
14. No shared ending starts with a negation, apart from one with an apostrophe or in a hyphenated word.
15. A word that's recognized as a number is never parted from a sign word directly before it.
16. Nothing that's recognized as a path or a file name is ever cut or given the capital.

## Other rules
- Phrases are never trimmed, reordered or merged. Shared words, names and nouns match byte for byte, and a name also matches inside a longer word.
- A phrase is only cut at a lone ASCII space, or at an ASCII hyphen between a letter or digit and a letter. What's recognized as a number, a path, an address or a file name isn't cut at its hyphens. Nor is a phrase cut between a number and three digits, a fraction or a listed number, as in "10 000", "1 1/2" or "twenty one". A fraction with U+2044 for its slash is missed.
- A file name is a word with a full stop directly before a letter, or between a letter and a digit, in any script. A combining accent is part of its letter. A word is also a file name if one of its hyphenated parts has an ASCII letter anywhere after its last full stop, as "v1.7z" and "2.5kg" do.
- A path runs from a phrase's first word that has both a letter and a slash or backslash, to its last word that has those or is a file name. Only an ASCII space ends such a word. The longest beginning and ending that leave the path whole are still shared, and either may take in all of it.
- The longest beginning is shared first, and then the longest ending. Neither is shared if it would be the whole of a phrase, as with "ice cream" and "vanilla ice cream".
- Brackets, quotation marks, commas, semicolons and conjunctions are never shared, even those with spaces in them, such as "as well as".
- A linking word may have any kind of space beside it, and invisible characters at its edges. One that touches anything else, as in "R&D" or "cheap—but", is part of a longer word.
- A shared beginning stops before a count or a negation: "a red and a blue car", "is not red or not blue". A count may have signs or hyphens, as "$5" and "twenty-one" do.
- A negation may have any kind of space beside it, and punctuation, signs or invisible characters at its edges. One that those join to another word, as in "yes/no" or "red—not", is part of a longer word. One that's listed with a curly apostrophe never matches.
- A word is a number if each of its hyphenated parts is in the vocabulary's `numbers`, or starts with a digit or a fraction after any signs. So "7th", "-$5" and "both" are numbers, but "$-5" and "US$5" aren't. A final year is four ASCII digits with nothing attached, not even a full stop.
- A sign word may have any kind of space, punctuation or signs before it, and invisible characters at its edges. Its number may have punctuation, signs or invisible characters at its edges, and any kind of space after it. The longest beginning and ending that keep the two together are still shared. Before any other word, a sign word is an ordinary word.
- A group shares nothing if that would leave an item with a negation, and the next without one just as early: "with no sugar or with milk".
- Under either conjunction, a group shares nothing if the ending that it would share breaks rule 14: "we did not sell and we will not sell". A negation later in the ending is shared.
- An ending isn't cut off at a space just after an article, a conjunction or a colon. Nor is it shared if only some items would have a preposition or a count, or only some would end with a number or a word of the vocabulary.
- A hyphenated first part is only shared if each item is left with one word that doesn't end in a hyphen.
- If any phrase has a comma, a semicolon or a conjunction that's spelled as in its pattern, its group shares only a beginning that ends with a preposition.
- Under "and", the noun that becomes plural is the last whole word of the shared ending before any article, determiner, preposition or count, and no later than a possessive. If there's no such word, it's the last word of the shared beginning, when each item is one word that starts with a digit or a capital ("chapters 1 and 2"). No noun is made plural after a word such as "a", after an item that ends with a preposition ("to and from work"), or under "or".
- A blank or invisible plural counts as none, so its noun is written as it was given.
- In English, a nested "or" opens with "either", and a nested "and" of two with "both".
- An item with its own conjunction, spelled as in its pattern, puts a comma before the list's conjunction, unless it's last and has an opener.
- If a conjunction starts with the language's comma, as ", nebo " does, the list's own comma or semicolon takes that comma's place. One that's only a comma keeps it, beside the list's mark.
- An item with a semicolon goes in brackets. A nested list that's separated by semicolons uses the plain pattern, so in English it has no opener. An item's span leaves the brackets out, while a group's span includes its opener and shared words.
- An empty list gives empty text, even if its pattern has an opener.

## Other rules, for runs
- Runs are only gathered if the option is on, and then at every depth and in every language.
- A main word is any word or hyphenated part that isn't one of the language's articles, determiners or prepositions. Any kind of space ends one, and invisible characters neither make one nor hide one.
- A group that shares a main word as a whole has no runs. In any other, a run starts at the first two neighbors from the left that would share a main word as a list of their own.
- A run takes each next phrase so long as its first two and last two phrases, counting the new one, would share exactly the same beginning and ending. Those are the words that it shares, even if all of its phrases together would share others. The search resumes at the first item that it didn't take.
- A run is never the whole of its group. If it would take every item, the group is written with no runs.
- A nested group is never part of a run, and nor is a phrase with a comma, a semicolon or a conjunction that's spelled as in its pattern. A group of one counts as its item.
- In a group with runs, only the runs share words. Within a run, the rules above for a group hold, under the conjunction of the group that it's in.
- A run that's first in its group, or that shares a beginning, uses the plain pattern. Any other uses the pattern of a nested group of its size.
- A group chooses its pattern by the number of items that it was given. For a serial comma, a run counts as one item.

## Other rules, for the capital
- A lowercase letter is one in Unicode's category Ll, so "ⅷ" and "ⓐ" are signs.
- A language's opening bracket is passed over where it's spelled in full, with any spaces that it has, whether the list or a phrase put it there.
- A letter is left alone if it's anywhere in a protected name, even "van Gogh" or one that matches inside a longer word.
- Names, paths, addresses and file names are looked for in an item's own words or its shared ones, as they're written, so a plural is judged by its own spelling. Here any kind of space ends a word. An opener or a conjunction is never part of one.
- If the first item has only marks that are passed over, the capital can fall on the conjunction after it.
