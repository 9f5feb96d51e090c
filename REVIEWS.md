# Reviews

## 2027-01-08, at 32e1e28
Five bugs, all in which words are shared. In each, `restore()` is right and the text is at fault. I found none in the capital, runs, spans or punctuation.

### What I tried
All of it went through `join`, from a caller that isn't committed.
- About 150 lists by hand: negations, amounts, file names, plurals, protected names, repeats, odd spaces and direction marks.
- 150,000 generated trees in four languages, each with the capital on and off, some with runs and protected names. All that were accepted restored, had no invisible item, and differed in their first letter at most. The rest were refused alike.
- Every grouping of 6,000 generated lists of three to five phrases that imitate separators and openers, and of up to six letters in five other sets of patterns. No two read the same, beyond what runs are allowed.
- A million phrases (3 s, or 13 s with runs), a million equal ones (2 s), and phrases of 160,000 words, hyphens or invisible characters (under 0.3 s).

### Bugs, worst first
All are in English with the default options. Below, `<` and `>` stand for the direction marks U+2068 and U+2069, and `~` for a no-break space.

1. **Sharing an ending that starts with "not" reverses the first item.**
   - Input: "we did not sell your data" and "we will not sell your data", under "and".
   - Right: each item keeps its "not", as in "we did not and will not sell your data". A list mustn't say the opposite of a phrase. With contractions it's right: "didn't and couldn't run".
   - Got: "we did and will not sell your data". Likewise "does and will not work", and under "or", "did or could not run".
2. **A negation beside a direction mark or a no-break space is shared, or spreads to the next item.**
   - Input, under "or": `<not red>` and `<not blue>`; `is~not red` and `is~not blue`; `with <no sugar>` and `with <milk>`.
   - Right: as without those characters, "not red or not blue" and "with no sugar or with milk". NOTES.md gives both rules. README.md's limit on these characters, and the owner's answer, cover only numbers.
   - Got: `<not red> or blue>`, `is~not red or blue` and `with <no sugar> or <milk>`.
3. **A cut between a pair of direction marks leaves one open.**
   - Input: `<Ann Lee>` and `<Bob Lee>`, under "and".
   - Right: every mark is still paired, as in `<Ann Lee> and <Bob Lee>`, and as with brackets. An open mark holds to the end of the paragraph, so with Hebrew names the rest of the caller's sentence falls inside right-to-left text.
   - Got: `<Ann and <Bob Lee>`, and the same with Hebrew names, or with U+202B and U+202C. A shared beginning leaves a spare closing mark: `<Team Red> and Blue>`. I checked the characters, and didn't draw them.
4. **A file name is cut at its hyphen if a number or a full stop follows its extension.**
   - Input: "web-access.log.1" and "mail-access.log.1", under "and".
   - Right: "web-access.log.1 and mail-access.log.1". NOTES.md says that file names aren't cut at their hyphens, and without ".1" these aren't.
   - Got: "web- and mail-access.log.1". Likewise "libssl-old.so.3 and -new.so.3", and "user-guide.pdf." is cut beside "style-guide.pdf.".
5. **A mixed number is cut if it has Unicode's fraction slash (U+2044), which is what NFKC makes of "½".**
   - Input: "1 1⁄2 cups" and "2 1⁄2 cups", under "or".
   - Right: "1 1⁄2 or 2 1⁄2 cups". NOTES.md says that "1 1/2" isn't cut at its space, and it isn't with "/" or "½".
   - Got: "1 or 2 1⁄2 cups", so one and a half reads as one.

### Gaps for the owner to decide
Each follows README.md or NOTES.md, but could hurt a user.
- **A verb is made plural if it's spelled like a noun.** With the plural "reports" given, "Ann did not report" and "Bob did not report" give "Ann and Bob did not reports". A program with one table of plurals for all its lists would meet this.
- **An amount that isn't recognized is said once for two people.** I got "Ann and Bob paid US$5", "Ann and Bob paid 1500" and "Ann and Bob won two." (with the full stop in each phrase). Also, "half a cup" and "half a pint" give "half a cup and a pint".
- **A cut can change the first amount.** Under "or", "US$10 000" and "US$20 000" give "US$10 or US$20 000", and `<10 000>` is cut in the same way. I also got "5 or 6 feet 10 inches", "1 hour or 2 hours 30 minutes" and "one or two hundred twenty".
- **A negation that the vocabulary doesn't list is shared.** README.md's German lists only "kein", so it gives "keine Milch oder Sahne".
- **The capital can change a unit or a file name.** "mW" becomes "MW", "pH" becomes "PH", and "access.log.1" becomes "Access.log.1".
- **Ordinary words can miss the capital.** With "pip" protected, "pipes and valves" gets none. Nor does "tea/coffee and milk".
- **Two inputs are slower than README.md suggests.** 8,000 phrases with 8,000 protected names of about 45 bytes took 8 s, and 24 s with runs. Nesting took 2.6 s at 10,000 levels, 14 s at 20,000 and 58 s at 30,000.
