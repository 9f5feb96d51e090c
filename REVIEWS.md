# Reviews

## 2027-01-08, at 32e1e28
Five bugs, all in which words are shared. In each, `restore()` is right and the text is at fault. I found none in the capital, runs, spans or punctuation.

### What I tried
All of it went through `join`, from a caller that isn't committed.
- About 150 lists by hand: negations, amounts, file names, plurals, protected names, repeats, odd spaces and direction marks.
- 150,000 generated trees in four languages, each with the capital on and off, some with runs and protected names. All that were accepted restored, had no invisible item, and differed in their first letter at most. The rest were refused alike.
- Every grouping of 6,000 generated lists of three to five phrases that imitate separators and openers, and of up to six letters in five other sets of patterns. No two read the same, beyond what runs are allowed.
- A million phrases (3 s, or 13 s with runs), a million equal ones (2 s), and phrases of 160,000 words, hyphens or invisible characters (under 0.3 s).

### Bugs, worst first
All are in English with the default options. Below, `<` and `>` stand for the direction marks U+2068 and U+2069, and `~` for a no-break space.

1. **Sharing an ending that starts with "not" reverses the first item.**
   - Input: "we did not sell your data" and "we will not sell your data", under "and".
   - Right: each item keeps its "not", as in "we did not and will not sell your data". A list mustn't say the opposite of a phrase. With contractions it's right: "didn't and couldn't run".
   - Got: "we did and will not sell your data". Likewise "does and will not work", and under "or", "did or could not run".
2. **A negation beside a direction mark or a no-break space is shared, or spreads to the next item.**
   - Input, under "or": `<not red>` and `<not blue>`; `is~not red` and `is~not blue`; `with <no sugar>` and `with <milk>`.
   - Right: as without those characters, "not red or not blue" and "with no sugar or with milk". NOTES.md gives both rules. README.md's limit on these characters, and the owner's answer, cover only numbers.
   - Got: `<not red> or blue>`, `is~not red or blue` and `with <no sugar> or <milk>`.
3. **A cut between a pair of direction marks leaves one open.**
   - Input: `<Ann Lee>` and `<Bob Lee>`, under "and".
   - Right: every mark is still paired, as in `<Ann Lee> and <Bob Lee>`, and as with brackets. An open mark holds to the end of the paragraph, so with Hebrew names the rest of the caller's sentence falls inside right-to-left text.
   - Got: `<Ann and <Bob Lee>`, and the same with Hebrew names, or with U+202B and U+202C. A shared beginning leaves a spare closing mark: `<Team Red> and Blue>`. I checked the characters, and didn't draw them.
4. **A file name is cut at its hyphen if a number or a full stop follows its extension.**
   - Input: "web-access.log.1" and "mail-access.log.1", under "and".
   - Right: "web-access.log.1 and mail-access.log.1". NOTES.md says that file names aren't cut at their hyphens, and without ".1" these aren't.
   - Got: "web- and mail-access.log.1". Likewise "libssl-old.so.3 and -new.so.3", and "user-guide.pdf." is cut beside "style-guide.pdf.".
5. **A mixed number is cut if it has Unicode's fraction slash (U+2044), which is what NFKC makes of "½".**
   - Input: "1 1⁄2 cups" and "2 1⁄2 cups", under "or".
   - Right: "1 1⁄2 or 2 1⁄2 cups". NOTES.md says that "1 1/2" isn't cut at its space, and it isn't with "/" or "½".
   - Got: "1 or 2 1⁄2 cups", so one and a half reads as one.

### Gaps for the owner to decide
Each follows README.md or NOTES.md, but could hurt a user.
- **A verb is made plural if it's spelled like a noun.** With the plural "reports" given, "Ann did not report" and "Bob did not report" give "Ann and Bob did not reports". A program with one table of plurals for all its lists would meet this.
- **An amount that isn't recognized is said once for two people.** I got "Ann and Bob paid US$5", "Ann and Bob paid 1500" and "Ann and Bob won two." (with the full stop in each phrase). Also, "half a cup" and "half a pint" give "half a cup and a pint".
- **A cut can change the first amount.** Under "or", "US$10 000" and "US$20 000" give "US$10 or US$20 000", and `<10 000>` is cut in the same way. I also got "5 or 6 feet 10 inches", "1 hour or 2 hours 30 minutes" and "one or two hundred twenty".
- **A negation that the vocabulary doesn't list is shared.** README.md's German lists only "kein", so it gives "keine Milch oder Sahne".
- **The capital can change a unit or a file name.** "mW" becomes "MW", "pH" becomes "PH", and "access.log.1" becomes "Access.log.1".
- **Ordinary words can miss the capital.** With "pip" protected, "pipes and valves" gets none. Nor does "tea/coffee and milk".
- **Two inputs are slower than README.md suggests.** 8,000 phrases with 8,000 protected names of about 45 bytes took 8 s, and 24 s with runs. Nesting took 2.6 s at 10,000 levels, 14 s at 20,000 and 58 s at 30,000.

## 2027-01-08, a second review, at 69f627c
Ten more bugs, all in the text. The code hasn't changed since the review above, so its five still stand.

### What I tried
All of it went through `join`, from a caller that isn't committed.
- About 300 lists by hand: signs, possessives, quoted words, paths with spaces, hyphenated words, and a caller's own patterns and vocabulary, as for French, Japanese, Chinese, Arabic, Greek and Turkish.
- 30,000 lists built from a known answer, with options that shouldn't change it, and the capital on 76,000 characters. None was wrong.
- Every grouping of six phrases in six more languages, with and without shared words. No two read the same.
- README.md's two programs, from another project by `stet add`. Both print what it says.
- 40,000 plurals, vocabulary words or words in one name, and 200,000 groups side by side. Each took under a second.

### Bugs, worst first
They're in English and under "and", unless they say otherwise.

1. **Sharing "minus" changes a number's sign.**
   - Input: "minus 5 degrees" and "minus 10 degrees".
   - Right: "minus 5 and minus 10 degrees". No written rule covers it, but −10 mustn't read as 10.
   - Got: "minus 5 and 10 degrees", which is also what "minus 5 degrees" and "10 degrees" give. Likewise "negative 5 and 10".
2. **A negation that's listed with a curly apostrophe never matches, even itself.**
   - Input, under "or": "don’t run" and "don’t build", with `negations: ["don’t"]`.
   - Right: "don’t run or don’t build", as when it's listed with a straight apostrophe. NOTES.md says that a shared beginning stops before a negation.
   - Got: "don’t run or build". "we don’t sign" and "we pay" give "we don’t sign or pay", which reverses the second. French "n’a" fails in the same way.
3. **A path is cut at a space, which leaves a path that wasn't given.**
   - Input: `C:\Program Files\App` and `C:\Program Files\Tool`.
   - Right: both paths whole. NOTES.md only promises that for hyphens, but a path is no use in pieces.
   - Got: `C:\Program Files\App and Files\Tool`. Likewise `C:\Program and D:\Program Files\App` and `/srv/old and /srv/new site/index.html`.
4. **One thing is made plural after a possessive such as "James'", a quoted word or an "&".**
   - Input: "washed James' car" and "sold James' car", with the plural "cars".
   - Right: "car" stays singular, since it's the same car, as it does with "James's". tests/plurals.tests has that rule, though NOTES.md's wording allows the plural.
   - Got: "washed James' and sold James' cars". Likewise `opened the "admin" and closed the "admin" accounts`, and "joined the Sales & Marketing and left the Sales & Marketing teams".
5. **A negation that touches a bracket, a quotation mark or a comma spreads to the next item.**
   - Input, under "or": "is [not] signed" and "is expired".
   - Right: "is [not] signed or is expired". NOTES.md says that such a group shares nothing.
   - Got: "is [not] signed or expired". Likewise `is "not" red or blue` and "with nothing, sadly; or milk". README.md's limit on "\*not\*" is about markup, and not ordinary punctuation.
6. **An amount isn't a number if a minus follows another sign.**
   - Input: "Ann earned $-5" and "Bob earned $-5", as a program writes them by putting "$" before a number.
   - Right: nothing shared, as with "-$5". That's rule 8, and README.md allows signs before a number.
   - Got: "Ann and Bob earned $-5". Under "or", "$-10 000" and "$-20 000" give "$-10 or $-20 000", and "+/-10 000" is cut too.
7. **A conjunction that's only a comma gets a second mark.**
   - Input: "Paris, Texas", "Rome" and "Oslo", where the plain "and" pattern is `Pattern { conjunction: ", " }`.
   - Right: "Paris, Texas; Rome; Oslo". NOTES.md says that the list's mark takes the place of a conjunction's comma.
   - Got: "Paris, Texas; Rome;, Oslo". Likewise "salt or pepper,, oil", "a, b,, c" with a serial comma, and "1,000；、20" where "、" is both the comma and "and".
8. **An address or a file name is cut at its hyphen if its extension has no ASCII letter.**
   - Input: "мой-сайт.рф" and "твой-сайт.рф".
   - Right: both whole, as with ".com". NOTES.md says that addresses and file names aren't cut.
   - Got: "мой- and твой-сайт.рф". Likewise "old- and new-disk.001" and "git-log.1 and -diff.1". The address also takes the capital, as "Мой-сайт.рф".
9. **A listed number isn't seen under some capitals.**
   - Input: "ANN ZAHLT DREISSIG EURO" and "BOB ZAHLT DREISSIG EURO", in German with `numbers: ["dreißig"]`.
   - Right: nothing shared, as in small letters. `Vocabulary` says that its words match in any case.
   - Got: "ANN und BOB ZAHLT DREISSIG EURO". In Turkish with "iki" listed, "İki kırmızı araba" and "İki mavi araba" give "İki kırmızı ve mavi araba", so four cars read as two.
10. **A hyphenated ending is cut off just after a conjunction or an article.**
    - Input: "black-and-white" and "off-white".
    - Right: "black-and-white and off-white". NOTES.md says that an ending isn't cut off there.
    - Got: "black-and- and off-white". Likewise "off-the- and top-shelf".

### Gaps for the owner to decide
Each follows README.md or NOTES.md, but could hurt a user.
- **Flags, ids, versions and ranges are cut at their hyphens.** "--no-cache" and "--no-color" give "--no-cache and -color". I also got "#team-red and -blue", "1.0.0- and 2.0.0-beta", "Mon- and Tue-Fri", and a UUID cut to "550e8400-". "9 am-noon" and "10 am-noon" give "9 and 10 am-noon".
- **An amount with "a", or a spelled fraction, is said once for two people.** I got "Ann and Bob paid a hundred dollars" and "Ann and Bob owns one-third".
- **The label "1" blocks a plural.** I got "the tier 1 and 2 team", but "the tier 2 and 3 teams".
- **A conjunction that lacks a space is found inside words.** With "和" for "and", "共和国" and "王国" give "共和国、和王国", with a stray comma. Arabic and Hebrew words that start with the letter for "and" get one too, when they follow a space.
- **A protected name can be shared.** With "Virginia" protected, "West Virginia" and "Northern Virginia" give "West and Northern Virginia", so the longer name has to be protected too.
