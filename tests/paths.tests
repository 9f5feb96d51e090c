// Paths, addresses and file names are never cut or given the capital.

import conjoin { Language, Options, Pattern, Patterns, all_of, english, join }
import ./support/helpers { expect_whole, starting, texts_at, with_and, with_or }
import ./support/languages { japanese }
import ./support/random_cuts { random_parts }

test "a path, an address or a file name isn't cut at its hyphens" {
  expect with_and([`c:\web-old`, `c:\web-new`]) == `c:\web-old and c:\web-new`
  expect with_and(["my_app-old", "my_app-new"]) == "my_app-old and my_app-new"
  expect with_and(["mode=read-only", "mode=read-write"]) == "mode=read-only and mode=read-write"
  expect with_and(["logs/web-old", "logs/web-new"]) == "logs/web-old and logs/web-new"
  expect with_and(["ann@east-side", "bob@west-side"]) == "ann@east-side and bob@west-side"
  expect with_and(["old-notes.txt", "new-notes.txt"]) == "old-notes.txt and new-notes.txt"
  expect with_and(["a.txt read-only", "b.txt read-only"]) == "a.txt and b.txt read-only"
  expect with_and(["Ann: my-notes.txt", "Bob: my-notes.txt"])
    == "Ann: my-notes.txt and Bob: my-notes.txt"
  expect with_and(["old-style a.txt", "new-style a.txt"]) == "old- and new-style a.txt"
  expect with_and(["2.5-inch", "3.5-inch"]) == "2.5- and 3.5-inch"
}

test "a path isn't cut at a hyphen even if it's the only one in its group" {
  expect with_and(["docs/user-guide", "style-guide"]) == "docs/user-guide and style-guide"
  expect with_and(["style-guide", "docs/user-guide"]) == "style-guide and docs/user-guide"
}

test "a lone address or file name is whole, wherever it stands and whichever part it would share" {
  code = each("docs/user", `docs\user`, "ann@home", "my_user", "mode=user", "user.txt")
  (before, after) = each(("", "-guide"), ("guide-", ""))
  var names: List<Text> = ["{before}style{after}", "{before}field{after}"]
  names.insert(each(0..=2), "{before}{code}{after}")
  (lead_in, ending) = (each("", "the "), each("", " page"))
  expect with_and(names.map(name => "{lead_in}{name}{ending}"))
    == "{lead_in}{names[0]}, {names[1]} and {names[2]}{ending}"
}

test "a file name may end with a number or a full stop" {
  expect_whole("web-access.log.1", "mail-access.log.1")
  expect_whole("user-guide.pdf.", "style-guide.pdf.")
  expect_whole("git-log.1", "git-diff.1")
}

test "a decimal isn't a file name" {
  expect with_and(["1.5-inch", "2.5-inch"]) == "1.5- and 2.5-inch"
}

fn each_letter() -> Text { each("a", "Z", "я", "赤", "e\u{301}", "दी") }

fn each_digit() -> Text { each("1", "٣") }

test "no file name is cut or given the capital, whatever its script and whatever follows it" {
  dotted = match each(0..3) {
    0 => "{each("", "g", "7", ".", "*")}.{each_letter()}{each("", ".", ".1", ".1.2", "!")}"
    1 => "{each_letter()}.{each_digit()}{each("", ".", ".2", "!")}"
    else => "1.7z"
  }

  expect_whole("old-x{dotted}", "new-x{dotted}")
  expect_whole("my-old{dotted}", "my-new")
  expect_whole("old-copy", "{dotted}x-copy")
  expect with_and(["x{dotted}", "y"], starting) == "x{dotted} and y"
}

test "a full stop makes no file name unless it's before a letter, or between a letter and a digit" {
  dotted = if each(true, false) {
    "{each("7", "٣", "*", "7\u{fe0f}", "g.")}.{each_digit()}"
  } else {
    "{each_letter()}.{each("", ".", "!", "½")}"
  }

  expect with_and(["old-x{dotted}", "new-x{dotted}"], starting) == "Old- and new-x{dotted}"
}

test "a path isn't cut at a space" {
  expect_whole(`C:\Program Files\App`, `C:\Program Files\Tool`)
  expect_whole(`C:\Program Files\App`, `D:\Program Files\App`)
  expect_whole("docs/Q1 report.pdf", "docs/Q2 report.pdf")
  expect with_and(["edited old/my site/a.css today", "edited new/my site/a.css today"])
    == "edited old/my site/a.css and new/my site/a.css today"
}

test "words outside a path are shared, and so is a whole path" {
  expect with_and(["src/a.c changed", "src/b.c changed"]) == "src/a.c and src/b.c changed"
  expect with_and(["1 1/2 cups", "2 1/2 cups"]) == "1 1/2 and 2 1/2 cups"
  path = "docs/Q1 report.pdf"
  expect with_or(["read {path}", "print {path}"]) == "read or print {path}"
  expect with_or(["{path} moved", "{path} changed"]) == "{path} moved or changed"
}

// The paths differ in one word. The words beside them only look like parts of a path.
test "each item keeps the whole of its path, and no more" {
  path: List<Text> = [
    each(`C:\my`, "/мой", "docs/2026"),
    each("old", "x-ray", "a.txt", "a/b"),
    each("site/a", `赤\1`, "a.css", "log.1"),
  ]
  place = each(0..3)
  first = path.join(" ")
  second = (path[..place] + ["z{path[place]}"] + path[place + 1..]).join(" ")
  (before, after) = (each("", "see b.txt ", "see ../ "), each("", " 1/2", " a_b 3.5 now."))
  expect with_or([before + first + after, before + second + after])
    == "{before}{first} or {second}{after}"
}

test "a run keeps each of its paths whole" {
  phrases: List<Text> = ["edited docs/Q1 report.pdf", "edited docs/Q2 report.pdf", "left"]
  list = join(all_of(phrases), Options { gathers_runs: true })
  expect list.text == "edited docs/Q1 report.pdf and docs/Q2 report.pdf, and left"
  expect texts_at(list, list.runs) == ["edited docs/Q1 report.pdf and docs/Q2 report.pdf"]
}

test "no path or file name is cut" (seed: u32) {
  slashed: List<Text> = ["a/b", `C:\my-docs`, "я/2"]
  files: List<Text> = ["old-log.1", "new-log.1", "a.pdf."]
  others: List<Text> = ["to", "for", "old", "old-style", "new-style", "1/2", "x,"]
  for parts in random_parts(seed, slashed + files + others) {
    pieces = [parts.beginning, parts.own, parts.ending]
    phrase = pieces.join("")
    for file in files {
      expect pieces.sum(piece => piece.count(file)) == phrase.count(file)
    }

    words = phrase.split(' ').map(word => Text(word))
    first = words.find_where(word => slashed.has(word)) else continue
    last = words.find_last_where(word => slashed.has(word) or files.has(word)) else first
    path = words[first..last + 1].join(" ")
    expect pieces.any(piece => piece.contains(path))
  }
}

test "a path, an address or a file name keeps its case" {
  code = each("src/main.c", `c:\web`, "ann@home", "my_app", "mode=fast", "old-notes.txt")
  mark = each("", "“", "« ")
  expect with_and(["{mark}{code}", "the tests"], starting) == "{mark}{code} and the tests"
  expect with_or(["{code} here", "{code} there"], starting) == "{code} here or there"
  expect with_and(["{code}; look", "listen"], starting) == "({code}; look) and listen"
  expect with_and(["see {code}", "listen"], starting) == "See {code} and listen"
}

test "a file name that ends with a number or a full stop keeps its case" {
  name = each("index.html.", "access.log.1")
  expect with_and([name, "x"], starting) == "{name} and x"
}

test "an abbreviation that looks like a file name or a path keeps its case" {
  expect with_and(["e.g. tea", "milk"], starting) == "e.g. tea and milk"
  expect with_or(["km/h", "mph"], each(starting, Options {})) == "km/h or mph"
}

test "a word takes the capital if a no-break space parts it from a path" {
  expect with_and(["tea\u{a0}a/b", "x"], starting) == "Tea\u{a0}a/b and x"
}

test "for the capital, any kind of space ends a word" {
  space = each(" ", "\t", "\n", "\u{a0}", "\u{202f}", "\u{3000}")
  code = each("a/b", "ann@home", "a.txt", "log.1")
  expect with_and(["tea{space}{code}"], starting) == "Tea{space}{code}"
  expect with_and(["«{space}{code}{space}2.0"], starting) == "«{space}{code}{space}2.0"
}

test "a slash that the list itself writes doesn't stop the capital" {
  expect with_and(["tea", "src/main.c"], Options { ..starting, language: japanese })
    == "Teaおよびsrc/main.c"

  or_patterns = Patterns { plain: Pattern { opener: "one/both:", conjunction: "/" } }
  and_patterns = Patterns { plain: Pattern { conjunction: "/" } }
  slashed = Options { ..starting, language: Language { ..english, and_patterns, or_patterns } }
  expect with_and(["tea", "milk"], slashed) == "Tea/milk"
  expect with_or(["a.txt", "b.txt"], slashed) == "One/both:a.txt/b.txt"
}

test "for the capital, a plural is a path or not by its own spelling" {
  odd = Options { ..starting, plurals: Map.of_pairs([("log", "var/logs"), ("p.no", "pages")]) }
  expect with_and(["log 1", "log 2"], odd) == "var/logs 1 and 2"
  expect with_and(["p.no 1", "p.no 2"], odd) == "Pages 1 and 2"
}
