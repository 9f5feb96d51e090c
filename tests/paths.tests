import conjoin { Options, all_of, join }
import ./support/helpers { expect_whole, starting, texts_at, with_and, with_or }

test "a file name may end with a number or a full stop" {
  expect_whole("web-access.log.1", "mail-access.log.1")
  expect_whole("user-guide.pdf.", "style-guide.pdf.")
  expect_whole("git-log.1", "git-diff.1")
}

test "such a name keeps its case" {
  name = each("index.html.", "access.log.1")
  expect with_and([name, "x"], starting) == "{name} and x"
}

test "a word takes the capital if a no-break space parts it from a path" {
  expect with_and(["tea\u{a0}a/b", "x"], starting) == "Tea\u{a0}a/b and x"
}

test "a decimal isn't a file name" {
  expect with_and(["1.5-inch", "2.5-inch"]) == "1.5- and 2.5-inch"
}

fn each_letter() -> Text { each("a", "Z", "я", "赤", "e\u{301}", "दी") }

fn each_digit() -> Text { each("1", "٣") }

test "no file name is cut or given the capital, whatever its script and whatever follows it" {
  dotted = match each(0..3) {
    0 => "{each("", "g", "7", ".", "*")}.{each_letter()}{each("", ".", ".1", ".1.2", "!")}"
    1 => "{each_letter()}.{each_digit()}{each("", ".", ".2", "!")}"
    else => "1.7z"
  }

  expect_whole("old-x{dotted}", "new-x{dotted}")
  expect_whole("my-old{dotted}", "my-new")
  expect_whole("old-copy", "{dotted}x-copy")
  expect with_and(["x{dotted}", "y"], starting) == "x{dotted} and y"
}

test "no other full stop makes a file name" {
  dotted = if each(true, false) {
    "{each("7", "٣", "*", "7\u{fe0f}", "g.")}.{each_digit()}"
  } else {
    "{each_letter()}.{each("", ".", "!", "½")}"
  }

  expect with_and(["old-x{dotted}", "new-x{dotted}"], starting) == "Old- and new-x{dotted}"
}

test "for the capital, any kind of space ends a word" {
  space = each(" ", "\t", "\n", "\u{a0}", "\u{202f}", "\u{3000}")
  code = each("a/b", "ann@home", "a.txt", "log.1")
  expect with_and(["tea{space}{code}"], starting) == "Tea{space}{code}"
  expect with_and(["«{space}{code}{space}2.0"], starting) == "«{space}{code}{space}2.0"
}

test "a path isn't cut at a space" {
  expect_whole(`C:\Program Files\App`, `C:\Program Files\Tool`)
  expect_whole(`C:\Program Files\App`, `D:\Program Files\App`)
  expect_whole("docs/Q1 report.pdf", "docs/Q2 report.pdf")
  expect with_and(["edited old/my site/a.css today", "edited new/my site/a.css today"])
    == "edited old/my site/a.css and new/my site/a.css today"
}

test "words outside a path are shared, and so is a whole path" {
  expect with_and(["src/a.c changed", "src/b.c changed"]) == "src/a.c and src/b.c changed"
  expect with_and(["1 1/2 cups", "2 1/2 cups"]) == "1 1/2 and 2 1/2 cups"
  path = "docs/Q1 report.pdf"
  expect with_or(["read {path}", "print {path}"]) == "read or print {path}"
  expect with_or(["{path} moved", "{path} changed"]) == "{path} moved or changed"
}

// The paths differ in one word. The words beside them only look like parts of a path.
test "each item keeps the whole of its path, and no more" {
  path: List<Text> = [
    each(`C:\my`, "/мой", "docs/2026"),
    each("old", "x-ray", "a.txt", "a/b"),
    each("site/a", `赤\1`, "a.css", "log.1"),
  ]
  place = each(0..3)
  first = path.join(" ")
  second = (path[..place] + ["z{path[place]}"] + path[place + 1..]).join(" ")
  (before, after) = (each("", "see b.txt ", "see ../ "), each("", " 1/2", " a_b 3.5 now."))
  expect with_or([before + first + after, before + second + after])
    == "{before}{first} or {second}{after}"
}

test "a run keeps each of its paths whole" {
  phrases: List<Text> = ["edited docs/Q1 report.pdf", "edited docs/Q2 report.pdf", "left"]
  list = join(all_of(phrases), Options { gathers_runs: true })
  expect list.text == "edited docs/Q1 report.pdf and docs/Q2 report.pdf, and left"
  expect texts_at(list, list.runs) == ["edited docs/Q1 report.pdf and docs/Q2 report.pdf"]
}

test "an abbreviation that looks like a file name or a path keeps its case" {
  expect with_and(["e.g. tea", "milk"], starting) == "e.g. tea and milk"
  expect with_or(["km/h", "mph"], each(starting, Options {})) == "km/h or mph"
}
