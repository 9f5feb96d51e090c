import conjoin { Options }
import ./helpers { expect_whole, with_and }

const starting = Options { starts_sentence: true }

test "a file name may end with a number or a full stop" {
  expect_whole("web-access.log.1", "mail-access.log.1")
  expect_whole("user-guide.pdf.", "style-guide.pdf.")
  expect_whole("git-log.1", "git-diff.1")
}

test "such a name keeps its case" {
  name = each("index.html.", "access.log.1")
  expect with_and([name, "x"], starting) == "{name} and x"
}

test "a word takes the capital if a no-break space parts it from a path" {
  expect with_and(["tea\u{a0}a/b", "x"], starting) == "Tea\u{a0}a/b and x"
}

test "a decimal isn't a file name" {
  expect with_and(["1.5-inch", "2.5-inch"]) == "1.5- and 2.5-inch"
}
