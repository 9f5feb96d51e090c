import ./support/helpers { with_and, with_or }

test "a shared last part leaves a hyphen on each item" {
  expect with_and(["first-order", "second-order"]) == "first- and second-order"
  expect with_or(["the 5-year plan", "the 10-year plan", "the 20-year plan"])
    == "the 5-, 10- or 20-year plan"
  expect with_and(["mother-in-law", "father-in-law"]) == "mother- and father-in-law"
  expect with_and(["cafe\u{301}-style", "bistro-style"]) == "cafe\u{301}- and bistro-style"
  expect with_and(["हिंदी-भाषी", "मराठी-भाषी"]) == "हिंदी- and मराठी-भाषी"
}

test "so does a shared first part" {
  expect with_and(["state-owned", "state-operated"]) == "state-owned and -operated"
  expect with_or(["the state-owned banks", "the state-run banks"])
    == "the state-owned or -run banks"
}

test "a first part is only shared where one plain word is left" {
  expect with_and(["state-owned bank", "state-run school"])
    == "state-owned bank and state-run school"
  expect with_and(["two-year-old", "two-month-old"]) == "two-year- and two-month-old"
}

test "every item has to have the hyphen" {
  expect with_and(["first-order", "second order"]) == "first-order and second order"
  expect with_and(["pre-war", "postwar"]) == "pre-war and postwar"
  expect with_and(["order", "first-order"]) == "order and first-order"
  expect with_and(["first-order", "first-order"]) == "first-order and first-order"
}

test "dates, codes and dashes aren't cut" {
  expect with_and(["2020-01-05", "2020-02-05"]) == "2020-01-05 and 2020-02-05"
  expect with_or(["UTF-8", "UTF-16"]) == "UTF-8 or UTF-16"
  expect with_or(["--fast", "--slow"]) == "--fast or --slow"
  expect with_or(["yes--maybe", "no--maybe"]) == "yes--maybe or no--maybe"
}

test "a path, an address or a file name isn't cut at its hyphens" {
  expect with_and([`c:\web-old`, `c:\web-new`]) == `c:\web-old and c:\web-new`
  expect with_and(["my_app-old", "my_app-new"]) == "my_app-old and my_app-new"
  expect with_and(["mode=read-only", "mode=read-write"]) == "mode=read-only and mode=read-write"
  expect with_and(["logs/web-old", "logs/web-new"]) == "logs/web-old and logs/web-new"
  expect with_and(["ann@east-side", "bob@west-side"]) == "ann@east-side and bob@west-side"
  expect with_and(["old-notes.txt", "new-notes.txt"]) == "old-notes.txt and new-notes.txt"
  expect with_and(["a.txt read-only", "b.txt read-only"]) == "a.txt and b.txt read-only"
  expect with_and(["Ann: my-notes.txt", "Bob: my-notes.txt"])
    == "Ann: my-notes.txt and Bob: my-notes.txt"
  expect with_and(["old-style a.txt", "new-style a.txt"]) == "old- and new-style a.txt"
  expect with_and(["2.5-inch", "3.5-inch"]) == "2.5- and 3.5-inch"
}

test "a path isn't cut at a hyphen even if it's the only one in its group" {
  expect with_and(["docs/user-guide", "style-guide"]) == "docs/user-guide and style-guide"
  expect with_and(["style-guide", "docs/user-guide"]) == "style-guide and docs/user-guide"
}

test "nor is a lone address or file name, wherever it stands and whichever part it would share" {
  code = each("docs/user", `docs\user`, "ann@home", "my_user", "mode=user", "user.txt")
  (before, after) = each(("", "-guide"), ("guide-", ""))
  var names: List<Text> = ["{before}style{after}", "{before}field{after}"]
  names.insert(each(0..=2), "{before}{code}{after}")
  (lead_in, ending) = (each("", "the "), each("", " page"))
  expect with_and(names.map(name => "{lead_in}{name}{ending}"))
    == "{lead_in}{names[0]}, {names[1]} and {names[2]}{ending}"
}
