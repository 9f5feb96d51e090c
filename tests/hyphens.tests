// Sharing the first or last part of a hyphenated word.

import ./support/helpers { with_and, with_or }

test "a shared last part leaves a hyphen on each item" {
  expect with_and(["first-order", "second-order"]) == "first- and second-order"
  expect with_or(["the 5-year plan", "the 10-year plan", "the 20-year plan"])
    == "the 5-, 10- or 20-year plan"
  expect with_and(["mother-in-law", "father-in-law"]) == "mother- and father-in-law"
  expect with_and(["cafe\u{301}-style", "bistro-style"]) == "cafe\u{301}- and bistro-style"
  expect with_and(["हिंदी-भाषी", "मराठी-भाषी"]) == "हिंदी- and मराठी-भाषी"
}

test "a shared first part leaves a hyphen on each item" {
  expect with_and(["state-owned", "state-operated"]) == "state-owned and -operated"
  expect with_or(["the state-owned banks", "the state-run banks"])
    == "the state-owned or -run banks"
}

test "a first part is only shared where one plain word is left" {
  expect with_and(["state-owned bank", "state-run school"])
    == "state-owned bank and state-run school"
  expect with_and(["two-year-old", "two-month-old"]) == "two-year- and two-month-old"
}

test "a hyphenated part is only shared if every item has the hyphen, and a part of its own" {
  expect with_and(["first-order", "second order"]) == "first-order and second order"
  expect with_and(["pre-war", "postwar"]) == "pre-war and postwar"
  expect with_and(["order", "first-order"]) == "order and first-order"
  expect with_and(["first-order", "first-order"]) == "first-order and first-order"
}

test "dates, codes and dashes aren't cut at their hyphens" {
  expect with_and(["2020-01-05", "2020-02-05"]) == "2020-01-05 and 2020-02-05"
  expect with_or(["UTF-8", "UTF-16"]) == "UTF-8 or UTF-16"
  expect with_or(["--fast", "--slow"]) == "--fast or --slow"
  expect with_or(["yes--maybe", "no--maybe"]) == "yes--maybe or no--maybe"
}
